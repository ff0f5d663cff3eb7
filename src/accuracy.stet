// Checks that a batch supplies each ingredient of its formula. The search for a batch works in
// floats and one premix at a time, so this judges the whole of what it found, in exact numbers.
import big { Integer }
import ./batch { Dose }
import ./formula { Formula, Share }
import ./mill { Mill }
import ./recipe { Recipe }
import ./units { PercentPoints, Weight }

const hundred_percent = PercentPoints(100).units

// Every ingredient arrives, to within the tolerance, counting what the premixes bring.
pub spec fn supplies(direct: Recipe, doses: [Dose], formula: Formula, mill: Mill) -> Bool {
  every ingredient, share in formula.shares {
    meets_share(scaled_amount(direct, doses, ingredient, mill), share, formula.batch_weight, mill)
  }
}

// The milligrams of an ingredient, times the weight of a premix batch to keep to whole numbers.
spec fn scaled_amount(direct: Recipe, doses: [Dose], ingredient: Str, mill: Mill) -> Int {
  direct.amount_of(ingredient) * mill.premix_weight + doses.sum(
    dose => dose.premix.recipe.amount_of(ingredient) * dose.steps.sum(step => step.weight)
  )
}

// A percentage's units are billionths of a point. Not even a tolerance of 100% lets an amount be 0.
spec fn meets_share(amount: Int, share: Share, batch_weight: Weight, mill: Mill) -> Bool {
  whole = 100_000_000_000
  ideal = share.units * batch_weight * mill.premix_weight
  amount > 0
    and ideal * (whole - mill.tolerance.units) <= amount * whole * whole
    and amount * whole * whole <= ideal * (whole + mill.tolerance.units)
}

pub fn is_accurate(direct: Recipe, doses: [Dose], formula: Formula, mill: Mill) -> Bool {
  claim result == supplies(direct, doses, formula, mill)

  for ingredient, share in formula.shares {
    amount = add_up(direct, doses, ingredient, mill)
    if not is_close(amount, share, formula.batch_weight, mill) { return false }
  }

  true
}

fn add_up(direct: Recipe, doses: [Dose], ingredient: Str, mill: Mill) -> Integer {
  claim result.value() == scaled_amount(direct, doses, ingredient, mill)

  var total = Integer.from_int(direct.weight_of(ingredient)).mul_int(mill.premix_weight)
  for at, dose in doses {
    invariant total.value() == scaled_amount(direct, doses[..at], ingredient, mill)

    in_premix = Integer.from_int(dose.premix.recipe.weight_of(ingredient))
    total = total.add(in_premix.mul_int(dose.weight()))
  }

  total
}

fn is_close(amount: Integer, share: Share, batch_weight: Weight, mill: Mill) -> Bool {
  claim result == meets_share(amount.value(), share, batch_weight, mill)

  ideal = Integer.from_int(share.units).mul_int(batch_weight).mul_int(mill.premix_weight)
  error = amount.mul_int(hundred_percent).sub(ideal).abs()
  amount.sign() > 0
    and error.mul_int(hundred_percent).compare(ideal.mul_int(mill.tolerance.units)) <= 0
}
