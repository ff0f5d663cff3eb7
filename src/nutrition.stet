// Works out nutrient levels exactly, and approves only the batches that are within their limits.
import big { Integer }
import ./batch { Batch }
import ./formula { Formula, Limit, Nutrient }
import ./fraction { Fraction }
import ./mill { Mill }
import ./recipe { Recipe }
import ./units { Level, PercentPoints, Weight }

const level_scale = Level(1).units

// A recipe's milligrams, each times its ingredient's level in millionths.
spec fn content(recipe: Recipe, nutrient: Nutrient) -> Int {
  recipe.lines.sum(
    line => line.steps.sum(step => step.weight) * nutrient.level_in(line.ingredient).units
  )
}

// The same for a batch. A dose is a fraction of a premix's recipe, so to keep to whole numbers,
// this is multiplied by the weight of such a recipe.
spec fn scaled_content(batch: Batch, nutrient: Nutrient) -> Int {
  content(batch.direct, nutrient) * batch.mill.premix_weight + batch.doses.sum(
    dose => content(dose.premix.recipe, nutrient) * dose.steps.sum(step => step.weight)
  )
}

pub spec fn meets_limit(batch: Batch, nutrient: Nutrient) -> Bool {
  limit = batch.formula.limits.get(nutrient.name) else return true
  held = scaled_content(batch, nutrient)
  scale = batch.formula.batch_weight * batch.mill.premix_weight
  (if limit.min is some(least) { held >= least.units * scale })
    and (if limit.max is some(most) { held <= most.units * scale })
}

// This starts from the limits and not from the nutrients, so that none can be passed over.
pub spec fn meets_every_limit(batch: Batch, nutrients: [Nutrient]) -> Bool {
  every name, _ in batch.formula.limits {
    any nutrient in nutrients { nutrient.name == name and meets_limit(batch, nutrient) }
  }
}

fn add_up(recipe: Recipe, nutrient: Nutrient) -> Integer {
  claim result.value() == content(recipe, nutrient)

  var total = Integer.from_int(0)
  for at, line in recipe.lines {
    invariant total.value() == recipe.lines[..at].sum(
      done => done.steps.sum(step => step.weight) * nutrient.level_in(done.ingredient).units
    )

    total = total.add(product(line.weight(), nutrient.level_in(line.ingredient).units))
  }

  total
}

fn product(a: Int, b: Int) -> Integer { Integer.from_int(a).mul_int(b) }

// The level in the batch as it's weighed, with what its premixes bring.
pub fn weighed_level(batch: Batch, nutrient: Nutrient) -> Fraction {
  claim result.numerator.value() == scaled_content(batch, nutrient)
  claim result.denominator.value()
    == batch.formula.batch_weight * batch.mill.premix_weight * 1_000_000

  var total = add_up(batch.direct, nutrient).mul_int(batch.mill.premix_weight)
  for at, dose in batch.doses {
    invariant total.value()
      == content(batch.direct, nutrient) * batch.mill.premix_weight + batch.doses[..at].sum(
        done => content(done.premix.recipe, nutrient) * done.steps.sum(step => step.weight)
      )

    total = total.add(add_up(dose.premix.recipe, nutrient).mul_int(dose.weight()))
  }

  denominator = product(batch.formula.batch_weight, batch.mill.premix_weight).mul_int(level_scale)
  Fraction { numerator: total, denominator }
}

// A formula's billionths of a point, each times its ingredient's level in millionths.
spec fn original_content(formula: Formula, nutrient: Nutrient) -> Int {
  formula.shares.entry_list().sum(share => share.value.units * nutrient.level_in(share.key).units)
}

// The level that the formula's percentages give.
pub fn original_level(formula: Formula, nutrient: Nutrient) -> Fraction {
  claim result.numerator.value() == original_content(formula, nutrient)
  claim result.denominator.value() == 100_000_000_000 * 1_000_000

  var total = Integer.from_int(0)
  for ingredient, share in formula.shares {
    total = total.add(product(share.units, nutrient.level_in(ingredient).units))
  }

  Fraction { numerator: total, denominator: product(PercentPoints(100).units, level_scale) }
}

pub type Breach = below(min: Level) | above(max: Level)

pub fn breach(level: Fraction, limit: Limit) -> Breach? {
  if limit.min is some(least) and compare(level, least) < 0 { return :below(least) }
  if limit.max is some(most) and compare(level, most) > 0 { return :above(most) }
  none
}

fn compare(level: Fraction, bound: Level) -> Int {
  level.numerator.mul_int(level_scale).compare(level.denominator.mul_int(bound.units))
}

pub spec fn may_be_steered(formula: Formula, nutrients: [Nutrient]) -> Bool {
  every nutrient in nutrients { meets_widened_limit(formula, nutrient) }
}

// The percentages meet the limit, if each bound is moved outward by a thousandth of its size.
spec fn meets_widened_limit(formula: Formula, nutrient: Nutrient) -> Bool {
  limit = formula.limits.get(nutrient.name) else return true
  held = 1000 * original_content(formula, nutrient)
  whole = 100_000_000_000
  (if limit.min is some(least) { held >= (1000 * least.units - least.units.abs()) * whole })
    and (if limit.max is some(most) { held <= (1000 * most.units + most.units.abs()) * whole })
}

// Exported percentages often leave a formula a hair outside a limit. One that's outside any by more
// than 0.1% of that bound's size is a mistake, which steering would hide.
pub fn starts_near_limits(formula: Formula, nutrients: [Nutrient]) -> Bool {
  claim result == may_be_steered(formula, nutrients)

  for nutrient in nutrients {
    limit = formula.limits.get(nutrient.name) else continue
    level = original_level(formula, nutrient)
    if limit.min is some(least) and compare(level, least) < 0 and not is_near(level, least) {
      return false
    }

    if limit.max is some(most) and compare(level, most) > 0 and not is_near(level, most) {
      return false
    }
  }

  true
}

fn is_near(level: Fraction, bound: Level) -> Bool {
  scaled_bound = level.denominator.mul_int(bound.units)
  miss = level.numerator.mul_int(level_scale).sub(scaled_bound).abs()
  miss.mul_int(1000).compare(scaled_bound.abs()) <= 0
}

fn is_within_limit(batch: Batch, nutrient: Nutrient) -> Bool {
  claim result == meets_limit(batch, nutrient)

  limit = batch.formula.limits.get(nutrient.name) else return true
  breach(weighed_level(batch, nutrient), limit) is none
}

// Only `approve` makes one, and only these are written for the controller.
pub type Approved { pub readonly batch: Batch }

pub spec fn Approved.is_for(self, formula: Formula, nutrients: [Nutrient], mill: Mill) -> Bool {
  identical(@batch.formula, formula)
    and identical(@batch.mill, mill)
    and every nutrient in nutrients { meets_limit(@batch, nutrient) }
}

pub fn approve(batch: Batch, nutrients: [Nutrient]) -> Approved? {
  claim (result is not none) == every nutrient in nutrients { meets_limit(batch, nutrient) }
  claim if result is some(approved) { identical(approved.batch, batch) }

  for nutrient in nutrients {
    if not is_within_limit(batch, nutrient) { return none }
  }

  Approved { batch }
}
