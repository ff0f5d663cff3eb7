// Says why a formula is withheld, in a nutritionist's words.
import ./batch { Batch }
import ./conversion { Refusal }
import ./formula { Formula, Nutrient }
import ./mill { Mill, any_premix }
import ./nutrition { Breach, breach, original_level, weighed_level }
import ./top_up { common_increment }
import ./tries { has_batch }
import ./units { PercentPoints, Weight, kilograms }

pub fn explain(formula: Formula, refusal: Refusal, nutrients: [Nutrient], mill: Mill) -> Text {
  match refusal {
    :wrong_total(total) => "its percentages total {percent(total)}, not 100%"
    :batch_between_increments => between_increments("its batch", formula.batch_weight, mill)
    :premix_between_increments => between_increments("a premix batch", mill.premix_weight, mill)
    :no_carrier(ingredient) => "{unweighable(formula, ingredient, mill)}, and the formula has no bulk ingredient that's marked "
      + "as a carrier to premix it with"
    :unweighable_carrier(ingredient, carrier) =>
      "{unweighable(formula, ingredient, mill)}, and a premix needs a carrier that can be weighed, "
        + "but the largest is {carrier} at {percent(formula.shares[carrier])}"
    :cannot_dilute(ingredient) =>
      "{unweighable(formula, ingredient, mill)}, and no {kilograms(mill.premix_weight)} kg premix "
        + "was found that supplies it to within {percent(mill.tolerance)}; "
        + remedy(formula, ingredient, mill)
    :cannot_fill =>
      "no rounding was found that totals {kilograms(formula.batch_weight)} kg with every "
        + "ingredient within {percent(mill.tolerance)}; try another batch weight"
    :outside_limits(batch) =>
      nutrients.filter_map(nutrient => explain_breach(batch, nutrient)).join("; ")
  }
}

fn percent(points: PercentPoints) -> Text { "{points.text().without_trailing_zeros()}%" }

fn between_increments(what: Str, weight: Int, mill: Mill) -> Text {
  increment = common_increment(mill.scales)
  "{what} is {kilograms(weight)} kg, but the scales only weigh multiples of {kilograms(increment)} kg"
}

fn unweighable(formula: Formula, ingredient: Str, mill: Mill) -> Text {
  scale = if mill.routes.has(ingredient) { "scale on its route" } else { "scale" }
  share = formula.shares[ingredient]
  "no {scale} can weigh {ingredient} at {percent(share)} of {kilograms(formula.batch_weight)} kg"
}

fn remedy(formula: Formula, ingredient: Str, mill: Mill) -> Text {
  if larger_premix_weight(formula, ingredient, mill) is some(weight) {
    "try --premix-batch {kilograms(weight)}, or a weaker source"
  } else {
    "try more carrier, a weaker source, another --premix-batch or a wider --tolerance"
  }
}

// The smallest dose, of a premix with the smallest step of the ingredient, sets the least amount
// that a premix can supply. Returns none unless the formula has a batch at the weight this gives.
fn larger_premix_weight(formula: Formula, ingredient: Str, mill: Mill) -> Weight? {
  dilution = F64(mill.smallest_step(any_premix)) / formula.ideals()[ingredient]
  needed = F64(mill.smallest_step(ingredient)) * dilution.ceil()
  premix_weight = try Weight.of(try needed.to_int())
  works = premix_weight > mill.premix_weight and has_batch(formula, Mill { ..mill, premix_weight })
  if works { premix_weight } else { none }
}

fn explain_breach(batch: Batch, nutrient: Nutrient) -> Text? {
  limit = try batch.formula.limits.get(nutrient.name)
  original = original_level(batch.formula, nutrient)
  weighed = weighed_level(batch, nutrient)
  broken = try breach(weighed, limit)

  // A level that's past a limit is rounded away from it, so that the two never look equal.
  (side, bound, away) = match broken {
    :below(least) => ("below its minimum", least, Round.floor)
    :above(most) => ("above its maximum", most, Round.ceiling)
  }

  verdict = "{side} of {bound.text().without_trailing_zeros()}"
  if breach(original, limit) == broken {
    "{nutrient.name} is {original.decimal(away)} even before rounding, {verdict}"
  } else {
    "rounding takes {nutrient.name} from {original.decimal()} to {weighed.decimal(away)}, {verdict}"
      + " ({main_cause(batch, nutrient, broken)})"
  }
}

// Names the ingredient whose rounding does most to push the nutrient past its limit.
fn main_cause(batch: Batch, nutrient: Nutrient, broken: Breach) -> Text {
  ideals = batch.formula.ideals()
  direction = if broken is :above(_) { 1.0 } else { -1.0 }
  cause = ideals.keys().sorted().max_by(name => {
    (batch.supplied(name) - ideals[name]) * F64(nutrient.level_in(name)) * direction
  }) else panic("a formula that totals 100% has an ingredient")

  "{cause} goes from {float_kilograms(ideals[cause])} kg to {float_kilograms(batch.supplied(cause))} kg"
}

fn float_kilograms(milligrams: F64) -> Text {
  (milligrams / 1e6).to_fixed(8).without_trailing_zeros()
}
