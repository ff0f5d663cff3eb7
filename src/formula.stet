// What the nutritionists keep. Ingredients and nutrients are known by their names.
import ./premix { is_premix_name }
import ./units { Level, Percent, PercentPoints, Weight }

// An ingredient at 0% has no share, so the formula lacks it.
pub type Share = Percent where it > 0

pub data Limit { min: Level? = none, max: Level? = none }

pub data Formula {
  name: Text,
  batch_weight: Weight,
  shares: Map<Text, Share>,
  limits: Map<Text, Limit> = Map(),
}

pub data Nutrient { name: Text, levels: Map<Text, Level> = Map() }

// An ingredient that isn't listed has none of the nutrient.
pub fn Nutrient.level_in(self, ingredient: Str) -> Level {
  // The claims about limits rely on this lookup too.
  claim if @levels.has(ingredient) { result == @levels[ingredient] } else { result == 0 }

  @levels.get(ingredient) else 0
}

pub spec fn Formula.totals(self, points: PercentPoints) -> Bool {
  @shares.values().sum(share => share.units) == points.units
}

// A limit on any other name would never be checked.
pub spec fn Formula.only_limits(self, nutrients: [Nutrient]) -> Bool {
  every name, _ in @limits { nutrients.any(nutrient => nutrient.name == name) }
}

// A limit with neither bound would look as if it were enforced, and pass any batch.
pub spec fn Formula.has_no_empty_limit(self) -> Bool {
  every _, limit in @limits { limit.min is not none or limit.max is not none }
}

pub spec fn Formula.avoids_premix_names(self) -> Bool {
  not is_premix_name(@name) and every ingredient, _ in @shares { not is_premix_name(ingredient) }
}

// Returns the milligrams of each ingredient in a batch, before any rounding.
pub fn Formula.ideals(self) -> Map<Text, F64> {
  claim every ingredient, _ in result { @shares.has(ingredient) }
  claim every ingredient, _ in @shares { result.has(ingredient) }

  var ideals = Map<Text, F64>()
  for ingredient, share in @shares { ideals[ingredient] = F64(@batch_weight) * F64(share) / 100.0 }
  ideals
}
