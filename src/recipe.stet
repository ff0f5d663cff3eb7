// Ingredients in weighing steps that add up to a target.
import ./mill { Mill }
import ./rounding { Amount, round_to_total }
import ./scales { Step }
import ./units { Weight }

pub data Line { ingredient: Text, steps: List<Step> }

pub fn Line.weight(self) -> Int { @steps.sum(step => step.weight) }

pub type Recipe { pub readonly target: Weight, pub readonly lines: List<Line> }
  claim @lines.sum(line => line.steps.sum(step => step.weight)) == @target
  claim @lines.all_distinct(line => line.ingredient)

pub spec fn Recipe.is_weighed_at(self, mill: Mill) -> Bool {
  every line in @lines { mill.can_feed(line.ingredient, line.steps) }
}

pub spec fn Recipe.amount_of(self, ingredient: Str) -> Int {
  @lines.sum(line => if line.ingredient == ingredient {
    line.steps.sum(step => step.weight)
  } else {
    0
  })
}

pub fn Recipe.weight_of(self, ingredient: Str) -> Int {
  claim result == @amount_of(ingredient)

  @lines.sum(line => if line.ingredient == ingredient { line.weight() } else { 0 })
}

// Rounds the ideal milligrams of each ingredient to fill the target. The largest comes first.
pub fn Recipe.fill(
  ideals: Map<Text, F64>,
  target: Weight,
  mill: Mill,
  may_raise: Bool = false,
) -> Recipe? {
  claim if result is some(recipe) {
    recipe.target == target
      and recipe.is_weighed_at(mill)
      and every line in recipe.lines { ideals.has(line.ingredient) }
  }

  ingredients = ideals.keys().sorted().sorted_by(ingredient => -ideals[ingredient])
  amounts = ingredients.map(name => Amount { ideal: ideals[name], route: mill.route(name) })
  weighings = try round_to_total(amounts, target, mill.tolerance, may_raise)
  var lines = List<Line>()
  for at, steps in weighings { lines.push(Line { ingredient: ingredients[at], steps }) }

  Recipe { target, lines }
}
