// Ingredients in weighing steps that add up to a target.
import ./blend { Blend, have_same_portions }
import ./fitting { Part }
import ./mill { Mill }
import ./rounding { Amount, round_to_total }
import ./scales { Step }
import ./top_up { weigh_exactly }
import ./units { Weight, is_within, relative_error }

pub data Line { ingredient: Text, steps: List<Step> }

pub fn Line.weight(self) -> Int { @steps.sum(step => step.weight) }

pub type Recipe { pub readonly target: Weight, pub readonly lines: List<Line> }
  claim @lines.sum(line => line.steps.sum(step => step.weight)) == @target
  claim @lines.all_distinct(line => line.ingredient)

pub spec fn Recipe.is_weighed_at(self, mill: Mill) -> Bool {
  every line in @lines { mill.can_feed(line.ingredient, line.steps) }
}

pub spec fn Recipe.amount_of(self, ingredient: Str) -> Int {
  @lines.sum(line => if line.ingredient == ingredient {
    line.steps.sum(step => step.weight)
  } else {
    0
  })
}

pub fn Recipe.weight_of(self, ingredient: Str) -> Int {
  claim result == @amount_of(ingredient)

  @lines.sum(line => if line.ingredient == ingredient { line.weight() } else { 0 })
}

pub fn Recipe.blend(self) -> Blend {
  claim have_same_portions(
    result.portions,
    @lines.map(line => (line.ingredient, line.steps.sum(step => step.weight))),
  )

  Blend(@lines.map(line => (line.ingredient, line.weight())))
}

pub fn largest_first(ideals: Map<Text, F64>) -> List<Text> {
  ideals.keys().sorted().sorted_by(ingredient => -ideals[ingredient])
}

// Rounds the ideal milligrams of each ingredient to fill the target. The largest comes first.
pub fn Recipe.fill(
  ideals: Map<Text, F64>,
  target: Weight,
  mill: Mill,
  may_raise: Bool = false,
) -> Recipe? {
  claim if result is some(recipe) {
    recipe.target == target
      and recipe.is_weighed_at(mill)
      and every line in recipe.lines { ideals.has(line.ingredient) }
  }

  ingredients = largest_first(ideals)
  amounts = ingredients.map(name => Amount { ideal: ideals[name], route: mill.route(name) })
  weighings = try round_to_total(amounts, target, mill.tolerance, may_raise)
  var lines = List<Line>()
  for at, steps in weighings { lines.push(Line { ingredient: ingredients[at], steps }) }

  Recipe { target, lines }
}

// Like `fill`, but any of the ingredients may move to make up the target.
pub fn Recipe.fit(ideals: Map<Text, F64>, target: Weight, mill: Mill, may_raise: Bool) -> Recipe? {
  claim if result is some(recipe) {
    recipe.target == target
      and recipe.is_weighed_at(mill)
      and every line in recipe.lines { ideals.has(line.ingredient) }
  }

  if not mill.can_weigh_each(ideals, may_raise) { return none }
  ingredients = largest_first(ideals)
  parts = ingredients.map(name => Part.pure(name, mill.route(name)))
  weights = try fitting.fit(parts, ideals, target, mill.tolerance, [], tried => {
    Recipe.exactly(ingredients, tried, target, mill) is some(recipe)
      and recipe.lines.all(
        line => is_within(
          relative_error(F64(line.weight()), ideals[line.ingredient]),
          mill.tolerance,
        )
      )
  })

  Recipe.exactly(ingredients, weights, target, mill)
}

// Weighs just these milligrams of each ingredient. Returns none if they miss the target, or if a
// route can't weigh one.
pub fn Recipe.exactly(ingredients: [Text], weights: [Int], target: Weight, mill: Mill) -> Recipe? {
  proved require ingredients.all_distinct(name => name)
  claim if result is some(recipe) {
    recipe.target == target
      and recipe.is_weighed_at(mill)
      and every line in recipe.lines { ingredients.has(line.ingredient) }
  }

  var lines = List<Line>()
  for at, ingredient in ingredients {
    steps = try weigh_exactly(mill.route(ingredient), try Weight.of(weights[at]))
    lines.push(Line { ingredient, steps })
  }

  if lines.sum(line => line.weight()) == target { Recipe { target, lines } } else { none }
}

// Takes each ingredient's steps as they are. Returns none if they miss the target.
pub fn Recipe.of_steps(steps: Map<Text, List<Step>>, target: Weight) -> Recipe? {
  lines = steps.keys().map(ingredient => Line { ingredient, steps: steps[ingredient] })
  if lines.sum(line => line.weight()) == target { Recipe { target, lines } } else { none }
}
