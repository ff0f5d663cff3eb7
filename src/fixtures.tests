// A small mill that several modules' tests share.
import ./formula { Formula, Nutrient, Share }
import ./mill { Mill }
import ./premix { Premix }
import ./recipe { Recipe }
import ./scales { Scale, Step }
import ./stock { Listing, Weighing }
import ./units { Kilograms, Level, Weight }

pub fn kg(amount: Kilograms) -> Weight { amount.units }

pub fn scale(name: Str, capacity: Kilograms, increment: Kilograms, minimum: Kilograms) -> Scale {
  Scale { name, capacity: kg(capacity), increment: kg(increment), minimum: kg(minimum) }
}

pub fn three_scales() -> List<Scale> {
  [scale("major", 1000, 1, 20), scale("minor", 50, 0.05, 1), scale("micro", 5, 0.002, 0.05)]
}

pub fn show_steps(steps: [Step]) -> Text {
  steps.map(step => "{units.kilograms(step.weight)} {step.scale.name}").join(" + ")
}

pub fn show_recipe(recipe: Recipe) -> Text {
  recipe.lines.map(line => "{line.ingredient} {show_steps(line.steps)}").join(", ")
}

pub fn small_mill() -> Mill {
  carriers: List<Text> = ["bran", "lime"]
  Mill {
    scales: three_scales(),
    carriers: Set.of(carriers),
    premix_weight: kg(100),
    tolerance: 5,
    agreement: 1,
  }
}

// The small mill, with a row of routes.csv for each pair of an ingredient and a scale.
pub fn routed(rows: [(Str, Str)]) -> Mill {
  var routes = Map<Text, List<Scale>>()
  for (ingredient, name) in rows {
    routes.get_or_insert(ingredient, []).append(three_scales().filter(one => one.name == name))
  }

  Mill { ..small_mill(), routes }
}

// A formula for a tonne, in which corn makes up the rest.
pub fn corn_with(name: Str, others: [(Str, Share)]) -> Formula {
  var shares = Map<Text, Share>()
  shares["corn"] = 100 - others.sum(other => other.1)
  for (ingredient, share) in others { shares[ingredient] = share }
  Formula { name, batch_weight: kg(1000), shares }
}

// A nutrient with one source. It's named after that ingredient, unless it's given a name.
pub fn only_in(ingredient: Str, level: Level, name: Str? = none) -> Nutrient {
  var nutrient = Nutrient { name: name else ingredient }
  nutrient.levels[ingredient] = level
  nutrient
}

pub fn blend(grams: [(Str, F64)], carrier: Str, dose_grams: F64) -> Premix? {
  var additives = Map<Text, F64>()
  for (name, amount) in grams { additives[name] = amount * 1000.0 }
  Premix.blend(additives, carrier, dose_grams * 1000.0, small_mill())
}

// A premix in stock.csv, from each step's ingredient, scale and weight.
pub fn listing(name: Str, rows: [(Str, Str, Kilograms)]) -> Listing {
  steps = rows.map(((ingredient, scale_name, amount)) => Weighing {
    ingredient,
    scale: three_scales().first_where(one => one.name == scale_name) else panic("no such scale"),
    weight: kg(amount),
  })

  Listing { name, batch_weight: steps.sum(step => Int(step.weight)), steps, line: 2 }
}
