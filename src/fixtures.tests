// A small mill that several modules' tests share.
import ./mill { Mill }
import ./recipe { Recipe }
import ./scales { Scale, Step }
import ./units { Kilograms, Weight }

pub fn kg(amount: Kilograms) -> Weight { amount.units }

pub fn scale(name: Str, capacity: Kilograms, increment: Kilograms, minimum: Kilograms) -> Scale {
  Scale { name, capacity: kg(capacity), increment: kg(increment), minimum: kg(minimum) }
}

pub fn three_scales() -> List<Scale> {
  [scale("major", 1000, 1, 20), scale("minor", 50, 0.05, 1), scale("micro", 5, 0.002, 0.05)]
}

pub fn show_steps(steps: [Step]) -> Text {
  steps.map(step => "{units.kilograms(step.weight)} {step.scale.name}").join(" + ")
}

pub fn show_recipe(recipe: Recipe) -> Text {
  recipe.lines.map(line => "{line.ingredient} {show_steps(line.steps)}").join(", ")
}

pub fn small_mill() -> Mill {
  carriers: List<Text> = ["bran", "lime"]
  Mill {
    scales: three_scales(),
    carriers: Set.of(carriers),
    premix_weight: kg(100),
    tolerance: 5,
    agreement: 1,
  }
}
