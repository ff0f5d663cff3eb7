// Reads the files that describe a mill and its formulas.
import unicode
import ./formula { Formula, Limit, Nutrient }
import ./mill { Routes, any_premix }
import ./premix { is_premix_name }
import ./scales { Scale }
import ./sheet { Names, Row, Sheet }
import ./stock { Listing, Weighing }
import ./units { kilograms }

// The text of each file.
pub data Files {
  scales: Text,
  ingredients: Text,
  formulas: Text,
  limits: Text,
  routes: Text? = none,
  stock: Text? = none,
}

pub data Inputs {
  scales: List<Scale>,
  routes: Routes,
  carriers: Set<Text>,
  nutrients: List<Nutrient>,
  formulas: List<Formula>,
  stock: List<Listing>,
}

pub fn parse(files: Files) -> Inputs {
  claim if succeeds {
    every formula in result.formulas {
      formula.only_limits(result.nutrients) and formula.avoids_premix_names()
    }
  }

  claim if succeeds {
    every formula in result.formulas { formula.has_no_empty_limit() }
  }

  scales = parse_scales(files.scales)
  ingredients = parse_ingredients(files.ingredients, has_routes: files.routes is not none)
  var formulas = parse_formulas(files.formulas, ingredients.names)
  add_limits(files.limits, edit formulas, ingredients.nutrients)
  routes = if files.routes is some(text) {
    parse_routes(text, ingredients.names, scales)
  } else {
    Map()
  }

  stock = if files.stock is some(text) { parse_stock(text, ingredients.names, scales) } else { [] }
  Inputs {
    scales,
    routes,
    carriers: ingredients.carriers,
    nutrients: ingredients.nutrients,
    formulas: formulas.values(),
    stock,
  }
}

fn parse_scales(text: Str) -> List<Scale> {
  sheet = Sheet.parse("scales.csv", text, ["scale", "capacity_kg", "increment_kg", "minimum_kg"])
  var names = Names("scales.csv"), scales = List<Scale>()
  for row in sheet.rows {
    name = names.add_new(row, "scale")
    capacity = row.weight("capacity_kg") else fail row.error("capacity_kg is blank")
    increment = row.weight("increment_kg") else fail row.error("increment_kg is blank")
    minimum = row.weight("minimum_kg") else increment
    if minimum.round_up(increment) > capacity {
      fail row.error("{name}'s capacity is less than its smallest step")
    }

    scales.push(Scale { name, capacity, increment, minimum })
  }

  if scales.is_empty() { fail sheet.error("there are no scales") }
  scales
}

// The controller knows a premix only by its name, both as a recipe and as an ingredient.
fn refuse_premix_name(row: Row, name: Str) {
  if is_premix_name(name) {
    fail row.error("{name} could be mistaken for a premix, so rename it")
  }
}

spec fn has_no_premix_name(names: Names) -> Bool {
  every name: Text {
    if names.has(name) { not is_premix_name(name) }
  }
}

data Ingredients { names: Names, carriers: Set<Text>, nutrients: List<Nutrient> }

fn parse_ingredients(text: Str, has_routes: Bool) -> Ingredients {
  claim if succeeds { has_no_premix_name(result.names) }

  columns: [Str] = ["ingredient", "carrier"]
  sheet = Sheet.parse("ingredients.csv", text, columns)
  var names = Names("ingredients.csv"), carriers = Set<Text>()
  var nutrients = sheet.headings
    .filter(heading => not columns.has(unicode.name_key(heading)))
    .map(name => Nutrient { name })
  for row in sheet.rows {
    name = names.add_new(row, "ingredient")
    refuse_premix_name(row, name)
    if has_routes and unicode.name_key(name) == any_premix {
      fail row.error("{name} stands for every premix in routes.csv, so rename it")
    }

    match row.cell("carrier").lower_ascii() {
      "yes" => { carriers.add(name) }
      "no" | "" => {}
      else => fail row.misfit("carrier", "yes, no or blank")
    }

    for edit nutrient in nutrients {
      if row.level(nutrient.name) is some(level) { nutrient.levels[name] = level }
    }
  }

  Ingredients { names, carriers, nutrients }
}

fn parse_formulas(text: Str, ingredients: Names) -> Map<Text, Formula> {
  proved require has_no_premix_name(ingredients)
  claim if succeeds {
    every _, formula in result { formula.limits.is_empty() and formula.avoids_premix_names() }
  }

  sheet = Sheet.parse("formulas.csv", text, ["formula", "batch_kg", "ingredient", "percent"])
  var names = Names("formulas.csv"), formulas = Map<Text, Formula>(), seen = Set<(Text, Text)>()
  for row in sheet.rows {
    name = names.add(row.name("formula"))
    refuse_premix_name(row, name)
    batch_weight = row.weight("batch_kg")
      else formulas.get(name)?.batch_weight
      else fail row.error("the first row of {name} needs a batch_kg")
    edit formula = formulas.get_or_insert(name, Formula { name, batch_weight, shares: Map() })
    if formula.batch_weight != batch_weight {
      fail row.error("{name} already has another batch_kg")
    }

    ingredient = ingredients.find(row, "ingredient")
    if not seen.add((name, ingredient)) { fail row.error("{name} lists {ingredient} twice") }
    percent = row.percent("percent")
    if percent > 0 { formula.shares[ingredient] = percent }
  }

  if formulas.is_empty() { fail sheet.error("there are no formulas") }
  formulas
}

fn add_limits(text: Str, edit formulas: Map<Text, Formula>, nutrients: [Nutrient]) {
  proved require every _, formula in formulas {
    formula.only_limits(nutrients) and formula.avoids_premix_names()
  }

  claim every _, formula in formulas {
    formula.only_limits(nutrients) and formula.avoids_premix_names()
  }

  claim if every _, formula in old formulas { formula.limits.is_empty() } {
    every _, formula in formulas { formula.has_no_empty_limit() }
  }

  sheet = Sheet.parse("limits.csv", text, ["formula", "nutrient", "min", "max"])
  var formula_names = Names("formulas.csv"), nutrient_names = Names("ingredients.csv")
  for name, _ in formulas { _ = formula_names.add(name) }
  for nutrient in nutrients {
    invariant every name: Text {
      if nutrient_names.has(name) { nutrients.any(known => known.name == name) }
    }

    _ = nutrient_names.add(nutrient.name)
  }

  for row in sheet.rows {
    edit formula = formulas[formula_names.find(row, "formula")]
    nutrient = nutrient_names.find(row, "nutrient")
    if formula.limits.has(nutrient) { fail row.error("{formula.name} limits {nutrient} twice") }
    limit = Limit { min: row.level("min"), max: row.level("max") }
    if limit.min is none and limit.max is none { fail row.error("min and max are both blank") }
    if limit.min is some(least) and limit.max is some(most) and least > most {
      fail row.error("min is above max")
    }

    formula.limits[nutrient] = limit
  }
}

fn names_of(scales: [Scale]) -> Names {
  var names = Names("scales.csv")
  for scale in scales { _ = names.add(scale.name) }
  names
}

fn parse_routes(text: Str, take ingredients: Names, scales: [Scale]) -> Routes {
  sheet = Sheet.parse("routes.csv", text, ["ingredient", "scale"])
  _ = ingredients.add(any_premix)
  scale_names = names_of(scales)
  var reached = Map<Text, Set<Text>>()
  for row in sheet.rows {
    ingredient = ingredients.find(row, "ingredient")
    scale = scale_names.find(row, "scale")
    if not reached.get_or_insert(ingredient, Set()).add(scale) {
      fail row.error("{ingredient} is routed to {scale} twice")
    }
  }

  // A route keeps the order of scales.csv, so that the order of these rows never breaks a tie.
  var routes = Routes()
  for ingredient, names in reached {
    routes[ingredient] = scales.filter(scale => names.has(scale.name))
  }

  routes
}

fn parse_stock(text: Str, ingredients: Names, scales: [Scale]) -> List<Listing> {
  columns: [Str] = ["premix", "batch_kg", "step", "ingredient", "scale", "kg"]
  sheet = Sheet.parse("stock.csv", text, columns)
  var names = Names("stock.csv"), rows = Map<Text, List<Row>>()
  for row in sheet.rows {
    name = names.add(row.name("premix"))
    if not is_premix_name(name) { fail row.misfit("premix", "PM- and 12 hex digits") }
    rows.get_or_insert(name, []).push(row)
  }

  rows.map((name, own) => parse_listing(name, own, ingredients, scales))
}

fn parse_listing(name: Str, rows: [Row], ingredients: Names, scales: [Scale]) -> Listing {
  first_row = rows[0]
  batch_weight = first_row.weight("batch_kg")
    else fail first_row.error("the first row of {name} needs a batch_kg")
  scale_names = names_of(scales)
  var numbered = Map<Int, Weighing>(), spellings = Map<Text, Text>()
  for row in rows {
    if row.weight("batch_kg") is some(other) and other != batch_weight {
      fail row.error("{name} already has another batch_kg")
    }

    number = row.ordinal("step")
    if numbered.has(number) { fail row.error("{name} lists step {number} twice") }
    ingredient = ingredients.find(row, "ingredient")
    _ = spellings.get_or_insert(ingredient, row.cell("ingredient"))
    scale_name = scale_names.find(row, "scale")
    scale = scales.first_where(one => one.name == scale_name) else panic("its name was found")
    weight = row.weight("kg") else fail row.error("kg is blank")
    numbered[number] = Weighing { ingredient, scale, weight }
  }

  steps = numbered.keys().sorted().map(number => numbered[number])
  total = steps.sum(step => Int(step.weight))
  if total != batch_weight {
    fail first_row.error(
      "{name}'s steps total {kilograms(total)} kg, not {kilograms(batch_weight)} kg"
    )
  }

  // An ingredient's case may have changed since the premix was named, in either file.
  listing = Listing { name, batch_weight, steps, line: first_row.line }
  if listing.fits_name() { return listing }
  as_typed = Listing { ..listing, spellings }
  if not as_typed.fits_name() { fail listing.misnamed() }
  as_typed
}
