import ./fixtures { kg, scale }
import ./units { Level }

// Valid files, with these rows added. routes.csv and stock.csv are there only if they're given.
fn files(
  scales: Str = "",
  ingredients: Str = "",
  formulas: Str = "",
  limits: Str = "",
  routes: Str? = none,
  stock: Str? = none,
) -> Files {
  Files {
    scales: "scale,capacity_kg,increment_kg,minimum_kg\nmajor,1000,0.5,\n{scales}",
    ingredients: "\u{feff}Ingredient, Carrier ,Protein\r\nCorn,YES,8.5\r\nSalt,,\r\n,,\r\n{ingredients}",
    formulas: "formula,batch_kg,ingredient,percent,note\nLayer,500, corn ,99.5%,x\n{formulas}",
    limits: "formula,nutrient,min,max\n{limits}",
    routes: routes.map(rows => "ingredient,scale\n{rows}"),
    stock: stock.map(rows => "premix,batch_kg,step,ingredient,scale,kg\n{rows}"),
  }
}

fn problem(given: Files) -> Text {
  _ = parse(given) catch e { return e.message }
  "none"
}

test "a spreadsheet's files are read, whatever their case and spacing" {
  inputs = parse(files(formulas: "LAYER,,salt,0.5,", limits: "layer,PROTEIN,8,"))
  expect inputs.scales == [scale("major", 1000, 0.5, 0.5)] and inputs.carriers.keys() == ["Corn"]
  expect inputs.nutrients[0].level_in("Corn") == 8.5 and inputs.nutrients[0].level_in("Salt") == 0
  [layer] = inputs.formulas else panic("there's one formula")
  expect layer.name == "Layer" and layer.batch_weight == kg(500)
  expect layer.shares["Corn"] == 99.5 and layer.shares["Salt"] == 0.5
  expect layer.limits["Protein"] == Limit { min: 8 }
}

test "a formula lacks an ingredient that it lists at 0%" {
  expect parse(files(formulas: "Layer,,Salt,0,")).formulas[0].shares.keys() == ["Corn"]
}

type Millionths = Int where -999_999_999_999_999_999 <= it <= 999_999_999_999_999_999

test "a level or a bound of either sign is read as it was written" (millionths: Millionths) {
  level = Level.units(millionths)
  inputs = parse(files(ingredients: "Oil,,{level}", limits: "Layer,Protein,{level},{level}"))
  expect inputs.nutrients[0].level_in("Oil") == level
  expect inputs.formulas[0].limits["Protein"] == Limit { min: level, max: level }
}

test "mistakes in scales.csv" {
  (row, message) = each(
    ("Major,1,1,1", "Major is listed twice"),
    (",1,1,1", "scale is blank"),
    ("a\tb,1,1,1", "scale has a control character in it"),
    ("s,,1,1", "capacity_kg is blank"),
    ("s,1,,1", "increment_kg is blank"),
    (
      "s,1,0,1",
      "increment_kg must be a number from 0.000001 to 1000000, with up to 6 decimal places, not \"0\"",
    ),
    ("s,5,2,5", "s's capacity is less than its smallest step"),
    ("\"s,1,1,1", "a quote isn't closed"),
  )
  expect problem(files(scales: row)) == "scales.csv, line 3: {message}"
}

test "mistakes in ingredients.csv" {
  (row, message) = each(
    ("corn,,", "corn is listed twice"),
    ("Oil,maybe,", "carrier must be yes, no or blank, not \"maybe\""),
    ("Oil,,n/a", "Protein must be a number with up to 12 digits and 6 decimal places, not \"n/a\""),
  )
  expect problem(files(ingredients: row)) == "ingredients.csv, line 5: {message}"
}

test "mistakes in formulas.csv" {
  (row, message) = each(
    ("Layer,,Slat,1,", "ingredients.csv has no ingredient called Slat"),
    ("Layer,,Corn,0,", "Layer lists Corn twice"),
    ("Layer,600,Salt,1,", "Layer already has another batch_kg"),
    ("Sow,,Salt,1,", "the first row of Sow needs a batch_kg"),
    (
      "Layer,,Salt,-1,",
      "percent must be a number from 0 to 100, with up to 9 decimal places, not \"-1\"",
    ),
  )
  expect problem(files(formulas: row)) == "formulas.csv, line 3: {message}"
}

test "nothing may be named like a premix" {
  name = each("PM-8DB237B14C46", "pm-8db237b14c46", " PM-000000000000 ")
  message = "{name.trim()} could be mistaken for a premix, so rename it"
  expect problem(files(ingredients: "{name},,")) == "ingredients.csv, line 5: {message}"
  expect problem(files(formulas: "{name},500,Corn,100,")) == "formulas.csv, line 3: {message}"
}

test "a name that only starts like a premix's is allowed" {
  name = each("PM", "PM-12", "PM-broiler 2027", "PM-8DB237B14C4", "PM-8DB237B14C46 (old)")
  expect problem(files(ingredients: "{name},,", formulas: "{name},500,{name},100,")) == "none"
}

test "a limit is never dropped silently" {
  (rows, message) = each(
    ("Lyer,Protein,1,2", "2: formulas.csv has no formula called Lyer"),
    ("Layer,Fat,1,2", "2: ingredients.csv has no nutrient called Fat"),
    ("Layer,Protein,2,1", "2: min is above max"),
    ("Layer,Protein, ,", "2: min and max are both blank"),
    ("Layer,Protein,1,\nLayer,Protein,,9", "3: Layer limits Protein twice"),
  )
  expect problem(files(limits: rows)) == "limits.csv, line {message}"
}

test "each limit reaches its own formula and nutrient" {
  inputs = parse(Files {
    ..files(formulas: "Sow,9,Corn,100,", limits: "sow,FAT,,0\nlayer,fat,1,2\nSow,Protein,3,3"),
    ingredients: "Fat,ingredient,Protein,carrier\n4,Corn,8.5,no",
  })

  expect inputs.nutrients.map(nutrient => nutrient.level_in("Corn")) == [4, 8.5]
  expect inputs.carriers.is_empty()
  [layer, sow] = inputs.formulas else panic("there are two formulas")
  expect layer.limits.size == 1 and layer.limits["Fat"] == Limit { min: 1, max: 2 }
  expect sow.limits["Fat"] == Limit { max: 0 } and sow.limits["Protein"] == Limit { min: 3, max: 3 }
}

test "a second column of the same name can't hide a limit" {
  expect problem(Files { ..files(), limits: "formula,nutrient,min,max, MAX\nLayer,Protein,,8," })
    == "limits.csv, line 1: two columns have the same name"
}

test "missing columns and empty files" {
  expect problem(Files { ..files(), limits: "formula,nutrient,min,maximum" })
    == "limits.csv: there's no column called max"
  expect problem(Files { ..files(), limits: "" }) == "limits.csv: there's no column called formula"
  expect problem(Files { ..files(), scales: "scale,capacity_kg,increment_kg,minimum_kg" })
    == "scales.csv: there are no scales"
  expect problem(Files { ..files(), formulas: "formula,batch_kg,ingredient,percent" })
    == "formulas.csv: there are no formulas"
}

type Input = scales | ingredients | formulas | limits | routes | stock
type Grid = List<List<Text>>

fn every_file() -> Files {
  files(
    limits: "Layer,Protein,8,",
    routes: "Corn,major\nSalt,major",
    stock: "PM-B877EAA49125,50,1,Corn,major,50",
  )
}

// The cells of this valid file, and then an empty row.
fn Input.grid(self) -> Grid {
  valid = every_file()
  text = match self {
    :scales => valid.scales
    :ingredients => valid.ingredients
    :formulas => valid.formulas
    :limits => valid.limits
    :routes => valid.routes else panic("every file is there")
    :stock => valid.stock else panic("every file is there")
  }

  rows = text.trim_prefix("\u{feff}").lines().map(row => row.split(',').map(cell => Text(cell)))
  rows + [rows[0].map(_ => Text(""))]
}

// The valid files, with these cells in this one.
fn Input.holding(self, grid: Grid) -> Files {
  text = grid.map(row => row.join(",")).join("\n")
  match self {
    :scales => Files { ..every_file(), scales: text }
    :ingredients => Files { ..every_file(), ingredients: text }
    :formulas => Files { ..every_file(), formulas: text }
    :limits => Files { ..every_file(), limits: text }
    :routes => Files { ..every_file(), routes: text }
    :stock => Files { ..every_file(), stock: text }
  }
}

// What a spreadsheet shows as an empty cell.
table Blank  | cell: Str {
  empty      | ""
  quoted     | "\"\""
  space      | " "
  no_break   | "\u{a0}"
  zero_width | "\u{200b}"
}

// A column without a heading. `place` is taken modulo the places that there are.
data Spare { place: u8, heading: Blank, filling: Blank }
type Spares = List<Spare> where 1 <= it.size <= 3

test "a column with no heading is accepted just while it's empty" (
  file: Input,
  spares: Spares,
  is_in_empty_row: Bool,
) {
  var rows = file.grid(), column = 0
  for spare in spares {
    column = Int(spare.place) % (rows[0].size + 1)
    rows[0].insert(column, spare.heading.cell)
    for edit row in rows[1..] { row.insert(column, spare.filling.cell) }
  }

  expect parse(file.holding(rows)) == parse(every_file())

  figure = each("0", "-1.5", "see note")
  line = if is_in_empty_row { rows.size } else { 2 }
  rows[line - 1][column] = figure
  expect problem(file.holding(rows))
    == "{file.name}.csv, line {line}: column {column + 1} has no heading, but holds \"{figure}\""
}

test "several headings may hold just a space" {
  expect problem(Files { ..files(), limits: "formula,nutrient,min,max, , \nLayer,Protein,,8,," })
    == "none"
}

test "a row has a cell for each heading, so a figure can't be past the last" {
  expect problem(files(limits: each("Layer,Protein,1,,9", "Layer,Protein,1")))
    == "limits.csv, line 2: a row has a different number of cells than the header"
}

fn with_routes(rows: Str, ingredients: Str = "") -> Files {
  files(scales: "Minor,50,0.1,", ingredients: ingredients, routes: rows)
}

test "routes are read whatever their case, spacing and order, and extra columns are ignored" {
  inputs = parse(Files {
    ..with_routes(""),
    routes: "note, Scale ,INGREDIENT,\nx,minor, salt ,\n,,,\n,MAJOR,Salt,\n,minor,(Premix),",
  })

  expect inputs.routes.keys() == ["Salt", "(premix)"]
  expect inputs.routes["Salt"] == inputs.scales and inputs.routes["(premix)"] == [inputs.scales[1]]
  expect parse(with_routes("")).routes.is_empty()
}

test "mistakes in routes.csv" {
  (row, message) = each(
    ("Slat,major", "ingredients.csv has no ingredient called Slat"),
    ("Salt,liquid", "scales.csv has no scale called liquid"),
    (",major", "ingredient is blank"),
    ("Salt, ", "scale is blank"),
    ("CORN, Major", "Corn is routed to major twice"),
    ("Salt,major,minor", "a row has a different number of cells than the header"),
  )
  expect problem(with_routes("corn,major\n{row}")) == "routes.csv, line 3: {message}"
}

test "routes.csv needs its headings, and nothing may be under a blank one" {
  expect problem(Files { ..files(), routes: "" })
    == "routes.csv: there's no column called ingredient"
  expect problem(Files { ..files(), routes: "ingredient,scale,\nSalt,major,minor" })
    == "routes.csv, line 2: column 3 has no heading, but holds \"minor\""
}

test "an ingredient may be called (premix) only if there's no routes.csv" {
  name = each("(premix)", "(PREMIX)")
  expect problem(files(ingredients: "{name},,")) == "none"
  expect problem(with_routes("", ingredients: "{name},,"))
    == "ingredients.csv, line 5: {name} stands for every premix in routes.csv, so rename it"
}

test "stock.csv is read whatever its case and the order of its rows" {
  rows = "PM-c8ee66adc48c,100,2, SALT ,Major,0.5\nPM-B877EAA49125,50,1,corn,major,50\n"
    + "pm-C8EE66ADC48C,,1,corn,major,99.5\n,,,,,\n"
  [first, second] = parse(files(stock: rows)).stock else panic("there are two premixes")
  expect first.name == "PM-c8ee66adc48c" and first.batch_weight == kg(100)
  expect first.steps.map(step => "{step.ingredient} {step.scale.name} {kilograms(step.weight)}")
    == ["Corn major 99.5", "Salt major 0.5"]
  expect second.name == "PM-B877EAA49125" and second.batch_weight == kg(50)
}

test "stock.csv may have no rows, but needs its headings" {
  expect parse(files(stock: "")).stock.is_empty()
  expect problem(Files { ..files(), stock: "" }) == "stock.csv: there's no column called premix"
}

test "mistakes in stock.csv" {
  name = "PM-CF17C994D998"  // It's 99 kg of corn and 1 kg of salt.
  (row, message) = each(
    (",100,2,salt,major,1", "line 3: premix is blank"),
    ("Layer,1,1,salt,major,1", "line 3: premix must be PM- and 12 hex digits, not \"Layer\""),
    (
      "{name},100,2,salt,major,1\nPM-00000000000B,,1,salt,major,1",
      "line 4: the first row of PM-00000000000B needs a batch_kg",
    ),
    ("{name},50,2,salt,major,1", "line 3: {name} already has another batch_kg"),
    ("{name},100,0,salt,major,1", "line 3: step must be a whole number from 1 up, not \"0\""),
    ("{name},100,1,salt,major,1", "line 3: {name} lists step 1 twice"),
    ("{name},100,2,zinc,major,1", "line 3: ingredients.csv has no ingredient called zinc"),
    ("{name},100,2,salt,micro,1", "line 3: scales.csv has no scale called micro"),
    ("{name},100,2,salt,major,", "line 3: kg is blank"),
    ("{name},100,2,salt,major,1.5", "line 2: {name}'s steps total 100.5 kg, not 100 kg"),
    ("{name},100,2,corn,major,1", "line 2: {name} is the name of another blend"),
    ("", "line 2: {name}'s steps total 99 kg, not 100 kg"),
  )
  expect problem(files(stock: "{name},100,1,corn,major,99\n{row}")) == "stock.csv, {message}"
}

// Each position is taken modulo those that there are.
test "a line break in any cell of any file is refused, at the line where its row begins" (
  row_at: u8,
  column_at: u8,
  break_at: u8,
) {
  file = each(Input.all)

  // It gets a column that may be left blank, and one with no heading.
  var rows = file.grid()
  rows[0].append(["extra", ""])
  rows[1].append(["1", ""])
  for edit below in rows[2..] { below.append(["", ""]) }

  row = Int(row_at) % rows.size
  column = Int(column_at) % rows[row].size
  place = Int(break_at) % (rows[row][column].size + 1)
  rows[row][column] = "\"{rows[row][column]}\""
  expect problem(file.holding(rows)) == "none"

  rows[row][column].insert(place + 1, each("\n", "\r\n", "\r"))
  expect problem(file.holding(rows))
    == "{file.name}.csv, line {row + 1}: a cell has a line break in it; check for a stray \""
}

table Note  | cell: Str {
  blank     | ""
  word      | "trial"
  ditto     | "\""
  in_quotes | "\"new, for now\""
}

type Notes = List<Note> where it.size <= 6

test "whatever the notes are, every limit is read or the file is refused" (notes: Notes) {
  var formulas = "", limits = "formula,nutrient,min,max,note\n"
  for at, note in notes {
    formulas.add("f{at},500,Corn,100,\n")
    limits.add("f{at},Protein,1,,{note.cell}\n")
  }

  given = Files { ..files(formulas: formulas), limits }
  if notes.find(:ditto) is some(first) {
    expect problem(given).starts_with("limits.csv, line {first + 2}: ")
  } else {
    expect parse(given).formulas.sum(formula => formula.limits.size) == notes.size
  }
}

test "a blank line isn't a line break in a cell, even before a row with a mistake" {
  expect problem(files(limits: "\r\nLayer,Protein,1,\n\n")) == "none"
  expect problem(files(limits: "\n\nLayer,Protein,1,\"9\"9"))
    == "limits.csv, line 4: there's text after a cell's closing quote"
}
