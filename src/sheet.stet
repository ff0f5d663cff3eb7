// Reads a CSV file that a person keeps, and says where each mistake is.
import csv
import unicode
import ./units { Kilograms, Level, Percent, PercentPoints, Weight }

pub data InputError { message: Text }

pub type Sheet { file: Text, pub readonly headings: List<Text>, pub readonly rows: List<Row> }

// Its cells are found by their headings, in any case.
pub type Row { file: Text, pub readonly line: Int, cells: Map<Text, Text> }

pub fn error_at(file: Str, line: Int, problem: Str) -> InputError {
  InputError { message: "{file}, line {line}: {problem}" }
}

// A column is required even if its cells may be blank, so that a misspelled heading is noticed.
pub fn Sheet.parse(file: Str, text: Str, required: [Str]) -> Sheet {
  sheet = read_rows(file, text) catch csv.ParseError(e) {
    fail error_at(file, e.line, "{e.kind.message()}")
  }

  for column in required {
    if not sheet.headings.any(heading => unicode.name_key(heading) == column) {
      fail sheet.error("there's no column called {column}")
    }
  }

  sheet
}

// csv.named_reader would take two headings that each hold a space for a repeated name.
fn read_rows(file: Str, text: Str) -> Sheet {
  var reader = csv.reader(text, ','), rows = List<Row>()
  names = if next_row(edit reader, file) { copy reader.row } else { List<Text>() }
  headings = names.filter(name => not name.is_blank()).map(name => Text(unicode.trim(name)))
  if Set.of(headings.map(heading => unicode.name_key(heading))).size < headings.size {
    fail csv.ParseError { line: reader.line, kind: :duplicate_column }
  }

  keys = names.map(name => unicode.name_key(name))
  while next_row(edit reader, file) {
    line = reader.line
    if reader.row.size != keys.size { fail csv.ParseError { line, kind: :wrong_cell_count } }
    var cells = Map<Text, Text>()
    for at, cell in reader.row {
      if not keys[at].is_blank() {
        cells[keys[at]] = unicode.trim(cell)
      } else if not cell.is_blank() {
        // Nothing would read it, and it may be a figure that was meant for another column.
        problem = "column {at + 1} has no heading, but holds \"{unicode.trim(cell)}\""
        fail error_at(file, line, problem)
      }
    }

    if cells.any((_, cell) => not cell.is_empty()) { rows.push(Row { file, line, cells }) }
  }

  Sheet { file, headings, rows }
}

// CSV lets a quoted cell run over several lines, so two ditto marks would swallow the rows between.
fn next_row(edit reader: csv.Reader, file: Str) -> Bool {
  has_row = reader.next() catch e {
    // A row only reaches a later line by a break in a cell.
    if e.line > reader.line { fail line_break_at(file, reader.line) }
    fail e
  }

  if has_row and reader.row.any(cell => cell.has('\n') or cell.has('\r')) {
    fail line_break_at(file, reader.line)
  }

  has_row
}

fn line_break_at(file: Str, line: Int) -> InputError {
  error_at(file, line, "a cell has a line break in it; check for a stray \"")
}

pub fn Sheet.error(self, problem: Str) -> InputError {
  InputError { message: "{@file}: {problem}" }
}

pub fn Row.error(self, problem: Str) -> InputError { error_at(@file, @line, problem) }

pub fn Row.cell(self, column: Str) -> Str { @cells[unicode.name_key(column)] }

pub fn Row.misfit(self, column: Str, expected: Str) -> InputError {
  @error("{column} must be {expected}, not \"{@cell(column)}\"")
}

pub fn Row.name(self, column: Str) -> Text {
  name = @cell(column)
  if name.is_empty() { fail @error("{column} is blank") }
  if name.chars.any(c => c.is_unsafe_to_print() or c is '\t' | '\n') {
    fail @error("{column} has a control character in it")
  }

  name
}

// Returns none for a blank cell.
pub fn Row.weight(self, column: Str) -> Weight? {
  if @cell(column).is_empty() { return none }
  if Kilograms.read(@cell(column)) is some(kg) and Weight.of(kg.units) is some(weight) {
    return weight
  }

  fail @misfit(column, "a number from 0.000001 to 1000000, with up to 6 decimal places")
}

// Returns none for a blank cell.
pub fn Row.level(self, column: Str) -> Level? {
  if @cell(column).is_empty() { return none }
  Level.read(@cell(column))
    else fail @misfit(column, "a number with up to 12 digits and 6 decimal places")
}

pub fn Row.ordinal(self, column: Str) -> Int {
  if @cell(column).to_int() is some(number) and number >= 1 { return number }
  fail @misfit(column, "a whole number from 1 up")
}

pub fn Row.percent(self, column: Str) -> Percent {
  digits = @cell(column).trim_suffix("%").trim()
  if PercentPoints.read(digits) is some(points) and Percent.of(points) is some(percent) {
    return percent
  }

  fail @misfit(column, "a number from 0 to 100, with up to 9 decimal places")
}

// The names that a file defines. Other rows may spell them in another case.
pub type Names { file: Text, spellings: Map<Text, Text> = Map() }

pub fn Names.new(file: Str) -> Names { Names { file } }

pub spec fn Names.has(self, name: Str) -> Bool {
  any _, spelling in @spellings { spelling == name }
}

// Returns the name as it was first spelled.
pub fn Names.add(edit self, name: Str) -> Text {
  claim every other: Text {
    if @has(other) { other == name or (old self).has(other) }
  }

  @spellings.get_or_insert(unicode.name_key(name), name)
}

pub fn Names.add_new(edit self, row: Row, column: Str) -> Text {
  name = row.name(column)
  if @spellings.has(unicode.name_key(name)) { fail row.error("{name} is listed twice") }
  @add(name)
}

pub fn Names.find(self, row: Row, column: Str) -> Text {
  claim if succeeds { @has(result) }

  name = row.name(column)
  @spellings.get(unicode.name_key(name))
    else fail row.error("{@file} has no {column} called {name}")
}
