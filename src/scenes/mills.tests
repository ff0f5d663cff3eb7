// The input folders that the tests in this folder start from. Each of those tests runs the real
// main on a simulated machine.
import server/scenarios { CommandResult, read_file, write_file }
import ../main
import ../units { Percent }

pub fn write_formulas(rows: Str) {
  write_file("in/formulas.csv", "formula,batch_kg,ingredient,percent\n{rows}")
}

pub fn write_limits(rows: Str) {
  write_file("in/limits.csv", "formula,nutrient,min,max\n{rows}")
}

pub fn write_routes(rows: Str) { write_file("in/routes.csv", "ingredient,scale\n{rows}") }

pub fn write_stock(rows: Str) {
  write_file("in/stock.csv", "premix,batch_kg,step,ingredient,scale,kg\n{rows}")
}

pub fn replace_in(file: Str, was: Str, now: Str) {
  write_file("in/{file}", (read_file("in/{file}") else panic("it was written")).replace(was, now))
}

pub fn saved(name: Str) -> Text { read_file("out/{name}") else panic("it wasn't saved") }

pub fn released(summary: Str) -> CommandResult { CommandResult { exit_code: 0, stdout: summary } }

const example: [(Str, [u8])] = embed "../../example/"

pub fn with_example(scene: fn()) {
  scenarios.run(main.main, autostart: false, () => {
    for (name, contents) in example { write_file("in/{name}", contents) }
    scene()
  })
}

const pantry = "ingredient,carrier,protein,selenium\n"
  + "corn,,8.5,\nbran,yes,15,\nselenite,,,10000\nzinc,,,\nb12,,,\n"

// A mill whose smallest step is 50 g, and a horse feed with selenium at 2.
pub fn with_horse_feed(scene: fn()) {
  scenarios.run(main.main, autostart: false, () => {
    write_file(
      "in/scales.csv",
      "scale,capacity_kg,increment_kg,minimum_kg\nmajor,1000,1,20\nminor,50,0.05,1\nmicro,5,0.002,0.05\n",
    )
    write_file("in/ingredients.csv", pantry)
    write_formulas("horse,1000,corn,99.98\nhorse,,selenite,0.02\n")
    write_limits("")
    scene()
  })
}

// The same scales, with two carriers and two traces, for a test that writes its own formulas.
pub fn with_two_carriers(scene: fn()) {
  with_horse_feed(() => {
    write_file(
      "in/ingredients.csv",
      "ingredient,carrier,protein\ncorn,,8\nsoy,,48\nbran,yes,8\nlime,yes,\nzinc,,\nb12,,\n",
    )
    scene()
  })
}

// A mill whose major scale has increments of 2 kg, with a pig feed and a sow feed.
pub fn with_pig_feed(scene: fn()) {
  scenarios.run(main.main, autostart: false, () => {
    write_file(
      "in/scales.csv",
      "scale,capacity_kg,increment_kg,minimum_kg\nmajor,2000,2,40\nminor,100,0.1,2\nmicro,10,0.005,0.1\n",
    )
    write_file(
      "in/ingredients.csv",
      "ingredient,carrier,protein\ncorn,,8\nsoy,,48\nwheat,,8\ncanola,,48\nlimestone,,\ndical,,\nsalt,,\n",
    )
    write_formulas(
      "pig,1000,corn,75\npig,,soy,21.9\npig,,limestone,1.6\npig,,dical,1.5\n"
        + "sow,1000,corn,99.5\nsow,,salt,0.5\n"
    )
    write_limits("")
    scene()
  })
}

// The rows of a formula with 10% of bran, in which corn makes up the rest.
pub fn bran_feed(name: Str, batch_kg: Int, traces: [(Str, Percent)]) -> Text {
  rows = traces.map(((ingredient, percent)) => "{name},,{ingredient},{percent}\n")
  "{name},{batch_kg},corn,{90 - traces.sum(one => one.1)}\n{name},,bran,10\n{rows.join("")}"
}

// The rows of such a formula with 0.001% of iodate.
pub fn trace_feed(name: Str, batch_kg: Int, selenite: Percent) -> Text {
  bran_feed(name, batch_kg, [("selenite", selenite), ("iodate", 0.001)])
}

// A mill whose smallest step is 100 g, and a pig feed with twice as much selenite as iodate.
pub fn with_trace_feed(scene: fn()) {
  scenarios.run(main.main, autostart: false, () => {
    write_file(
      "in/scales.csv",
      "scale,capacity_kg,increment_kg,minimum_kg\nmajor,2000,1,10\nminor,100,0.1,1\nmicro,10,0.01,0.1\n",
    )
    write_file(
      "in/ingredients.csv",
      "ingredient,carrier,protein,selenium,iodine\ncorn,,8,,\nbran,yes,16,,\nselenite,,,10000,\niodate,,,,100000\n"
        + "cobalt,,,,\n",
    )
    write_formulas(trace_feed("pig", 2000, 0.002))
    write_limits("")
    scene()
  })
}

pub const two_to_one = "PM-408EE1490474,100,1,bran,minor,99.4\n"
  + "PM-408EE1490474,100,2,selenite,micro,0.4\nPM-408EE1490474,100,3,iodate,micro,0.2\n"

// The same, with the pig's premix in stock.
pub fn with_stocked_mill(scene: fn()) {
  with_trace_feed(() => {
    write_stock(two_to_one)
    scene()
  })
}

pub const pig_on_stock =
  "Released 1 of 1 formula, with 1 premix.\nPM-408EE1490474 (in stock) is for pig.\n"

// Routes that keep the corn and the bran off the micro scale.
pub const coarse_bulk = "corn,major\nbran,major\nbran,minor\n"
