// A name in stock.csv has to fit the blend that's listed under it.
import csv
import server/scenarios { CommandResult, read_file, run_command, write_file }
import ../units { Kilograms, PercentPoints, kilograms }
import ./mills {
  pig_on_stock, replace_in, saved, trace_feed, two_to_one, with_stocked_mill, write_formulas,
  write_stock,
}

// An edit to a copy of premixes.csv. Positions are taken modulo the rows or the digits.
type StockEdit =
  | move_weight(from: u8, to: u8, milligrams: u16)
  | swap_ingredients(one: u8, other: u8)
  | change_digit(at: u8)
  | reverse_rows

fn StockEdit.apply(self, edit rows: List<List<Text>>) {
  match self {
    :move_weight(from, to, milligrams) => {
      add_weight(edit rows[Int(from) % rows.size], -Int(milligrams))
      add_weight(edit rows[Int(to) % rows.size], Int(milligrams))
    }
    :swap_ingredients(one, other) => {
      (first, second) = (Int(one) % rows.size, Int(other) % rows.size)
      ingredient = copy rows[first][3]
      rows[first][3] = copy rows[second][3]
      rows[second][3] = ingredient
    }
    :change_digit(at) => for edit row in rows {
      place = 3 + Int(at) % 12
      row[0] = "{row[0][..place]}{if row[0][place] == '0' { 1 } else { 0 }}{row[0][place + 1..]}"
    }
    :reverse_rows => rows.reverse()
  }
}

fn weight_in(row: [Text]) -> Int { Kilograms.read(row[5])?.units else panic("not a weight") }

fn add_weight(edit row: List<Text>, milligrams: Int) {
  row[5] = kilograms(weight_in(row) + milligrams)
}

// The milligrams of each ingredient under each premix's name.
fn blends_in(rows: [List<Text>]) -> Map<(Text, Text), Int> {
  var blends = Map<(Text, Text), Int>()
  for row in rows { blends.get_or_insert((row[0], row[3]), 0) += weight_in(row) }
  blends
}

// In hundred-thousandths of a percent. No scale weighs that much of a 2000 kg batch.
type Trace = Int where 100 <= it <= 400

// Converts the pig with no stock, and returns its premixes.csv.
fn make_premix(selenite: Trace) -> Text {
  write_stock("")
  write_formulas(trace_feed("pig", 2000, PercentPoints.units(selenite * 10_000)))
  expect run_command("in out").exit_code == 0
  saved("premixes.csv")
}

test "a name that doesn't fit its blend is refused as stock.csv is read, whatever its case"
    with scenarios {
  with_stocked_mill(() => {
    // The name is that of the pig's blend, and the weights are those of the sow's.
    write_formulas(trace_feed("pig", 2000, 0.002) + trace_feed("sow", 2000, 0.0005))
    name = each("PM-408EE1490474", "pm-408ee1490474")
    write_stock(
      "{name},100,1,bran,minor,99.4\n{name},100,2,selenite,micro,0.2\n"
        + "{name},100,3,iodate,micro,0.4\n"
    )
    expect run_command("in out") == CommandResult {
      exit_code: 2,
      stderr: "weighings: stock.csv, line 2: {name} is the name of another blend\n",
    }

    expect read_file("out/batches.csv") is none
  })
}

test "a stock.csv whose weights were edited is bad input, even if no formula could use it"
    with scenarios {
  with_stocked_mill(() => {
    (formulas, bran, selenite) = each(
      (trace_feed("pig", 2000, 0.002), "98.8", "0.8"),
      ("pig,2000,corn,90\npig,2000,bran,10\n", "99.4", "0.2"),
    )
    write_formulas(formulas)
    write_stock(
      two_to_one
        .replace("99.4", bran)
        .replace("0.4", selenite)
        .replace("iodate,micro,0.2", "iodate,micro,0.4")
    )
    expect run_command("in out") == CommandResult {
      exit_code: 2,
      stderr: "weighings: stock.csv, line 2: PM-408EE1490474 is the name of another blend\n",
    }

    expect read_file("out/batches.csv") is none
  })
}

test "an edited premixes.csv is accepted as stock just if each name still has its blend" (
  selenite: Trace,
  change: StockEdit,
  is_needed: Bool,
) with scenarios {
  with_stocked_mill(() => {
    made = csv.rows(make_premix(selenite), ',')[1..]
    var edited = copy made
    change.apply(edit edited)
    write_stock(edited.map(row => row.join(",")).join("\n"))
    if not is_needed { write_formulas("pig,2000,corn,100\n") }
    result = run_command("in out")
    if blends_in(edited) == blends_in(made) {
      expect result.exit_code == 0 and result.stdout.contains("in stock")
    } else {
      expect result.exit_code == 2
        and result.stderr.starts_with("weighings: stock.csv, line 2: {edited[0][0]} ")
    }
  })
}

test "a stocked premix keeps the name on its bags when an ingredient is respelled" with scenarios {
  with_stocked_mill(() => {
    (file, was, now) = each(
      ("ingredients.csv", "bran", "Bran"),
      ("ingredients.csv", "selenite", "Selenite"),
      ("stock.csv", "bran", "BRAN"),
    )
    replace_in(file, was, now)

    // With no agreement, the stock is only reached as the blend that the pig would get anyway.
    write_formulas(trace_feed("pig", 2000, 0.002000001))
    expect run_command(each("in out", "in out --agreement 0")).stdout == pig_on_stock
    expect saved("premixes.csv").ends_with("\n{two_to_one}")
  })
}

test "an ingredient that's respelled in both files can't be told from a wrong blend"
    with scenarios {
  with_stocked_mill(() => {
    name = each("Bran", "wheat bran")
    for file in ["ingredients.csv", "formulas.csv", "stock.csv"] { replace_in(file, "bran", name) }
    expect run_command("in out") == CommandResult {
      exit_code: 2,
      stderr: "weighings: stock.csv, line 2: PM-408EE1490474 is the name of another blend\n",
    }
  })
}

test "premixes.csv works as stock again, whichever file changes an ingredient's case" (
  selenite: Trace,
) with scenarios {
  with_stocked_mill(() => {
    // The second name has to be quoted.
    (name, other_case) =
      each(("iodate", "IODATE"), ("\"Jód, \"\"fine\"\"\"", "\"JÓD, \"\"Fine\"\"\""))
    _ = make_premix(selenite)
    for file in ["ingredients.csv", "formulas.csv"] { replace_in(file, "iodate", name) }
    expect run_command("in out").exit_code == 0
    made = saved("premixes.csv")
    write_file("in/stock.csv", made)
    replace_in(each("stock.csv", "ingredients.csv"), name, other_case)
    expect run_command("in out").stdout.ends_with(" (in stock) is for pig.\n")
    expect saved("premixes.csv") == made
  })
}
