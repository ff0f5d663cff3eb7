// These tests run the real main on a simulated machine.
import csv
import random
import server/scenarios { CommandResult, read_file, run_command, write_file }
import ./scenes/mills {
  bran_feed, coarse_bulk, pig_on_stock, released, replace_in, saved, trace_feed, two_to_one,
  with_example, with_stocked_mill, write_formulas, write_limits, write_routes, write_stock,
}
import ./units { PercentPoints, kilograms }

test "a withheld formula gives exit code 1, and its earlier batch is gone" with scenarios {
  with_example(() => {
    write_limits("")
    expect run_command("in out").exit_code == 0
    expect saved("batches.csv").contains("layer") and saved("withheld.csv") == "formula,reason\n"

    write_limits("layer,protein %,18,\n")
    result = run_command("in out")
    expect result.exit_code == 1
      and result.stdout.contains("Withheld layer: protein % is 17.070737 even before rounding")
    expect saved("batches.csv").contains("horse") and not saved("batches.csv").contains("layer")
  })
}

test "the defaults are those that README.md gives" with scenarios {
  with_example(() => {
    help = run_command("--help").stdout.lines()
    for (option, value) in [
      ("--premix-batch", "100.000000"),
      ("--tolerance", "5.000000000"),
      ("--agreement", "1.000000000"),
    ] {
      expect help.any(line => line.contains(option) and line.contains("({value} by default)"))
    }
  })
}

test "the options reach the conversion" with scenarios {
  with_example(() => {
    _ = run_command("in out --premix-batch 25")
    expect saved("premixes.csv").lines()[1..].all(row => row.split(',').get(1) == "25")

    // The layer's 331.3375 kg of corn reaches only the major scale, where it's 0.102% short.
    expect run_command("in out --tolerance 0.11").stdout
      .contains("Withheld layer: no rounding was found")
    expect run_command("in out --tolerance 0.1").stdout
      .contains("Withheld layer: no scale on its route can weigh corn")
  })
}

test "--agreement decides whether a horse with 6% more selenium shares a premix" with scenarios {
  with_example(() => {
    replace_in("formulas.csv", "0.0016", "0.0017")
    replace_in("formulas.csv", "76.4472", "76.4471")
    is_shared = "PM-29028A10536A is for beef grower, horse."
    expect run_command("in out --agreement 4").stdout.contains(is_shared)

    by_default = run_command("in out").stdout
    expect by_default.starts_with("Released 3 of 3") and not by_default.contains(is_shared)
    expect run_command("in out --agreement 1").stdout == by_default
    expect run_command("in out --agreement 101").exit_code == 2
  })
}

test "bad input gives exit code 2, and writes nothing" with scenarios {
  with_example(() => {
    expect run_command("in out --tolerance -1").exit_code == 2
    expect run_command("x out")
      == CommandResult { exit_code: 2, stderr: "weighings: x/scales.csv: no such file or folder\n" }
    write_limits("horse,fat,1,2\n")
    expect run_command("in out") == CommandResult {
      exit_code: 2,
      stderr: "weighings: limits.csv, line 2: ingredients.csv has no nutrient called fat\n",
    }

    expect read_file("out/batches.csv") is none
  })
}

test "unused stock is named after the other premixes, and before a withheld formula"
    with scenarios {
  with_stocked_mill(() => {
    write_formulas(trace_feed("pig", 2000, 0.00212) + "sow,2000,corn,89\nsow,2000,bran,10\n")
    expect run_command("in out") == CommandResult {
      exit_code: 1,
      stdout: "Released 1 of 2 formulas, with 1 premix.\nPM-DDAD2C7CD03A is for pig.\n"
        + "PM-408EE1490474 is in stock, but no formula uses it.\n"
        + "Withheld sow: its percentages total 99%, not 100%.\n",
    }

    expect not saved("premixes.csv").contains("PM-408EE1490474")
  })
}

test "unused stock goes in order of name, even if it has no carrier, and isn't a fault"
    with scenarios {
  with_stocked_mill(() => {
    write_formulas("pig,2000,corn,100\n")
    write_stock(
      two_to_one + "pm-2af810cb7f59,100,1,corn,major,95\npm-2af810cb7f59,100,2,selenite,micro,5\n"
    )
    expect run_command("in out") == released(
      "Released 1 of 1 formula, with 0 premixes.\n"
        + "pm-2af810cb7f59 is in stock, but no formula uses it.\n"
        + "PM-408EE1490474 is in stock, but no formula uses it.\n"
    )
  })
}

test "formulas with 1% more selenite keep the stocked premix, which is listed again"
    with scenarios {
  with_stocked_mill(() => {
    write_formulas(trace_feed("pig", 2000, 0.00202) + trace_feed("sow", 1000, 0.00202))
    expect run_command("in out") == released(
      "Released 2 of 2 formulas, with 1 premix.\nPM-408EE1490474 (in stock) is for pig, sow.\n"
    )
    expect saved("premixes.csv") == read_file("in/stock.csv")
    expect saved("batches.csv").contains(",PM-408EE1490474,")
  })
}

test "--agreement decides whether the stock suits 6% more selenite" with scenarios {
  with_stocked_mill(() => {
    write_formulas(trace_feed("pig", 2000, 0.00212))
    expect run_command("in out --agreement 4") == released(pig_on_stock)
  })
}

test "the stock isn't dropped for the weaker premix that a small batch needs" with scenarios {
  with_stocked_mill(() => {
    write_formulas(trace_feed("pig", 2000, 0.002) + trace_feed("chick", 15, 0.002))
    expect run_command("in out") == released(
      "Released 2 of 2 formulas, with 2 premixes.\nPM-408EE1490474 (in stock) is for pig.\n"
        + "PM-B846FF7D5260 is for chick.\n"
    )
  })
}

test "the more accurate of two stocked premixes is taken" with scenarios {
  with_stocked_mill(() => {
    write_formulas(trace_feed("pig", 2000, 0.00203))
    write_stock(
      two_to_one
        + "PM-DF7492C35CBA,100,1,bran,minor,99.1\nPM-DF7492C35CBA,100,2,bran,micro,0.14\n"
        + "PM-DF7492C35CBA,100,3,selenite,micro,0.51\nPM-DF7492C35CBA,100,4,iodate,micro,0.25\n"
    )
    expect run_command("in out") == released(
      "Released 1 of 1 formula, with 1 premix.\nPM-DF7492C35CBA (in stock) is for pig.\n"
        + "PM-408EE1490474 is in stock, but no formula uses it.\n"
    )
  })
}

test "a formula that no dose of the stock keeps within its limits gets a new premix"
    with scenarios {
  with_stocked_mill(() => {
    write_formulas(trace_feed("pig", 2000, 0.00202))
    write_limits("pig,selenium,0.2015,\npig,iodine,,1.002\n")
    expect run_command("in out") == released(
      "Released 1 of 1 formula, with 1 premix.\nPM-5B812AB49B2A is for pig.\n"
        + "PM-408EE1490474 is in stock, but no formula uses it.\n"
    )
  })
}

test "stock that was made at another --premix-batch is left unused" with scenarios {
  with_stocked_mill(() => {
    result = run_command("in out --premix-batch 50")
    expect result.exit_code == 0
      and result.stdout.ends_with("\nPM-408EE1490474 is in stock, but no formula uses it.\n")
    expect saved("premixes.csv").lines()[1..].all(row => row.split(',').get(1) == "50")
  })
}

test "a stocked premix keeps the name on its bags when an ingredient is respelled" with scenarios {
  with_stocked_mill(() => {
    (file, was, now) = each(
      ("ingredients.csv", "bran", "Bran"),
      ("ingredients.csv", "selenite", "Selenite"),
      ("stock.csv", "bran", "BRAN"),
    )
    replace_in(file, was, now)

    // With no agreement, the stock is only reached as the blend that the pig would get anyway.
    write_formulas(trace_feed("pig", 2000, 0.002000001))
    expect run_command(each("in out", "in out --agreement 0")).stdout == pig_on_stock
    expect saved("premixes.csv").ends_with("\n{two_to_one}")
  })
}

test "an ingredient that's respelled in both files can't be told from a wrong blend"
    with scenarios {
  with_stocked_mill(() => {
    name = each("Bran", "wheat bran")
    for file in ["ingredients.csv", "formulas.csv", "stock.csv"] { replace_in(file, "bran", name) }
    expect run_command("in out") == CommandResult {
      exit_code: 2,
      stderr: "weighings: stock.csv, line 2: PM-408EE1490474 is the name of another blend\n",
    }
  })
}

test "a name that doesn't fit its blend is refused as stock.csv is read, whatever its case"
    with scenarios {
  with_stocked_mill(() => {
    // The name is that of the pig's blend, and the weights are those of the sow's.
    write_formulas(trace_feed("pig", 2000, 0.002) + trace_feed("sow", 2000, 0.0005))
    name = each("PM-408EE1490474", "pm-408ee1490474")
    write_stock(
      "{name},100,1,bran,minor,99.4\n{name},100,2,selenite,micro,0.2\n"
        + "{name},100,3,iodate,micro,0.4\n"
    )
    expect run_command("in out") == CommandResult {
      exit_code: 2,
      stderr: "weighings: stock.csv, line 2: {name} is the name of another blend\n",
    }

    expect read_file("out/batches.csv") is none
  })
}

test "a dose of the stock is rounded to fit before the formula gets a new premix" with scenarios {
  with_stocked_mill(() => {
    write_formulas(trace_feed("pig", 2000, 0.002008))
    write_limits("pig,selenium,0.2008,\n")
    expect run_command("in out") == released(pig_on_stock)
  })
}

test "a stock.csv whose weights were edited is bad input, even if no formula could use it"
    with scenarios {
  with_stocked_mill(() => {
    (formulas, bran, selenite) = each(
      (trace_feed("pig", 2000, 0.002), "98.8", "0.8"),
      ("pig,2000,corn,90\npig,2000,bran,10\n", "99.4", "0.2"),
    )
    write_formulas(formulas)
    write_stock(
      two_to_one
        .replace("99.4", bran)
        .replace("0.4", selenite)
        .replace("iodate,micro,0.2", "iodate,micro,0.4")
    )
    expect run_command("in out") == CommandResult {
      exit_code: 2,
      stderr: "weighings: stock.csv, line 2: PM-408EE1490474 is the name of another blend\n",
    }

    expect read_file("out/batches.csv") is none
  })
}

// An edit to a copy of premixes.csv. Positions are taken modulo the rows or the digits.
type StockEdit =
  | move_weight(from: u8, to: u8, milligrams: u16)
  | swap_ingredients(one: u8, other: u8)
  | change_digit(at: u8)
  | reverse_rows

fn StockEdit.apply(self, edit rows: List<List<Text>>) {
  match self {
    :move_weight(from, to, milligrams) => {
      add_weight(edit rows[Int(from) % rows.size], -Int(milligrams))
      add_weight(edit rows[Int(to) % rows.size], Int(milligrams))
    }
    :swap_ingredients(one, other) => {
      (first, second) = (Int(one) % rows.size, Int(other) % rows.size)
      ingredient = copy rows[first][3]
      rows[first][3] = copy rows[second][3]
      rows[second][3] = ingredient
    }
    :change_digit(at) => for edit row in rows {
      place = 3 + Int(at) % 12
      row[0] = "{row[0][..place]}{if row[0][place] == '0' { 1 } else { 0 }}{row[0][place + 1..]}"
    }
    :reverse_rows => rows.reverse()
  }
}

fn weight_in(row: [Text]) -> Int { Kilograms.read(row[5])?.units else panic("not a weight") }

fn add_weight(edit row: List<Text>, milligrams: Int) {
  row[5] = kilograms(weight_in(row) + milligrams)
}

// The milligrams of each ingredient under each premix's name.
fn blends_in(rows: [List<Text>]) -> Map<(Text, Text), Int> {
  var blends = Map<(Text, Text), Int>()
  for row in rows { blends.get_or_insert((row[0], row[3]), 0) += weight_in(row) }
  blends
}

// In hundred-thousandths of a percent. No scale weighs that much of a 2000 kg batch.
type Trace = Int where 100 <= it <= 400

// Converts the pig with no stock, and returns its premixes.csv.
fn make_premix(selenite: Trace) -> Text {
  write_stock("")
  write_formulas(trace_feed("pig", 2000, PercentPoints.units(selenite * 10_000)))
  expect run_command("in out").exit_code == 0
  saved("premixes.csv")
}

test "an edited premixes.csv is accepted as stock just if each name still has its blend" (
  selenite: Trace,
  change: StockEdit,
  is_needed: Bool,
) with scenarios {
  with_stocked_mill(() => {
    made = csv.rows(make_premix(selenite), ',')[1..]
    var edited = copy made
    change.apply(edit edited)
    write_stock(edited.map(row => row.join(",")).join("\n"))
    if not is_needed { write_formulas("pig,2000,corn,100\n") }
    result = run_command("in out")
    if blends_in(edited) == blends_in(made) {
      expect result.exit_code == 0 and result.stdout.contains("in stock")
    } else {
      expect result.exit_code == 2
        and result.stderr.starts_with("weighings: stock.csv, line 2: {edited[0][0]} ")
    }
  })
}

test "premixes.csv works as stock again, whichever file changes an ingredient's case" (
  selenite: Trace,
) with scenarios {
  with_stocked_mill(() => {
    // The second name has to be quoted.
    (name, other_case) =
      each(("iodate", "IODATE"), ("\"Jód, \"\"fine\"\"\"", "\"JÓD, \"\"Fine\"\"\""))
    _ = make_premix(selenite)
    for file in ["ingredients.csv", "formulas.csv"] { replace_in(file, "iodate", name) }
    expect run_command("in out").exit_code == 0
    made = saved("premixes.csv")
    write_file("in/stock.csv", made)
    replace_in(each("stock.csv", "ingredients.csv"), name, other_case)
    expect run_command("in out").stdout.ends_with(" (in stock) is for pig.\n")
    expect saved("premixes.csv") == made
  })
}

fn with_cobalt(scene: fn()) {
  with_stocked_mill(() => {
    write_file(
      "in/ingredients.csv",
      "ingredient,carrier,selenium,co\ncorn,,,\nbran,yes,,\nselenite,,10000,\niodate,,,\ncobalt,,,10000\n",
    )
    scene()
  })
}

test "a batch with both kinds of premix is rounded to fit, and keeps its stock" with scenarios {
  with_cobalt(() => {
    if each(false, true) { write_routes("bran,major\nbran,minor\n") }
    (selenite, least) = each((Percent(0.002003), "0.2003"), (Percent(0.002002), "0.2002"))
    write_formulas(bran_feed("pig", 1000, [
      ("selenite", selenite),
      ("iodate", 0.001),
      ("cobalt", 0.001),
    ]))
    write_limits("pig,selenium,{least},\n")
    expect run_command("in out") == released(
      "Released 1 of 1 formula, with 2 premixes.\nPM-408EE1490474 (in stock) is for pig.\n"
        + "PM-96A265E6E85F is for pig.\n"
    )
    expect saved("batches.csv").contains(",PM-408EE1490474,micro,5.01\n")
  })
}

// A trace's level sits on one of its bounds, or has none.
type Bound = free | at_minimum | at_maximum

fn limit_row(nutrient: Str, level: PercentPoints, bound: Bound) -> Text {
  figure = level.text().without_trailing_zeros()
  match bound {
    :free => ""
    :at_minimum => "pig,{nutrient},{figure},\n"
    :at_maximum => "pig,{nutrient},,{figure}\n"
  }
}

fn millionths(count: Int) -> Percent { PercentPoints.units(count * 1000) }

// If the pig takes the stock for two traces, and has a batch with just its cobalt, it has to take
// the stock with all three. The other formulas have cobalt that it could share.
fn check_stock_is_kept(seed: u32) {
  var rng = random.new(seed)
  batch_kg = 1000 * (1 + rng.below(2))
  iodate = 500 + rng.below(1500)
  traces: List<(Str, Percent)> = [
    ("selenite", millionths(2 * iodate + rng.below(7) - 3)),
    ("iodate", millionths(iodate)),
  ]
  cobalt = millionths(200 + rng.below(2800))
  selenium = limit_row("selenium", traces[0].1 * 100, Bound.all[rng.below(3)])
  write_limits(selenium)
  write_formulas(bran_feed("pig", batch_kg, traces))
  if run_command("in out").stdout != pig_on_stock { return }

  limits = limit_row("co", cobalt * 100, Bound.all[rng.below(3)])
  write_limits(limits)
  write_formulas(bran_feed("pig", batch_kg, [("cobalt", cobalt)]))
  if run_command("in out").exit_code != 0 { return }

  others = ["calf", "sow"][..rng.below(3)].map(name => bran_feed(name, 500, [
    ("cobalt", millionths(200 + rng.below(2800))),
  ]))
  write_limits(selenium + limits)
  write_formulas(bran_feed("pig", batch_kg, traces + [("cobalt", cobalt)]) + others.join(""))
  expect run_command("in out").stdout.contains("PM-408EE1490474 (in stock) is for pig.")
}

test "a formula that takes the stock keeps it when it needs another trace too" (seed: u32)
    with scenarios {
  with_cobalt(() => {
    if each(false, true) { write_routes("corn,major\n(premix),micro\n") }
    check_stock_is_kept(seed)
  })
}

// Here the doses have to total whole tenths of a kilogram, which isn't always possible.
test "with a coarse carrier, the stock is given up only if no rounding reaches the total"
    with scenarios {
  with_cobalt(() => {
    write_routes("{coarse_bulk}(premix),micro\n")
    for seed in 0..100 { check_stock_is_kept(u32(seed)) }

    // The stock's dose has to be from 5.92 to 5.97 kg, and the cobalt's 0.39 or 0.4 kg.
    write_formulas(bran_feed("pig", 1000, [
      ("selenite", 0.002391),
      ("iodate", 0.001194),
      ("cobalt", 0.000351),
    ]))
    write_limits("pig,selenium,,0.2391\npig,co,0.0351,\n")
    expect run_command("in out") == released(
      "Released 1 of 1 formula, with 1 premix.\nPM-4C1DE66E862F is for pig.\n"
        + "PM-408EE1490474 is in stock, but no formula uses it.\n"
    )
  })
}

test "the stock isn't given up because a shared premix doesn't fit beside it" with scenarios {
  with_cobalt(() => {
    write_formulas(
      bran_feed("pig", 500, [("selenite", 0.001393), ("iodate", 0.000694), ("cobalt", 0.000433)])
        + bran_feed("calf", 500, [("cobalt", 0.002816)])
        + bran_feed("sow", 500, [("cobalt", 0.002722)])
    )
    write_limits("pig,selenium,,0.1393\npig,co,0.0433,\n")
    expect run_command("in out").stdout.contains("PM-408EE1490474 (in stock) is for pig.")
  })
}
