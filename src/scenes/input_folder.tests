// Which files are read, and what in them is bad input.
import server/scenarios { CommandResult, read_file, remove_file, run_command, write_file }
import ./mills {
  bran_feed, coarse_bulk, pig_on_stock, released, replace_in, saved, trace_feed, two_to_one,
  with_example, with_horse_feed, with_pig_feed, with_stocked_mill, with_trace_feed, write_formulas,
  write_limits, write_routes, write_stock,
}

const input_names: List<Text> = [
  "scales.csv", "ingredients.csv", "formulas.csv", "limits.csv", "routes.csv", "stock.csv",
]

// Each of the six files changes what's saved.
fn with_every_file(scene: fn()) {
  with_stocked_mill(() => {
    write_formulas(trace_feed("pig", 2000, 0.00202))
    write_limits("pig,protein,1,\n")
    write_routes("{coarse_bulk}(premix),minor\n")
    scene()
  })
}

fn all_saved() -> List<Text> {
  ["batches.csv", "premixes.csv", "drift.csv", "withheld.csv"].map(name => saved(name))
}

fn move_input(from: Str, to: Str) {
  text = read_file("in/{from}") else panic("it was written")
  remove_file("in/{from}")
  write_file("in/{to}", text)
}

// Each bit that's set makes one letter a capital.
fn recased(name: Str, capitals: u16) -> Text {
  var text = ""
  for at in 0..name.size {
    letter = name[at..at + 1]
    text.add(if ((capitals >> at) & 1) == 1 { letter.upper_ascii() } else { letter })
  }

  text
}

fn unread_warning(name: Str) -> Text {
  "weighings: warning: {name} wasn't read, since no input file has that name\n"
}

test "Routes.csv is read, and a premixes.csv beside it gets a warning" with scenarios {
  with_stocked_mill(() => {
    write_formulas(bran_feed("pig", 2000, [("selenite", 0.002024), ("iodate", 0.000998)]))
    write_file("in/Routes.csv", "ingredient,scale\ncorn,major\nbran,major\nbran,minor\n")
    move_input("stock.csv", "premixes.csv")
    expect run_command("in out") == CommandResult {
      stdout: "Released 1 of 1 formula, with 1 premix.\nPM-EACEE199EF39 is for pig.\n",
      stderr: unread_warning("premixes.csv"),
    }

    expect not saved("batches.csv").contains(",corn,micro,")
  })
}

test "the case of the input files' names changes nothing" (capitals: [u16; 6]) with scenarios {
  with_every_file(() => {
    before = (run_command("in out"), all_saved())
    expect before.0 == released(pig_on_stock)
    for at, name in input_names { move_input(name, recased(name, capitals[at])) }
    expect (run_command("in out"), all_saved()) == before
  })
}

test "Routes.csv beside routes.csv is bad input" with scenarios {
  with_trace_feed(() => {
    write_routes(coarse_bulk)
    write_file("in/Routes.csv", "ingredient,scale\ncorn,major\n")
    expect run_command("in out") == CommandResult {
      exit_code: 2,
      stderr: "weighings: Routes.csv and routes.csv differ only in case, so remove one\n",
    }
  })
}

test "two input files that differ only in case are bad input" (one: u16, other: u16)
    with scenarios {
  with_every_file(() => {
    name = input_names[each(0..6)]
    [first, second] =
      [recased(name, one), recased(name, other)].sorted() else panic("there are two")
    if first == second { return }
    move_input(name, first)
    write_file("in/{second}", read_file("in/{first}") else panic("it was written"))
    expect run_command("in out") == CommandResult {
      exit_code: 2,
      stderr: "weighings: {first} and {second} differ only in case, so remove one\n",
    }

    expect read_file("out/batches.csv") is none
  })
}

test "any other .csv file gets a warning, and changes nothing else" (capitals: u16) with scenarios {
  with_every_file(() => {
    write_limits(each("", "pig,protein,50,\n"))
    before = (run_command("in out"), all_saved())
    (name, is_csv) = each(
      ("route.csv", true),
      ("stock (1).csv", true),
      (".csv", true),
      ("routes.csv.bak", false),
      ("routescsv", false),
    )
    write_file("in/{recased(name, capitals)}", "\"")
    stderr = if is_csv { unread_warning(recased(name, capitals)) } else { "" }
    expect (run_command("in out"), all_saved()) == (CommandResult { ..before.0, stderr }, before.1)
  })
}

test "a misnamed file gets its warning even if the run stops for want of it" with scenarios {
  with_stocked_mill(() => {
    move_input("limits.csv", "limit.csv")
    expect run_command("in out") == CommandResult {
      exit_code: 2,
      stderr: unread_warning("limit.csv") + "weighings: in/limits.csv: no such file or folder\n",
    }
  })
}

test "a routes.csv that can't be read isn't taken for a missing one" with scenarios {
  with_pig_feed(() => {
    not_text: List<u8> = [0xff]
    write_file(each("in/routes.csv", "in/routes.csv/rows"), not_text)
    result = run_command("in out")
    expect result.exit_code == 2 and result.stderr.starts_with("weighings: in/routes.csv: ")
    expect read_file("out/batches.csv") is none
  })
}

test "notes, empty columns and empty rows are accepted" with scenarios {
  with_horse_feed(() => {
    write_file(
      "in/limits.csv",
      "formula,nutrient,min,max,note,,\nhorse,selenium,,2,trial feed, ,\n,,,,,,\n",
    )
    expect run_command("in out") == released("Released 1 of 1 formula, with 0 premixes.\n")
  })
}

test "a figure that's one column too far right is refused" with scenarios {
  with_horse_feed(() => {
    write_limits("horse,selenium,,0.5\n")
    (file, text, message) = each(
      (
        "limits.csv",
        "formula,nutrient,min,max,\nhorse,selenium,0.1,,0.5\n",
        "line 2: column 5 has no heading, but holds \"0.5\"",
      ),
      (
        "ingredients.csv",
        "ingredient,carrier,protein,selenium,\ncorn,,8.5,,\nselenite,,,,10000\n",
        "line 3: column 5 has no heading, but holds \"10000\"",
      ),
      (
        "limits.csv",
        "formula,nutrient,min,max,note\nhorse,selenium,,,0.5\n",
        "line 2: min and max are both blank",
      ),
    )
    write_file("in/{file}", text)
    expect run_command("in out")
      == CommandResult { exit_code: 2, stderr: "weighings: {file}, {message}\n" }
    expect read_file("out/batches.csv") is none
  })
}

test "ditto marks don't swallow a limit" with scenarios {
  with_trace_feed(() => {
    write_file(
      "in/limits.csv",
      "formula,nutrient,min,max,note\npig,protein,1,,\"\npig,selenium,,0.1,\"\n",
    )
    expect run_command("in out") == CommandResult {
      exit_code: 2,
      stderr: "weighings: limits.csv, line 2: a cell has a line break in it; check for a stray \"\n",
    }

    expect read_file("out/batches.csv") is none
  })
}

test "the horse's salt can't take the name of the monensin premix" with scenarios {
  with_example(() => {
    name = "PM-8DB237B14C46"
    expect run_command("in out").stdout.contains("{name} is for beef grower.")
    batches = saved("batches.csv")
    for file in ["ingredients.csv", "formulas.csv"] { replace_in(file, "salt", name) }
    expect run_command("in out") == CommandResult {
      exit_code: 2,
      stderr: "weighings: ingredients.csv, line 8: {name} could be mistaken for a premix, so rename it\n",
    }

    expect saved("batches.csv") == batches
  })
}

test "an unknown scale or a repeated pair in routes.csv is bad input" with scenarios {
  with_pig_feed(() => {
    (rows, message) = each(
      ("corn,major\nsoy,liquid\n", "line 3: scales.csv has no scale called liquid"),
      ("corn,major\nsoy,major\nCorn,Major\n", "line 4: corn is routed to major twice"),
    )
    write_routes(rows)
    expect run_command("in out")
      == CommandResult { exit_code: 2, stderr: "weighings: routes.csv, {message}\n" }
    expect read_file("out/batches.csv") is none
  })
}

test "a mistake in stock.csv is bad input" with scenarios {
  with_stocked_mill(() => {
    write_stock(two_to_one.replace("0.2", "lots"))
    expect run_command("in out") == CommandResult {
      exit_code: 2,
      stderr: "weighings: stock.csv, line 4: kg must be a number from 0.000001 to 1000000, with up to "
        + "6 decimal places, not \"lots\"\n",
    }

    expect read_file("out/batches.csv") is none
  })
}
