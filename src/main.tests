// The options and the exit codes, with the real main on a simulated machine. The tests in scenes/
// run it in the same way, a subject to a file.
import server/scenarios { CommandResult, read_file, run_command }
import ./scenes/mills { released, replace_in, saved, with_example, write_limits }

test "the example gives the summary and the batch that README.md shows" with scenarios {
  with_example(() => {
    expect run_command("in out") == released(
      "Released 3 of 3 formulas, with 3 premixes.\nPM-29028A10536A is for beef grower, horse.\n"
        + "PM-8DB237B14C46 is for beef grower.\nPM-84A881A33547 is for layer.\n"
    )
    expect saved("batches.csv").lines().last_items(6) == [
      "layer,500,1,corn,major,331",
      "layer,500,2,soybean meal,major,119",
      "layer,500,3,soybean meal,minor,1.7",
      "layer,500,4,limestone,minor,44.05",
      "layer,500,5,salt,micro,1.75",
      "layer,500,6,PM-84A881A33547,micro,2.5",
    ]
    expect saved("premixes.csv").lines().last_items(4) == [
      "PM-84A881A33547,100,1,limestone,minor,49.75",
      "PM-84A881A33547,100,2,limestone,minor,49.75",
      "PM-84A881A33547,100,3,selenium 1%,micro,0.3",
      "PM-84A881A33547,100,4,vitamin A 1000,micro,0.2",
    ]
  })
}

test "a withheld formula gives exit code 1, and its earlier batch is gone" with scenarios {
  with_example(() => {
    write_limits("")
    expect run_command("in out").exit_code == 0
    expect saved("batches.csv").contains("layer") and saved("withheld.csv") == "formula,reason\n"

    write_limits("layer,protein %,18,\n")
    result = run_command("in out")
    expect result.exit_code == 1
      and result.stdout.contains("Withheld layer: protein % is 17.070737 even before rounding")
    expect saved("batches.csv").contains("horse") and not saved("batches.csv").contains("layer")
  })
}

test "the defaults are those that README.md gives" with scenarios {
  with_example(() => {
    help = run_command("--help").stdout.lines()
    for (option, value) in [
      ("--premix-batch", "100.000000"),
      ("--tolerance", "5.000000000"),
      ("--agreement", "1.000000000"),
    ] {
      expect help.any(line => line.contains(option) and line.contains("({value} by default)"))
    }
  })
}

test "the options reach the conversion" with scenarios {
  with_example(() => {
    _ = run_command("in out --premix-batch 25")
    expect saved("premixes.csv").lines()[1..].all(row => row.split(',').get(1) == "25")

    // The layer's 331.3375 kg of corn reaches only the major scale, where it's 0.102% short.
    expect run_command("in out --tolerance 0.11").stdout
      .contains("Withheld layer: no rounding was found")
    expect run_command("in out --tolerance 0.1").stdout
      .contains("Withheld layer: no scale on its route can weigh corn")
  })
}

test "--agreement decides whether a horse with 6% more selenium shares a premix" with scenarios {
  with_example(() => {
    replace_in("formulas.csv", "0.0016", "0.0017")
    replace_in("formulas.csv", "76.4472", "76.4471")
    is_shared = "PM-29028A10536A is for beef grower, horse."
    expect run_command("in out --agreement 4").stdout.contains(is_shared)

    by_default = run_command("in out").stdout
    expect by_default.starts_with("Released 3 of 3") and not by_default.contains(is_shared)
    expect run_command("in out --agreement 1").stdout == by_default
    expect run_command("in out --agreement 101").exit_code == 2
  })
}

test "bad input gives exit code 2, and writes nothing" with scenarios {
  with_example(() => {
    expect run_command("in out --tolerance -1").exit_code == 2
    expect run_command("x out")
      == CommandResult { exit_code: 2, stderr: "weighings: x/scales.csv: no such file or folder\n" }
    write_limits("horse,fat,1,2\n")
    expect run_command("in out") == CommandResult {
      exit_code: 2,
      stderr: "weighings: limits.csv, line 2: ingredients.csv has no nutrient called fat\n",
    }

    expect read_file("out/batches.csv") is none
  })
}
