// Which formulas take a stocked premix, and what the summary says of the rest of the stock.
import server/scenarios { CommandResult, read_file, run_command, write_file }
import ./mills {
  pig_on_stock, released, saved, trace_feed, two_to_one, with_stocked_mill, with_two_carriers,
  write_formulas, write_limits, write_routes, write_stock,
}

// At a tolerance of 0.01%, no round dose of a premix of the sow's own comes close enough to its
// zinc.
fn with_odd_sow(scene: fn()) {
  with_two_carriers(() => {
    write_routes("zinc,minor\n(premix),micro\n")
    write_formulas(odd_sow)
    scene()
  })
}

const odd_sow = "sow,1000,corn,94.997994\nsow,1000,bran,5\nsow,1000,zinc,0.002006\n"

test "formulas with 1% more selenite keep the stocked premix, which is listed again"
    with scenarios {
  with_stocked_mill(() => {
    write_formulas(trace_feed("pig", 2000, 0.00202) + trace_feed("sow", 1000, 0.00202))
    expect run_command("in out") == released(
      "Released 2 of 2 formulas, with 1 premix.\nPM-408EE1490474 (in stock) is for pig, sow.\n"
    )
    expect saved("premixes.csv") == read_file("in/stock.csv")
    expect saved("batches.csv").contains(",PM-408EE1490474,")
  })
}

test "--agreement decides whether the stock suits 6% more selenite" with scenarios {
  with_stocked_mill(() => {
    write_formulas(trace_feed("pig", 2000, 0.00212))
    expect run_command("in out --agreement 4") == released(pig_on_stock)
  })
}

test "the more accurate of two stocked premixes is taken" with scenarios {
  with_stocked_mill(() => {
    write_formulas(trace_feed("pig", 2000, 0.00203))
    write_stock(
      two_to_one
        + "PM-DF7492C35CBA,100,1,bran,minor,99.1\nPM-DF7492C35CBA,100,2,bran,micro,0.14\n"
        + "PM-DF7492C35CBA,100,3,selenite,micro,0.51\nPM-DF7492C35CBA,100,4,iodate,micro,0.25\n"
    )
    expect run_command("in out") == released(
      "Released 1 of 1 formula, with 1 premix.\nPM-DF7492C35CBA (in stock) is for pig.\n"
        + "PM-408EE1490474 is in stock, but no formula uses it.\n"
    )
  })
}

test "the stock isn't dropped for the weaker premix that a small batch needs" with scenarios {
  with_stocked_mill(() => {
    write_formulas(trace_feed("pig", 2000, 0.002) + trace_feed("chick", 15, 0.002))
    expect run_command("in out") == released(
      "Released 2 of 2 formulas, with 2 premixes.\nPM-408EE1490474 (in stock) is for pig.\n"
        + "PM-B846FF7D5260 is for chick.\n"
    )
  })
}

test "a dose of the stock is rounded to fit before the formula gets a new premix" with scenarios {
  with_stocked_mill(() => {
    write_formulas(trace_feed("pig", 2000, 0.002008))
    write_limits("pig,selenium,0.2008,\n")
    expect run_command("in out") == released(pig_on_stock)
  })
}

test "a formula that no dose of the stock keeps within its limits gets a new premix"
    with scenarios {
  with_stocked_mill(() => {
    write_formulas(trace_feed("pig", 2000, 0.00202))
    write_limits("pig,selenium,0.2015,\npig,iodine,,1.002\n")
    expect run_command("in out") == released(
      "Released 1 of 1 formula, with 1 premix.\nPM-5B812AB49B2A is for pig.\n"
        + "PM-408EE1490474 is in stock, but no formula uses it.\n"
    )
  })
}

test "stock that was made at another --premix-batch is left unused" with scenarios {
  with_stocked_mill(() => {
    result = run_command("in out --premix-batch 50")
    expect result.exit_code == 0
      and result.stdout.ends_with("\nPM-408EE1490474 is in stock, but no formula uses it.\n")
    expect saved("premixes.csv").lines()[1..].all(row => row.split(',').get(1) == "50")
  })
}

test "at twice the --premix-batch, the same proportions are a new premix" with scenarios {
  with_stocked_mill(() => {
    expect run_command("in out --premix-batch 200") == released(
      "Released 1 of 1 formula, with 1 premix.\nPM-26F925F2B82F is for pig.\n"
        + "PM-408EE1490474 is in stock, but no formula uses it.\n"
    )
  })
}

test "a formula keeps the premix that it shared with one that has moved to the stock"
    with scenarios {
  with_odd_sow(() => {
    write_formulas(
      "pig,1000,corn,93.998\npig,1000,bran,5\npig,1000,lime,1\npig,1000,zinc,0.002\n{odd_sow}"
    )
    write_stock("PM-5BAD0D986D8F,100,1,lime,major,99\nPM-5BAD0D986D8F,100,2,zinc,minor,1\n")
    expect run_command("in out --tolerance 0.01") == released(
      "Released 2 of 2 formulas, with 2 premixes.\nPM-5BAD0D986D8F (in stock) is for pig.\n"
        + "PM-CC9BC5324D6A is for sow.\n"
    )
  })
}

test "stock that only gives a batch outside its limits is unused, and the limit is the reason"
    with scenarios {
  with_odd_sow(() => {
    write_file("in/ingredients.csv", "ingredient,carrier,Zn\ncorn,,\nbran,yes,\nzinc,,1000000\n")
    write_limits("sow,Zn,,20\n")
    write_stock("PM-CC9BC5324D6A,100,1,bran,major,99\nPM-CC9BC5324D6A,100,2,zinc,minor,1\n")
    expect run_command("in out --tolerance 0.01") == CommandResult {
      exit_code: 1,
      stdout: "Released 0 of 1 formula, with 0 premixes.\n"
        + "PM-CC9BC5324D6A is in stock, but no formula uses it.\n"
        + "Withheld sow: Zn is 20.06 even before rounding, above its maximum of 20.\n",
    }
  })
}

test "unused stock is named after the other premixes, and before a withheld formula"
    with scenarios {
  with_stocked_mill(() => {
    write_formulas(trace_feed("pig", 2000, 0.00212) + "sow,2000,corn,89\nsow,2000,bran,10\n")
    expect run_command("in out") == CommandResult {
      exit_code: 1,
      stdout: "Released 1 of 2 formulas, with 1 premix.\nPM-DDAD2C7CD03A is for pig.\n"
        + "PM-408EE1490474 is in stock, but no formula uses it.\n"
        + "Withheld sow: its percentages total 99%, not 100%.\n",
    }

    expect not saved("premixes.csv").contains("PM-408EE1490474")
  })
}

test "unused stock goes in order of name, even if it has no carrier, and isn't a fault"
    with scenarios {
  with_stocked_mill(() => {
    write_formulas("pig,2000,corn,100\n")
    write_stock(
      two_to_one + "pm-2af810cb7f59,100,1,corn,major,95\npm-2af810cb7f59,100,2,selenite,micro,5\n"
    )
    expect run_command("in out") == released(
      "Released 1 of 1 formula, with 0 premixes.\n"
        + "pm-2af810cb7f59 is in stock, but no formula uses it.\n"
        + "PM-408EE1490474 is in stock, but no formula uses it.\n"
    )
  })
}
