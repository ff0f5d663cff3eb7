// Limits, raising, routes and rounding to fit, with no stock.
import server/scenarios { CommandResult, run_command, write_file }
import ../main
import ./mills {
  released, saved, with_example, with_horse_feed, with_pig_feed, with_two_carriers, write_formulas,
  write_limits, write_routes,
}

const least_cost: [(Str, [u8])] = embed "../../test/least_cost/"

const calf = "calf,1000,corn,99\ncalf,,limestone,0.99\ncalf,,zinc,0.01\n"

// A mill whose minor scale has increments of 1 kg, and a calf feed with 100 g of zinc.
fn with_calf_feed(scene: fn()) {
  scenarios.run(main.main, autostart: false, () => {
    write_file(
      "in/scales.csv",
      "scale,capacity_kg,increment_kg,minimum_kg\nmajor,1000,10,20\nminor,50,1,1\nmicro,5,0.01,0.05\n",
    )
    write_file("in/ingredients.csv", "ingredient,carrier\ncorn,\nlimestone,yes\nzinc,\n")
    write_formulas(calf)
    write_limits("")
    scene()
  })
}

test "a limit is enforced however its names are spelled" with scenarios {
  with_example(() => {
    names = each("horse,protein %", "HORSE,Protein %", "\" horse\u{a0}\", PROTEIN % ")
    write_limits("horse,calcium %,0,\n{names},,11\n")
    expect run_command("in out").exit_code == 1 and not saved("batches.csv").contains("horse")
    expect saved("withheld.csv").contains("above its maximum of 11")
  })
}

test "a negative level counts against a limit" with scenarios {
  with_horse_feed(() => {
    write_file("in/ingredients.csv", "ingredient,carrier,dcad\ncorn,,20\nanionic salt,,-6000\n")
    write_formulas("dry cow,1000,corn,95\ndry cow,,anionic salt,5\n")
    write_limits("dry cow,dcad,-150,\n")
    expect run_command("in out") == CommandResult {
      exit_code: 1,
      stdout: "Released 0 of 1 formula, with 0 premixes.\n"
        + "Withheld dry cow: dcad is -281 even before rounding, below its minimum of -150.\n",
    }
  })
}

test "48 g is raised to 50 g as a last resort, but 47.6 g isn't" with scenarios {
  with_horse_feed(() => {
    write_formulas(
      "pig,1000,corn,99.9952\npig,,zinc,0.0048\n"
        + "sow,1000,corn,99.99524\nsow,,zinc,0.00476\n"
        + "horse,1000,corn,99.9952\nhorse,,selenite,0.0048\n"
        + "calf,1000,corn,94.9952\ncalf,,bran,5\ncalf,,zinc,0.0048\n"
    )
    write_limits("horse,selenium,,0.49\n")
    expect run_command("in out") == CommandResult {
      exit_code: 1,
      stdout: "Released 2 of 4 formulas, with 1 premix.\nPM-959C049666F1 is for calf.\n"
        + "Withheld sow: no scale can weigh zinc at 0.00476% of 1000 kg, and the formula has no "
        + "bulk ingredient that's marked as a carrier to premix it with.\n"
        + "Withheld horse: rounding takes selenium from 0.48 to 0.5, above its maximum of 0.49 "
        + "(selenite goes from 0.048 kg to 0.05 kg).\n",
    }

    expect saved("batches.csv").contains("\npig,1000,3,zinc,micro,0.05\n")
    expect saved("drift.csv")
      .contains("\nhorse,withheld,selenium,0.48,0.5,0.02,4.166667,,0.49,no\n")
  })
}

test "48 g in a premix is raised to 50 g, to supply 24 mg" with scenarios {
  with_horse_feed(() => {
    write_formulas("pig,1000,corn,94.9999976\npig,,bran,5\npig,,b12,0.0000024\n")
    expect run_command("in out")
      == released("Released 1 of 1 formula, with 1 premix.\nPM-83D828221B2E is for pig.\n")

    expect saved("premixes.csv").ends_with(",b12,micro,0.05\n")
    expect saved("batches.csv").ends_with(",PM-83D828221B2E,micro,0.05\n")
  })
}

test "zinc that doesn't reach the micro scale is premixed or withheld" with scenarios {
  with_calf_feed(() => {
    write_formulas("{calf}pig,1000,corn,99.99\npig,,zinc,0.01\n")
    write_routes("zinc,minor\n(premix),minor\n")
    expect run_command("in out --premix-batch 10 --tolerance 0") == CommandResult {
      exit_code: 1,
      stdout: "Released 1 of 2 formulas, with 1 premix.\nPM-01E1557A7C6B is for calf.\n"
        + "Withheld pig: no scale on its route can weigh zinc at 0.01% of 1000 kg, and the formula "
        + "has no bulk ingredient that's marked as a carrier to premix it with.\n",
    }

    expect saved("premixes.csv").ends_with(",zinc,minor,1\n")
    expect saved("batches.csv").ends_with(",PM-01E1557A7C6B,minor,1\n")
  })
}

test "there's no premix if its dose reaches only the major scale" with scenarios {
  with_calf_feed(() => {
    write_routes("zinc,minor\n(premix),major\n")
    expect run_command("in out --premix-batch 10 --tolerance 0") == CommandResult {
      exit_code: 1,
      stdout: "Released 0 of 1 formula, with 0 premixes.\n"
        + "Withheld calf: no scale on its route can weigh zinc at 0.01% of 1000 kg, and no 10 kg "
        + "premix was found that supplies it to within 0%; try more carrier, a weaker source, "
        + "another --premix-batch or a wider --tolerance.\n",
    }
  })
}

test "limestone and dical share what the major scale leaves, but salt alone can't" with scenarios {
  with_pig_feed(() => {
    write_routes("corn,major\n Soy ,MAJOR\nlimestone,minor\ndical,minor\nsalt,minor\nsalt,micro\n")
    expect run_command("in out") == CommandResult {
      exit_code: 1,
      stdout: "Released 1 of 2 formulas, with 0 premixes.\n"
        + "Withheld sow: no rounding was found that totals 1000 kg with every ingredient within 5%; "
        + "try another batch weight.\n",
    }

    expect saved("batches.csv").lines()[1..] == [
      "pig,1000,1,corn,major,750",
      "pig,1000,2,soy,major,218",
      "pig,1000,3,limestone,minor,16.5",
      "pig,1000,4,dical,minor,15.5",
    ]
  })
}

test "a formula that starts 0.1% outside a limit is steered in, but not 0.2%" with scenarios {
  with_pig_feed(() => {
    write_formulas(
      "layer,1000,corn,69.96\nlayer,,soy,30.04\ngrower,2000,corn,70.1\ngrower,,soy,29.9\n"
        + "starter,4000,corn,70.05\nstarter,,soy,29.95\n"
    )
    write_limits("layer,protein,20.01,\ngrower,protein,20,\nstarter,protein,20,\n")
    expect run_command("in out") == CommandResult {
      exit_code: 1,
      stdout: "Released 2 of 3 formulas, with 0 premixes.\n"
        + "Withheld grower: protein is 19.96 even before rounding, below its minimum of 20.\n",
    }

    expect saved("drift.csv").contains("\nstarter,released,protein,19.98,20,")
  })
}

test "a narrow limit is met by a top-up, only where the route has one" with scenarios {
  with_pig_feed(() => {
    write_formulas(
      "layer,1000,corn,69.96\nlayer,,soy,30.04\nduck,1000,wheat,69.96\nduck,,canola,30.04\n"
    )
    write_limits("layer,protein,20.01,20.05\nduck,protein,20.01,20.05\n")
    write_routes("corn,major\nsoy,major\ncanola,major\ncanola,minor\n")
    expect run_command("in out") == CommandResult {
      exit_code: 1,
      stdout: "Released 1 of 2 formulas, with 0 premixes.\n"
        + "Withheld layer: rounding takes protein from 20.016 to 20, below its minimum of 20.01 "
        + "(soy goes from 300.4 kg to 300 kg).\n",
    }

    expect saved("batches.csv").ends_with(",canola,major,298\nduck,1000,4,canola,minor,2.4\n")
  })
}

test "ten least-cost formulas are released, though each sits on seven limits" with scenarios {
  scenarios.run(main.main, autostart: false, () => {
    for (name, contents) in least_cost { write_file("in/{name}", contents) }
    expect run_command("in out") == released("Released 10 of 10 formulas, with 0 premixes.\n")
  })
}

test "a batch with a raised premix has its soy topped up to meet a limit" with scenarios {
  with_two_carriers(() => {
    write_formulas("pig,1000,corn,64.9599976\npig,,bran,5\npig,,soy,30.04\npig,,b12,0.0000024\n")
    write_limits("pig,protein,20.015,\n")
    expect run_command("in out")
      == released("Released 1 of 1 formula, with 1 premix.\nPM-83D828221B2E is for pig.\n")
    expect saved("batches.csv").contains("\npig,1000,3,soy,major,300\npig,1000,4,soy,micro,0.4\n")
  })
}

test "each formula that can't be weighed gets its own reason" with scenarios {
  with_two_carriers(() => {
    write_formulas(
      "calf,500.001,corn,95\ncalf,,bran,5\n"
        + "pig,1000,corn,94.999999\npig,,bran,5\npig,,b12,0.000001\n"
        + "sow,1000,corn,99.9945\nsow,,bran,0.004\nsow,,lime,0.001\nsow,,zinc,0.0005\n"
    )
    expect run_command("in out") == CommandResult {
      exit_code: 1,
      stdout: "Released 0 of 3 formulas, with 0 premixes.\n"
        + "Withheld calf: its batch is 500.001 kg, but the scales only weigh multiples of 0.002 kg.\n"
        + "Withheld pig: no scale can weigh b12 at 0.000001% of 1000 kg, and no 100 kg premix was "
        + "found that supplies it to within 5%; try --premix-batch 250, or a weaker source.\n"
        + "Withheld sow: no scale can weigh zinc at 0.0005% of 1000 kg, and a premix needs a carrier "
        + "that can be weighed, but the largest is bran at 0.004%.\n",
    }
  })
}
