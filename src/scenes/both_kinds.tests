// A formula that needs a new premix beside a stocked one keeps its stock if it can.
import random
import server/scenarios { run_command, write_file }
import ../units { Percent, PercentPoints }
import ./mills {
  bran_feed, coarse_bulk, pig_on_stock, released, saved, with_stocked_mill, write_formulas,
  write_limits, write_routes,
}

fn with_cobalt(scene: fn()) {
  with_stocked_mill(() => {
    write_file(
      "in/ingredients.csv",
      "ingredient,carrier,selenium,co\ncorn,,,\nbran,yes,,\nselenite,,10000,\niodate,,,\ncobalt,,,10000\n",
    )
    scene()
  })
}

// A trace's level sits on one of its bounds, or has none.
type Bound = free | at_minimum | at_maximum

fn limit_row(nutrient: Str, level: PercentPoints, bound: Bound) -> Text {
  figure = level.text().without_trailing_zeros()
  match bound {
    :free => ""
    :at_minimum => "pig,{nutrient},{figure},\n"
    :at_maximum => "pig,{nutrient},,{figure}\n"
  }
}

fn millionths(count: Int) -> Percent { PercentPoints.units(count * 1000) }

// If the pig takes the stock for two traces, and has a batch with just its cobalt, it has to take
// the stock with all three. The other formulas have cobalt that it could share.
fn check_stock_is_kept(seed: u32) {
  var rng = random.new(seed)
  batch_kg = 1000 * (1 + rng.below(2))
  iodate = 500 + rng.below(1500)
  traces: List<(Str, Percent)> = [
    ("selenite", millionths(2 * iodate + rng.below(7) - 3)),
    ("iodate", millionths(iodate)),
  ]
  cobalt = millionths(200 + rng.below(2800))
  selenium = limit_row("selenium", traces[0].1 * 100, Bound.all[rng.below(3)])
  write_limits(selenium)
  write_formulas(bran_feed("pig", batch_kg, traces))
  if run_command("in out").stdout != pig_on_stock { return }

  limits = limit_row("co", cobalt * 100, Bound.all[rng.below(3)])
  write_limits(limits)
  write_formulas(bran_feed("pig", batch_kg, [("cobalt", cobalt)]))
  if run_command("in out").exit_code != 0 { return }

  others = ["calf", "sow"][..rng.below(3)].map(name => bran_feed(name, 500, [
    ("cobalt", millionths(200 + rng.below(2800))),
  ]))
  write_limits(selenium + limits)
  write_formulas(bran_feed("pig", batch_kg, traces + [("cobalt", cobalt)]) + others.join(""))
  expect run_command("in out").stdout.contains("PM-408EE1490474 (in stock) is for pig.")
}

test "a batch with both kinds of premix is rounded to fit, and keeps its stock" with scenarios {
  with_cobalt(() => {
    if each(false, true) { write_routes("bran,major\nbran,minor\n") }
    (selenite, least) = each((Percent(0.002003), "0.2003"), (Percent(0.002002), "0.2002"))
    write_formulas(bran_feed("pig", 1000, [
      ("selenite", selenite),
      ("iodate", 0.001),
      ("cobalt", 0.001),
    ]))
    write_limits("pig,selenium,{least},\n")
    expect run_command("in out") == released(
      "Released 1 of 1 formula, with 2 premixes.\nPM-408EE1490474 (in stock) is for pig.\n"
        + "PM-96A265E6E85F is for pig.\n"
    )
    expect saved("batches.csv").contains(",PM-408EE1490474,micro,5.01\n")
  })
}

test "the stock isn't given up because a shared premix doesn't fit beside it" with scenarios {
  with_cobalt(() => {
    write_formulas(
      bran_feed("pig", 500, [("selenite", 0.001393), ("iodate", 0.000694), ("cobalt", 0.000433)])
        + bran_feed("calf", 500, [("cobalt", 0.002816)])
        + bran_feed("sow", 500, [("cobalt", 0.002722)])
    )
    write_limits("pig,selenium,,0.1393\npig,co,0.0433,\n")
    expect run_command("in out").stdout.contains("PM-408EE1490474 (in stock) is for pig.")
  })
}

test "a formula that takes the stock keeps it when it needs another trace too" (seed: u32)
    with scenarios {
  with_cobalt(() => {
    if each(false, true) { write_routes("corn,major\n(premix),micro\n") }
    check_stock_is_kept(seed)
  })
}

// Here the doses have to total whole tenths of a kilogram, which isn't always possible.
test "with a coarse carrier, the stock is given up only if no rounding reaches the total"
    with scenarios {
  with_cobalt(() => {
    write_routes("{coarse_bulk}(premix),micro\n")
    for seed in 0..100 { check_stock_is_kept(u32(seed)) }

    // The stock's dose has to be from 5.92 to 5.97 kg, and the cobalt's 0.39 or 0.4 kg.
    write_formulas(bran_feed("pig", 1000, [
      ("selenite", 0.002391),
      ("iodate", 0.001194),
      ("cobalt", 0.000351),
    ]))
    write_limits("pig,selenium,,0.2391\npig,co,0.0351,\n")
    expect run_command("in out") == released(
      "Released 1 of 1 formula, with 1 premix.\nPM-4C1DE66E862F is for pig.\n"
        + "PM-408EE1490474 is in stock, but no formula uses it.\n"
    )
  })
}
