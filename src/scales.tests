import ./fixtures { kg, three_scales }

fn assigned(ideal_kg: F64, tolerance: Percent = 5, may_raise: Bool = false) -> Text {
  load = assign(three_scales(), ideal_kg * 1e6, tolerance, may_raise) else return "none"
  "{units.kilograms(load.weight)} on {load.scale.name} in {load.step_count}"
}

expect assigned(612.4) == "612 on major in 1"
expect assigned(1500.6) == "1501 on major in 2"
expect assigned(30.33) == "30.35 on minor in 1"
expect assigned(2.0) == "2 on micro in 1"
expect assigned(0.04) == "none"
expect assigned(0.051) == "0.052 on micro in 1"
expect assigned(0.051, 1) == "none"

// An amount is only raised to a scale's minimum if the caller allows it.
expect assigned(0.048) == "none" and assigned(0.049) == "0.05 on micro in 1"
expect assigned(0.048, may_raise: true) == "0.05 on micro in 1"
expect assigned(0.0476, may_raise: true) == "none"

test "an amount is raised as little as it can be, and not at all if any scale can weigh it" {
  coarse = fixtures.scale("coarse", 100, 0.5, 19.5)
  fine = fixtures.scale("fine", 100, 0.1, 20)
  expect assign([fine, coarse], 19.2e6, 5, may_raise: true)?.weight == kg(19.5)

  small = fixtures.scale("small", 5, 0.1, 1)
  expect assign([fine, coarse, small], 19.2e6, 5, may_raise: true)?.weight == kg(19.2)
}

test "an amount is too small just when its nearest increment is too light or too far" {
  tried = Scale { name: "s", capacity: 1000, increment: each(1..8), minimum: each(1, 10, 25) }
  tolerance = each(0, 5, 20)
  for tenths in 1..600 {
    nearest = (tenths + 5 * tried.increment) / (10 * tried.increment) * tried.increment
    is_close = (nearest * 10 - tenths).abs() * 100 <= tenths * tolerance
    expect assign([tried], F64(tenths) / 10.0, Percent(tolerance))?.weight
      == if nearest >= tried.minimum and is_close { some(nearest) } else { none }
  }
}

test "a weight above the capacity is split evenly" {
  steps = three_scales()[0].steps(kg(2002)) else panic("it fits in three steps")
  expect steps.map(step => step.weight) == [kg(668), kg(667), kg(667)]
}

test "a scale takes up to a thousand steps" {
  small = fixtures.scale("small", 1, 1, 1)
  expect small.step_count(kg(1000)) == 1000 and small.step_count(kg(1001)) is none
}

test "every small scale takes the fewest steps that a search finds" {
  tried = Scale { name: "s", capacity: each(1..10), increment: each(1..4), minimum: each(1..8) }
  var fewest: List<Int?> = [0]
  for weight in 1..40 {
    var counts = List<Int>()
    for last in tried.minimum..=min(tried.capacity, weight) {
      if last % tried.increment == 0 and fewest[weight - last] is some(n) { counts.push(n + 1) }
    }

    fewest.push(counts.min())
    expect tried.steps(weight)?.size == counts.min()
  }
}
