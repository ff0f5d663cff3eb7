import ./fixtures { kg, scale, show_steps, three_scales }

fn rounded(ideal_kgs: [F64], total: units.Kilograms, available: [Scale]) -> Text {
  amounts = ideal_kgs.map(ideal => Amount { ideal: ideal * 1e6, route: available })
  weighings = round_to_total(amounts, kg(total), 5) else return "none"
  weighings.map(steps => show_steps(steps)).join(", ")
}

fn kilo_scale() -> List<Scale> { [scale("kg", 1000, 1, 1)] }

expect rounded([60.5, 30.2, 9.3], 100, kilo_scale()) == "61 kg, 30 kg, 9 kg"
expect rounded([60.5, 40.0], 100.5, kilo_scale()) == "none"
expect rounded([99.9, 0.1], 100, kilo_scale()) == "none"
expect rounded([], 100, kilo_scale()) == "none"

test "the largest amount is topped up, so that small ones don't absorb the coarse rounding" {
  expect rounded([3.3, 696.4, 300.3], 1000, three_scales())
    == "3.3 micro, 696 major + 0.7 micro, 300 major"
}

test "when all would round up, some round down" {
  expect rounded([20.5, 20.5, 20.5, 20.5, 20.5, 20.5], 123, kilo_scale())
    == "20 kg, 20 kg, 20 kg, 21 kg, 21 kg, 21 kg"
}

test "no amount is taken past the tolerance to reach the total" {
  // Each rounds down by 4.8%, which leaves a kilogram that none of them can take.
  expect rounded([4.2, 4.2, 4.2, 4.2, 4.2], 21, kilo_scale()) == "none"
}

test "on one scale, a total is reached whenever rounding each amount up or down can reach it" {
  var tenths: List<Int> = [
    each(41, 96, 104, 125),
    each(62, 115, 206),
    each(58, 143, 94),
    each(85, 124),
  ]
  tenths.push(700 - tenths.sum())
  var is_possible = false
  for ups in 0..32 {
    var total = 0, is_close = true
    for at, ideal in tenths {
      weight = ideal / 10 * 10 + if ((ups >> at) & 1) == 1 { 10 } else { 0 }
      total += weight
      if (weight - ideal).abs() * 20 > ideal { is_close = false }
    }

    if is_close and total == 700 { is_possible = true }
  }

  if is_possible {
    expect rounded(tenths.map(n => F64(n) / 10.0), 70, kilo_scale()) != "none"
  }
}
