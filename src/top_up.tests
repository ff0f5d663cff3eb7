import ./fixtures { kg, scale, show_steps, three_scales }

fn weighed(available: [Scale], amount: units.Kilograms) -> Text {
  show_steps(weigh_exactly(available, kg(amount)) else return "none")
}

expect weighed(three_scales(), 600) == "600 major"
expect weighed(three_scales(), 600.734) == "600 major + 0.734 micro"

// The top-up has to reach the micro scale's minimum.
expect weighed(three_scales(), 600.004) == "599 major + 1.004 micro"
expect weighed(three_scales(), 600.001) == "none"

test "two top-ups make what neither could alone" {
  available = [
    scale("ton", 1000, 1, 1),
    scale("five", 9, 0.005, 0.005),
    scale("two", 1, 0.002, 0.002),
  ]
  expect weighed(available, 600.001) == "599 ton + 0.995 five + 0.006 two"
}

test "two small scales weigh just the weights that a search says they can" {
  large = Scale { name: "large", capacity: 99, increment: each(1..8), minimum: each(1, 9) }
  small = Scale { name: "small", capacity: 60, increment: each(1..8), minimum: each(1, 4) }
  for weight in 1..50 {
    var is_possible = false
    for part in 0..=weight {
      if takes(large, part) and takes(small, weight - part) { is_possible = true }
    }

    expect (weigh_exactly([large, small], weight) is not none) == is_possible
  }
}

fn takes(tried: Scale, weight: Int) -> Bool {
  weight == 0 or (weight >= tried.minimum and weight % tried.increment == 0)
}
