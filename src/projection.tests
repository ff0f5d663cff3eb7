import random

// Each condition is its factors, and the ends of its range.
fn nearest(start: [F64], conditions: [(List<F64>, F64, F64)], reach: F64 = 1e9) -> Text {
  var projection = Projection(start)
  gauges = conditions.map(condition => Gauge(condition.0))
  ranges = conditions.map(condition => Range { low: condition.1, high: condition.2 })
  if not projection.confine(gauges, ranges, reach) { return "none" }
  projection.point.map(part => part.to_fixed(6).without_trailing_zeros()).join(" ")
}

expect nearest([1.0, 1.0], []) == "1 1"
expect nearest([1.0, 1.0], [([1.0, 1.0], 3.0, 3.0)]) == "1.5 1.5"
expect nearest([1.0, 1.0], [([1.0, 1.0], 3.0, 3.0), ([1.0, 0.0], 0.0, 1.2)]) == "1.2 1.8"
expect nearest([1.0, 1.0], [([1.0, 1.0], 3.0, 3.0)], reach: 0.49) == "none"
expect nearest([1.0, 1.0], [([1.0, 1.0], 3.0, 4.0), ([2.0, 2.0], 0.0, 5.9)]) == "none"

test "a gauge that always reads 0 passes every point or none" {
  expect nearest([1.0], [([0.0], 0.0, 0.0)]) == "1"
    and nearest([1.0], [([0.0], 1.0, 2.0)]) == "none"
}

test "a gram is pinned down beside a tonne, though more conditions bind than there are axes" {
  expect nearest(
    [1.0, 1.0],
    [
      ([1e9, 1e3], 1_002_000_970.0, 1_002_000_970.0),
      ([1e9, 0.0], 1_002_000_000.0, 1_002_000_000.0),
      ([0.0, 1e3], 970.0, 970.0),
    ],
  ) == "1.002 0.97"
}

fn drawn(edit rng: random.Rng, size: Int) -> List<F64> {
  List.filled_by(size, _ => F64(rng.below(9) - 4) / 2.0)
}

// Small whole factors make many conditions parallel, or bind at the same corner.
test "the point is inside, and no step toward another that's inside gets nearer" (seed: u32) {
  var rng = random.new(seed)
  size = 1 + rng.below(6)
  start = drawn(edit rng, size)
  insiders = List.filled_by(1 + rng.below(4), _ => drawn(edit rng, size))
  var gauges = List<Gauge>(), ranges = List<Range>(), projection = Projection(start)
  for _ in 0..4 {
    for _ in 0..rng.below(5) {
      gauge = Gauge(drawn(edit rng, size))
      readings = insiders.map(point => gauge.reading(point)).sorted_by(reading => reading)
      ranges.push(Range { low: readings[0], high: readings[readings.size - 1] })
      gauges.push(gauge)
    }

    expect projection.confine(gauges, ranges, 1e9)
    for at, gauge in gauges {
      expect ranges[at].low - 1e-9 <= gauge.reading(projection.point) <= ranges[at].high + 1e-9
    }

    var home = copy start
    add_multiple(edit home, projection.point, -1.0)
    for other in insiders {
      expect dot(home, other) <= dot(home, projection.point) + 1e-8
    }
  }
}
