// Finds the point that's nearest to a given one, among those that meet some linear conditions.
// It's Goldfarb and Idnani's dual method. It works in floats, so what it finds has to be checked.
import math { dot }

// Every range is widened by this distance, so that float noise can't empty one that's a single
// value. It suits points whose coordinates are near 1.
const slack = 1e-12

// The method takes about one turn for each condition that binds, but noise could make it circle.
const turns_per_condition = 10

pub data Range { low: F64, high: F64 }

// A linear function of a point.
pub type Gauge { factors: List<F64>, pub readonly length: F64 }

pub fn Gauge.new(take factors: List<F64>) -> Gauge {
  Gauge { length: dot(factors, factors).sqrt(), factors }
}

pub fn Gauge.reading(self, point: [F64]) -> F64 { dot(@factors, point) }

// An end of a range that the point rests against. `inward` is its unit normal, and `share` measures
// how much of that normal a vector holds, when it's written as a sum of all the walls' normals.
data Wall { inward: List<F64>, share: List<F64>, pressure: F64 }

pub type Projection { start: List<F64>, pub readonly point: List<F64>, walls: List<Wall> = [] }

pub fn Projection.new(start: [F64]) -> Projection { Projection { start, point: start } }

pub fn Projection.squared_distance(self) -> F64 {
  var sum = 0.0
  for at, coordinate in @point { sum += (coordinate - @start[at]).powi(2) }
  sum
}

// Moves to the nearest point at which each gauge reads within its range. Returns false unless
// that's at a squared distance below `reach`. A later call carries on from here, so it may only
// narrow them.
pub fn Projection.confine(edit self, gauges: [Gauge], ranges: [Range], reach: F64) -> Bool {
  for _ in 0..=turns_per_condition * gauges.size {
    if not (@squared_distance() < reach) { return false }
    (inward, depth) = @worst_breach(gauges, ranges) else return true
    if not @climb(inward, depth) { return false }
  }

  false
}

// The way back into the range that the point is furthest outside, and how far that is.
fn Projection.worst_breach(self, gauges: [Gauge], ranges: [Range]) -> (List<F64>, F64)? {
  var worst: Int? = none, depth = slack / 10.0, sign = 1.0
  for at, gauge in gauges {
    reading = gauge.reading(@point)
    outside = max(ranges[at].low - reading, reading - ranges[at].high)
    if outside > (depth + slack) * gauge.length {
      worst = at
      depth = outside / gauge.length - slack
      sign = if reading < ranges[at].low { 1.0 } else { -1.0 }
    }
  }

  gauge = gauges[try worst]
  (gauge.factors.map(factor => factor * sign / gauge.length), depth)
}

// Slides along the walls until the point has gone `depth` inward, and leaves any wall that it no
// longer presses on. Returns false if the walls leave no way there.
fn Projection.climb(edit self, take inward: List<F64>, depth: F64) -> Bool {
  var left = depth, pressure = 0.0
  while left.is_finite() {
    (shares, free) = @split(inward)
    slope = dot(free, free)
    var stride = if slope > 1e-20 { left / slope } else { F64.infinity() }, eased: Int? = none
    for at, wall in @walls {
      if shares[at] > 1e-12 and wall.pressure / shares[at] < stride {
        stride = wall.pressure / shares[at]
        eased = at
      }
    }

    if not stride.is_finite() { break }
    add_multiple(edit @point, free, stride)
    for at, edit wall in @walls { wall.pressure -= stride * shares[at] }
    pressure += stride
    left -= stride * slope
    at = eased else {
      share = free.map(part => part / slope)
      for place, edit wall in @walls { add_multiple(edit wall.share, share, -shares[place]) }
      @walls.push(Wall { inward, share, pressure })
      return true
    }

    gone = @walls.remove(at).share
    for edit wall in @walls {
      add_multiple(edit wall.share, gone, -dot(wall.share, gone) / dot(gone, gone))
    }
  }

  false
}

// Returns how much of each wall's normal the vector holds, and the rest, which runs along them all.
// The second pass takes out what noise left after the first.
fn Projection.split(self, vector: [F64]) -> (List<F64>, List<F64>) {
  var shares = List.filled(@walls.size, 0.0), free = copy vector
  for _ in 0..2 {
    for at, wall in @walls {
      share = dot(wall.share, free)
      shares[at] += share
      add_multiple(edit free, wall.inward, -share)
    }
  }

  (shares, free)
}

pub fn add_multiple(edit vector: List<F64>, other: [F64], factor: F64) {
  for at, edit part in vector { part += other[at] * factor }
}
