// Searches for weights that scales can weigh, that reach a total exactly and keep to some limits,
// with the least sum of squared relative errors. It works in floats, so its caller has the last
// word.
//
// It's a branch and bound. It finds the best weights as if scales had no increments, and if one
// falls between two that can be weighed, it tries holding it to each side.
import math { dot }
import ./formula { Limit, Nutrient }
import ./projection { Gauge, Projection, Range, add_multiple }
import ./scales { Scale }
import ./top_up { common_increment, weigh_exactly }
import ./units { Percent, Weight }

// The search gives up after this many branches, or this many more once it has found a rounding.
const max_branches = 2000
const max_branches_to_improve = 500

// A branch skips at most this many increments that a route can't weigh. The next one skips more.
const max_skipped = 50

// In milligrams. A weight that's this close to a whole increment is taken to be on it.
const noise = 0.01

// An ingredient or a dose. `makeup` has the fraction of it that each ingredient is.
pub data Part { route: [Scale], makeup: Map<Text, F64>, allowed: Range }

pub fn Part.pure(take ingredient: Text, route: [Scale]) -> Part {
  Part { route, makeup: Map.of_pairs([(ingredient, 1.0)]), allowed: unbounded() }
}

fn unbounded() -> Range { Range { low: -F64.infinity(), high: F64.infinity() } }

// A limit that the weights have to meet.
pub data Aim { nutrient: read Nutrient, limit: Limit }

// Returns the milligrams of each part, so that each ingredient is within the tolerance of its
// ideal.
pub fn fit(
  parts: [Part],
  ideals: Map<Text, F64>,
  total: Weight,
  tolerance: Percent,
  aims: [Aim],
  accepts: fn([Int]) -> Bool,
) -> List<Int>? {
  // Each row is what a milligram of each part supplies of one ingredient, as a share of its ideal.
  supplies = ideals.keys()
    .sorted()
    .map(name => parts.map(part => (part.makeup.get(name) else 0.0) / ideals[name]))
  margin = F64(tolerance) / 100.0
  var units = List<Weight>()
  for part in parts { units.push(try part.unit(ideals, margin)) }
  var search = Search(parts, units, supplies)
  search.add_sums(total)
  for supply in supplies {
    search.add(supply, Range { low: 1.0 - margin, high: 1.0 + margin })
  }

  for aim in aims {
    low = aim.limit.min.map(level => F64(level)) else -F64.infinity()
    high = aim.limit.max.map(level => F64(level)) else F64.infinity()
    search.add(parts.map(part => part.level_of(aim.nutrient) / F64(total)), Range { low, high })
  }

  search.run(accepts)
}

// Every weight that it can have is a multiple of this. A scale whose minimum it can't reach doesn't
// count, or the search would wade through weights that can't be weighed.
fn Part.unit(self, ideals: Map<Text, F64>, margin: F64) -> Weight? {
  var heaviest = F64.infinity()
  for name, fraction in @makeup {
    heaviest = min(heaviest, ideals[name] * (1.0 + margin) / fraction)
  }

  Weight.of(
    common_increment(@route.filter(scale => F64(scale.smallest_step()) <= heaviest + noise))
  )
}

fn Part.level_of(self, nutrient: Nutrient) -> F64 {
  var level = 0.0
  for name, fraction in @makeup { level += fraction * F64(nutrient.level_in(name)) }
  level
}

// A gauge that has to read a multiple of `unit` milligrams.
data Grid { gauge: Int, unit: Int }

// The weights are searched for as a point, whose squared distance from `start` is their sum of
// squared errors, less the part that no weights avoid. The first gauges read each part's weight.
type Search {
  parts: [Part],
  units: List<Weight>,
  axes: List<List<F64>>,  // the milligrams of each part in a step of 1 along each axis
  start: List<F64>,
  gauges: List<Gauge> = [],
  ranges: List<Range> = [],
  grids: List<Grid> = [],
}

// The axes come from the Gram-Schmidt process. Parts only overlap where a dose brings a carrier.
fn Search.new(parts: [Part], take units: List<Weight>, supplies: [List<F64>]) -> Search {
  var axes = List<List<F64>>(), effects = List<List<F64>>()
  for at in 0..parts.size {
    var axis = only(parts.size, [at]), effect = supplies.map(supply => supply[at])
    for earlier, other in effects {
      overlap = dot(effect, other)
      add_multiple(edit axis, axes[earlier], -overlap)
      add_multiple(edit effect, other, -overlap)
    }

    length = dot(effect, effect).sqrt()
    axes.push(axis.map(weight => weight / length))
    effects.push(effect.map(share => share / length))
  }

  var search = Search { parts, units, axes, start: effects.map(effect => math.sum(effect)) }
  for at, part in parts {
    smallest =
      part.route.map(scale => scale.smallest_step()).min() else panic("a route has a scale")
    search.add(only(parts.size, [at]), Range {
      ..part.allowed,
      low: max(part.allowed.low, F64(smallest)),
    })
  }

  search
}

// The factors that add up just the parts at these positions.
fn only(size: Int, positions: [Int]) -> List<F64> {
  List.filled_by(size, at => if positions.has(at) { 1.0 } else { 0.0 })
}

// Keeps a sum of the parts' weights, each times its factor, within a range.
fn Search.add(edit self, factors: [F64], range: Range) {
  @gauges.push(Gauge(@axes.map(axis => dot(axis, factors))))
  @ranges.push(range)
}

// Lists what has to fall on an increment, in the order to settle it. What the coarse scales weigh
// between them comes first, since the finer ones have to make up the rest of the total.
fn Search.add_sums(edit self, total: Weight) {
  order = List.filled_by(@units.size, at => at).sorted_by(at => -@units[at])
  var unit = 0
  for place, at in order {
    unit = unit.gcd(@units[at])
    is_last = place == order.size - 1
    if not is_last and @units[order[place + 1]] % unit == 0 { continue }
    @grids.push(Grid { gauge: @gauges.size, unit })
    whole = Range { low: F64(total), high: F64(total) }
    @add(only(order.size, order[..place + 1]), if is_last { whole } else { unbounded() })
  }

  // Then come the parts whose increments are the largest share of them, since theirs are the errors
  // that tell one branch from another.
  for at in order.sorted_by(at => -F64(@units[at]) / @gauges[at].length) {
    @grids.push(Grid { gauge: at, unit: @units[at] })
  }
}

// A side that's still to be tried, and a floor under the squared distance of any point in it.
data Branch { ranges: List<Range>, floor: F64 }

// A gauge has to read at most `below`, or at least `above`.
data Gap { gauge: Int, below: F64, above: F64 }

// Follows the nearer side of each gap to a rounding or a dead end, and then takes up the most
// promising of the sides that it passed over.
fn Search.run(self, accepts: fn([Int]) -> Bool) -> List<Int>? {
  var best: List<Int>? = none, reach = F64.infinity(), branches_left = max_branches
  var passed = Heap.of([Branch { ranges: @ranges, floor: 0.0 }], is_more_promising)
  while branches_left > 0
      and passed.pop(is_more_promising) is some(branch)
      and branch.floor < reach {
    var ranges = copy branch.ranges, projection = Projection(@start)
    while branches_left > 0 {
      branches_left -= 1
      if not projection.confine(@gauges, ranges, reach) { break }
      var gap = @gap_between_increments(projection.point, ranges)
      if gap is none {
        weights = @weights(projection.point) else break
        gap = @gap_in_route(weights)
        if gap is none and accepts(weights) {
          best = weights
          reach = projection.squared_distance()
          branches_left = min(branches_left, max_branches_to_improve)
          break
        }

        gap = gap else @gap_beside(weights, ranges)
      }

      passed.push(@pass_over(gap else break, projection, edit ranges), is_more_promising)
    }
  }

  best
}

fn is_more_promising(one: Branch, other: Branch) -> Bool { one.floor < other.floor }

// Narrows the ranges to the nearer side of the gap, and returns the other side.
fn Search.pass_over(self, gap: Gap, projection: Projection, edit ranges: List<Range>) -> Branch {
  gauge = @gauges[gap.gauge]
  reading = gauge.reading(projection.point)
  var others = copy ranges
  ranges[gap.gauge].high = gap.below
  others[gap.gauge].low = gap.above
  if gap.above - reading < reading - gap.below { swap(edit ranges, edit others) }
  further = max(gap.above - reading, reading - gap.below) / gauge.length
  Branch { ranges: others, floor: projection.squared_distance() + further.powi(2) }
}

fn Search.gap_between_increments(self, point: [F64], ranges: [Range]) -> Gap? {
  for grid in @grids {
    range = ranges[grid.gauge]
    unit = F64(grid.unit)
    reading = max(range.low, min(@gauges[grid.gauge].reading(point), range.high))
    if (reading - (reading / unit).round() * unit).abs() > noise {
      below = (reading / unit).floor() * unit
      return Gap { gauge: grid.gauge, below, above: below + unit }
    }
  }

  none
}

// A whole number of increments may still fall foul of a minimum or a capacity.
fn Search.gap_in_route(self, weights: [Int]) -> Gap? {
  for at, weight in weights {
    route = @parts[at].route
    if can_weigh(route, weight) { continue }
    unit = @units[at]
    return Gap { gauge: at, below: skip(route, weight, -unit), above: skip(route, weight, unit) }
  }

  none
}

// Weights that miss a limit by less than the noise look as if they fit. This splits off their
// neighbors, a side of one part at a time, and returns none when only they are left.
fn Search.gap_beside(self, weights: [Int], ranges: [Range]) -> Gap? {
  for at in 0..weights.size {
    weight = F64(weights[at])
    unit = F64(@units[at])
    if ranges[at].low < weight {
      return Gap { gauge: at, below: weight - unit, above: weight }
    }

    if ranges[at].high > weight {
      return Gap { gauge: at, below: weight, above: weight + unit }
    }
  }

  none
}

fn Search.weights(self, point: [F64]) -> List<Int>? {
  var weights = List<Int>()
  for at in 0..@parts.size {
    unit = F64(@units[at])
    weights.push(try ((@gauges[at].reading(point) / unit).round() * unit).to_int())
  }

  weights
}

fn can_weigh(route: [Scale], milligrams: Int) -> Bool {
  Weight.of(milligrams) is some(weight) and weigh_exactly(route, weight) is not none
}

fn skip(route: [Scale], from: Int, stride: Int) -> F64 {
  var count = 1
  while count < max_skipped and not can_weigh(route, from + count * stride) { count += 1 }
  F64(from + count * stride)
}
