// Weighs an amount exactly, by topping it up on other scales if no one scale's increments fit it.
import ./scales { Load, Scale, Step, are_on }
import ./units { Weight }

// One for the bulk, and two for top-ups. The second lets increments of 5 g and 2 g make an odd
// gram.
const max_scales = 3

pub fn weigh_exactly(scales: [Scale], weight: Weight) -> List<Step>? {
  claim if result is some(steps) { steps.sum(step => step.weight) == weight }
  claim if result is some(steps) { are_on(steps, scales) }

  largest_first = scales.sorted_by(scale => -scale.capacity)
  loads = try choices(largest_first, max_scales)
    .filter_map(chosen => spread(chosen, weight))
    .min_by(loads => (loads.sum(load => load.step_count), loads.sum(load => load.scale.increment)))
  prove every load in loads { largest_first.has(load.scale) }
  var steps = List<Step>()
  for at, load in loads {
    invariant steps.sum(step => step.weight) == loads[..at].sum(done => done.weight)

    steps.append(load.steps())
  }

  steps
}

// Lists every way to choose from one to `most` of the scales, keeping their order.
fn choices(scales: [Scale], most: Int) -> List<List<Scale>> {
  claim every chosen in result {
    every scale in chosen { scales.has(scale) }
  }

  var found = List<List<Scale>>()
  for scale in scales {
    longer = found.filter(chosen => chosen.size < most).map(chosen => chosen + [scale])
    found.push([scale])
    found.append(longer)
  }

  found
}

// Gives each scale but the first the least top-up that suits the increments of those before it.
fn spread(chosen: [Scale], weight: Weight) -> List<Load>? {
  claim if result is some(loads) { loads.sum(load => load.weight) == weight }
  claim if result is some(loads) {
    every load in loads { chosen.has(load.scale) }
  }

  var loads = List<Load>(), left: Int = weight
  for at in reverse 1..chosen.size {
    invariant loads.sum(load => load.weight) + left == weight

    top_up = try least_top_up(chosen[at], left, common_increment(chosen[..at]))
    left -= top_up.weight
    loads.insert(0, top_up)
  }

  loads.insert(0, try chosen[0].load(left))
  loads
}

// The scales only weigh multiples of some unit, and this weight isn't one.
pub spec fn is_between_increments(weight: Int, scales: [Scale]) -> Bool {
  any unit: Int {
    unit > 0 and weight % unit != 0 and every scale in scales { scale.increment % unit == 0 }
  }
}

// Whatever these scales weigh between them is a multiple of this.
pub fn common_increment(scales: [Scale]) -> Int {
  claim every scale in scales { result > 0 and scale.increment % result == 0 }

  var common = 0
  for scale in scales { common = common.gcd(scale.increment) }
  common
}

// Returns the least load on this scale that leaves a multiple of `modulus` of the weight.
fn least_top_up(scale: Scale, weight: Int, modulus: Int) -> Load? {
  common = scale.increment.gcd(modulus)
  if weight % common != 0 { return none }

  // The counts of increments that work are `solution` plus any multiple of `period`.
  period = modulus / common
  solution = i128(weight / common) * modular_inverse(scale.increment / common, period)
  fewest = scale.minimum.ceil_div(scale.increment)
  increments = (solution - fewest).floor_mod(period) + fewest
  scale.load(try Int.of(increments * scale.increment))
}

// The extended Euclidean algorithm, for numbers that have no common factor.
fn modular_inverse(number: Int, modulus: Int) -> Int {
  var remainders = (number, modulus), factors = (1, 0)
  while remainders.1 != 0 {
    factors = (factors.1, factors.0 - remainders.0 / remainders.1 * factors.1)
    remainders = (remainders.1, remainders.0 % remainders.1)
  }

  factors.0
}
