// What one scale can weigh, and which scale suits an amount.
import ./units { Percent, Weight, is_within, relative_error }

// A scale isn't used for an amount that would take more steps than this.
pub const max_steps = 1000

// The capacity and the minimum limit each step, since a scale is emptied between steps.
pub data Scale { name: Text, capacity: Weight, increment: Weight, minimum: Weight }

pub type Step { pub readonly scale: Scale, pub readonly weight: Weight }
  // A step is always one that its scale can weigh.
  claim @scale.minimum <= @weight <= @scale.capacity and @weight % @scale.increment == 0

pub spec fn are_on(steps: [Step], scales: [Scale]) -> Bool {
  every step in steps { scales.has(step.scale) }
}

pub fn Scale.smallest_step(self) -> Int { @minimum.round_up(@increment) }

// Returns the fewest steps in which this scale weighs exactly `weight`, or none if it can't.
pub fn Scale.step_count(self, weight: Weight) -> Int? {
  claim if result is some(count) {
    count >= 1
      and weight % @increment == 0
      and count * @minimum.ceil_div(@increment) <= weight / @increment
      and weight / @increment <= count * (@capacity / @increment)
  }

  most = @capacity / @increment
  if most == 0 or weight % @increment != 0 { return none }
  increments = weight / @increment
  count = increments.ceil_div(most)
  if count > max_steps or count * @minimum.ceil_div(@increment) > increments { return none }
  count
}

// Splits a weight into nearly equal steps, so that the last one doesn't fall below the minimum.
pub fn Scale.steps(self, weight: Weight) -> List<Step>? {
  claim (result is none) == (@step_count(weight) is none)
  claim if result is some(steps) {
    steps.sum(step => step.weight) == weight and every step in steps { step.scale == self }
  }

  count = try @step_count(weight)
  var steps = List<Step>(), left = weight / @increment
  for done in 0..count {
    invariant steps.sum(step => step.weight) + left * @increment == weight
    invariant (count - done) * @minimum.ceil_div(@increment) <= left
    invariant left <= (count - done) * (@capacity / @increment)

    increments = left.ceil_div(count - done)
    steps.push(Step { scale: self, weight: increments * @increment })
    left -= increments
  }

  steps
}

// An amount that one scale weighs, in `step_count` steps.
pub type Load {
  pub readonly scale: Scale,
  pub readonly weight: Weight,
  pub readonly step_count: Int,
}

pub fn Load.steps(self) -> List<Step> {
  claim result.sum(step => step.weight) == @weight
  claim every step in result { step.scale == @scale }

  @scale.steps(@weight) else panic("a load is only made if its scale can weigh it")
}

pub fn Scale.load(self, milligrams: Int) -> Load? {
  weight = try Weight.of(milligrams)
  step_count = try @step_count(weight)
  Load { scale: self, weight, step_count }
}

// Rounds an amount in milligrams to the nearest increment of the scale that takes the fewest steps,
// and the finest of those. If no scale weighs that to within the tolerance, `may_raise` lets it go
// up to a scale's smallest step, within the same tolerance.
pub fn assign(scales: [Scale], ideal: F64, tolerance: Percent, may_raise: Bool = false) -> Load? {
  claim if result is some(load) { scales.has(load.scale) }

  nearest = scales
    .filter_map(scale => scale.nearest_load(ideal))
    .filter(load => load.is_near(ideal, tolerance))
    .min_by(load => (load.step_count, load.scale.increment))
  if nearest is not none or not may_raise { return nearest }
  scales
    .filter_map(scale => scale.load(scale.smallest_step()))
    .filter(load => F64(load.weight) > ideal and load.is_near(ideal, tolerance))
    .min_by(load => (load.weight, load.scale.increment))
}

fn Load.is_near(self, ideal: F64, tolerance: Percent) -> Bool {
  is_within(relative_error(F64(@weight), ideal), tolerance)
}

fn Scale.nearest_load(self, ideal: F64) -> Load? {
  increment = F64(@increment)
  @load(try ((ideal / increment).round() * increment).to_int())
}
