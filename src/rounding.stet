// Rounds a list of amounts so that scales can weigh them, and they reach a total exactly.
import ./scales { Load, Scale, Step, are_on, assign }
import ./top_up { weigh_exactly }
import ./units { Percent, Weight, is_within, relative_error }

// The milligrams that are wanted, and the scales that may weigh them.
pub data Amount { ideal: F64, route: [Scale] }

// Returns the steps for each amount. Each goes on one scale of its route, apart from the filler,
// which takes what's left of the total. That's the largest one that can.
pub fn round_to_total(
  amounts: [Amount],
  total: Int,
  tolerance: Percent,
  may_raise: Bool = false,
) -> List<List<Step>>? {
  claim if result is some(weighings) {
    weighings.size == amounts.size
      and weighings.sum(steps => steps.sum(step => step.weight)) == total
      and every at, steps in weighings { are_on(steps, amounts[at].route) }
  }

  var nearest = List<Load>()
  for amount in amounts {
    nearest.push(try assign(amount.route, amount.ideal, tolerance, may_raise))
  }

  ideals = amounts.map(amount => amount.ideal)
  for filler in List.filled_by(ideals.size, at => at).sorted_by(at => -ideals[at]) {
    var others = relieve_filler(copy nearest, ideals, filler, total, tolerance)
    _ = others.remove(filler)
    left = Weight.of(total - others.sum(load => load.weight)) else continue
    if not is_within(relative_error(F64(left), ideals[filler]), tolerance) { continue }
    filler_steps = weigh_exactly(amounts[filler].route, left) else continue
    var weighings = steps_of_each(others)
    weighings.insert(filler, filler_steps)
    return weighings
  }

  none
}

fn steps_of_each(loads: [Load]) -> List<List<Step>> {
  claim result.size == loads.size
  claim result.sum(steps => steps.sum(step => step.weight)) == loads.sum(load => load.weight)
  claim every at, steps in result {
    every step in steps { step.scale == loads[at].scale }
  }

  var weighings = List<List<Step>>()
  for load in loads { weighings.push(load.steps()) }

  weighings
}

// If many amounts round the same way, the filler pays for them all. This rounds some the other way,
// where that lowers the sum of the squared errors, or the filler is outside the tolerance.
fn relieve_filler(
  take loads: List<Load>,
  ideals: [F64],
  filler: Int,
  total: Int,
  tolerance: Percent,
) -> List<Load> {
  claim result.size == (old loads).size
  claim every at, load in result { load.scale == (old loads)[at].scale }

  var options = List<(Int, Load, F64)>()
  for at, load in loads {
    invariant every option in options {
      0 <= option.0 < loads.size and option.1.scale == loads[option.0].scale
    }

    other = rounded_other_way(load, ideals[at]) else continue
    error = relative_error(F64(other.weight), ideals[at])
    if at != filler and is_within(error, tolerance) { options.push((at, other, error)) }
  }

  var left = total - loads.sum(load => load.weight) + loads[filler].weight
  for (at, other, new_error) in options.sorted_by(option => option.2) {
    new_left = left + loads[at].weight - other.weight
    error = relative_error(F64(loads[at].weight), ideals[at])
    filler_error = relative_error(F64(left), ideals[filler])
    new_filler_error = relative_error(F64(new_left), ideals[filler])
    is_better = new_error.powi(2) + new_filler_error.powi(2) < error.powi(2) + filler_error.powi(2)
    is_needed = not is_within(filler_error, tolerance) and new_filler_error < filler_error
    if is_better or is_needed {
      loads[at] = other
      left = new_left
    }
  }

  loads
}

fn rounded_other_way(load: Load, ideal: F64) -> Load? {
  if is_within(relative_error(F64(load.weight), ideal), 0) { return none }
  direction = if F64(load.weight) < ideal { 1 } else { -1 }
  load.scale.load(load.weight + direction * load.scale.increment)
}
