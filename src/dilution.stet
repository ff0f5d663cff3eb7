// Designs a new premix for some of a draft's ingredients, by choosing how far to dilute them.
import ./batch { Dose, Draft }
import ./leeway { leeway_of }
import ./mill { any_premix }
import ./premix { Filling, Premix }
import ./units { Percent, is_within }

// Five kilograms a tonne is a usual rate, and spreads well through a mixer.
const usual_rate = 0.005

pub spec fn can_weigh_no_carrier(draft: Draft) -> Bool {
  every name, _ in draft.left {
    not draft.mill.carriers.has(name) or draft.needs_premix(name)
  }
}

// The ingredients that could dilute a premix for this draft, largest first.
pub fn carriers(draft: Draft) -> List<Text> {
  claim if result.is_empty() { can_weigh_no_carrier(draft) }

  draft.left.keys()
    .filter(name => draft.mill.carriers.has(name) and draft.can_weigh(name, draft.left[name]))
    .sorted()
    .sorted_by(name => -draft.left[name])
}

// Unlike `carriers`, this counts one that no scale can weigh.
pub fn largest_carrier(draft: Draft) -> Text? {
  claim if result is some(name) {
    draft.left.has(name) and draft.mill.carriers.has(name)
  } else {
    every name, _ in draft.left { not draft.mill.carriers.has(name) }
  }

  draft.left.keys()
    .filter(name => draft.mill.carriers.has(name))
    .sorted()
    .max_by(name => draft.left[name])
}

// A premix for this draft alone, in the largest carrier that gives one.
pub fn design_own(draft: Draft, additives: [Text], good_enough: Percent) -> Dose? {
  claim if result is some(dose) { draft.accepts(dose) }

  for filling in leeway_of(draft).own_premix {
    for carrier in carriers(draft) {
      return design(draft, additives, carrier, good_enough, filling) else continue
    }
  }

  none
}

// A premix that other formulas will take too, so its carrier is one that they have.
pub fn design_shared(draft: Draft, additives: [Text], carrier: Str, good_enough: Percent) -> Dose? {
  claim if result is some(dose) { draft.accepts(dose) }

  design(draft, additives, carrier, good_enough, leeway_of(draft).shared_premix)
}

// Returns the dose that's nearest to the usual rate, of those whose error is good enough. If none
// is, it returns the most accurate one that's within the mill's tolerance.
fn design(
  draft: Draft,
  additives: [Text],
  carrier: Str,
  good_enough: Percent,
  filling: Filling,
) -> Dose? {
  claim if result is some(dose) { draft.accepts(dose) }

  amounts = Map.of(additives, name => (name, draft.left[name]))

  // This leaves most of the carrier for the batch's other premixes.
  preferred = min(F64(draft.formula.batch_weight) * usual_rate, draft.left[carrier] / 4.0)
  var best: Dose? = none
  for size in dose_sizes(draft).sorted_by(size => max(size / preferred, preferred / size)) {
    premix = Premix.blend(
      amounts, carrier, size, draft.mill, draft.round.raises_in_premixes, filling,
    ) else continue
    dose = draft.dose_of(premix, draft.mill.tolerance) else continue
    if is_within(dose.error(), good_enough) { return dose }
    if dose.error() < (best?.error() else F64.infinity()) { best = dose }
  }

  best
}

// Round numbers of the increments of each scale that a dose reaches: 1 to 9, 10 to 90 and so on, up
// to the batch's weight.
fn dose_sizes(draft: Draft) -> List<F64> {
  smallest = draft.mill.smallest_step(any_premix)
  var sizes: List<Int> = [smallest]
  for scale in draft.mill.route(any_premix) {
    var unit: Int = scale.increment
    while unit < draft.formula.batch_weight {
      for digit in 1..=9 { sizes.push_unique(digit * unit) }
      unit *= 10
    }
  }

  sizes.filter(size => smallest <= size < draft.formula.batch_weight).map(size => F64(size))
}
