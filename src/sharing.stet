// Finds premixes that several formulas can use.
import ./batch { Dose, Draft }
import ./dilution { carriers, design }
import ./mill { Mill }
import ./premix { Premix }
import ./units { Percent, is_within }

// What a formula that hasn't been converted yet will need.
pub type Needs { ideals: Map<Text, F64>, tiny: Set<Text>, carriers: List<Text> }

pub fn Needs.new(draft: Draft) -> Needs {
  Needs { ideals: draft.left, tiny: Set.of(draft.tiny()), carriers: carriers(draft) }
}

// A premix's own rounding may use this much of the agreement. The rest is for those who share it.
pub fn rounding_allowance(mill: Mill) -> Percent { allowance(mill).div(4, :down) }

pub fn allowance(mill: Mill) -> Percent { min(mill.agreement, mill.tolerance) }

// Adds to the draft the premixes that it can share with earlier formulas, or with later ones.
pub fn add_shared(edit draft: Draft, made: [Premix], later: [Needs]) {
  proved require every premix in made { premix.suits(draft.mill) }
  claim identical(draft.formula, (old draft).formula) and identical(draft.mill, (old draft).mill)

  while not draft.tiny().is_empty() {
    dose = reuse(draft, made) else design_in_common(draft, later) else break
    draft.add(dose)
  }
}

// Among many formulas, a few additives always agree by chance. Sharing those would scatter each
// formula over many small premixes.
fn is_worth_sharing(additive_count: Int, tiny_count: Int) -> Bool {
  additive_count * 2 >= tiny_count
}

// Picks the premix with the most additives, and the most accurate of those.
fn reuse(draft: Draft, made: [Premix]) -> Dose? {
  proved require every premix in made { premix.suits(draft.mill) }
  claim if result is some(dose) { draft.accepts(dose) }

  tiny = Set.of(draft.tiny())
  var doses = List<Dose>()
  for premix in made {
    invariant every dose in doses { draft.accepts(dose) }

    lines = premix.recipe.lines
    if is_worth_sharing(lines.size - 1, tiny.size)
        and lines.any(line => tiny.has(line.ingredient)) {
      doses.push(draft.dose_of(premix, allowance(draft.mill)) else continue)
    }
  }

  doses.min_by(dose => (-dose.premix.recipe.lines.size, dose.error()))
}

// Each later formula votes for the additives on which it agrees with the draft, once for each
// carrier that both have. The blend that would supply the most additives in all is made.
fn design_in_common(draft: Draft, later: [Needs]) -> Dose? {
  claim if result is some(dose) { draft.accepts(dose) }

  tiny = draft.tiny().map(name => (name, draft.left[name]))
  own_carriers = carriers(draft)
  if own_carriers.is_empty() { return none }
  var votes = Map<(List<Text>, Text), Int>()
  for other in later {
    agreed = largest_agreement(tiny, other.ideals, allowance(draft.mill))
    if not is_worth_sharing(agreed.size, tiny.size) { continue }
    additives = agreed.sorted().map(at => tiny[at].0)
    if not additives.any(name => other.tiny.has(name)) { continue }
    for carrier in own_carriers {
      if other.carriers.has(carrier) { votes.increment((additives, carrier)) }
    }
  }

  for blend in votes.entry_list().sorted_by(entry => -entry.value * entry.key.0.size) {
    (additives, carrier) = blend.key
    return design(draft, additives, carrier, rounding_allowance(draft.mill), draft.leeway.may_fit)
      else continue
  }

  none
}

// Returns the positions of the most amounts that `theirs` has in the same proportions.
fn largest_agreement(ours: [(Text, F64)], theirs: Map<Text, F64>, allowed: Percent) -> List<Int> {
  var ratios = List<(F64, Int)>()
  for at, (name, amount) in ours {
    if theirs.get(name) is some(other) { ratios.push((other / amount, at)) }
  }

  ratios.sort_by(ratio => ratio.0)
  var start = 0, best_start = 0, best_size = 0
  for at, (ratio, _) in ratios {
    while not is_within((ratio - ratios[start].0) / (ratio + ratios[start].0), allowed) {
      start += 1
    }

    if at + 1 - start > best_size {
      best_start = start
      best_size = at + 1 - start
    }
  }

  ratios[best_start..best_start + best_size].map(ratio => ratio.1)
}
