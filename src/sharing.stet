// Finds premixes that several formulas can use.
import ./batch { Dose, Draft }
import ./dilution { carriers, design_shared }
import ./mill { Mill }
import ./premix { Premix }
import ./units { Percent, is_within }

// What a formula that hasn't been converted yet will need.
pub type Needs { ideals: Map<Text, F64>, tiny: Set<Text>, carriers: List<Text> }

// It won't need what the stock supplies.
pub fn Needs.new(take draft: Draft) -> Needs {
  while reuse(draft, draft.mill.stock.premixes) is some(dose) { draft.add(dose) }
  Needs { ideals: draft.left, tiny: Set.of(draft.tiny()), carriers: carriers(draft) }
}

pub fn Needs.tiny_count(self) -> Int { @tiny.size }

// What a formula can share with at its turn: the premixes that earlier formulas have made, and the
// needs of the later ones.
pub data Others { made: [Premix], later: [Needs] }

// A formula by itself has these.
pub fn Others.nobody() -> Others { Others { made: [], later: [] } }

pub fn Others.is_nobody(self) -> Bool { @made.is_empty() and @later.is_empty() }

// A premix's own rounding may use this much of the agreement. The rest is for those who share it.
pub fn rounding_allowance(mill: Mill) -> Percent { allowance(mill).div(4, :down) }

pub fn allowance(mill: Mill) -> Percent { min(mill.agreement, mill.tolerance) }

// Adds to the draft the premixes that it can take from the stock, or share with earlier formulas
// or with later ones.
pub fn add_shared(edit draft: Draft, stock: [Premix], others: Others) {
  claim identical(draft.formula, (old draft).formula) and identical(draft.mill, (old draft).mill)
  claim draft.round == (old draft).round

  while not draft.tiny().is_empty() {
    dose = reuse(draft, stock)
      else reuse(draft, others.made)
      else design_in_common(draft, others.later)
      else break
    draft.add(dose)
  }
}

// Among many formulas, a few additives always agree by chance. Sharing those would scatter each
// formula over many small premixes.
fn is_worth_sharing(additive_count: Int, tiny_count: Int) -> Bool {
  additive_count * 2 >= tiny_count
}

fn reuse(draft: Draft, premixes: [Premix]) -> Dose? {
  claim if result is some(dose) { draft.accepts(dose) }

  offers(draft, premixes).first()
}

// The doses that the draft could take. Those with the most additives come first, and the most
// accurate of those. Equals keep their order.
pub fn offers(draft: Draft, premixes: [Premix]) -> List<Dose> {
  claim every dose in result { draft.accepts(dose) and premixes.has(dose.premix) }

  tiny = Set.of(draft.tiny())
  var doses = List<Dose>()
  for premix in premixes {
    lines = premix.recipe.lines
    if is_worth_sharing(lines.size - 1, tiny.size)
        and lines.any(line => tiny.has(line.ingredient)) {
      dose = draft.dose_of(premix, allowance(draft.mill)) else continue

      // A stocked premix may have been made at another `--premix-batch`.
      if premix.can_be_made_at(draft.mill) { doses.push(dose) }
    }
  }

  doses.sorted_by(dose => (-dose.premix.recipe.lines.size, dose.error()))
}

// Each later formula votes for the additives on which it agrees with the draft, once for each
// carrier that both have. The blend that would supply the most additives in all is made.
fn design_in_common(draft: Draft, later: [Needs]) -> Dose? {
  claim if result is some(dose) { draft.accepts(dose) }

  tiny = draft.tiny().map(name => (name, draft.left[name]))
  own_carriers = carriers(draft)
  if own_carriers.is_empty() { return none }
  var votes = Map<(List<Text>, Text), Int>()
  for other in later {
    agreed = largest_agreement(tiny, other.ideals, allowance(draft.mill))
    if not is_worth_sharing(agreed.size, tiny.size) { continue }
    additives = agreed.sorted().map(at => tiny[at].0)
    if not additives.any(name => other.tiny.has(name)) { continue }
    for carrier in own_carriers {
      if other.carriers.has(carrier) { votes.increment((additives, carrier)) }
    }
  }

  for blend in votes.entry_list().sorted_by(entry => -entry.value * entry.key.0.size) {
    (additives, carrier) = blend.key
    return design_shared(draft, additives, carrier, rounding_allowance(draft.mill)) else continue
  }

  none
}

// Returns the positions of the most amounts that `theirs` has in the same proportions.
fn largest_agreement(ours: [(Text, F64)], theirs: Map<Text, F64>, allowed: Percent) -> List<Int> {
  var ratios = List<(F64, Int)>()
  for at, (name, amount) in ours {
    if theirs.get(name) is some(other) { ratios.push((other / amount, at)) }
  }

  ratios.sort_by(ratio => ratio.0)
  var start = 0, best_start = 0, best_size = 0
  for at, (ratio, _) in ratios {
    while not is_within((ratio - ratios[start].0) / (ratio + ratios[start].0), allowed) {
      start += 1
    }

    if at + 1 - start > best_size {
      best_start = start
      best_size = at + 1 - start
    }
  }

  ratios[best_start..best_start + best_size].map(ratio => ratio.1)
}
