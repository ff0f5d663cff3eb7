// Drops the premixes that turn out to be spare. A formula is only offered those made before its
// turn, so a later one, such as the weaker blend that a small batch needs, may suit it as well.
import ./batch { Batch, Draft }
import ./formula { Nutrient }
import ./mill { Mill }
import ./nutrition { Approved, approve }
import ./outcome { Outcome }
import ./premix { Premix }
import ./premix_list { new_premixes }
import ./sharing { allowance, offers }
import ./steering { round_off }

pub spec fn is_made_at(outcome: Outcome, mill: Mill) -> Bool {
  if outcome is :released(approved) { identical(approved.batch.mill, mill) }
}

// It's the same outcome, or another approved batch of a formula that had a new premix.
pub spec fn stands_for(now: Outcome, was: Outcome, nutrients: [Nutrient]) -> Bool {
  identical(now, was) or (now is :released(approved) and can_replace(approved, was, nutrients))
}

spec fn can_replace(approved: Approved, was: Outcome, nutrients: [Nutrient]) -> Bool {
  was is :released(earlier)
    and not earlier.batch.is_on_stock()
    and approved.is_for(earlier.batch.formula, nutrients, earlier.batch.mill)
    and approved.batch.round == earlier.batch.round
}

// A new premix is spare if all its formulas can take one other premix in its place. A stocked one
// never is.
pub fn drop_spare_premixes(edit outcomes: List<Outcome>, nutrients: [Nutrient], mill: Mill) {
  proved require every outcome in outcomes { is_made_at(outcome, mill) }
  claim outcomes.size == (old outcomes).size
  claim every at, now in outcomes { stands_for(now, (old outcomes)[at], nutrients) }

  var kept = new_premixes(outcomes)
  var is_settled = false
  while not is_settled {
    is_settled = true
    for place in reverse 0..kept.size {
      swaps = do_without(kept[place], kept, outcomes, nutrients, mill) else continue
      for at, approved in swaps { outcomes[at] = :released(approved) }
      _ = kept.remove(place)
      is_settled = false
    }
  }
}

// Returns a new batch for each formula that uses the premix, by its position.
fn do_without(
  premix: Premix,
  kept: [Premix],
  outcomes: [Outcome],
  nutrients: [Nutrient],
  mill: Mill,
) -> Map<Int, Approved>? {
  proved require every outcome in outcomes { is_made_at(outcome, mill) }
  proved require every other in kept { other.suits(mill) }
  claim if result is some(swaps) {
    every at, approved in swaps {
      0 <= at < outcomes.size and can_replace(approved, outcomes[at], nutrients)
    }
  }

  var drafts = List<(Int, Draft)>()
  for at, outcome in outcomes {
    invariant every (place, draft) in drafts {
      0 <= place < outcomes.size
        and identical(draft.mill, mill)
        and outcomes[place] is :released(earlier)
        and not earlier.batch.is_on_stock()
        and identical(draft.formula, earlier.batch.formula)
        and draft.round == earlier.batch.round
    }

    :released(approved) = outcome else continue
    if approved.batch.doses.any(
      dose => not dose.premix.is_stocked and dose.premix.name == premix.name
    ) {
      drafts.push((at, without(approved.batch, premix)))
    }
  }

  (_, first) = try drafts.min_by(((_, draft)) => draft.formula.name[..])
  for dose in offers(first, mill.stock.premixes) {
    return finish_with(dose.premix, drafts, nutrients) else continue
  }

  for other in kept {
    if other.name != premix.name { return finish_with(other, drafts, nutrients) else continue }
  }

  none
}

fn without(batch: Batch, premix: Premix) -> Draft {
  claim identical(result.formula, batch.formula) and identical(result.mill, batch.mill)
  claim result.round == batch.round

  var draft = Draft(batch.formula, batch.mill, batch.round)
  for dose in batch.doses {
    if dose.premix.name != premix.name { draft.add(dose) }
  }

  draft
}

// Returns none unless the premix agrees with every draft, and keeps each within its limits.
fn finish_with(
  premix: Premix,
  drafts: [(Int, Draft)],
  nutrients: [Nutrient],
) -> Map<Int, Approved>? {
  proved require every (_, draft) in drafts { premix.suits(draft.mill) }
  claim if result is some(batches) {
    every at, approved in batches {
      any (place, draft) in drafts {
        place == at
          and approved.is_for(draft.formula, nutrients, draft.mill)
          and approved.batch.round == draft.round
      }
    }
  }

  var finished = Map<Int, Approved>()
  for (at, draft) in drafts {
    dose = try draft.dose_of(premix, allowance(draft.mill))
    var dosed = copy draft
    dosed.add(dose)
    finished[at] = try approve(try round_off(dosed, nutrients), nutrients)
  }

  finished
}
