// Converts one formula into a batch, or says why it's withheld.
import ./batch { Batch, Draft }
import ./dilution { can_weigh_no_carrier, carriers, design_own, largest_carrier }
import ./formula { Formula, Nutrient }
import ./mill { Mill }
import ./nutrition { Approved, approve, meets_limit }
import ./round { Round }
import ./steering { round_off }
import ./top_up { common_increment, is_between_increments }
import ./units { Percent, PercentPoints }

pub type Refusal =
  | wrong_total(PercentPoints)
  | batch_between_increments
  | premix_between_increments
  | no_carrier(ingredient: Text)
  | unweighable_carrier(ingredient: Text, carrier: Text)
  | cannot_dilute(ingredient: Text)
  | cannot_fill
  | outside_limits(Batch)

// What has to be so before each reason may be given. Two of them report a search that found
// nothing, and this doesn't say that there was nothing to find.
pub spec fn Refusal.is_true_of(self, draft: Draft, nutrients: [Nutrient]) -> Bool {
  formula = draft.formula
  mill = draft.mill
  match self {
    :wrong_total(total) => formula.totals(total) and total != 100
    :batch_between_increments => is_between_increments(formula.batch_weight, mill.scales)
    :premix_between_increments => is_between_increments(mill.premix_weight, mill.scales)
      and any name, _ in draft.left { draft.needs_premix(name) }
    :no_carrier(ingredient) => draft.needs_premix(ingredient)
      and every name, _ in draft.left { not mill.carriers.has(name) }
    :unweighable_carrier(ingredient, carrier) => draft.needs_premix(ingredient)
      and draft.left.has(carrier)
      and mill.carriers.has(carrier)
      and can_weigh_no_carrier(draft)
    :cannot_dilute(ingredient) => draft.needs_premix(ingredient)
    :cannot_fill =>
      (any name, _ in draft.left { draft.needs_premix(name) }) or draft.finish() is none
    :outside_limits(batch) => identical(batch.formula, formula)
      and identical(batch.mill, mill)
      and any nutrient in nutrients { not meets_limit(batch, nutrient) }
  }
}

// A try that reached a batch disproves any other reason.
pub fn Refusal.unless_disproved_by(self, other: Refusal) -> Refusal {
  if other is :outside_limits(_) and self is not :outside_limits(_) { other } else { self }
}

// Gives the formula premixes of its own, at their most accurate dilution.
pub fn try_own_premixes(
  formula: Formula,
  nutrients: [Nutrient],
  mill: Mill,
  round: Round = :plain,
) -> Approved {
  claim if succeeds {
    formula.totals(100) and result.is_for(formula, nutrients, mill) and result.batch.round == round
  }

  claim if fails refusal { refusal.is_true_of(Draft(formula, mill, round), nutrients) }

  complete(start(formula, mill, round), nutrients, 0)
}

pub fn start(formula: Formula, mill: Mill, round: Round) -> Draft {
  claim if succeeds {
    formula.totals(100) and identical(result, Draft(formula, mill, round))
  }

  claim if fails :batch_between_increments {
    is_between_increments(formula.batch_weight, mill.scales)
  }

  total = formula.shares.values().sum()
  if total != 100 { fail Refusal.wrong_total(total) }
  if formula.batch_weight % common_increment(mill.scales) != 0 {
    fail Refusal.batch_between_increments
  }

  Draft(formula, mill, round)
}

// Makes new premixes for the ingredients that still need one, and then fills the batch.
pub fn complete(take draft: Draft, nutrients: [Nutrient], good_enough: Percent) -> Approved {
  claim if succeeds {
    result.is_for((old draft).formula, nutrients, (old draft).mill)
      and result.batch.round == (old draft).round
  }

  claim if fails refusal { refusal.is_true_of(old draft, nutrients) }

  tiny = draft.tiny()
  if not tiny.is_empty() {
    prove draft.needs_premix(tiny[0]) and any name, _ in draft.left { draft.needs_premix(name) }
    carrier = largest_carrier(draft) else fail Refusal.no_carrier(tiny[0])
    if carriers(draft).is_empty() { fail Refusal.unweighable_carrier(tiny[0], carrier) }
    if draft.mill.premix_weight % common_increment(draft.mill.scales) != 0 {
      fail Refusal.premix_between_increments
    }

    add_premixes(edit draft, tiny, good_enough)
  }

  batch = round_off(draft, nutrients) else fail Refusal.cannot_fill
  approve(batch, nutrients) else fail Refusal.outside_limits(batch)
}

// The additives are in order of size. If no one dilution suits them all, the smaller half and the
// larger half are premixed apart.
fn add_premixes(edit draft: Draft, additives: [Text], good_enough: Percent) {
  require not additives.is_empty()
  claim identical(draft.formula, (old draft).formula) and identical(draft.mill, (old draft).mill)
  claim draft.round == (old draft).round
  claim if fails refusal { refusal is :cannot_dilute(name) and additives.has(name) }

  if design_own(draft, additives, good_enough) is some(dose) { return draft.add(dose) }
  if additives is [only] { fail Refusal.cannot_dilute(only) }
  add_premixes(edit draft, additives[..additives.size / 2], good_enough)
  add_premixes(edit draft, additives[additives.size / 2..], good_enough)
}
