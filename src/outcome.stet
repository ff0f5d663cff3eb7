// What becomes of a formula: it's released with a batch, or withheld with a reason.
import ./batch { Draft }
import ./conversion { Refusal }
import ./formula { Formula, Nutrient }
import ./mill { Mill }
import ./nutrition { Approved }
import ./round { Round }

pub type Outcome = released(Approved) | withheld(Formula, Refusal)

pub spec fn settles(
  outcome: Outcome,
  formula: Formula,
  nutrients: [Nutrient],
  mill: Mill,
  round: Round,
) -> Bool {
  match outcome {
    :released(approved) => formula.totals(100) and approved.is_for(formula, nutrients, mill)
    :withheld(refused, refusal) =>
      identical(refused, formula) and refusal.is_true_of(Draft(formula, mill, round), nutrients)
  }
}

pub spec fn is_unraised(outcome: Outcome) -> Bool {
  if outcome is :released(approved) { not approved.batch.round.raises_in_premixes }
}

// A batch is only ever traded to do without a new premix, for one with stock alone and no raise.
pub spec fn keeps_batch(now: Outcome, was: Outcome, mill: Mill) -> Bool {
  :released(earlier) = was else return true
  identical(now, was)
    or (not mill.stock.listings.is_empty()
      and not earlier.batch.is_on_stock()
      and now is :released(taken)
      and taken.batch.is_on_stock()
      and is_unraised(now))
}
