// Keeps the stock from making any formula worse off. A formula's own premix is held only to the
// tolerance, but to the agreement once it's in stock. And a formula that shared a premix may lose
// it when the others move to the stock.
import ./batch { Batch }
import ./formula { Formula, Nutrient }
import ./mill { Mill }
import ./nutrition { approve }
import ./outcome { Outcome, is_unraised, keeps_batch, settles }

// These are compared from the top, since raising is a later resort than a new premix.
data Drawbacks {
  raises_in_batch: Bool = false,
  raises_in_premixes: Bool = false,
  has_new_premix: Bool = false,
}

Drawbacks is Ordered

fn drawbacks(batch: Batch) -> Drawbacks {
  Drawbacks {
    raises_in_batch: batch.round.raises_in_batch,
    raises_in_premixes: batch.round.raises_in_premixes,
    has_new_premix: batch.has_new_premix(),
  }
}

pub fn could_be_better(outcome: Outcome) -> Bool {
  :released(approved) = outcome else return true
  drawbacks(approved.batch) != Drawbacks {}
}

// Chooses between a formula's outcome at this mill, and the one that it has with no stock.
pub fn better_of(
  stocked: Outcome,
  unstocked: Outcome,
  formula: Formula,
  nutrients: [Nutrient],
  mill: Mill,
) -> Outcome {
  proved require not mill.stock.listings.is_empty()
  proved require settles(stocked, formula, nutrients, mill, :plain)
  proved require settles(unstocked, formula, nutrients, mill.without_stock(), :plain)
  claim settles(result, formula, nutrients, mill, :plain)
  claim (result is :released(_)) == (stocked is :released(_) or unstocked is :released(_))
  claim if result is :withheld(_, refusal) {
    identical(result, stocked) or refusal is :outside_limits(_)
  }

  claim if is_unraised(stocked) { keeps_batch(result, stocked, mill) }

  match unstocked {
    :released(approved) => {
      batch = approved.batch.moved_to(mill)
      if stocked is :released(ours) and drawbacks(ours.batch) <= drawbacks(batch) { return stocked }
      :released(approve(batch, nutrients) else panic("only its premixes' names have changed"))
    }
    :withheld(_, :outside_limits(described)) if stocked is :withheld(_, _) => {
      batch = described.moved_to(mill)
      if approve(batch, nutrients) is not none { panic("only its premixes' names have changed") }
      :withheld(formula, :outside_limits(batch))
    }
    :withheld(_, _) => stocked
  }
}
