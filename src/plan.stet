// Converts all of a mill's formulas together.
import ./fallback { better_of, could_be_better }
import ./formula { Formula, Nutrient }
import ./mill { Mill }
import ./nutrition { meets_every_limit }
import ./outcome { Outcome, is_unraised, keeps_batch, settles }
import ./retries { is_worth_trying, retry_withheld }
import ./round { Round }
import ./tries { breaks_limits_in, fails_in }
import ./turns { convert_round, keeps_try_on_stock }

// Returns an outcome for each formula, in the same order.
pub fn convert_all(formulas: [Formula], nutrients: [Nutrient], mill: Mill) -> List<Outcome> {
  proved require every formula in formulas { formula.only_limits(nutrients) }
  claim result.size == formulas.size
  claim every at in 0..formulas.size { settles(result[at], formulas[at], nutrients, mill, :plain) }

  claim every outcome in result {
    if outcome is :released(approved) { meets_every_limit(approved.batch, nutrients) }
  } by {
    settled_batches_meet_limits(result, formulas, nutrients, mill)
  }

  claim every at, outcome in result {
    if outcome is :withheld(_, _) { fails_alone(formulas[at], nutrients, mill) }
  }

  claim every at, outcome in result {
    if outcome is :withheld(_, refusal) and breaks_limits_alone(formulas[at], nutrients, mill) {
      refusal is :outside_limits(_)
    }
  }

  // If the try on stock alone releases a formula without raising, it gets no new premix.
  claim every at in 0..formulas.size {
    keeps_try_on_stock(result[at], formulas[at], nutrients, mill, :plain)
  }

  // The stock gets no formula withheld.
  claim if not mill.stock.listings.is_empty()
      and convert_in_rounds(formulas, nutrients, mill.without_stock()) returns unstocked {
    every at, outcome in unstocked {
      if outcome is :released(_) { result[at] is :released(_) }
    }
  }

  claim every at, outcome in result {
    if outcome is :withheld(_, _) and not mill.stock.listings.is_empty() {
      fails_alone(formulas[at], nutrients, mill.without_stock())
    }
  }

  claim if formulas is [only] and result[0] is :released(_) {
    not fails_alone(only, nutrients, mill)
      or (not mill.stock.listings.is_empty()
        and not fails_alone(only, nutrients, mill.without_stock()))
  }

  // A formula that's released by either of the rounds that don't raise keeps its batch.
  claim if convert_round(formulas, nutrients, mill, :plain, []) returns first {
    every at, outcome in first { keeps_batch(result[at], outcome, mill) }
  }

  claim if convert_unraised(formulas, nutrients, mill) returns unraised {
    every at, outcome in unraised { keeps_batch(result[at], outcome, mill) }
  }

  outcomes = convert_in_rounds(formulas, nutrients, mill)
  if mill.stock.is_empty() or not outcomes.any(could_be_better) { return outcomes }
  unstocked = convert_in_rounds(formulas, nutrients, mill.without_stock())
  List.filled_by(
    formulas.size,
    at => better_of(outcomes[at], unstocked[at], formulas[at], nutrients, mill),
  )
}

pub fn convert_in_rounds(formulas: [Formula], nutrients: [Nutrient], mill: Mill) -> List<Outcome> {
  claim result.size == formulas.size
  claim every at in 0..formulas.size { settles(result[at], formulas[at], nutrients, mill, :plain) }
  claim every at, outcome in result {
    if outcome is :withheld(_, refusal) {
      fails_alone(formulas[at], nutrients, mill)
        and if breaks_limits_alone(formulas[at], nutrients, mill) { refusal is :outside_limits(_) }
    }
  }

  claim if formulas is [only] and result[0] is :released(_) {
    not fails_alone(only, nutrients, mill)
  }

  // Later rounds change nothing in a batch that's released without raising.
  claim if convert_round(formulas, nutrients, mill, :plain, []) returns first {
    every at, outcome in first {
      if outcome is :released(_) { identical(result[at], outcome) and is_unraised(outcome) }
    }
  }

  claim if convert_unraised(formulas, nutrients, mill) returns unraised {
    every at, outcome in unraised {
      if outcome is :released(_) { identical(result[at], outcome) and is_unraised(outcome) }
    }
  }

  claim every at in 0..formulas.size {
    keeps_try_on_stock(result[at], formulas[at], nutrients, mill, :plain)
  }

  var outcomes = convert_unraised(formulas, nutrients, mill)
  outcomes = retry_withheld(outcomes, formulas, nutrients, mill, :premixes_raised)
  outcomes = retry_withheld(outcomes, formulas, nutrients, mill, :premixes_raised_and_fitted)
  outcomes = retry_withheld(outcomes, formulas, nutrients, mill, :raised)
  retry_withheld(outcomes, formulas, nutrients, mill, :raised_and_fitted)
}

fn convert_unraised(formulas: [Formula], nutrients: [Nutrient], mill: Mill) -> List<Outcome> {
  first = convert_round(formulas, nutrients, mill, :plain, [])
  retry_withheld(first, formulas, nutrients, mill, :fitted)
}

// It fails in every round, apart from any round of fitting that it isn't worth.
spec fn fails_alone(formula: Formula, nutrients: [Nutrient], mill: Mill) -> Bool {
  every round in Round.all {
    was_made = any earlier in Round.all {
      Int(earlier) < Int(round) and breaks_limits_in(earlier, formula, nutrients, mill)
    }

    if is_worth_trying(round, formula, nutrients, was_made) {
      fails_in(round, formula, nutrients, mill)
    }
  }
}

spec fn breaks_limits_alone(formula: Formula, nutrients: [Nutrient], mill: Mill) -> Bool {
  any round in Round.all { breaks_limits_in(round, formula, nutrients, mill) }
}

// A batch is approved on every nutrient, and every limit is on one of those.
proof fn settled_batches_meet_limits(
  outcomes: [Outcome],
  formulas: [Formula],
  nutrients: [Nutrient],
  mill: Mill,
) {
  require outcomes.size == formulas.size,
    every formula in formulas { formula.only_limits(nutrients) }
  require every at in 0..formulas.size {
    settles(outcomes[at], formulas[at], nutrients, mill, :plain)
  }

  claim every outcome in outcomes {
    if outcome is :released(approved) { meets_every_limit(approved.batch, nutrients) }
  }
}

// A formula that's released from a file of its own is released beside any others.
pub proof fn sharing_never_withholds(
  formulas: [Formula],
  at: Int,
  nutrients: [Nutrient],
  mill: Mill,
) {
  require 0 <= at < formulas.size, every formula in formulas { formula.only_limits(nutrients) }

  claim if convert_all([formulas[at]], nutrients, mill) returns alone
      and convert_all(formulas, nutrients, mill) returns together {
    if alone[0] is :released(_) { together[at] is :released(_) }
  }
}
