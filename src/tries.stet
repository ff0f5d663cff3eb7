// One formula's tries at a batch, in one round.
import ./batch { Draft }
import ./conversion { complete, convert_alone, start }
import ./formula { Formula, Nutrient }
import ./mill { Mill }
import ./nutrition { Approved }
import ./outcome { Outcome, is_unraised, settles }
import ./premix { Premix }
import ./round { Round }
import ./sharing { Needs, add_shared, offers, rounding_allowance }
import ./stock_first { try_stock_alone }

// These are the tries that a file with no other formulas would get. Without them all, adding a
// formula could get this one withheld.
pub fn settle_alone(formula: Formula, nutrients: [Nutrient], mill: Mill, round: Round) -> Outcome {
  claim settles(result, formula, nutrients, mill, round)
  claim if not round.raises_in_premixes { is_unraised(result) }
  claim (result is :withheld(_, _)) == fails_in(round, formula, nutrients, mill)
  claim if result is :withheld(_, refusal) {
    (refusal is :outside_limits(_)) == breaks_limits_in(round, formula, nutrients, mill)
  }

  on_stock = try_stock_alone(formula, nutrients, mill, round)
  if on_stock is some(:released(stocked)) { return :released(stocked) }
  approved = convert_sharing(formula, nutrients, mill, round, [], []) catch first {
    convert_alone(formula, nutrients, mill, round) catch second {
      var refusal = second.unless_disproved_by(first)
      if on_stock is some(:withheld(_, broken)) { refusal = refusal.unless_disproved_by(broken) }
      return :withheld(formula, refusal)
    }
  }

  :released(approved)
}

// Whether the formula can be made by itself, leaving its limits aside.
pub fn has_batch(formula: Formula, mill: Mill) -> Bool {
  Round.all.any(round => settle_alone(formula, [], mill, round) is :released(_))
}

// If the formula fails with the stock, it gets the try that it would have had with none.
pub fn convert_sharing(
  formula: Formula,
  nutrients: [Nutrient],
  mill: Mill,
  round: Round,
  made: [Premix],
  later: [Needs],
) -> Approved {
  claim if succeeds {
    formula.totals(100) and result.is_for(formula, nutrients, mill) and result.batch.round == round
  }

  draft = start(formula, mill, round)
  complete_with_stock(draft, nutrients, made, later) catch first {
    if not mill.stock.has_premix_to_offer() { fail first }
    complete_sharing(draft, nutrients, [], made, later) catch second {
      fail second.unless_disproved_by(first)
    }
  }
}

// A shared premix may be what fails, so the formula gives that up before it gives up the stock.
fn complete_with_stock(
  draft: Draft,
  nutrients: [Nutrient],
  made: [Premix],
  later: [Needs],
) -> Approved {
  claim if succeeds {
    result.is_for(draft.formula, nutrients, draft.mill) and result.batch.round == draft.round
  }

  stock = draft.mill.stock.premixes
  complete_sharing(draft, nutrients, stock, made, later) catch refusal {
    if (made.is_empty() and later.is_empty()) or offers(draft, stock).is_empty() { fail refusal }
    complete_sharing(draft, nutrients, stock, [], [])
  }
}

fn complete_sharing(
  take draft: Draft,
  nutrients: [Nutrient],
  stock: [Premix],
  made: [Premix],
  later: [Needs],
) -> Approved {
  claim if succeeds {
    result.is_for((old draft).formula, nutrients, (old draft).mill)
      and result.batch.round == (old draft).round
  }

  add_shared(edit draft, stock, made, later)
  good_enough = rounding_allowance(draft.mill)
  complete(draft, nutrients, good_enough)
}

// Every try at a batch with no other formula in view comes to nothing.
pub spec fn fails_in(round: Round, formula: Formula, nutrients: [Nutrient], mill: Mill) -> Bool {
  try_stock_alone(formula, nutrients, mill, round) is not some(:released(_))
    and (convert_sharing(formula, nutrients, mill, round, [], []) fails)
    and (convert_alone(formula, nutrients, mill, round) fails)
}

// One of those tries gets as far as a batch, and only its limits keep it back.
pub spec fn breaks_limits_in(
  round: Round,
  formula: Formula,
  nutrients: [Nutrient],
  mill: Mill,
) -> Bool {
  try_stock_alone(formula, nutrients, mill, round) is some(:withheld(_, :outside_limits(_)))
    or (convert_sharing(formula, nutrients, mill, round, [], []) fails :outside_limits(_))
    or (convert_alone(formula, nutrients, mill, round) fails :outside_limits(_))
}
