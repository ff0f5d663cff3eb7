// One formula's tries at a batch, in one round. In order, they are:
// 1. `try_stock_alone`, which makes no premix.
// 2. `try_each_source`, which dilutes any new premix to near the usual rate.
// 3. `try_own_premixes`, which takes no premix, and makes each at its most accurate dilution.
import ./batch { Draft }
import ./conversion { Refusal, complete, start, try_own_premixes }
import ./formula { Formula, Nutrient }
import ./mill { Mill }
import ./nutrition { Approved }
import ./outcome { Outcome, is_unraised, settles }
import ./premix { Premix }
import ./round { Round }
import ./sharing { Others, add_shared, offers, rounding_allowance }
import ./stock_first { try_stock_alone }

// These are the tries that a file with no other formulas would get. Without them all, adding a
// formula could get this one withheld.
pub fn settle_alone(formula: Formula, nutrients: [Nutrient], mill: Mill, round: Round) -> Outcome {
  claim settles(result, formula, nutrients, mill, round)
  claim if not round.raises_in_premixes { is_unraised(result) }
  claim (result is :withheld(_, _)) == fails_in(round, formula, nutrients, mill)
  claim if result is :withheld(_, refusal) {
    (refusal is :outside_limits(_)) == breaks_limits_in(round, formula, nutrients, mill)
  }

  on_stock = try_stock_alone(formula, nutrients, mill, round)
  if on_stock is some(:released(stocked)) { return :released(stocked) }
  approved = try_each_source(formula, nutrients, mill, round, Others.nobody()) catch first {
    try_own_premixes(formula, nutrients, mill, round) catch second {
      var refusal = second.unless_disproved_by(first)
      if on_stock is some(:withheld(_, broken)) { refusal = refusal.unless_disproved_by(broken) }
      return :withheld(formula, refusal)
    }
  }

  :released(approved)
}

// Where a try may take premixes from, before the formula makes its own for what's left. They're
// tried from the top. A shared premix may be what fails, so that's given up before the stock is.
table Source       | has_stock: Bool | has_others: Bool {
  stock_and_others | true            | true
  stock_only       | true            | false
  others_only      | false           | true
}

fn Source.repeats_another(self, draft: Draft, others: Others) -> Bool {
  stock = draft.mill.stock
  if @has_stock and not stock.has_premix_to_offer() { return true }
  not @has_others and (others.is_nobody() or offers(draft, stock.premixes).is_empty())
}

pub fn try_each_source(
  formula: Formula,
  nutrients: [Nutrient],
  mill: Mill,
  round: Round,
  others: Others,
) -> Approved {
  claim if succeeds {
    formula.totals(100) and result.is_for(formula, nutrients, mill) and result.batch.round == round
  }

  draft = start(formula, mill, round)
  var with_stock: Refusal? = none
  for source in [Source.stock_and_others, :stock_only] {
    if source.repeats_another(draft, others) { continue }
    return try_source(copy draft, nutrients, source, others) catch refusal {
      with_stock = refusal
      continue
    }
  }

  // This is the try that the formula would get at a mill with no stock.
  try_source(draft, nutrients, :others_only, others) catch refusal {
    fail refusal.unless_disproved_by(with_stock else refusal)
  }
}

fn try_source(
  take draft: Draft,
  nutrients: [Nutrient],
  source: Source,
  others: Others,
) -> Approved {
  claim if succeeds {
    result.is_for((old draft).formula, nutrients, (old draft).mill)
      and result.batch.round == (old draft).round
  }

  stock: [Premix] = if source.has_stock { draft.mill.stock.premixes } else { [] }
  add_shared(edit draft, stock, if source.has_others { others } else { Others.nobody() })
  good_enough = rounding_allowance(draft.mill)
  complete(draft, nutrients, good_enough)
}

// Whether the formula can be made by itself, leaving its limits aside.
pub fn has_batch(formula: Formula, mill: Mill) -> Bool {
  Round.all.any(round => settle_alone(formula, [], mill, round) is :released(_))
}

// Every try at a batch with no other formula in view comes to nothing.
pub spec fn fails_in(round: Round, formula: Formula, nutrients: [Nutrient], mill: Mill) -> Bool {
  try_stock_alone(formula, nutrients, mill, round) is not some(:released(_))
    and (try_each_source(formula, nutrients, mill, round, Others.nobody()) fails)
    and (try_own_premixes(formula, nutrients, mill, round) fails)
}

// One of those tries gets as far as a batch, and only its limits keep it back.
pub spec fn breaks_limits_in(
  round: Round,
  formula: Formula,
  nutrients: [Nutrient],
  mill: Mill,
) -> Bool {
  try_stock_alone(formula, nutrients, mill, round) is some(:withheld(_, :outside_limits(_)))
    or (try_each_source(formula, nutrients, mill, round, Others.nobody()) fails :outside_limits(_))
    or (try_own_premixes(formula, nutrients, mill, round) fails :outside_limits(_))
}
