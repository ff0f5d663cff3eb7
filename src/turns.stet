// Converts formulas together in one round, in which they take turns at sharing premixes.
import ./batch { Draft }
import ./formula { Formula, Nutrient }
import ./merging { drop_spare_premixes }
import ./mill { Mill }
import ./nutrition { Approved }
import ./outcome { Outcome, is_unraised, settles }
import ./premix { Premix }
import ./round { Round }
import ./sharing { Needs, Others }
import ./stock_first { try_stock_alone }
import ./tries { breaks_limits_in, fails_in, settle_alone, try_each_source }
import ./twins { Terms, copy_for, terms_of }

// Each formula gets the first batch of these: on stock alone, from a turn at sharing, or by itself.
// `made` has the premixes of earlier rounds, which may be shared too.
pub fn convert_round(
  formulas: [Formula],
  nutrients: [Nutrient],
  mill: Mill,
  round: Round,
  made: [Premix],
) -> List<Outcome> {
  claim result.size == formulas.size
  claim every at in 0..formulas.size { settles(result[at], formulas[at], nutrients, mill, round) }
  claim every at, outcome in result {
    if outcome is :withheld(_, refusal) {
      fails_in(round, formulas[at], nutrients, mill)
        and (refusal is :outside_limits(_))
          == breaks_limits_in(round, formulas[at], nutrients, mill)
    }
  }

  claim every at in 0..formulas.size {
    keeps_try_on_stock(result[at], formulas[at], nutrients, mill, round)
  }

  claim if not round.raises_in_premixes {
    every outcome in result { is_unraised(outcome) }
  }

  claim if formulas is [only] and made.is_empty() and result[0] is :released(_) {
    not fails_in(round, only, nutrients, mill)
  }

  on_stock = formulas.map(formula => released_on_stock(formula, nutrients, mill, round))
  waiting = List.filled_by(formulas.size, at => at).filter(at => on_stock[at] is none)
  by_terms = take_turns(waiting.map(at => formulas[at]), nutrients, mill, round, made)
  var outcomes = List<Outcome>()
  for at, formula in formulas {
    invariant outcomes.size == at

    outcomes.push(match on_stock[at] {
      some(approved) => :released(approved)
      none => settle_after_turns(formula, by_terms, nutrients, mill, round)
    })
  }

  drop_spare_premixes(edit outcomes, nutrients, mill)
  outcomes
}

fn released_on_stock(
  formula: Formula,
  nutrients: [Nutrient],
  mill: Mill,
  round: Round,
) -> Approved? {
  some(:released(approved)) = try_stock_alone(formula, nutrients, mill, round) else return none
  approved
}

// What a turn finds depends on its place in the order, so the first batch that any twin gets goes
// to them all. No other try sees a formula's name or place.
fn settle_after_turns(
  formula: Formula,
  by_terms: Map<Terms, Approved>,
  nutrients: [Nutrient],
  mill: Mill,
  round: Round,
) -> Outcome {
  proved require are_from_round(by_terms, mill, round)
  claim settles(result, formula, nutrients, mill, round)
  claim if not round.raises_in_premixes { is_unraised(result) }
  claim if result is :withheld(_, refusal) {
    fails_in(round, formula, nutrients, mill)
      and (refusal is :outside_limits(_)) == breaks_limits_in(round, formula, nutrients, mill)
  }

  claim if by_terms.is_empty() and result is :released(_) {
    not fails_in(round, formula, nutrients, mill)
  }

  found = by_terms.get(terms_of(formula)) else return settle_alone(formula, nutrients, mill, round)
  :released(copy_for(formula, found, nutrients))
}

// Returns the batches that work with shared premixes, by their formulas' terms. A refusal here
// isn't final, since sharing may be its cause.
fn take_turns(
  formulas: [Formula],
  nutrients: [Nutrient],
  mill: Mill,
  round: Round,
  earlier: [Premix],
) -> Map<Terms, Approved> {
  claim are_from_round(result, mill, round)
  claim if formulas.is_empty() { result.is_empty() }
  claim if formulas is [only] and earlier.is_empty() and not result.is_empty() {
    not fails_in(round, only, nutrients, mill)
  }

  // Formulas with the most tiny ingredients go first, since others can use parts of what they need.
  all_needs = formulas.map(formula => Needs(Draft(formula, mill, round)))
  order = List
    .filled_by(formulas.size, at => at)
    .sorted_by(at => (-all_needs[at].tiny_count(), formulas[at].name[..]))
  needs = order.map(at => all_needs[at])
  var made = copy earlier, by_terms = Map<Terms, Approved>()
  for turn, at in order {
    invariant if turn == 0 { made.size == earlier.size and by_terms.is_empty() }

    terms = terms_of(formulas[at])
    if by_terms.has(terms) { continue }
    others = Others { made, later: needs[turn + 1..] }
    approved = try_each_source(formulas[at], nutrients, mill, round, others) catch _ { continue }
    for dose in approved.batch.doses {
      if not dose.premix.is_stocked { made.push_unique(dose.premix) }
    }

    by_terms[terms] = approved
  }

  by_terms
}

// If the try on stock alone releases the formula, that's its batch, and it has no new premix.
pub spec fn keeps_try_on_stock(
  outcome: Outcome,
  formula: Formula,
  nutrients: [Nutrient],
  mill: Mill,
  round: Round,
) -> Bool {
  if try_stock_alone(formula, nutrients, mill, round) returns some(:released(stocked)) {
    outcome is :released(approved) and identical(approved, stocked) and approved.batch.is_on_stock()
  }
}

spec fn are_from_round(batches: Map<Terms, Approved>, mill: Mill, round: Round) -> Bool {
  every _, found in batches {
    found.batch.formula.totals(100)
      and identical(found.batch.mill, mill)
      and found.batch.round == round
  }
}
