// Gives the formulas that are still withheld another round.
import ./formula { Formula, Nutrient }
import ./mill { Mill }
import ./nutrition { may_be_steered, starts_near_limits }
import ./outcome { Outcome, is_unraised, settles }
import ./premix_list { new_premixes }
import ./round { Round }
import ./tries { breaks_limits_in, fails_in, settle_alone }
import ./turns { convert_round }

// The withheld formulas take turns among themselves, and may share the others' premixes.
pub fn retry_withheld(
  before: [Outcome],
  formulas: [Formula],
  nutrients: [Nutrient],
  mill: Mill,
  round: Round,
) -> List<Outcome> {
  proved require round != :plain and before.size == formulas.size
  proved require every at in 0..formulas.size {
    settles(before[at], formulas[at], nutrients, mill, :plain)
  }

  claim result.size == formulas.size
  claim every at, now in result {
    is_retry_of(now, before[at], formulas[at], nutrients, mill, round)
  }

  claim if not round.raises_in_premixes {
    every at, now in result {
      if is_unraised(before[at]) { is_unraised(now) }
    }
  }

  claim if formulas is [only] and before[0] is :withheld(_, _) and result[0] is :released(_) {
    not fails_in(round, only, nutrients, mill)
  }

  var outcomes = List<Outcome>(), places = List<Int>()
  for at, formula in formulas {
    invariant outcomes.size == at and places.size <= at
    invariant every place, now in outcomes {
      places.has(place) or is_retry_of(now, before[place], formulas[place], nutrients, mill, round)
    }

    invariant every place, now in outcomes {
      now is :withheld(_, _) or identical(now, before[place])
    }

    invariant every place in places {
      0 <= place < at and takes_turn(before[place], formulas[place], nutrients, mill, round)
    }

    settled = outcome_without_turn(before[at], formula, nutrients, mill, round)
    if settled is none { places.push(at) }
    outcomes.push(settled else before[at])
  }

  made = new_premixes(before)
  retried = convert_round(places.map(at => formulas[at]), nutrients, mill, round, made)
  prove if formulas is [only] and not places.is_empty() and retried[0] is :released(_) {
    not fails_in(round, only, nutrients, mill)
  } by {
    prove places == [0] and made.is_empty()
  }

  for turn, at in places {
    invariant outcomes.size == formulas.size
    invariant every place, now in outcomes {
      places[turn..].has(place)
        or is_retry_of(now, before[place], formulas[place], nutrients, mill, round)
    }

    invariant if not round.raises_in_premixes {
      every place, now in outcomes {
        if is_unraised(before[place]) { is_unraised(now) }
      }
    }

    invariant if formulas is [only]
        and before[0] is :withheld(_, _)
        and outcomes[0] is :released(_) {
      not fails_in(round, only, nutrients, mill)
    }

    outcomes[at] = after_retry(before[at], retried[turn], round)
  }

  outcomes
}

// Returns none for a formula that takes a turn. Before any raising, even one that would fail by
// itself does, since another's premix may spare it a raise. After that, it has to have a batch of
// its own.
fn outcome_without_turn(
  was: Outcome,
  formula: Formula,
  nutrients: [Nutrient],
  mill: Mill,
  round: Round,
) -> Outcome? {
  proved require settles(was, formula, nutrients, mill, :plain)
  claim if result is some(now) {
    is_retry_of(now, was, formula, nutrients, mill, round)
      and (now is :withheld(_, _) or identical(now, was))
  } else {
    takes_turn(was, formula, nutrients, mill, round)
  }

  if not gets_retry(was, nutrients, round) { return was }
  if not round.raises_in_premixes { return none }
  alone = settle_alone(formula, nutrients, mill, round)
  if alone is :released(_) { none } else { after_retry(was, alone, round) }
}

// Once a formula that's too far outside its limits has a batch, there's nothing to fit. A try could
// only give it another premix, which might hide the mistake by chance.
fn gets_retry(outcome: Outcome, nutrients: [Nutrient], round: Round) -> Bool {
  claim result
    == (outcome is :withheld(formula, refusal)
      and is_worth_trying(round, formula, nutrients, refusal is :outside_limits(_)))

  :withheld(formula, refusal) = outcome else return false
  not round.is_for_fitting
    or refusal is not :outside_limits(_)
    or starts_near_limits(formula, nutrients)
}

// A formula that's withheld again keeps its reason, unless that's disproved. A batch disproves any
// but a limit. And fitting without a raise may find the premix that the plain rounding didn't.
fn after_retry(was: Outcome, now: Outcome, round: Round) -> Outcome {
  :withheld(formula, earlier) = was else return now
  :withheld(_, refusal) = now else return now
  if earlier is :cannot_dilute(_) and not round.raises_in_premixes { return now }
  :withheld(formula, earlier.unless_disproved_by(refusal))
}

pub spec fn is_worth_trying(
  round: Round,
  formula: Formula,
  nutrients: [Nutrient],
  is_made: Bool,
) -> Bool {
  if round.is_for_fitting and is_made { may_be_steered(formula, nutrients) }
}

spec fn takes_turn(
  was: Outcome,
  formula: Formula,
  nutrients: [Nutrient],
  mill: Mill,
  round: Round,
) -> Bool {
  was is :withheld(_, earlier)
    and is_worth_trying(round, formula, nutrients, earlier is :outside_limits(_))
    and if round.raises_in_premixes { not fails_in(round, formula, nutrients, mill) }
}

// A released formula is left alone. A withheld one that's worth trying is released if this round
// gives it a batch of its own, and with raising, only then. Its reason is a limit just if a try has
// reached a batch.
spec fn is_retry_of(
  now: Outcome,
  was: Outcome,
  formula: Formula,
  nutrients: [Nutrient],
  mill: Mill,
  round: Round,
) -> Bool {
  :withheld(_, earlier) = was else return identical(now, was)
  was_made = earlier is :outside_limits(_)
  if not is_worth_trying(round, formula, nutrients, was_made) { return identical(now, was) }
  settles(now, formula, nutrients, mill, :plain) and match now {
    :released(_) => round == :fitted or not fails_in(round, formula, nutrients, mill)
    :withheld(_, refusal) => fails_in(round, formula, nutrients, mill)
      and (refusal is :outside_limits(_))
        == (was_made or breaks_limits_in(round, formula, nutrients, mill))
  }
}
