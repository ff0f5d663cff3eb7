// Gives the formulas that are still withheld another round.
import ./formula { Formula, Nutrient }
import ./mill { Mill }
import ./nutrition { may_be_steered, starts_near_limits }
import ./outcome { Outcome, is_unraised, settles }
import ./premix_list { new_premixes }
import ./round { Round }
import ./tries { breaks_limits_in, fails_in, settle_alone }
import ./turns { convert_round }

// Once a formula that's too far outside its limits has a batch, there's nothing to fit. A try could
// only give it another premix, which might hide the mistake by chance.
fn gets_retry(outcome: Outcome, nutrients: [Nutrient], round: Round) -> Bool {
  claim result
    == (outcome is :withheld(formula, refusal)
      and is_worth_trying(round, formula, nutrients, refusal is :outside_limits(_)))

  :withheld(formula, refusal) = outcome else return false
  not round.is_for_fitting
    or refusal is not :outside_limits(_)
    or starts_near_limits(formula, nutrients)
}

pub spec fn is_worth_trying(
  round: Round,
  formula: Formula,
  nutrients: [Nutrient],
  is_made: Bool,
) -> Bool {
  if round.is_for_fitting and is_made { may_be_steered(formula, nutrients) }
}

// The withheld formulas get a round of fitting, even those that would fail by themselves, since
// another's premix may spare one a raise.
pub fn fit_withheld(
  before: [Outcome],
  formulas: [Formula],
  nutrients: [Nutrient],
  mill: Mill,
) -> List<Outcome> {
  proved require before.size == formulas.size
  proved require every at in 0..formulas.size {
    settles(before[at], formulas[at], nutrients, mill, :plain)
  }

  claim result.size == formulas.size
  claim every at, now in result {
    is_retry_of(now, before[at], formulas[at], nutrients, mill, :fitted)
  }

  claim every at, now in result {
    if is_unraised(before[at]) { is_unraised(now) }
  }

  claim if formulas is [only] and before[0] is :withheld(_, _) and result[0] is :released(_) {
    not fails_in(:fitted, only, nutrients, mill)
  }

  places =
    List.filled_by(before.size, at => at).filter(at => gets_retry(before[at], nutrients, :fitted))
  made = new_premixes(before)
  retried = convert_round(places.map(at => formulas[at]), nutrients, mill, :fitted, made)
  prove if formulas.size == 1 and before[0] is :withheld(_, _) { made.is_empty() }
  prove if formulas is [only]
      and not places.is_empty()
      and retried[0] is :released(_)
      and made.is_empty() {
    not fails_in(:fitted, only, nutrients, mill)
  } by {
    prove places == [0]
  }

  var outcomes = copy before
  for turn, at in places {
    invariant outcomes.size == formulas.size
    invariant every place, now in outcomes {
      if places[..turn].has(place) {
        is_retry_of(now, before[place], formulas[place], nutrients, mill, :fitted)
      } else {
        identical(now, before[place])
      }
    }

    invariant every place, now in outcomes {
      if is_unraised(before[place]) { is_unraised(now) }
    }

    invariant if formulas.size == 1 and turn > 0 and outcomes[0] is :released(_) {
      retried[0] is :released(_)
    }

    outcomes[at] = after_fitting(before[at], retried[turn])
  }

  outcomes
}

// Fitting may find the premix that the plain rounding didn't, so its reason replaces that one.
fn after_fitting(was: Outcome, now: Outcome) -> Outcome {
  if was is :withheld(formula, earlier)
      and earlier is not :cannot_dilute(_)
      and now is :withheld(_, refusal) {
    :withheld(formula, earlier.unless_disproved_by(refusal))
  } else {
    now
  }
}

// The withheld formulas that this round releases by themselves then take turns, to share premixes.
pub fn retry_withheld(
  before: [Outcome],
  formulas: [Formula],
  nutrients: [Nutrient],
  mill: Mill,
  round: Round,
) -> List<Outcome> {
  proved require round.raises_in_premixes and before.size == formulas.size
  proved require every at in 0..formulas.size {
    settles(before[at], formulas[at], nutrients, mill, :plain)
  }

  claim result.size == formulas.size
  claim every at, now in result {
    is_retry_of(now, before[at], formulas[at], nutrients, mill, round)
  }

  var outcomes = List<Outcome>(), places = List<Int>()
  for at, formula in formulas {
    invariant outcomes.size == at
    invariant every place, now in outcomes {
      is_retry_of(now, before[place], formulas[place], nutrients, mill, round)
    }

    invariant every place in places {
      0 <= place < at and before[place] is :withheld(_, _) and outcomes[place] is :released(_)
    }

    outcomes.push(retry_alone(before[at], formula, nutrients, mill, round))
    if before[at] is :withheld(_, _) and outcomes[at] is :released(_) { places.push(at) }
  }

  made = new_premixes(before)
  retried = convert_round(places.map(at => formulas[at]), nutrients, mill, round, made)
  prove every at in places {
    before[at] is :withheld(_, earlier)
      and is_worth_trying(round, formulas[at], nutrients, earlier is :outside_limits(_))
      and not fails_in(round, formulas[at], nutrients, mill)
  }

  for turn, at in places {
    invariant outcomes.size == formulas.size
    invariant every place, now in outcomes {
      is_retry_of(now, before[place], formulas[place], nutrients, mill, round)
    }

    prove retried[turn] is :released(_)
      and settles(retried[turn], formulas[at], nutrients, mill, :plain)
    outcomes[at] = retried[turn]
  }

  outcomes
}

fn retry_alone(
  was: Outcome,
  formula: Formula,
  nutrients: [Nutrient],
  mill: Mill,
  round: Round,
) -> Outcome {
  proved require settles(was, formula, nutrients, mill, :plain)
  claim is_retry_of(result, was, formula, nutrients, mill, round)

  if not gets_retry(was, nutrients, round) { return was }
  :withheld(_, earlier) = was else return was
  now = settle_alone(formula, nutrients, mill, round)
  if now is :withheld(_, refusal) {
    :withheld(formula, earlier.unless_disproved_by(refusal))
  } else {
    now
  }
}

// A released formula is left alone. A withheld one that's worth trying is released if this round
// gives it a batch of its own, and with raising, only then. Its reason is a limit just if a try has
// reached a batch.
spec fn is_retry_of(
  now: Outcome,
  was: Outcome,
  formula: Formula,
  nutrients: [Nutrient],
  mill: Mill,
  round: Round,
) -> Bool {
  :withheld(_, earlier) = was else return identical(now, was)
  was_made = earlier is :outside_limits(_)
  if not is_worth_trying(round, formula, nutrients, was_made) { return identical(now, was) }
  settles(now, formula, nutrients, mill, :plain) and match now {
    :released(_) => round == :fitted or not fails_in(round, formula, nutrients, mill)
    :withheld(_, refusal) => fails_in(round, formula, nutrients, mill)
      and (refusal is :outside_limits(_))
        == (was_made or breaks_limits_in(round, formula, nutrients, mill))
  }
}
