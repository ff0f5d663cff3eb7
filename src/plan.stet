// Converts all of a mill's formulas together.
import ./batch { Draft, Leeway }
import ./fallback { better_of, could_be_better }
import ./formula { Formula, Nutrient }
import ./merging { drop_spare_premixes }
import ./mill { Mill }
import ./nutrition { Approved, may_be_steered, meets_every_limit, starts_near_limits }
import ./outcome { Outcome, is_unraised, keeps_batch, settles }
import ./premix { Premix }
import ./premix_list { new_premixes }
import ./sharing { Needs }
import ./stock_first { convert_on_stock }
import ./tries { breaks_limits_with, convert_sharing, fails_with, settle_alone }
import ./twins { Terms, copy_for, terms_of }

// If the try on stock alone releases the formula, that's its batch, and it has no new premix.
spec fn keeps_try_on_stock(
  outcome: Outcome,
  formula: Formula,
  nutrients: [Nutrient],
  mill: Mill,
  leeway: Leeway,
) -> Bool {
  if convert_on_stock(formula, nutrients, mill, leeway) returns stocked {
    outcome is :released(approved) and identical(approved, stocked) and approved.batch.is_on_stock()
  }
}

// Returns an outcome for each formula, in the same order.
pub fn convert_all(formulas: [Formula], nutrients: [Nutrient], mill: Mill) -> List<Outcome> {
  proved require every formula in formulas { formula.only_limits(nutrients) }
  claim result.size == formulas.size
  claim every at in 0..formulas.size { settles(result[at], formulas[at], nutrients, mill, :plain) }

  claim every outcome in result {
    if outcome is :released(approved) { meets_every_limit(approved.batch, nutrients) }
  } by {
    // A batch is approved on every nutrient, and every limit is on one of those.
    prove every at in 0..formulas.size {
      if result[at] is :released(approved) {
        approved.is_for(formulas[at], nutrients, mill) and formulas[at].only_limits(nutrients)
      }
    }

    prove every at in 0..formulas.size {
      if result[at] is :released(approved) { meets_every_limit(approved.batch, nutrients) }
    }
  }

  claim every at, outcome in result {
    if outcome is :withheld(_, _) { fails_alone(formulas[at], nutrients, mill) }
  }

  claim every at, outcome in result {
    if outcome is :withheld(_, refusal) and breaks_limits_alone(formulas[at], nutrients, mill) {
      refusal is :outside_limits(_)
    }
  }

  // If the try on stock alone releases a formula without raising, it gets no new premix.
  claim every at in 0..formulas.size {
    keeps_try_on_stock(result[at], formulas[at], nutrients, mill, :plain)
  }

  // The stock gets no formula withheld.
  claim if not mill.stock.listings.is_empty()
      and convert_in_rounds(formulas, nutrients, mill.without_stock()) returns unstocked {
    every at, outcome in unstocked {
      if outcome is :released(_) { result[at] is :released(_) }
    }
  }

  claim every at, outcome in result {
    if outcome is :withheld(_, _) and not mill.stock.listings.is_empty() {
      fails_alone(formulas[at], nutrients, mill.without_stock())
    }
  }

  claim if formulas is [only] and result[0] is :released(_) {
    not fails_alone(only, nutrients, mill)
      or (not mill.stock.listings.is_empty()
        and not fails_alone(only, nutrients, mill.without_stock()))
  }

  // A formula that's released by either of the rounds that don't raise keeps its batch.
  claim if convert_round(formulas, nutrients, mill, :plain, []) returns first {
    every at, outcome in first { keeps_batch(result[at], outcome, mill) }
  }

  claim if convert_unraised(formulas, nutrients, mill) returns unraised {
    every at, outcome in unraised { keeps_batch(result[at], outcome, mill) }
  }

  outcomes = convert_in_rounds(formulas, nutrients, mill)
  if mill.stock.listings.is_empty() or not outcomes.any(could_be_better) { return outcomes }
  unstocked = convert_in_rounds(formulas, nutrients, mill.without_stock())
  List.filled_by(
    formulas.size,
    at => better_of(outcomes[at], unstocked[at], formulas[at], nutrients, mill),
  )
}

pub fn convert_in_rounds(formulas: [Formula], nutrients: [Nutrient], mill: Mill) -> List<Outcome> {
  claim result.size == formulas.size
  claim every at in 0..formulas.size { settles(result[at], formulas[at], nutrients, mill, :plain) }
  claim every at, outcome in result {
    if outcome is :withheld(_, refusal) {
      fails_alone(formulas[at], nutrients, mill)
        and if breaks_limits_alone(formulas[at], nutrients, mill) { refusal is :outside_limits(_) }
    }
  }

  claim if formulas is [only] and result[0] is :released(_) {
    not fails_alone(only, nutrients, mill)
  }

  // Later rounds change nothing in a batch that's released without raising.
  claim if convert_round(formulas, nutrients, mill, :plain, []) returns first {
    every at, outcome in first {
      if outcome is :released(_) { identical(result[at], outcome) and is_unraised(outcome) }
    }
  }

  claim if convert_unraised(formulas, nutrients, mill) returns unraised {
    every at, outcome in unraised {
      if outcome is :released(_) { identical(result[at], outcome) and is_unraised(outcome) }
    }
  }

  claim every at in 0..formulas.size {
    keeps_try_on_stock(result[at], formulas[at], nutrients, mill, :plain)
  }

  var outcomes = convert_unraised(formulas, nutrients, mill)
  outcomes = retry_withheld(outcomes, formulas, nutrients, mill, :premixes_raised)
  outcomes = retry_withheld(outcomes, formulas, nutrients, mill, :premixes_raised_and_fitted)
  outcomes = retry_withheld(outcomes, formulas, nutrients, mill, :raised)
  retry_withheld(outcomes, formulas, nutrients, mill, :raised_and_fitted)
}

fn convert_unraised(formulas: [Formula], nutrients: [Nutrient], mill: Mill) -> List<Outcome> {
  first = convert_round(formulas, nutrients, mill, :plain, [])
  fit_withheld(first, formulas, nutrients, mill)
}

// Converts the formulas with one kind of leeway. They may use the premixes of earlier rounds.
fn convert_round(
  formulas: [Formula],
  nutrients: [Nutrient],
  mill: Mill,
  leeway: Leeway,
  made: [Premix],
) -> List<Outcome> {
  claim result.size == formulas.size
  claim every at in 0..formulas.size { settles(result[at], formulas[at], nutrients, mill, leeway) }
  claim every at, outcome in result {
    if outcome is :withheld(_, refusal) {
      fails_with(leeway, formulas[at], nutrients, mill)
        and (refusal is :outside_limits(_))
          == breaks_limits_with(leeway, formulas[at], nutrients, mill)
    }
  }

  claim every at in 0..formulas.size {
    keeps_try_on_stock(result[at], formulas[at], nutrients, mill, leeway)
  }

  claim if not leeway.raises_in_premixes {
    every outcome in result { is_unraised(outcome) }
  }

  claim if formulas is [only] and made.is_empty() and result[0] is :released(_) {
    not fails_with(leeway, only, nutrients, mill)
  }

  with_sharing = convert_together(formulas, nutrients, mill, leeway, made)
  var outcomes = List<Outcome>()
  for at, formula in formulas {
    outcomes.push(match with_sharing.get(at) {
      some(approved) => :released(approved)
      none => settle_alone(formula, nutrients, mill, leeway)
    })
  }

  drop_spare_premixes(edit outcomes, nutrients, mill)
  outcomes
}

// Once a formula that's too far outside its limits has a batch, there's nothing to fit. A try could
// only give it another premix, which might hide the mistake by chance.
fn gets_retry(outcome: Outcome, nutrients: [Nutrient], leeway: Leeway) -> Bool {
  claim result
    == (outcome is :withheld(formula, refusal)
      and is_worth_trying(leeway, formula, nutrients, refusal is :outside_limits(_)))

  :withheld(formula, refusal) = outcome else return false
  not leeway.may_fit or refusal is not :outside_limits(_) or starts_near_limits(formula, nutrients)
}

spec fn is_worth_trying(
  leeway: Leeway,
  formula: Formula,
  nutrients: [Nutrient],
  is_made: Bool,
) -> Bool {
  if leeway.may_fit and is_made { may_be_steered(formula, nutrients) }
}

// The withheld formulas get a round of fitting, even those that would fail by themselves, since
// another's premix may spare one a raise.
fn fit_withheld(
  before: [Outcome],
  formulas: [Formula],
  nutrients: [Nutrient],
  mill: Mill,
) -> List<Outcome> {
  proved require before.size == formulas.size
  proved require every at in 0..formulas.size {
    settles(before[at], formulas[at], nutrients, mill, :plain)
  }

  claim result.size == formulas.size
  claim every at, now in result {
    is_retry_of(now, before[at], formulas[at], nutrients, mill, :fitted)
  }

  claim every at, now in result {
    if is_unraised(before[at]) { is_unraised(now) }
  }

  claim if formulas is [only] and before[0] is :withheld(_, _) and result[0] is :released(_) {
    not fails_with(:fitted, only, nutrients, mill)
  }

  places =
    List.filled_by(before.size, at => at).filter(at => gets_retry(before[at], nutrients, :fitted))
  made = new_premixes(before)
  round = convert_round(places.map(at => formulas[at]), nutrients, mill, :fitted, made)
  prove if formulas.size == 1 and before[0] is :withheld(_, _) { made.is_empty() }
  prove if formulas is [only]
      and not places.is_empty()
      and round[0] is :released(_)
      and made.is_empty() {
    not fails_with(:fitted, only, nutrients, mill)
  } by {
    prove places == [0]
  }

  var outcomes = copy before
  for turn, at in places {
    invariant outcomes.size == formulas.size
    invariant every place, now in outcomes {
      if places[..turn].has(place) {
        is_retry_of(now, before[place], formulas[place], nutrients, mill, :fitted)
      } else {
        identical(now, before[place])
      }
    }

    invariant every place, now in outcomes {
      if is_unraised(before[place]) { is_unraised(now) }
    }

    invariant if formulas.size == 1 and turn > 0 and outcomes[0] is :released(_) {
      round[0] is :released(_)
    }

    outcomes[at] = after_fitting(before[at], round[turn])
  }

  outcomes
}

// Fitting may find the premix that the plain rounding didn't, so its reason replaces that one.
fn after_fitting(was: Outcome, now: Outcome) -> Outcome {
  if was is :withheld(formula, earlier)
      and earlier is not :cannot_dilute(_)
      and now is :withheld(_, refusal) {
    :withheld(formula, earlier.unless_disproved_by(refusal))
  } else {
    now
  }
}

// The withheld formulas that this leeway releases get a round of their own, to share premixes.
fn retry_withheld(
  before: [Outcome],
  formulas: [Formula],
  nutrients: [Nutrient],
  mill: Mill,
  leeway: Leeway,
) -> List<Outcome> {
  proved require leeway.raises_in_premixes and before.size == formulas.size
  proved require every at in 0..formulas.size {
    settles(before[at], formulas[at], nutrients, mill, :plain)
  }

  claim result.size == formulas.size
  claim every at, now in result {
    is_retry_of(now, before[at], formulas[at], nutrients, mill, leeway)
  }

  var outcomes = List<Outcome>(), places = List<Int>()
  for at, formula in formulas {
    invariant outcomes.size == at
    invariant every place, now in outcomes {
      is_retry_of(now, before[place], formulas[place], nutrients, mill, leeway)
    }

    invariant every place in places {
      0 <= place < at and before[place] is :withheld(_, _) and outcomes[place] is :released(_)
    }

    outcomes.push(retry_alone(before[at], formula, nutrients, mill, leeway))
    if before[at] is :withheld(_, _) and outcomes[at] is :released(_) { places.push(at) }
  }

  made = new_premixes(before)
  round = convert_round(places.map(at => formulas[at]), nutrients, mill, leeway, made)
  prove every at in places {
    before[at] is :withheld(_, earlier)
      and is_worth_trying(leeway, formulas[at], nutrients, earlier is :outside_limits(_))
      and not fails_with(leeway, formulas[at], nutrients, mill)
  }

  for turn, at in places {
    invariant outcomes.size == formulas.size
    invariant every place, now in outcomes {
      is_retry_of(now, before[place], formulas[place], nutrients, mill, leeway)
    }

    prove round[turn] is :released(_)
      and settles(round[turn], formulas[at], nutrients, mill, :plain)
    outcomes[at] = round[turn]
  }

  outcomes
}

fn retry_alone(
  was: Outcome,
  formula: Formula,
  nutrients: [Nutrient],
  mill: Mill,
  leeway: Leeway,
) -> Outcome {
  proved require settles(was, formula, nutrients, mill, :plain)
  claim is_retry_of(result, was, formula, nutrients, mill, leeway)

  if not gets_retry(was, nutrients, leeway) { return was }
  :withheld(_, earlier) = was else return was
  now = settle_alone(formula, nutrients, mill, leeway)
  if now is :withheld(_, refusal) {
    :withheld(formula, earlier.unless_disproved_by(refusal))
  } else {
    now
  }
}

// A released formula is left alone. A withheld one that's worth trying is released if this leeway
// gives it a batch of its own, and with raising, only then. Its reason is a limit just if a try has
// reached a batch.
spec fn is_retry_of(
  now: Outcome,
  was: Outcome,
  formula: Formula,
  nutrients: [Nutrient],
  mill: Mill,
  leeway: Leeway,
) -> Bool {
  :withheld(_, earlier) = was else return identical(now, was)
  was_made = earlier is :outside_limits(_)
  if not is_worth_trying(leeway, formula, nutrients, was_made) { return identical(now, was) }
  settles(now, formula, nutrients, mill, :plain) and match now {
    :released(_) => leeway == :fitted or not fails_with(leeway, formula, nutrients, mill)
    :withheld(_, refusal) => fails_with(leeway, formula, nutrients, mill)
      and (refusal is :outside_limits(_))
        == (was_made or breaks_limits_with(leeway, formula, nutrients, mill))
  }
}

// It fails in every round, apart from any round of fitting that it isn't worth.
spec fn fails_alone(formula: Formula, nutrients: [Nutrient], mill: Mill) -> Bool {
  every leeway in Leeway.all {
    was_made = any earlier in Leeway.all {
      Int(earlier) < Int(leeway) and breaks_limits_with(earlier, formula, nutrients, mill)
    }

    if is_worth_trying(leeway, formula, nutrients, was_made) {
      fails_with(leeway, formula, nutrients, mill)
    }
  }
}

spec fn breaks_limits_alone(formula: Formula, nutrients: [Nutrient], mill: Mill) -> Bool {
  any leeway in Leeway.all { breaks_limits_with(leeway, formula, nutrients, mill) }
}

// A formula that's released from a file of its own is released beside any others.
pub proof fn sharing_never_withholds(
  formulas: [Formula],
  at: Int,
  nutrients: [Nutrient],
  mill: Mill,
) {
  require 0 <= at < formulas.size, every formula in formulas { formula.only_limits(nutrients) }

  claim if convert_all([formulas[at]], nutrients, mill) returns alone
      and convert_all(formulas, nutrients, mill) returns together {
    if alone[0] is :released(_) { together[at] is :released(_) }
  }
}

// Returns the batches that work with shared premixes, by their formulas' positions. A refusal here
// isn't final, since sharing may be its cause.
fn convert_together(
  formulas: [Formula],
  nutrients: [Nutrient],
  mill: Mill,
  leeway: Leeway,
  earlier: [Premix],
) -> Map<Int, Approved> {
  claim every at, approved in result {
    0 <= at < formulas.size
      and formulas[at].totals(100)
      and approved.is_for(formulas[at], nutrients, mill)
  }

  claim if not leeway.raises_in_premixes {
    every _, approved in result { not approved.batch.leeway.raises_in_premixes }
  }

  claim if formulas is [only] and earlier.is_empty() and result.has(0) {
    not fails_with(leeway, only, nutrients, mill)
  }

  claim every at, formula in formulas {
    if convert_on_stock(formula, nutrients, mill, leeway) returns stocked {
      result.get(at) is some(approved) and identical(approved, stocked)
    }
  }

  var batches = Map<Int, Approved>()
  for at, formula in formulas {
    invariant every place in 0..at {
      if convert_on_stock(formulas[place], nutrients, mill, leeway) returns stocked {
        batches.get(place) is some(approved) and identical(approved, stocked)
      }
    }

    batches[at] = convert_on_stock(formula, nutrients, mill, leeway) catch _ { continue }
  }

  spec on_stock = batches

  // Formulas with the most tiny ingredients go first, since others can use parts of what they need.
  all_needs = formulas.map(formula => Needs(Draft(formula, mill, leeway)))
  order = List
    .filled_by(formulas.size, at => at)
    .filter(at => not batches.has(at))
    .sorted_by(at => (-all_needs[at].tiny_count(), formulas[at].name[..]))
  needs = order.map(at => all_needs[at])
  var made = copy earlier, by_terms = Map<Terms, Approved>()
  for turn, at in order {
    invariant if turn == 0 { made.size == earlier.size and by_terms.is_empty() }
    invariant if formulas is [only] and earlier.is_empty() and not by_terms.is_empty() {
      not fails_with(leeway, only, nutrients, mill)
    }

    invariant every _, found in by_terms {
      found.batch.formula.totals(100)
        and identical(found.batch.mill, mill)
        and found.batch.leeway == leeway
    }

    terms = terms_of(formulas[at])
    if by_terms.has(terms) { continue }
    approved = convert_sharing(
      formulas[at],
      nutrients,
      mill,
      leeway,
      made,
      needs[turn + 1..],
    ) catch _ {
      continue
    }

    for dose in approved.batch.doses {
      if not dose.premix.is_stocked { made.push_unique(dose.premix) }
    }

    by_terms[terms] = approved
  }

  // What a turn finds depends on its place in the order, so the first batch that any twin gets goes
  // to them all. No other try sees a formula's name or place.
  for at in order {
    invariant if by_terms.is_empty() { identical(batches, on_stock) }
    invariant every place, stocked in on_stock {
      batches.get(place) is some(approved) and identical(approved, stocked)
    }

    found = by_terms.get(terms_of(formulas[at])) else continue
    batches[at] = copy_for(formulas[at], found, nutrients)
  }

  batches
}
