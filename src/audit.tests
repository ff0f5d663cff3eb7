// Converts the random mills of audit/cases.tests, and puts their reports through
// audit/checks.tests.
import csv
import random
import ./audit/cases { Hardships, Skew, random_case, twin_of }
import ./audit/checks {
  Tally, check_none_is_spare, check_none_is_spare_before_fallback, check_report, read_recipes,
  report_on,
}
import ./batch { Batch }
import ./formula { Formula }
import ./plan { convert_all }
import ./report { Output, Report }
import ./stock { Listing, Weighing }
import ./units { Kilograms }

fn audit(seed: u32, skew: Skew = 8, hardships: Hardships = Hardships {}) -> Tally {
  case = random_case(seed, skew, hardships)
  report = report_on(case.formulas, case.nutrients, case.mill)
  check_none_is_spare(report)
  check_report(report, case.formulas)
}

// Audits that many seeds, from 0 up.
fn audit_first(seeds: Size, skew: Skew = 8, hardships: Hardships = Hardships {}) -> Tally {
  tallies = List.filled_by(seeds, seed => audit(u32(seed), skew, hardships))
  Tally {
    released: tallies.sum(tally => tally.released),
    shared_premixes: tallies.sum(tally => tally.shared_premixes),
  }
}

// The rows of premixes.csv, as stock.
fn listings_of(report: Report) -> List<Listing> {
  csv.rows(report.file(:premixes), ',')[1..].group_by(row => row[0]).map((name, rows) => {
    steps = rows.map(row => Weighing {
      ingredient: row[3],
      scale: report.mill.scales.first_where(one => one.name == row[4]) else panic("no such scale"),
      weight: Kilograms.read(row[5])?.units else panic("not a weight"),
    })

    Listing { name, batch_weight: report.mill.premix_weight, steps, line: 2 }
  })
}

fn raising(batch: Batch) -> Int {
  [batch.round.raises_in_premixes, batch.round.raises_in_batch].count(raises => raises)
}

// Stocks the premixes that the case needs at one skew, less any that are used up, and converts it
// at another. Returns how many formulas take premixes from the stock alone.
fn audit_stock(
  seed: u32,
  skews: (Skew, Skew),
  is_some_used_up: Bool,
  hardships: Hardships = Hardships {},
) -> Int {
  earlier = random_case(seed, skews.0, hardships)
  made = report_on(earlier.formulas, earlier.nutrients, earlier.mill)
  bags = read_recipes(made, :premixes)
  stock = listings_of(made).filter(one => not is_some_used_up or one.name < "PM-A")
  names = stock.map(one => one.name)
  case = random_case(seed, skews.1, hardships)
  report = report_on(case.formulas, case.nutrients, case.mill.with_stock(stock))
  check_none_is_spare_before_fallback(case.formulas, report)
  _ = check_report(report, case.formulas)

  premixes = read_recipes(report, :premixes)
  summary = report.summary()
  for name, recipe in premixes {
    expect summary.contains("{name} (in stock) is for") == names.has(name)
    for stocked in names { expect (recipe == bags[stocked]) == (name == stocked) }
  }

  for name in names {
    expect summary.contains("{name} is in stock, but no formula") == not premixes.has(name)
  }

  // The stock costs no formula its batch or a raise, and no new premix if nothing has changed.
  for at, outcome in convert_all(case.formulas, case.nutrients, case.mill) {
    :released(was) = outcome else continue
    :released(now) = report.outcomes[at] else panic("the stock got it withheld")
    expect raising(now.batch) <= raising(was.batch)
    if skews.0 == skews.1 and not is_some_used_up and raising(now.batch) == raising(was.batch) {
      expect now.batch.doses.all(dose => names.has(dose.premix.name))
    }
  }

  read_recipes(report, :batches).count((_, batch) => {
    called_for = batch.keys().filter(item => premixes.has(item))
    not called_for.is_empty() and called_for.all(name => names.has(name))
  })
}

// All that the files say of a formula, less its name.
fn answer_for(formula: Formula, report: Report) -> List<List<Text>> {
  [Output.batches, Output.drift, Output.withheld]
    .flat_map(
      output => csv.rows(report.file(output), ',')[1..].filter(row => row[0] == formula.name)
    )
    .map(row => copy row[1..])
}

// Gives each formula a twin, whose name sorts anywhere among the others.
fn audit_twins(seed: u32, skew: Skew, has_stock: Bool, hardships: Hardships) {
  case = random_case(seed, skew, hardships)
  var rng = random.new(seed), twins = List<Formula>()
  for formula in case.formulas {
    twins.push(twin_of(formula, "f{rng.below(7)} like {formula.name}", edit rng))
  }

  stock = if has_stock {
    listings_of(report_on(case.formulas[..2], case.nutrients, case.mill))
  } else {
    []
  }

  report = report_on(case.formulas + twins, case.nutrients, case.mill.with_stock(stock))
  for at, twin in twins {
    expect answer_for(twin, report) == answer_for(case.formulas[at], report)
  }

  check_none_is_spare_before_fallback(case.formulas + twins, report)
  _ = check_report(report, case.formulas + twins)
}

test "any mill's output keeps the rules" (seed: u32, skew: Skew) {
  set_time_limit(120s)
  _ = audit(seed, skew)
}

test "a formula whose limit only suits the usual dilution is released, though sharing fails" {
  _ = audit(59400)
}

test "the audit sees plenty of released formulas and shared premixes" {
  set_time_limit(120s)
  found = audit_first(100)

  // The proofs allow a search to give up, so these floors are the whole of what it finds.
  expect found.released >= 467 and found.shared_premixes >= 153
}

test "proportions between the agreement and the tolerance keep the rules" {
  set_time_limit(120s)
  found = audit_first(40, skew: 70)
  expect found.released >= 195 and found.shared_premixes >= 81
}

test "amounts just under a minimum keep the rules" (seed: u32) {
  set_time_limit(120s)
  _ = audit(seed, hardships: Hardships { is_short_of_zinc: true })
}

test "the audit sees plenty of raised amounts" {
  set_time_limit(120s)
  found = audit_first(40, hardships: Hardships { is_short_of_zinc: true })
  expect found.released >= 168 and found.shared_premixes >= 57
}

test "routes and least-cost limits keep the rules" (seed: u32, skew: Skew, hardships: Hardships) {
  set_time_limit(120s)
  _ = audit(seed, skew, Hardships { ..hardships, is_least_cost: true })
}

test "the audit sees plenty of batches that are rounded to fit their routes and limits" {
  set_time_limit(120s)
  found = audit_first(15, hardships: Hardships { is_routed: true, is_least_cost: true })
  expect found.released >= 48 and found.shared_premixes >= 18
}

test "a mill with stock keeps the rules" (
  seed: u32,
  skew: Skew,
  new_skew: Skew?,
  is_some_used_up: Bool,
  hardships: Hardships,
) {
  set_time_limit(600s)
  skews = (skew, new_skew else skew)
  _ = audit_stock(seed, skews, is_some_used_up, hardships)
}

test "the audit sees plenty of formulas on stock alone" {
  set_time_limit(120s)
  counts =
    List.filled_by(20, seed => audit_stock(u32(seed), (8, 15), is_some_used_up: seed % 2 == 0))
  expect counts.sum() >= 68
}

test "formulas that differ only in name and the order of their rows get the same answer" (
  seed: u32,
  skew: Skew,
  has_stock: Bool,
  hardships: Hardships,
) {
  set_time_limit(600s)
  audit_twins(seed, skew, has_stock, hardships)
}
