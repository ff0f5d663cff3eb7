// Converts random mills, and checks NOTES.md's rules against the CSV that the controller would get.
// The checks do their own arithmetic.
import csv
import random
import ./batch { Batch, Draft, Leeway }
import ./formula { Formula, Limit, Nutrient, Share }
import ./mill { Mill, any_premix }
import ./nutrition { approve }
import ./plan { convert_all, convert_in_rounds }
import ./premix { Premix }
import ./report { Output, Report }
import ./scales { Scale }
import ./steering { round_off }
import ./stock { Listing, Weighing }
import ./units { Kilograms, Level, Percent, PercentPoints }
import ./premix_list { PremixUse, premixes_used }

const bulk: List<Text> = ["soy", "bran", "lime", "oil"]
const additives: List<Text> = ["zinc", "iodine", "iron", "drug", "salt"]

fn pick(edit rng: random.Rng, choices: [Int]) -> Int { choices[rng.below(choices.size)] }

fn random_mill(edit rng: random.Rng) -> Mill {
  var scales = List<Scale>()
  for unit in [500_000, 20_000, 1_000] {
    if not scales.is_empty() and rng.below(4) == 0 { continue }
    increment = unit * pick(edit rng, [1, 2, 3, 5])
    capacity = increment * (200 + rng.below(2000)) + rng.below(999)
    minimum = increment * pick(edit rng, [1, 10, 20, 50]) - rng.below(2)
    scales.push(Scale { name: "s{unit}", capacity, increment, minimum })
  }

  Mill {
    scales,
    carriers: Set.of(bulk[1..3]),
    premix_weight: pick(edit rng, [30, 150, 600]) * 1_000_000,
    tolerance: Percent(pick(edit rng, [1, 5, 5, 20])),
    agreement: Percent(pick(edit rng, [0, 1, 1, 3])),
  }
}

// Most ingredients, and the doses, reach only some of the scales. Additives keep the finest.
fn with_random_routes(edit rng: random.Rng, mill: Mill) -> Mill {
  var routes = Map<Text, List<Scale>>()
  for name in bulk + additives + ["corn", any_premix] {
    route = mill.scales.filter(scale => {
      rng.below(2) == 0 or (additives.has(name) and scale == mill.scales.last())
    })

    if not route.is_empty() { routes[name] = route }
  }

  Mill { ..mill, routes }
}

// Makes each minimum the formula's own level, to six places, as a least-cost formula's is.
fn sit_on_limits(edit formula: Formula, nutrients: [Nutrient]) {
  for nutrient in nutrients {
    level = level_of(formula, nutrient)
    formula.limits[nutrient.name] = Limit {
      min: Level.from_float(level, :half_even),
      max: Level.from_float(level * 1.02, :ceiling),
    }
  }
}

fn level_of(formula: Formula, nutrient: Nutrient) -> F64 {
  formula.shares.keys()
    .sum(key => F64(formula.shares[key]) / 100.0 * F64(nutrient.levels.get(key) else 0))
}

// How many thousandths some additives are above their usual proportion. The range reaches past
// every agreement that's tried, and past the usual tolerance.
type Skew = Int where 0 <= it <= 120

// The additives mostly keep to one set of proportions, so that premixes can be shared.
fn random_formula(
  edit rng: random.Rng,
  name: Str,
  nutrients: [Nutrient],
  skew: Skew,
  zinc_milligrams: F64?,
) -> Formula {
  var shares = Map<Text, Share>()
  for ingredient in bulk {
    if rng.below(5) > 0 {
      shares[ingredient] = PercentPoints.units((50 + rng.below(2000)) * 10_000_000)
    }
  }

  rate = 1 + rng.below(5)
  for at, ingredient in additives {
    per_mille = pick(edit rng, [0, 1000, 1000, 1000, 1000, 1000 + skew, 1500])
    if per_mille > 0 {
      shares[ingredient] = PercentPoints.units(rate * 3.pow(at) * per_mille * 200)
    }
  }

  batch_weight = pick(edit rng, [300, 1000, 1500]) * 1_000_000
  if zinc_milligrams is some(amount) {
    share = PercentPoints.from_float(amount / F64(batch_weight) * 100.0, :ceiling)
      else panic("it's small")

    // A coarse scale's minimum may be more than the batch has room for.
    shares["zinc"] = min(share, 99 - shares.values().sum())
  }

  shares["corn"] = 100 - shares.values().sum()
  var formula = Formula { name, batch_weight, shares }
  nutrient = nutrients[rng.below(nutrients.size)]
  level = level_of(formula, nutrient)
  margin = F64(pick(edit rng, [1, 5, 50])) / 1000.0
  formula.limits[nutrient.name] = Limit {
    min: Level.from_float(level * (1.0 - margin), :floor),
    max: Level.from_float(level * (1.0 + margin), :ceiling),
  }

  formula
}

// Up to 8% under the least that the scales can weigh, or that a premix can supply.
fn just_too_little(edit rng: random.Rng, mill: Mill) -> F64 {
  smallest = F64(mill.smallest_step("zinc"))
  least = if rng.below(2) == 0 {
    smallest
  } else {
    smallest * min(F64(mill.smallest_step(any_premix)) / F64(mill.premix_weight), 1.0)
  }

  least * F64(920 + rng.below(80)) / 1000.0
}

fn random_nutrients(edit rng: random.Rng) -> List<Nutrient> {
  var protein = Nutrient { name: "protein" }, trace_metal = Nutrient { name: "metal" }
  for name in bulk { protein.levels[name] = Level(rng.below(50)) }
  for name in additives { trace_metal.levels[name] = Level(rng.below(2) * 500_000) }
  [protein, trace_metal]
}

// Reads batches.csv or premixes.csv as each recipe's milligrams by ingredient, and checks each
// step.
fn read_recipes(report: Report, output: Output) -> Map<Text, Map<Text, Int>> {
  var recipes = Map<Text, Map<Text, Int>>()
  rows = csv.rows(report.file(output), ',')
  expect rows[0][1..].join(",") == "batch_kg,step,ingredient,scale,kg"
  for at, row in rows[1..] {
    // A recipe's steps are together and count up from 1, and it lists nothing twice.
    above = rows[at]
    if recipes.get(row[0]) is some(so_far) {
      expect above[0] == row[0] and above[2].to_int() is some(step) and row[2] == "{step + 1}"
      expect above[3] == row[3] or not so_far.has(row[3])
    } else {
      expect row[2] == "1"
    }

    scale =
      report.mill.scales.first_where(scale => scale.name == row[4]) else panic("no such scale")
    source = if row[3].starts_with("PM-") { "(premix)" } else { row[3][..] }
    if report.mill.routes.get(source) is some(route) { expect route.has(scale) }
    weight = Kilograms.read(row[5])?.units else panic("not a weight")
    expect scale.minimum <= weight <= scale.capacity and weight % scale.increment == 0
    recipes.get_or_insert(row[0], Map()).get_or_insert(row[3], 0) += weight
  }

  for row in rows[1..] {
    expect Kilograms.read(row[1])?.units == recipes[row[0]].values().sum()
  }

  recipes
}

fn check_batch(
  formula: Formula,
  recipe: Map<Text, Int>,
  premixes: Map<Text, Map<Text, Int>>,
  report: Report,
) {
  expect recipe.values().sum() == formula.batch_weight
  var percents = Map<Text, F64>()
  for item, weight in recipe {
    parts = premixes.get(item) else Map.of_pairs([(item, 1)])
    for ingredient, part in parts {
      supplied = F64(weight) * F64(part) / F64(parts.values().sum())
      percents.get_or_insert(ingredient, 0.0) += supplied / F64(formula.batch_weight) * 100.0
    }
  }

  expect percents.keys().sorted() == formula.shares.keys().sorted()
  for ingredient, share in formula.shares {
    expect (percents[ingredient] / F64(share) - 1.0).abs() * 100.0
      <= F64(report.mill.tolerance) + 1e-9
  }

  drift = csv.rows(report.file(:drift), ',').filter(row => row[0] == formula.name)
  for at, nutrient in report.nutrients {
    level = percents.keys().sum(key => percents[key] / 100.0 * F64(nutrient.levels.get(key) else 0))
    expect drift[at][4].to_float() is some(shown) and (shown - level).abs() < 1e-6
    original = level_of(formula, nutrient)
    expect drift[at][3].to_float() is some(was) and (was - original).abs() < 1e-6
    expect drift[at][5].to_float() is some(moved) and (moved - (level - original)).abs() < 1e-6
    expect drift[at][1] == "released" and drift[at][2] == nutrient.name and drift[at][9] == "yes"
    limit = formula.limits.get(nutrient.name) else continue
    expect limit.min is some(least) and level >= F64(least) - 1e-9
    expect limit.max is some(most) and level <= F64(most) + 1e-9
  }
}

// A reason names a limit just when drift.csv shows that the batch broke it.
fn check_refusal(formula: Formula, report: Report) {
  reason = csv.rows(report.file(:withheld), ',').filter(row => row[0] == formula.name)[0][1]
  var is_below = false, is_above = false
  for row in csv.rows(report.file(:drift), ',') {
    if row[0] != formula.name or row[9] == "yes" { continue }
    expect row[1] == "withheld" and reason.contains(row[2])
    level = Level.read(row[4]) else panic("not a level")
    limit = formula.limits[row[2]]
    expect Level.read(row[7]) == limit.min and Level.read(row[8]) == limit.max
    is_low = limit.min is some(least) and level <= least
    is_high = limit.max is some(most) and level >= most
    expect is_low or is_high
    is_below = is_below or is_low
    is_above = is_above or is_high
  }

  expect reason.contains("below its minimum") == is_below
  expect reason.contains("above its maximum") == is_above

  // Any other reason has to stand without the limits.
  if not is_below and not is_above {
    unlimited = Formula { ..formula, limits: Map() }
    expect convert_all([unlimited], [], report.mill)[0] is :withheld(_, _)
  }
}

// A shared premix supplies each additive to within the agreement, unless the formula's own amounts
// round to that very blend.
fn check_agreement(formula: Formula, premix: Premix, dose: Int, mill: Mill, leeway: Leeway) {
  var wanted = Map<Text, F64>(), worst = 0.0
  for line in reverse premix.recipe.lines {
    if line.ingredient == premix.carrier { continue }
    ideal = F64(formula.batch_weight) * F64(formula.shares[line.ingredient]) / 100.0
    supplied = F64(dose) * F64(line.weight()) / F64(mill.premix_weight)
    wanted[line.ingredient] = ideal
    worst = max(worst, (supplied / ideal - 1.0).abs() * 100.0)
  }

  expect worst <= F64(mill.agreement) + 1e-9
    or round_doses(mill).any(
      size => Premix.blend(
        wanted,
        premix.carrier,
        F64(size),
        mill,
        leeway.raises_in_premixes,
        may_fit: true,
      )?.name == premix.name
    )
}

// Whether the batch could have taken `other` in place of `premix`, and kept all the rules.
fn could_swap(batch: Batch, premix: Premix, other: Premix, report: Report) -> Bool {
  var draft = Draft(batch.formula, report.mill, batch.leeway)
  for dose in batch.doses {
    if dose.premix.name != premix.name { draft.add(dose) }
  }

  allowance = min(report.mill.agreement, report.mill.tolerance)
  draft.add(draft.dose_of(other, allowance) else return false)
  round_off(draft, report.nutrients) is some(swapped)
    and approve(swapped, report.nutrients) is not none
}

fn additives_of(premix: Premix) -> List<Text> {
  premix.recipe.lines.map(line => line.ingredient).filter(name => name != premix.carrier).sorted()
}

// The kinds of leeway that this premix's formulas needed.
fn leeways_of(used: PremixUse, report: Report) -> Set<Leeway> {
  Set.of(report.outcomes.filter_map(outcome => match outcome {
    :released(approved) if used.formulas.has(approved.batch.formula.name) =>
      some(approved.batch.leeway)
    else => none
  }))
}

// The mill never makes a premix whose every formula could use another of the same additives, if
// that one is in stock, or was made in the same round.
fn check_none_is_spare(report: Report) {
  made = premixes_used(report.outcomes).filter(used => not used.premix.is_stocked)
  for used in made {
    same_round = made.filter(
      other => other != used and leeways_of(other, report).has_any(leeways_of(used, report))
    )
    for other in report.mill.stock.premixes + same_round.map(one => one.premix) {
      if additives_of(other) != additives_of(used.premix) { continue }
      expect report.outcomes.any(outcome => {
        outcome is :released(approved)
          and used.formulas.has(approved.batch.formula.name)
          and not could_swap(approved.batch, used.premix, other, report)
      })
    }
  }
}

// With stock, that holds until a formula falls back on the batch that it has with none, which may
// bring a spare premix with it, or leave one behind.
fn check_none_is_spare_before_fallback(formulas: [Formula], report: Report) {
  outcomes = convert_in_rounds(formulas, report.nutrients, report.mill)
  check_none_is_spare(Report { ..report, outcomes })
}

fn round_doses(mill: Mill) -> List<Int> {
  var doses: List<Int> = [mill.smallest_step(any_premix)]
  for scale in mill.scales {
    for zeros in 0..7 {
      for digit in 1..=9 { doses.push(scale.increment * digit * 10.pow(zeros)) }
    }
  }

  doses
}

fn report_on(formulas: [Formula], nutrients: [Nutrient], mill: Mill) -> Report {
  Report { outcomes: convert_all(formulas, nutrients, mill), nutrients, mill }
}

// What makes a case harder than usual.
data Hardships {
  is_short_of_zinc: Bool = false,
  is_routed: Bool = false,
  is_least_cost: Bool = false,
}

data Case { formulas: List<Formula>, nutrients: List<Nutrient>, mill: Mill }

fn random_case(seed: u32, skew: Skew, hardships: Hardships) -> Case {
  var rng = random.new(seed), formulas = List<Formula>()
  var mill = random_mill(edit rng)
  if hardships.is_routed { mill = with_random_routes(edit rng, mill) }
  nutrients = random_nutrients(edit rng)
  for number in 0..6 {
    zinc = if hardships.is_short_of_zinc { some(just_too_little(edit rng, mill)) } else { none }
    formulas.push(random_formula(edit rng, "f{number}", nutrients, skew, zinc))
    if hardships.is_least_cost { sit_on_limits(edit formulas[number], nutrients) }
  }

  Case { formulas, nutrients, mill }
}

fn audit(seed: u32, skew: Skew = 8, hardships: Hardships = Hardships {}) -> Tally {
  case = random_case(seed, skew, hardships)
  report = report_on(case.formulas, case.nutrients, case.mill)
  check_none_is_spare(report)
  check_report(report, case.formulas)
}

// Audits that many seeds, from 0 up.
fn audit_first(seeds: Size, skew: Skew = 8, hardships: Hardships = Hardships {}) -> Tally {
  tallies = List.filled_by(seeds, seed => audit(u32(seed), skew, hardships))
  Tally {
    released: tallies.sum(tally => tally.released),
    shared_premixes: tallies.sum(tally => tally.shared_premixes),
  }
}

// How many formulas were released, and how many premixes they share.
data Tally { released: Int, shared_premixes: Int }

fn check_report(report: Report, formulas: [Formula]) -> Tally {
  mill = report.mill
  nutrients = report.nutrients
  batches = read_recipes(report, :batches)
  premixes = read_recipes(report, :premixes)
  withheld = csv.rows(report.file(:withheld), ',')[1..]
  expect batches.size + withheld.size == formulas.size
  for name, recipe in premixes {
    expect recipe.values().sum() == mill.premix_weight
      and batches.any((_, batch) => batch.has(name))
  }

  for used in premixes_used(report.outcomes) {
    carrier = used.premix.carrier
    expect mill.carriers.has(carrier) and premixes[used.premix.name].has(carrier)
  }

  for at, formula in formulas {
    if batches.get(formula.name) is some(recipe) {
      :released(approved) = report.outcomes[at] else panic("only a released formula has a batch")
      check_batch(formula, recipe, premixes, report)
      for used in premixes_used(report.outcomes) {
        is_shared = used.formulas.size > 1 or used.premix.is_stocked
        if is_shared and recipe.get(used.premix.name) is some(dose) {
          check_agreement(formula, used.premix, dose, mill, approved.batch.leeway)
        }
      }
    } else {
      expect withheld.any(row => row[0] == formula.name and not row[1].is_blank())
      check_refusal(formula, report)
      expect convert_all([formula], nutrients, mill)[0] is :withheld(_, _)
    }
  }

  expect read_recipes(report_on(formulas.reversed(), nutrients, mill), :batches) == batches
  Tally {
    released: batches.size,
    shared_premixes: premixes.count((name, _) => batches.count((_, batch) => batch.has(name)) > 1),
  }
}

test "any mill's output keeps the rules" (seed: u32, skew: Skew) {
  set_time_limit(120s)
  _ = audit(seed, skew)
}

test "a formula whose limit only suits the usual dilution is released, though sharing fails" {
  _ = audit(59400)
}

test "the audit sees plenty of released formulas and shared premixes" {
  set_time_limit(120s)
  found = audit_first(100)

  // The proofs allow a search to give up, so these floors are the whole of what it finds.
  expect found.released >= 467 and found.shared_premixes >= 153
}

test "proportions between the agreement and the tolerance keep the rules" {
  set_time_limit(120s)
  found = audit_first(40, skew: 70)
  expect found.released >= 195 and found.shared_premixes >= 81
}

test "amounts just under a minimum keep the rules" (seed: u32) {
  set_time_limit(120s)
  _ = audit(seed, hardships: Hardships { is_short_of_zinc: true })
}

test "the audit sees plenty of raised amounts" {
  set_time_limit(120s)
  found = audit_first(40, hardships: Hardships { is_short_of_zinc: true })
  expect found.released >= 168 and found.shared_premixes >= 57
}

test "routes and least-cost limits keep the rules" (seed: u32, skew: Skew, hardships: Hardships) {
  set_time_limit(120s)
  _ = audit(seed, skew, Hardships { ..hardships, is_least_cost: true })
}

test "the audit sees plenty of batches that are rounded to fit their routes and limits" {
  set_time_limit(120s)
  found = audit_first(15, hardships: Hardships { is_routed: true, is_least_cost: true })
  expect found.released >= 48 and found.shared_premixes >= 18
}

// The rows of premixes.csv, as stock.
fn listings_of(report: Report) -> List<Listing> {
  csv.rows(report.file(:premixes), ',')[1..].group_by(row => row[0]).map((name, rows) => {
    steps = rows.map(row => Weighing {
      ingredient: row[3],
      scale: report.mill.scales.first_where(one => one.name == row[4]) else panic("no such scale"),
      weight: Kilograms.read(row[5])?.units else panic("not a weight"),
    })

    Listing { name, batch_weight: report.mill.premix_weight, steps, line: 2 }
  })
}

// Stocks the premixes that the case needs at one skew, less any that are used up, and converts it
// at another. Returns how many formulas take premixes from the stock alone.
fn audit_stock(
  seed: u32,
  skews: (Skew, Skew),
  is_some_used_up: Bool,
  hardships: Hardships = Hardships {},
) -> Int {
  earlier = random_case(seed, skews.0, hardships)
  made = report_on(earlier.formulas, earlier.nutrients, earlier.mill)
  bags = read_recipes(made, :premixes)
  stock = listings_of(made).filter(one => not is_some_used_up or one.name < "PM-A")
  names = stock.map(one => one.name)
  case = random_case(seed, skews.1, hardships)
  report = report_on(case.formulas, case.nutrients, case.mill.with_stock(stock))
  check_none_is_spare_before_fallback(case.formulas, report)
  _ = check_report(report, case.formulas)

  premixes = read_recipes(report, :premixes)
  summary = report.summary()
  for name, recipe in premixes {
    expect summary.contains("{name} (in stock) is for") == names.has(name)
    for stocked in names { expect (recipe == bags[stocked]) == (name == stocked) }
  }

  for name in names {
    expect summary.contains("{name} is in stock, but no formula") == not premixes.has(name)
  }

  // The stock costs no formula its batch or a raise, and no new premix if nothing has changed.
  for at, outcome in convert_all(case.formulas, case.nutrients, case.mill) {
    :released(was) = outcome else continue
    :released(now) = report.outcomes[at] else panic("the stock got it withheld")
    expect raising(now.batch) <= raising(was.batch)
    if skews.0 == skews.1 and not is_some_used_up and raising(now.batch) == raising(was.batch) {
      expect now.batch.doses.all(dose => names.has(dose.premix.name))
    }
  }

  read_recipes(report, :batches).count((_, batch) => {
    called_for = batch.keys().filter(item => premixes.has(item))
    not called_for.is_empty() and called_for.all(name => names.has(name))
  })
}

fn raising(batch: Batch) -> Int {
  [batch.leeway.raises_in_premixes, batch.leeway.raises_in_batch].count(raises => raises)
}

test "a mill with stock keeps the rules" (
  seed: u32,
  skew: Skew,
  new_skew: Skew?,
  is_some_used_up: Bool,
  hardships: Hardships,
) {
  set_time_limit(600s)
  skews = (skew, new_skew else skew)
  _ = audit_stock(seed, skews, is_some_used_up, hardships)
}

test "the audit sees plenty of formulas on stock alone" {
  set_time_limit(120s)
  counts =
    List.filled_by(20, seed => audit_stock(u32(seed), (8, 15), is_some_used_up: seed % 2 == 0))
  expect counts.sum() >= 68
}

// The same formula under another name, with its rows in another order.
fn twin_of(formula: Formula, name: Str, edit rng: random.Rng) -> Formula {
  var shares = formula.shares.keys(), limits = formula.limits.keys()
  rng.shuffle(edit shares)
  rng.shuffle(edit limits)
  Formula {
    name,
    batch_weight: formula.batch_weight,
    shares: Map.of(shares, key => (key, formula.shares[key])),
    limits: Map.of(limits, key => (key, formula.limits[key])),
  }
}

// All that the files say of a formula, less its name.
fn answer_for(formula: Formula, report: Report) -> List<List<Text>> {
  [Output.batches, Output.drift, Output.withheld]
    .flat_map(
      output => csv.rows(report.file(output), ',')[1..].filter(row => row[0] == formula.name)
    )
    .map(row => copy row[1..])
}

// Gives each formula a twin, whose name sorts anywhere among the others.
fn audit_twins(seed: u32, skew: Skew, has_stock: Bool, hardships: Hardships) {
  case = random_case(seed, skew, hardships)
  var rng = random.new(seed), twins = List<Formula>()
  for formula in case.formulas {
    twins.push(twin_of(formula, "f{rng.below(7)} like {formula.name}", edit rng))
  }

  stock = if has_stock {
    listings_of(report_on(case.formulas[..2], case.nutrients, case.mill))
  } else {
    []
  }

  report = report_on(case.formulas + twins, case.nutrients, case.mill.with_stock(stock))
  for at, twin in twins {
    expect answer_for(twin, report) == answer_for(case.formulas[at], report)
  }

  check_none_is_spare_before_fallback(case.formulas + twins, report)
  _ = check_report(report, case.formulas + twins)
}

test "formulas that differ only in name and the order of their rows get the same answer" (
  seed: u32,
  skew: Skew,
  has_stock: Bool,
  hardships: Hardships,
) {
  set_time_limit(600s)
  audit_twins(seed, skew, has_stock, hardships)
}
