// Checks NOTES.md's rules against the CSV that the controller would get. The checks do their own
// arithmetic.
import csv
import ../batch { Batch, Draft }
import ../formula { Formula, Nutrient }
import ../mill { Mill, any_premix }
import ../nutrition { approve }
import ../plan { convert_all, convert_in_rounds }
import ../premix { Premix }
import ../premix_list { PremixUse, premixes_used }
import ../report { Output, Report }
import ../round { Round }
import ../steering { round_off }
import ../units { Kilograms, Level }
import ./cases { level_of }

pub fn report_on(formulas: [Formula], nutrients: [Nutrient], mill: Mill) -> Report {
  Report { outcomes: convert_all(formulas, nutrients, mill), nutrients, mill }
}

// How many formulas were released, and how many premixes they share.
pub data Tally { released: Int, shared_premixes: Int }

pub fn check_report(report: Report, formulas: [Formula]) -> Tally {
  mill = report.mill
  nutrients = report.nutrients
  batches = read_recipes(report, :batches)
  premixes = read_recipes(report, :premixes)
  withheld = csv.rows(report.file(:withheld), ',')[1..]
  expect batches.size + withheld.size == formulas.size
  for name, recipe in premixes {
    expect recipe.values().sum() == mill.premix_weight
      and batches.any((_, batch) => batch.has(name))
  }

  for used in premixes_used(report.outcomes) {
    carrier = used.premix.carrier
    expect mill.carriers.has(carrier) and premixes[used.premix.name].has(carrier)
  }

  for at, formula in formulas {
    if batches.get(formula.name) is some(recipe) {
      :released(approved) = report.outcomes[at] else panic("only a released formula has a batch")
      check_batch(formula, recipe, premixes, report)
      for used in premixes_used(report.outcomes) {
        is_shared = used.formulas.size > 1 or used.premix.is_stocked
        if is_shared and recipe.get(used.premix.name) is some(dose) {
          check_agreement(formula, used.premix, dose, mill, approved.batch.round)
        }
      }
    } else {
      expect withheld.any(row => row[0] == formula.name and not row[1].is_blank())
      check_refusal(formula, report)
      expect convert_all([formula], nutrients, mill)[0] is :withheld(_, _)
    }
  }

  expect read_recipes(report_on(formulas.reversed(), nutrients, mill), :batches) == batches
  Tally {
    released: batches.size,
    shared_premixes: premixes.count((name, _) => batches.count((_, batch) => batch.has(name)) > 1),
  }
}

// Reads batches.csv or premixes.csv as each recipe's milligrams by ingredient, and checks each
// step.
pub fn read_recipes(report: Report, output: Output) -> Map<Text, Map<Text, Int>> {
  var recipes = Map<Text, Map<Text, Int>>()
  rows = csv.rows(report.file(output), ',')
  expect rows[0][1..].join(",") == "batch_kg,step,ingredient,scale,kg"
  for at, row in rows[1..] {
    // A recipe's steps are together and count up from 1, and it lists nothing twice.
    above = rows[at]
    if recipes.get(row[0]) is some(so_far) {
      expect above[0] == row[0] and above[2].to_int() is some(step) and row[2] == "{step + 1}"
      expect above[3] == row[3] or not so_far.has(row[3])
    } else {
      expect row[2] == "1"
    }

    scale =
      report.mill.scales.first_where(scale => scale.name == row[4]) else panic("no such scale")
    source = if row[3].starts_with("PM-") { "(premix)" } else { row[3][..] }
    if report.mill.routes.get(source) is some(route) { expect route.has(scale) }
    weight = Kilograms.read(row[5])?.units else panic("not a weight")
    expect scale.minimum <= weight <= scale.capacity and weight % scale.increment == 0
    recipes.get_or_insert(row[0], Map()).get_or_insert(row[3], 0) += weight
  }

  for row in rows[1..] {
    expect Kilograms.read(row[1])?.units == recipes[row[0]].values().sum()
  }

  recipes
}

fn check_batch(
  formula: Formula,
  recipe: Map<Text, Int>,
  premixes: Map<Text, Map<Text, Int>>,
  report: Report,
) {
  expect recipe.values().sum() == formula.batch_weight
  var percents = Map<Text, F64>()
  for item, weight in recipe {
    parts = premixes.get(item) else Map.of_pairs([(item, 1)])
    for ingredient, part in parts {
      supplied = F64(weight) * F64(part) / F64(parts.values().sum())
      percents.get_or_insert(ingredient, 0.0) += supplied / F64(formula.batch_weight) * 100.0
    }
  }

  expect percents.keys().sorted() == formula.shares.keys().sorted()
  for ingredient, share in formula.shares {
    expect (percents[ingredient] / F64(share) - 1.0).abs() * 100.0
      <= F64(report.mill.tolerance) + 1e-9
  }

  drift = csv.rows(report.file(:drift), ',').filter(row => row[0] == formula.name)
  for at, nutrient in report.nutrients {
    level = percents.keys().sum(key => percents[key] / 100.0 * F64(nutrient.levels.get(key) else 0))
    expect drift[at][4].to_float() is some(shown) and (shown - level).abs() < 1e-6
    original = level_of(formula, nutrient)
    expect drift[at][3].to_float() is some(was) and (was - original).abs() < 1e-6
    expect drift[at][5].to_float() is some(moved) and (moved - (level - original)).abs() < 1e-6
    expect drift[at][1] == "released" and drift[at][2] == nutrient.name and drift[at][9] == "yes"
    limit = formula.limits.get(nutrient.name) else continue
    expect limit.min is some(least) and level >= F64(least) - 1e-9
    expect limit.max is some(most) and level <= F64(most) + 1e-9
  }
}

// A reason names a limit just when drift.csv shows that the batch broke it.
fn check_refusal(formula: Formula, report: Report) {
  reason = csv.rows(report.file(:withheld), ',').filter(row => row[0] == formula.name)[0][1]
  var is_below = false, is_above = false
  for row in csv.rows(report.file(:drift), ',') {
    if row[0] != formula.name or row[9] == "yes" { continue }
    expect row[1] == "withheld" and reason.contains(row[2])
    level = Level.read(row[4]) else panic("not a level")
    limit = formula.limits[row[2]]
    expect Level.read(row[7]) == limit.min and Level.read(row[8]) == limit.max
    is_low = limit.min is some(least) and level <= least
    is_high = limit.max is some(most) and level >= most
    expect is_low or is_high
    is_below = is_below or is_low
    is_above = is_above or is_high
  }

  expect reason.contains("below its minimum") == is_below
  expect reason.contains("above its maximum") == is_above

  // Any other reason has to stand without the limits.
  if not is_below and not is_above {
    unlimited = Formula { ..formula, limits: Map() }
    expect convert_all([unlimited], [], report.mill)[0] is :withheld(_, _)
  }
}

// A shared premix supplies each additive to within the agreement, unless the formula's own amounts
// round to that very blend.
fn check_agreement(formula: Formula, premix: Premix, dose: Int, mill: Mill, round: Round) {
  var wanted = Map<Text, F64>(), worst = 0.0
  for line in reverse premix.recipe.lines {
    if line.ingredient == premix.carrier { continue }
    ideal = F64(formula.batch_weight) * F64(formula.shares[line.ingredient]) / 100.0
    supplied = F64(dose) * F64(line.weight()) / F64(mill.premix_weight)
    wanted[line.ingredient] = ideal
    worst = max(worst, (supplied / ideal - 1.0).abs() * 100.0)
  }

  expect worst <= F64(mill.agreement) + 1e-9
    or round_doses(mill).any(
      size => Premix.blend(
        wanted,
        premix.carrier,
        F64(size),
        mill,
        round.raises_in_premixes,
        :fitted,
      )?.name == premix.name
    )
}

fn round_doses(mill: Mill) -> List<Int> {
  var doses: List<Int> = [mill.smallest_step(any_premix)]
  for scale in mill.scales {
    for zeros in 0..7 {
      for digit in 1..=9 { doses.push(scale.increment * digit * 10.pow(zeros)) }
    }
  }

  doses
}

// The mill never makes a premix whose every formula could use another of the same additives, if
// that one is in stock, or was made in the same round.
pub fn check_none_is_spare(report: Report) {
  made = premixes_used(report.outcomes).filter(used => not used.premix.is_stocked)
  for used in made {
    same_round = made.filter(
      other => other != used and rounds_of(other, report).has_any(rounds_of(used, report))
    )
    for other in report.mill.stock.premixes + same_round.map(one => one.premix) {
      if additives_of(other) != additives_of(used.premix) { continue }
      expect report.outcomes.any(outcome => {
        outcome is :released(approved)
          and used.formulas.has(approved.batch.formula.name)
          and not could_swap(approved.batch, used.premix, other, report)
      })
    }
  }
}

// With stock, that holds until a formula falls back on the batch that it has with none, which may
// bring a spare premix with it, or leave one behind.
pub fn check_none_is_spare_before_fallback(formulas: [Formula], report: Report) {
  outcomes = convert_in_rounds(formulas, report.nutrients, report.mill)
  check_none_is_spare(Report { ..report, outcomes })
}

// Whether the batch could have taken `other` in place of `premix`, and kept all the rules.
fn could_swap(batch: Batch, premix: Premix, other: Premix, report: Report) -> Bool {
  var draft = Draft(batch.formula, report.mill, batch.round)
  for dose in batch.doses {
    if dose.premix.name != premix.name { draft.add(dose) }
  }

  allowance = min(report.mill.agreement, report.mill.tolerance)
  draft.add(draft.dose_of(other, allowance) else return false)
  round_off(draft, report.nutrients) is some(swapped)
    and approve(swapped, report.nutrients) is not none
}

fn additives_of(premix: Premix) -> List<Text> {
  premix.recipe.lines.map(line => line.ingredient).filter(name => name != premix.carrier).sorted()
}

// The rounds that released this premix's formulas.
fn rounds_of(used: PremixUse, report: Report) -> Set<Round> {
  Set.of(report.outcomes.filter_map(outcome => match outcome {
    :released(approved) if used.formulas.has(approved.batch.formula.name) =>
      some(approved.batch.round)
    else => none
  }))
}
