import ./batch { Batch }
import ./fixtures { corn_with, kg, listing, only_in, routed, scale, small_mill }
import ./formula { Limit, Share }
import ./premix { Premix }
import ./premix_list { premixes_used }
import ./scales { Scale }
import ./stock { Listing }
import ./units { Kilograms, Percent, PercentPoints }

const zinc_level = only_in("zinc", 1_000_000)
const soy_level = only_in("soy", 100)

fn limited(take formula: Formula, nutrient: Nutrient, limit: Limit) -> Formula {
  formula.limits[nutrient.name] = limit
  formula
}

// Here no round dose of a premix that the minor scale can weigh comes close enough to 20.06 g of
// zinc.
fn exacting_mill() -> Mill {
  Mill { ..routed([("zinc", "minor"), ("(premix)", "micro")]), tolerance: 0.01 }
}

// Describes each premix by its ingredients and the formulas that use it.
fn shared_by(
  formulas: [Formula],
  nutrients: [Nutrient] = [],
  mill: Mill = small_mill(),
) -> List<Text> {
  outcomes = convert_all(formulas, nutrients, mill)
  expect outcomes.all(outcome => outcome is :released(_))
  premixes_used(outcomes)
    .map(used => {
      ingredients = used.premix.recipe.lines.map(line => line.ingredient).sorted()
      "{ingredients.join(" ")}: {used.formulas.join(" ")}"
    })
    .sorted()
}

fn with_minerals(
  name: Str,
  zinc: Share,
  iodine: Share,
  others: [(Str, Share)] = [("bran", 5)],
) -> Formula {
  corn_with(name, others + [("zinc", zinc), ("iodine", iodine)])
}

test "the same proportions share a premix, at any rate" {
  expect shared_by([with_minerals("a", 0.002, 0.001), with_minerals("b", 0.00301, 0.0015)])
    == ["bran iodine zinc: a b"]
}

test "proportions that disagree aren't blended together" {
  expect shared_by([with_minerals("a", 0.002, 0.001), with_minerals("b", 0.001, 0.002)])
    == ["bran iodine: a b", "bran zinc: a b"]
}

// One dose of a's blend gives b 2.9% too little zinc, and 2.9% too much iodine.
fn nearly_alike() -> List<Formula> {
  [with_minerals("a", 0.002, 0.001), with_minerals("b", 0.00212, 0.001)]
}

test "proportions that are within the tolerance only share if they're within the agreement" {
  expect shared_by(nearly_alike(), mill: Mill { ..small_mill(), agreement: each(1, 2.9) })
    == ["bran iodine: a b", "bran zinc: a b"]
  expect shared_by(nearly_alike(), mill: Mill { ..small_mill(), agreement: each(3, 100) })
    == ["bran iodine zinc: a b"]
}

test "a premix that's made for others is held to the agreement too" {
  formulas = nearly_alike() + [with_minerals("a2", 0.004, 0.002)]
  expect shared_by(formulas) == ["bran iodine zinc: a a2", "bran iodine zinc: b"]
}

test "a wide agreement doesn't widen the tolerance" {
  expect shared_by(nearly_alike(), mill: Mill { ..small_mill(), agreement: 100, tolerance: 2.9 })
    == ["bran iodine: a b", "bran zinc: a b"]
}

// In increments of the minor scale, which could weigh each amount as it is.
type Increments = Int where 100 <= it <= 1000
type Amounts = List<Increments> where it.size <= 12

test "a formula that needs no premix or rounding is released" (amounts: Amounts) {
  var feed = corn_with("feed", [])
  for at, amount in amounts {
    share: Share = PercentPoints.units(amount * 5_000_000)
    feed.shares["i{at}"] = share
    feed.shares["corn"] -= share
  }

  expect shared_by([feed]).is_empty()
}

test "a drug is kept out of the premix that horses share" {
  broiler = with_minerals("broiler", 0.002, 0.001, [("bran", 5), ("monensin", 0.004)])
  expect shared_by([with_minerals("horse", 0.002, 0.001), broiler])
    == ["bran iodine zinc: horse broiler", "bran monensin: broiler"]
}

test "the carrier is one that both formulas have" {
  a = with_minerals("a", 0.002, 0.001, [("lime", 9), ("bran", 5)])
  expect shared_by([a, with_minerals("b", 0.002, 0.001)]) == ["bran iodine zinc: a b"]
}

test "formulas with no carrier in common don't share" {
  a = with_minerals("a", 0.002, 0.001, [("lime", 9)])
  expect shared_by([a, with_minerals("b", 0.002, 0.001)])
    == ["bran iodine zinc: b", "iodine lime zinc: a"]
}

test "a larger batch shares a premix, though it could weigh some of it directly" {
  large = Formula { ..with_minerals("a", 0.004, 0.001), batch_weight: kg(3000) }
  expect shared_by([large, with_minerals("b", 0.004, 0.001)]) == ["bran iodine zinc: a b"]
}

test "the same percentages share a premix, whichever batch is the larger" {
  (large, small) = each(("a", "b"), ("b", "a"))
  formulas = [
    with_minerals(large, 0.001, 0.000015),
    Formula { ..with_minerals(small, 0.001, 0.000015), batch_weight: kg(250) },
  ]
  expect shared_by(formulas) == ["bran iodine zinc: {large} {small}"]
}

test "a formula that sharing would take past a limit gets a premix of its own" {
  var strict = with_minerals("b", 0.00202, 0.001)
  expect shared_by([with_minerals("a", 0.002, 0.001), strict], [zinc_level])
    == ["bran iodine zinc: a b"]
  strict.limits["zinc"] = Limit { min: 20.2 }

  // The other formula can use that premix too, unless it has a limit of its own in the way.
  var other = with_minerals("a", 0.002, 0.001)
  expect shared_by([other, strict], [zinc_level]) == ["bran iodine zinc: a b"]
  other.limits["zinc"] = Limit { max: 20 }
  expect shared_by([other, strict], [zinc_level]) == ["bran iodine zinc: a", "bran iodine zinc: b"]
}

fn is_released(formula: Formula, mill: Mill) -> Bool {
  convert_all([formula], [], mill)[0] is :released(_)
}

fn of_a_tonne(micrograms: Int) -> Share { PercentPoints.units(micrograms / 10) }

test "with no carrier, a formula is released just when some step is within the tolerance" {
  micro = Scale {
    name: "micro",
    capacity: 100_000,
    increment: each(1000, 2000, 7000),
    minimum: each(21_000, 50_000),
  }

  tolerance = each(0, 5, 25)
  mill = Mill {
    ..small_mill(),
    scales: [scale("bulk", 1000, 0.000001, 500), micro],
    tolerance: Percent(tolerance),
  }

  steps = List
    .filled_by(100, grams => grams * 1000)
    .filter(step => step >= micro.minimum and step % micro.increment == 0)
  for milligrams in 15_000..60_000 by 200 {
    feed = corn_with("feed", [("zinc", of_a_tonne(milligrams * 1000))])
    expect is_released(feed, mill)
      == steps.any(step => (step - milligrams).abs() * 100 <= milligrams * tolerance)
  }
}

test "a trace is released just when the least that a premix can supply is within the tolerance" {
  premix_kg = each(25, 100, 125)
  tolerance = each(5, 25)
  mill = Mill {
    ..small_mill(),
    premix_weight: premix_kg * 1_000_000,
    tolerance: Percent(tolerance),
  }

  // In micrograms, from 50 g of a premix that holds 50 g.
  least = 2_500_000 / premix_kg
  minerals: List<(Str, Share)> = [("iodine", 0.0001), ("zinc", 0.0048), ("iron", 0.004)]
  others = minerals.first_items(each(0..=3))
  for percent in 78..=100 {
    wanted = least * percent / 100
    feed = corn_with("feed", others + [("bran", 5), ("b12", of_a_tonne(wanted))])
    expect is_released(feed, mill) == (least * 100 <= wanted * (100 + tolerance))
  }
}

fn batch_of(outcome: Outcome) -> Batch {
  match outcome {
    :released(approved) => approved.batch
    :withheld(_, _) => panic("it was withheld")
  }
}

test "48 g is still premixed when a trace beside it has to be raised" {
  feed = corn_with("feed", [("bran", 5), ("zinc", 0.0048), ("b12", 0.0000024)])
  batch = batch_of(convert_all([feed], [], small_mill())[0])
  expect batch.direct.weight_of("zinc") == 0

  // The zinc is most of the premix, so it gives up what the B12 gains.
  expect batch.supplied("zinc") == 47_999.0 and batch.supplied("b12") == 25.0
}

test "48 g is raised if its carrier or a premix batch can't be weighed" {
  (bran_grams, premix_weight) = each((48, kg(100)), (50_000, kg(100.001)))
  feed = corn_with("feed", [("bran", of_a_tonne(bran_grams * 1_000_000)), ("zinc", 0.0048)])
  mill = Mill { ..small_mill(), premix_weight }
  expect batch_of(convert_all([feed], [], mill)[0]).direct.weight_of("zinc") == kg(0.05)
}

test "the carrier that's left after a dose may be raised too" {
  feed = corn_with("feed", [("bran", 0.0098), ("iodine", 0.00001)])
  expect batch_of(convert_all([feed], [], small_mill())[0]).direct.weight_of("bran") == kg(0.05)
}

test "a formula that breaks a limit is released if raising meets it, and else keeps its reason" {
  feed = corn_with("feed", [("bran", 5), ("zinc", 0.0048)])
  met = limited(feed, zinc_level, Limit { min: 50 })
  expect batch_of(convert_all([met], [zinc_level], small_mill())[0]).supplied("zinc") == 50_000.0

  unmet = limited(feed, zinc_level, Limit { min: 51 })
  expect convert_all([unmet], [zinc_level], small_mill())[0] is :withheld(_, :outside_limits(batch))
    and batch.supplied("zinc") == 48_000.0
}

test "a limit is the reason if only a raised premix gives a batch" {
  feed = corn_with("feed", [("bran", 5), ("zinc", 0.0000024)])
  capped = limited(feed, zinc_level, Limit { max: 0.0249 })
  expect convert_all([capped], [zinc_level], small_mill())[0]
      is :withheld(_, :outside_limits(batch))
    and batch.supplied("zinc") == 25.0
}

test "formulas that need a trace raised share the premixes that they agree with" {
  trace_and_bran: List<(Str, Share)> = [("bran", 5), ("b12", 0.0000024)]
  formulas = [
    with_minerals("horse", 0.002, 0.001),
    with_minerals("pig", 0.003, 0.0015, trace_and_bran),
    with_minerals("sow", 0.001, 0.0005, trace_and_bran),
  ]
  expect shared_by(formulas) == ["b12 bran: pig sow", "bran iodine zinc: horse pig sow"]
}

test "a formula that needs no raising keeps its batch beside one that does" {
  small = corn_with("small", [("bran", 5), ("b12", 0.0000024)])

  // It could take 96 g of the other's raised premix.
  large = Formula { ..small, name: "large", batch_weight: kg(2000) }
  alone = convert_all([large], [], small_mill())[0]
  expect convert_all([large, small], [], small_mill())[0] == alone
  expect shared_by([large, small]) == ["b12 bran: large", "b12 bran: small"]
}

// The soy rounds down to 300 kg, so this has to be steered.
fn short_of_soy(take formula: Formula) -> Formula {
  formula.shares["soy"] = 30.04
  formula.shares["corn"] -= 30.04
  limited(formula, soy_level, Limit { min: 30.04 })
}

test "formulas that are steered share premixes, with each other and with those that aren't" {
  formulas = [
    with_minerals("a", 0.002, 0.001),
    short_of_soy(with_minerals("b", 0.004, 0.002)),
    short_of_soy(with_minerals("c", 0.001, 0.003, [("lime", 5)])),
    short_of_soy(with_minerals("d", 0.001, 0.003, [("lime", 7)])),
  ]
  expect shared_by(formulas, [soy_level]) == ["bran iodine zinc: a b", "iodine lime zinc: c d"]
}

test "fitting comes before raising, and a raised amount may still be fitted" {
  (carrier, direct_zinc) = each(("bran", 0), ("oats", 50_000))
  feed = short_of_soy(corn_with("feed", [(carrier, 5), ("zinc", 0.0048)]))
  batch = batch_of(convert_all([feed], [soy_level], small_mill())[0])
  expect batch.direct.weight_of("zinc") == direct_zinc and batch.supplied("soy") >= 300.4e6
}

test "a formula that only another's premix can supply is steered too" {
  mill = exacting_mill()
  odd = short_of_soy(corn_with("odd", [("bran", 5), ("zinc", 0.002006)]))
  even = corn_with("even", [("bran", 5), ("zinc", 0.002)])
  expect convert_all([odd], [soy_level], mill)[0] is :withheld(_, :cannot_dilute(_))
  expect shared_by([even, odd], [soy_level], mill) == ["bran zinc: even odd"]
}

test "a coarse carrier doesn't split the additives into a premix each" {
  feed = corn_with("a", [("bran", 5), ("zinc", 0.0041), ("iron", 0.0041), ("copper", 0.0041)])
  expect shared_by([feed], mill: routed([("bran", "major"), ("(premix)", "minor")]))
    == ["bran copper iron zinc: a"]
}

test "a batch with a raised premix is still steered" {
  feed = short_of_soy(corn_with("feed", [("bran", 5), ("b12", 0.0000024)]))
  expect batch_of(convert_all([feed], [soy_level], small_mill())[0]).round
    == :premixes_raised_and_fitted
}

test "a formula that's too far outside a limit doesn't get in by a steered formula's premix" {
  mistaken = limited(with_minerals("b", 0.002, 0.001), zinc_level, Limit { min: 20.05 })
  richer = short_of_soy(with_minerals("a", 0.00202, 0.001))
  outcomes = convert_all([richer, mistaken], [zinc_level, soy_level], small_mill())
  expect outcomes[0] is :released(_) and outcomes[1] is :withheld(_, :outside_limits(_))
}

// 100 kg of premix, of which bran makes up the rest. Its name ends in this letter.
fn bags(letter: Str, additives: [(Str, Kilograms)]) -> Listing {
  steps = additives.map(((name, amount)) => (name, "micro", amount))
  listing("PM-00000000000{letter}", steps + [("bran", "minor", 100 - additives.sum(one => one.1))])
}

// For each formula, the letters of its stocked premixes, and the additives of its new ones.
fn taken(formulas: [Formula], stock: [Listing], nutrients: [Nutrient] = []) -> List<Text> {
  convert_all(formulas, nutrients, small_mill().with_stock(stock))
    .map(outcome => batch_of(outcome).doses.map(dose => label(dose.premix)).join(", "))
}

fn label(premix: Premix) -> Text {
  if premix.is_stocked { return premix.name.last_bytes(1) }
  names = premix.recipe.lines.map(line => line.ingredient).filter(name => name != premix.carrier)
  "new {names.sorted().join(" ")}"
}

fn minerals(letter: Str, zinc: Kilograms = 1, iodine: Kilograms = 0.5) -> Listing {
  bags(letter, [("zinc", zinc), ("iodine", iodine)])
}

test "the stocked premix with the most additives wins, then the most accurate, then the first" {
  feed = with_minerals("a", 0.002, 0.001)
  singles = [bags("A", [("zinc", 1)]), bags("B", [("iodine", 0.5)])]
  expect taken([feed], singles) == ["A, B"]
  expect taken([feed], singles + [minerals("C", zinc: 1.01)]) == ["C"]
  expect taken([feed], [minerals("C", zinc: 1.01), minerals("D")]) == ["D"]
  expect taken([feed], [minerals("E", 2, 1), minerals("d"), minerals("F")]) == ["d"]
}

test "stock isn't taken if it has an ingredient or a carrier that the formula lacks" {
  drugged = bags("A", [("zinc", 1), ("iodine", 0.5), ("monensin", 0.05)])
  expect taken([with_minerals("horse", 0.002, 0.001)], [drugged]) == ["new iodine zinc"]
  expect taken([with_minerals("layer", 0.002, 0.001, [("lime", 5)])], [minerals("A")])
    == ["new iodine zinc"]
}

test "a formula may have both kinds, if the stock holds half of what it has to premix" {
  three = with_minerals("a", 0.002, 0.001, [("bran", 5), ("iron", 0.003)])
  expect taken([three], [minerals("A")]) == ["A, new iron"]
  expect taken([three], [bags("A", [("zinc", 1)])]) == ["new iodine iron zinc"]
}

test "a stocked premix isn't dropped for a new one that would suit its formulas too" {
  formulas = [with_minerals("a", 0.00203, 0.001), with_minerals("b", 0.00206, 0.001)]
  expect shared_by(formulas) == ["bran iodine zinc: a b"]
  expect taken(formulas, [minerals("A")]) == ["A", "new iodine zinc"]
}

test "a new blend that equals a stocked one is that one, though it wasn't worth offering" {
  // One dilution can't suit all three, so the B12 gets a premix of its own.
  feed = corn_with("feed", [("bran", 5), ("zinc", 0.004), ("iron", 0.004), ("b12", 0.000003)])
  expect taken([feed], []) == ["new b12, new iron zinc"]
  expect taken([feed], [bags("A", [("b12", 0.05)])]) == ["A, new iron zinc"]
}

test "a formula that's on stock alone has no say in another's new premix" {
  // The two agree on the zinc and the iodine, which would be split off for them to share.
  stocked = with_minerals("b", 0.002, 0.001, [("bran", 5), ("drug", 0.001)])
  other = with_minerals("a", 0.002, 0.001, [("bran", 5), ("iron", 0.003)])
  drugged = bags("A", [("zinc", 1), ("iodine", 0.5), ("drug", 0.5)])
  expect taken([other, stocked], [drugged]) == ["new iodine iron zinc", "A"]
}

test "48 g gets a new premix beside the stock, and isn't raised to do without one" {
  feed = with_minerals("a", 0.002, 0.001, [("bran", 5), ("iron", 0.0048)])
  expect taken([feed], [minerals("A")]) == ["A, new iron"]
}

test "the try on stock goes on to smaller premixes, if the largest leaves an additive out" {
  feed = with_minerals("a", 0.002, 0.001, [("bran", 5), ("iron", 0.003), ("copper", 0.001)])
  largest = bags("A", [("zinc", 1), ("iodine", 0.5), ("iron", 1.5)])
  expect taken([feed], [largest, minerals("B")]) == ["A, new copper"]
  expect taken([feed], [largest, minerals("B"), bags("C", [("iron", 1.5), ("copper", 0.5)])])
    == ["B, C"]
}

test "the try on stock goes on past a broken limit, unless the formula starts too far outside" {
  // The most accurate dose has 20 g of zinc, and the other has 20.1 g.
  stock = [minerals("A"), minerals("B", zinc: 1.01)]
  feed = with_minerals("a", 0.002, 0.001)
  near = limited(feed, zinc_level, Limit { min: 20.02 })
  iodine_level = only_in("iodine", 1_000_000)
  capped = limited(near, iodine_level, Limit { max: 10 })
  expect taken([capped], stock, [zinc_level, iodine_level]) == ["B"]

  far = limited(feed, zinc_level, Limit { min: 20.05 })
  expect convert_all([far], [zinc_level], small_mill().with_stock(stock))[0]
    is :withheld(_, :outside_limits(_))
}

test "a limit is the reason if only the stock gives a batch" {
  mill = exacting_mill()
  others: List<(Str, Share)> = each([("bran", 5)], [("bran", 5), ("iron", 0.003)])
  feed = limited(corn_with("odd", others + [("zinc", 0.002006)]), zinc_level, Limit { max: 20 })
  expect convert_all([feed], [zinc_level], mill)[0] is :withheld(_, :cannot_dilute(_))
  expect convert_all([feed], [zinc_level], mill.with_stock([bags("A", [("zinc", 1)])]))[0]
    is :withheld(_, :outside_limits(_))
}

test "a formula isn't withheld because the one that it shared with has moved to the stock" {
  mill = exacting_mill()
  odd = corn_with("odd", [("bran", 5), ("zinc", 0.002006)])
  even = corn_with("even", [("bran", 5), ("lime", 1), ("zinc", 0.002)])
  limy = listing("PM-00000000000A", [("lime", "major", 99), ("zinc", "minor", 1)])
  stocked = mill.with_stock([limy])
  expect convert_in_rounds([even, odd], [], stocked)[1] is :withheld(_, _)
  expect convert_all([even, odd], [], stocked)
      .map(outcome => label(batch_of(outcome).doses[0].premix))
    == ["A", "new zinc"]
}

test "a new premix is dropped for a stocked one that wasn't worth offering" {
  feed = corn_with("feed", [("bran", 5), ("zinc", 0.004), ("iron", 0.004), ("b12", 0.000003)])
  expect taken([feed], [bags("A", [("b12", 0.06)])]) == ["new iron zinc, A"]
}

test "a formula that has to be raised anyway is still tried on stock alone first" {
  traces: List<(Str, Share)> = [("bran", 5), ("iron", 0.003), ("copper", 0.001), ("salt", 0.0048)]
  salt_level = only_in("salt", 1_000_000)
  feed = limited(with_minerals("a", 0.002, 0.001, traces), salt_level, Limit { min: 50 })
  stock = [
    bags("A", [("zinc", 1), ("iodine", 0.5), ("iron", 1.5)]),
    minerals("B"),
    bags("C", [("iron", 1.5), ("copper", 0.5)]),
  ]
  expect taken([feed], stock, [salt_level]) == ["B, C"]
}
