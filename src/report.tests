import ./fixtures { corn_with, kg, only_in, routed, small_mill }
import ./formula { Formula }
import ./plan
import ./premix_list { premixes_used }
import ./units { Kilograms, PercentPoints }

fn report_on(formula: Formula, mill: Mill = small_mill()) -> Report {
  nutrients: List<Nutrient> = [only_in("soy", 48, name: "protein"), Nutrient { name: "fat" }]
  Report { outcomes: plan.convert_all([formula], nutrients, mill), nutrients, mill }
}

fn Report.rows(self, output: Output) -> List<Text> {
  csv.rows(@file(output), ',')[1..].map(row => row.join(","))
}

fn grower(limit: Limit) -> Formula {
  var formula = corn_with("grower", [("soy", 30.04), ("bran", 2), ("zinc", 0.003)])
  formula.limits["protein"] = limit
  formula
}

test "a released formula has a batch, a premix and its drift" {
  report = report_on(grower(Limit { min: 14.4 }))
  premix = premixes_used(report.outcomes)[0].premix.name
  expect report.rows(:batches) == [
    "grower,1000,1,corn,major,679",
    "grower,1000,2,corn,micro,0.95",
    "grower,1000,3,soy,major,300",
    "grower,1000,4,bran,minor,15.05",
    "grower,1000,5,{premix},micro,5",
  ]
  expect report.rows(:premixes) == [
    "{premix},100,1,bran,minor,49.7",
    "{premix},100,2,bran,minor,49.7",
    "{premix},100,3,zinc,micro,0.6",
  ]
  expect report.rows(:drift) == [
    "grower,released,protein,14.4192,14.4,-0.0192,-0.133156,14.4,,yes",
    "grower,released,fat,0,0,0,,,,yes",
  ]
  expect report.rows(:withheld).is_empty()
  expect report.summary() == "Released 1 of 1 formula, with 1 premix.\n{premix} is for grower."
}

// Soy comes in whole kilograms, so it can't be steered to between 14.4 and 14.448 of protein.
fn coarse_soy() -> Mill { routed([("soy", "major")]) }

test "a withheld formula has its drift and a reason, and no recipes" {
  report = report_on(grower(Limit { min: 14.41, max: 14.44 }), coarse_soy())
  expect report.rows(:batches).is_empty() and report.rows(:premixes).is_empty()
  expect report.rows(:drift)[0]
    == "grower,withheld,protein,14.4192,14.4,-0.0192,-0.133156,14.41,14.44,no"
  expect report.rows(:withheld) == [
    "grower,rounding takes protein from 14.4192 to 14.4, below its minimum of 14.41 "
      + "(soy goes from 300.4 kg to 300 kg)",
  ]
}

fn reason(formula: Formula, mill: Mill = small_mill()) -> Text {
  report_on(formula, mill).reasons()[0].1
}

test "the other reasons" {
  feed = grower(Limit { max: 14 })
  expect reason(feed) == "protein is 14.4192 even before rounding, above its maximum of 14"
  expect reason(Formula { ..feed, shares: Map() }) == "its percentages total 0%, not 100%"
  expect reason(Formula { ..feed, batch_weight: kg(9.001) })
    == "its batch is 9.001 kg, but the scales only weigh multiples of 0.002 kg"
  expect reason(feed, Mill { ..small_mill(), premix_weight: kg(9.001) })
    == "a premix batch is 9.001 kg, but the scales only weigh multiples of 0.002 kg"
  expect reason(corn_with("a", [("zinc", 0.003)]))
    == "no scale can weigh zinc at 0.003% of 1000 kg, and the formula has no bulk ingredient "
      + "that's marked as a carrier to premix it with"
  expect explain(feed, :cannot_fill, [], small_mill())
    == "no rounding was found that totals 1000 kg with every ingredient within 5%; "
      + "try another batch weight"
}

test "every broken limit is explained, with its cause, and never looks as if it were met" {
  var feed = corn_with("a", [("soy", 30.04), ("bran", 10.06), ("zinc", 0.003)])
  low = only_in("soy", 0.333333, name: "low")
  high = only_in("bran", 1.000001, name: "high")
  feed.limits["low"] = Limit { min: 0.1, max: 0.1003 }
  feed.limits["high"] = Limit { max: 0.10097 }
  :withheld(_, refusal) =
    plan.convert_all([feed], [low, high], coarse_soy())[0] else panic("it breaks both")

  // The premix brings 4.97 kg of the bran.
  expect explain(feed, refusal, [low, high], small_mill())
    == "rounding takes low from 0.100133 to 0.099999, below its minimum of 0.1 "
      + "(soy goes from 300.4 kg to 300 kg); "
      + "rounding takes high from 0.1006 to 0.100971, above its maximum of 0.10097 "
      + "(bran goes from 100.6 kg to 100.97 kg)"
}

test "an ingredient that's too small for a premix gets advice that works" {
  feed = corn_with("a", [("bran", 5), ("b12", 0.000001)])
  expect reason(feed)
    == "no scale can weigh b12 at 0.000001% of 1000 kg, and no 100 kg premix was found that "
      + "supplies it to within 5%; try --premix-batch 250, or a weaker source"
  expect report_on(feed, Mill { ..small_mill(), premix_weight: kg(250) }).reasons().is_empty()
}

test "a formula with too little of its carrier isn't told that it has none" {
  expect reason(corn_with("a", [("lime", 0.001), ("bran", 0.004), ("zinc", 0.0005)]))
    == "no scale can weigh zinc at 0.0005% of 1000 kg, and a premix needs a carrier that can be "
      + "weighed, but the largest is bran at 0.004%"
}

test "a broken limit is the reason, though a more accurate dilution runs out of carrier" {
  var feed = corn_with("a", [
    ("soy", 30.04),
    ("bran", 0.014),
    ("b12", 0.00000401),
    ("zinc", 0.004),
    ("iron", 0.004),
  ])
  expect report_on(feed).reasons().is_empty()

  feed.limits["protein"] = Limit { min: 14.41, max: 14.44 }
  expect reason(feed, coarse_soy())
    .starts_with("rounding takes protein from 14.4192 to 14.4, below its minimum")
  expect report_on(feed, coarse_soy()).rows(:drift).size == 2
}

test "a premix that the search misses isn't said not to exist" {
  // It needs 27.04 mg, as in 52 g of a premix that holds 52 g. That isn't a round dose.
  feed = corn_with("a", [("bran", 5), ("b12", 0.000002704)])
  expect reason(feed, Mill { ..small_mill(), tolerance: 0.1 })
    .contains("and no 100 kg premix was found that supplies it to within 0.1%;")
}

test "no premix batch is suggested if it's too large, or there's too little carrier for it" {
  feed = each(
    Formula { ..corn_with("a", [("bran", 5), ("b12", 0.000000001)]), batch_weight: kg(100) },
    corn_with("a", [("bran", 0.008), ("b12", 0.000001)]),
  )
  expect reason(feed)
    .ends_with("; try more carrier, a weaker source, another --premix-batch or a wider --tolerance")
}

// Amounts in a tonne, on both sides of the least that a premix can work with.
type BranGrams = Int where 1 <= it <= 400
type TraceTenthsOfMg = Int where 1 <= it <= 400

test "a premix batch that's suggested always works" (bran: BranGrams, b12: TraceTenthsOfMg) {
  var feed = corn_with("a", [
    ("bran", PercentPoints.units(bran * 100_000)),
    ("b12", PercentPoints.units(b12 * 10)),
    ("zinc", 0.003),
  ])
  [(_, why)] = report_on(feed).reasons() else return
  (_, some(advice)) = why.cut_text("try --premix-batch ") else return
  suggested = Kilograms.read(advice.cut(',').0) else panic("not a weight")
  expect report_on(feed, Mill { ..small_mill(), premix_weight: kg(suggested) }).reasons().is_empty()
}

test "a reason speaks of a route just if its ingredient has one" {
  feed = corn_with("a", [("zinc", 0.003)])
  expect reason(feed, routed([("zinc", "micro")]))
    .starts_with("no scale on its route can weigh zinc")
  expect reason(feed, routed([("corn", "major")])).starts_with("no scale can weigh zinc")
}

test "the premix batch that's suggested suits the routes of the ingredient and of the dose" {
  feed = corn_with("a", [("bran", 5), ("b12", 0.0001)])
  expect reason(feed, routed([("b12", "minor"), ("(premix)", "minor")]))
    .ends_with("try --premix-batch 1000, or a weaker source")
}

test "the order of a formula's rows doesn't choose the carrier that its reason names" {
  (first, second) = each(("bran", "lime"), ("lime", "bran"))
  report = report_on(corn_with("feed", [(first, 0.002), (second, 0.002)]))
  expect report.rows(:withheld)[0].ends_with("but the largest is bran at 0.002%")
}
