import ./fixtures { corn_with, kg, only_in, routed, scale, show_recipe, show_steps, small_mill }
import ./formula { Limit }

fn doses(formula: Formula, mill: Mill = small_mill()) -> List<Text> {
  batch = try_own_premixes(formula, [], mill).batch
  batch.doses.map(dose => "{show_steps(dose.steps)} of {show_recipe(dose.premix.recipe)}")
}

expect doses(corn_with("plain", [("salt", 0.3)])).is_empty()

test "tiny ingredients go in one premix, at the usual rate" {
  expect doses(corn_with("feed", [("bran", 5), ("zinc", 0.003), ("iodine", 0.001)]))
    == ["5 micro of bran 49.6 minor + 49.6 minor, zinc 0.6 micro, iodine 0.2 micro"]
}

test "ingredients too far apart in size get a premix each" {
  expect doses(corn_with("feed", [
    ("bran", 5),
    ("zinc", 0.004),
    ("iron", 0.004),
    ("b12", 0.000003),
  ])).size == 2
}

test "an amount that would round too far is premixed" {
  mill = Mill { ..small_mill(), scales: [scale("kg", 1000, 1, 1)] }
  expect doses(corn_with("feed", [("bran", 5), ("salt", 0.14)]), mill)
    == ["5 kg of bran 72 kg, salt 28 kg"]
}

test "each refusal" {
  feed = corn_with("feed", [("bran", 5), ("zinc", 0.003)])
  var short = copy feed
  _ = short.shares.swap_remove("zinc")
  expect doses(short) fails :wrong_total(99.997)
  expect doses(Formula { ..feed, batch_weight: kg(1000.001) }) fails :batch_between_increments
  expect doses(feed, Mill {
    ..small_mill(),
    premix_weight: kg(0.101),
  }) fails :premix_between_increments

  expect doses(corn_with("feed", [("zinc", 0.003)])) fails :no_carrier("zinc")
  expect doses(corn_with("feed", [("bran", 0.004)])) fails :unweighable_carrier("bran", "bran")
  expect doses(corn_with("feed", [("bran", 5), ("b12", 0.000001)])) fails :cannot_dilute("b12")

  // The corn and the bran can each be 1 kg or 2 kg, and nothing between.
  odd_mill = Mill { ..small_mill(), scales: [scale("kg", 9, 1, 1), scale("big", 90, 0.05, 50)] }
  halves = Formula { ..corn_with("feed", [("bran", 50)]), batch_weight: kg(2.05) }
  expect doses(halves, odd_mill) fails :cannot_fill
}

test "the tolerance is exact, where floats can't tell" {
  mill = Mill { ..small_mill(), scales: [scale("fine", 2000, 0.000001, 1)], tolerance: 0 }

  // The salt is short of 10 kg by one part in 10^18.
  feed = Formula { ..corn_with("feed", [("salt", 0.999999999)]), batch_weight: kg(1000.000001) }
  expect doses(feed, mill) fails :cannot_fill
  expect doses(feed, Mill { ..mill, tolerance: 0.000000001 }).is_empty()
}

test "a formula that rounding takes past a limit is refused" {
  var feed = corn_with("feed", [("soy", 30.04)])
  protein = only_in("soy", 48, name: "protein")
  feed.limits["protein"] = Limit { min: 14.4 }
  expect try_own_premixes(feed, [protein], small_mill()).batch.formula == feed
  feed.limits["protein"] = Limit { min: 14.41 }
  expect try_own_premixes(feed, [protein], small_mill()) fails :outside_limits(_)
}

test "an ingredient is weighed and topped up only on its route" {
  feed = corn_with("feed", [("soy", 30), ("salt", 0.33)])
  expect show_recipe(try_own_premixes(feed, [], small_mill()).batch.direct)
    == "corn 696 major + 0.7 micro, soy 300 major, salt 3.3 micro"
  mill = routed([("corn", "major"), ("soy", "major"), ("soy", "minor"), ("salt", "minor")])
  expect show_recipe(try_own_premixes(feed, [], mill).batch.direct)
    == "corn 697 major, soy 298 major + 1.7 minor, salt 3.3 minor"
}

test "an amount that only another scale weighs is premixed, and the premix keeps to the routes" {
  mill = routed([("zinc", "minor"), ("bran", "major"), ("(premix)", "minor")])
  expect doses(corn_with("feed", [("bran", 5), ("zinc", 0.01)]), mill)
    == ["5 minor of bran 98 major, zinc 2 minor"]
}

test "an amount is raised only to a step on its route" {
  feed = corn_with("feed", [("salt", 0.096)])
  mill = routed([("salt", "minor")])
  expect try_own_premixes(feed, [], mill) fails :no_carrier("salt")
  expect show_recipe(try_own_premixes(feed, [], mill, :raised).batch.direct)
    == "corn 999 major, salt 1 minor"
}
