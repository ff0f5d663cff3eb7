import ./fixtures { blend, corn_with, kg, only_in, routed, show_recipe, small_mill }
import ./formula { Formula, Limit }
import ./mill { Mill }
import ./units { Level, Percent }

fn rounded(formula: Formula, nutrients: [Nutrient], mill: Mill = small_mill()) -> Batch {
  round_off(Draft(formula, mill, :fitted), nutrients) else panic("it can be filled")
}

test "the plain rounding stands if it's inside the limits, though another has less error" {
  var feed = corn_with("feed", [("soy", 30.04)])
  feed.limits["soy"] = Limit { min: 30 }
  expect show_recipe(rounded(feed, [only_in("soy", 100)]).direct) == "corn 700 major, soy 300 major"
  feed.limits["soy"] = Limit { min: 30.000001 }
  expect show_recipe(rounded(feed, [only_in("soy", 100)]).direct)
    == "corn 699 major + 0.6 micro, soy 300 major + 0.4 micro"
}

test "a formula is steered just if it's within 0.1% of the bound's size, whatever its side or sign" {
  (level, limit, is_steered) = each(
    (Level(199.8), Limit { min: 20 }, true),
    (Level(199.799999), Limit { min: 20 }, false),
    (Level(200.2), Limit { max: 20 }, true),
    (Level(200.200001), Limit { max: 20 }, false),
    (Level(-200.2), Limit { min: -20 }, true),
    (Level(-200.200001), Limit { min: -20 }, false),
    (Level(-199.8), Limit { max: -20 }, true),
    (Level(-199.799999), Limit { max: -20 }, false),
  )
  var feed = corn_with("feed", [("soy", 10)])
  feed.limits["soy"] = limit
  nutrients = [only_in("soy", level)]
  expect (approve(rounded(feed, nutrients), nutrients) is not none) == is_steered
}

test "a mistake in one limit stops the steering to all, though the rounding happens to meet it" {
  var feed = corn_with("feed", [("soy", 30.04), ("bran", 10.06)])
  nutrients = [only_in("soy", 100), only_in("bran", 100)]
  feed.limits["soy"] = Limit { min: 30.04 }
  expect approve(rounded(feed, nutrients), nutrients) is not none
  feed.limits["bran"] = Limit { min: 10.1 }
  expect show_recipe(rounded(feed, nutrients).direct)
    == "corn 599 major, soy 300 major, bran 101 major"
}

test "a formula that isn't steered is still rounded to fit its total, with no regard to its limits" {
  var feed = corn_with("feed", [("soy", 21.96), ("lime", 0.5), ("dical", 0.54)])
  mill = routed([("corn", "major"), ("soy", "major"), ("lime", "minor"), ("dical", "minor")])
  expect Draft(feed, mill).finish() is none
  unlimited = rounded(feed, [], mill)
  feed.limits["lime"] = Limit { min: 0.51 }
  expect rounded(feed, [only_in("lime", 100)], mill).direct == unlimited.direct
}

test "an amount that no scale weighs isn't raised by fitting" {
  feed = corn_with("feed", [("zinc", 0.0048)])
  expect round_off(Draft(feed, small_mill(), :fitted), []) is none
}

// The zinc has to have 2.03 kg of the premix to meet its limit, which is 1.5% too much for the
// iodine.
fn steered_dose(allowance: Percent) -> Int? {
  var feed = corn_with("feed", [("bran", 5), ("zinc", 0.003045), ("iodine", 0.0002)])
  feed.limits["zinc"] = Limit { min: 30.45 }
  nutrients = [only_in("zinc", 1_000_000)]
  premix = blend([("zinc", 30.0), ("iodine", 2.0)], "bran", 2000.0) else panic("it can be weighed")
  var draft = Draft(feed, small_mill(), :fitted)
  draft.add(draft.dose_of(premix, allowance) else panic("it agrees"))
  approve(try round_off(draft, nutrients), nutrients)?.batch.doses[0].weight()
}

test "a dose moves to meet a limit, but only within its allowance" {
  expect steered_dose(1.5) == kg(2.03) and steered_dose(1.499) is none
}
