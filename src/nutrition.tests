import ./batch { Draft }
import ./fixtures { blend, corn_with, only_in, small_mill }

// The soy rounds down to 300 kg, and the zinc comes in a premix.
fn grower() -> Batch {
  mill = small_mill()
  var draft = Draft(corn_with("grower", [("soy", 30.04), ("bran", 5), ("zinc", 0.003)]), mill)
  premix = blend([("zinc", 30.0)], "bran", 2000.0) else panic("it can be weighed")
  draft.add(draft.dose_of(premix, 1) else panic("it agrees"))
  draft.finish() else panic("it can be filled")
}

test "rounding moves a level" {
  expect original_level(grower().formula, only_in("soy", 48)).decimal() == "14.4192"
  expect weighed_level(grower(), only_in("soy", 48)).decimal() == "14.4"
}

test "what a premix brings is counted" {
  expect weighed_level(grower(), only_in("zinc", 720_000)).decimal() == "21.6"
}

test "a level may be on a limit, but not past it" {
  level = weighed_level(grower(), only_in("soy", 48))
  expect breach(level, Limit { min: 14.4, max: 14.4 }) is none
  expect breach(level, Limit { min: 14.400001 }) == :below(14.400001)
  expect breach(level, Limit { max: 14.399999 }) == :above(14.399999)
}
