import ./fixtures { blend, routed, show_recipe, small_mill }

test "additives are scaled up to a batch of premix, and the carrier fills it" {
  premix = blend([("zinc", 30.0), ("iodine", 1.5)], "bran", 2000.0) else panic("it can be weighed")
  expect show_recipe(premix.recipe)
    == "bran 98 major + 0.424 micro, zinc 1.5 micro, iodine 0.076 micro"
}

test "there's no premix if an additive is still too small, or leaves no room for the carrier" {
  expect blend([("iodine", 0.5)], "bran", 2000.0) is none
  expect blend([("zinc", 30.0), ("iron", 30.0)], "bran", 60.0) is none
}

test "the name follows the blend" {
  name = blend([("zinc", 30.0), ("iodine", 2.0)], "bran", 2000.0)?.name
  expect blend([("iodine", 4.0), ("zinc", 60.0)], "bran", 4000.0)?.name == name
  expect blend([("zinc", 30.0), ("iodine", 2.0)], "lime", 2000.0)?.name != name
  expect blend([("zinc", 2.0), ("iodine", 30.0)], "bran", 2000.0)?.name != name
}

test "blends are the same only if every weight is" {
  minerals =
    blend([("zinc", 30.0), ("iodine", 2.0)], "bran", 2000.0) else panic("it can be weighed")
  (other, is_same) = each(
    (blend([("iodine", 4.0), ("zinc", 60.0)], "bran", 4000.0), true),
    (blend([("zinc", 2.0), ("iodine", 30.0)], "bran", 2000.0), false),
    (blend([("zinc", 30.0), ("drug", 2.0)], "bran", 2000.0), false),
  )
  expect other?.is_same_blend(minerals) == is_same
}

// Each additive's grams in a dose of 1 kg, with the bran on the major scale alone.
fn on_coarse_bran(grams: [(Str, F64)], filling: Filling, may_raise: Bool = false) -> Text {
  additives = Map.of(grams, additive => (Text(additive.0), additive.1 * 1000.0))
  premix = Premix.blend(additives, "bran", 1e6, routed([("bran", "major")]), may_raise, filling)
    else return "none"
  show_recipe(premix.recipe)
}

test "additives share the remainder that a coarse carrier leaves" {
  grams: [(Str, F64)] = [("zinc", 41.0), ("iron", 41.0), ("copper", 41.0)]
  expect on_coarse_bran(grams, :plain) == "none"
  expect on_coarse_bran(grams, :fitted)
    == "bran 88 major, copper 4 micro, iron 4 micro, zinc 4 micro"
}

test "fitting a premix doesn't raise an additive, unless that's allowed too" {
  grams: [(Str, F64)] = [("zinc", 41.0), ("iron", 41.0), ("copper", 41.0), ("b12", 0.48)]
  expect on_coarse_bran(grams, :fitted) == "none"
    and on_coarse_bran(grams, :plain, may_raise: true) == "none"
  expect on_coarse_bran(grams, :fitted, may_raise: true).ends_with("b12 0.05 micro")
}
