import ./fixtures { blend, corn_with, kg, show_recipe, small_mill }
import ./formula { Share }

fn minerals() -> Premix {
  blend([("zinc", 30.0), ("iodine", 2.0)], "bran", 2000.0) else panic("it can be weighed")
}

fn dose_for(others: [(Str, Share)]) -> Int? {
  Draft(corn_with("feed", others), small_mill()).dose_of(minerals(), 1)?.weight()
}

test "the dose follows the formula's rate" {
  expect dose_for([("bran", 5), ("zinc", 0.003), ("iodine", 0.0002)]) == kg(2)
  expect dose_for([("bran", 5), ("zinc", 0.0045), ("iodine", 0.0003)]) == kg(3)
}

test "proportions have to agree" {
  expect dose_for([("bran", 5), ("zinc", 0.00303), ("iodine", 0.0002)]) == kg(2.01)
  expect dose_for([("bran", 5), ("zinc", 0.0031), ("iodine", 0.0002)]) is none
}

test "a formula that lacks an additive or the carrier gets no dose" {
  expect dose_for([("bran", 5), ("zinc", 0.003)]) is none
  expect dose_for([("lime", 5), ("zinc", 0.003), ("iodine", 0.0002)]) is none
}

test "a formula has to have enough of the carrier" {
  expect dose_for([("bran", 0.1), ("zinc", 0.003), ("iodine", 0.0002)]) is none
}

test "the carrier in a dose comes off the carrier's own line" {
  var draft =
    Draft(corn_with("feed", [("bran", 0.4), ("zinc", 0.003), ("iodine", 0.0002)]), small_mill())
  expect draft.tiny() == ["iodine", "zinc"]
  draft.add(draft.dose_of(minerals(), 1) else panic("it agrees"))
  batch = draft.finish() else panic("it can be filled")
  expect show_recipe(batch.direct) == "corn 995 major + 0.968 micro, bran 2.032 micro"
}
