import ./fixtures { blend, listing, routed, show_recipe, small_mill }
import ./units { Kilograms }

fn stocked(steps: [(Str, Str, Kilograms)], mill: Mill = small_mill()) -> Premix? {
  Stock([listing("PM-00000000000A", steps)], mill).premixes.first()
}

test "the carrier is the heaviest ingredient that's marked, and the first by name of equals" {
  (lime, bran, carrier) = each((25, 15, "lime"), (15, 25, "bran"), (20, 20, "bran"))
  expect stocked([
    ("corn", "major", 60),
    ("lime", "minor", Kilograms(lime)),
    ("bran", "minor", Kilograms(bran)),
  ])?.carrier == carrier
}

test "a premix needs a marked carrier, and something else" {
  expect stocked([("corn", "major", 99), ("zinc", "micro", 1)]) is none
  expect stocked([("bran", "major", 100)]) is none
}

test "a premix keeps its steps, unless the mill can't weigh them any more" {
  steps: List<(Str, Str, Kilograms)> = [
    ("bran", "minor", 50),
    ("bran", "minor", 49),
    ("zinc", "micro", 1),
  ]
  (mill, shown) = each(
    (small_mill(), "bran 50 minor + 49 minor, zinc 1 micro"),
    (routed([("bran", "major")]), "bran 99 major, zinc 1 micro"),
    (routed([("zinc", "major")]), "none"),
  )
  expect (stocked(steps, mill).map(premix => show_recipe(premix.recipe)) else "none") == shown
}

test "a step that's above its scale's capacity, or below its minimum, is weighed again" {
  premix = stocked([("bran", "minor", 99.5), ("zinc", "minor", 0.5)]) else panic("it can be made")
  expect show_recipe(premix.recipe) == "bran 49.75 minor + 49.75 minor, zinc 0.5 micro"
}

test "a new blend whose hash is the name of other bags is refused" {
  premix = blend([("zinc", 20.0)], "bran", 2000.0) else panic("it can be weighed")
  Stock([listing(premix.name, [("bran", "major", 99), ("zinc", "micro", 1)])], small_mill())
    .check_name(premix)
  other = Stock(
    [listing(premix.name.lower_ascii(), [("bran", "major", 98), ("zinc", "micro", 2)])],
    small_mill(),
  )
  expect other.check_name(premix) fails InputError { .. }
}
