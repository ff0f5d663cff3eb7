import random
import ./fixtures { kg, scale }
import ./units { Kilograms, Level }

fn major() -> Scale { scale("major", 2000, 2, 40) }
fn minor() -> Scale { scale("minor", 100, 0.1, 2) }

// Each amount is in kilograms, with its route.
fn fitted(amounts: [(F64, List<Scale>)], total: Kilograms, tolerance: Percent = 5) -> Text {
  var parts = List<Part>(), ideals = Map<Text, F64>()
  for at in 0..amounts.size {
    parts.push(Part.pure("i{at}", amounts[at].1))
    ideals["i{at}"] = amounts[at].0 * 1e6
  }

  weights = fit(parts, ideals, kg(total), tolerance, [], _ => true) else return "none"
  weights.map(weight => units.kilograms(weight)).join(" ")
}

test "several amounts share the remainder, by several increments each" {
  expect fitted(
    [(749.8, [major()]), (219.2, [major()]), (16.0, [minor()]), (15.0, [minor()])],
    1000,
  ) == "750 220 15.5 14.5"
}

test "there's no fit past the tolerance, and there's one right on it" {
  amounts: List<(F64, List<Scale>)> = [(995.0, [major()]), (5.0, [minor()])]
  expect fitted(amounts, 1000, tolerance: 19.999) == "none"
  expect fitted(amounts, 1000, tolerance: 20) != "none"
}

test "a weight that falls between one step's capacity and two steps' minimum is passed over" {
  narrow = scale("narrow", 50, 0.001, 26)
  expect fitted([(51.2, [narrow]), (48.8, [minor()])], 100) == "52 48"
}

test "a fine scale whose minimum is out of reach doesn't use up the search" {
  route = [scale("large", 2000, 0.000001, 500), scale("small", 50, 0.5, 1)]
  expect fitted([(20.2, route), (30.4, route), (49.4, route)], 100) == "20 30.5 49.5"
}

test "a dose brings carrier, and stays in the range that it's allowed" {
  route = [scale("kg", 100, 1, 1)]
  ideals = Map.of_pairs([(Text("bran"), 79.6e6), (Text("zinc"), 20.4e6)])
  makeup = Map.of_pairs([(Text("bran"), 0.6), (Text("zinc"), 0.4)])
  (high, dose) = each((60e6, kg(51)), (50.5e6, kg(50)))
  parts = [Part.pure("bran", route), Part { route, makeup, allowed: Range { low: 0.0, high } }]
  expect fit(parts, ideals, kg(100), 5, [], _ => true) == [kg(100) - dose, dose]
}

// A small problem in whole milligrams, with two limits that the ideals sit on or near.
data Puzzle { routes: List<List<Scale>>, ideals: List<Int>, nutrients: List<(Nutrient, Limit)> }

const puzzle_tolerance = 10

fn random_puzzle(edit rng: random.Rng) -> Puzzle {
  available = List.filled_by(3, at => Scale {
    name: "s{at}",
    capacity: 60 + rng.below(60),
    increment: 1 + rng.below(7),
    minimum: 1 + rng.below(55),
  })

  ideals = List.filled_by(2 + rng.below(3), _ => 20 + rng.below(120))
  routes = ideals.map(_ => copy available[rng.below(3)..].first_items(1 + rng.below(2)))
  var nutrients = List<(Nutrient, Limit)>()
  for _ in 0..rng.below(3) {
    var nutrient = Nutrient { name: "n" }, content = 0
    for at, ideal in ideals {
      level = rng.below(12) - 2
      nutrient.levels["i{at}"] = Level(level)
      content += level * ideal
    }

    bound = Level.units(content * 1_000_000 / ideals.sum() + (rng.below(3) - 1) * 20_000)
    nutrients.push(
      (nutrient, if rng.below(2) == 0 { Limit { min: bound } } else { Limit { max: bound } })
    )
  }

  Puzzle { routes, ideals, nutrients }
}

// The sum of squared errors, or none if the weights break a rule.
fn Puzzle.error(self, weights: [Int]) -> F64? {
  total = @ideals.sum()
  if weights.sum() != total { return none }
  for (nutrient, limit) in @nutrients {
    var content = 0
    for at, weight in weights { content += weight * nutrient.level_in("i{at}").units }
    if limit.min is some(least) and content < least.units * total { return none }
    if limit.max is some(most) and content > most.units * total { return none }
  }

  var error = 0.0
  for at, weight in weights {
    if not @choices(at).has(weight) { return none }
    error += (F64(weight) / F64(@ideals[at]) - 1.0).powi(2)
  }

  error
}

fn Puzzle.choices(self, at: Int) -> List<Int> {
  margin = @ideals[at] * puzzle_tolerance / 100
  List
    .filled_by(2 * margin + 1, step => @ideals[at] - margin + step)
    .filter(weight => weigh_exactly(@routes[at], weight) is not none)
}

// Tries every weight of every ingredient.
fn Puzzle.least_error(self) -> F64? {
  var tries: List<List<Int>> = [[]]
  for at in 1..@ideals.size {
    choices = @choices(at)
    tries = tries.flat_map(tried => choices.map(weight => tried + [weight]))
  }

  tries.filter_map(tried => @error([@ideals.sum() - tried.sum()] + tried)).min_by(error => error)
}

fn check_puzzle(seed: u32) {
  var rng = random.new(seed), parts = List<Part>(), ideals = Map<Text, F64>()
  puzzle = random_puzzle(edit rng)
  for at, ideal in puzzle.ideals {
    parts.push(Part.pure("i{at}", puzzle.routes[at]))
    ideals["i{at}"] = F64(ideal)
  }

  aims = puzzle.nutrients.map(pair => Aim { nutrient: pair.0, limit: pair.1 })
  found = fit(
    parts,
    ideals,
    puzzle.ideals.sum(),
    puzzle_tolerance,
    aims,
    weights => puzzle.error(weights) is not none,
  )
  if puzzle.least_error() is some(least) {
    expect found is some(weights)
      and puzzle.error(weights) is some(error)
      and error <= least + 1e-12
  } else {
    expect found is none
  }
}

test "on a small problem, it finds the least error that trying every weight does" (seed: u32) {
  set_time_limit(120s)
  check_puzzle(seed)
}

test "ideals that can be weighed as they are, but miss a limit by a hair, are moved" {
  check_puzzle(1562420202)
}
