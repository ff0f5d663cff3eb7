// Draws the mills and the formulas that are audited.
import random
import ../formula { Formula, Limit, Nutrient, Share }
import ../mill { Mill, any_premix }
import ../scales { Scale }
import ../units { Level, Percent, PercentPoints }

const bulk: List<Text> = ["soy", "bran", "lime", "oil"]
const additives: List<Text> = ["zinc", "iodine", "iron", "drug", "salt"]

// How many thousandths some additives are above their usual proportion. The range reaches past
// every agreement that's tried, and past the usual tolerance.
pub type Skew = Int where 0 <= it <= 120

// What makes a case harder than usual.
pub data Hardships {
  is_short_of_zinc: Bool = false,
  is_routed: Bool = false,
  is_least_cost: Bool = false,
}

pub data Case { formulas: List<Formula>, nutrients: List<Nutrient>, mill: Mill }

pub fn random_case(seed: u32, skew: Skew, hardships: Hardships) -> Case {
  var rng = random.new(seed), formulas = List<Formula>()
  var mill = random_mill(edit rng)
  if hardships.is_routed { mill = with_random_routes(edit rng, mill) }
  nutrients = random_nutrients(edit rng)
  for number in 0..6 {
    zinc = if hardships.is_short_of_zinc { some(just_too_little(edit rng, mill)) } else { none }
    formulas.push(random_formula(edit rng, "f{number}", nutrients, skew, zinc))
    if hardships.is_least_cost { sit_on_limits(edit formulas[number], nutrients) }
  }

  Case { formulas, nutrients, mill }
}

fn pick(edit rng: random.Rng, choices: [Int]) -> Int { choices[rng.below(choices.size)] }

fn random_mill(edit rng: random.Rng) -> Mill {
  var scales = List<Scale>()
  for unit in [500_000, 20_000, 1_000] {
    if not scales.is_empty() and rng.below(4) == 0 { continue }
    increment = unit * pick(edit rng, [1, 2, 3, 5])
    capacity = increment * (200 + rng.below(2000)) + rng.below(999)
    minimum = increment * pick(edit rng, [1, 10, 20, 50]) - rng.below(2)
    scales.push(Scale { name: "s{unit}", capacity, increment, minimum })
  }

  Mill {
    scales,
    carriers: Set.of(bulk[1..3]),
    premix_weight: pick(edit rng, [30, 150, 600]) * 1_000_000,
    tolerance: Percent(pick(edit rng, [1, 5, 5, 20])),
    agreement: Percent(pick(edit rng, [0, 1, 1, 3])),
  }
}

// Most ingredients, and the doses, reach only some of the scales. Additives keep the finest.
fn with_random_routes(edit rng: random.Rng, mill: Mill) -> Mill {
  var routes = Map<Text, List<Scale>>()
  for name in bulk + additives + ["corn", any_premix] {
    route = mill.scales.filter(scale => {
      rng.below(2) == 0 or (additives.has(name) and scale == mill.scales.last())
    })

    if not route.is_empty() { routes[name] = route }
  }

  Mill { ..mill, routes }
}

fn random_nutrients(edit rng: random.Rng) -> List<Nutrient> {
  var protein = Nutrient { name: "protein" }, trace_metal = Nutrient { name: "metal" }
  for name in bulk { protein.levels[name] = Level(rng.below(50)) }
  for name in additives { trace_metal.levels[name] = Level(rng.below(2) * 500_000) }
  [protein, trace_metal]
}

// The additives mostly keep to one set of proportions, so that premixes can be shared.
fn random_formula(
  edit rng: random.Rng,
  name: Str,
  nutrients: [Nutrient],
  skew: Skew,
  zinc_milligrams: F64?,
) -> Formula {
  var shares = Map<Text, Share>()
  for ingredient in bulk {
    if rng.below(5) > 0 {
      shares[ingredient] = PercentPoints.units((50 + rng.below(2000)) * 10_000_000)
    }
  }

  rate = 1 + rng.below(5)
  for at, ingredient in additives {
    per_mille = pick(edit rng, [0, 1000, 1000, 1000, 1000, 1000 + skew, 1500])
    if per_mille > 0 {
      shares[ingredient] = PercentPoints.units(rate * 3.pow(at) * per_mille * 200)
    }
  }

  batch_weight = pick(edit rng, [300, 1000, 1500]) * 1_000_000
  if zinc_milligrams is some(amount) {
    share = PercentPoints.from_float(amount / F64(batch_weight) * 100.0, :ceiling)
      else panic("it's small")

    // A coarse scale's minimum may be more than the batch has room for.
    shares["zinc"] = min(share, 99 - shares.values().sum())
  }

  shares["corn"] = 100 - shares.values().sum()
  var formula = Formula { name, batch_weight, shares }
  nutrient = nutrients[rng.below(nutrients.size)]
  level = level_of(formula, nutrient)
  margin = F64(pick(edit rng, [1, 5, 50])) / 1000.0
  formula.limits[nutrient.name] = Limit {
    min: Level.from_float(level * (1.0 - margin), :floor),
    max: Level.from_float(level * (1.0 + margin), :ceiling),
  }

  formula
}

// Up to 8% under the least that the scales can weigh, or that a premix can supply.
fn just_too_little(edit rng: random.Rng, mill: Mill) -> F64 {
  smallest = F64(mill.smallest_step("zinc"))
  least = if rng.below(2) == 0 {
    smallest
  } else {
    smallest * min(F64(mill.smallest_step(any_premix)) / F64(mill.premix_weight), 1.0)
  }

  least * F64(920 + rng.below(80)) / 1000.0
}

// Makes each minimum the formula's own level, to six places, as a least-cost formula's is.
fn sit_on_limits(edit formula: Formula, nutrients: [Nutrient]) {
  for nutrient in nutrients {
    level = level_of(formula, nutrient)
    formula.limits[nutrient.name] = Limit {
      min: Level.from_float(level, :half_even),
      max: Level.from_float(level * 1.02, :ceiling),
    }
  }
}

pub fn level_of(formula: Formula, nutrient: Nutrient) -> F64 {
  formula.shares.keys()
    .sum(key => F64(formula.shares[key]) / 100.0 * F64(nutrient.levels.get(key) else 0))
}

// The same formula under another name, with its rows in another order.
pub fn twin_of(formula: Formula, name: Str, edit rng: random.Rng) -> Formula {
  var shares = formula.shares.keys(), limits = formula.limits.keys()
  rng.shuffle(edit shares)
  rng.shuffle(edit limits)
  Formula {
    name,
    batch_weight: formula.batch_weight,
    shares: Map.of(shares, key => (key, formula.shares[key])),
    limits: Map.of(limits, key => (key, formula.limits[key])),
  }
}
