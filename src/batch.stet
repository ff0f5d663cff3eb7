// A formula's batch: doses of premixes, and the ingredients that are weighed by themselves.
import ./accuracy { is_accurate, supplies }
import ./formula { Formula }
import ./mill { Mill }
import ./premix { Premix }
import ./recipe { Recipe }
import ./scales { Step, are_on, assign }
import ./units { Percent, Weight, is_within, relative_error }

// `error` is the relative error of the additive that this dose supplies least well.
pub data Dose { premix: Premix, steps: List<Step>, error: F64 }

pub fn Dose.weight(self) -> Int { @steps.sum(step => step.weight) }

fn Dose.supplied(self, ingredient: Str) -> F64 {
  F64(@weight()) * F64(@premix.recipe.weight_of(ingredient)) / F64(@premix.recipe.target)
}

spec fn Dose.suits(self, mill: Mill) -> Bool { are_on(@steps, mill.scales) and @premix.suits(mill) }

spec fn adds_nothing(recipe: Recipe, formula: Formula) -> Bool {
  every line in recipe.lines { formula.shares.has(line.ingredient) }
}

pub type Batch {
  pub readonly formula: Formula,
  pub readonly mill: Mill,
  pub readonly direct: Recipe,
  pub readonly doses: List<Dose>,
}
  // Its steps total its target weight exactly.
  claim @direct.lines.sum(line => line.steps.sum(step => step.weight))
      + @doses.sum(dose => dose.steps.sum(step => step.weight))
    == @formula.batch_weight
  // It holds no ingredient that its formula lacks.
  claim adds_nothing(@direct, @formula)
  claim every dose in @doses { adds_nothing(dose.premix.recipe, @formula) }
  // It holds every ingredient that its formula has, to within the tolerance.
  claim supplies(@direct, @doses, @formula, @mill)
  // Every step is on one of its mill's scales, and every premix is made at the mill's premix
  // weight.
  claim @direct.is_weighed_at(@mill)
  claim every dose in @doses { dose.suits(@mill) }

// The milligrams of an ingredient in the batch, with what its premixes bring.
pub fn Batch.supplied(self, ingredient: Str) -> F64 {
  F64(@direct.weight_of(ingredient)) + @doses.sum(dose => dose.supplied(ingredient))
}

// A batch whose premixes are being chosen. `left` has the milligrams that they don't yet supply.
pub type Draft {
  pub readonly formula: Formula,
  pub readonly mill: read Mill,
  doses: List<Dose>,
  pub readonly left: Map<Text, F64>,
}
  claim every ingredient, _ in @left { @formula.shares.has(ingredient) }
  claim every dose in @doses { adds_nothing(dose.premix.recipe, @formula) }
  claim every dose in @doses { dose.suits(@mill) }

pub fn Draft.new(formula: Formula, mill: Mill) -> Draft {
  // The claims about refusals rely on a new draft being the whole formula.
  claim identical(result.left, formula.ideals())

  Draft { formula, mill, doses: [], left: formula.ideals() }
}

pub spec fn Draft.needs_premix(self, ingredient: Str) -> Bool {
  @left.get(ingredient) is some(amount) and not @mill.can_weigh(amount)
}

// The ingredients that still need a premix, smallest first.
pub fn Draft.tiny(self) -> List<Text> {
  claim every name in result { @needs_premix(name) }

  @left.keys()
    .filter(name => not @mill.can_weigh(@left[name]))
    .sorted()
    .sorted_by(name => @left[name])
}

// Returns a dose that supplies all that's left of each of the premix's additives, to within the
// allowance. There's none if the formula lacks any part of the premix, or can't spare the carrier.
pub fn Draft.dose_of(self, premix: Premix, allowance: Percent) -> Dose? {
  proved require premix.suits(@mill)
  claim if result is some(dose) { @accepts(dose) }

  // Each additive calls for a dose of its own. They're all equal if the proportions are the same.
  var least = F64.infinity(), most = 0.0
  for line in premix.recipe.lines {
    wanted = try @left.get(line.ingredient)
    if line.ingredient == premix.carrier { continue }
    called_for = wanted * F64(premix.recipe.target) / F64(line.weight())
    least = min(least, called_for)
    most = max(most, called_for)

    // Every formula is offered every premix, and most fail here on their second additive.
    if not is_within((most - least) / (most + least), allowance) { return none }
  }

  (steps, error) = try compromise(least, most, allowance, @mill)
  dose = Dose { premix, steps, error }
  spare = @left[premix.carrier] - dose.supplied(premix.carrier)
  if spare > 0.0 and @mill.can_weigh(spare) { dose } else { none }
}

// Weighs one amount that's within the allowance of both of these, and gives its worst error.
fn compromise(least: F64, most: F64, allowance: Percent, mill: Mill) -> (List<Step>, F64)? {
  claim if result is some((steps, _)) { are_on(steps, mill.scales) }

  harmonic_mean = 2.0 * least * most / (least + most)
  load = try assign(mill.scales, max(harmonic_mean, F64(mill.smallest_step())), allowance)
  error = max(relative_error(F64(load.weight), least), relative_error(F64(load.weight), most))
  if is_within(error, allowance) { (load.steps(), error) } else { none }
}

pub spec fn Draft.accepts(self, dose: Dose) -> Bool {
  adds_nothing(dose.premix.recipe, @formula) and dose.suits(@mill)
}

// Takes a dose that `dose_of` gave. Its carrier comes off the amount that's weighed by itself.
pub fn Draft.add(edit self, take dose: Dose) {
  proved require @accepts(dose)

  carrier = dose.premix.carrier
  @left[carrier] -= dose.supplied(carrier)
  @left.retain((name, _) => {
    name == carrier or not dose.premix.recipe.lines.any(line => line.ingredient == name)
  })

  @doses.push(dose)
}

// Rounds what's left to fill the batch. Returns none if the scales can't.
pub fn Draft.finish(self) -> Batch? {
  room = try Weight.of(@formula.batch_weight - @doses.sum(dose => dose.weight()))
  direct = try Recipe.fill(@left, room, @mill)
  if not is_accurate(direct, @doses, @formula, @mill) { return none }
  Batch { formula: @formula, mill: @mill, direct, doses: @doses }
}
