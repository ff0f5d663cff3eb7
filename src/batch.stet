// A formula's batch: doses of premixes, and the ingredients that are weighed by themselves.
import ./accuracy { is_accurate, supplies }
import ./fitting { Part }
import ./formula { Formula }
import ./mill { Mill, any_premix }
import ./premix { Premix }
import ./projection { Range }
import ./recipe { Recipe, largest_first }
import ./round { Round }
import ./scales { Step, assign }
import ./top_up { weigh_exactly }
import ./units { Percent, Weight, is_within, relative_error }

// The least and the most of a premix that its additives call for, in milligrams, and how far a dose
// may be from each.
pub data Demand { least: F64, most: F64, allowance: Percent }

// The relative error of the additive that a dose of this weight supplies least well.
fn Demand.error(self, weight: Int) -> F64 {
  max(relative_error(F64(weight), @least), relative_error(F64(weight), @most))
}

fn Demand.allows(self, weight: Int) -> Bool { is_within(@error(weight), @allowance) }

fn Demand.range(self) -> Range {
  margin = F64(@allowance) / 100.0
  Range { low: @most * (1.0 - margin), high: @least * (1.0 + margin) }
}

pub data Dose { premix: Premix, steps: List<Step>, demand: Demand }

pub fn Dose.error(self) -> F64 { @demand.error(@weight()) }

pub fn Dose.weight(self) -> Int { @steps.sum(step => step.weight) }

fn Dose.supplied(self, ingredient: Str) -> F64 {
  F64(@weight()) * F64(@premix.recipe.weight_of(ingredient)) / F64(@premix.recipe.target)
}

spec fn Dose.suits(self, mill: Mill) -> Bool {
  mill.can_feed(any_premix, @steps) and @premix.suits(mill)
}

spec fn adds_nothing(recipe: Recipe, formula: Formula) -> Bool {
  every line in recipe.lines { formula.shares.has(line.ingredient) }
}

pub type Batch {
  pub readonly formula: Formula,
  pub readonly mill: Mill,
  pub readonly round: Round,
  pub readonly direct: Recipe,
  pub readonly doses: List<Dose>,
}
  // Its steps total its target weight exactly.
  claim @direct.lines.sum(line => line.steps.sum(step => step.weight))
      + @doses.sum(dose => dose.steps.sum(step => step.weight))
    == @formula.batch_weight
  // It holds no ingredient that its formula lacks.
  claim adds_nothing(@direct, @formula)
  claim every dose in @doses { adds_nothing(dose.premix.recipe, @formula) }
  // It holds every ingredient that its formula has, to within the tolerance.
  claim supplies(@direct, @doses, @formula, @mill)
  // Every step is on a scale of its mill that its ingredient or dose reaches, and every premix is
  // made at the mill's premix weight.
  claim @direct.is_weighed_at(@mill)
  claim every dose in @doses { dose.suits(@mill) }

// The milligrams of an ingredient in the batch, with what its premixes bring.
pub fn Batch.supplied(self, ingredient: Str) -> F64 {
  F64(@direct.weight_of(ingredient)) + @doses.sum(dose => dose.supplied(ingredient))
}

pub spec fn Batch.is_on_stock(self) -> Bool {
  every dose in @doses { dose.premix.is_stocked }
}

pub fn Batch.has_new_premix(self) -> Bool {
  claim result == not @is_on_stock()

  @doses.any(dose => not dose.premix.is_stocked)
}

// The same batch at a mill that differs only in its stock, which may have some of these blends.
pub fn Batch.moved_to(self, mill: Mill) -> Batch {
  proved require identical(@mill, Mill { ..mill, stock: @mill.stock })
  claim identical(result.formula, @formula) and identical(result.mill, mill)

  doses = @doses.map(dose => Dose { ..dose, premix: dose.premix.as_known_at(mill) })
  Batch { ..self, mill, doses }
}

// The same batch for a formula with the same weight and percentages.
pub fn Batch.copy_for(self, formula: Formula) -> Batch {
  require formula.batch_weight == @formula.batch_weight, formula.shares == @formula.shares

  Batch { ..self, formula }
}

// A batch whose premixes are being chosen. `left` has the milligrams that they don't yet supply.
pub type Draft {
  pub readonly formula: Formula,
  pub readonly mill: read Mill,
  pub readonly round: Round,
  doses: List<Dose>,
  pub readonly left: Map<Text, F64>,
}
  claim every ingredient, _ in @left { @formula.shares.has(ingredient) }
  claim every dose in @doses { adds_nothing(dose.premix.recipe, @formula) }
  claim every dose in @doses { dose.suits(@mill) }

pub fn Draft.new(formula: Formula, mill: Mill, round: Round = :plain) -> Draft {
  // The claims about refusals rely on a new draft being the whole formula.
  claim identical(result.left, formula.ideals())

  Draft { formula, mill, round, doses: [], left: formula.ideals() }
}

pub fn Draft.can_weigh(self, ingredient: Str, ideal: F64) -> Bool {
  assign(@mill.route(ingredient), ideal, @mill.tolerance, @round.raises_in_batch) is not none
}

pub spec fn Draft.is_on_stock(self) -> Bool {
  every dose in @doses { dose.premix.is_stocked }
}

// It's a batch of this draft's formula, from the same round, and no new premix unless the draft has
// one.
pub spec fn Draft.leads_to(self, batch: Batch) -> Bool {
  identical(batch.formula, @formula)
    and identical(batch.mill, @mill)
    and batch.round == @round
    and if @is_on_stock() { batch.is_on_stock() }
}

pub spec fn Draft.needs_premix(self, ingredient: Str) -> Bool {
  @left.get(ingredient) is some(amount) and not @can_weigh(ingredient, amount)
}

// The ingredients that still need a premix, smallest first.
pub fn Draft.tiny(self) -> List<Text> {
  claim every name in result { @needs_premix(name) }

  @left.keys()
    .filter(name => not @can_weigh(name, @left[name]))
    .sorted()
    .sorted_by(name => @left[name])
}

// Returns a dose that supplies all that's left of each of the premix's additives, to within the
// allowance. There's none if the formula lacks any part of the premix, or can't spare the carrier.
pub fn Draft.dose_of(self, premix: Premix, allowance: Percent) -> Dose? {
  claim if result is some(dose) {
    identical(dose.premix, premix) and if premix.suits(@mill) { @accepts(dose) }
  }

  // Each additive calls for a dose of its own. They're all equal if the proportions are the same.
  var least = F64.infinity(), most = 0.0
  for line in premix.recipe.lines {
    wanted = try @left.get(line.ingredient)
    if line.ingredient == premix.carrier { continue }
    called_for = wanted * F64(premix.recipe.target) / F64(line.weight())
    least = min(least, called_for)
    most = max(most, called_for)

    // Every formula is offered every premix, and most fail here on their second additive.
    if not is_within((most - least) / (most + least), allowance) { return none }
  }

  demand = Demand { least, most, allowance }
  dose = Dose { premix, steps: try @compromise(demand), demand }
  spare = @left[premix.carrier] - dose.supplied(premix.carrier)
  if spare > 0.0 and @can_weigh(premix.carrier, spare) { dose } else { none }
}

// Weighs one amount that's within the allowance for every additive.
fn Draft.compromise(self, demand: Demand) -> List<Step>? {
  claim if result is some(steps) { @mill.can_feed(any_premix, steps) }

  harmonic_mean = 2.0 * demand.least * demand.most / (demand.least + demand.most)
  ideal = max(harmonic_mean, F64(@mill.smallest_step(any_premix)))
  load = try assign(@mill.route(any_premix), ideal, demand.allowance, @round.raises_in_batch)
  if demand.allows(load.weight) { load.steps() } else { none }
}

pub spec fn Draft.accepts(self, dose: Dose) -> Bool {
  adds_nothing(dose.premix.recipe, @formula) and dose.suits(@mill)
}

// Takes a dose that `dose_of` gave. Its carrier comes off the amount that's weighed by itself.
pub fn Draft.add(edit self, take dose: Dose) {
  proved require @accepts(dose)

  carrier = dose.premix.carrier
  @left[carrier] -= dose.supplied(carrier)
  @left.retain((name, _) => {
    name == carrier or not dose.premix.recipe.lines.any(line => line.ingredient == name)
  })

  @doses.push(dose)
}

// Fills the batch with the plain rounding of what's left. Returns none if that misses the total.
pub fn Draft.finish(self) -> Batch? {
  room = try Weight.of(@formula.batch_weight - @doses.sum(dose => dose.weight()))
  direct = try Recipe.fill(@left, room, @mill, @round.raises_in_batch)
  if not is_accurate(direct, @doses, @formula, @mill) { return none }
  Batch { formula: @formula, mill: @mill, round: @round, direct, doses: @doses }
}

pub fn Draft.premix_names(self) -> List<Text> { @doses.map(dose => dose.premix.name) }

pub fn Draft.has_stocked_premix(self) -> Bool { @doses.any(dose => dose.premix.is_stocked) }

pub fn Draft.has_raised_amount(self) -> Bool {
  not @mill.can_weigh_each(@left) or @doses.any(dose => dose.premix.is_raised)
}

// What rounding to fit may move: the ingredients that are left, and then the doses.
pub fn Draft.parts(self) -> List<Part> {
  var parts = List<Part>()
  for name in largest_first(@left) { parts.push(Part.pure(name, @mill.route(name))) }
  for dose in @doses {
    recipe = dose.premix.recipe
    makeup =
      Map.of(recipe.lines, line => (line.ingredient, F64(line.weight()) / F64(recipe.target)))
    parts.push(Part { route: @mill.route(any_premix), makeup, allowed: dose.demand.range() })
  }

  parts
}

// Fills the batch with a weight for each of its parts. Returns none if they break any rule but a
// limit.
pub fn Draft.finish_at(self, weights: [Int]) -> Batch? {
  claim if result is some(batch) { @leads_to(batch) }

  names = largest_first(@left)
  var doses = List<Dose>()
  for at, dose in @doses {
    weight = try Weight.of(weights[names.size + at])
    if not dose.demand.allows(weight) { return none }
    doses.push(Dose { ..dose, steps: try weigh_exactly(@mill.route(any_premix), weight) })
  }

  room = try Weight.of(@formula.batch_weight - doses.sum(dose => dose.weight()))
  direct = try Recipe.exactly(names, weights[..names.size], room, @mill)
  if not is_accurate(direct, doses, @formula, @mill) { return none }
  Batch { formula: @formula, mill: @mill, round: @round, direct, doses }
}
