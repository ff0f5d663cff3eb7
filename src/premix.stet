// A blend of additives, diluted with a carrier.
import codec
import sha256
import ./blend { Blend, equal_if_same_portions }
import ./mill { Mill }
import ./recipe { Recipe }

pub type Premix {
  pub readonly name: Text,
  pub readonly carrier: Text,
  pub readonly recipe: Recipe,
  pub readonly is_raised: Bool,
  pub readonly is_stocked: Bool,
}
  claim is_premix_name(@name)

// It's made on this mill's scales, in batches of the weight that the mill asked for.
pub spec fn Premix.suits(self, mill: Mill) -> Bool {
  @recipe.target == mill.premix_weight and @recipe.is_weighed_at(mill)
}

pub fn Premix.can_be_made_at(self, mill: Mill) -> Bool {
  claim result == @suits(mill)

  @recipe.target == mill.premix_weight
    and @recipe.lines.all(
      line => line.steps.all(step => mill.route(line.ingredient).has(step.scale))
    )
}

// It keeps the name that's on its bags.
pub fn Premix.from_stock(name: Str, carrier: Str, take recipe: Recipe) -> Premix {
  require is_premix_name(name)

  Premix { name, carrier, recipe, is_raised: false, is_stocked: true }
}

// `fitted` rounds a premix to fit, if the plain rounding misses its total.
pub type Filling = plain | fitted

// Makes a premix of which `dose` milligrams hold the additives' milligrams. Returns none if the
// mill can't weigh a batch of it.
pub fn Premix.blend(
  additives: Map<Text, F64>,
  carrier: Str,
  dose: F64,
  mill: Mill,
  may_raise: Bool = false,
  filling: Filling = :plain,
) -> Premix? {
  require not additives.has(carrier)
  claim if result is some(premix) { premix.suits(mill) }

  var ideals = Map<Text, F64>(), room = F64(mill.premix_weight)
  for additive, amount in additives {
    ideal = amount * F64(mill.premix_weight) / dose
    ideals[additive] = ideal
    room -= ideal
  }

  if room <= 0.0 { return none }
  ideals[carrier] = room
  var filled = Recipe.fill(ideals, mill.premix_weight, mill, may_raise)
  if filled is none and filling == :fitted {
    filled = Recipe.fit(ideals, mill.premix_weight, mill, may_raise)
  }

  recipe = try filled
  is_raised = may_raise and not mill.can_weigh_each(ideals)
  name = name_of(recipe.blend())
  Premix { name, carrier, recipe, is_raised, is_stocked: false }.as_known_at(mill)
}

// A new blend that equals a stocked one counts as that one.
pub fn Premix.as_known_at(take self, mill: Mill) -> Premix {
  claim identical(result.recipe, (old self).recipe)

  name = mill.stock.name_for(@recipe) else @name
  Premix { ..self, name, is_stocked: mill.stock.has(name) }
}

// Bags of premix outlast a run. A serial number could mean another blend next time, so the name is
// a hash of what it holds.
pub fn name_of(blend: Blend) -> Text {
  claim is_premix_name(result)

  lines = blend.portions.map(((ingredient, weight)) => "{ingredient}\t{weight}")
  digest = sha256.sha256(lines.join("\n"))
  "PM-{codec.hex(digest[..6]).upper_ascii()}"
}

// Whether a controller could take this for a premix of any run, even if it ignores case.
pub fn is_premix_name(name: Str) -> Bool {
  name.size == 15
    and name[0] is 'P' | 'p'
    and name[1] is 'M' | 'm'
    and name[2] == '-'
    and every at in 3..15 { name[at].to_digit(16) is not none }
}

// Both have the same weights of the same ingredients, though their steps may differ.
pub spec fn Premix.matches(self, other: Premix) -> Bool {
  ours = @recipe.lines.map(line => (line.ingredient, line.steps.sum(step => step.weight)))
  theirs = other.recipe.lines.map(line => (line.ingredient, line.steps.sum(step => step.weight)))
  (every part in ours { theirs.has(part) }) and every part in theirs { ours.has(part) }
}

pub fn Premix.is_same_blend(self, other: Premix) -> Bool {
  claim result == @matches(other)

  (ours, theirs) = (@recipe.blend(), other.recipe.blend())
  proof equal_if_same_portions(ours, theirs)
  ours == theirs
}
