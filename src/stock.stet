// The premixes that the mill has already made.
import ./blend { Blend, Portion, equal_if_same_portions, have_same_portions }
import ./mill { Mill }
import ./premix { Premix, is_premix_name, name_of }
import ./recipe { Recipe }
import ./scales { Scale, Step }
import ./sheet { InputError, error_at }
import ./top_up { weigh_exactly }
import ./units { Weight }

// A step of an earlier run, which today's scales may no longer weigh.
pub data Weighing { ingredient: Text, scale: Scale, weight: Weight }

// A premix as stock.csv gives it.
pub data Listing {
  name: Text,
  batch_weight: Weight,
  steps: List<Weighing>,
  line: Int,
  // How each ingredient was spelled when the premix was named, if not as ingredients.csv has them.
  spellings: Map<Text, Text> = Map(),
}

// Whether the program would give this blend this name.
pub fn Listing.fits_name(self) -> Bool {
  as_named = Blend(@blend().portions.map(((name, weight)) => (@spelling(name), weight)))
  name_of(as_named) == @name.upper_ascii()
}

fn Listing.blend(self) -> Blend {
  claim have_same_portions(result.portions, listed_portions(self))

  ingredients = Set.of(@steps.map(step => step.ingredient)).keys()
  portions = ingredients.map(name => (name, @weight_of(name)))
  prove every step in @steps { ingredients.has(step.ingredient) }
  prove every name in ingredients {
    any step in @steps { step.ingredient == name }
  }

  prove every at in 0..@steps.size {
    listed_portions(self)[at] == (@steps[at].ingredient, @weight_of(@steps[at].ingredient))
  }

  Blend(portions)
}

fn Listing.spelling(self, ingredient: Str) -> Text { @spellings.get(ingredient) else ingredient }

pub type Stock {
  // By name in capitals, and in that order.
  pub readonly listings: Map<Text, Listing> = Map(),
  // In the same order, less any that has no carrier or that the scales can't weigh.
  pub readonly premixes: List<Premix> = [],
  // The first position in `premixes` of each blend.
  positions: Map<Blend, Int> = Map(),
}
  claim every premix in @premixes { premix.is_stocked }

pub fn Stock.empty() -> Stock { Stock {} }

pub fn Stock.new(listings: [Listing], mill: Mill) -> Stock {
  var stock = Stock {}
  for listing in listings.sorted_by(one => one.name.upper_ascii()) {
    stock.listings[listing.name.upper_ascii()] = listing
    premix = listing.premix(mill) else continue
    _ = stock.positions.get_or_insert(premix.recipe.blend(), stock.premixes.size)
    stock.premixes.push(premix)
  }

  stock
}

// Whether stock.csv lists nothing. Even bags that can't be offered give their name to a new blend,
// so only an empty stock is sure to change no outcome.
pub fn Stock.is_empty(self) -> Bool { @listings.is_empty() }

// Without this, a try with the stock would only repeat one without it.
pub fn Stock.has_premix_to_offer(self) -> Bool { not @premixes.is_empty() }

pub fn Stock.has(self, name: Str) -> Bool { @listings.has(name.upper_ascii()) }

// The name on the bags of this blend, which isn't its hash if an ingredient has been respelled.
pub fn Stock.name_for(self, recipe: Recipe) -> Text? {
  claim if result is some(name) { is_premix_name(name) }

  if not @has_premix_to_offer() { return none }
  @premixes[try @positions.get(recipe.blend())].name
}

// The spelling that fits the premix's name, without which it couldn't be read as stock again.
pub fn Stock.spelling(self, premix: Premix, ingredient: Str) -> Text {
  @listings.get(premix.name.upper_ascii())?.spelling(ingredient) else ingredient
}

// If the stock has bags of this name, they hold this blend.
pub spec fn Stock.agrees_with(self, premix: Premix) -> Bool {
  if @listings.get(premix.name.upper_ascii()) is some(listing) {
    made = premix.recipe.lines.map(line => (line.ingredient, line.steps.sum(step => step.weight)))
    listing.batch_weight == premix.recipe.target
      and have_same_portions(listed_portions(listing), made)
  }
}

spec fn listed_portions(listing: Listing) -> [Portion] {
  listing.steps.map(
    one => (
      one.ingredient,
      listing.steps.sum(step => if step.ingredient == one.ingredient {
        Int(step.weight)
      } else {
        0
      }),
    )
  )
}

// Every listing fits its name, but a name is short enough for a new blend to hash to it too.
pub fn Stock.check_name(self, premix: Premix) {
  claim succeeds == @agrees_with(premix)

  listing = @listings.get(premix.name.upper_ascii()) else return
  (listed, made) = (listing.blend(), premix.recipe.blend())
  proof equal_if_same_portions(listed, made)
  if listing.batch_weight != premix.recipe.target or listed != made { fail listing.misnamed() }
}

pub fn Listing.misnamed(self) -> InputError {
  error_at("stock.csv", @line, "{@name} is the name of another blend")
}

fn Listing.weight_of(self, ingredient: Str) -> Int {
  @steps.sum(step => if step.ingredient == ingredient { Int(step.weight) } else { 0 })
}

fn Listing.premix(self, mill: Mill) -> Premix? {
  var steps = Map<Text, List<Step>>()
  for ingredient, listed in @steps.group_by(step => step.ingredient) {
    steps[ingredient] = try weigh_again(listed, mill.route(ingredient))
  }

  if steps.size == 1 { return none }  // It has nothing to supply but a carrier.
  recipe = try Recipe.of_steps(steps, @batch_weight)
  carrier = try recipe.lines
    .filter(line => mill.carriers.has(line.ingredient))
    .min_by(line => (-line.weight(), line.ingredient[..]))
  Premix.from_stock(@name, carrier.ingredient, recipe)
}

// The bags are as good if the scales or the routes have changed, but making more takes other steps.
fn weigh_again(listed: [Weighing], route: [Scale]) -> List<Step>? {
  unchanged = listed.filter_map(step => step.unchanged(route))
  if unchanged.size == listed.size { return unchanged }
  weigh_exactly(route, try Weight.of(listed.sum(step => Int(step.weight))))
}

fn Weighing.unchanged(self, route: [Scale]) -> Step? {
  if route.has(@scale) and @scale.steps(@weight) is some([step]) { step } else { none }
}
