// The premixes that the mill has already made.
import ./mill { Mill }
import ./premix { Premix }
import ./recipe { Recipe }
import ./scales { Scale, Step }
import ./top_up { weigh_exactly }
import ./units { Weight }

// A step of an earlier run, which today's scales may no longer weigh.
pub data Weighing { ingredient: Text, scale: Scale, weight: Weight }

// A premix as stock.csv gives it.
pub data Listing { name: Text, batch_weight: Weight, steps: List<Weighing> }

// Both lists are in order of name. A premix that has no carrier, or that the mill couldn't make
// again, has only its name here.
pub type Stock { pub readonly names: List<Text> = [], pub readonly premixes: List<Premix> = [] }

pub fn Stock.empty() -> Stock { Stock {} }

pub fn Stock.new(listings: [Listing], mill: Mill) -> Stock {
  in_order = listings.sorted_by(listing => listing.name.upper_ascii())
  Stock {
    names: in_order.map(listing => listing.name),
    premixes: in_order.filter_map(listing => listing.premix(mill)),
  }
}

fn Listing.premix(self, mill: Mill) -> Premix? {
  var steps = Map<Text, List<Step>>()
  for ingredient, listed in @steps.group_by(step => step.ingredient) {
    steps[ingredient] = try weigh_again(listed, mill.route(ingredient))
  }

  if steps.size == 1 { return none }  // It has nothing to supply but a carrier.
  recipe = try Recipe.of_steps(steps, @batch_weight)
  carrier = try recipe.lines
    .filter(line => mill.carriers.has(line.ingredient))
    .min_by(line => (-line.weight(), line.ingredient[..]))
  Premix.from_stock(@name, carrier.ingredient, recipe)
}

// The bags are as good if the scales or the routes have changed, but making more takes other steps.
fn weigh_again(listed: [Weighing], route: [Scale]) -> List<Step>? {
  unchanged = listed.filter_map(step => step.unchanged(route))
  if unchanged.size == listed.size { return unchanged }
  weigh_exactly(route, try Weight.of(listed.sum(step => Int(step.weight))))
}

fn Weighing.unchanged(self, route: [Scale]) -> Step? {
  if route.has(@scale) and @scale.steps(@weight) is some([step]) { step } else { none }
}
