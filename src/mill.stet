// The equipment and the settings that all formulas are converted for.
import ./scales { Scale, Step, are_on, assign }
import ./stock { Listing, Stock }
import ./units { Percent, Weight }

// Every premix's dose is routed under this name.
pub const any_premix = "(premix)"

// The scales that each ingredient's bin feeds. One that isn't listed reaches every scale.
pub type Routes = Map<Text, List<Scale>>

pub data Mill {
  scales: List<Scale>,
  carriers: Set<Text>,    // the bulk ingredients that may dilute a premix
  premix_weight: Weight,  // the target weight of every batch of premix
  tolerance: Percent,     // how far rounding may move an ingredient
  agreement: Percent,     // how far sharing a premix may move one
  routes: Routes = Map(),
  stock: Frozen<Stock> = Frozen.of(Stock.empty()),  // shared, since every batch keeps its mill
}
  where scales.size > 0,
    every _, route in routes { route.size > 0 and route.all(scale => scales.has(scale)) }

pub fn Mill.with_stock(self, listings: [Listing]) -> Mill {
  Mill { ..self, stock: Frozen.of(Stock(listings, self)) }
}

pub fn Mill.without_stock(self) -> Mill { Mill { ..self, stock: Frozen.of(Stock.empty()) } }

// Each step is on one of the mill's scales, and on the ingredient's route if it has one.
pub spec fn Mill.can_feed(self, ingredient: Str, steps: [Step]) -> Bool {
  are_on(steps, @scales) and if @routes.get(ingredient) is some(route) { are_on(steps, route) }
}

pub fn Mill.route(self, ingredient: Str) -> [Scale] {
  from self

  route = @routes.get(ingredient) else return @scales
  route
}

pub fn Mill.smallest_step(self, ingredient: Str) -> Int {
  @route(ingredient).map(scale => scale.smallest_step()).min() else panic("a route has a scale")
}

// Whether each of these amounts is one that a scale on its route weighs by itself.
pub fn Mill.can_weigh_each(self, ideals: Map<Text, F64>, may_raise: Bool = false) -> Bool {
  ideals.all((name, ideal) => assign(@route(name), ideal, @tolerance, may_raise) is not none)
}
