// Tries a formula on the stock alone, before it gets any new premix.
import ./batch { Batch, Draft, Leeway }
import ./conversion { start }
import ./formula { Formula, Nutrient }
import ./mill { Mill }
import ./nutrition { Approved, approve }
import ./sharing { offers }
import ./steering { round_off }

// The try is rounded to fit if need be, so it's only made in the first round, and in the first that
// raises in batches. It makes no premix, so any other round would repeat one of those.
table leeway_on_stock(round: Leeway) -> Leeway? {
  :plain  => :fitted
  :raised => :raised_and_fitted
  else    => none
}

pub fn convert_on_stock(
  formula: Formula,
  nutrients: [Nutrient],
  mill: Mill,
  round: Leeway,
) -> Approved? {
  approve(try batch_on_stock(formula, nutrients, mill, round), nutrients)
}

// The batch may be outside its limits. A formula that needs no premix has none here.
pub fn batch_on_stock(
  formula: Formula,
  nutrients: [Nutrient],
  mill: Mill,
  round: Leeway,
) -> Batch? {
  if mill.stock.premixes.is_empty() { return none }
  var draft = start(formula, mill, try leeway_on_stock(round)) catch _ { return none }
  if draft.tiny().is_empty() { return none }
  while not draft.tiny().is_empty() { draft.add(try offers(draft, mill.stock.premixes).first()) }
  round_off(draft, nutrients)
}
