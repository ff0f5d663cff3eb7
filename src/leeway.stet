// Decides what a try may round to fit. No other module has a say in that.
import ./batch { Draft }
import ./premix { Filling }

// Whether a try may fit its batch, how it fills a premix that it makes for others too, and the ways
// in which it fills one of its own before it splits the additives.
pub table Leeway | fits_batch: Bool | shared_premix: Filling | own_premix: [Filling] {
  plain_only     | false            | :plain                 | [:plain]
  routed         | false            | :plain                 | [:plain, :fitted]
  beside_stock   | true             | :plain                 | [:plain, :fitted]
  full           | true             | :fitted                | [:fitted]
}

// It widens once the draft takes a stocked premix, so ask again after each dose.
pub fn leeway_of(draft: Draft) -> Leeway {
  if draft.round.is_for_fitting { return :full }

  // A draft with stock can't wait for a round of fitting, since its next try is without the stock.
  // That try also gives the formula any batch that fitting costs it here.
  if draft.has_stocked_premix() { return :beside_stock }

  // A carrier's coarse route is no reason to split the additives. With no routes they have to be
  // split, since another premix could cost a formula the batch that the plain rounding gives it.
  if draft.mill.routes.is_empty() { :plain_only } else { :routed }
}

pub fn should_fit_batch(draft: Draft) -> Bool {
  if not leeway_of(draft).fits_batch { return false }

  // Fitting is no way round a premix or a raise, for an amount that no scale weighs.
  if not draft.tiny().is_empty() { return false }

  // If a raising round raised nothing, it would only repeat a search that has failed.
  not draft.round.raises_in_premixes or draft.has_raised_amount()
}
