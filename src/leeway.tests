import ./fixtures { corn_with, listing, routed, small_mill }
import ./round { Round }

test "a plain round has more leeway with routes, and more again once it takes a stocked premix" {
  round = each(Round.all)
  (mill, at_first) =
    each((small_mill(), Leeway.plain_only), (routed([("corn", "major")]), Leeway.routed))
  stocked =
    mill.with_stock([listing("PM-00000000000A", [("bran", "major", 99), ("zinc", "micro", 1)])])
  var draft = Draft(corn_with("feed", [("bran", 5), ("zinc", 0.002)]), stocked, round)
  expect leeway_of(draft) == if round.is_for_fitting { :full } else { at_first }

  draft.add(draft.dose_of(stocked.stock.premixes[0], 1) else panic("it agrees"))
  expect leeway_of(draft) == if round.is_for_fitting { :full } else { :beside_stock }
}

test "a raising round searches only if it raised something" {
  expect should_fit_batch(
    Draft(corn_with("feed", [("zinc", 0.0048)]), small_mill(), :raised_and_fitted)
  )
  expect not should_fit_batch(
    Draft(corn_with("feed", [("zinc", 0.005)]), small_mill(), :raised_and_fitted)
  )
}
