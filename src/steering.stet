// Chooses a draft's rounding: the plain one if it will do, and otherwise one that's rounded to fit.
import ./batch { Batch, Draft }
import ./fitting { fit }

// Returns none if no rounding reaches the total.
pub fn round_off(draft: Draft) -> Batch? {
  plain = draft.finish()

  // Rounding to fit is no way round a premix or a raise, for an amount that no scale weighs.
  if not draft.leeway.may_fit or not draft.tiny().is_empty() { return plain }
  plain else fit_batch(draft)
}

fn fit_batch(draft: Draft) -> Batch? {
  formula = draft.formula
  weights = try fit(
    draft.parts(),
    formula.ideals(),
    formula.batch_weight,
    draft.mill.tolerance,
    [],
    tried => draft.finish_at(tried) is not none,
  )
  draft.finish_at(weights)
}
