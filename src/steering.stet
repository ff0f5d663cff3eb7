// Chooses a draft's rounding: the plain one if it will do, and otherwise one that's rounded to fit.
import ./batch { Batch, Draft }
import ./fitting { Aim, fit }
import ./formula { Nutrient }
import ./leeway { should_fit_batch }
import ./nutrition { approve, may_be_steered, meets_limit, starts_near_limits }

// Returns a batch that's inside the limits if one is found, and otherwise the first that reaches
// the total, if any does.
pub fn round_off(draft: Draft, nutrients: [Nutrient]) -> Batch? {
  claim if result is some(batch) { draft.leads_to(batch) }

  // The plain rounding comes first, and fitting never loses a batch that it reached.
  claim if draft.finish() is some(plain) {
    result is not none
      and if every nutrient in nutrients { meets_limit(plain, nutrient) } {
        identical(result, some(plain))
      }
  }

  // A formula that starts too far outside a limit gets a batch that takes no notice of its limits.
  claim if result is not none and not may_be_steered(draft.formula, nutrients) {
    identical(result, draft.finish() else fit_batch(draft, []))
  }

  plain = draft.finish()
  if not should_fit_batch(draft) { return plain }
  if plain is some(batch) and approve(batch, nutrients) is not none { return plain }
  may_steer = not draft.formula.limits.is_empty() and starts_near_limits(draft.formula, nutrients)
  steered = if may_steer { fit_batch(draft, nutrients) } else { none }
  steered else plain else fit_batch(draft, [])
}

// Rounds to fit the total, and the formula's limits on these nutrients.
fn fit_batch(draft: Draft, nutrients: [Nutrient]) -> Batch? {
  claim if result is some(batch) { draft.leads_to(batch) }

  formula = draft.formula
  var aims = List<Aim>()
  for nutrient in nutrients {
    if formula.limits.get(nutrient.name) is some(limit) { aims.push(Aim { nutrient, limit }) }
  }

  weights = try fit(
    draft.parts(),
    formula.ideals(),
    formula.batch_weight,
    draft.mill.tolerance,
    aims,
    tried => draft.finish_at(tried) is some(batch) and approve(batch, nutrients) is not none,
  )
  draft.finish_at(weights)
}
