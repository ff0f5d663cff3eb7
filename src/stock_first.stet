// Tries a formula on the stock alone, before it gets any new premix.
import ./batch { Batch, Draft }
import ./conversion { Refusal, start }
import ./formula { Formula, Nutrient }
import ./mill { Mill }
import ./nutrition { Approved, approve, starts_near_limits }
import ./round { Round }
import ./sharing { offers }
import ./steering { round_off }

// The try gives up after this many choices of premixes, counting those that are incomplete.
const max_choices = 50

// The try is rounded to fit if need be, so it's only made in the first round, and in the first that
// raises in batches. It makes no premix, so any other round would repeat one of those.
table round_on_stock(round: Round) -> Round? {
  :plain  => :fitted
  :raised => :raised_and_fitted
  else    => none
}

spec fn is_try_on_stock(batch: Batch, formula: Formula, mill: Mill, round: Round) -> Bool {
  formula.totals(100)
    and identical(batch.formula, formula)
    and identical(batch.mill, mill)
    and batch.is_on_stock()
    and if not round.raises_in_premixes { batch.round == :fitted }
}

// Of its refusals, only a broken limit is worth reporting.
pub fn convert_on_stock(
  formula: Formula,
  nutrients: [Nutrient],
  mill: Mill,
  round: Round,
) -> Approved {
  claim if succeeds {
    result.is_for(formula, nutrients, mill) and is_try_on_stock(result.batch, formula, mill, round)
  }

  claim if fails :outside_limits(batch) {
    Refusal.outside_limits(batch).is_true_of(Draft(formula, mill, round), nutrients)
  }

  batch = batch_on_stock(formula, nutrients, mill, round) else fail Refusal.cannot_fill
  approve(batch, nutrients) else fail Refusal.outside_limits(batch)
}

// The batch may be outside its limits. A formula that needs no premix has none here.
fn batch_on_stock(formula: Formula, nutrients: [Nutrient], mill: Mill, round: Round) -> Batch? {
  claim if result is some(batch) { is_try_on_stock(batch, formula, mill, round) }

  if mill.stock.premixes.is_empty() { return none }
  whole = start(formula, mill, try round_on_stock(round)) catch _ { return none }
  if whole.tiny().is_empty() { return none }

  // The preferred premixes may leave an additive out or break a limit, where the next would do.
  spec undosed = whole
  var open: List<Draft> = [whole], seen = Set<List<Text>>(), first: Batch? = none
  while seen.size < max_choices and open.pop() is some(draft) {
    invariant every one in open { is_dosed_from(one, undosed) }

    if not seen.add(draft.premix_names().sorted()) { continue }
    if not draft.tiny().is_empty() {
      for dose in reverse offers(draft, mill.stock.premixes) {
        var dosed = copy draft
        dosed.add(dose)
        open.push(dosed)
      }
    } else if round_off(draft, nutrients) is some(batch) {
      if approve(batch, nutrients) is not none { return batch }

      // To go on would be to steer a mistake in, by the choice of premix.
      if not starts_near_limits(formula, nutrients) { return batch }
      first = first else batch
    }
  }

  first
}

spec fn is_dosed_from(draft: Draft, whole: Draft) -> Bool {
  identical(draft.formula, whole.formula)
    and identical(draft.mill, whole.mill)
    and draft.round == whole.round
    and draft.is_on_stock()
}
