// Tries a formula on the stock alone, before it gets any new premix.
import ./batch { Batch, Draft }
import ./conversion { start }
import ./formula { Formula, Nutrient }
import ./leeway { leeway_of }
import ./mill { Mill }
import ./nutrition { approve, starts_near_limits }
import ./outcome { Outcome }
import ./round { Round }
import ./sharing { offers }
import ./steering { round_off }

// The try gives up after this many choices of premixes, counting those that are incomplete.
const max_choices = 50

// A batch with a stocked premix is rounded to fit in any round, and this try makes no premix. So it
// would only repeat itself, unless its round is the first, or the first that raises in batches.
fn opens_on_stock(round: Round) -> Bool { round is :plain | :raised }

spec fn is_try_on_stock(batch: Batch, formula: Formula, mill: Mill, round: Round) -> Bool {
  formula.totals(100)
    and identical(batch.formula, formula)
    and identical(batch.mill, mill)
    and batch.is_on_stock()
    and batch.round == round
}

// Returns none if the try doesn't apply, or gets no batch. So it withholds only for a limit.
pub fn try_stock_alone(
  formula: Formula,
  nutrients: [Nutrient],
  mill: Mill,
  round: Round,
) -> Outcome? {
  claim if result is some(:released(approved)) {
    approved.is_for(formula, nutrients, mill)
      and is_try_on_stock(approved.batch, formula, mill, round)
  }

  claim if result is some(:withheld(_, refusal)) {
    refusal is :outside_limits(_) and refusal.is_true_of(Draft(formula, mill, round), nutrients)
  }

  batch = try batch_on_stock(formula, nutrients, mill, round)
  match approve(batch, nutrients) {
    some(approved) => :released(approved)
    none => :withheld(formula, :outside_limits(batch))
  }
}

// The batch may be outside its limits. A formula that needs no premix has none here.
fn batch_on_stock(formula: Formula, nutrients: [Nutrient], mill: Mill, round: Round) -> Batch? {
  claim if result is some(batch) { is_try_on_stock(batch, formula, mill, round) }

  if not mill.stock.has_premix_to_offer() or not opens_on_stock(round) { return none }
  whole = start(formula, mill, round) catch _ { return none }
  if whole.tiny().is_empty() { return none }

  // The preferred premixes may leave an additive out or break a limit, where the next would do.
  spec undosed = whole
  var open: List<Draft> = [whole], seen = Set<List<Text>>(), first: Batch? = none
  while seen.size < max_choices and open.pop() is some(draft) {
    invariant every one in open { is_dosed_from(one, undosed) }
    invariant every one in open { identical(one, undosed) or one.has_stocked_premix() }

    if not seen.add(draft.premix_names().sorted()) { continue }

    // A batch on stock alone may be rounded to fit, whatever the round.
    prove if draft.tiny().is_empty() { leeway_of(draft).fits_batch }
    if not draft.tiny().is_empty() {
      for dose in reverse offers(draft, mill.stock.premixes) {
        var dosed = copy draft
        dosed.add(dose)
        open.push(dosed)
      }
    } else if round_off(draft, nutrients) is some(batch) {
      if approve(batch, nutrients) is not none { return batch }

      // To go on would be to steer a mistake in, by the choice of premix.
      if not starts_near_limits(formula, nutrients) { return batch }
      first = first else batch
    }
  }

  first
}

spec fn is_dosed_from(draft: Draft, whole: Draft) -> Bool {
  identical(draft.formula, whole.formula)
    and identical(draft.mill, whole.mill)
    and draft.round == whole.round
    and draft.is_on_stock()
}
