// The premixes that the controller is told how to make.
import ./batch { Batch }
import ./outcome { Outcome }
import ./premix { Premix }
import ./stock { Stock }

pub data PremixUse { premix: Premix, formulas: List<Text> = [] }

// A controller that looks up this batch's names in the list finds each premix, as the blend that
// was checked, and never takes an ingredient or the formula for one.
spec fn names_resolve(batch: Batch, listed: [PremixUse]) -> Bool {
  finds_premixes = every dose in batch.doses {
    any used in listed {
      used.premix.name == dose.premix.name and used.premix.matches(dose.premix)
    }
  }

  finds_nothing_else = every used in listed {
    used.premix.name != batch.formula.name
      and every line in batch.direct.lines { line.ingredient != used.premix.name }
  }

  finds_premixes and if batch.formula.avoids_premix_names() { finds_nothing_else }
}

spec fn is_called_for(premix: Premix, outcomes: [Outcome]) -> Bool {
  any outcome in outcomes {
    outcome is :released(approved) and any dose in approved.batch.doses { dose.premix == premix }
  }
}

spec fn has_premix(by_name: Map<Text, PremixUse>, premix: Premix) -> Bool {
  by_name.get(premix.name) is some(used) and used.premix.matches(premix)
}

// Lists the premixes that the released batches call for.
pub fn premixes_used(outcomes: [Outcome]) -> List<PremixUse> {
  claim result.all_distinct(used => used.premix.name)
  claim every outcome in outcomes {
    if outcome is :released(approved) { names_resolve(approved.batch, result) }
  }

  claim every used in result { is_called_for(used.premix, outcomes) }

  var by_name = Map<Text, PremixUse>()
  for at, outcome in outcomes {
    invariant every name, used in by_name {
      used.premix.name == name and is_called_for(used.premix, outcomes)
    }

    invariant every done in outcomes[..at] {
      if done is :released(earlier) {
        every dose in earlier.batch.doses { has_premix(by_name, dose.premix) }
      }
    }

    :released(approved) = outcome else continue
    add_uses(edit by_name, approved.batch)
  }

  by_name.values()
}

// The premixes that the batches call for, apart from those in stock. They're sorted so that the
// order of the file never breaks a tie.
pub fn new_premixes(outcomes: [Outcome]) -> List<Premix> {
  claim every premix in result { not premix.is_stocked and is_called_for(premix, outcomes) }
  claim if every outcome in outcomes { outcome is :withheld(_, _) } { result.is_empty() }

  var by_name = Map<Text, Premix>()
  for outcome in outcomes {
    invariant every _, premix in by_name {
      not premix.is_stocked and is_called_for(premix, outcomes)
    }

    :released(approved) = outcome else continue
    for dose in approved.batch.doses {
      if not dose.premix.is_stocked and not by_name.has(dose.premix.name) {
        by_name[dose.premix.name] = dose.premix
      }
    }
  }

  by_name.values().sorted_by(premix => premix.name[..])
}

fn add_uses(edit by_name: Map<Text, PremixUse>, batch: Batch) {
  claim every dose in batch.doses { has_premix(by_name, dose.premix) }
  claim every name, was in old by_name {
    by_name.get(name) is some(used) and used.premix == was.premix
  }

  claim every name, used in by_name {
    (old by_name).has(name)
      or (used.premix.name == name and any dose in batch.doses { dose.premix == used.premix })
  }

  for at, dose in batch.doses {
    invariant every done in batch.doses[..at] { has_premix(by_name, done.premix) }

    edit used = by_name.get_or_insert(dose.premix.name, PremixUse { premix: dose.premix })
    if not used.premix.is_same_blend(dose.premix) { panic("two blends have the same hash") }
    used.formulas.push(batch.formula.name)
  }
}

// No batch calls for bags by name and expects another blend than stock.csv says they hold.
pub spec fn agree_with_stock(outcomes: [Outcome], stock: Stock) -> Bool {
  every outcome in outcomes {
    if outcome is :released(approved) {
      every dose in approved.batch.doses { stock.agrees_with(dose.premix) }
    }
  }
}

pub fn check_stocked_names(outcomes: [Outcome], stock: Stock) {
  claim succeeds == agree_with_stock(outcomes, stock)

  for outcome in outcomes {
    :released(approved) = outcome else continue
    for dose in approved.batch.doses { stock.check_name(dose.premix) }
  }
}
