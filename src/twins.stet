// Twins are formulas that differ only in their names, and in the order of their rows.
import ./formula { Formula, Limit, Nutrient, Share }
import ./nutrition { Approved, approve }
import ./units { Weight }

// All that twins have in common, in order of name so that it can be a key.
pub data Terms { batch_weight: Weight, shares: List<(Text, Share)>, limits: List<(Text, Limit)> }

pub fn terms_of(formula: Formula) -> Terms {
  Terms {
    batch_weight: formula.batch_weight,
    shares: formula.shares.keys().sorted().map(name => (name, formula.shares[name])),
    limits: formula.limits.keys().sorted().map(name => (name, formula.limits[name])),
  }
}

// The same steps and premixes, as a twin's batch.
pub fn copy_for(twin: Formula, approved: Approved, nutrients: [Nutrient]) -> Approved {
  claim result.is_for(twin, nutrients, approved.batch.mill)
  claim result.batch.round == approved.batch.round
  claim if approved.batch.formula.totals(100) { twin.totals(100) }

  batch = approved.batch.copy_for(twin)
  proof permutation_of_equal_maps(twin.shares, approved.batch.formula.shares)
  approve(batch, nutrients) else panic("twins have the same limits")
}
