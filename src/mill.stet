// The equipment and the settings that all formulas are converted for.
import ./scales { Scale }
import ./units { Percent, Weight }

pub data Mill {
  scales: List<Scale>,
  carriers: Set<Text>,    // the bulk ingredients that may dilute a premix
  premix_weight: Weight,  // the target weight of every batch of premix
  tolerance: Percent,     // how far rounding may move an ingredient
  agreement: Percent,     // how far sharing a premix may move one
} where scales.size > 0

pub fn Mill.smallest_step(self) -> Int {
  @scales.map(scale => scale.smallest_step()).min() else panic("a mill has a scale")
}
