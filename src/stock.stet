// The premixes that the mill has already made.
import ./scales { Scale }
import ./units { Weight }

// A step of an earlier run, which today's scales may no longer weigh.
pub data Weighing { ingredient: Text, scale: Scale, weight: Weight }

// A premix as stock.csv gives it.
pub data Listing { name: Text, batch_weight: Weight, steps: List<Weighing> }
