# weighings

Converts percentage feed formulas into weighing steps for a mill's controller. Ingredients that are
too small to weigh go into premixes, which formulas share where their proportions agree.

    stet build -o tmp/weighings
    tmp/weighings example tmp/recipes

```
Released 2 of 3 formulas, with 2 premixes.
PM-29028A10536A is for beef grower, horse.
PM-8DB237B14C46 is for beef grower.
Withheld layer: rounding takes protein % from 17.070738 to 17.03975, below its minimum of 17.05 (soybean meal goes from 120.4 kg to 120 kg).
```

The cattle and the horses share their vitamins. The monensin, which poisons horses, is premixed apart.

| Option | Default | Meaning |
|-|-|-|
| `--premix-batch KG` | 100 | The weight of a batch of premix. |
| `--tolerance PERCENT` | 5 | How far rounding may move an ingredient. One that no scale weighs this closely is premixed. |
| `--agreement PERCENT` | 1 | How far another formula's premix may move each ingredient that it supplies. |

It exits with 0 if every formula is released, 1 if some are withheld (the rest are still written),
2 for bad input (nothing is written), and 3 if the output can't be saved.

## Input
A folder of four comma-separated UTF-8 files, as in [example/](example). Every column has to be there.

| File | Columns | |
|-|-|-|
| scales.csv | scale, capacity_kg, increment_kg, minimum_kg | A blank minimum is one increment. |
| ingredients.csv | ingredient, carrier, then one for each nutrient | `yes` marks a bulk ingredient that may dilute a premix. A nutrient is a concentration in any unit, and blank is 0. |
| formulas.csv | formula, batch_kg, ingredient, percent | Only a formula's first row needs batch_kg. Its percentages have to total exactly 100. |
| limits.csv | formula, nutrient, min, max | Either bound may be blank, and the file may have no rows. |

## Output
The output folder is replaced whole, so it may hold nothing but an earlier run's files.

| File | Holds |
|-|-|
| batches.csv | A row for each weighing step of each released formula. A premix appears by its name. |
| premixes.csv | The same for each premix. Its name comes from its contents, so a changed blend gets a new name. |
| drift.csv | Each nutrient's original and weighed level, the difference, and its limits. |
| withheld.csv | Each formula that has no batch, and why. |

## What's proved, and what's tested
Proved for every input, of the recipes as the program holds them:
- Every batch of feed or premix totals its target weight exactly.
- Every step is a whole number of its scale's increments, from that scale's minimum to its capacity.
- No batch holds an ingredient that its formula lacks, either directly or in a premix.
- Every formula is either released or withheld, and a released one is within its nutrient limits.
  The limits are checked on every batch at run time. What's proved is that the check is exact, and
  that no batch is released without it.

Only tested:
- Reading the input, and writing those recipes as CSV, with the right names for premixes and scales.
- That every ingredient arrives, to within the tolerance.
- That recipes and shared premixes get found, and that sharing never causes a formula to be withheld.
  The search isn't exhaustive, so it may miss a rounding, or make more premixes than it has to.
- The drift figures and the explanations.
- That a crash or a second run never leaves a mix of two runs' files.
