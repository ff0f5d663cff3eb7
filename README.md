# weighings

Converts percentage feed formulas into weighing steps for a mill's controller. Ingredients that are
too small to weigh go into premixes, which formulas share where their proportions agree.

    stet build -o tmp/weighings
    tmp/weighings example tmp/recipes

```
Released 3 of 3 formulas, with 3 premixes.
PM-29028A10536A is for beef grower, horse.
PM-8DB237B14C46 is for beef grower.
PM-84A881A33547 is for layer.
```

The cattle and the horses share their vitamins. The monensin, which poisons horses, is premixed apart.
The layer's plain rounding would be short of protein, so its batch is [rounded to fit](#rounding-to-fit).

Formulas with the same batch weight, percentages and limits get the same steps and premixes, or are
withheld for the same reason, whatever the order of their rows.

Before a formula is withheld, amounts that are just too small are raised to a scale's smallest step, in
its premixes or its batch, if that's within the tolerance. With a minimum of 50 g and no carrier,
48 g becomes 50 g, but 47.6 g doesn't.

| Option | Default | Meaning |
|-|-|-|
| `--premix-batch KG` | 100 | The weight of a batch of premix. |
| `--tolerance PERCENT` | 5 | How far rounding may move an ingredient. One is premixed if, on every scale of its route, its nearest increment is further off, or below the minimum. |
| `--agreement PERCENT` | 1 | How far another formula's premix may move each of its additives. The carrier is held to the tolerance. |

It exits with 0 if every formula is released, 1 if some are withheld (the rest are still written),
2 for bad input (nothing is written), and 3 if the output can't be saved. If only the summary can't
be printed, the files are saved, but the code may be 101, or 141 for a closed pipe.

## Input
A folder of comma-separated UTF-8 files, as in [example/](example). Only routes.csv and stock.csv
may be left out, and every column has to be there. The files' names may be in any case, but two that differ
only in case are bad input. Any other .csv file there gets a warning on standard error that it wasn't read,
which changes neither the summary nor the exit code.

| File | Columns | |
|-|-|-|
| scales.csv | scale, capacity_kg, increment_kg, minimum_kg | A blank minimum is one increment. |
| ingredients.csv | ingredient, carrier, then one for each nutrient | `yes` marks a bulk ingredient that may dilute a premix. A nutrient is a concentration in any unit, and blank is 0. |
| formulas.csv | formula, batch_kg, ingredient, percent | Only a formula's first row needs batch_kg. Its percentages have to total exactly 100. |
| limits.csv | formula, nutrient, min, max | Either bound may be blank, but not both. The file may have no rows. |
| routes.csv | ingredient, scale | A row for each scale that an ingredient reaches. One with no row reaches every scale. `(premix)` routes every premix's dose, so with this file no ingredient may have that name. |
| stock.csv | premix, batch_kg, step, ingredient, scale, kg | A copy of an earlier run's premixes.csv, less the premixes that are used up. It may have no rows. |

Empty rows and empty columns are accepted, but anything under a blank heading is bad input. An extra
column with a heading, such as `note`, is a nutrient in ingredients.csv, and is ignored in the others.

A cell that holds a line break is bad input in any file, even as a note. CSV reads all that's between two
`"` as one cell, so ditto marks would otherwise swallow a row.

**A figure that's typed under such a heading in limits.csv isn't enforced.** In
`formula,nutrient,min,max,note`, the row `horse,selenium,0.1,,0.5` sets no maximum.

## Premixes in stock
Copy premixes.csv into the input folder as stock.csv, and the next run uses those premixes before it makes any.

```
Released 2 of 2 formulas, with 1 premix.
PM-408EE1490474 (in stock) is for pig, sow.
PM-DF7492C35CBA is in stock, but no formula uses it.
```

A stocked premix is offered like another formula's, within `--agreement`. The one with the most additives
is preferred, then the most accurate dose, then the first name. Each formula is tried on stock alone, rounded to
fit if need be. Failing that, it may have both kinds, and that batch is rounded to fit too before the stock is
given up. Raising still comes last. A new blend that equals a stocked one counts as that one. No formula is
withheld that would be released without stock.csv.

Batches call a stocked premix by its name in stock.csv, and premixes.csv lists it if it's used. Its carrier is
its heaviest ingredient that's marked as one. It's left unused if none is marked, if its batch_kg isn't
`--premix-batch`, or if today's scales and routes can't weigh it.

A premix's name is made from its weights and the spelling of its ingredients. A name that doesn't fit the blend
that's listed under it is bad input, even if no formula could use it. It may fit the ingredients as stock.csv
spells them, or as ingredients.csv does, so you can change their case in one of the two. premixes.csv then lists
that premix in the spelling that fits. **Renaming an ingredient in both files is refused,** even if only its
case changes, since that can't be told from a wrong blend.

The try on stock alone gives up after 50 choices of premixes. Unless every formula is released with no raise
and no new premix, the formulas are also converted without the stock, so a run takes two or three times as long.
A formula that can't be fitted takes longer still, since the search is run for each choice and each round.

## Rounding to fit
The plain rounding puts each ingredient on its nearest increment, and one takes up the remainder. If that
misses the total or breaks a limit, every ingredient and dose may move within the tolerance, change scales
or be topped up, on its route. A dose of another formula's premix also keeps within the agreement. Of the
roundings found, the one with the least sum of squared relative errors is taken, even if it has more top-ups.
A premix is filled the same way. Raising comes after all that.

A formula that starts outside a limit by up to 0.1% of the bound's size is steered in too. One that's further
outside any limit is never steered, so you'll see it unless its batch happens to be inside.

**How far the search goes.** It's a branch and bound over the weights of all the ingredients and doses. It
stops when nothing better is possible, after 2,000 branches, or 500 after its first rounding.
- Of 3,000 drawn formulas like those in [test/least_cost/](test/least_cost), with about 11 ingredients and 7
  limits to sit on, it released all. It did the same with nine traces premixed in each. Sixty take under half a second.
- It often gives up on 20 or more ingredients that sit on 15 or more limits at once, or where a minimum
  equals its maximum. Giving up takes 0.1 s for 11 ingredients, about 1 s for 100, and minutes for 400.
- It moves a premix's dose, but doesn't change its blend or dilution to suit a batch's total or limits. Only
  round doses are tried, so a weak premix may be missed if both its carrier and its dose have coarse scales.

## Output
The output folder is replaced whole, so it may hold nothing but an earlier run's files. It can't be
`.` or a link. Permissions that were set by hand on it or its files may be lost, so use the umask.

| File | Holds |
|-|-|
| batches.csv | A row for each weighing step of each released formula. A premix appears by its name. |
| premixes.csv | The same for each premix. Its name comes from its contents, so a changed blend gets a new name. |
| drift.csv | Each nutrient's original and weighed level, the difference, and its limits. |
| withheld.csv | Each formula that has no batch, and why. |

## What's proved, and what's tested
The proofs start from the options and the files as they were read, and stop at the recipes as the
program holds them, before they're laid out as CSV. They don't rule out a panic. It's only tested
that every premix in stock.csv is handed on, as it was read, to the search and the checks below.

A *try* is one attempt at a formula's batch. Tries come in *rounds*. The first rounds to fit only
a batch with a stocked premix, the second rounds any to fit, and the later ones may raise an amount.

Proved for every input:
- Every batch of feed totals its formula's weight exactly, and every premix totals `--premix-batch`.
- Every step is on one of the mill's scales, and is a whole number of that scale's increments, from
  its minimum to its capacity.
- Every step, in a batch or a premix, is on the route of its ingredient or dose.
- No batch holds an ingredient that its formula lacks, either directly or in a premix. No batch or
  premix has two lines for one of ingredients.csv's ingredients.
- Every premix that a batch calls for is listed once, and no other is. No formula, and no ingredient
  in a formula, has a premix's name.
- Every limit that's read has a minimum or a maximum.
- Every formula is either released or withheld, and a released one totals 100%.
- A formula that would be released from a file of its own is released beside any others.
- A formula that the first or second round releases keeps that very batch. The one exception needs stock: a batch
  with a new premix may be traded for one that has only stocked premixes, and isn't from a round that raises.
- No formula is withheld until it has been tried by itself in every round. The exception is one that starts
  more than 0.1% outside a limit: once it has a batch, it skips the rounds of fitting.
- If the try on stock alone releases a formula without raising, it keeps that very batch, which has no new
  premix. That try may miss a batch that the stock could make, and the formula may then get a new premix.
- A formula that would be released with no stock is released with any stock.csv that isn't bad input.
- Once a batch's premixes are chosen, its plain rounding is taken if that's inside the limits.
- If a formula starts more than 0.1% outside a limit, its rounding takes no notice of its limits. It's still tried
  with other premixes, the stock and raising, and is released if one of those batches happens to be inside.
- A withheld formula gets one of these reasons, and it's true of that formula. What a scale weighs, and
  whether a rounding is found, are judged without raising or fitting:
  - Its percentages don't total 100.
  - Its batch, or a premix batch that it needs, falls between the scales' increments.
  - A batch of that very formula breaks one of its limits.
  - It has an ingredient that no scale on its route weighs, and none that's marked as a carrier.
  - It has an ingredient that no scale on its route weighs, and only carriers of which that's so too.
  - The search for a rounding found none, or it needs a premix. How hard those are searched for is
    only tested.
- If any try at a formula by itself gets as far as a batch, only a limit can be its reason for being withheld.

Checked on every batch at run time, however it was rounded. What's proved is that each check is exact, and
that no batch gets out without it:
- Every ingredient of the formula arrives, to within `--tolerance`, counting what premixes bring.
- Every limit that the formula states is met.
- Premixes with the same name are the same blend. If two hashes ever collided, the run would panic.
- A premix that's called for by a name in stock.csv has the weights that were read for that name.

Only tested ([REVIEWS.md](REVIEWS.md) has cases in which the choice of stock goes wrong):
- Reading the numbers and the rows of the input, routes.csv and stock.csv included, and writing the recipes as CSV.
- That the input files are found in any case, and that other .csv files get a warning.
- That anything under a blank heading is refused, and so is a line break in a cell.
- That a name in stock.csv is refused just if it doesn't fit its blend, and that premixes.csv works as stock.csv.
- Which amounts no scale weighs, which are raised, and that the first two rounds raise none.
- That without routes.csv or stock the plain rounds fit nothing, and so release all that they did before there was fitting.
- That fitting finds a rounding, that it steers in a formula that's within 0.1%, and that it finds the
  least error. On small problems, that's compared with trying every weight.
- That the same input gives the same output, and which batch a withheld formula's reason describes.
- That formulas that differ only in name, or in the order of their rows, get the same answer.
- That a premix is diluted with a marked carrier, and that no batch lists a premix twice.
- That a premix that was made for another formula keeps within `--agreement`, even if its dose is moved.
- That recipes and shared premixes get found. The search isn't exhaustive, so it may miss a
  rounding or a premix, or make more premixes than it has to.
- That no premix is made whose formulas could all take another of the same additives, from the stock or from the
  same round. One may be left spare if a formula falls back on the batch that it has without stock.csv.
- Which stocked premix is preferred, which is its carrier, and that it keeps within `--agreement`. If a
  formula's own new blend equals a stocked one, only the tolerance binds it.
- That a new blend that equals a stocked one takes its name, and that a batch with both kinds is rounded to fit
  before its stock is given up.
- That the stock costs no formula a raise, and that a run with its own premixes in stock gives no formula
  a new one, unless that spares it a raise or being withheld.
- That without stock.csv, the answers are as they were before there was stock.
- The drift figures, the wording of the reasons and their advice, and the exit codes.
- That a crash or a second run never leaves a mix of two runs' files, and that a folder with other
  files or folders in it isn't replaced.
