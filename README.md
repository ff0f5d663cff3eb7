# weighings

A feed mill's nutritionists keep their formulas as percentages, but the mill's controller needs whole
weighing steps on its scales. This command turns each formula into a batch that those scales can weigh,
and writes it as CSV for the controller to import. Ingredients that are too small to weigh are blended
ahead of time, and formulas share those blends where their proportions agree.

A formula that gets a batch is *released*. If no batch is found that's accurate enough and inside the
formula's nutrient limits, the formula is *withheld*, and the command says why.

## The words that it uses
- A **premix** is a blend of *additives*, the ingredients that are too small to weigh into a batch. It's made
  in a batch of its own, and its name, such as PM-84A881A33547, comes from what it holds.
- A **carrier** is a bulk ingredient, such as bran, that dilutes the additives in a premix.
- A **dose** is the weight of a premix that goes into one batch of feed.
- A **route** is the set of scales that an ingredient, or a dose, can reach.
- The **stock** is the premixes that the mill has already made.
- The **tolerance** is how far an ingredient may end up from its formula's amount. The **agreement** is how
  far an additive may, if it comes in a premix that was made for another formula.
- The **plain rounding** puts each ingredient on its scale's nearest increment, and lets one of them take up
  the remainder.
- **Rounding to fit**, or *fitting*, is a search for other weights within the tolerance, for when the plain
  rounding misses the batch's total or breaks a limit. An ingredient may then be *topped up* on a finer scale.
- **Steering** is rounding to fit in order to bring a batch inside its nutrient limits.
- **Raising** is weighing a scale's smallest step in place of an amount that's just too small for it. It's the
  last resort, and it keeps within the tolerance. With a minimum of 50 g and no carrier, 48 g becomes 50 g,
  but 47.6 g doesn't.
- A **try** is one attempt at a formula's batch, and tries come in **rounds**. The first round fits only a batch
  with a stocked premix, the second may fit any batch, and the later ones may raise an amount.

## An example
Build the command, and give it an input folder and an output folder. Run these from the top of the project:

    stet build -o tmp/weighings
    tmp/weighings example tmp/recipes

It prints this summary:

```
Released 3 of 3 formulas, with 3 premixes.
PM-29028A10536A is for beef grower, horse.
PM-8DB237B14C46 is for beef grower.
PM-84A881A33547 is for layer.
```

The cattle and the horses share their vitamins. The monensin, which poisons horses, is premixed apart.
The third formula is for 500 kg of layer feed, and these are its rows in example/formulas.csv:

```
formula,batch_kg,ingredient,percent
layer,500,corn,66.2675
layer,,soybean meal,24.08
layer,,limestone,9.3
layer,,salt,0.35
layer,,selenium 1%,0.0015
layer,,vitamin A 1000,0.001
```

They become these steps in tmp/recipes/batches.csv:

```
formula,batch_kg,step,ingredient,scale,kg
layer,500,1,corn,major,331
layer,500,2,soybean meal,major,119
layer,500,3,soybean meal,minor,1.7
layer,500,4,limestone,minor,44.05
layer,500,5,salt,micro,1.75
layer,500,6,PM-84A881A33547,micro,2.5
```

The plain rounding would leave this feed short of protein, so it's steered, and the soybean meal is topped up
on the minor scale. No scale can weigh 7.5 g of the selenium source or 5 g of the vitamin A, so they come in a
dose of 2.5 kg of a premix. The rest of that dose is the carrier, limestone, which comes off the limestone's
own step. The premix's recipe is in tmp/recipes/premixes.csv:

```
premix,batch_kg,step,ingredient,scale,kg
PM-84A881A33547,100,1,limestone,minor,49.75
PM-84A881A33547,100,2,limestone,minor,49.75
PM-84A881A33547,100,3,selenium 1%,micro,0.3
PM-84A881A33547,100,4,vitamin A 1000,micro,0.2
```

## Options and exit codes
| Option | Default | Meaning |
|-|-|-|
| `--premix-batch KG` | 100 | This is the weight of a batch of premix. |
| `--tolerance PERCENT` | 5 | This is how far rounding may move an ingredient. One is premixed if, on every scale of its route, its nearest increment is further off, or below the minimum. |
| `--agreement PERCENT` | 1 | This is how far another formula's premix may move each of its additives. The carrier is held to the tolerance. |

The command exits with 0 if every formula is released, 1 if some are withheld (the rest are still written),
2 for bad input (nothing is written), and 3 if the output can't be saved. If only the summary can't
be printed, the files are saved, but the code may be 101, or 141 for a closed pipe.

## Input
The input is a folder of comma-separated UTF-8 files, as in [example/](example). Only routes.csv and stock.csv
may be left out, and every column has to be there. The files' names may be in any case, but two that differ
only in case are bad input. Any other .csv file there gets a warning on standard error that it wasn't read,
which changes neither the summary nor the exit code.

| File | Columns | Notes |
|-|-|-|
| scales.csv | scale, capacity_kg, increment_kg, minimum_kg | A blank minimum is one increment. |
| ingredients.csv | ingredient, carrier, then one for each nutrient | `yes` marks an ingredient that may be a carrier. A nutrient is a concentration in any unit, and blank is 0. |
| formulas.csv | formula, batch_kg, ingredient, percent | Only a formula's first row needs batch_kg. If its percentages total anything but 100, even 99.99, it's withheld and not scaled. |
| limits.csv | formula, nutrient, min, max | Either bound may be blank, but not both. The file may have no rows. |
| routes.csv | ingredient, scale | It has a row for each scale that an ingredient reaches. One with no row reaches every scale. `(premix)` routes every premix's dose, so with this file no ingredient may have that name. |
| stock.csv | premix, batch_kg, step, ingredient, scale, kg | This is a copy of an earlier run's premixes.csv, less the premixes that are used up. It may have no rows. |

Empty rows and empty columns are accepted, but anything under a blank heading is bad input. An extra
column with a heading, such as `note`, is a nutrient in ingredients.csv, and is ignored in the others.

A cell that holds a line break is bad input in any file, even as a note. CSV reads all that's between two
`"` as one cell, so ditto marks would otherwise swallow a row.

**A figure that's typed under such a heading in limits.csv isn't enforced.** In
`formula,nutrient,min,max,note`, the row `horse,selenium,0.1,,0.5` sets no maximum.

## Output
The output folder is replaced whole, so it may hold nothing but an earlier run's files. It can't be
`.` or a link. Permissions that were set by hand on it or its files may be lost, so use the umask.

| File | What it holds |
|-|-|
| batches.csv | It has a row for each weighing step of each released formula. A premix appears by its name. |
| premixes.csv | It has the same for each premix. A changed blend gets a new name. |
| drift.csv | It gives each nutrient's original and weighed level, the difference, and its limits. |
| withheld.csv | It names each formula that has no batch, and says why. |

Formulas with the same batch weight, percentages and limits get the same steps and premixes, or are
withheld for the same reason, whatever the order of their rows.

## Rounding to fit
When a batch is rounded to fit, every ingredient and dose may move within the tolerance, change scales
or be topped up, on its route. A dose of another formula's premix also keeps within the agreement. Of the
roundings that are found, the one with the least sum of squared relative errors is taken, even if it has more
top-ups. A premix is filled in the same way. Raising, in a premix or in the batch, comes after all that.

A formula that starts outside a limit by up to 0.1% of the bound's size is steered in too. One that's further
outside any limit is never steered, so it's withheld unless its batch happens to be inside.

The search is a branch and bound over the weights of all the ingredients and doses. It stops when it sees
nothing better to try, after 2,000 branches, or 500 branches after its first rounding. It released all of 3,000
drawn formulas like those in [test/least_cost/](test/least_cost), which have about 11 ingredients and sit on 7
limits. It did the same with nine additives in each. Sixty such formulas take under half a second.

## Premixes in stock
Copy premixes.csv into the input folder as stock.csv, and the next run uses those premixes before it makes any.
Its summary marks each one that's used with "(in stock)", and names each that no formula uses.

A stocked premix is offered like another formula's, within the agreement. The one with the most additives
is preferred, then the most accurate dose, then the first name. Each formula is first tried on stock alone, and
rounded to fit if need be. Failing that, it may have both stocked and new premixes, and that batch is rounded to
fit too before the stock is given up. Raising still comes last. A new blend that equals a stocked one counts as
that one. No formula is withheld that would be released without stock.csv.

Batches call a stocked premix by its name in stock.csv, and premixes.csv lists it if it's used. Its carrier is
its heaviest ingredient that's marked as one. It's left unused if none is marked, if its batch_kg isn't
`--premix-batch`, or if today's scales and routes can't weigh it.

A premix's name is made from its weights and the spelling of its ingredients. A name that doesn't fit the blend
that's listed under it is bad input, even if no formula could use it. It may fit the ingredients as stock.csv
spells them, or as ingredients.csv does, so you can change their case in one of the two. premixes.csv then lists
that premix in the spelling that fits. **Renaming an ingredient in both files is refused,** even if only its
case changes, since that can't be told from a wrong blend.

## What it may get wrong
These are the limits of the search for a rounding:
- It may stop early, and miss a batch that lands exactly on several limits.
- It often gives up on 20 or more ingredients that sit on 15 or more limits at once, or where a minimum
  equals its maximum. Giving up takes 0.1 s for 11 ingredients, about 1 s for 100, and minutes for 400.
- Scales that weigh in pounds, given in kg to six places, get most formulas withheld, and slowly. Leaving
  every weight in pounds works, though the files and the messages still say kg.
- A reason may blame the rounding, when a mistake in another limit stopped the steering.

These are the limits of its premixes:
- A dose has no upper limit, so one batch of feed may take most of a batch of premix. A premix has no
  strongest blend, so it may hardly be diluted, and its small dose may mix poorly.
- Fitting moves a premix's dose, but doesn't change its blend or dilution to suit a batch's total or limits. So
  a formula with one additive at its maximum and another at its minimum is often withheld.
- A new premix is designed only for round doses, so a weak one may be missed if both its carrier and its dose
  have coarse scales.

These are the limits of the stock:
- The try on stock alone may miss a dose that needs a finer scale, and it gives up after 50 choices of premixes.
  The formula may then get a new premix.
- If two stocked premixes are exactly as accurate, the tie may go to the second name.
- With coarse routes, a formula that also needs a new premix may lose its stock.
- Unless every formula is released with no raise and no new premix, the formulas are also converted without
  the stock, so a run takes two or three times as long.
- With stock, a formula that can't be fitted may take a hundred times as long, since the search is run for each
  choice of premixes and each round. One such formula took 17 s, against 0.2 s with no stock.

An input file can't be a link that leaves its folder.

## What's proved, and what's tested
The proofs start from the options and the files as they were read, and stop at the recipes as the
program holds them, before they're laid out as CSV. They don't rule out a panic. It's only tested
that every premix in stock.csv is handed on, as it was read, to the search and the checks below.

### Proved
These are proved for every input:
- Every batch of feed totals its formula's weight exactly, and every premix totals `--premix-batch`.
- Every step is on one of the mill's scales, and is a whole number of that scale's increments, from
  its minimum to its capacity.
- Every step, in a batch or a premix, is on the route of its ingredient or dose.
- No batch holds an ingredient that its formula lacks, either directly or in a premix. No batch or
  premix has two lines for one of ingredients.csv's ingredients.
- Every premix that a batch calls for is listed once, and no other is. No formula, and no ingredient
  in a formula, has a premix's name.
- Every limit that's read has a minimum or a maximum.
- Every formula is either released or withheld, and a released one totals 100%.
- A formula that would be released from a file of its own is released beside any others.
- A formula that the first or second round releases keeps that very batch. The one exception needs stock: a batch
  with a new premix may be traded for one that has only stocked premixes, and isn't from a round that raises.
- No formula is withheld until it has been tried by itself in every round. The exception is one that starts
  more than 0.1% outside a limit: once it has a batch, it skips the rounds of fitting.
- If the try on stock alone releases a formula without raising, it keeps that very batch, which has no new
  premix. That try may miss a batch that the stock could make, and the formula may then get a new premix.
- A formula that would be released with no stock is released with any stock.csv that isn't bad input.
- Once a batch's premixes are chosen, its plain rounding is taken if that's inside the limits.
- If a formula starts more than 0.1% outside a limit, its rounding takes no notice of its limits. It's still tried
  with other premixes, the stock and raising, and is released if one of those batches happens to be inside.
- A withheld formula gets one of these reasons, and it's true of that formula. What a scale weighs, and
  whether a rounding is found, are judged without raising or fitting:
  - Its percentages don't total 100.
  - Its batch, or a premix batch that it needs, falls between the scales' increments.
  - A batch of that very formula breaks one of its limits.
  - It has an ingredient that no scale on its route weighs, and none that's marked as a carrier.
  - It has an ingredient that no scale on its route weighs, and only carriers of which that's so too.
  - The search for a rounding found none, or it needs a premix. How hard those are searched for is
    only tested.
- If any try at a formula by itself gets as far as a batch, only a limit can be its reason for being withheld.

### Checked on every batch
These are checked as the command runs, however a batch was rounded. What's proved is that each check is exact,
and that no batch gets out without it:
- Every ingredient of the formula arrives, to within `--tolerance`, counting what premixes bring.
- Every limit that the formula states is met.
- Premixes with the same name are the same blend. If two hashes ever collided, the run would panic.
- A premix that's called for by a name in stock.csv has the weights that were read for that name.

### Only tested
These are tested, and not proved:
- The numbers and the rows of the input are read correctly, in routes.csv and stock.csv too, and the recipes
  are written correctly as CSV.
- The input files are found in any case, and other .csv files get a warning.
- Anything under a blank heading is refused, and so is a line break in a cell.
- A name in stock.csv is refused just if it doesn't fit its blend, and premixes.csv works as stock.csv.
- The right amounts are judged too small to weigh, the right ones are raised, and the first two rounds raise none.
- Without routes.csv or stock, the first round fits nothing.
- Fitting finds a rounding, steers in a formula that's within 0.1%, and finds the least error. On small
  problems, that's compared with trying every weight.
- The same input gives the same output, and a withheld formula's reason describes the batch that NOTES.md says.
- Formulas that differ only in name, or in the order of their rows, get the same answer.
- A premix is diluted with a marked carrier, and no batch lists a premix twice.
- A premix that was made for another formula keeps within the agreement, even if its dose is moved.
- Recipes and shared premixes get found. The search isn't exhaustive, so it may miss a rounding or a premix,
  or make more premixes than it has to.
- No premix is made whose formulas could all take another of the same additives, from the stock or from the
  same round. One may be left spare if a formula falls back on the batch that it has without stock.csv.
- The preferred stocked premix is taken, with the right carrier, and keeps within the agreement. If a
  formula's own new blend equals a stocked one, only the tolerance binds it.
- A new blend that equals a stocked one takes its name, and a batch with both kinds is rounded to fit
  before its stock is given up.
- The stock costs no formula a raise, and a run with its own premixes in stock gives no formula
  a new one, unless that spares it a raise or being withheld.
- The drift figures, the wording of the reasons and their advice, and the exit codes are right.
- A crash or a second run never leaves a mix of two runs' files, and a folder with other files or folders in
  it isn't replaced.

To check all of this, run `stet prove --thorough`, and then `stet test --thorough --scripts`.
[NOTES.md](NOTES.md) has the finer rules.
