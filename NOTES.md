# Notes

## Open questions
None.

## Rules that must always hold
1. Every batch, of feed or of premix, totals its target weight exactly, however it was rounded.
2. Every step, in a batch or a premix, is on a scale that its ingredient or dose reaches, and is one that
   the scale can weigh: whole increments, from its minimum to its capacity.
3. No batch gets an ingredient that its formula lacks, even as the carrier of a shared premix.
4. No batch is released outside its formula's nutrient limits, even if it was raised or rounded to fit.
   No stated limit goes unchecked.
5. No ingredient is lost or overdosed, even by raising or by rounding to fit: each arrives to within the
   tolerance, counting what premixes bring. No recipe lists one twice.
6. Every formula is either released, or withheld with a reason that's true of it. Sharing is never the cause,
   and nor is the stock. Without routes.csv, any formula that the plain rounding releases, raised or not, is released.
7. Raising is a last resort: a formula that can be released without it is released without it.
8. A formula that starts outside any limit by more than 0.1% of that bound's size is never steered to its limits.
9. The stock comes first. If the try on stock alone releases a formula without raising, it gets no new premix,
   and a batch with both kinds of premix is rounded to fit before its stock is given up.
10. Formulas that differ only in name, or in the order of their rows, get the same answer in a run.
11. A premix's name means one blend, whatever stock.csv says, and never an ingredient or a formula.
12. Any premixes.csv that the program writes is accepted as stock.csv beside the same input.
13. The controller never gets batches from one run with premixes from another.
14. No figure under a blank heading is ever passed over in silence.

## Other rules

### Reading the input
- Names match whatever their case and outer spaces. An unknown or repeated name stops the whole run.
- An ingredient or a formula that's named like a premix (`PM-` and 12 hex digits, in any case) stops
  the whole run, even if this run makes no such premix, since bags from earlier runs may be in stock.
- Weights run from 1 mg to 1,000 tonnes. Percentages have up to nine decimal places, and nutrient
  levels six. A number with more is refused, not rounded.
- An ingredient at 0% is one that the formula lacks.
- A line break in a cell is an LF or a CR. One in a heading, or in a cell that's otherwise blank, counts too.
- A routes.csv with headings and no rows routes nothing. A routes.csv or a stock.csv with no headings, or
  that's a link to nothing, is bad input.
- stock.csv is also bad input if it has an unknown ingredient or scale, a name that isn't a premix's, a step
  number twice in one premix, or steps that don't total their batch_kg.
- A mistake in a file's rows names the file in lower case, however it's spelled in the folder.
- The warning for another .csv file comes even if the input is bad, and a folder that's named so gets it too.

### Weighing and rounding
- A scale is emptied after each step. So a capacity limits one step, and a bulk ingredient may be
  topped up on a finer scale of its route.
- A scale isn't used for an amount that would take it more than 1,000 steps.
- An amount that no one scale on its route weighs is premixed, raised or withheld, even if another
  scale, or a top-up, could weigh it.
- In the plain rounding, an ingredient goes on the scale of its route that takes the fewest steps, and on
  the finest of those. Above the capacity, it's split into nearly equal steps. The ingredient that takes up
  the remainder is the largest that can, and it may use up to three scales.
- In rounding to fit, any ingredient or dose may use up to three scales. The squared errors are summed over the
  formula's ingredients, counting what premixes bring.
- A formula that's too far outside a limit to be steered is still rounded to fit its total, if the plain
  rounding misses that. A bound of 0 has no margin for steering.
- Limits include their ends, and are judged on the exact weighed level, not on the six places shown.
- The tolerance includes its ends, and is judged exactly too. Even 100% never lets an ingredient drop out.
- A batch lists its ingredients largest first, and then its premixes.

### Raising
- Raising is tried whatever the formula failed for, so it may bring a batch inside a limit.
- An amount is raised only if no scale weighs it as it is, and to the lightest step that any scale has
  above it. What's left of a carrier after its premixes may be raised too.

### Making a premix
- The carrier that comes in a premix is taken off the carrier's own line in the batch. Enough has to
  be left to weigh, so a premix never takes all of a formula's carrier.
- A new premix is tried only at the smallest step and at round doses (1 to 9 increments, 10 to 90 and so on).
- A premix is designed for one formula, so the same percentages at two batch weights get two premixes
  if neither can weigh a dose of the other's.
- Additives too far apart in size for one dilution get separate premixes. A premix never holds
  another, so a formula with an amount that one dilution can't reach is withheld.
- A premix is rounded to fit only to reach its total. With routes, or beside a stocked premix, that's tried
  before its additives are split among several premixes, even in a plain round.

### Sharing a premix
- A premix is shared only if it holds at least half as many additives as the formula still has to
  premix. It may also supply an ingredient that the formula could have weighed directly.
- Formulas whose own amounts round to the very same blend get one premix, and are held only to the tolerance.
- Formulas take turns at sharing: those with the most amounts to premix first, and then by name. Of identical
  formulas, the first whose turn gives a batch gives it to them all, even if their own premixes would be fewer.
- A premix is dropped if all its formulas can take one other premix in its place, within the agreement
  and their limits. That's done apart for the formulas of each round. The stock is tried first as that
  other premix, and a stocked premix is never dropped, even for another.
- The formulas of a later round share premixes too, but only once the others are settled. So they may use
  the others' premixes, and never change the others' batches, even if that would save a premix.

### The stock
- A stocked premix keeps its steps. Where today's scales or routes rule them out, the same weight is listed in
  other steps. One with nothing but its carrier is left unused.
- Of two marked ingredients that are equally heavy in a stocked premix, the first by name is the carrier.
- If a stocked premix's rows spell an ingredient in two ways, the first row's is stock.csv's spelling.
- A formula gets the batch that it would have with no stock.csv, if that spares it being withheld, a raise,
  or any new premix. Its blends that are in stock count as stocked. No spare premix is dropped after that.

### The order of the tries
- Formulas are tried in rounds: with no raising, then with amounts raised in their premixes, and last in
  their batches too, so 48 g is premixed even if a trace is raised. Each of those has a round of plain
  rounding, and then one of rounding to fit. A batch with a stocked premix is rounded to fit in both.
- The try on stock alone opens the first round, and again the first that raises in batches. If the preferred
  premixes leave an additive out or break a limit, it goes on to the next. A formula that's too far outside
  a limit to be steered stops at its first batch.
- In a round, a formula is then tried with the stock and shared premixes, then with the stock and its own, then with
  shared premixes and no stock, and last with its own.

### Withheld formulas
- A withheld formula's reason is the one it would get in a file of its own. Unless that's a limit, it's why
  the formula can't be made without raising.
- The batch that a reason describes is that of the earliest round, at the more accurate of its two dilutions.
  A batch that was offered the stock is described only if no other try reached one.
- A reason suggests a weight for `--premix-batch` only if the formula has a batch at it, limits aside.
- drift.csv includes formulas that are withheld for a limit, but not those withheld for other reasons.
