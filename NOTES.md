# Notes

## Open questions
- **What does the controller import?** SPEC.md names no format, so it gets CSV with a row for each step.
- **Can any ingredient reach any scale, and is a scale emptied after each step?** Both are assumed.
  So a capacity limits one step, and a bulk ingredient may be topped up on a finer scale.
- **When is an amount too small, and when do proportions agree?** An amount is too small if no scale
  weighs it to within 5%. A premix agrees with a formula if one dose supplies each of its additives
  to within 1%. Both are options, and a nutritionist should confirm the defaults.
- **Should rounding be steered to stay inside the limits?** It isn't. A formula that sits exactly on
  a limit, as least-cost formulas do, is withheld if rounding takes it over by any amount.
- **Should 99.99% be scaled up to 100%?** It's withheld, since the gap may be a missing tiny ingredient.

## Rules that must always hold
1. Every batch, of feed or of premix, totals its target weight exactly.
2. Every step is one that its scale can weigh: whole increments, from its minimum to its capacity.
3. No batch gets an ingredient that its formula lacks, even as the carrier of a shared premix.
4. No batch is released outside its formula's nutrient limits.
5. No ingredient is lost or overdosed: each arrives to within the tolerance, counting what premixes bring.
6. Every formula is either released, or withheld with a reason. Sharing is never the cause.
7. The controller never gets batches from one run with premixes from another.
