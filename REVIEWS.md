# Reviews

## 2027-01-08, at ba0c683
Four bugs, all with stock.csv. None of them releases a wrong batch.

### What was tried
- 2,500 random mills, and 60 mills of 60 least-cost formulas. Each was run, reformulated, and run again on its
  own premixes, with the routes or carriers changed in some. A separate exact checker found no wrong total,
  step, route, ingredient, tolerance, limit, weighed level or stocked name, and nothing panicked. On the random
  mills, the order of the rows changed no batch, and the stock got no formula withheld.
- Byte-order marks, CR endings, invisible headings, stray quotes, names with commas or a leading `=`, and the
  ends of the weights, levels and options.
- A stock.csv that's doubled, cut short, empty, edited, in lower case, a folder or a link.
- An output folder that's the input, inside it or a link, and eight runs into one folder at once.

### The mill for these cases
It's the ticket's, with cobalt added. There's no routes.csv, and limits.csv has no rows unless one is given.

    scales.csv                                  ingredients.csv
    scale,capacity_kg,increment_kg,minimum_kg   ingredient,carrier,protein,selenium,iodine
    major,2000,1,10                             corn,,8,,
    minor,100,0.1,1                             bran,yes,16,,
    micro,10,0.01,0.1                           selenite,,,10000,
                                                iodate,,,,100000
    stock.csv                                   cobalt,,,,
    premix,batch_kg,step,ingredient,scale,kg
    PM-408EE1490474,100,1,bran,minor,99.4
    PM-408EE1490474,100,2,selenite,micro,0.4
    PM-408EE1490474,100,3,iodate,micro,0.2

### Bug 1: a formula that the stock alone can supply gets a new premix
- **Input:** pig, 2000 kg: corn 89.996978, bran 10, selenite 0.002024, iodate 0.000998.
- **Right answer:** PM-408EE1490474, and no new premix. A dose of 10.05 kg, as 5.03 and 5.02 on micro, is within
  0.71% of both additives. The ticket says to try the stock alone, "rounding to fit if need be", and that lets a
  dose take any scale of its route.
- **It gave:** a new premix, PM-8DB75B395F4A, and "PM-408EE1490474 is in stock, but no formula uses it." With a
  routes.csv of just `(premix),micro`, which only takes choices away, it finds the batch above.

### Bug 2: a stocked premix is dropped for a new one, though a batch with both kinds fits
- **Input:** pig, 1000 kg: corn 89.995997, bran 10, selenite 0.002003, iodate 0.001, cobalt 0.001, and the limit
  `pig,selenium,0.2003,`. The formula sits right on it.
- **Right answer:** 5.01 kg of PM-408EE1490474, which gives 0.2004, and a new premix for the cobalt alone. The ticket
  says "Stock comes first" and "A stocked premix is never dropped for a new one". README.md says that a formula
  with both kinds keeps its stock. NOTES.md does allow a second try "without the stock", but the ticket doesn't.
- **It gave:** one new premix of all three, PM-4BF29670F80B, and left the stock unused. It does use the stock if
  the cobalt or the limit is taken out, or with 0.002002 of selenite and a minimum of 0.2002.

### Bug 3: with stock, formulas that can't be fitted take minutes
- **Input:** test/least_cost/, cut down to `broiler 0`, with its maximum of calcium set to its minimum, 0.7629. Add
  two ingredients with no nutrients, `a` and `b`, at 0.001% each, taken off the corn. Stock 100 kg premixes of
  `a` alone and of `b` alone, in midds, at each of 0.2, 0.3 … 0.8 kg.
- **Right answer:** about a second. It takes 0.35 s with no stock, and README.md says that with stock a run takes
  "two or three times as long".
- **It gave:** the same reason for withholding, after 36 s for that one formula. With one premix for each of `a` and
  `b` it took 2.8 s, and with three, 9.3 s. An ordinary stock does it too. Sixty drawn least-cost formulas with
  calcium held that way took 28 s with no stock, and 207 s with the 26 premixes of their own earlier run.

### Bug 4: of two equally accurate stocked premixes, the first name isn't always taken
- **Input:** pig, 1500 kg: corn 89.99792, bran 10, selenite 0.00128, iodate 0.0008. The stock is PM-64297A8A43A1
  (bran 98.7, selenite 0.8, iodate 0.5) and PM-C65F581B668C (93.5, 4, 2.5), on the same scales as above.
- **Right answer:** 2.4 kg of PM-64297A8A43A1. Both have two additives and an exact dose, so the ticket says
  "the first name".
- **It gave:** 0.48 kg of PM-C65F581B668C. Of 2,672 drawn exact ties, 131 went to the second name.

### For the owner to decide
README.md or NOTES.md allows each of these, but they could hurt.
1. **An edit to stock.csv that keeps the total is trusted.** Change the stock above to 98.8, 0.8 and 0.4. A 2000 kg pig
   with 0.002% selenite and 0.001% iodate then gets 5 kg of PM-408EE1490474 and not 10, with exit 0. The real
   bags would supply half of both traces. Should a name that doesn't match its blend get a warning?
2. **The stock can hide a formula's mistake.** Take pig, 1000 kg: corn 89.99702, bran 10, selenite 0.00198, iodate
   0.001, and `pig,selenium,0.1987,`. It starts 0.35% short, and is withheld with no stock. With the stock, its
   batch happens to be inside, so it's released with exit 0, and only drift.csv shows the mistake.
3. **Good bags go unused, and the summary doesn't say why.** `--premix-batch 200` sets the whole stock aside, and the
   reasons for withholding advise changing that option. So does a route that can't make a premix again,
   for that premix. A scale that's renamed or gone stops the whole run while stock.csv names it.
4. **A dose has no upper limit.** With 0.1 kg of selenite in 99.9 of bran in stock, a 2000 kg batch with 0.004%
   takes 80 kg of it, which is most of a premix batch. Shared premixes did the same in the drawn mills.
5. **Ditto marks that are typed by hand in a note column swallow a row.** If `pig,protein,1,,"` is followed by
   `pig,selenium,,0.1,"`, they're one valid CSV row. A pig with selenium at 0.2 is then released. A spreadsheet
   would have escaped the marks. Should a line break in a cell be refused?
