# Reviews

## 2027-01-08, at ba0c683
Four bugs, all with stock.csv. None of them releases a wrong batch.

### What was tried
- 2,500 random mills, and 60 mills of 60 least-cost formulas. Each was run, reformulated, and run again on its
  own premixes, with the routes or carriers changed in some. A separate exact checker found no wrong total,
  step, route, ingredient, tolerance, limit, weighed level or stocked name, and nothing panicked. On the random
  mills, the order of the rows changed no batch, and the stock got no formula withheld.
- Byte-order marks, CR endings, invisible headings, stray quotes, names with commas or a leading `=`, and the
  ends of the weights, levels and options.
- A stock.csv that's doubled, cut short, empty, edited, in lower case, a folder or a link.
- An output folder that's the input, inside it or a link, and eight runs into one folder at once.

### The mill for these cases
It's the ticket's, with cobalt added. There's no routes.csv, and limits.csv has no rows unless one is given.

    scales.csv                                  ingredients.csv
    scale,capacity_kg,increment_kg,minimum_kg   ingredient,carrier,protein,selenium,iodine
    major,2000,1,10                             corn,,8,,
    minor,100,0.1,1                             bran,yes,16,,
    micro,10,0.01,0.1                           selenite,,,10000,
                                                iodate,,,,100000
    stock.csv                                   cobalt,,,,
    premix,batch_kg,step,ingredient,scale,kg
    PM-408EE1490474,100,1,bran,minor,99.4
    PM-408EE1490474,100,2,selenite,micro,0.4
    PM-408EE1490474,100,3,iodate,micro,0.2

### Bug 1: a formula that the stock alone can supply gets a new premix
- **Input:** pig, 2000 kg: corn 89.996978, bran 10, selenite 0.002024, iodate 0.000998.
- **Right answer:** PM-408EE1490474, and no new premix. A dose of 10.05 kg, as 5.03 and 5.02 on micro, is within
  0.71% of both additives. The ticket says to try the stock alone, "rounding to fit if need be", and that lets a
  dose take any scale of its route.
- **It gave:** a new premix, PM-8DB75B395F4A, and "PM-408EE1490474 is in stock, but no formula uses it." With a
  routes.csv of just `(premix),micro`, which only takes choices away, it finds the batch above.

### Bug 2: a stocked premix is dropped for a new one, though a batch with both kinds fits
- **Input:** pig, 1000 kg: corn 89.995997, bran 10, selenite 0.002003, iodate 0.001, cobalt 0.001, and the limit
  `pig,selenium,0.2003,`. The formula sits right on it.
- **Right answer:** 5.01 kg of PM-408EE1490474, which gives 0.2004, and a new premix for the cobalt alone. The ticket
  says "Stock comes first" and "A stocked premix is never dropped for a new one". README.md says that a formula
  with both kinds keeps its stock. NOTES.md does allow a second try "without the stock", but the ticket doesn't.
- **It gave:** one new premix of all three, PM-4BF29670F80B, and left the stock unused. It does use the stock if
  the cobalt or the limit is taken out, or with 0.002002 of selenite and a minimum of 0.2002.

### Bug 3: with stock, formulas that can't be fitted take minutes
- **Input:** test/least_cost/, cut down to `broiler 0`, with its maximum of calcium set to its minimum, 0.7629. Add
  two ingredients with no nutrients, `a` and `b`, at 0.001% each, taken off the corn. Stock 100 kg premixes of
  `a` alone and of `b` alone, in midds, at each of 0.2, 0.3 … 0.8 kg.
- **Right answer:** about a second. It takes 0.35 s with no stock, and README.md says that with stock a run takes
  "two or three times as long".
- **It gave:** the same reason for withholding, after 36 s for that one formula. With one premix for each of `a` and
  `b` it took 2.8 s, and with three, 9.3 s. An ordinary stock does it too. Sixty drawn least-cost formulas with
  calcium held that way took 28 s with no stock, and 207 s with the 26 premixes of their own earlier run.

### Bug 4: of two equally accurate stocked premixes, the first name isn't always taken
- **Input:** pig, 1500 kg: corn 89.99792, bran 10, selenite 0.00128, iodate 0.0008. The stock is PM-64297A8A43A1
  (bran 98.7, selenite 0.8, iodate 0.5) and PM-C65F581B668C (93.5, 4, 2.5), on the same scales as above.
- **Right answer:** 2.4 kg of PM-64297A8A43A1. Both have two additives and an exact dose, so the ticket says
  "the first name".
- **It gave:** 0.48 kg of PM-C65F581B668C. Of 2,672 drawn exact ties, 131 went to the second name.

### For the owner to decide
README.md or NOTES.md allows each of these, but they could hurt.
1. **An edit to stock.csv that keeps the total is trusted.** Change the stock above to 98.8, 0.8 and 0.4. A 2000 kg pig
   with 0.002% selenite and 0.001% iodate then gets 5 kg of PM-408EE1490474 and not 10, with exit 0. The real
   bags would supply half of both traces. Should a name that doesn't match its blend get a warning?
2. **The stock can hide a formula's mistake.** Take pig, 1000 kg: corn 89.99702, bran 10, selenite 0.00198, iodate
   0.001, and `pig,selenium,0.1987,`. It starts 0.35% short, and is withheld with no stock. With the stock, its
   batch happens to be inside, so it's released with exit 0, and only drift.csv shows the mistake.
3. **Good bags go unused, and the summary doesn't say why.** `--premix-batch 200` sets the whole stock aside, and the
   reasons for withholding advise changing that option. So does a route that can't make a premix again,
   for that premix. A scale that's renamed or gone stops the whole run while stock.csv names it.
4. **A dose has no upper limit.** With 0.1 kg of selenite in 99.9 of bran in stock, a 2000 kg batch with 0.004%
   takes 80 kg of it, which is most of a premix batch. Shared premixes did the same in the drawn mills.
5. **Ditto marks that are typed by hand in a note column swallow a row.** If `pig,protein,1,,"` is followed by
   `pig,selenium,,0.1,"`, they're one valid CSV row. A pig with selenium at 0.2 is then released. A spreadsheet
   would have escaped the marks. Should a line break in a cell be refused?

## 2027-01-08, at e8b79a2
Four more bugs, none of which needs stock.csv. None of them releases a wrong batch. The four above weren't tried again.

### What was tried
- 3,000 drawn mills whose formulas have nearly the same traces, each run again with a copy of every formula.
- 188,000 formulas that were made from a known batch, with limits that it meets. All but 23 were released. For
  14,000 of them, the levels and drifts in drift.csv were worked out exactly, and none was wrong.
- Least-cost formulas on 500 drawn sets of scales, on up to 20 scales, on scales that weigh in pounds, in batches
  from 10 kg to 900 tonnes, and with up to 25 traces. Nothing panicked.
- Up to 8,000 formulas that each need their own premix. 1,000 take 1.5 s, 3,000 take 7 s and 8,000 take 52 s.
- Reformulating the bulk of sixty formulas, with their own premixes in stock, at nine settings. None got a new premix.
- Latin-1 and UTF-16 files, blank lines, odd output paths, and an output file that's a link.

Bugs 5 and 7 use the mill above, with no stock.csv, and with this routes.csv: `corn,major`, `bran,major`, `bran,minor`.

### Bug 5: of two identical formulas, one is released and the other withheld
- **Input:** gilt and pig are both 500 kg: corn 89.99515, bran 10, selenite 0.00422, iodate 0.00063, with a maximum of
  0.422 on selenium and of 0.63 on iodine. sow is 2000 kg: 89.99125, 10, 0.00766 and 0.00109, with no limits.
- **Right answer:** all three are released. The batch that pig gets suits gilt just as well, and its premixes are made anyway.
- **It gave:** pig's batch, and "Withheld gilt: rounding takes selenium from 0.422 to 0.423". Rename gilt to piglet,
  and pig is the one that's withheld. In the 3,000 drawn mills, 103 pairs were split this way.

### Bug 6: scales that weigh in pounds take minutes, and most formulas are withheld
- **Input:** test/least_cost/, with every batch_kg at 1814.36948 (4,000 lb), and increments of 5, 0.2, 0.01 and
  0.5 lb, to the six places that a weight may have:

      major,1814.36948,2.267962,36      micro,9,0.004536,0.09
      minor,90,0.090718,1.8             liquid,136,0.226796,1.8

- **Right answer:** a second or so, and a batch for each formula that has one. With the figures left in pounds,
  all ten are released at once.
- **It gave:** 3 of 10, and "no rounding was found that totals 1814.36948 kg" for the rest. With no rows in limits.csv,
  `pig 0` gets that reason too, though it's released with its limits, so there is such a rounding.
- **With traces it's slow.** Keep `broiler 0` alone, with no limits. Add nine ingredients that are routed to micro, at
  0.0002, 0.0004 … 0.0018%, taken off the corn. It's withheld after 16 s. Sixty drawn formulas with one pack of nine
  traces took 12.5 minutes, and none was released. With the scales rounded to four places (2.268, 0.0907, 0.0045 and
  0.2268, in batches of 1814.4), all sixty are released in 0.4 s. No message points to the increments.

### Bug 7: identical formulas stop sharing their premix when a third is added
- **Input:** gilt and pig are both 1000 kg: corn 89.99439, bran 10, selenite 0.00305, iodate 0.00256. sow is 1000 kg:
  89.99184, 10, 0.00449 and 0.00367. There are no limits.
- **Right answer:** two premixes, with PM-3E2FB31BF27A for both gilt and pig, as it is without sow. NOTES.md says
  "Formulas whose own amounts round to the very same blend get one premix", which the owner settled in a ticket.
- **It gave:** four premixes, and none is shared. gilt keeps PM-3E2FB31BF27A, and pig gets PM-AF71BAB933D2 and
  PM-4AA150A8D01D. In the 3,000 drawn mills, 414 pairs got different premixes.

### Bug 8: the search can stop at once, and miss a batch that fits
- **Input:** test/least_cost/, less the route `midds,minor`. pig, 1000 kg: corn 85.975, wheat 6.971, midds 6.653,
  salt 0.401. The limits are `pig,sodium,0.1766,`, `pig,energy,3227.8,` and `pig,phosphorus,,0.3258`. It starts inside them.
- **Right answer:** corn 860, wheat 68, midds 68 and salt 4. That lands exactly on the limits, which include their ends.
  README.md says that the search stops only when nothing better is possible, or after 2,000 branches.
- **It gave:** "rounding takes sodium from 0.176975 to 0.17658". A traced copy of the program stopped after five
  branches. With limits of 0.17659, 3227.7 and 0.3259, it finds that very batch. This is rare: 23 of the 188,000
  were missed. In the 14 that were traced, the search ended far short of 2,000 branches.

### For the owner to decide
README.md, NOTES.md or a ticket allows each of these, but they could hurt.

6. **A reason can blame the wrong nutrient, and hide your mistake.** On the mill above with no routes, take pig, 1000 kg:
   corn 89.9762, bran 10.004, selenite 0.0198, with minimums of 8.7987 on protein and 1.99 on selenium. Selenium starts
   0.5% short, so the formula isn't steered. Yet the reason is only "rounding takes protein from 8.798736 to 8.7984", and
   drift.csv calls selenium within limits. Without the selenium row it's released. Should the reason say why it wasn't steered?
7. **A trace at its maximum, beside one at its minimum, is often withheld,** since a blend is never changed to suit a
   limit. Selenium at its legal maximum, with a vitamin at its minimum, is such a pair. It cost 30 of 60 drawn formulas.
8. **A premix may hardly be diluted.** sow's in bug 7 is 82% additives, and gilt's is 56%, where the usual dose is
   5 kg a tonne. So little of it goes into a batch that it may mix poorly. Should there be a strongest blend?
9. **A misnamed routes.csv is passed over in silence.** With the example's file saved as Routes.csv, on a disk that
   tells case apart, the run exits with 0 and puts corn on the micro scale. Should other .csv files get a warning?
