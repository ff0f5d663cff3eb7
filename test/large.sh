#!/bin/sh
# Converts 1,000 formulas, in 40 families that each have their own proportions of 15 additives.
set -e
mkdir in
printf 'scale,capacity_kg,increment_kg,minimum_kg\n' > in/scales.csv
printf 'major,2000,2,40\nminor,100,0.05,1\nmicro,5,0.001,0.1\n' >> in/scales.csv
printf 'formula,nutrient,min,max\n' > in/limits.csv

awk 'BEGIN {
  printf "ingredient,carrier"
  for (n = 0; n < 40; n++) printf ",n%d", n
  for (i = 0; i < 25; i++) {
    printf "\ni%d,%s", i, (i == 1 ? "yes" : "no")
    for (n = 0; n < 40; n++) printf ",%.2f", (i * 37 + n * 11) % 997 / 10
  }
}' > in/ingredients.csv

awk 'BEGIN {
  print "formula,batch_kg,ingredient,percent"
  for (f = 0; f < 1000; f++) {
    left = 100000000
    for (i = 1; i < 25; i++) {
      if (i < 10) share = 2000000 + (f * 7919 + i * 104729) % 5000000
      else share = (5 + (f % 40 + 1) * i * i % 41) * (20 + f % 7)
      left -= share
      printf "f%d,2000,i%d,%.6f\n", f, i, share / 1000000
    }
    printf "f%d,2000,i0,%.6f\n", f, left / 1000000
  }
}' > in/formulas.csv

"$PROGRAM" in out > summary
head -n 1 summary
test "$(head -n 1 summary)" = 'Released 1,000 of 1,000 formulas, with 40 premixes.'
test "$(wc -l < out/drift.csv)" -eq 40001

awk -F, 'FNR > 1 { grams[$1] += int($6 * 1000 + 0.5); target[$1] = $2 * 1000 }
  END { for (name in grams) if (grams[name] != target[name]) { print name " is off"; exit 1 } }
' out/batches.csv out/premixes.csv
