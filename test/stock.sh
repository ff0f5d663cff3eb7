#!/bin/sh
# Converts 1,000 formulas that each have their own pack of nine traces, and then again with those
# premixes in stock, after a change to the soy that touches no trace.
set -e
mkdir in
printf 'scale,capacity_kg,increment_kg,minimum_kg\n' > in/scales.csv
printf 'major,2000,2,40\nminor,100,0.05,1\nmicro,5,0.001,0.1\n' >> in/scales.csv
printf 'ingredient,carrier,protein\ncorn,,8\nsoy,,48\nbran,yes,16\n' > in/ingredients.csv
for trace in 0 1 2 3 4 5 6 7 8; do echo "t$trace,,"; done >> in/ingredients.csv

# Each formula sits on its minimum of protein.
formulate() {
  awk -v extra="$1" 'BEGIN {
    print "formula,batch_kg,ingredient,percent" > "in/formulas.csv"
    print "formula,nutrient,min,max" > "in/limits.csv"
    seed = 1
    for (f = 0; f < 1000; f++) {
      soy = 15000000 + f * 7919 + extra
      corn = 95000000 - soy
      for (t = 0; t < 9; t++) {
        seed = seed * 16807 % 2147483647
        share = 300 + seed % 2000
        corn -= share
        printf "f%d,2000,t%d,%.6f\n", f, t, share / 1e6 > "in/formulas.csv"
      }
      printf "f%d,,corn,%.6f\nf%d,,soy,%.6f\nf%d,,bran,5\n", f, corn / 1e6, f, soy / 1e6, f > "in/formulas.csv"
      printf "f%d,protein,%.4f,\n", f, (corn * 8 + soy * 48) / 1e8 + 0.8 > "in/limits.csv"
    }
  }'
}

formulate 0
"$PROGRAM" in out > before
cp out/premixes.csv in/stock.csv
formulate 370000
"$PROGRAM" in out > after
head -n 1 before after
grep -q '^Released 1,000 of 1,000 formulas' after
test "$(grep -c '^PM-[0-9A-F]* is for' after)" -eq 0

# Every row of premixes.csv is one that's in stock.
test "$(grep -c -v -x -F -f in/stock.csv out/premixes.csv)" -eq 0
