#!/bin/sh
# Converts 300 formulas that sit on their limits, on the mill in least_cost/. Each has nine traces to
# premix. The first 60 share one pack, and the rest have their own, with a minimum on every trace.
set -e
cp -R "$(dirname "$0")/least_cost" in
for trace in 0 1 2 3 4 5 6 7 8; do echo "t$trace,micro"; done >> in/routes.csv

awk -F, 'function drawn(low, high) {
    seed = seed * 16807 % 2147483647
    return int((low + (high - low) * seed / 2147483647) * 1000000)
  }
  {
    row = $0
    for (t = 0; t < 9; t++) row = row (NR == 1 ? ",n" t : ",")
    print row > "ingredients"
    for (n = 3; n <= 9; n++) if (NR == 1) nutrient[n] = $n; else level[$1, n] = $n
  }
  END {
    for (t = 0; t < 9; t++) {
      row = "t" t ",,,,,,,,"
      for (n = 0; n < 9; n++) row = row (n == t ? ",350000" : ",")
      print row > "ingredients"
      nutrient[10 + t] = "n" t
      level["t" t, 10 + t] = 350000
    }

    count = split("wheat,5,15,soybean meal,12,28,ddgs,4.5,9,midds,2,8,soy oil,0.5,4,limestone,0.8,1.5," \
      "dical,0.7,1.6,salt,0.28,0.46,lysine,0.06,0.4,methionine,0.03,0.3", bulk)
    print "formula,batch_kg,ingredient,percent" > "in/formulas.csv"
    print "formula,nutrient,min,max" > "in/limits.csv"
    seed = 1
    for (f = 0; f < 300; f++) {
      for (i = 1; i < count; i += 3) share[bulk[i]] = drawn(bulk[i + 1], bulk[i + 2])
      if (f == 0 || f >= 60) for (t = 0; t < 9; t++) share["t" t] = drawn(0.0001, 0.003 / (1 + t))
      share["corn"] = 0
      left = 100000000
      for (name in share) left -= share[name]
      share["corn"] = left
      for (name in share) {
        printf "f%d,%d,%s,%.6f\n", f, 1000 * (1 + f % 3), name, share[name] / 1e6 > "in/formulas.csv"
      }

      for (n = 3; n <= (f < 60 ? 9 : 18); n++) {
        held = 0
        for (name in share) held += share[name] / 1e8 * level[name, n]
        most = n == 7 || n == 9 ? sprintf("%.4f", held * 1.1) : ""
        printf "f%d,%s,%.4f,%s\n", f, nutrient[n], held, most > "in/limits.csv"
      }
    }
  }' in/ingredients.csv
mv ingredients in/ingredients.csv

# Sixty may take a few seconds. All of these take about one.
timeout 15 "$PROGRAM" in out > summary
head -n 1 summary
grep -q '^Released 300 of 300 formulas' summary

awk -F, 'FILENAME ~ /routes/ { routed[$1]; reaches[$1, $2]; next }
  FNR == 1 { next }
  $4 in routed && !(($4, $5) in reaches) { print $0 " is off its route"; exit 1 }
  { grams[$1] += int($6 * 1000 + 0.5); target[$1] = $2 * 1000 }
  END { for (name in grams) if (grams[name] != target[name]) { print name " is off"; exit 1 } }
' in/routes.csv out/batches.csv out/premixes.csv

"$PROGRAM" in again > /dev/null
diff -r out again
