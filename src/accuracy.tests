import ./batch { Demand }
import ./fixtures { blend, corn_with, kg, small_mill }
import ./units { Kilograms }

fn weighed(amounts: [(Str, Kilograms)]) -> Recipe {
  ideals = Map.of(amounts, amount => (Text(amount.0), F64(kg(amount.1))))
  Recipe.fill(ideals, kg(amounts.sum(amount => amount.1)), small_mill())
    else panic("it can be weighed")
}

// Two kilograms, of which 30 g are the drug.
fn drug_dose() -> Dose {
  premix = blend([("drug", 30.0)], "bran", 2000.0) else panic("it can be weighed")
  steps = small_mill().scales[2].steps(kg(2)) else panic("it fits the micro scale")
  Dose { premix, steps, demand: Demand { least: 2e6, most: 2e6, allowance: 1 } }
}

// The formula calls for 2 kg.
fn accepts_salt(salt: Kilograms) -> Bool {
  direct = weighed([("corn", 1000 - salt), ("salt", salt)])
  is_accurate(direct, [], corn_with("feed", [("salt", 0.2)]), small_mill())
}

test accepts_salt {
  1.898 => false
  1.9   => true
  2.1   => true
  2.102 => false
}

test "a drug can't be dropped or doubled, though it has no limit" {
  feed = corn_with("feed", [("bran", 5), ("drug", 0.003)])
  for count in 0..=2 {
    direct = weighed([("corn", 950), ("bran", Kilograms(50 - 2 * count))])
    expect is_accurate(direct, List.filled(count, drug_dose()), feed, small_mill()) == (count == 1)
  }
}

test "no tolerance lets an ingredient be left out" {
  mill = Mill { ..small_mill(), tolerance: 100 }
  expect not is_accurate(weighed([("corn", 1000)]), [], corn_with("feed", [("b12", 0.001)]), mill)
}

test "the carrier in a premix counts" {
  feed = corn_with("feed", [("bran", 0.4), ("drug", 0.003)])
  expect is_accurate(weighed([("corn", 996), ("bran", 2)]), [drug_dose()], feed, small_mill())
  expect not is_accurate(weighed([("corn", 994), ("bran", 4)]), [drug_dose()], feed, small_mill())
}
