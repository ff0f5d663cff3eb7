fn over(numerator: Int, denominator: Int) -> Fraction {
  Fraction { numerator: Integer.from_int(numerator), denominator: Integer.from_int(denominator) }
}

expect over(200, 2).decimal() == "100" and over(-1, 9_000_000).decimal() == "0"
expect over(2, 3).decimal() == "0.666667" and over(2, 3).decimal(:floor) == "0.666666"
expect over(1, 4).minus(over(1, 2)).decimal() == "-0.25"
expect over(1, 4).percent_of(over(-2, 1))?.decimal() == "12.5"
expect over(1, 4).percent_of(over(0, 1)) is none
