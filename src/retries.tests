import ./fixtures { corn_with }

test "a premix that fitting found isn't said to be missing, and other reasons stand" {
  feed = corn_with("a", [])
  missing: Outcome = :withheld(feed, :cannot_dilute("zinc"))
  unfilled: Outcome = :withheld(feed, :cannot_fill)
  expect after_fitting(missing, unfilled) == unfilled
    and after_fitting(unfilled, missing) == unfilled
}
