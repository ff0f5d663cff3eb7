import ./fixtures { corn_with }

test "a premix that fitting found isn't said to be missing, and other reasons stand" {
  feed = corn_with("a", [])
  missing: Outcome = :withheld(feed, :cannot_dilute("zinc"))
  unfilled: Outcome = :withheld(feed, :cannot_fill)
  expect after_retry(missing, unfilled, :fitted) == unfilled
    and after_retry(unfilled, missing, :fitted) == unfilled

  // A reason has to be true without raising.
  expect after_retry(missing, unfilled, :raised) == missing
}
