import ./letters { event, learn }

test "a pattern whose count varies is a milestone only the first time" {
  milestones = Milestones.of(learn(["wappbbx", "apwwppbb"]))
  expect milestones.kind(event("b2")) == some(:fixed)
  expect milestones.kind(event("b3")) is none
  expect milestones.kind(event("p1")) == some(:fixed)
  expect milestones.kind(event("p2")) is none
  expect milestones.kind(event("w1")) == some(:drifting)
  expect milestones.kind(event("x1")) is none
}

test "an order is clear unless the gap varies by more than it has to spare" {
  references = learn(["axbcdefg", "abcxdefg", "abcdxefg"])
  milestones = Milestones.of(references)
  expect milestones.is_clear_order(references, event("a1"), event("b1"))
  expect milestones.is_clear_order(references, event("x1"), event("g1"))
  expect not milestones.is_clear_order(references, event("a1"), event("x1"))
  expect not milestones.is_clear_order(references, event("x1"), event("e1"))
}
