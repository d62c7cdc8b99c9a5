import ./letters { event, learn }

test "nothing is learned from no runs" { expect References.of([]) is none }

test "counts cover every reference" {
  references = learn(["abbc", "abbbbd", "abbb"])
  expect references.counts(event("a1").pattern) == Counts { fewest: 1, most: 1 }
  expect references.counts(event("b1").pattern) == Counts { fewest: 2, most: 4 }
  expect references.counts(event("d1").pattern) == Counts { fewest: 0, most: 1 }
  expect references.expected() == [event("a1").pattern, event("b1").pattern]
}

test "an event has lines only if every reference printed it" {
  references = learn(["abb", "bab b"])
  expect references.lines_of(event("b2")) == some([2, 2])
  expect references.lines_of(event("b3")) is none
}
