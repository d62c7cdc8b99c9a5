import ./letters { event, trace_of }

fn learn(words: [Str]) -> References {
  References.of(words.map(word => trace_of(word))) else panic("there's a reference")
}

test "nothing is learned from no runs" { expect References.of([]) is none }

test "counts cover every reference" {
  references = learn(["abbc", "abbbbd", "abbb"])
  expect references.counts(event("a1").pattern) == Counts { fewest: 1, most: 1 }
  expect references.counts(event("b1").pattern) == Counts { fewest: 2, most: 4 }
  expect references.counts(event("d1").pattern) == Counts { fewest: 0, most: 1 }
  expect references.expected() == [event("a1").pattern, event("b1").pattern]
}

test "an event has lines only if every reference printed it" {
  references = learn(["abb", "bab b"])
  expect references.lines_of(event("b2")) == some([2, 2])
  expect references.lines_of(event("b3")) is none
}

test "a pattern whose count varies is a milestone only the first time" {
  milestones = Milestones.of(learn(["wappbbx", "apwwppbb"]))
  expect milestones.kind(event("b2")) == some(:fixed)
  expect milestones.kind(event("b3")) is none
  expect milestones.kind(event("p1")) == some(:fixed)
  expect milestones.kind(event("p2")) is none
  expect milestones.kind(event("w1")) == some(:drifting)
  expect milestones.kind(event("x1")) is none
}
