import ./letters { event, trace_of }

test "events are numbered within their pattern, and a blank line only takes up a line" {
  run = trace_of("ab a")
  expect run.count(event("a1").pattern) == 2
  expect run.count(event("c1").pattern) == 0
  expect run.line_of(event("a2")) == some(3)
  expect run.line_of(event("b2")) is none
  expect run.sightings() == [
    Sighting { event: event("a1"), line: 0 },
    Sighting { event: event("b1"), line: 1 },
    Sighting { event: event("a2"), line: 3 },
  ]
}
