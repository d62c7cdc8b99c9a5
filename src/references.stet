// What held on one stream in every successful run.
import ./trace { Event, Pattern, Trace }

// The fewest and the most times that a reference printed a pattern.
pub data Counts { fewest: Size, most: Size }

pub fn Counts.is_steady(self) -> Bool { @fewest == @most }

// How far the references disagree.
pub fn Counts.spread(self) -> Int { @most - @fewest }

pub fn Counts.text(self) -> Text {
  if @is_steady() {
    @most.with_commas()
  } else {
    "{@fewest.with_commas()} to {@most.with_commas()}"
  }
}

pub type References { pub readonly traces: List<Trace> } where traces.size > 0

// Returns none if there are no traces, since nothing can be learned from those.
pub fn References.of(take traces: List<Trace>) -> References? {
  if traces.is_empty() { none } else { References { traces } }
}

pub fn References.counts(self, pattern: Pattern) -> Counts {
  var fewest = @traces[0].count(pattern), most = fewest
  for reference in @traces[1..] {
    count = reference.count(pattern)
    fewest = min(fewest, count)
    most = max(most, count)
  }

  Counts { fewest, most }
}

// Returns the event's line in each reference, or none unless they all have it.
pub fn References.lines_of(self, event: Event) -> List<Size>? {
  var lines = List<Size>()
  for reference in @traces { lines.push(try reference.line_of(event)) }
  lines
}

// Returns the line of an event that always appears, in the first reference.
pub fn References.due(self, event: Event) -> Size {
  @traces[0].line_of(event) else panic("every reference has this event")
}

// The patterns that always appear, in the first reference's order.
pub fn References.expected(self) -> List<Pattern> {
  @traces[0].patterns().filter(pattern => @counts(pattern).fewest > 0)
}

// A milestone is an event whose order is compared. It's the first occurrence of a pattern that
// always appears, or any occurrence of one that always appears equally often. The fortieth of some
// fifty heartbeats isn't one, since it only shows that time has passed.
//
// A `fixed` milestone has a steady count, or else follows the same number of steady lines in every
// reference. A `drifting` one doesn't, as with a harmless warning that may come at any time.
pub type Milestone = fixed | drifting

// Says which events are milestones.
pub type Milestones { steady: Map<Pattern, Size>, firsts: Map<Pattern, Milestone> }

pub fn Milestones.of(references: References) -> Milestones {
  var steady = Map<Pattern, Size>(), varying = List<Pattern>()
  for pattern in references.expected() {
    counts = references.counts(pattern)
    if counts.is_steady() { steady[pattern] = counts.most } else { varying.push(pattern) }
  }

  var firsts = Map.of(varying, pattern => (pattern, Milestone.fixed))
  first_places = places_among_steady(references.traces[0], steady)
  for reference in references.traces[1..] {
    places = places_among_steady(reference, steady)
    for pattern in varying {
      if places.get(pattern) != first_places.get(pattern) { firsts[pattern] = :drifting }
    }
  }

  Milestones { steady, firsts }
}

// Returns how many steady lines come before the first line of each other pattern.
fn places_among_steady(reference: Trace, steady: Map<Pattern, Size>) -> Map<Pattern, Int> {
  var places = Map<Pattern, Int>(), passed = 0
  for line in reference.lines {
    pattern = line else continue
    if steady.has(pattern) {
      passed += 1
    } else if not places.has(pattern) {
      places[pattern] = passed
    }
  }

  places
}

// Returns none if the event isn't a milestone.
pub fn Milestones.kind(self, event: Event) -> Milestone? {
  if @steady.get(event.pattern) is some(count) {
    return if event.index < count { :fixed } else { none }
  }

  if event.index == 0 { @firsts.get(event.pattern) } else { none }
}
