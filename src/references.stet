// What held on one stream in every successful run.
part places

import ./trace { Event, Pattern, Sighting, Trace }

// The fewest and the most times that a reference printed a pattern.
pub data Counts { fewest: Size, most: Size }

pub fn Counts.is_steady(self) -> Bool { @fewest == @most }

// How far the references disagree.
pub fn Counts.spread(self) -> Int { @most - @fewest }

pub fn Counts.text(self) -> Text {
  if @is_steady() {
    @most.with_commas()
  } else {
    "{@fewest.with_commas()} to {@most.with_commas()}"
  }
}

pub type References { pub readonly traces: List<Trace> } where traces.size > 0

// Returns none if there are no traces, since nothing can be learned from those.
pub fn References.of(take traces: List<Trace>) -> References? {
  claim if result is some(references) {
    identical(references.traces, old traces)
  } else {
    (old traces).is_empty()
  }

  if traces.is_empty() { none } else { References { traces } }
}

pub fn References.counts(self, pattern: Pattern) -> Counts {
  claim every reference in @traces { result.fewest <= reference.count(pattern) <= result.most }
  claim any reference in @traces { reference.count(pattern) == result.fewest }
  claim any reference in @traces { reference.count(pattern) == result.most }

  var fewest = @traces[0].count(pattern), most = fewest
  for reference in @traces[1..] {
    count = reference.count(pattern)
    fewest = min(fewest, count)
    most = max(most, count)
  }

  Counts { fewest, most }
}

// Returns the event's line in each reference, or none unless they all have it.
pub fn References.lines_of(self, event: Event) -> List<Size>? {
  claim if result is some(lines) {
    lines.size == @traces.size
      and every at, reference in @traces { reference.line_of(event) == some(lines[at]) }
  } else {
    any reference in @traces { reference.line_of(event) is none }
  }

  var lines = List<Size>()
  for reference in @traces { lines.push(try reference.line_of(event)) }
  lines
}

// Returns the line of an event that always appears, in the first reference.
pub fn References.due(self, event: Event) -> Size {
  @traces[0].line_of(event) else panic("every reference has this event")
}

// The patterns that always appear, in the first reference's order.
pub fn References.expected(self) -> List<Pattern> {
  claim every pattern: Pattern { result.has(pattern) == (@counts(pattern).fewest > 0) }

  @traces[0].patterns().filter(pattern => @counts(pattern).fewest > 0)
}

pub spec fn References.always_precedes(self, earlier: Event, later: Event) -> Bool {
  every reference in @traces { reference.precedes(earlier, later) }
}

// The first line of a message that always appears, or any usual line of a steady one.
pub spec fn References.is_milestone(self, event: Event) -> Bool {
  event.index < @counts(event.pattern).fewest and (event.index == 0 or @is_steady(event.pattern))
}

pub spec fn References.is_steady(self, pattern: Pattern) -> Bool {
  counts = @counts(pattern)
  0 < counts.fewest and counts.fewest == counts.most
}

// Every reference has its steady lines in the same order.
pub spec fn References.has_one_order(self) -> Bool {
  every earlier: Event {
    every later: Event {
      if @is_steady(earlier.pattern)
          and @is_steady(later.pattern)
          and @traces[0].precedes(earlier, later) {
        @always_precedes(earlier, later)
      }
    }
  }
}
