// A trace is one stream of one run, as a sequence of message patterns.

// Identifies a message pattern among the traces that are compared.
pub type Pattern = Size

// One occurrence of a pattern. `index` counts those that came before it, so the first has 0.
pub data Event { pattern: Pattern, index: Size }

// An event, and the line that printed it. Lines count from 0.
pub data Sighting { event: Event, line: Size }

// `lines` has none for a line that isn't an event, such as a blank one.
pub type Trace { pub readonly lines: List<Pattern?>, places: Map<Pattern, List<Size>> }
  claim every pattern: Pattern {
    if @places.get(pattern) is some(places) {
      places.size == times(@lines, pattern)
        and every index, line in places { is_occurrence(@lines, line, pattern, index) }
    } else {
      times(@lines, pattern) == 0
    }
  }

spec fn times(lines: [Pattern?], pattern: Pattern) -> Int {
  lines.count(line => line == some(pattern))
}

pub spec fn is_occurrence(lines: [Pattern?], line: Int, pattern: Pattern, index: Int) -> Bool {
  0 <= line < lines.size and lines[line] == some(pattern) and times(lines[..line], pattern) == index
}

pub fn Trace.new() -> Trace { Trace { lines: [], places: Map() } }

pub fn Trace.push(edit self, line: Pattern?) {
  claim @lines == old @lines + [line]

  if line is some(pattern) { @places.get_or_insert(pattern, []).push(@lines.size) }
  @lines.push(line)
}

pub fn Trace.count(self, pattern: Pattern) -> Size {
  claim result == times(@lines, pattern)

  places = @places.get(pattern) else return 0
  places.size
}

pub fn Trace.line_of(self, event: Event) -> Size? {
  claim (result is not none) == (event.index < @count(event.pattern))
  claim if result is some(line) { is_occurrence(@lines, line, event.pattern, event.index) }

  places = try @places.get(event.pattern)
  places.get(event.index)
}

// In the order of their first lines.
pub fn Trace.patterns(self) -> List<Pattern> {
  claim every pattern: Pattern {
    if @count(pattern) > 0 { result.has(pattern) }
  }

  @places.keys()
}

// In the order that they were printed.
pub fn Trace.sightings(self) -> List<Sighting> {
  claim every sighting in result { @has(sighting) }
  claim every sighting: Sighting {
    if @has(sighting) { result.has(sighting) }
  }

  claim is_in_order(result)

  var sightings = List<Sighting>(), seen = Map<Pattern, Int>()
  for line, entry in @lines {
    invariant every pattern: Pattern {
      (seen.get(pattern) else 0) == times(@lines[..line], pattern)
    }

    invariant every sighting in sightings { @has(sighting) and sighting.line < line }

    pattern = entry else continue
    index = seen.get(pattern) else 0
    seen[pattern] = index + 1
    sightings.push(Sighting { event: Event { pattern, index }, line })
  }

  sightings
}

pub spec fn Trace.has(self, sighting: Sighting) -> Bool {
  is_occurrence(@lines, sighting.line, sighting.event.pattern, sighting.event.index)
}

pub spec fn Trace.event_at(self, line: Size, pattern: Pattern) -> Event {
  Event { pattern, index: times(@lines.first_items(line), pattern) }
}

pub spec fn Trace.precedes(self, earlier: Event, later: Event) -> Bool {
  @line_of(earlier) is some(first) and @line_of(later) is some(second) and first < second
}

pub spec fn is_in_order(sightings: [Sighting]) -> Bool {
  every later in 0..sightings.size {
    every earlier in 0..later { sightings[earlier].line < sightings[later].line }
  }
}

// An event has only one line.
pub proof fn Trace.is_found(self, sighting: Sighting) {
  claim @has(sighting) == (@line_of(sighting.event) == some(sighting.line))
}

// A pattern's occurrences come in the order of their indexes.
pub proof fn Trace.counts_upward(self, earlier: Event, later: Event) {
  claim if earlier.pattern == later.pattern
      and earlier.index < later.index
      and @line_of(later) is not none {
    @precedes(earlier, later)
  }
}

// A trace that stops early agrees with the whole one as far as it goes.
pub proof fn Trace.agrees_with_start(self, start: Trace, event: Event) {
  require @lines.starts_with(start.lines)
  claim start.count(event.pattern) <= @count(event.pattern)
  claim if start.line_of(event) is some(line) {
    @line_of(event) == some(line)
  } else {
    if @line_of(event) is some(line) { line >= start.lines.size }
  }

  if start.line_of(event) is some(line) { @is_found(Sighting { event, line }) }
}
