// A trace is one stream of one run, as a sequence of message patterns.

// Identifies a message pattern among the traces that are compared.
pub type Pattern = Size

// One occurrence of a pattern. `index` counts those that came before it, so the first has 0.
pub data Event { pattern: Pattern, index: Size }

// An event, and the line that printed it. Lines count from 0.
pub data Sighting { event: Event, line: Size }

// `lines` has none for a line that isn't an event, such as a blank one.
pub type Trace { pub readonly lines: List<Pattern?>, places: Map<Pattern, List<Size>> }

pub fn Trace.new() -> Trace { Trace { lines: [], places: Map() } }

pub fn Trace.push(edit self, line: Pattern?) {
  if line is some(pattern) { @places.get_or_insert(pattern, []).push(@lines.size) }
  @lines.push(line)
}

pub fn Trace.count(self, pattern: Pattern) -> Size {
  places = @places.get(pattern) else return 0
  places.size
}

pub fn Trace.line_of(self, event: Event) -> Size? {
  places = try @places.get(event.pattern)
  places.get(event.index)
}

// In the order of their first lines.
pub fn Trace.patterns(self) -> List<Pattern> { @places.keys() }

// In the order that they were printed.
pub fn Trace.sightings(self) -> List<Sighting> {
  var sightings = List<Sighting>()
  for line, entry in @lines {
    pattern = entry else continue
    places = @places.get(pattern) else panic("every line has a place")
    index = places.partition_point(place => place < line)
    sightings.push(Sighting { event: Event { pattern, index }, line })
  }

  sightings
}
