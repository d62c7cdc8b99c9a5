// A witness against an event is a line of the run that, in every reference, came after that event.
// If the run printed one before the event, or without it, then it went on past the event's place.
import ./peaks { Peaks }
import ./references { References }
import ./trace { Event, Sighting }

// `columns` has the candidates' lines in each reference.
pub type Witnesses { candidates: List<Sighting>, columns: List<Peaks> }

// Every reference must have each candidate's event. The candidates are in the run's order.
pub fn Witnesses.new(references: References, take candidates: List<Sighting>) -> Witnesses {
  columns = references.traces.map(reference => {
    Peaks.of(candidates.map(candidate => {
      reference.line_of(candidate.event) else panic("a candidate is in every reference")
    }))
  })

  Witnesses { candidates, columns }
}

// Returns the run's first witness against the event, of those from line `from` up to line `end`.
pub fn Witnesses.first(
  self,
  references: References,
  event: Event,
  from: Size,
  end: Size,
) -> Sighting? {
  bounds = try references.lines_of(event)
  var at = @candidates.partition_point(candidate => candidate.line < from)
  while at < @candidates.size and @candidates[at].line < end {
    // Each reference in turn passes over the candidates that it rules out.
    start = at
    for number, column in @columns { at = column.first_above(at, bounds[number]) }
    if at == start { return @candidates[at] }
  }

  none
}

// Like `first`, for a witness that's convincing. It samples them at ever longer intervals, since
// there may be very many, and a later one is more likely to convince. So it may miss one.
pub fn Witnesses.sample(
  self,
  references: References,
  event: Event,
  from: Size,
  end: Size,
  is_convincing: fn(Event) -> Bool,
) -> Sighting? {
  var next = from, stride = 1
  while @first(references, event, next, end) is some(witness) {
    if is_convincing(witness.event) { return witness }
    next = max(min(witness.line + stride, end - 1), witness.line + 1)
    stride *= 2
  }

  none
}
