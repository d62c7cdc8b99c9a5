// A witness against an event is a line of the run that, in every reference, came after that event.
// If the run printed one before the event, or without it, then it went on past the event's place.
import ./peaks { Peaks }
import ./references { References }
import ./trace { Event, Sighting, Trace }

// `columns` has the candidates' lines in each reference.
pub type Witnesses {
  pub readonly references: read References,
  pub readonly candidates: List<Sighting>,
  columns: List<Peaks>,
}
  claim trace.is_in_order(@candidates)
  claim @columns.size == @references.traces.size
  claim every number, column in @columns {
    column.values.size == @candidates.size and every at, candidate in @candidates {
      @references.traces[number].line_of(candidate.event) == some(column.values[at])
    }
  }

// Every reference must have each candidate's event.
pub fn Witnesses.new(references: References, take candidates: List<Sighting>) -> Witnesses {
  proved require trace.is_in_order(candidates)
  claim identical(result.references, references) and result.candidates == old candidates

  var columns = List<Peaks>()
  for reference in references.traces { columns.push(Peaks.of(lines_in(reference, candidates))) }
  Witnesses { references, candidates, columns }
}

fn lines_in(reference: Trace, candidates: [Sighting]) -> List<Size> {
  claim result.size == candidates.size
  claim every at, candidate in candidates { reference.line_of(candidate.event) == some(result[at]) }

  var lines = List<Size>()
  for candidate in candidates {
    lines.push(reference.line_of(candidate.event) else panic("a candidate is in every reference"))
  }

  lines
}

pub spec fn Witnesses.has_witness(self, event: Event, witness: Sighting) -> Bool {
  @candidates.has(witness) and @references.always_precedes(event, witness.event)
}

// Returns the run's first witness against the event, of those from line `from` up to line `end`.
pub fn Witnesses.first(self, event: Event, from: Size, end: Size) -> Sighting? {
  claim if result is some(witness) { @has_witness(event, witness) and from <= witness.line < end }
  claim every candidate in @candidates {
    if from <= candidate.line < (result?.line else end) {
      not @references.always_precedes(event, candidate.event)
    }
  }

  bounds = try @references.lines_of(event)
  var at = @candidates.partition_point(candidate => candidate.line < from)
  while at < @candidates.size and @candidates[at].line < end {
    invariant every passed in 0..at {
      @candidates[passed].line < from
        or not @references.always_precedes(event, @candidates[passed].event)
    }

    // Each reference in turn passes over the candidates that it rules out.
    start = at
    for number, column in @columns {
      invariant start <= at <= @candidates.size

      invariant if at == start {
        every done in 0..number { @columns[done].values[at] > bounds[done] }
      }

      at = column.first_above(at, bounds[number])
    }

    if at == start { return @candidates[at] }
  }

  none
}

// Like `first`, for a witness that's convincing. It samples them at ever longer intervals, since
// there may be very many, and a later one is more likely to convince. So it may miss one.
pub fn Witnesses.sample(
  self,
  event: Event,
  from: Size,
  end: Size,
  is_convincing: fn(Event) -> Bool,
) -> Sighting? {
  claim if result is some(witness) { @has_witness(event, witness) and witness.line < end }
  claim if @first(event, from, end) is some(witness) {
    result == some(witness) or not is_convincing(witness.event)
  }

  var next = from, stride = 1
  while @first(event, next, end) is some(witness) {
    if is_convincing(witness.event) { return witness }
    next = max(min(witness.line + stride, end - 1), witness.line + 1)
    stride *= 2
  }

  none
}
