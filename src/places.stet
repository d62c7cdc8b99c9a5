// An event's place is the number of steady lines before it. Only proofs use this.
part of references

pub spec fn References.steady_count(self, lines: [Pattern?]) -> Int {
  lines.count(line => line is some(pattern) and @is_steady(pattern))
}

pub spec fn References.place(self, reference: Trace, event: Event) -> Int {
  @steady_count(reference.lines[..(reference.line_of(event) else 0)])
}

pub spec fn References.keeps_place(self, event: Event) -> Bool {
  every reference in @traces { @place(reference, event) == @place(@traces[0], event) }
}

spec fn References.gap(self, reference: Trace, earlier: Event, later: Event) -> Int {
  @place(reference, later) - @place(reference, earlier)
}

// No reference's gap between the two events is less than the gaps differ.
pub spec fn References.leads_clearly(self, earlier: Event, later: Event) -> Bool {
  every one in @traces {
    every other in @traces {
      @gap(other, earlier, later) - @gap(one, earlier, later) <= @gap(one, earlier, later)
    }
  }
}

pub proof fn References.constant_gap_is_clear(self, earlier: Event, later: Event) {
  require @keeps_place(earlier), @keeps_place(later), @always_precedes(earlier, later)
  claim @leads_clearly(earlier, later)
}

pub proof fn References.count_rises(self, lines: [Pattern?], from: Size, to: Size) {
  require from <= to <= lines.size
  claim @steady_count(lines[..from]) <= @steady_count(lines[..to])
  claim if from < to and lines[from] is some(pattern) and @is_steady(pattern) {
    @steady_count(lines[..from]) < @steady_count(lines[..to])
  }
}

// If the references have one order, each steady event has the same place in them all.
pub proof fn References.is_in_place(self, event: Event) {
  spec first = @traces[0]

  require @has_one_order(), @is_steady(event.pattern), @is_milestone(event)

  claim @keeps_place(event)

  prove every reference in @traces { @place(reference, event) == @place(first, event) } by {
    @is_mutual(reference)

    // Neither has fewer steady lines before the event than the other does.
    @is_no_sooner(first, reference, event, first.line_of(event) else 0)
    @is_no_sooner(reference, first, event, reference.line_of(event) else 0)
  }
}

spec fn References.follows(self, model: Trace, other: Trace) -> Bool {
  every earlier: Event {
    every later: Event {
      if @is_steady(earlier.pattern)
          and @is_steady(later.pattern)
          and model.precedes(earlier, later) {
        other.precedes(earlier, later)
      }
    }
  }
}

proof fn References.is_mutual(self, reference: Trace) {
  require @has_one_order(), any each in @traces { identical(each, reference) }
  claim @follows(@traces[0], reference) and @follows(reference, @traces[0])
}

// By induction on `end`, with the last steady line before it.
proof fn References.is_no_sooner(self, model: Trace, other: Trace, event: Event, end: Size) {
  require @follows(model, other), @is_steady(event.pattern)
  require model.line_of(event) is some(line) and end <= line
  claim @steady_count(model.lines[..end]) <= @place(other, event)
  decreases end

  if end > 0 {
    if model.lines[end - 1] is some(pattern) and @is_steady(pattern) {
      before = model.event_at(end - 1, pattern)
      model.is_found(Sighting { event: before, line: end - 1 })

      // That line is ahead of the event in the other trace too.
      prove other.precedes(before, event)
      @is_no_sooner(model, other, before, end - 1)

      // So it adds one to the event's place there.
      @count_rises(other.lines, other.line_of(before) else 0, other.line_of(event) else 0)
    } else {
      @is_no_sooner(model, other, event, end - 1)
    }
  }
}
