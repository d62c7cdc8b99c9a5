// What the claims about a slip mean, and why they hold.
part of slips

pub spec fn Mended.has(self, sighting: Sighting) -> Bool {
  Sighting { event, line } = sighting
  not @is_dropped(event)
    and trace.is_occurrence(@printed.lines, line, event.pattern, @own_index(event))
}

// A run with just this slip undone, whether or not that's one that was found.
pub spec data Undone { printed: Trace, slip: Slip }

pub spec fn Undone.is_dropped(self, event: Event) -> Bool {
  @slip.kind is :dropped and event == @slip.expected
}

// Which of its message's lines the event is, as the run itself counts them.
spec fn Undone.own_index(self, event: Event) -> Int {
  Slip { kind, expected, found, .. } = @slip
  Event { pattern, index } = event
  match kind {
    :dropped => index - Int(pattern == expected.pattern and index > expected.index)
    :extra => index + Int(pattern == found.event.pattern and index >= found.event.index)
  }
}

pub spec fn Undone.has(self, sighting: Sighting) -> Bool {
  Sighting { event, line } = sighting
  not @is_dropped(event)
    and trace.is_occurrence(@printed.lines, line, event.pattern, @own_index(event))
}

pub spec fn Undone.line_of(self, event: Event) -> Size? {
  claim if result is some(line) { @has(Sighting { event, line }) }

  index = @own_index(event)
  if index >= @printed.count(event.pattern) or @is_dropped(event) { return none }
  @printed.line_of(Event { ..event, index })
}

pub spec fn Mended.steady_slip(self, references: References) -> Slip? {
  claim if result is some(slip) {
    any pattern, own in @slips { references.is_steady(pattern) and own == slip }
  } else {
    every pattern, _ in @slips { not references.is_steady(pattern) }
  }

  @slips.get(try @slips.keys().first_where(pattern => references.is_steady(pattern)))
}

// Each slip broke an order that held in every reference, between two messages that have no other
// slip. Either neither is steady, or both are and it's the only such slip.
pub spec fn is_rightly_mended(references: References, run: Mended) -> Bool {
  every pattern, slip in run.slips {
    found = slip.found.event.pattern
    pattern == slip.pattern()
      and (found == pattern or not run.slips.has(found))
      and if references.is_steady(pattern) {
        run.steady_slip(references) == some(slip)
          and references.is_steady(slip.expected.pattern)
          and references.is_steady(found)
          and is_slip(references, run.printed, slip)
      } else {
        not references.is_steady(found) and is_citable(references, run.printed, slip)
      }
  }
}

pub spec fn is_slip(references: References, run: Trace, slip: Slip) -> Bool {
  Slip { kind, expected, found, .. } = slip
  references.always_precedes(expected, found.event)
    and run.has(found)
    and found.event.pattern != expected.pattern
    and run.line_of(expected) is some(line)
    and line > found.line
    and is_in_step(references, Undone { printed: run, slip })
    and if kind is :extra { is_extra(references, run, found.event, expected) }
}

// No steady line came without a steady one that always precedes it, unless that one was dropped.
spec fn is_in_step(references: References, run: Undone) -> Bool {
  every earlier: Event {
    every later: Sighting {
      if references.is_steady(earlier.pattern)
          and references.is_steady(later.event.pattern)
          and references.always_precedes(earlier, later.event)
          and run.has(later) {
        run.is_dropped(earlier) or (run.line_of(earlier) is some(line) and line < later.line)
      }
    }
  }
}

// Ahead of `next`, the run has the extra line's message once more than every reference does.
pub spec fn is_extra(references: References, run: Trace, extra: Event, next: Event) -> Bool {
  has_ahead(run, next, extra.pattern, extra.index + 1) and every reference in references.traces {
    has_ahead(reference, next, extra.pattern, extra.index)
  }
}

spec fn has_ahead(run: Trace, event: Event, pattern: Pattern, count: Int) -> Bool {
  run.line_of(event) is not none and every index: Size {
    run.precedes(Event { pattern, index }, event) == (index < count)
  }
}

// The slips that README.md promises to name. `from` plays no part.
pub spec fn is_lone_slip(references: References, run: Trace, slip: Slip) -> Bool {
  references.has_one_order()
    and first_differs(references, run, slip.expected, slip.found)
    and agrees_until(references, run, slip.found)
    and follows_first(references, Undone { printed: run, slip })
    and prints_again(run, slip)
}

// A slip is named just when there's a lone one, and it's a skip if it could be either.
pub spec fn is_rightly_named(references: References, run: Trace, named: Slip?) -> Bool {
  (if named is some(slip) { is_lone_slip(references, run, slip) }) and every slip: Slip {
    if is_lone_slip(references, run, slip) {
      named is some(Slip { kind, expected, found, .. })
        and expected == slip.expected
        and found == slip.found
        and (kind is :dropped or slip.kind is :extra)
    }
  }
}

spec fn prints_again(run: Trace, slip: Slip) -> Bool {
  Slip { kind, expected, found, .. } = slip
  match kind {
    :dropped => run.line_of(expected) is not none
    :extra => run.count(found.event.pattern) >= found.event.index + 2
  }
}

// The run's steady lines before `end` are in the first reference's order.
spec fn agrees_until(references: References, run: Trace, end: Sighting) -> Bool {
  every earlier: Event {
    every later: Event {
      if references.is_steady(earlier.pattern)
          and references.is_steady(later.pattern)
          and run.precedes(later, end.event)
          and references.traces[0].precedes(earlier, later) {
        run.precedes(earlier, later)
      }
    }
  }
}

// The same steady events come before `found` in the run as before `expected` in the first
// reference.
spec fn first_differs(
  references: References,
  run: Trace,
  expected: Event,
  found: Sighting,
) -> Bool {
  references.is_steady(expected.pattern)
    and references.is_steady(found.event.pattern)
    and references.traces[0].line_of(expected) is not none
    and run.has(found)
    and found.event != expected
    and every event: Event {
      if references.is_steady(event.pattern) {
        run.precedes(event, found.event) == references.traces[0].precedes(event, expected)
      }
    }
}

spec fn follows_first(references: References, run: Undone) -> Bool {
  every later: Sighting {
    if run.has(later) and references.is_steady(later.event.pattern) {
      references.traces[0].line_of(later.event) is not none and every earlier: Event {
        if references.is_steady(earlier.pattern)
            and references.traces[0].precedes(earlier, later.event) {
          run.is_dropped(earlier) or (run.line_of(earlier) is some(line) and line < later.line)
        }
      }
    }
  }
}

// The rest are steps toward `is_slip`.
spec fn are_steady_lines(references: References, run: Trace, sightings: [Sighting]) -> Bool {
  trace.is_in_order(sightings)
    and (every sighting in sightings {
      run.has(sighting) and references.is_steady(sighting.event.pattern)
    })
    and every sighting: Sighting {
      if run.has(sighting) and references.is_steady(sighting.event.pattern) {
        sightings.has(sighting)
      }
    }
}

spec fn is_kept_by(reference: Trace, order: [Sighting]) -> Bool {
  every later in 0..order.size {
    every earlier in 0..later { reference.precedes(order[earlier].event, order[later].event) }
  }
}

proof fn are_in_order(
  references: References,
  run: Trace,
  sightings: [Sighting],
  earlier: Event,
  later: Event,
) {
  require are_steady_lines(references, run, sightings)
  require references.is_steady(earlier.pattern),
    references.is_steady(later.pattern),
    run.precedes(earlier, later)
  claim any second in 0..sightings.size {
    any first in 0..second {
      sightings[first].event == earlier and sightings[second].event == later
    }
  }

  if run.line_of(earlier) is some(line) { prove sightings.has(Sighting { event: earlier, line }) }
  if run.line_of(later) is some(line) { prove sightings.has(Sighting { event: later, line }) }
}

proof fn all_keep(references: References, order: [Sighting]) {
  require are_steady_lines(references, references.traces[0], order)
  require every reference in references.traces { is_kept_by(reference, order) }
  claim references.has_one_order()

  prove every earlier: Event {
    every later: Event {
      if references.is_steady(earlier.pattern)
          and references.is_steady(later.pattern)
          and references.traces[0].precedes(earlier, later) {
        references.always_precedes(earlier, later)
      }
    }
  } by {
    are_in_order(references, references.traces[0], order, earlier, later)
  }
}

proof fn is_ahead_of(
  references: References,
  run: Trace,
  sightings: [Sighting],
  at: Size,
  event: Event,
) {
  require are_steady_lines(references, run, sightings),
    at < sightings.size,
    references.is_steady(event.pattern)
  claim run.precedes(event, sightings[at].event)
    == any before in 0..at { sightings[before].event == event }

  if run.line_of(event) is some(line) { prove sightings.has(Sighting { event, line }) }
  prove every sighting in sightings { run.line_of(sighting.event) == some(sighting.line) }
}

proof fn parts_at(
  references: References,
  run: Trace,
  order: [Sighting],
  printed: [Sighting],
  at: Size,
) {
  require are_steady_lines(references, references.traces[0], order),
    are_steady_lines(references, run, printed)
  require at < order.size, at < printed.size, order[at].event != printed[at].event
  require every before in 0..at { order[before].event == printed[before].event }
  claim first_differs(references, run, order[at].event, printed[at])
  claim agrees_until(references, run, printed[at])

  prove every earlier: Event {
    every later: Event {
      if references.is_steady(earlier.pattern)
          and references.is_steady(later.pattern)
          and run.precedes(later, printed[at].event)
          and references.traces[0].precedes(earlier, later) {
        run.precedes(earlier, later)
      }
    }
  } by {
    if printed[..at].find_where(sighting => sighting.event == later) is some(place) {
      is_ahead_of(references, references.traces[0], order, place, earlier)
      is_ahead_of(references, run, printed, place, earlier)
    }
  }

  prove every event: Event {
    if references.is_steady(event.pattern) {
      run.precedes(event, printed[at].event)
        == references.traces[0].precedes(event, order[at].event)
    }
  } by {
    // In the run, those are the first `at` steady lines.
    is_ahead_of(references, run, printed, at, event)

    // So they are in the reference.
    is_ahead_of(references, references.traces[0], order, at, event)
  }
}

proof fn starts_order(references: References, run: Undone, due: [Sighting], seen: [Sighting]) {
  spec first = references.traces[0]

  require trace.is_in_order(due), trace.is_in_order(seen), seen.size <= due.size
  require every at in 0..seen.size { due[at].event == seen[at].event }
  require every sighting in due { first.has(sighting) }
  require every sighting in seen { run.has(sighting) }
  require every sighting: Sighting {
    if first.has(sighting)
        and references.is_steady(sighting.event.pattern)
        and not run.is_dropped(sighting.event) {
      due.has(sighting)
    }
  }

  require every sighting: Sighting {
    if run.has(sighting) and references.is_steady(sighting.event.pattern) { seen.has(sighting) }
  }

  claim follows_first(references, run)

  prove every sighting in due { first.line_of(sighting.event) == some(sighting.line) }

  prove every sighting in seen { run.line_of(sighting.event) == some(sighting.line) }

  prove every at in 0..seen.size {
    every earlier: Event {
      if references.is_steady(earlier.pattern)
          and first.precedes(earlier, seen[at].event)
          and not run.is_dropped(earlier) {
        run.line_of(earlier) is some(line) and line < seen[at].line
      }
    }
  } by {
    if first.line_of(earlier) is some(line) { prove due.has(Sighting { event: earlier, line }) }
  }
}

pub proof fn Mended.counts_upward(self, earlier: Sighting, later: Sighting) {
  require @has(earlier), @has(later)
  require earlier.event.pattern == later.event.pattern, earlier.event.index <= later.event.index
  claim earlier.line <= later.line

  one = Sighting { ..earlier, event: Event { ..earlier.event, index: @own_index(earlier.event) } }
  other = Sighting { ..later, event: Event { ..later.event, index: @own_index(later.event) } }
  @printed.is_found(one)
  @printed.is_found(other)
  @printed.counts_upward(one.event, other.event)
}

// Undoing the first difference leaves the run in step with the first reference, and so with them
// all.
proof fn is_established(references: References, run: Trace, slip: Slip) {
  spec mended = Undone { printed: run, slip }

  require first_differs(references, run, slip.expected, slip.found), prints_again(run, slip)
  require follows_first(references, mended), references.has_one_order()

  claim is_slip(references, run, slip)

  Slip { kind, expected, found, .. } = slip
  first = references.traces[0]
  run.is_found(found)
  run.counts_upward(expected, found.event)
  prove not run.precedes(expected, found.event) and not first.precedes(found.event, expected)
  prove found.event.pattern != expected.pattern

  // The extra line's message comes again, and that line takes its number.
  if kind is :extra and mended.line_of(found.event) is some(line) {
    prove mended.has(Sighting { event: found.event, line })
    prove first.precedes(expected, found.event)
    prove run.precedes(expected, Event { ..found.event, index: found.event.index + 1 })
  }

  prove is_in_step(references, mended)
  if kind is :extra {
    pattern = found.event.pattern
    index = found.event.index
    is_between(run, expected, pattern, index + 1)
    if index > 0 {
      run.counts_upward(Event { pattern, index: index - 1 }, found.event)
    }

    // Each reference has `expected` between the same two occurrences.
    prove every reference in references.traces {
      has_ahead(reference, expected, pattern, index)
    } by {
      is_between(reference, expected, pattern, index)
    }
  }
}

proof fn is_between(run: Trace, event: Event, pattern: Pattern, count: Size) {
  require count == 0 or run.precedes(Event { pattern, index: count - 1 }, event)
  require run.precedes(event, Event { pattern, index: count })
  claim has_ahead(run, event, pattern, count)
}
