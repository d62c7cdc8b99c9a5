// A loop whose length varies can have a slip of its own.
part of slips

// Each broke an order that held in every reference, between two unsteady messages that have no
// other slip.
spec fn are_loop_slips(references: References, run: Trace, all: Map<Pattern, Slip>) -> Bool {
  every pattern, slip in all {
    found = slip.found.event.pattern
    pattern == slip.pattern()
      and not (references.is_steady(pattern) or references.is_steady(found))
      and (found == pattern or not all.has(found))
      and is_citable(references, run, slip)
  }
}

spec fn is_citable(references: References, run: Trace, slip: Slip) -> Bool {
  Slip { kind, expected, found, .. } = slip
  run.has(found)
    and found.event.pattern != expected.pattern
    and run.line_of(expected) is some(line)
    and line > found.line
    and match kind {
      :dropped => references.always_precedes(expected, found.event)
      :extra => is_extra(references, run, found.event, expected)
    }
}

// Returns the slips by their messages.
fn find_in_loops(references: References, loops: Loops, run: Trace) -> Map<Pattern, Slip> {
  proved require loops.are_unsteady(references)
  claim are_loop_slips(references, run, result)

  var all = Map<Pattern, Slip>()
  if loops.all.is_empty() { return all }
  for number, lines in loops.split(run.sightings()) {
    invariant are_loop_slips(references, run, all)
    invariant every pattern, slip in all {
      loops.number_of_message(pattern) is some(home)
        and home < number
        and loops.number_of_message(slip.found.event.pattern) == some(home)
    }

    slip = first_in(references, loops.all[number], lines) else continue
    if can_cite(references, run, slip) { all[slip.pattern()] = slip }
  }

  all
}

// `lines` are the run's lines of this loop. Returns none unless one slip puts them back in step.
fn first_in(references: References, cycles: Loop, lines: [Sighting]) -> Slip? {
  claim if result is some(slip) {
    lines.has(slip.found)
      and (any line in lines { line.event.pattern == slip.pattern() })
      and slip.found.event.pattern != slip.expected.pattern
  }

  at = in_step(cycles, 0, lines)
  found = try lines.get(at)
  pattern = cycles.due(at)
  expected = Event { pattern, index: lines[..at].count(line => line.event.pattern == pattern) }
  from = if at == 0 { 0 } else { lines[at - 1].line + 1 }
  if resumes(cycles, at + 1, lines[at..], pattern) {
    return Slip { kind: :dropped, expected, found, from }
  }

  // In the last cycle of a steady loop, a repeat is one too many. Here it would go unnoticed.
  rest = lines[at + 1..]
  is_last_repeat = found.event.index >= references.counts(found.event.pattern).fewest
    and in_step(cycles, at, rest) == rest.size
  is_extra = is_last_repeat or resumes(cycles, at, rest, found.event.pattern)
  if is_extra { Slip { kind: :extra, expected, found, from } } else { none }
}

// Whether the lines follow the loop from this place, as far as its shortest reference goes, and
// until the slip's message has come again.
fn resumes(cycles: Loop, place: Size, lines: [Sighting], slipped: Pattern) -> Bool {
  count = in_step(cycles, place, lines)
  (count == lines.size or place + count >= cycles.shortest)
    and lines[..count].any(line => line.event.pattern == slipped)
}

// Returns how many of the lines follow the loop from this place.
fn in_step(cycles: Loop, place: Size, lines: [Sighting]) -> Size {
  var at = 0
  while at < lines.size and lines[at].event.pattern == cycles.due(place + at) { at += 1 }
  at
}

// Whether the slip's entry would be true of every reference. Past the shortest one's end, it isn't.
fn can_cite(references: References, run: Trace, slip: Slip) -> Bool {
  proved require run.has(slip.found), slip.found.event.pattern != slip.expected.pattern
  claim result == is_citable(references, run, slip)

  Slip { kind, expected, found, .. } = slip
  Event { pattern, index } = found.event
  comes_before(run, found.event, expected) and match kind {
    :dropped => references.traces.all(reference => comes_before(reference, expected, found.event))
    :extra => follows_just(run, expected, pattern, index + 1)
      and references.traces.all(reference => follows_just(reference, expected, pattern, index))
  }
}

// Whether the event comes after just `count` of this message's lines.
fn follows_just(run: Trace, event: Event, pattern: Pattern, count: Size) -> Bool {
  claim result == has_ahead(run, event, pattern, count)

  run.line_of(event) is not none
    and (count == 0 or comes_before(run, Event { pattern, index: count - 1 }, event))
    and not comes_before(run, Event { pattern, index: count }, event)
}

fn comes_before(run: Trace, earlier: Event, later: Event) -> Bool {
  run.line_of(earlier) is some(first) and run.line_of(later) is some(second) and first < second
}
