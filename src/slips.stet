// A message's nth line is compared with its nth in the references, so one line that's dropped from
// a loop or added to it would put all the later ones out of step. This finds such a slip, and
// numbers the run's events as if it hadn't happened.
part slips_rules, slips_found, slips_in_loops

import ./loops { Loop, Loops }
import ./milestones { Milestones }
import ./references { References }
import ./trace { Event, Pattern, Sighting, Trace }

// The run's steady lines, or those of one loop, first differ from the references' at `found`, where
// `expected` was due. `from` is the line after the last one that agreed.
pub data Slip { kind: Kind, expected: Event, found: Sighting, from: Size }

// Either `expected` was dropped, or `found` is extra.
pub type Kind = dropped | extra

// The message that was dropped or repeated.
pub fn Slip.pattern(self) -> Pattern {
  if @kind is :dropped { @expected.pattern } else { @found.event.pattern }
}

// Undoes at most one slip among the steady lines, and one in each loop whose length varies.
pub fn mend(references: References, milestones: Milestones, loops: Loops, run: Trace) -> Mended {
  from run
  proved require milestones.knows_steady(references), loops.are_unsteady(references)
  claim identical(result.printed, run) and is_rightly_mended(references, result)
  claim is_rightly_named(references, run, result.steady_slip(references))

  var all = find_in_loops(references, loops, run)
  if find(references, milestones, run) is some(slip) { all[slip.pattern()] = slip }
  Mended { printed: run, slips: all }
}

// Returns none unless every reference has its steady lines in the same order, and undoing one slip
// makes the run's a start of that order.
fn find(references: References, milestones: Milestones, run: Trace) -> Slip? {
  proved require milestones.knows_steady(references)
  claim if result is some(slip) { is_slip(references, run, slip) }
  claim is_rightly_named(references, run, result)

  order = Order {
    references,
    milestones,
    lines: milestones.steady_among(references.traces[0].sightings()),
  }

  printed = milestones.steady_among(run.sightings())
  at = agreement(order.lines, printed)
  prove every slip: Slip {
    if is_lone_slip(references, run, slip) {
      at < order.lines.size
        and at < printed.size
        and slip.expected == order.lines[at].event
        and slip.found == printed[at]
    }
  } by {
    parts_only_at(references, run, order.lines, printed, at, slip)
  }

  if at == order.lines.size or at == printed.size { return none }

  proof parts_at(references, run, order.lines, printed, at)
  from = if at == 0 { 0 } else { printed[at - 1].line + 1 }
  dropped = Slip { kind: :dropped, expected: order.lines[at].event, found: printed[at], from }
  extra = Slip { ..dropped, kind: :extra }
  prove every lone: Slip {
    if is_lone_slip(references, run, lone) {
      is_lone_slip(references, run, if lone.kind is :dropped { dropped } else { extra })
    }
  } by {
    ignores_from(references, run, lone, from)
  }

  slip = if order.admits(run, dropped) {
    dropped
  } else if order.admits(run, extra) {
    extra
  } else {
    return none
  }

  if not order.is_always_kept() { return none }
  proof is_established(references, run, slip)
  slip
}

// `lines` are the first reference's steady lines.
type Order { references: read References, milestones: read Milestones, lines: List<Sighting> }
  claim @milestones.knows_steady(@references)
  claim are_steady_lines(@references, @references.traces[0], @lines)

// Whether the slip's message comes again, and undoing the slip makes the run's steady lines a start
// of this order.
fn Order.admits(self, run: Trace, slip: Slip) -> Bool {
  spec undone = Undone { printed: run, slip }

  claim result == (prints_again(run, slip) and follows_first(@references, undone))

  if not comes_again(run, slip) { return false }
  mended = Mended { printed: run, slips: Map.of_pairs([(slip.pattern(), slip)]) }
  prove every event: Event { mended.is_dropped(event) == undone.is_dropped(event) }
  prove every sighting: Sighting { mended.has(sighting) == undone.has(sighting) }
  due = @lines.filter(sighting => not mended.is_dropped(sighting.event))
  seen = @milestones.steady_among(mended.sightings())
  if agreement(due, seen) < seen.size {
    proof leaves_order(@references, undone, due, seen, agreement(due, seen))
    return false
  }

  proof starts_order(@references, undone, due, seen)
  true
}

fn comes_again(run: Trace, slip: Slip) -> Bool {
  match slip.kind {
    :dropped => run.count(slip.expected.pattern) > slip.expected.index
    :extra => run.count(slip.found.event.pattern) - 1 > slip.found.event.index
  }
}

// Returns how many events the two have in common at their starts.
fn agreement(due: [Sighting], seen: [Sighting]) -> Size {
  claim result <= min(due.size, seen.size)
  claim every at in 0..result { due[at].event == seen[at].event }
  claim if result < min(due.size, seen.size) { due[result].event != seen[result].event }

  var at = 0
  while at < min(due.size, seen.size) and due[at].event == seen[at].event { at += 1 }
  at
}

fn Order.is_always_kept(self) -> Bool {
  claim if result { @references.has_one_order() } by { all_keep(@references, @lines) }
  claim if @references.has_one_order() { result } by { one_order_is_kept(@references, @lines) }

  @references.traces.all(reference => keeps_order(reference, @lines))
}

fn keeps_order(reference: Trace, order: [Sighting]) -> Bool {
  claim result == is_kept_by(reference, order)

  var last = -1
  for due in order {
    line = reference.line_of(due.event) else panic("every reference has each steady event")
    if line <= last { return false }
    last = line
  }

  true
}

// A run as if its slips hadn't happened. Each is kept under the message that was dropped or
// repeated. The lines are still the run's own, so an event that was dropped is counted but has no
// line, and an extra line has no event.
pub data Mended { printed: read Trace, slips: Map<Pattern, Slip> = Map() }

pub fn Mended.count(self, pattern: Pattern) -> Size {
  @renumbered(Event { pattern, index: @printed.count(pattern) }).index
}

pub fn Mended.is_dropped(self, event: Event) -> Bool {
  @slips.get(event.pattern) is some(Slip { kind: :dropped, expected, .. }) and event == expected
}

pub fn Mended.line_of(self, event: Event) -> Size? {
  claim (result is not none) == (event.index < @count(event.pattern) and not @is_dropped(event))
  claim if result is some(line) { @has(Sighting { event, line }) }

  if event.index >= @count(event.pattern) or @is_dropped(event) { return none }
  @printed.line_of(Event { ..event, index: @own_index(event) })
}

// In the order that they were printed.
pub fn Mended.sightings(self) -> List<Sighting> {
  claim every sighting in result { @has(sighting) }
  claim every sighting: Sighting {
    if @has(sighting) { result.has(sighting) }
  }

  claim trace.is_in_order(result)

  var sightings = List<Sighting>()
  all = @printed.sightings()
  for at, own in all {
    invariant every sighting in sightings {
      @has(sighting) and at > 0 and sighting.line <= all[at - 1].line
    }

    invariant every done in all[..at] {
      @is_extra(done.event) or sightings.has(Sighting { ..done, event: @renumbered(done.event) })
    }

    invariant trace.is_in_order(sightings)

    if not @is_extra(own.event) {
      sightings.push(Sighting { ..own, event: @renumbered(own.event) })
    }
  }

  prove every sighting: Sighting {
    if @has(sighting) { sightings.has(sighting) }
  } by {
    prove all.has(Sighting {
      ..sighting,
      event: Event { ..sighting.event, index: @own_index(sighting.event) },
    })
  }

  sightings
}

// This and `renumbered` take an event as the run itself counts it.
fn Mended.is_extra(self, own: Event) -> Bool {
  @slips.get(own.pattern) is some(Slip { kind: :extra, found, .. }) and own == found.event
}

fn Mended.renumbered(self, own: Event) -> Event {
  Event { pattern, index } = own
  shift = match @slips.get(pattern) {
    some(Slip { kind: :dropped, expected, .. })
      if pattern == expected.pattern and index >= expected.index => 1
    some(Slip { kind: :extra, found, .. })
      if pattern == found.event.pattern and index > found.event.index => -1
    else => 0
  }

  Event { pattern, index: index + shift }
}

// The inverse of `renumbered`.
fn Mended.own_index(self, event: Event) -> Int {
  Event { pattern, index } = event
  match @slips.get(pattern) {
    some(Slip { kind: :dropped, expected, .. })
      if pattern == expected.pattern and index > expected.index => index - 1
    some(Slip { kind: :extra, found, .. })
      if pattern == found.event.pattern and index >= found.event.index => index + 1
    else => index
  }
}
