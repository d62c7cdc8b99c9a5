// Compares one stream of a run with the same stream of the references. Nothing here sees two
// streams at once, so no order can be inferred between them.
import ./milestones { Milestones }
import ./references { References }
import ./trace { Event, Pattern, Sighting, Trace }
import ./witnesses { Witnesses }

// `event` came before `by` in every reference, but the run printed `by` without it.
pub data Overtaking { event: Event, by: Sighting }

// `count` occurrences of a pattern, from `first` on, that every reference has and the run doesn't.
pub data Shortfall { first: Event, count: Size }

// `noticed` is where the pattern fell behind for good, and `passed_by` always came after all of the
// missing events.
pub data Skip { missing: Shortfall, noticed: Overtaking, passed_by: Sighting }

// The sighting of `too_many` is the first occurrence that no reference got to.
pub type Departure =
  | skipped(Skip)
  | reordered(Overtaking)
  | unexpected(Sighting)
  | too_many(Sighting)

// Returns the line at which the run can first be seen to depart.
pub fn Departure.line(self) -> Size {
  match self {
    :skipped(skip) => skip.noticed.by.line
    :reordered(overtaking) => overtaking.by.line
    :unexpected(sighting) | :too_many(sighting) => sighting.line
  }
}

// A finding is weak if the references vary in that respect themselves, so it may well be chance.
pub data Finding { departure: Departure, is_weak: Bool }

// `unreached` has the missing events that nothing overtook. The findings are in the run's order,
// and otherwise both lists are in the order that their events were due.
pub data Comparison { findings: List<Finding>, unreached: List<Shortfall> }

pub fn compare(references: References, run: Trace) -> Comparison {
  evidence = Evidence.gather(references, run)
  var findings = List<Finding>(), unreached = List<Shortfall>()
  for pattern in references.expected() {
    skip = evidence.skip(pattern)
    if skip is some(found) { findings.push(evidence.weigh_skip(found)) }

    // The occurrences that a skip made late are part of that finding.
    unexplained = skip?.noticed.event.index else run.count(pattern)
    if evidence.reordering(pattern, unexplained) is some(finding) { findings.push(finding) }

    reached = run.count(pattern) + (skip?.missing.count else 0)
    fewest = references.counts(pattern).fewest
    if reached < fewest {
      unreached.push(Shortfall {
        first: Event { pattern, index: reached },
        count: fewest - reached,
      })
    }
  }

  for pattern in run.patterns() {
    if surplus(references, run, pattern) is some(finding) { findings.push(finding) }
  }

  findings.sort_by(finding => match finding.departure {
    :skipped(Skip { noticed: late, .. }) | :reordered(late) =>
      (late.by.line, references.due(late.event))
    :unexpected(sighting) | :too_many(sighting) => (sighting.line, 0)
  })

  unreached.sort_by(shortfall => references.due(shortfall.first))
  Comparison { findings, unreached }
}

fn surplus(references: References, run: Trace, pattern: Pattern) -> Finding? {
  counts = references.counts(pattern)
  event = Event { pattern, index: counts.most }
  sighting = Sighting { event, line: try run.line_of(event) }
  Finding {
    departure: if counts.most == 0 { :unexpected(sighting) } else { :too_many(sighting) },
    is_weak: run.count(pattern) - counts.most <= counts.spread(),
  }
}

// The run's milestones, as witnesses. `progress` is `fixed` without the repeats of a pattern that
// the run printed more often than any reference, as it does a heartbeat while it hangs.
type Evidence {
  references: read References,
  run: read Trace,
  milestones: Milestones,
  fixed: Witnesses,
  progress: Witnesses,
  drifting: Witnesses,
}

fn Evidence.gather(references: References, run: Trace) -> Evidence {
  milestones = Milestones.of(references)
  sightings = run.sightings()
  fixed = sightings.filter(sighting => milestones.kind(sighting.event) is some(:fixed))
  drifting = sightings.filter(sighting => milestones.kind(sighting.event) is some(:drifting))
  progress = fixed.filter(sighting => not is_overrun(references, run, sighting.event))
  Evidence {
    references,
    run,
    milestones,
    fixed: Witnesses.new(references, fixed),
    progress: Witnesses.new(references, progress),
    drifting: Witnesses.new(references, drifting),
  }
}

fn is_overrun(references: References, run: Trace, event: Event) -> Bool {
  event.index > 0 and run.count(event.pattern) > references.counts(event.pattern).most
}

// Returns a line which shows that the run went on past a missing event's place.
fn Evidence.passed(self, event: Event) -> Sighting? {
  end = @run.lines.size
  @progress.first(event, 0, end) else @drifting.first(event, 0, end)
}

fn Evidence.skip(self, pattern: Pattern) -> Skip? {
  first = Event { pattern, index: @run.count(pattern) }
  overtaking = Overtaking { event: first, by: try @passed(first) }
  var count = 1, passed_by = overtaking.by
  while @passed(Event { pattern, index: first.index + count }) is some(witness) {
    count += 1
    passed_by = witness
  }

  Skip { missing: Shortfall { first, count }, noticed: @trace_back(overtaking), passed_by }
}

// If a loop drops a message once, the missing event is the last of its pattern, and each one since
// the drop is late. So this goes back to the start of that unbroken series.
fn Evidence.trace_back(self, last: Overtaking) -> Overtaking {
  pattern = last.event.pattern
  if not @references.counts(pattern).is_steady() { return last }

  var earliest = last
  for index in reverse 0..last.event.index {
    earliest = @overtaking(@fixed, Event { pattern, index }) else break
  }

  earliest
}

// Returns none unless the run printed the event, and one of these witnesses before it.
fn Evidence.overtaking(self, witnesses: Witnesses, event: Event) -> Overtaking? {
  line = try @run.line_of(event)
  Overtaking { event, by: try witnesses.first(event, 0, line) }
}

// Returns a late milestone among a pattern's first `count` occurrences. It looks for a strong
// finding first, so that a weak one doesn't hide it.
fn Evidence.reordering(self, pattern: Pattern, count: Size) -> Finding? {
  var weak: Overtaking? = none
  for index in 0..count {
    event = Event { pattern, index }
    kind = @milestones.kind(event) else break
    late = @overtaking(@fixed, event)
    if kind is :fixed and late is some(found) and @clear_overtaking(found) is some(clear) {
      return Finding { departure: :reordered(clear), is_weak: false }
    }

    if weak is none { weak = late else @overtaking(@drifting, event) }
  }

  Finding { departure: :reordered(try weak), is_weak: true }
}

fn Evidence.clear_overtaking(self, late: Overtaking) -> Overtaking? {
  event = late.event
  by = try @fixed.sample(event, late.by.line, try @run.line_of(event), witness => {
    @milestones.is_clear_order(@references, event, witness)
  })

  Overtaking { event, by }
}

fn Evidence.weigh_skip(self, skip: Skip) -> Finding {
  first = skip.missing.first
  is_slight = first.index > 0 and skip.missing.count <= @references.counts(first.pattern).spread()
  Finding { departure: :skipped(skip), is_weak: is_slight or not @is_clearly_passed(first) }
}

fn Evidence.is_clearly_passed(self, event: Event) -> Bool {
  clear = @progress.sample(event, 0, @run.lines.size, witness => {
    @milestones.is_anchored(@references, witness)
      or @milestones.is_clear_order(@references, event, witness)
  })

  clear is not none
}
