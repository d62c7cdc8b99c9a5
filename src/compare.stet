// Compares one stream of a run with the same stream of the references. Nothing here sees two
// streams at once, so no order can be inferred between them.
part compare_rules, compare_earliest

import ./loops { Loops }
import ./milestones { Milestones }
import ./references { References }
import ./slips { Mended, Slip, is_rightly_mended }
import ./trace { Event, Pattern, Sighting, Trace }
import ./witnesses { Witnesses }

// `event` came before `by` in every reference, but the run printed `by` without it.
pub data Overtaking { event: Event, by: Sighting }

// `count` occurrences of a pattern, from `first` on, that every reference has and the run doesn't.
pub data Shortfall { first: Event, count: Size }

// `noticed` is where the pattern fell behind for good, and `passed_by` always came after all of the
// missing events.
pub data Skip { missing: Shortfall, noticed: Overtaking, passed_by: Sighting }

// The sighting of `too_many` is the first occurrence that no reference got to. That of `extra`
// is a slip, which came where every reference has `expected`.
pub type Departure =
  | skipped(Skip)
  | reordered(Overtaking)
  | unexpected(Sighting)
  | too_many(Sighting)
  | extra(Sighting, expected: Event)

// Returns the line at which the run can first be seen to depart.
pub fn Departure.line(self) -> Size {
  match self {
    :skipped(skip) => skip.noticed.by.line
    :reordered(overtaking) => overtaking.by.line
    :unexpected(sighting) | :too_many(sighting) | :extra(sighting, _) => sighting.line
  }
}

// A finding is weak if the references vary in that respect themselves, so it may well be chance.
pub data Finding { departure: Departure, is_weak: Bool }

// `unreached` has the missing events that nothing overtook. The findings are in the run's order,
// and otherwise both lists are in the order that their events were due. Events are numbered as in
// `run`, as if its slips hadn't happened.
pub data Comparison { run: Mended, findings: List<Finding>, unreached: List<Shortfall> }

pub fn compare(references: References, printed: Trace) -> Comparison {
  spec judged = result.run

  claim identical(judged.printed, printed)

  // A slip broke an order that held in every reference, and it alone put the steady lines out of
  // step.
  claim is_rightly_mended(references, judged)

  // A lone slip is always found. It's a strong departure, and no other is among steady messages.
  claim slips.is_rightly_named(references, printed, judged.steady_slip(references))
  claim if judged.steady_slip(references) is some(slip) {
    (any finding in result.findings { names_slip(slip, finding.departure) and not finding.is_weak })
      and every finding in result.findings {
        names_slip(slip, finding.departure) or not is_among_steady(references, finding.departure)
      }
  }

  // Whatever is cited held in every reference, and the run broke it.
  claim every finding in result.findings { is_borne_out(references, judged, finding.departure) }

  // A run that merely ended early is accused of nothing.
  claim if only_ended_early(references, printed) { result.findings.is_empty() }

  // What's listed apart is missing, and the run shows no progress past it.
  claim every shortfall in result.unreached { is_unreached(references, judged, shortfall) }

  // No missing event and no surplus goes unreported.
  claim every event: Event {
    if is_missing(references, judged, event) { lists(result.findings, result.unreached, event) }
  }

  claim every pattern: Pattern {
    if printed.count(pattern) > references.counts(pattern).most {
      has_surplus(result.findings, pattern)
    }
  }

  // Nor does any broken order between milestones.
  claim every broken: Overtaking {
    if is_reordering(references, judged, broken) {
      any finding in result.findings { is_behind(finding, broken.event.pattern) }
    }
  }

  // Nor does any within a loop whose length varies, and that's a strong departure.
  claim every broken: Overtaking {
    if is_broken_in_loop(references, Loops.of(references), judged, broken) {
      is_strongly_behind(result.findings, broken.event.pattern)
    }
  }

  // The earliest comes first, and no departure is noticed later than a steady line shows it.
  claim are_in_order(result.findings)
  claim every broken: Overtaking {
    if is_shown_by_steady(references, judged, broken) {
      any finding in result.findings { is_in_time(references, finding, broken) }
    }
  }

  claim every sighting: Sighting {
    if is_unheard_of(references, judged, sighting) {
      any finding in result.findings { is_surplus_by(references, finding, sighting) }
    }
  }

  evidence = Evidence.gather(references, printed)
  run = evidence.run
  found = evidence.shortcomings()
  var findings = found.findings + surpluses(references, run), unreached = found.unreached
  prove every finding in findings {
    run.steady_slip(references) is none or not is_among_steady(references, finding.departure)
  } by {
    if run.steady_slip(references) is some(slip) {
      slip_explains(references, run, slip, finding.departure)
    }
  }

  for _, slip in run.slips {
    findings.push(Finding { departure: evidence.slipped(slip), is_weak: false })
  }

  // A dropped line's finding is its slip's.
  prove every event: Event {
    if run.is_dropped(event) { is_strongly_behind(findings, event.pattern) }
  }

  findings.sort_by(finding => match finding.departure {
    :skipped(Skip { noticed: late, .. }) | :reordered(late) =>
      (late.by.line, references.due(late.event))
    :unexpected(sighting) | :too_many(sighting) | :extra(sighting, _) => (sighting.line, 0)
  })

  unreached.sort_by(shortfall => references.due(shortfall.first))
  prove if only_ended_early(references, printed) and findings.size > 0 { false } by {
    nothing_slipped(references, run)
    nothing_is_borne_out(references, printed, findings[0].departure)
  }

  Comparison { run, findings, unreached }
}

fn surpluses(references: References, run: Mended) -> List<Finding> {
  proved require is_rightly_mended(references, run)
  claim every finding in result { is_borne_out(references, run, finding.departure) }
  claim every finding in result { is_apart_from_slip(run, finding.departure) }
  claim every pattern: Pattern {
    if min(run.count(pattern), run.printed.count(pattern)) > references.counts(pattern).most {
      has_surplus(result, pattern)
    }
  }

  claim every sighting: Sighting {
    if is_unheard_of(references, run, sighting) {
      any finding in result { is_surplus_by(references, finding, sighting) }
    }
  }

  var findings = List<Finding>()
  patterns = run.printed.patterns()
  for at, pattern in patterns {
    invariant every sighting: Sighting {
      if patterns[..at].has(sighting.event.pattern) and is_unheard_of(references, run, sighting) {
        any finding in findings { is_surplus_by(references, finding, sighting) }
      }
    }

    if surplus(references, run, pattern) is some(finding) { findings.push(finding) }
  }

  findings
}

fn surplus(references: References, run: Mended, pattern: Pattern) -> Finding? {
  proved require is_rightly_mended(references, run)
  claim if result is some(finding) {
    is_borne_out(references, run, finding.departure)
      and is_surplus_of(finding, pattern)
      and is_apart_from_slip(run, finding.departure)
  } else {
    min(run.count(pattern), run.printed.count(pattern)) <= references.counts(pattern).most
  }

  claim every sighting: Sighting {
    if sighting.event.pattern == pattern and is_unheard_of(references, run, sighting) {
      result is some(finding) and is_surplus_by(references, finding, sighting)
    }
  }

  // A line that was dropped is counted, but can't be what makes its message too frequent.
  counts = references.counts(pattern)
  if run.printed.count(pattern) <= counts.most { return none }

  event = Event { pattern, index: counts.most }
  sighting = Sighting { event, line: try run.line_of(event) }
  prove every later: Sighting {
    if later.event.pattern == pattern and is_unheard_of(references, run, later) {
      sighting.line <= later.line
    }
  } by {
    run.counts_upward(sighting, later)
  }

  Finding {
    departure: if counts.most == 0 { :unexpected(sighting) } else { :too_many(sighting) },
    is_weak: run.count(pattern) - counts.most <= counts.spread(),
  }
}

// The run's milestones, as witnesses. `progress` is `fixed` without the repeats of a pattern that
// the run printed more often than any reference, as it does a heartbeat while it hangs. `in_loops`
// has each loop's lines, which are only witnesses against one another.
type Evidence {
  references: read References,
  run: Mended,
  milestones: Milestones,
  fixed: Witnesses,
  progress: Witnesses,
  drifting: Witnesses,
  loops: Loops,
  in_loops: List<Witnesses>,
}
  claim is_rightly_mended(@references, @run) and @loops.are_unsteady(@references)
  claim are_from(@references, @run, @fixed)
  claim are_from(@references, @run, @progress)
  claim are_from(@references, @run, @drifting)
  claim every number, witnesses in @in_loops {
    are_from(@references, @run, witnesses)
      and every candidate in witnesses.candidates { @loops.number(candidate.event) == some(number) }
  }
  claim every sighting: Sighting {
    if @run.has(sighting) and shows_progress(@references, @run, sighting.event) {
      @progress.candidates.has(sighting) or @drifting.candidates.has(sighting)
    }
  }
  claim every sighting: Sighting {
    if @run.has(sighting) and @loops.number(sighting.event) is some(number) {
      number < @in_loops.size and @in_loops[number].candidates.has(sighting)
    }
  }
  claim @milestones.knows_all(@references)
  claim every sighting: Sighting {
    if @run.has(sighting)
        and @references.is_steady(sighting.event.pattern)
        and @references.is_milestone(sighting.event) {
      @fixed.candidates.has(sighting)
        and if shows_progress(@references, @run, sighting.event) {
          @progress.candidates.has(sighting)
        }
    }
  }

  claim @milestones.knows_steady(@references) and @milestones.knows_places(@references)
  claim every sighting in @fixed.candidates { @milestones.kind(sighting.event) is some(:fixed) }
  claim every sighting in @progress.candidates { @milestones.kind(sighting.event) is some(:fixed) }
  claim every sighting: Sighting {
    if @run.has(sighting) and @references.is_milestone(sighting.event) {
      @fixed.candidates.has(sighting) or @drifting.candidates.has(sighting)
    }
  }

spec fn are_from(references: References, run: Mended, witnesses: Witnesses) -> Bool {
  identical(witnesses.references, references)
    and every candidate in witnesses.candidates { run.has(candidate) }
}

fn Evidence.gather(references: References, printed: Trace) -> Evidence {
  claim identical(result.references, references) and identical(result.run.printed, printed)
  claim slips.is_rightly_named(references, printed, result.run.steady_slip(references))
  claim identical(result.loops, Loops.of(references))

  milestones = Milestones.of(references)
  loops = Loops.of(references)
  run = slips.mend(references, milestones, loops, printed)
  sightings = run.sightings()
  fixed = sightings.filter(sighting => milestones.kind(sighting.event) is some(:fixed))
  drifting = sightings.filter(sighting => milestones.kind(sighting.event) is some(:drifting))
  progress = fixed.filter(sighting => not is_overrun(references, run, sighting.event))
  in_loops = loop_witnesses(references, loops, sightings)
  Evidence {
    references,
    run,
    milestones,
    fixed: Witnesses.new(references, fixed),
    progress: Witnesses.new(references, progress),
    drifting: Witnesses.new(references, drifting),
    loops,
    in_loops,
  }
}

fn loop_witnesses(references: References, loops: Loops, sightings: [Sighting]) -> List<Witnesses> {
  from references
  proved require trace.is_in_order(sightings)
  claim every number, witnesses in result {
    identical(witnesses.references, references) and every candidate in witnesses.candidates {
      sightings.has(candidate) and loops.number(candidate.event) == some(number)
    }
  }

  claim every sighting in sightings {
    if loops.number(sighting.event) is some(number) {
      number < result.size and result[number].candidates.has(sighting)
    }
  }

  if loops.all.is_empty() { return [] }

  var all = List<Witnesses>()
  parts = loops.split(sightings.filter(sighting => loops.number(sighting.event) is not none))
  for lines in parts { all.push(Witnesses.new(references, lines)) }
  all
}

fn is_overrun(references: References, run: Mended, event: Event) -> Bool {
  event.index > 0 and run.count(event.pattern) > references.counts(event.pattern).most
}

// The expected events that are missing or late, in no particular order.
data Shortcomings { findings: List<Finding>, unreached: List<Shortfall> }

fn Evidence.shortcomings(self) -> Shortcomings {
  claim every finding in result.findings { is_borne_out(@references, @run, finding.departure) }
  claim every finding in result.findings { is_apart_from_slip(@run, finding.departure) }
  claim every broken: Overtaking {
    if is_reordering(@references, @run, broken) {
      any finding in result.findings { is_behind(finding, broken.event.pattern) }
    }
  }

  claim every broken: Overtaking {
    if is_shown_by_steady(@references, @run, broken) {
      any finding in result.findings { is_in_time(@references, finding, broken) }
    }
  }

  claim every broken: Overtaking {
    if is_broken_in_loop(@references, @loops, @run, broken) and not @run.is_dropped(broken.event) {
      is_strongly_behind(result.findings, broken.event.pattern)
    }
  }

  claim every shortfall in result.unreached { is_unreached(@references, @run, shortfall) }
  claim every event: Event {
    if is_missing(@references, @run, event) and not @run.is_dropped(event) {
      lists(result.findings, result.unreached, event)
    }
  }

  var findings = List<Finding>(), unreached = List<Shortfall>()
  expected = @references.expected()
  for at, pattern in expected {
    invariant every event: Event {
      if expected[..at].has(event.pattern)
          and is_missing(@references, @run, event)
          and not @run.is_dropped(event) {
        lists(findings, unreached, event)
      }
    }

    invariant every broken: Overtaking {
      if expected[..at].has(broken.event.pattern) and is_reordering(@references, @run, broken) {
        any finding in findings { is_behind(finding, broken.event.pattern) }
      }
    }

    invariant every broken: Overtaking {
      if expected[..at].has(broken.event.pattern)
          and is_shown_by_steady(@references, @run, broken) {
        any finding in findings { is_in_time(@references, finding, broken) }
      }
    }

    invariant every broken: Overtaking {
      if expected[..at].has(broken.event.pattern)
          and is_broken_in_loop(@references, @loops, @run, broken)
          and not @run.is_dropped(broken.event) {
        is_strongly_behind(findings, broken.event.pattern)
      }
    }

    skip = @skip(pattern)
    is_weak = skip is some(found) and @is_weak_skip(found)
    if skip is some(found) {
      findings.push(Finding { departure: :skipped(found), is_weak })
    }

    if @unreached(pattern, skip?.missing.count else 0) is some(shortfall) {
      unreached.push(shortfall)
    }

    // The occurrences that a skip made late are part of that finding, but a weak skip mustn't hide
    // a strong reordering.
    unexplained = skip?.noticed.event.index else @run.count(pattern)
    searched = if is_weak { @run.count(pattern) } else { unexplained }
    if @reordering(pattern, searched, unexplained) is some(finding) { findings.push(finding) }
  }

  Shortcomings { findings, unreached }
}

// A dropped line is noticed at the first fixed milestone that overtook it, as any skip is.
fn Evidence.slipped(self, slip: Slip) -> Departure {
  proved require @run.slips.get(slip.pattern()) == some(slip)
  claim is_borne_out(@references, @run, result)
  claim names_slip(slip, result)

  Slip { kind, expected, found, from } = slip
  if kind is :extra { return :extra(found, expected) }

  by = @fixed.first(expected, from, found.line) else found
  missing = Shortfall { first: expected, count: 1 }
  :skipped(Skip { missing, noticed: Overtaking { event: expected, by }, passed_by: by })
}

// Returns a line which shows that the run went on past a missing event's place.
fn Evidence.passed(self, event: Event) -> Sighting? {
  claim if result is some(witness) {
    @run.has(witness) and @references.always_precedes(event, witness.event)
  } else {
    not is_passed(@references, @run, event)
  }

  claim every by in @progress.candidates {
    if @references.always_precedes(event, by.event) {
      result is some(witness) and witness.line <= by.line
    }
  }

  claim if @is_passed_in_loop(event) { result is not none }

  end = @run.printed.lines.size
  sure = @progress.first(event, 0, end)
  @loop_witness(event, sure?.line else end) else sure else @drifting.first(event, 0, end)
}

// Returns the first witness against the event from its own loop, of those before line `end`.
fn Evidence.loop_witness(self, event: Event, end: Size) -> Sighting? {
  claim if result is some(witness) {
    @run.has(witness) and @references.always_precedes(event, witness.event) and witness.line < end
  }

  claim every by: Sighting {
    if is_broken_in_loop(@references, @loops, @run, Overtaking { event, by }) and by.line < end {
      result is not none
    }
  }

  @in_loops[try @loops.number(event)].first(event, 0, end)
}

spec fn Evidence.is_late_in_loop(self, broken: Overtaking) -> Bool {
  is_broken_in_loop(@references, @loops, @run, broken) and is_late(@references, @run, broken)
}

spec fn Evidence.is_passed_in_loop(self, event: Event) -> Bool {
  any by: Sighting {
    is_broken_in_loop(@references, @loops, @run, Overtaking { event, by })
  }
}

// Returns none unless the run printed the event, and a later line of its own loop before it.
fn Evidence.late_in_loop(self, event: Event) -> Overtaking? {
  claim if result is some(late) {
    late.event == event
      and is_late(@references, @run, late)
      and is_broken_in_loop(@references, @loops, @run, late)
  } else {
    @run.line_of(event) is none or not @is_passed_in_loop(event)
  }

  @overtaking(@in_loops[try @loops.number(event)], event)
}

fn Evidence.skip(self, pattern: Pattern) -> Skip? {
  claim if result is some(skip) {
    skip.missing.first == Event { pattern, index: @run.count(pattern) }
      and is_skipped(@references, @run, skip)
      and not @run.is_dropped(skip.noticed.event)
      and skip.noticed.event.index <= @run.count(pattern)
      and is_earliest(@references, @run, skip.noticed)
  }

  claim every broken: Overtaking {
    if is_outrun(@references, @run, broken) and broken.event.pattern == pattern {
      result is not none
    }
  }

  claim every broken: Overtaking {
    if is_broken_in_loop(@references, @loops, @run, broken)
        and broken.event.pattern == pattern
        and broken.event.index >= @run.count(pattern) {
      result is some(skip) and @is_passed_in_loop(skip.noticed.event)
    }
  }

  claim not is_passed(@references, @run, Event {
    pattern,
    index: @run.count(pattern) + (result?.missing.count else 0),
  })

  first = Event { pattern, index: @run.count(pattern) }
  prove every broken: Overtaking {
    if is_outrun(@references, @run, broken) and broken.event.pattern == pattern {
      is_passed(@references, @run, first)
    }
  } by {
    precedes_too(@references, first, broken)
  }

  prove every broken: Overtaking {
    if is_broken_in_loop(@references, @loops, @run, broken)
        and broken.event.pattern == pattern
        and broken.event.index >= first.index {
      @is_passed_in_loop(first)
    }
  } by {
    precedes_too(@references, first, broken)
    prove is_broken_in_loop(@references, @loops, @run, Overtaking { ..broken, event: first })
  }

  overtaking = Overtaking { event: first, by: try @passed(first) }
  proof first_missing_is_earliest(self, overtaking)
  var count = 1, passed_by = overtaking.by
  while @passed(Event { pattern, index: first.index + count }) is some(witness) {
    invariant count >= 1 and @run.has(passed_by)

    count += 1
    passed_by = witness
  }

  Skip { missing: Shortfall { first, count }, noticed: @trace_back(overtaking), passed_by }
}

// Returns the pattern's missing events that come after the skipped ones.
fn Evidence.unreached(self, pattern: Pattern, skipped: Size) -> Shortfall? {
  reached = @run.count(pattern) + skipped
  fewest = @references.counts(pattern).fewest
  if reached >= fewest { return none }
  Shortfall { first: Event { pattern, index: reached }, count: fewest - reached }
}

// If a loop drops a message once, the missing event is the last of its pattern, and each one since
// the drop is late. So this goes back to the start of that unbroken series.
fn Evidence.trace_back(self, last: Overtaking) -> Overtaking {
  proved require is_overtaken(@references, @run, last)
  claim is_overtaken(@references, @run, result) and result.event.pattern == last.event.pattern
  claim @run.is_dropped(last.event) or not @run.is_dropped(result.event)
  claim result.event.index <= last.event.index
  claim if @is_passed_in_loop(last.event) { @is_passed_in_loop(result.event) }
  claim if is_earliest(@references, @run, last) { is_earliest(@references, @run, result) }

  pattern = last.event.pattern
  is_steady = @references.counts(pattern).is_steady()
  var earliest = last
  for index in reverse 0..last.event.index {
    event = Event { pattern, index }
    if @run.is_dropped(event) { continue }
    if is_steady {
      earliest = @overtaking(@fixed, event) else break
    } else {
      late = @late_in_loop(event) else break
      earliest = Overtaking { event, by: @fixed.first(event, 0, late.by.line) else late.by }
    }

    proof first_late_is_earliest(self, earliest)
  }

  earliest
}

// Returns none unless the run printed the event, and one of these witnesses before it.
fn Evidence.overtaking(self, witnesses: Witnesses, event: Event) -> Overtaking? {
  proved require are_from(@references, @run, witnesses)
  claim if result is some(late) {
    late.event == event and is_late(@references, @run, late) and witnesses.candidates.has(late.by)
  }

  claim every by in witnesses.candidates {
    if is_late(@references, @run, Overtaking { event, by }) {
      result is some(late) and late.by.line <= by.line
    }
  }

  line = try @run.line_of(event)
  Overtaking { event, by: try witnesses.first(event, 0, line) }
}

// Returns a late milestone among a pattern's first `count` occurrences. It looks for a strong
// finding first, so that a weak one doesn't hide it. Only the first `unexplained` can give a weak
// one.
fn Evidence.reordering(self, pattern: Pattern, count: Size, unexplained: Size) -> Finding? {
  claim if result is some(finding) {
    finding.departure is :reordered(late)
      and late.event.pattern == pattern
      and is_late(@references, @run, late)
  }

  claim every broken: Overtaking {
    if broken.event.pattern == pattern
        and broken.event.index < min(count, unexplained)
        and is_reordering(@references, @run, broken) {
      result is not none
    }
  }

  claim every broken: Overtaking {
    if broken.event.pattern == pattern
        and broken.event.index < count
        and is_late(@references, @run, broken)
        and is_shown_by_steady(@references, @run, broken)
        and (broken.event.index < unexplained or is_strict(@references, pattern)) {
      result is some(finding) and is_in_time(@references, finding, broken)
    }
  }

  claim every broken: Overtaking {
    if broken.event.pattern == pattern and broken.event.index < count and @is_late_in_loop(broken) {
      result is some(finding) and not finding.is_weak
    }
  }

  var weak: Overtaking? = none
  for index in 0..count {
    invariant every broken: Overtaking {
      if broken.event.pattern == pattern
          and broken.event.index < min(index, unexplained)
          and is_reordering(@references, @run, broken) {
        weak is not none
      }
    }

    invariant if weak is some(found) {
      every broken: Overtaking {
        if broken.event.pattern == pattern and is_shown_by_steady(@references, @run, broken) {
          found.by.line <= broken.by.line
        }
      }
    }

    invariant every broken: Overtaking {
      if broken.event.pattern == pattern
          and is_strict(@references, pattern)
          and is_late(@references, @run, broken)
          and is_shown_by_steady(@references, @run, broken) {
        broken.event.index >= index
      }
    }

    event = Event { pattern, index }
    kind = @milestones.kind(event) else break
    late = @overtaking(@fixed, event)
    proof if late is some(found) { first_late_is_earliest(self, found) }
    if kind is :fixed and late is some(found) and @clear_overtaking(found) is some(clear) {
      by = @loop_witness(event, clear.by.line) else clear.by
      return Finding { departure: :reordered(Overtaking { event, by }), is_weak: false }
    }

    if weak is none and index < unexplained {
      weak = late else @overtaking(@drifting, event)
      proof if weak is some(found) { first_late_is_earliest(self, found) }
    }
  }

  for index in 0..count {
    invariant every broken: Overtaking {
      if broken.event.pattern == pattern and @is_late_in_loop(broken) {
        broken.event.index >= index
      }
    }

    if @late_in_loop(Event { pattern, index }) is some(late) {
      return Finding { departure: :reordered(late), is_weak: false }
    }
  }

  Finding { departure: :reordered(try weak), is_weak: true }
}

fn Evidence.clear_overtaking(self, late: Overtaking) -> Overtaking? {
  proved require is_late(@references, @run, late)
  claim if result is some(clear) {
    clear.event == late.event and is_late(@references, @run, clear)
  }

  claim if is_strict(@references, late.event.pattern) and @fixed.candidates.has(late.by) {
    result == some(late)
  }

  event = late.event
  proof if is_strict(@references, event.pattern) and @fixed.candidates.has(late.by) {
    @references.is_in_place(event)
    @milestones.is_in_place(@references, late.by.event)
    @references.constant_gap_is_clear(event, late.by.event)
  }

  // The first witness is tried here, so that the proof needn't reason about the closure.
  if @milestones.is_clear_order(@references, event, late.by.event) { return late }
  by = try @fixed.sample(event, late.by.line, try @run.line_of(event), witness => {
    witness != late.by.event and @milestones.is_clear_order(@references, event, witness)
  })

  Overtaking { event, by }
}

fn Evidence.is_weak_skip(self, skip: Skip) -> Bool {
  claim every broken: Overtaking {
    if is_strict(@references, broken.event.pattern)
        and is_outrun(@references, @run, broken)
        and skip.missing.first == Event { ..broken.event, index: @run.count(broken.event.pattern) }
        and skip.missing.count > 0 {
      not result
    }
  }

  claim if @is_passed_in_loop(skip.noticed.event) { not result }

  first = skip.missing.first
  prove every broken: Overtaking {
    if is_outrun(@references, @run, broken)
        and first == Event { ..broken.event, index: @run.count(broken.event.pattern) } {
      @progress.candidates.has(broken.by) and @references.always_precedes(first, broken.by.event)
    }
  } by {
    precedes_too(@references, first, broken)
  }

  noticed = skip.noticed.event
  if @loop_witness(noticed, @run.line_of(noticed) else @run.printed.lines.size) is not none {
    return false
  }

  is_slight = first.index > 0 and skip.missing.count <= @references.counts(first.pattern).spread()
  is_slight or not @is_clearly_passed(first)
}

fn Evidence.is_clearly_passed(self, event: Event) -> Bool {
  claim if @references.has_one_order()
      and any by in @progress.candidates { @references.always_precedes(event, by.event) } {
    result
  }

  prove every by in @progress.candidates {
    if @references.has_one_order() and @references.always_precedes(event, by.event) {
      @references.keeps_place(by.event)
    }
  } by {
    @milestones.is_in_place(@references, by.event)
  }

  clear = @progress.sample(event, 0, @run.printed.lines.size, witness => {
    @milestones.is_anchored(@references, witness)
      or @milestones.is_clear_order(@references, event, witness)
  })

  clear is not none
}
