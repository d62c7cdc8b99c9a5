// What a comparison's claims mean, in terms of the traces and the run's slips alone.
part of compare

spec fn is_borne_out(references: References, run: Mended, departure: Departure) -> Bool {
  match departure {
    :skipped(skip) => is_skipped(references, run, skip)
    :reordered(late) => is_late(references, run, late)
    :unexpected(sighting) => sighting.event.index == 0 and is_unheard_of(references, run, sighting)
    :too_many(sighting) => is_unheard_of(references, run, sighting)
    :extra(sighting, expected) => run.printed.has(sighting)
      and (every reference in references.traces {
        reference.precedes(expected, sighting.event)
          or not (references.is_steady(sighting.event.pattern)
            or reference.line_of(sighting.event) is not none)
      })
      and run.printed.precedes(sighting.event, expected)
      and slips.is_extra(references, run.printed, sighting.event, expected)
  }
}

spec fn is_unheard_of(references: References, run: Mended, sighting: Sighting) -> Bool {
  Event { pattern, index } = sighting.event
  run.has(sighting) and every reference in references.traces {
    reference.count(pattern) <= index and reference.count(pattern) < run.printed.count(pattern)
  }
}

spec fn is_overtaken(references: References, run: Mended, overtaking: Overtaking) -> Bool {
  references.always_precedes(overtaking.event, overtaking.by.event)
    and run.has(overtaking.by)
    and if run.line_of(overtaking.event) is some(line) { line > overtaking.by.line }
}

spec fn is_late(references: References, run: Mended, late: Overtaking) -> Bool {
  is_overtaken(references, run, late) and run.line_of(late.event) is not none
}

// The run printed something that always came after the last of the missing events.
spec fn is_skipped(references: References, run: Mended, skip: Skip) -> Bool {
  first = skip.missing.first
  (first.index == run.count(first.pattern) or (run.is_dropped(first) and skip.missing.count == 1))
    and 1 <= skip.missing.count <= references.counts(first.pattern).fewest - first.index
    and is_overtaken(references, run, Overtaking {
      event: Event { ..first, index: first.index + skip.missing.count - 1 },
      by: skip.passed_by,
    })
    and skip.noticed.event.pattern == first.pattern
    and is_overtaken(references, run, skip.noticed)
}

spec fn is_missing(references: References, run: Mended, event: Event) -> Bool {
  (run.count(event.pattern) <= event.index or run.is_dropped(event))
    and every reference in references.traces { event.index < reference.count(event.pattern) }
}

// A message's first line shows progress. So do its repeats, unless they may be a heartbeat's.
spec fn shows_progress(references: References, run: Mended, event: Event) -> Bool {
  counts = references.counts(event.pattern)
  event.index < counts.fewest
    and (event.index == 0
      or (counts.fewest == counts.most and run.count(event.pattern) <= counts.most))
}

spec fn is_passed(references: References, run: Mended, event: Event) -> Bool {
  any later: Sighting {
    run.has(later)
      and shows_progress(references, run, later.event)
      and references.always_precedes(event, later.event)
  }
}

spec fn is_unreached(references: References, run: Mended, shortfall: Shortfall) -> Bool {
  is_missing(references, run, shortfall.first)
    and shortfall.first.index + shortfall.count == references.counts(shortfall.first.pattern).fewest
    and not is_passed(references, run, shortfall.first)
}

spec fn covers(shortfall: Shortfall, event: Event) -> Bool {
  event.pattern == shortfall.first.pattern
    and shortfall.first.index <= event.index < shortfall.first.index + shortfall.count
}

spec fn lists(findings: [Finding], unreached: [Shortfall], event: Event) -> Bool {
  (any finding in findings {
    finding.departure is :skipped(skip) and covers(skip.missing, event)
  }) or any shortfall in unreached { covers(shortfall, event) }
}

spec fn is_surplus_of(finding: Finding, pattern: Pattern) -> Bool {
  finding.departure is :unexpected(sighting) | :too_many(sighting) | :extra(sighting, _)
    and sighting.event.pattern == pattern
}

// A surplus is noticed by the time of this line, and is strong unless the references' counts vary.
spec fn is_surplus_by(references: References, finding: Finding, sighting: Sighting) -> Bool {
  counts = references.counts(sighting.event.pattern)
  is_surplus_of(finding, sighting.event.pattern)
    and finding.departure.line() <= sighting.line
    and (counts.fewest < counts.most or not finding.is_weak)
}

spec fn has_surplus(findings: [Finding], pattern: Pattern) -> Bool {
  any finding in findings { is_surplus_of(finding, pattern) }
}

// A dropped line is noticed at the first steady line that differs, if not before.
spec fn names_slip(slip: Slip, departure: Departure) -> Bool {
  match slip.kind {
    :dropped => departure is :skipped(Skip { missing, noticed, .. })
      and missing == Shortfall { first: slip.expected, count: 1 }
      and noticed.event == slip.expected
      and noticed.by.line <= slip.found.line
    :extra => departure == :extra(slip.found, slip.expected)
  }
}

spec fn is_apart_from_slip(run: Mended, departure: Departure) -> Bool {
  match departure {
    :skipped(skip) => not run.is_dropped(skip.noticed.event)
    :reordered(_) | :unexpected(_) | :too_many(_) => true
    :extra(_, _) => false
  }
}

// Whether every message that the departure cites is steady.
spec fn is_among_steady(references: References, departure: Departure) -> Bool {
  match departure {
    :skipped(Skip { noticed: late, .. }) | :reordered(late) =>
      references.is_steady(late.event.pattern) and references.is_steady(late.by.event.pattern)
    :unexpected(sighting) | :too_many(sighting) | :extra(sighting, _) =>
      references.is_steady(sighting.event.pattern)
  }
}

// The orders that NOTES.md says are compared.
spec fn is_reordering(references: References, run: Mended, broken: Overtaking) -> Bool {
  is_late(references, run, broken)
    and references.is_milestone(broken.event)
    and references.is_milestone(broken.by.event)
}

// One of a loop's lines came without, or before, another that always precedes it.
spec fn is_broken_in_loop(
  references: References,
  loops: Loops,
  run: Mended,
  broken: Overtaking,
) -> Bool {
  is_overtaken(references, run, broken)
    and loops.number_comparing(broken.event) is some(number)
    and loops.number_comparing(broken.by.event) == some(number)
}

spec fn is_strongly_behind(findings: [Finding], pattern: Pattern) -> Bool {
  any finding in findings { is_behind(finding, pattern) and not finding.is_weak }
}

// The lines that a skip made late are part of that finding.
spec fn is_behind(finding: Finding, pattern: Pattern) -> Bool {
  finding.departure is :skipped(Skip { noticed: late, .. }) | :reordered(late)
    and late.event.pattern == pattern
}

// A steady line showed progress past an event that never came.
spec fn is_outrun(references: References, run: Mended, broken: Overtaking) -> Bool {
  references.is_steady(broken.by.event.pattern)
    and is_overtaken(references, run, broken)
    and broken.event.index >= run.count(broken.event.pattern)
    and shows_progress(references, run, broken.by.event)
}

spec fn is_shown_by_steady(references: References, run: Mended, broken: Overtaking) -> Bool {
  is_outrun(references, run, broken)
    or (references.is_steady(broken.by.event.pattern) and is_reordering(references, run, broken))
}

// Whether the message is steady, in a stream whose steady lines have one order.
spec fn is_strict(references: References, pattern: Pattern) -> Bool {
  references.has_one_order() and references.is_steady(pattern)
}

// Where the references' order varies, a reordering may be put at a later line that makes it strong.
spec fn is_in_time(references: References, finding: Finding, broken: Overtaking) -> Bool {
  is_early = finding.departure.line() <= broken.by.line
  is_behind(finding, broken.event.pattern)
    and if is_strict(references, broken.event.pattern) {
      is_early and not finding.is_weak
    } else {
      is_early or (finding.departure is :reordered(_) and not finding.is_weak)
    }
}

pub spec fn are_in_order(findings: [Finding]) -> Bool {
  every later in 0..findings.size {
    every earlier in 0..later {
      findings[earlier].departure.line() <= findings[later].departure.line()
    }
  }
}

// Whether the run did just what a successful one did, until it stopped.
spec fn only_ended_early(references: References, run: Trace) -> Bool {
  any reference in references.traces { reference.lines.starts_with(run.lines) }
}

proof fn nothing_is_borne_out(references: References, run: Trace, departure: Departure) {
  require only_ended_early(references, run)
  claim not is_borne_out(references, Mended { printed: run }, departure)

  prove every whole in references.traces {
    if whole.lines.starts_with(run.lines) {
      not is_borne_out(references, Mended { printed: run }, departure)
    }
  } by {
    contradicts(references, whole, run, departure)
  }
}

proof fn contradicts(references: References, whole: Trace, run: Trace, departure: Departure) {
  require (any reference in references.traces { identical(reference, whole) }),
    whole.lines.starts_with(run.lines)
  claim not is_borne_out(references, Mended { printed: run }, departure)

  match departure {
    :skipped(Skip { noticed: late, .. }) | :reordered(late) => {
      run.is_found(late.by)
      whole.agrees_with_start(run, late.by.event)
      whole.agrees_with_start(run, late.event)
    }
    :unexpected(sighting) | :too_many(sighting) => { whole.agrees_with_start(run, sighting.event) }
    :extra(sighting, expected) => {
      whole.agrees_with_start(run, sighting.event)
      whole.agrees_with_start(run, expected)
    }
  }
}

proof fn nothing_slipped(references: References, run: Mended) {
  require only_ended_early(references, run.printed), is_rightly_mended(references, run)
  claim run.slips.is_empty()

  prove every _, slip in run.slips { false } by {
    Slip { expected, found, .. } = slip
    nothing_is_borne_out(references, run.printed, :reordered(Overtaking {
      event: expected,
      by: found,
    }))

    nothing_is_borne_out(references, run.printed, :extra(found, expected))
  }
}

proof fn slip_explains(references: References, run: Mended, slip: Slip, departure: Departure) {
  require run.steady_slip(references) == some(slip), is_rightly_mended(references, run)
  require slips.is_lone_slip(references, run.printed, slip)
  require is_borne_out(references, run, departure), is_apart_from_slip(run, departure)
  claim not is_among_steady(references, departure)

  // The loops' slips make no difference to steady messages.
  lone = slips.Undone { printed: run.printed, slip }
  if is_among_steady(references, departure)
      and departure is :skipped(Skip { noticed: late, .. }) | :reordered(late) {
    prove lone.has(late.by) and not lone.is_dropped(late.event)
    prove lone.line_of(late.event) == run.line_of(late.event)
  }
}
