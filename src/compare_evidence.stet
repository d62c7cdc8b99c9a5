// Gathers the lines of a run that can show an event to be missing or late, and tries them against
// each message that's expected.
part of compare

// The run's milestones, as witnesses. `progress` is `fixed` without the repeats of a pattern that
// the run printed more often than any reference, as it does a heartbeat while it hangs. `in_loops`
// has each loop's lines, which are only witnesses against one another.
type Evidence {
  references: read References,
  run: Mended,
  milestones: Milestones,
  fixed: Witnesses,
  progress: Witnesses,
  drifting: Witnesses,
  loops: Loops,
  in_loops: List<Witnesses>,
}
  claim is_rightly_mended(@references, @run) and @loops.are_unsteady(@references)
  claim are_from(@references, @run, @fixed)
  claim are_from(@references, @run, @progress)
  claim are_from(@references, @run, @drifting)
  claim every number, witnesses in @in_loops {
    are_from(@references, @run, witnesses) and every candidate in witnesses.candidates {
      @loops.number_comparing(candidate.event) == some(number)
    }
  }
  claim every sighting: Sighting {
    if @run.has(sighting) and shows_progress(@references, @run, sighting.event) {
      @progress.candidates.has(sighting) or @drifting.candidates.has(sighting)
    }
  }
  claim every sighting: Sighting {
    if @run.has(sighting) and @loops.number_comparing(sighting.event) is some(number) {
      number < @in_loops.size and @in_loops[number].candidates.has(sighting)
    }
  }
  claim @milestones.knows_all(@references)
  claim every sighting: Sighting {
    if @run.has(sighting)
        and @references.is_steady(sighting.event.pattern)
        and @references.is_milestone(sighting.event) {
      @fixed.candidates.has(sighting)
        and if shows_progress(@references, @run, sighting.event) {
          @progress.candidates.has(sighting)
        }
    }
  }

  claim @milestones.knows_steady(@references) and @milestones.knows_places(@references)
  claim every sighting in @fixed.candidates { @milestones.kind(sighting.event) is some(:fixed) }
  claim every sighting in @progress.candidates { @milestones.kind(sighting.event) is some(:fixed) }
  claim every sighting: Sighting {
    if @run.has(sighting) and @references.is_milestone(sighting.event) {
      @fixed.candidates.has(sighting) or @drifting.candidates.has(sighting)
    }
  }

spec fn are_from(references: References, run: Mended, witnesses: Witnesses) -> Bool {
  identical(witnesses.references, references)
    and every candidate in witnesses.candidates { run.has(candidate) }
}

fn Evidence.gather(references: References, printed: Trace) -> Evidence {
  claim identical(result.references, references) and identical(result.run.printed, printed)
  claim slips.is_rightly_named(references, printed, result.run.steady_slip(references))
  claim identical(result.loops, Loops.of(references))

  milestones = Milestones.of(references)
  loops = Loops.of(references)
  run = slips.mend(references, milestones, loops, printed)
  sightings = run.sightings()
  fixed = sightings.filter(sighting => milestones.kind(sighting.event) is some(:fixed))
  drifting = sightings.filter(sighting => milestones.kind(sighting.event) is some(:drifting))
  progress = fixed.filter(sighting => not is_overrun(references, run, sighting.event))
  in_loops = loop_witnesses(references, loops, sightings)
  Evidence {
    references,
    run,
    milestones,
    fixed: Witnesses.new(references, fixed),
    progress: Witnesses.new(references, progress),
    drifting: Witnesses.new(references, drifting),
    loops,
    in_loops,
  }
}

fn is_overrun(references: References, run: Mended, event: Event) -> Bool {
  event.index > 0 and run.count(event.pattern) > references.counts(event.pattern).most
}

// Returns none unless the run printed the event, and one of these witnesses before it.
fn Evidence.overtaking(self, witnesses: Witnesses, event: Event) -> Overtaking? {
  proved require are_from(@references, @run, witnesses)
  claim if result is some(late) {
    late.event == event and is_late(@references, @run, late) and witnesses.candidates.has(late.by)
  }

  claim every by in witnesses.candidates {
    if is_late(@references, @run, Overtaking { event, by }) {
      result is some(late) and late.by.line <= by.line
    }
  }

  line = try @run.line_of(event)
  Overtaking { event, by: try witnesses.first(event, 0, line) }
}

// The expected events that are missing or late, in no particular order.
data Shortcomings { findings: List<Finding>, unreached: List<Shortfall> }

fn Evidence.shortcomings(self) -> Shortcomings {
  claim every finding in result.findings { is_borne_out(@references, @run, finding.departure) }
  claim every finding in result.findings { is_apart_from_slip(@run, finding.departure) }
  claim every broken: Overtaking {
    if is_reordering(@references, @run, broken) {
      any finding in result.findings { is_behind(finding, broken.event.pattern) }
    }
  }

  claim every broken: Overtaking {
    if is_shown_by_steady(@references, @run, broken) {
      any finding in result.findings { is_in_time(@references, finding, broken) }
    }
  }

  claim every broken: Overtaking {
    if is_broken_in_loop(@references, @loops, @run, broken) and not @run.is_dropped(broken.event) {
      is_strongly_behind(result.findings, broken.event.pattern)
    }
  }

  claim every shortfall in result.unreached { is_unreached(@references, @run, shortfall) }
  claim every event: Event {
    if is_missing(@references, @run, event) and not @run.is_dropped(event) {
      lists(result.findings, result.unreached, event)
    }
  }

  var findings = List<Finding>(), unreached = List<Shortfall>()
  expected = @references.expected()
  for at, pattern in expected {
    invariant every event: Event {
      if expected[..at].has(event.pattern)
          and is_missing(@references, @run, event)
          and not @run.is_dropped(event) {
        lists(findings, unreached, event)
      }
    }

    invariant every broken: Overtaking {
      if expected[..at].has(broken.event.pattern) and is_reordering(@references, @run, broken) {
        any finding in findings { is_behind(finding, broken.event.pattern) }
      }
    }

    invariant every broken: Overtaking {
      if expected[..at].has(broken.event.pattern)
          and is_shown_by_steady(@references, @run, broken) {
        any finding in findings { is_in_time(@references, finding, broken) }
      }
    }

    invariant every broken: Overtaking {
      if expected[..at].has(broken.event.pattern)
          and is_broken_in_loop(@references, @loops, @run, broken)
          and not @run.is_dropped(broken.event) {
        is_strongly_behind(findings, broken.event.pattern)
      }
    }

    skip = @skip(pattern)
    is_weak = skip is some(found) and @is_weak_skip(found)
    if skip is some(found) {
      findings.push(Finding { departure: :skipped(found), is_weak })
    }

    if @unreached(pattern, skip?.missing.count else 0) is some(shortfall) {
      unreached.push(shortfall)
    }

    // The occurrences that a skip made late are part of that finding, but a weak skip mustn't hide
    // a strong reordering.
    unexplained = skip?.noticed.event.index else @run.count(pattern)
    searched = if is_weak { @run.count(pattern) } else { unexplained }
    if @reordering(pattern, searched, unexplained) is some(finding) { findings.push(finding) }
  }

  Shortcomings { findings, unreached }
}
