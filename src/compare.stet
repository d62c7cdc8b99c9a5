// Compares one stream of a run with the same stream of the references. Nothing here sees two
// streams at once, so no order can be inferred between them.
part compare_evidence, compare_surpluses, compare_skips, compare_reorderings, compare_weakness
part compare_loops, compare_rules, compare_earliest

import ./loops { Loops }
import ./milestones { Milestones }
import ./references { References }
import ./slips { Mended, Slip, is_rightly_mended }
import ./trace { Event, Pattern, Sighting, Trace }
import ./witnesses { Witnesses }

// `event` came before `by` in every reference, but the run printed `by` without it.
pub data Overtaking { event: Event, by: Sighting }

// `count` occurrences of a pattern, from `first` on, that every reference has and the run doesn't.
pub data Shortfall { first: Event, count: Size }

// `noticed` is where the pattern fell behind for good, and `passed_by` always came after all of the
// missing events.
pub data Skip { missing: Shortfall, noticed: Overtaking, passed_by: Sighting }

// The sighting of `too_many` is the first occurrence that no reference got to. That of `extra`
// is a slip, which came where every reference has `expected`.
pub type Departure =
  | skipped(Skip)
  | reordered(Overtaking)
  | unexpected(Sighting)
  | too_many(Sighting)
  | extra(Sighting, expected: Event)

// Returns the line at which the run can first be seen to depart.
pub fn Departure.line(self) -> Size {
  match self {
    :skipped(skip) => skip.noticed.by.line
    :reordered(overtaking) => overtaking.by.line
    :unexpected(sighting) | :too_many(sighting) | :extra(sighting, _) => sighting.line
  }
}

// A finding is weak if the references vary in that respect themselves, so it may well be chance.
pub data Finding { departure: Departure, is_weak: Bool }

// `unreached` has the missing events that nothing overtook. The findings are in the run's order,
// and otherwise both lists are in the order that their events were due. Events are numbered as in
// `run`, as if its slips hadn't happened.
pub data Comparison { run: Mended, findings: List<Finding>, unreached: List<Shortfall> }

pub fn compare(references: References, printed: Trace) -> Comparison {
  spec judged = result.run

  claim identical(judged.printed, printed)

  // A slip broke an order that held in every reference, and it alone put the steady lines out of
  // step.
  claim is_rightly_mended(references, judged)

  // A lone slip is always found. It's a strong departure, and no other is among steady messages.
  claim slips.is_rightly_named(references, printed, judged.steady_slip(references))
  claim if judged.steady_slip(references) is some(slip) {
    (any finding in result.findings { names_slip(slip, finding.departure) and not finding.is_weak })
      and every finding in result.findings {
        names_slip(slip, finding.departure) or not is_among_steady(references, finding.departure)
      }
  }

  // Whatever is cited held in every reference, and the run broke it.
  claim every finding in result.findings { is_borne_out(references, judged, finding.departure) }

  // A run that merely ended early is accused of nothing.
  claim if only_ended_early(references, printed) { result.findings.is_empty() }

  // What's listed apart is missing, and the run shows no progress past it.
  claim every shortfall in result.unreached { is_unreached(references, judged, shortfall) }

  // No missing event and no surplus goes unreported.
  claim every event: Event {
    if is_missing(references, judged, event) { lists(result.findings, result.unreached, event) }
  }

  claim every pattern: Pattern {
    if printed.count(pattern) > references.counts(pattern).most {
      has_surplus(result.findings, pattern)
    }
  }

  // Nor does any broken order between milestones.
  claim every broken: Overtaking {
    if is_reordering(references, judged, broken) {
      any finding in result.findings { is_behind(finding, broken.event.pattern) }
    }
  }

  // Nor does any within a loop whose length varies, and that's a strong departure.
  claim every broken: Overtaking {
    if is_broken_in_loop(references, Loops.of(references), judged, broken) {
      is_strongly_behind(result.findings, broken.event.pattern)
    }
  }

  // The earliest comes first, and no departure is noticed later than a steady line shows it.
  claim are_in_order(result.findings)
  claim every broken: Overtaking {
    if is_shown_by_steady(references, judged, broken) {
      any finding in result.findings { is_in_time(references, finding, broken) }
    }
  }

  claim every sighting: Sighting {
    if is_unheard_of(references, judged, sighting) {
      any finding in result.findings { is_surplus_by(references, finding, sighting) }
    }
  }

  evidence = Evidence.gather(references, printed)
  run = evidence.run
  found = evidence.shortcomings()
  var findings = found.findings + surpluses(references, run), unreached = found.unreached
  prove every finding in findings {
    run.steady_slip(references) is none or not is_among_steady(references, finding.departure)
  } by {
    if run.steady_slip(references) is some(slip) {
      slip_explains(references, run, slip, finding.departure)
    }
  }

  for _, slip in run.slips {
    findings.push(Finding { departure: evidence.slipped(slip), is_weak: false })
  }

  // A dropped line's finding is its slip's.
  prove every event: Event {
    if run.is_dropped(event) { is_strongly_behind(findings, event.pattern) }
  }

  findings.sort_by(finding => match finding.departure {
    :skipped(Skip { noticed: late, .. }) | :reordered(late) =>
      (late.by.line, references.due(late.event))
    :unexpected(sighting) | :too_many(sighting) | :extra(sighting, _) => (sighting.line, 0)
  })

  unreached.sort_by(shortfall => references.due(shortfall.first))
  prove if only_ended_early(references, printed) and findings.size > 0 { false } by {
    nothing_slipped(references, run)
    nothing_is_borne_out(references, printed, findings[0].departure)
  }

  Comparison { run, findings, unreached }
}

// A dropped line is noticed at the first fixed milestone that overtook it, as any skip is.
fn Evidence.slipped(self, slip: Slip) -> Departure {
  proved require @run.slips.get(slip.pattern()) == some(slip)
  claim is_borne_out(@references, @run, result)
  claim names_slip(slip, result)

  Slip { kind, expected, found, from } = slip
  if kind is :extra { return :extra(found, expected) }

  by = @fixed.first(expected, from, found.line) else found
  missing = Shortfall { first: expected, count: 1 }
  :skipped(Skip { missing, noticed: Overtaking { event: expected, by }, passed_by: by })
}
