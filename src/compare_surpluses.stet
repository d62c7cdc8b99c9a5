// Finds the messages that the run printed more often than any reference did.
part of compare

fn surpluses(references: References, run: Mended) -> List<Finding> {
  proved require is_rightly_mended(references, run)
  claim every finding in result { is_borne_out(references, run, finding.departure) }
  claim every finding in result { is_apart_from_slip(run, finding.departure) }
  claim every pattern: Pattern {
    if min(run.count(pattern), run.printed.count(pattern)) > references.counts(pattern).most {
      has_surplus(result, pattern)
    }
  }

  claim every sighting: Sighting {
    if is_unheard_of(references, run, sighting) {
      any finding in result { is_surplus_by(references, finding, sighting) }
    }
  }

  var findings = List<Finding>()
  patterns = run.printed.patterns()
  for at, pattern in patterns {
    invariant every sighting: Sighting {
      if patterns[..at].has(sighting.event.pattern) and is_unheard_of(references, run, sighting) {
        any finding in findings { is_surplus_by(references, finding, sighting) }
      }
    }

    if surplus(references, run, pattern) is some(finding) { findings.push(finding) }
  }

  findings
}

fn surplus(references: References, run: Mended, pattern: Pattern) -> Finding? {
  proved require is_rightly_mended(references, run)
  claim if result is some(finding) {
    is_borne_out(references, run, finding.departure)
      and is_surplus_of(finding, pattern)
      and is_apart_from_slip(run, finding.departure)
  } else {
    min(run.count(pattern), run.printed.count(pattern)) <= references.counts(pattern).most
  }

  claim every sighting: Sighting {
    if sighting.event.pattern == pattern and is_unheard_of(references, run, sighting) {
      result is some(finding) and is_surplus_by(references, finding, sighting)
    }
  }

  // A line that was dropped is counted, but can't be what makes its message too frequent.
  counts = references.counts(pattern)
  if run.printed.count(pattern) <= counts.most { return none }

  event = Event { pattern, index: counts.most }
  sighting = Sighting { event, line: try run.line_of(event) }
  prove every later: Sighting {
    if later.event.pattern == pattern and is_unheard_of(references, run, later) {
      sighting.line <= later.line
    }
  } by {
    run.counts_upward(sighting, later)
  }

  Finding {
    departure: if counts.most == 0 { :unexpected(sighting) } else { :too_many(sighting) },
    is_weak: run.count(pattern) - counts.most <= counts.spread(),
  }
}
