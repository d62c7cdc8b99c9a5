// Why no departure is noticed too late. Whatever overtakes one of a message's lines also overtakes
// the earlier ones that haven't been printed yet.
part of compare

// No steady line overtook this event, or a later one of its message, any sooner.
spec fn is_earliest(references: References, run: Mended, noticed: Overtaking) -> Bool {
  every broken: Overtaking {
    if broken.event.pattern == noticed.event.pattern
        and broken.event.index >= noticed.event.index
        and is_shown_by_steady(references, run, broken) {
      noticed.by.line <= broken.by.line
    }
  }
}

proof fn precedes_too(references: References, event: Event, broken: Overtaking) {
  require event.pattern == broken.event.pattern, event.index <= broken.event.index
  require references.always_precedes(broken.event, broken.by.event)
  claim references.always_precedes(event, broken.by.event)

  prove every reference in references.traces { reference.precedes(event, broken.by.event) } by {
    reference.counts_upward(event, broken.event)
  }
}

proof fn first_late_is_earliest(evidence: Evidence, late: Overtaking) {
  spec references = evidence.references
  spec run = evidence.run

  require is_late(references, run, late)
  require every by in evidence.fixed.candidates {
    if is_late(references, run, Overtaking { ..late, by }) { late.by.line <= by.line }
  }

  claim is_earliest(references, run, late)

  prove every broken: Overtaking {
    if broken.event.pattern == late.event.pattern
        and broken.event.index >= late.event.index
        and is_shown_by_steady(references, run, broken) {
      late.by.line <= broken.by.line
    }
  } by {
    precedes_too(references, late.event, broken)
  }
}

proof fn first_missing_is_earliest(evidence: Evidence, first: Overtaking) {
  spec references = evidence.references
  spec run = evidence.run

  require first.event.index >= run.count(first.event.pattern)
  require every by in evidence.progress.candidates {
    if references.always_precedes(first.event, by.event) { first.by.line <= by.line }
  }

  claim is_earliest(references, run, first)

  prove every broken: Overtaking {
    if broken.event.pattern == first.event.pattern
        and broken.event.index >= first.event.index
        and is_shown_by_steady(references, run, broken) {
      first.by.line <= broken.by.line
    }
  } by {
    precedes_too(references, first.event, broken)
  }
}
