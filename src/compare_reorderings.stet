// Finds the events that the run printed too late.
part of compare

// Returns a late event among a pattern's first `count` occurrences. It looks for a strong finding
// first, so that a weak one doesn't hide it. Only the first `unexplained` can give a weak one.
fn Evidence.reordering(self, pattern: Pattern, count: Size, unexplained: Size) -> Finding? {
  claim if result is some(finding) {
    finding.departure is :reordered(late)
      and late.event.pattern == pattern
      and is_late(@references, @run, late)
  }

  claim every broken: Overtaking {
    if broken.event.pattern == pattern
        and broken.event.index < min(count, unexplained)
        and is_reordering(@references, @run, broken) {
      result is not none
    }
  }

  claim every broken: Overtaking {
    if broken.event.pattern == pattern
        and broken.event.index < count
        and is_late(@references, @run, broken)
        and is_shown_by_steady(@references, @run, broken)
        and (broken.event.index < unexplained or is_strict(@references, pattern)) {
      result is some(finding) and is_in_time(@references, finding, broken)
    }
  }

  claim every broken: Overtaking {
    if broken.event.pattern == pattern and broken.event.index < count and @is_late_in_loop(broken) {
      result is some(finding) and not finding.is_weak
    }
  }

  var weak: Overtaking? = none
  for index in 0..count {
    invariant every broken: Overtaking {
      if broken.event.pattern == pattern
          and broken.event.index < min(index, unexplained)
          and is_reordering(@references, @run, broken) {
        weak is not none
      }
    }

    invariant if weak is some(found) {
      every broken: Overtaking {
        if broken.event.pattern == pattern and is_shown_by_steady(@references, @run, broken) {
          found.by.line <= broken.by.line
        }
      }
    }

    invariant every broken: Overtaking {
      if broken.event.pattern == pattern
          and is_strict(@references, pattern)
          and is_late(@references, @run, broken)
          and is_shown_by_steady(@references, @run, broken) {
        broken.event.index >= index
      }
    }

    event = Event { pattern, index }
    kind = @milestones.kind(event) else break
    late = @overtaking(@fixed, event)
    proof if late is some(found) { first_late_is_earliest(self, found) }
    if kind is :fixed and late is some(found) and @clear_overtaking(found) is some(clear) {
      // A line of the event's own loop is as strong a witness, and may have come sooner.
      by = @loop_witness(event, clear.by.line) else clear.by
      return Finding { departure: :reordered(Overtaking { event, by }), is_weak: false }
    }

    if weak is none and index < unexplained {
      weak = late else @overtaking(@drifting, event)
      proof if weak is some(found) { first_late_is_earliest(self, found) }
    }
  }

  // The milestones gave nothing strong. A loop's later lines aren't milestones, but may be late
  // too.
  if @first_late_in_loop(pattern, count) is some(late) {
    return Finding { departure: :reordered(late), is_weak: false }
  }

  Finding { departure: :reordered(try weak), is_weak: true }
}
