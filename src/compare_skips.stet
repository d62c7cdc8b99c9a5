// Tells the missing events that were skipped from those that weren't reached.
part of compare

fn Evidence.skip(self, pattern: Pattern) -> Skip? {
  claim if result is some(skip) {
    skip.missing.first == Event { pattern, index: @run.count(pattern) }
      and is_skipped(@references, @run, skip)
      and not @run.is_dropped(skip.noticed.event)
      and skip.noticed.event.index <= @run.count(pattern)
      and is_earliest(@references, @run, skip.noticed)
  }

  claim every broken: Overtaking {
    if is_outrun(@references, @run, broken) and broken.event.pattern == pattern {
      result is not none
    }
  }

  claim every broken: Overtaking {
    if is_broken_in_loop(@references, @loops, @run, broken)
        and broken.event.pattern == pattern
        and broken.event.index >= @run.count(pattern) {
      result is some(skip) and @is_passed_in_loop(skip.noticed.event)
    }
  }

  claim not is_passed(@references, @run, Event {
    pattern,
    index: @run.count(pattern) + (result?.missing.count else 0),
  })

  first = Event { pattern, index: @run.count(pattern) }
  prove every broken: Overtaking {
    if is_outrun(@references, @run, broken) and broken.event.pattern == pattern {
      is_passed(@references, @run, first)
    }
  } by {
    precedes_too(@references, first, broken)
  }

  prove every broken: Overtaking {
    if is_broken_in_loop(@references, @loops, @run, broken)
        and broken.event.pattern == pattern
        and broken.event.index >= first.index {
      @is_passed_in_loop(first)
    }
  } by {
    precedes_too(@references, first, broken)
    prove is_broken_in_loop(@references, @loops, @run, Overtaking { ..broken, event: first })
  }

  overtaking = Overtaking { event: first, by: try @passed(first) }
  proof first_missing_is_earliest(self, overtaking)
  var count = 1, passed_by = overtaking.by
  while @passed(Event { pattern, index: first.index + count }) is some(witness) {
    invariant count >= 1 and @run.has(passed_by)

    count += 1
    passed_by = witness
  }

  Skip { missing: Shortfall { first, count }, noticed: @trace_back(overtaking), passed_by }
}

// Returns the pattern's missing events that come after the skipped ones.
fn Evidence.unreached(self, pattern: Pattern, skipped: Size) -> Shortfall? {
  reached = @run.count(pattern) + skipped
  fewest = @references.counts(pattern).fewest
  if reached >= fewest { return none }
  Shortfall { first: Event { pattern, index: reached }, count: fewest - reached }
}

// Returns a line which shows that the run went on past a missing event's place.
fn Evidence.passed(self, event: Event) -> Sighting? {
  claim if result is some(witness) {
    @run.has(witness) and @references.always_precedes(event, witness.event)
  } else {
    not is_passed(@references, @run, event)
  }

  claim every by in @progress.candidates {
    if @references.always_precedes(event, by.event) {
      result is some(witness) and witness.line <= by.line
    }
  }

  claim if @is_passed_in_loop(event) { result is not none }

  // A fixed milestone and a line of the event's own loop are both sure signs, so the earlier one is
  // taken. A drifting milestone is the last resort.
  end = @run.printed.lines.size
  fixed = @progress.first(event, 0, end)
  sure = @loop_witness(event, fixed?.line else end) else fixed
  sure else @drifting.first(event, 0, end)
}

// If a loop drops a message once, the missing event is the last of its pattern, and each one since
// the drop is late. So this goes back to the start of that unbroken series.
fn Evidence.trace_back(self, last: Overtaking) -> Overtaking {
  proved require is_overtaken(@references, @run, last)
  claim is_overtaken(@references, @run, result) and result.event.pattern == last.event.pattern
  claim @run.is_dropped(last.event) or not @run.is_dropped(result.event)
  claim result.event.index <= last.event.index
  claim if @is_passed_in_loop(last.event) { @is_passed_in_loop(result.event) }
  claim if is_earliest(@references, @run, last) { is_earliest(@references, @run, result) }

  pattern = last.event.pattern
  is_steady = @references.counts(pattern).is_steady()
  var earliest = last
  for index in reverse 0..last.event.index {
    event = Event { pattern, index }
    if @run.is_dropped(event) { continue }

    // An unsteady message's nth line only has a place to be late for if it's in a loop.
    late = if is_steady { @overtaking(@fixed, event) } else { @noticed_in_loop(event) }
    earliest = late else break
    proof first_late_is_earliest(self, earliest)
  }

  earliest
}
