// Decides whether a skip or a reordering is strong, or may be chance.
part of compare

// Returns the same event with a witness that makes it strong, if there's one that it always led by
// a clear margin.
fn Evidence.clear_overtaking(self, late: Overtaking) -> Overtaking? {
  proved require is_late(@references, @run, late)
  claim if result is some(clear) {
    clear.event == late.event and is_late(@references, @run, clear)
  }

  claim if is_strict(@references, late.event.pattern) and @fixed.candidates.has(late.by) {
    result == some(late)
  }

  event = late.event
  proof if is_strict(@references, event.pattern) and @fixed.candidates.has(late.by) {
    @references.is_in_place(event)
    @milestones.is_in_place(@references, late.by.event)
    @references.constant_gap_is_clear(event, late.by.event)
  }

  // The first witness is tried here, so that the proof needn't reason about the closure.
  if @milestones.is_clear_order(@references, event, late.by.event) { return late }
  by = try @fixed.sample(event, late.by.line, try @run.line_of(event), witness => {
    witness != late.by.event and @milestones.is_clear_order(@references, event, witness)
  })

  Overtaking { event, by }
}

// A skip is weak if the references' counts differ by as much, or if no sure sign of progress shows
// it.
fn Evidence.is_weak_skip(self, skip: Skip) -> Bool {
  claim every broken: Overtaking {
    if is_strict(@references, broken.event.pattern)
        and is_outrun(@references, @run, broken)
        and skip.missing.first == Event { ..broken.event, index: @run.count(broken.event.pattern) }
        and skip.missing.count > 0 {
      not result
    }
  }

  claim if @is_passed_in_loop(skip.noticed.event) { not result }

  first = skip.missing.first
  prove every broken: Overtaking {
    if is_outrun(@references, @run, broken)
        and first == Event { ..broken.event, index: @run.count(broken.event.pattern) } {
      @progress.candidates.has(broken.by) and @references.always_precedes(first, broken.by.event)
    }
  } by {
    precedes_too(@references, first, broken)
  }

  // A loop's counts vary, but never its cycle. So a gap in that isn't chance, however small it is.
  if @is_overtaken_in_loop(skip.noticed.event) { return false }

  is_slight = first.index > 0 and skip.missing.count <= @references.counts(first.pattern).spread()
  is_slight or not @is_clearly_passed(first)
}

fn Evidence.is_clearly_passed(self, event: Event) -> Bool {
  claim if @references.has_one_order()
      and any by in @progress.candidates { @references.always_precedes(event, by.event) } {
    result
  }

  prove every by in @progress.candidates {
    if @references.has_one_order() and @references.always_precedes(event, by.event) {
      @references.keeps_place(by.event)
    }
  } by {
    @milestones.is_in_place(@references, by.event)
  }

  clear = @progress.sample(event, 0, @run.printed.lines.size, witness => {
    @milestones.is_anchored(@references, witness)
      or @milestones.is_clear_order(@references, event, witness)
  })

  clear is not none
}
