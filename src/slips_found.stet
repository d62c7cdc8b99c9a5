// Why no lone slip is missed.
part of slips

// The first difference is where the two lists of steady lines part.
proof fn parts_only_at(
  references: References,
  run: Trace,
  order: [Sighting],
  printed: [Sighting],
  at: Size,
  slip: Slip,
) {
  spec first = references.traces[0]

  require are_steady_lines(references, first, order), are_steady_lines(references, run, printed)
  require at <= order.size, at <= printed.size
  require every before in 0..at { order[before].event == printed[before].event }
  require at == order.size or at == printed.size or order[at].event != printed[at].event
  require first_differs(references, run, slip.expected, slip.found),
    agrees_until(references, run, slip.found)

  claim at < order.size
    and at < printed.size
    and slip.expected == order[at].event
    and slip.found == printed[at]

  Slip { expected, found, .. } = slip
  prove every sighting in order { first.line_of(sighting.event) == some(sighting.line) }
  prove every sighting in printed { run.line_of(sighting.event) == some(sighting.line) }
  if first.line_of(expected) is some(line) {
    if order.find(Sighting { event: expected, line }) is some(due)
        and printed.find(found) is some(seen) {
      prove due >= at and seen >= at
      is_ahead_of(references, run, printed, at, order[at].event)
      is_ahead_of(references, first, order, at, printed[at].event)
      prove not run.precedes(printed[at].event, found.event)
    }
  }
}

// Where the lists part, the run has a line that the first reference lacks, or has too soon.
proof fn leaves_order(
  references: References,
  run: Undone,
  due: [Sighting],
  seen: [Sighting],
  at: Size,
) {
  spec first = references.traces[0]

  require trace.is_in_order(due), trace.is_in_order(seen), at < seen.size, at <= due.size
  require every before in 0..at { due[before].event == seen[before].event }
  require at == due.size or due[at].event != seen[at].event
  require every sighting in due {
    first.has(sighting)
      and references.is_steady(sighting.event.pattern)
      and not run.is_dropped(sighting.event)
  }

  require every sighting in seen {
    run.has(sighting) and references.is_steady(sighting.event.pattern)
  }

  require every sighting: Sighting {
    if first.has(sighting)
        and references.is_steady(sighting.event.pattern)
        and not run.is_dropped(sighting.event) {
      due.has(sighting)
    }
  }

  require every sighting: Sighting {
    if run.has(sighting) and references.is_steady(sighting.event.pattern) { seen.has(sighting) }
  }

  claim not follows_first(references, run)

  prove every sighting in due { first.line_of(sighting.event) == some(sighting.line) }
  prove every sighting in seen { run.line_of(sighting.event) == some(sighting.line) }
  event = seen[at].event
  if first.line_of(event) is some(line) {
    prove due.has(Sighting { event, line })
    if run.line_of(due[at].event) is some(other) {
      prove seen.has(Sighting { event: due[at].event, line: other })
    }
  }
}

proof fn one_order_is_kept(references: References, order: [Sighting]) {
  require are_steady_lines(references, references.traces[0], order), references.has_one_order()
  claim every reference in references.traces { is_kept_by(reference, order) }

  prove every sighting in order {
    references.traces[0].line_of(sighting.event) == some(sighting.line)
  }
}

proof fn ignores_from(references: References, run: Trace, slip: Slip, from: Size) {
  spec one = Undone { printed: run, slip }
  spec other = Undone { printed: run, slip: Slip { ..slip, from } }

  require follows_first(references, one)

  claim follows_first(references, other)
}
