// What the claims about a sheet's entries mean.
part of findings

// The first of the lines that it's about.
spec fn Entry.line(self) -> Size {
  match self {
    :skipped(by, _) | :reordered(by, _) | :unexpected(by, _) | :too_many(by) | :extra(by, _) =>
      by.line
    :out_of_range(excursion) => excursion.reading.line
  }
}

spec fn Entry.last_line(self) -> Size {
  if self is :unexpected(_, last_line) { last_line } else { @line() }
}

spec fn Entry.has(self, departure: Departure) -> Bool {
  match departure {
    :skipped(skip) => self is :skipped(by, skips) and by == skip.noticed.by and skips.has(skip)
    :reordered(late) => self is :reordered(by, events) and by == late.by and events.has(late.event)
    :unexpected(seen) =>
      self is :unexpected(first, last_line) and first.line <= seen.line <= last_line
    :too_many(seen) => self == :too_many(seen)
    :extra(seen, expected) => self == :extra(seen, expected)
  }
}

spec fn are_in_order(all: [Entry]) -> Bool {
  every later in 0..all.size {
    every earlier in 0..later { all[earlier].line() <= all[later].line() }
  }
}

spec fn has_weak(findings: [Finding], excursions: [Excursion]) -> Bool {
  (any finding in findings { finding.is_weak }) or any excursion in excursions { excursion.is_weak }
}

spec fn has_strong(findings: [Finding], excursions: [Excursion]) -> Bool {
  (any finding in findings { not finding.is_weak })
    or any excursion in excursions { not excursion.is_weak }
}

spec fn are_entries_for(
  all: [Entry],
  findings: [Finding],
  excursions: [Excursion],
  is_weak: Bool,
) -> Bool {
  are_in_order(all)
    and (every finding in findings {
      if finding.is_weak == is_weak {
        any entry in all { entry.has(finding.departure) }
      }
    })
    and (every excursion in excursions {
      if excursion.is_weak == is_weak { all.has(:out_of_range(excursion)) }
    })
    and every entry in all {
      if entry is :out_of_range(excursion) {
        excursion.is_weak == is_weak and excursions.has(excursion)
      } else {
        any finding in findings {
          finding.is_weak == is_weak
            and finding.departure.line() == entry.line()
            and entry.has(finding.departure)
        }
      }
    }
}
