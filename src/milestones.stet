// Which events can show how far a run has got, and how much their order means. A *steady* pattern
// is one that every reference printed equally often.
import ./references { References }
import ./trace { Event, Pattern, Sighting, Trace }

// A milestone is an event whose order is compared. It's the first occurrence of a pattern that
// always appears, or any occurrence of a steady one. The fortieth of some fifty heartbeats isn't
// one, since it only shows that time has passed.
//
// A `fixed` milestone is steady, or else follows the same number of steady lines in every
// reference. A `drifting` one doesn't, as with a harmless warning that may come at any time.
pub type Milestone = fixed | drifting

// `steady_lines` has a rising list for each reference.
pub type Milestones {
  steady: Map<Pattern, Size>,
  steady_lines: List<List<Size>>,
  firsts: Map<Pattern, Milestone> = Map(),
}

pub fn Milestones.of(references: References) -> Milestones {
  claim result.knows_all(references)
  claim result.knows_steady(references)
  claim result.knows_places(references)

  expected = references.expected()
  steady = steady_counts(references, expected)
  steady_lines = references.traces.map(reference => lines_among(references, reference, steady))
  var milestones = Milestones { steady, steady_lines }
  for at, pattern in expected {
    invariant every done in expected[..at] { steady.has(done) or milestones.firsts.has(done) }
    invariant milestones.knows_places(references)

    if steady.has(pattern) { continue }
    is_anchored = milestones.is_anchored(references, Event { pattern, index: 0 })
    milestones.firsts[pattern] = if is_anchored { :fixed } else { :drifting }
  }

  milestones
}

fn steady_counts(references: References, patterns: [Pattern]) -> Map<Pattern, Size> {
  claim every pattern, count in result { count == references.counts(pattern).most }
  claim every pattern: Pattern {
    result.has(pattern) == (patterns.has(pattern) and references.counts(pattern).is_steady())
  }

  var steady = Map<Pattern, Size>()
  for pattern in patterns {
    counts = references.counts(pattern)
    if counts.is_steady() { steady[pattern] = counts.most }
  }

  steady
}

fn lines_among(
  references: References,
  reference: Trace,
  patterns: Map<Pattern, Size>,
) -> List<Size> {
  proved require every pattern: Pattern { patterns.has(pattern) == references.is_steady(pattern) }
  claim are_steady_lines(references, reference.lines, result)

  var lines = List<Size>()
  for line, entry in reference.lines {
    if entry is some(pattern) and patterns.has(pattern) { lines.push(line) }
  }

  lines
}

spec fn are_steady_lines(references: References, entries: [Pattern?], lines: [Size]) -> Bool {
  lines.is_sorted() and lines.size == references.steady_count(entries) and every at, line in lines {
    line < entries.size
      and entries[line] is some(pattern)
      and references.is_steady(pattern)
      and references.steady_count(entries[..line]) == at
  }
}

// A message that no reference has isn't steady.
pub fn Milestones.steady_among(self, sightings: [Sighting]) -> List<Sighting> {
  sightings.filter(sighting => @steady.has(sighting.event.pattern))
}

pub spec fn Milestones.knows_steady(self, references: References) -> Bool {
  every pattern: Pattern { @steady.has(pattern) == references.is_steady(pattern) }
}

pub spec fn Milestones.knows_all(self, references: References) -> Bool {
  every event: Event {
    if references.is_milestone(event) { @kind(event) is not none }
  }
}

pub spec fn Milestones.knows_places(self, references: References) -> Bool {
  @steady_lines.size == references.traces.size
    and (every number, lines in @steady_lines {
      are_steady_lines(references, references.traces[number].lines, lines)
    })
    and every pattern, kind in @firsts {
      if kind is :fixed { references.keeps_place(Event { pattern, index: 0 }) }
    }
}

// Returns none if the event isn't a milestone.
pub fn Milestones.kind(self, event: Event) -> Milestone? {
  if @steady.get(event.pattern) is some(count) {
    return if event.index < count { :fixed } else { none }
  }

  if event.index == 0 { @firsts.get(event.pattern) } else { none }
}

pub proof fn Milestones.is_in_place(self, references: References, event: Event) {
  require @knows_steady(references), @knows_places(references), references.has_one_order()
  require @kind(event) is some(:fixed), event.index < references.counts(event.pattern).fewest
  claim references.keeps_place(event)

  if references.is_steady(event.pattern) { references.is_in_place(event) }
}

// Whether an event that always appears always follows the same number of steady lines.
pub fn Milestones.is_anchored(self, references: References, event: Event) -> Bool {
  claim if @knows_places(references) { result == references.keeps_place(event) }

  ranks = @ranks(references, event)
  ranks.min() == ranks.max()
}

// Whether one event always led another by a margin that the references' own variation doesn't use
// up. If it didn't, as with two threads, they may only have kept their order by chance.
pub fn Milestones.is_clear_order(
  self,
  references: References,
  earlier: Event,
  later: Event,
) -> Bool {
  claim if @knows_places(references) { result == references.leads_clearly(earlier, later) }

  starts = @ranks(references, earlier)
  var narrowest = Int.max_value(), widest = 0
  ends = @ranks(references, later)
  for number, end in ends {
    invariant every done in 0..number { narrowest <= ends[done] - starts[done] <= widest }
    invariant (number == 0 and narrowest == Int.max_value())
      or any done in 0..number { narrowest == ends[done] - starts[done] }
    invariant widest == 0 or any done in 0..number { widest == ends[done] - starts[done] }

    narrowest = min(narrowest, end - starts[number])
    widest = max(widest, end - starts[number])
  }

  widest - narrowest <= narrowest
}

// Returns how many steady lines come before the event in each reference.
fn Milestones.ranks(self, references: References, event: Event) -> List<Size> {
  claim result.size == references.traces.size
  claim if @knows_places(references) {
    every number, reference in references.traces {
      result[number] == references.place(reference, event)
    }
  }

  lines = references.lines_of(event) else panic("every reference has this event")
  ranks: List<Size> = List.filled_by(
    lines.size,
    number => @steady_lines[number].partition_point(line => line < lines[number]),
  )

  prove every number, reference in references.traces {
    if @knows_places(references) { ranks[number] == references.place(reference, event) }
  } by {
    is_rank(references, reference.lines, @steady_lines[number], lines[number], ranks[number])
  }

  ranks
}

proof fn is_rank(references: References, entries: [Pattern?], lines: [Size], end: Size, at: Size) {
  require are_steady_lines(references, entries, lines), end <= entries.size, at <= lines.size
  require at == 0 or lines[at - 1] < end
  require at == lines.size or lines[at] >= end
  claim references.steady_count(entries[..end]) == at
}
