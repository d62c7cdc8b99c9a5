// Writes one stream's comparison for the evidence sheet, or its first departure for the list.
part findings_rules

import ./compare { Comparison, Departure, Finding, Overtaking, Shortfall, Skip }
import ./page { Page }
import ./patterns { Traces }
import ./record { Stream }
import ./references { Counts }
import ./slips { Mended }
import ./trace { Event, Pattern, Sighting }
import ./watches { Excursion }

// How much a short sheet shows.
const max_entries = 3
const max_events = 4
const max_unexpected_lines = 6
const lines_before = 2
const lines_after = 1

// `lines` are the run's own, and `mended` numbers its events as the findings do.
type Writer { traces: read Traces, mended: Mended, lines: [[u8]], is_full: Bool }

pub fn write(edit page: Page, traces: Traces, lines: [[u8]], excursions: [Excursion]) {
  claim before compare.compare(references, printed) {
    identical(references, traces.references) and identical(printed, traces.run)
  }

  // Every finding and excursion is in an entry. The strong ones come before the weak, and the
  // earliest first.
  claim before Writer.entries(_, _, all, _) {
    last compare.compare returned comparison
      and are_entries_for(all, comparison.findings, excursions, is_weak: Writer.entries called)
  }

  claim last compare.compare returned comparison
    and Writer.entries.calls.size == 1 + Int(has_weak(comparison.findings, excursions))

  Comparison { run: mended, findings, unreached } = compare.compare(traces.references, traces.run)
  writer = Writer { traces, mended, lines, is_full: page.is_full }
  strong = entries(findings, excursions, is_weak: false)
  weak = entries(findings, excursions, is_weak: true)

  page.heading(
    2,
    if strong.is_empty() and weak.is_empty() {
      "No departures from the references"
    } else if strong.is_empty() {
      "No strong departures"
    } else {
      "Earliest departures"
    },
  )
  writer.entries(edit page, strong, has_context: true)
  if not weak.is_empty() {
    page.heading(2, "Weaker signs (the references vary here too, so these may be chance)")
    writer.entries(edit page, weak, has_context: strong.is_empty())
  }

  if not unreached.is_empty() {
    page.heading(2, "Not reached (nothing on this stream shows that the run went past these)")
    page.list(5, unreached, max_events, shortfall => writer.unreached(shortfall))
  }
}

// Sums up the first strong entry that `write` would give, in one line.
pub fn first_departure(
  stream: Stream,
  traces: Traces,
  lines: [[u8]],
  excursions: [Excursion],
) -> Text? {
  claim before compare.compare(references, printed) {
    identical(references, traces.references) and identical(printed, traces.run)
  }

  // It's the first of the sheet's strong entries.
  claim if result is some(text) {
    last compare.compare returned comparison
      and last Writer.summary(_, named, entry) returned summary
      and (text, named) == (summary, stream)
      and entries(comparison.findings, excursions, is_weak: false).first() == some(entry)
  }

  // Nothing that's strong goes unmentioned, and weaker signs alone accuse nobody.
  claim last compare.compare returned comparison
    and (result is not none) == has_strong(comparison.findings, excursions)

  Comparison { run: mended, findings, .. } = compare.compare(traces.references, traces.run)
  writer = Writer { traces, mended, lines, is_full: false }
  strong = entries(findings, excursions, is_weak: false)
  writer.summary(stream, try strong.first())
}

// Findings that a reader would call one departure, such as a block that was skipped, or a
// traceback.
type Entry =
  | skipped(by: Sighting, List<Skip>)
  | reordered(by: Sighting, List<Event>)
  | unexpected(first: Sighting, last_line: Size)
  | too_many(Sighting)
  | extra(Sighting, expected: Event)
  | out_of_range(Excursion)

// The first of the lines that it's about.
fn Entry.first_line(self) -> Size {
  match self {
    :skipped(by, _) | :reordered(by, _) | :unexpected(by, _) | :too_many(by) | :extra(by, _) =>
      by.line
    :out_of_range(excursion) => excursion.reading.line
  }
}

fn Entry.opening(self) -> Text {
  words = match self {
    :skipped(_, _) => "SKIPPED before"
    :reordered(_, _) => "OUT OF ORDER at"
    :unexpected(_, _) => "UNEXPECTED at"
    :too_many(_) => "TOO MANY from"
    :extra(_, _) => "EXTRA at"
    :out_of_range(_) => "OUT OF RANGE at"
  }

  "{words} line {@first_line() + 1}"
}

// Returns the weak entries, or the strong ones. The findings are grouped first, so that an
// excursion can't split a group, and the sort leaves them ahead at a tie.
fn entries(findings: [Finding], excursions: [Excursion], is_weak: Bool) -> List<Entry> {
  proved require compare.are_in_order(findings)
  claim are_entries_for(result, findings, excursions, is_weak)
  claim if is_weak { result.is_empty() != has_weak(findings, excursions) }

  var all = grouped(findings, is_weak)
  for at, excursion in excursions {
    invariant every done in excursions[..at] {
      if done.is_weak == is_weak { all.has(:out_of_range(done)) }
    }

    if excursion.is_weak == is_weak { all.push(:out_of_range(excursion)) }
  }

  all.sort_by(entry => entry.first_line())
  all
}

fn grouped(findings: [Finding], is_weak: Bool) -> List<Entry> {
  proved require compare.are_in_order(findings)
  claim are_entries_for(result, findings, [], is_weak)

  var all = List<Entry>()
  for at, finding in findings {
    invariant if all.last() is some(entry) {
      at > 0 and entry.line() <= entry.last_line() <= findings[at - 1].departure.line()
    }

    if finding.is_weak != is_weak { continue }
    if edit all.last() is some(entry) and entry.absorb(finding.departure) { continue }
    all.push(match finding.departure {
      :skipped(skip) => :skipped(skip.noticed.by, [skip])
      :reordered(late) => :reordered(late.by, [late.event])
      :unexpected(sighting) => :unexpected(sighting, sighting.line)
      :too_many(sighting) => :too_many(sighting)
      :extra(sighting, expected) => :extra(sighting, expected)
    })
  }

  all
}

// Returns false if the departure needs an entry of its own.
fn Entry.absorb(edit self, departure: Departure) -> Bool {
  proved require @line() <= @last_line() <= departure.line()
  claim @line() == (old self).line()
  claim if result {
    @has(departure) and @last_line() == departure.line() and every other: Departure {
      if (old self).has(other) { @has(other) }
    }
  } else {
    self == old self
  }

  match edit self {
    :skipped(by, skips) => if departure is :skipped(skip) and skip.noticed.by == by {
      skips.push(skip)
      return true
    }
    :reordered(by, events) => if departure is :reordered(late) and late.by == by {
      events.push(late.event)
      return true
    }
    :unexpected(_, last_line) => if departure is :unexpected(next)
        and next.line <= last_line + lines_before {
      last_line = next.line
      return true
    }
    :too_many(_) | :extra(_, _) | :out_of_range(_) => {}
  }

  false
}

fn Writer.entries(self, edit page: Page, all: [Entry], has_context: Bool) {
  for at, entry in all[..page.shown(all.size, max_entries)] {
    (first, last) = @entry(edit page, at + 1, entry)
    @excerpt(edit page, first, last, has_context)
  }

  page.rest(2, all.size, max_entries)
}

// Returns the first and last of the lines that the entry is about.
fn Writer.entry(self, edit page: Page, number: Size, entry: Entry) -> (Size, Size) {
  opening = "{number}. {entry.opening()}."
  match entry {
    :skipped(by, skips) => {
      page.line(2, "{opening} Ahead of {@event(by.event)}, every reference has:")
      page.list(7, skips, max_events, skip => @skipped(skip))
      (by.line, by.line)
    }
    :reordered(by, events) => {
      page.line(2, "{opening} Ahead of {@event(by.event)}, every reference has:")
      page.list(7, events, max_events, event => @late(event))
      (by.line, by.line)
    }
    :unexpected(first, last) => {
      page.line(2, "{opening} {@unexpected(first, last)}")
      (first.line, last)
    }
    :too_many(extra) => {
      pattern = extra.event.pattern
      page.line(2, "{opening} {@pattern(pattern)} {@tally(pattern)}.")
      (extra.line, extra.line)
    }
    :extra(extra, expected) => {
      page.line(2, "{opening} {@extra(extra.event, expected)}")
      (extra.line, extra.line)
    }
    :out_of_range(excursion) => {
      line = excursion.reading.line
      page.line(2, "{opening} {@out_of_range(excursion)}")
      (line, line)
    }
  }
}

fn Writer.summary(self, stream: Stream, entry: Entry) -> Text {
  subject = match entry {
    :skipped(_, skips) => @event(skips[0].noticed.event)
    :reordered(_, events) => @event(events[0])
    :unexpected(_, _) | :too_many(_) | :extra(_, _) | :out_of_range(_) =>
      page.quoted_line(@lines[entry.first_line()], @is_full)
  }

  "{entry.opening()} of {stream.title}: {subject}".trim_end()
}

fn Writer.out_of_range(self, excursion: Excursion) -> Text {
  name = "\"{page.quoted(excursion.text, @is_full)}\""
  usual = "the references only have {excursion.range.text()}"
  tally = "readings outside: {excursion.outside.with_commas()} of {excursion.count.with_commas()}"
  "{name} is {excursion.reading.printed}, and {usual} ({tally})."
}

fn Writer.skipped(self, skip: Skip) -> Text {
  pattern = skip.missing.first.pattern
  if @counts(pattern).most == 1 { return @pattern(pattern) }
  "{@event(skip.noticed.event)}, which {@tally(pattern)} ({skip.missing.count.with_commas()} skipped)"
}

fn Writer.late(self, event: Event) -> Text {
  line = @mended.line_of(event) else panic("a late event was printed")
  "{@event(event)}, which only came at line {line + 1}"
}

fn Writer.extra(self, extra: Event, expected: Event) -> Text {
  usual = "every reference has {@pattern(extra.pattern)} {times(extra.index)}"
  "Ahead of {@event(expected)}, {usual}, and this run has it {times(extra.index + 1)}."
}

fn Writer.unexpected(self, first: Sighting, last_line: Size) -> Text {
  if last_line > first.line { return "No reference has the marked messages." }
  count = @traces.run.count(first.event.pattern)
  "No reference has this message{if count > 1 { ", which appears {times(count)}" } else { "" }}."
}

fn Writer.unreached(self, shortfall: Shortfall) -> Text {
  more = if shortfall.count > 1 {
    " and {(shortfall.count - 1).with_commas()} more of it"
  } else {
    ""
  }

  "{@event(shortfall.first)}{more}"
}

// Quotes the lines from `first` to `last`. Of several, only the unexpected ones are marked.
fn Writer.excerpt(self, edit page: Page, first: Size, last: Size, has_context: Bool) {
  count = last + 1 - first
  end = first + page.shown(count, max_unexpected_lines)
  (before, after) = if has_context { (lines_before, lines_after) } else { (0, 0) }
  for line in max(first - before, 0)..min(if end > last { end + after } else { end }, @lines.size) {
    is_marked = line == first or (first < line <= last and @is_unexpected(line))
    page.output_line(line, @lines[line], is_marked)
  }

  page.rest(15, count, max_unexpected_lines)
}

fn Writer.is_unexpected(self, line: Size) -> Bool {
  @traces.run.lines[line] is some(pattern) and @counts(pattern).most == 0
}

fn Writer.counts(self, pattern: Pattern) -> Counts { @traces.references.counts(pattern) }

fn Writer.pattern(self, pattern: Pattern) -> Text { @traces.name(pattern, @is_full) }

fn Writer.event(self, event: Event) -> Text {
  name = @pattern(event.pattern)
  if @counts(event.pattern).most > 1 {
    "{name} (occurrence {(event.index + 1).with_commas()})"
  } else {
    name
  }
}

fn Writer.tally(self, pattern: Pattern) -> Text {
  "appears {times(@traces.run.count(pattern))}, against {@counts(pattern).text()} in every reference"
}

fn times(count: Size) -> Text {
  "{count.with_commas()} {if count == 1 { "time" } else { "times" }}"
}
