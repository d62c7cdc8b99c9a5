// The evidence sheet for one run: how it ended, and then each stream by itself.
import ./archive { Reference, Run }
import ./ending
import ./findings
import ./judged { Judged }
import ./matches { Matches }
import ./page { Page }
import ./patterns { Learner, Traces }
import ./record { Capture, Outcome, Stream, command_text }
import ./watches { Excursion }

const max_processes = 8
const max_last_lines = 3

// With fewer than this, much of what always held did so by chance.
const few_references = 3

pub fn write_top(edit page: Page, run: Run, references: [Reference]) {
  page.line(0, "EVIDENCE SHEET FOR RUN {run.number}: {ending.summary(run.record.outcome)}")
  page.line(2, "Command     {page.quote(command_text(run.record.command))}")
  page.line(2, "Started     {run.record.started_text()}")
  page.line(2, "References  {describe_references(references)}")
  if 0 < references.size < few_references {
    page.line(14, "That's so few that some of their regularities may be chance.")
  }

  others = references.filter(reference => reference.command != run.record.command)
  if not others.is_empty() {
    page.line(14, "The command line was different in {numbered(others)}.")
  }
}

pub fn write_ending(edit page: Page, outcome: Outcome?) {
  page.heading(0, "HOW IT ENDED")
  for line in ending.describe(outcome) { page.line(2, line) }
  if outcome?.stop is some(stop) and not stop.processes.is_empty() {
    page.line(2, "Its processes, just before the first signal:")
    page.list(5, stop.processes, max_processes, ending.describe_process)
  }
}

pub fn describe_references(references: [Reference]) -> Text {
  times = references.map(reference => reference.outcome.took)
  (some(quickest), some(slowest)) = (times.min(), times.max())
    else return "none, since no other run has succeeded. So nothing can be compared."

  from = if quickest < slowest { "{ending.duration(quickest)} to " } else { "" }
  "{numbered(references)}, which succeeded in {from}{ending.duration(slowest)}"
}

// Such as "runs 1-3, 7".
fn numbered(references: [Reference]) -> Text {
  var text = if references.size == 1 { "run " } else { "runs " }
  for at, reference in references {
    number = reference.number
    if references.get(at - 1)?.number != some(number - 1) {
      text.add("{if at > 0 { ", " } else { "" }}{number}")
    } else if references.get(at + 1) is not some(next) or next.number - 1 != number {
      text.add("-{number}")
    }
  }

  text
}

// `learner` has read the same stream of each reference. `capture` is none if the run has no ending.
// The lines that are compared are added to `matches`.
pub fn write_stream(
  edit page: Page,
  stream: Stream,
  take learner: Learner,
  output: [u8],
  capture: Capture?,
  edit matches: Matches,
) {
  claim before findings.write(_, traces, lines, excursions) {
    is_whole_evidence(traces, lines, excursions, old learner, output, capture)
  }

  claim (old learner).outputs.is_empty() or findings.write called

  Judged { lines, finished, is_cut_off, after_stop, excursions, traces } =
    Judged.of(learner, output, capture)
  matches.add(lines[..lines.size - Int(is_cut_off)], finished)

  last_write = capture?.last_write.map(at => ", last written after {ending.duration(at)}") else ""
  size = if lines.is_empty() { "empty" } else { lines.size.with_noun("line", "lines") }
  page.heading(0, "{stream.title.upper_ascii()} ({size}{last_write})")
  if traces is some(known) { findings.write(edit page, known, lines, excursions) }

  note = if is_cut_off { " (the very last may be cut off, so it wasn't compared)" } else { "" }
  write_last(edit page, "Last lines{note}", lines, 0)
  later = patterns.lines(after_stop)
  write_last(edit page, "Last lines after it was told to stop (not compared)", later, finished)
}

// Sums up the first strong entry that `write_stream` would give, in one line.
pub fn first_departure(
  stream: Stream,
  take learner: Learner,
  output: [u8],
  capture: Capture?,
) -> Text? {
  claim before findings.first_departure(_, traces, lines, excursions) {
    is_whole_evidence(traces, lines, excursions, old learner, output, capture)
  }

  claim (old learner).outputs.is_empty()
    or (last findings.first_departure(named, _, _, _) returned found
      and named == stream
      and found == result)

  Judged { lines, excursions, traces, .. } = Judged.of(learner, output, capture)
  findings.first_departure(stream, try traces, lines, excursions)
}

// Whether a comparison gets every reference, and what the run printed until it was told to stop.
// Only a line that was unfinished then may be left out, and all of the other lines' excursions
// count.
spec fn is_whole_evidence(
  traces: Traces,
  lines: [[u8]],
  excursions: [Excursion],
  learner: Learner,
  output: [u8],
  capture: Capture?,
) -> Bool {
  end = capture?.bytes_before_stop else output.size
  if end > output.size { return false }
  compared = output[..end]
  finished = lines.size - Int(not compared.ends_with("\n"))
  traces.are_of(learner.outputs)
    and lines == patterns.lines(compared)
    and finished <= traces.run.lines.size <= lines.size
    and excursions == learner.watches.excursions(lines[..max(finished, 0)])
}

// `offset` is the number of the first of these lines.
fn write_last(edit page: Page, title: Str, lines: [[u8]], offset: Size) {
  if lines.is_empty() { return }
  page.heading(2, title)
  for at in max(lines.size - max_last_lines, 0)..lines.size {
    page.output_line(offset + at, lines[at])
  }
}
