// Reads recorded runs, and makes a page from them.
import error
import ./archive { Reference, Run, RunNumber }
import ./learned
import ./page { Page }
import ./patterns { Learner }
import ./record { Stream }
import ./sheet

// With no number, this is for the latest run that ended without succeeding.
pub fn evidence(folder: Path, number: RunNumber?, is_full: Bool) -> Text {
  runs = archive.runs(folder)
  run = choose(runs, number)
  references =
    runs.filter(other => other.number != run.number).filter_map(other => other.as_reference())
  outcome = run.record.outcome

  var page = Page.new(is_full)
  sheet.write_top(edit page, run, references)
  for stream in Stream.all {
    learner = learn(folder, references, stream)
    output = archive.read_output(folder, run.number, outcome, stream)
    sheet.write_stream(edit page, stream, learner, output, outcome?.capture(stream))
  }

  page.text
}

pub fn regularities(folder: Path, is_full: Bool) -> Text {
  references = archive.runs(folder).filter_map(run => run.as_reference())
  var page = Page.new(is_full)
  page.line(0, "LEARNED FROM {sheet.describe_references(references)}")
  for stream in Stream.all {
    traces =
      learn(folder, references, stream).finish([]) else fail error.other("no run has succeeded")
    page.heading(0, stream.title.upper_ascii())
    learned.write(edit page, traces)
  }

  page.text
}

fn choose(runs: [Run], number: RunNumber?) -> read Run {
  if number is some(wanted) {
    return runs.first_where(run => run.number == wanted)
      else fail error.other("there's no run {wanted}")
  }

  runs.last_where(run => run.record.outcome is some(outcome) and not outcome.is_success())
    else fail error.other("no run has failed")
}

fn learn(folder: Path, references: [Reference], stream: Stream) -> Learner {
  var learner = Learner.new()
  for reference in references {
    output = archive.read_output(folder, reference.number, reference.outcome, stream)
    learner.add_reference(patterns.lines(output))
  }

  learner
}
