// Reads recorded runs, and makes a page from them.
import error
import ./archive { Reference, Run, RunNumber }
import ./learned
import ./matches { Matches }
import ./page { Page }
import ./patterns { Learner }
import ./record { Stream }
import ./rules { Rules }
import ./sheet

// With no number, this is for the latest run that ended without succeeding.
pub fn evidence(folder: Path, rules: Rules, number: RunNumber?, is_full: Bool) -> Text {
  // The references on the sheet are all of the other runs that succeeded, and no more.
  claim before sheet.write_top(_, run, references) {
    any archive.runs(listed) returned runs {
      listed == folder and runs.has(run) and are_successes(references, runs, run.number)
    }
  }

  // A stream of the run is compared with that stream of each of them, and with nothing else.
  claim before sheet.write_stream(_, stream, learner, output, capture, _) {
    last sheet.write_top(_, run, references) returned _
      and has_learned(learner, references, stream)
      and capture == run.record.outcome?.capture(stream)
      and any archive.read_output(_, asked, _, from) returned contents {
        asked == run.number and from == stream and contents == output
      }
  }

  claim if succeeds {
    sheet.write_stream(stream: Stream.stdout) called
      and sheet.write_stream(stream: Stream.stderr) called
  }

  runs = archive.runs(folder)
  run = choose(runs, number)
  references =
    runs.filter(other => other.number != run.number).filter_map(other => other.as_reference())
  outcome = run.record.outcome

  var page = Page.new(is_full)
  sheet.write_top(edit page, run, references)

  // The rules are listed ahead of the streams, but can't be counted until those are compared.
  var streams = Page.new(is_full), matches = Matches.new(rules)
  for stream in Stream.all {
    learner = learn(folder, rules, references, stream)
    output = archive.read_output(folder, run.number, outcome, stream)
    sheet.write_stream(
      edit streams,
      stream,
      learner,
      output,
      outcome?.capture(stream),
      edit matches,
    )
  }

  matches.write(edit page)
  sheet.write_ending(edit page, outcome)
  page.append(streams)
  page.text
}

// Returns the lines that `list --first` has under each of these runs.
pub fn first_departures(folder: Path, rules: Rules, runs: [Run]) -> List<List<Text>> {
  // Every run is judged by all of those that succeeded, and by no others.
  claim before first_on_stream(_, _, references, judged, _) {
    judged == runs and are_successes(references, runs, none)
  }

  // Each run that didn't succeed has something under it, and no other does.
  claim if succeeds {
    result.size == runs.size
      and every at, run in runs { result[at].is_empty() == run.has_succeeded() }
  }

  // If there are references, that's the run's own first departure on each stream.
  claim if succeeds and any run in runs { run.has_succeeded() } {
    every at, run in runs {
      run.has_succeeded()
        or (last first_on_stream(stream: Stream.stdout) returned stdout
          and last first_on_stream(stream: Stream.stderr) returned stderr
          and shows_all(result[at], [stdout[at], stderr[at]]))
    }
  }

  // With no run to judge, no output is read, and so none can be an error.
  if runs.all(run => run.as_reference() is not none) { return List.filled(runs.size, []) }

  references = runs.filter_map(run => run.as_reference())
  stdout = first_on_stream(folder, rules, references, runs, :stdout)
  stderr = first_on_stream(folder, rules, references, runs, :stderr)
  List.filled_by(runs.size, at => remarks(runs[at], references, stdout[at], stderr[at]))
}

// The references are learned just once, however many runs have failed.
fn first_on_stream(
  folder: Path,
  rules: Rules,
  references: [Reference],
  runs: [Run],
  stream: Stream,
) -> List<Text?> {
  // A stream of each failure is compared with that stream of each reference, and with nothing else.
  claim before sheet.first_departure(named, learner, _, _) {
    named == stream and has_learned(learner, references, stream)
  }

  claim if succeeds {
    result.size == runs.size
      and every at, run in runs { run.has_succeeded() or is_first_of(result[at], run, stream) }
  }

  learner = learn(folder, rules, references, stream)
  var found = List<Text?>()
  for at, run in runs {
    invariant found.size == at

    if run.as_reference() is none {
      outcome = run.record.outcome
      output = archive.read_output(folder, run.number, outcome, stream)
      found.push(sheet.first_departure(stream, learner, output, outcome?.capture(stream)))
    } else {
      found.push(none)
    }
  }

  found
}

fn remarks(run: Run, references: [Reference], stdout: Text?, stderr: Text?) -> List<Text> {
  if run.as_reference() is not none { return [] }
  if references.is_empty() { return ["No references to compare with"] }
  match (stdout, stderr) {
    (none, none) => ["No strong departures"]
    (some(only), none) | (none, some(only)) => [only]
    // To call either one the earlier would infer an order between the streams.
    (some(one), some(other)) => [one, other]
  }
}

pub fn regularities(folder: Path, rules: Rules, is_full: Bool) -> Text {
  claim before learn(_, _, references, _) {
    any archive.runs(listed) returned runs {
      listed == folder and are_successes(references, runs, none)
    }
  }

  claim before learned.write(_, traces) {
    last learn returned learner and traces.are_of(learner.outputs)
  }

  references = archive.runs(folder).filter_map(run => run.as_reference())
  var page = Page.new(is_full)
  page.line(0, "LEARNED FROM {sheet.describe_references(references)}")
  if not rules.all.is_empty() { count_matches(folder, rules, references).write(edit page) }
  for stream in Stream.all {
    learner = learn(folder, rules, references, stream)
    watches = copy learner.watches.all
    traces = learner.finish([]) else fail error.other("no run has succeeded")
    page.heading(0, stream.title.upper_ascii())
    learned.write(edit page, traces)
    learned.write_ranges(edit page, watches)
  }

  page.text
}

fn count_matches(folder: Path, rules: Rules, references: [Reference]) -> Matches {
  var matches = Matches.new(rules)
  for stream in Stream.all {
    for reference in references {
      output = archive.read_output(folder, reference.number, reference.outcome, stream)
      lines = patterns.lines(output)
      matches.add(lines, lines.size)
    }
  }

  matches
}

fn choose(runs: [Run], number: RunNumber?) -> read Run {
  if number is some(wanted) {
    return runs.first_where(run => run.number == wanted)
      else fail error.other("there's no run {wanted}")
  }

  runs.last_where(run => run.record.outcome is some(outcome) and not outcome.is_success())
    else fail error.other("no run has failed")
}

fn learn(folder: Path, rules: Rules, references: [Reference], stream: Stream) -> Learner {
  claim if succeeds { has_learned(result, references, stream) }

  var learner = Learner.new(rules)
  for at, reference in references {
    invariant has_learned(learner, references[..at], stream)

    output = archive.read_output(folder, reference.number, reference.outcome, stream)
    learner.add_reference(patterns.lines(output))
  }

  learner
}

// Whether these are just the runs that succeeded, apart from the one that's being judged.
spec fn are_successes(references: [Reference], runs: [Run], judged: RunNumber?) -> Bool {
  (every run in runs {
    if run.has_succeeded() and some(run.number) != judged {
      any reference in references { reference.number == run.number }
    }
  })
    and every reference in references {
      some(reference.number) != judged
        and any run in runs { run.number == reference.number and run.has_succeeded() }
    }
}

// Whether the learner was given the whole of this stream from each reference, and nothing else.
spec fn has_learned(learner: Learner, references: [Reference], stream: Stream) -> Bool {
  learner.outputs.size == references.size and every at, reference in references {
    any archive.read_output(_, asked, _, from) returned contents {
      asked == reference.number
        and from == stream
        and learner.outputs[at] == patterns.lines(contents)
    }
  }
}

// Whether this is what was found in the run's own output on this stream.
spec fn is_first_of(found: Text?, run: Run, stream: Stream) -> Bool {
  any sheet.first_departure(_, _, output, capture) returned first {
    first == found
      and capture == run.record.outcome?.capture(stream)
      and any archive.read_output(_, asked, _, from) returned contents {
        asked == run.number and from == stream and contents == output
      }
  }
}

// Whether the lines are just these departures, or else say that there are none.
spec fn shows_all(lines: [Text], departures: [Text?]) -> Bool {
  if every departure in departures { departure is none } {
    return lines == ["No strong departures"]
  }

  (every departure in departures {
    if departure is some(text) { lines.has(text) }
  }) and every line in lines { departures.has(some(line)) }
}
