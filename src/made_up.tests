// Helps tests to make up runs, either in memory or in the folder "runs".
import ./archive { Run }
import ./patterns { Learner, Traces }
import ./record { Outcome }
import ./rules

// Returns a learner that has read these outputs.
pub fn learner_of(references: [Text], rules_file: Str = "") -> Learner {
  var learner = Learner.new(rules.parse(rules_file))
  for output in references { learner.add_reference(patterns.lines(output)) }
  learner
}

// These outputs are written with | between their lines.
pub fn traces_of(references: [Str], run: Str, rules_file: Str = "") -> Traces? {
  learner_of(references.map(output => output.replace("|", "\n")), rules_file)
    .finish(patterns.lines(run.replace("|", "\n")))
}

pub fn exited(code: u8) -> Outcome { Outcome { status: :exited(code), took: 10ms } }

// Records the next run, and fills in its outputs' sizes. With no outcome, it has no ending.
pub fn record_run(outcome: Outcome?, stdout: Str, stderr: Str = "", command: Str = "t") -> Run {
  recording = archive.begin("runs", command.words().map(word => copy word), Moment.epoch())
  recording.file(:stdout).add(stdout)
  recording.file(:stderr).add(stderr)
  var ending = outcome else return recording.run
  ending.stdout.bytes = stdout.size
  ending.stderr.bytes = stderr.size
  recording.finish("runs", ending)
}
