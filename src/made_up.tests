// Helps tests to make up runs, either in memory or in the folder "runs".
import ./archive { Run }
import ./patterns { Learner, Traces }
import ./record { Outcome }
import ./rules

// Returns a learner that has read these outputs.
pub fn learner_of(references: [Text], rules_file: Str = "") -> Learner {
  var learner = Learner.new(rules.parse(rules_file))
  for output in references { learner.add_reference(patterns.lines(output)) }
  learner
}

// These outputs are written with | between their lines.
pub fn traces_of(references: [Str], run: Str, rules_file: Str = "") -> Traces? {
  learner_of(references.map(output => output.replace("|", "\n")), rules_file)
    .finish(patterns.lines(run.replace("|", "\n")))
}

pub fn exited(code: u8) -> Outcome { Outcome { status: :exited(code), took: 10ms } }

// Records the next run, and fills in its outputs' sizes. With no outcome, it has no ending.
pub fn record_run(outcome: Outcome?, stdout: Str, stderr: Str = "", command: Str = "t") -> Run {
  recording = archive.begin("runs", command.words().map(word => copy word), Moment.epoch())
  recording.file(:stdout).add(stdout)
  recording.file(:stderr).add(stderr)
  var ending = outcome else return recording.run
  ending.stdout.bytes = stdout.size
  ending.stderr.bytes = stderr.size
  recording.finish("runs", ending)
}

// A log that has colors, a date, a redrawn line and the run's own name.
pub fn session_log(day: Str, zone: Str, name: Str, polls: Str = "poll\n") -> Text {
  "\u{1b}[32m{day} 2027 10:00:01 {zone} power on\u{1b}[0m\nloading 10%\rloading 90%\rloaded\n"
    + "{polls}saved to /data/{name}/valve.csv\nsession {name} closed\n"
}

// Records three references with such logs. The second has these polls.
pub fn record_sessions(polls: Str = "poll\n") {
  for output in [
    session_log("Sat 30 JAN", "CET", "otter"),
    session_log("Sun 31 JAN", "CET", "lynx", polls),
    session_log("Mon 29 MAR", "CEST", "heron"),
  ] {
    _ = record_run(exited(0), output)
  }
}

pub const valve_steps: List<Text> = [
  "power on", "heater on", "valve opened", "valve closed", "power off",
]
