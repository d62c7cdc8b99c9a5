import cli
import error
import io
import sockets
import system
import tasks
import unicode
import unix
import ./archive { Run, RunNumber }
import ./echo { Progress }
import ./ending
import ./record { Outcome, command_text }
import ./report
import ./rules { Rules }
import ./supervise { NotStarted, Plan }

// Shows what a failed run did differently from the successful runs before it.
data Options {
  runs: cli.File,  // the folder that keeps one test's runs
  command: Command,
}

type Command =
  | run(program: cli.Setting, arguments: cli.Rest, RunOptions)  // run a command, and record it
  | report(number: RunNumber?, Detail)  // print a run's sheet, or the latest failure's
  | learned(Detail)  // print what the successful runs have in common
  | list(ListOptions)  // list the recorded runs

type Timeout = Duration where it > 0s, "has to be above 0s"
type Grace = Duration where it >= 0s, "can't be negative"

data RunOptions {
  timeout: Timeout?,   // send SIGTERM after this long, such as 90s or 2h
  grace: Grace = 10s,  // then wait this long before SIGKILL
  no_terminal: Bool,   // give the command a pipe for its output, and not a terminal
}

data Detail {
  all: Bool,  // leave nothing out
}

data ListOptions {
  first: Bool,  // show the first departure of each run that didn't succeed
}

Options is cli.Cli { runs as "-r --runs FOLDER", command as "COMMAND" }
RunOptions is cli.Cli
Detail is cli.Cli
ListOptions is cli.Cli

// These are the codes that timeout(1) and env(1) use.
const stopped_code: u8 = 124
const own_failure_code: u8 = 125
const not_runnable_code: u8 = 126
const not_found_code: u8 = 127

fn main() -> u8 {
  options = cli.read<Options>("differently") catch e { return cli.report(e) }
  perform(options.runs.path(), options.command) catch e {
    match e {
      NotStarted(:not_found) => complain(not_found_code, "the command wasn't found")
      NotStarted(:not_runnable(reason)) => {
        why = reason.map(known => "{known}") else "it isn't a program, and has no #! line"
        complain(not_runnable_code, "the command can't be run: {why}")
      }
      io.Error(failure) => complain(own_failure_code, failure.unquoted())
      error.Error(failure) => complain(own_failure_code, "{failure}")
    }
  }
}

fn complain(code: u8, message: Str) -> u8 {
  io.report(code, "differently: {system.unquoted_line(message)}")
}

fn perform(folder: Path, command: Command) -> u8 {
  // The rules are read once, and nothing is recorded or started unless they're right.
  claim archive.read_rules.calls.size == Int(command is not :list(ListOptions { first: false }))
  claim before archive.begin { archive.read_rules returned _ }
  claim before supervise.start { archive.read_rules returned _ }

  // The plain list reads no output.
  claim if command is :list(ListOptions { first: false }) { archive.read_output never called }

  match command {
    :run(program, arguments, options) => {
      plan = Plan {
        program: program.text(),
        arguments: arguments.texts(),
        has_terminal: not options.no_terminal,
        timeout: options.timeout else forever,
        grace: options.grace,
      }

      run(folder, archive.read_rules(folder), plan)
    }
    :report(number, detail) =>
      print(report.evidence(folder, archive.read_rules(folder), number, detail.all))
    :learned(detail) => print(report.regularities(folder, archive.read_rules(folder), detail.all))
    :list(options) if options.first => print(list_first(folder, archive.read_rules(folder)))
    :list(_) => print(list(archive.runs(folder)))
  }
}

fn print(text: Str) -> u8 {
  io.with_stdout(add => add(text))
  0
}

fn list(runs: [Run]) -> Text {
  unicode.format_table(runs.map(list_row), [:right, :left, :right])
}

fn list_first(folder: Path, rules: Rules) -> Text {
  claim never uses files except [files.read]

  runs = archive.runs(folder)
  remarks = report.first_departures(folder, rules, runs)
  var text = ""
  for at, row in list(runs).lines() {
    text.add("{row}\n")
    for remark in remarks[at] { text.add("    {remark}\n") }
  }

  text
}

fn list_row(run: Run) -> List<Text> {
  outcome = run.record.outcome
  [
    "{run.number}",
    run.record.started_text(),
    outcome.map(known => ending.duration(known.took)) else "-",
    ending.summary(outcome),
    command_text(run.record.command),
  ]
}

fn run(folder: Path, rules: Rules, plan: Plan) -> u8 {
  recording = archive.begin(folder, [plan.program] + plan.arguments, Clock.now())
  number = recording.run.number
  with Progress = echo.Tally.new() {
    (Recorded { outcome, interrupt, save_error }, stdout_error, stderr_error) = tasks.all(
      () => ignoring_ctrl_z(() => record(folder, plan, recording)),
      () => echo.follow(archive.output_path(folder, number, :stdout), :stdout),
      () => echo.follow(archive.output_path(folder, number, :stderr), :stderr),
    )

    title = "run {number} ({ending.summary(outcome)})"
    if save_error is some(failure) {
      return complain(own_failure_code, "{title} wasn't recorded to its end: {failure.unquoted()}")
    }

    conclude(folder, rules, number, outcome) catch e {
      return complain(own_failure_code, "{title} has no sheet: {e}")
    }

    if (stdout_error else stderr_error) is some(failure) { fail failure }

    // Shells expect a program that's interrupted to end by the same signal.
    if interrupt is some(signal) { Signals.exit_with_signal(signal) }
    exit_code(outcome)
  }
}

// A suspended wrapper would stall the command as soon as its output backed up. The signal goes to a
// queue of its own that nothing reads, so it's never taken for an interruption.
fn ignoring_ctrl_z<E>(work: fn() -> Recorded fails E) -> Recorded {
  sockets.receive_signals([:tstp], _ => work())
}

// `interrupt` is the first signal that the wrapper got, even if that isn't what ended the run.
data Recorded { outcome: Outcome, interrupt: unix.SignalKind?, save_error: io.Error? }

// A failure to save is returned, since failing would cut short the output that's being passed on.
fn record(folder: Path, plan: Plan, recording: archive.Recording) -> Recorded {
  // The ending that's saved is the one that was seen, and only if no output was lost.
  claim before archive.Recording.finish(_, _, saved) {
    any supervise.Supervisor.watch(supervisor, _, _) returned seen {
      saved == seen and supervisor.write_error is none
    }
  }

  sockets.receive_signals([:int, :term, :hup, :quit], signals => {
    var supervisor = supervise.start(plan) catch e {
      recording.discard(folder)
      fail e
    }

    outcome = supervisor.watch(recording, signals)
    Progress.finish()
    var save_error = supervisor.write_error
    if save_error is none {
      _ = recording.finish(folder, outcome) catch e { save_error = e }
    }

    Recorded { outcome, interrupt: supervisor.interrupt else signals.next(0s), save_error }
  })
}

fn conclude(folder: Path, rules: Rules, number: RunNumber, outcome: Outcome) {
  if not outcome.is_success() {
    sheet = report.evidence(folder, rules, number, is_full: false)
    io.print_error("\n{sheet.trim_end()}")
    archive.save_sheet(folder, number, sheet)
  } else if outcome.left_processes {
    io.print_error(
      "differently: run {number} succeeded, and the processes that it left were killed"
    )
  }
}

fn exit_code(outcome: Outcome) -> u8 {
  // A script that calls the wrapper never takes a crash or a timeout for a success.
  claim (result == 0) == (outcome.status is :exited(0) and outcome.stop is none)

  // These are README.md's codes.
  claim match (outcome.stop?.cause, outcome.status) {
    (some(:timeout(_) | :wanted_terminal), _) => result == 124
    (some(:signal(number)), _) | (none, :killed(number)) => result == 128 + number
    (none, :exited(code)) => result == code
  }

  if outcome.stop is some(stop) {
    return if stop.cause is :signal(number) { u8(128 + number) } else { stopped_code }
  }

  match outcome.status {
    :exited(code) => code
    :killed(signal) => u8(128 + signal)
  }
}
