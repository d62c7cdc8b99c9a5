// What's known about a run apart from its output. It's saved as the run's run.json.
import json { Json }
import printf
import shlex
import time { Milliseconds }

pub table Stream | title: Str {
  stdout         | "standard output"
  stderr         | "standard error"
}

// `outcome` is none while the run is going on, and stays so if it couldn't be recorded to its end.
pub data Record { command: List<Text>, started: Moment, outcome: Outcome? = none }

pub Record is Json { is_saved = true }

// To the second, in UTC.
pub fn Record.started_text(self) -> Text { "{time.format(@started).cut('.').0}Z" }

// As it would be typed in a shell, and safe to show.
pub fn command_text(command: [Text]) -> Text {
  printf.replace_control_chars(shlex.join(command.map(word => word[..])))
}

// Every time is measured from the start of the run.
//
// `left_processes` says what was killed: some process other than the command itself. A stop's
// `was_forced` says why: the processes had been told to stop, and some hadn't ended. So a stopped
// command that's killed alone has just `was_forced`, and one whose children are killed has both. A
// run with no `stop` can only have `left_processes`. An older record may have that alone despite a
// stop, so either of them means that there was a kill.
pub data Outcome {
  status: Status,
  took: Milliseconds,
  stdout: Capture = Capture {},
  stderr: Capture = Capture {},
  stop: Stop? = none,
  usage: Usage? = none,
  left_processes: Bool = false,
  machine_ran_out_of_memory: Bool = false,
}

pub type Status = exited(u8) | killed(SignalNumber)
pub type SignalNumber = Int where 1 <= it <= 127

// `bytes_before_stop` is set if the command was told to stop.
pub data Capture {
  bytes: Size = 0,
  bytes_before_stop: Size? = none,
  last_write: Milliseconds? = none,
} where (bytes_before_stop else 0) <= bytes

// The wrapper told the command to stop. `was_forced` means that it went on to send SIGKILL.
pub data Stop {
  cause: Cause,
  at: Milliseconds,
  processes: List<Activity> = [],
  was_forced: Bool = false,
}

pub type Cause = timeout(Milliseconds) | signal(SignalNumber) | wanted_terminal

// What one process was doing. `state` is its letter in /proc, and `waits_in` is a kernel function.
pub data Activity { pid: Int, name: Text, state: Text, waits_in: Text? = none }

pub data Usage { user: Milliseconds, system: Milliseconds, peak_memory: Int? }

pub fn Outcome.capture(self, stream: Stream) -> Capture {
  claim result == if stream is :stdout { @stdout } else { @stderr }

  match stream {
    :stdout => @stdout
    :stderr => @stderr
  }
}

// A command that was told to stop hasn't succeeded, even if it then exits with 0.
pub fn Outcome.is_success(self) -> Bool { @status is :exited(0) and @stop is none }
