// Says in words how a run ended.
import printf
import time
import unix { SignalKind }
import ./record { Activity, Cause, Outcome, Status, Stop }
import ./supervise { linger }

table meaning(signal: SignalKind) -> Str? {
  :segv => "invalid memory access"
  :bus  => "bus error"
  :abrt => "abort, as after a failed assertion"
  :fpe  => "arithmetic fault"
  :ill  => "illegal instruction"
  :trap => "trap or breakpoint"
  :sys  => "forbidden system call"
  :pipe => "write to a closed pipe"
  :xcpu => "CPU time limit"
  :xfsz => "file size limit"
  :alrm => "alarm"
  else  => none
}

table state_name(state: Str) -> Str? {
  "R"  => "running"
  "S"  => "sleeping"
  "D"  => "in an uninterruptible wait"
  "T"  => "paused"
  "t"  => "paused by a debugger"
  "Z"  => "exited but not collected"
  else => none
}

fn signal_name(number: Int) -> Text {
  signal = SignalKind.of_number(number) else return "signal {number}"
  "SIG{signal.name.upper_ascii()}"
}

fn signal_in_full(number: Int) -> Text {
  signal = SignalKind.of_number(number) else return signal_name(number)
  "{signal_name(number)} (signal {number}{meaning(signal).map(text => ", {text}") else ""})"
}

pub fn duration(length: Duration) -> Text { time.format_duration(length) }

// A few words, for a list of runs.
pub fn summary(outcome: Outcome?) -> Text {
  // A timeout is never taken for a crash, nor any other ending for a timeout or a success.
  claim (result == "timed out") == (outcome?.stop?.cause is some(:timeout(_)))
  claim (result == "succeeded") == (outcome is some(Outcome { status: :exited(0), stop: none, .. }))
  claim result.starts_with("killed")
    == (outcome is some(Outcome { status: :killed(_), stop: none, .. }))
  claim result.starts_with("exited")
    == (outcome is some(Outcome { status: :exited(1..=255), stop: none, .. }))
  claim if outcome is some(Outcome { status: :exited(code), stop: none, .. }) and code != 0 {
    result == "exited with code {code}"
  }

  known = outcome else return "no ending recorded"
  if known.is_success() { return "succeeded" }
  if known.stop is some(stop) {
    return match stop.cause {
      :timeout(_) => "timed out"
      :signal(number) => "interrupted by {signal_name(number)}"
      :wanted_terminal => "wanted the terminal"
    }
  }

  match known.status {
    :exited(code) => "exited with code {code}"
    :killed(number) => "killed by {signal_name(number)}"
  }
}

// All that's known, as lines.
pub fn describe(outcome: Outcome?) -> List<Text> {
  known = outcome else return [
    "No ending was recorded. The run is still going, or the wrapper was killed or",
    "couldn't write.",
  ]

  var lines = if known.stop is some(stop) {
    describe_stop(known, stop)
  } else {
    describe_own_end(known)
  }

  if known.machine_ran_out_of_memory {
    lines.push("During the run, the kernel killed a process on this machine for lack of memory.")
  }

  if known.usage is some(usage) {
    memory = usage.peak_memory.map(bytes => ", peak memory {printf.format_size(bytes, :binary)}")
    lines.push(
      "CPU time {duration(usage.user)} user and {duration(usage.system)} system{memory else ""}."
    )
  }

  lines
}

fn describe_own_end(outcome: Outcome) -> List<Text> {
  var lines: List<Text> = ["It {status_phrase(outcome.status)} after {duration(outcome.took)}."]
  match outcome.status {
    :killed(_) => lines.push("The wrapper sent it no signal.")
    :exited(code) => if code > 128 and SignalKind.of_number(Int(code) - 128) is some(signal) {
      lines.push("A shell uses that code for a command killed by {signal_in_full(signal.number)}.")
    }
  }

  if outcome.left_processes {
    lines.push(
      "That includes {duration(linger)} of waiting for processes that it left behind, which were then killed."
    )
  }

  lines
}

const kill_sentence = "That didn't end all of its processes, so the wrapper sent SIGKILL."

fn describe_stop(outcome: Outcome, stop: Stop) -> List<Text> {
  // A kill is mentioned once, however it was recorded, and only if there was one.
  claim result.count(line => line == kill_sentence)
    == Int(stop.was_forced or outcome.left_processes)

  var lines: List<Text> = [cause_sentence(stop.cause, stop.at)]
  if stop.was_forced or outcome.left_processes { lines.push(kill_sentence) }

  lines.push(
    "It {status_phrase(outcome.status)}, and all was over {duration(outcome.took - stop.at)} after the first signal."
  )
  lines
}

fn cause_sentence(cause: Cause, at: Duration) -> Text {
  match cause {
    :timeout(limit) =>
      "It timed out: it was still running at the limit of {duration(limit)}, and was sent SIGTERM."
    :signal(number) => "It was interrupted: the wrapper got {signal_name(number)} after {duration(at)}, and passed it on."
    :wanted_terminal =>
      "It was suspended for using the user's terminal after {duration(at)}, and was sent SIGTERM."
  }
}

fn status_phrase(status: Status) -> Text {
  match status {
    :exited(code) => "exited with code {code}"
    :killed(number) => "was killed by {signal_in_full(number)}"
  }
}

pub fn describe_process(process: Activity) -> Text {
  state = state_name(process.state) else "in state {process.state}"
  place = process.waits_in.map(name => " ({name})") else ""
  printf.replace_control_chars("{process.pid} {process.name}: {state}{place}")
}
