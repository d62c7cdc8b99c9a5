import ./record { Usage }

test "a crash names its signal" {
  usage = Usage { user: 1.5s, system: 20ms, peak_memory: 3 << 20 }
  outcome = Outcome { status: :killed(11), took: 90s, usage }
  expect summary(outcome) == "killed by SIGSEGV"
  expect describe(outcome) == [
    "It was killed by SIGSEGV (signal 11, invalid memory access) after 1m30s.",
    "The wrapper sent it no signal.",
    "CPU time 1.5s user and 20ms system, peak memory 3.0 MiB.",
  ]
  expect summary(Outcome { status: :killed(33), took: 1s }) == "killed by signal 33"
}

test "an exit code that looks like a signal is still an exit code" {
  outcome = Outcome { status: :exited(137), took: 2s, machine_ran_out_of_memory: true }
  expect summary(outcome) == "exited with code 137"
  expect describe(outcome) == [
    "It exited with code 137 after 2s.",
    "A shell uses that code for a command killed by SIGKILL (signal 9).",
    "During the run, the kernel killed a process on this machine for lack of memory.",
  ]
}

test "a timeout is neither a crash nor a success, however the command takes it" {
  stop = Stop { cause: :timeout(1m), at: 1m }
  status = each(Status.exited(0), Status.killed(15), Status.killed(11))
  expect summary(Outcome { status, took: 61s, stop }) == "timed out"
  expect describe(Outcome {
    status: :killed(9),
    took: 70s,
    stop: Stop { ..stop, was_forced: true },
  })
    == [
      "It timed out: it was still running at the limit of 1m0s, and was sent SIGTERM.",
      "That didn't end all of its processes, so the wrapper sent SIGKILL.",
      "It was killed by SIGKILL (signal 9), and all was over 10s after the first signal.",
    ]
}

test "a stopped run's leftovers were killed, even if its record doesn't call that forced" {
  stop = Stop { cause: :timeout(1s), at: 1s, was_forced: each(false, true) }
  expect describe(Outcome { status: :killed(15), took: 62s, stop, left_processes: true }) == [
    "It timed out: it was still running at the limit of 1s, and was sent SIGTERM.",
    "That didn't end all of its processes, so the wrapper sent SIGKILL.",
    "It was killed by SIGTERM (signal 15), and all was over 1m1s after the first signal.",
  ]
}

test "an interruption names the wrapper's signal apart from the one that ended the command" {
  outcome = Outcome { status: :killed(6), took: 5s, stop: Stop { cause: :signal(1), at: 3s } }
  expect summary(outcome) == "interrupted by SIGHUP"
  expect describe(outcome) == [
    "It was interrupted: the wrapper got SIGHUP after 3s, and passed it on.",
    "It was killed by SIGABRT (signal 6, abort, as after a failed assertion), and all was over 2s after the first signal.",
  ]
}

test "a command that wanted the terminal didn't time out" {
  outcome = Outcome { status: :exited(0), took: 5s, stop: Stop { cause: :wanted_terminal, at: 4s } }
  expect summary(outcome) == "wanted the terminal"
  expect describe(outcome) == [
    "It was suspended for using the user's terminal after 4s, and was sent SIGTERM.",
    "It exited with code 0, and all was over 1s after the first signal.",
  ]
}

test "the wait for leftover processes is explained" {
  expect describe(Outcome { status: :exited(1), took: 3s, left_processes: true }) == [
    "It exited with code 1 after 3s.",
    "That includes 1s of waiting for processes that it left behind, which were then killed.",
  ]
}

test "a run with no ending isn't given one" {
  expect summary(none) == "no ending recorded"
  expect describe(none)[0].starts_with("No ending was recorded.")
}

expect describe_process(Activity { pid: 7, name: "rig", state: "S", waits_in: "pipe_read" })
  == "7 rig: sleeping (pipe_read)"
