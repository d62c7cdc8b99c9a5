// How timeouts and signals stop a command. The scripts in test/ try the same on real processes.
import exec { Script, ScriptStep }
import json
import sim
import server/scenarios { read_file, run_command, start_command, wait }
import ./main { run_rig, with_tool }
import ./record { Record }

with scenarios

fn saved_outcome(number: Int = 1) -> Outcome {
  saved = read_file("runs/{number}/run.json") else panic("the run has a record")
  json.decode<Record>(saved).outcome else panic("the run has ended")
}

test "a command that outlasts its timeout is told to stop" {
  sim.set_max_delay(0ms)
  with_tool(() => {
    expect run_rig([:stdout("a\n"), :sleep(1h)], options: "--timeout 5m").exit_code == 124
    outcome = saved_outcome()
    expect outcome.status == :killed(15)
    expect outcome.stop == some(Stop { cause: :timeout(5m), at: 5m })
  })
}

test "a command that ignores that is killed after the grace period" {
  sim.set_max_delay(0ms)
  with_tool(() => {
    steps: List<ScriptStep> = [:stdout("a\n"), :sleep(61s), :stdout("b\n"), :sleep(1h)]
    Exec.register("rig", Script { steps, ignores_signals: true })
    expect run_command("run -r runs --no-terminal --timeout 1m --grace 3s rig").exit_code == 124
    outcome = saved_outcome()
    expect (outcome.status, outcome.took, outcome.stop?.was_forced) == (:killed(9), 63s, some(true))
    expect (outcome.stdout.bytes, outcome.stdout.bytes_before_stop) == (4, some(2))
  })
}

// A fake command has no leftovers, so slow/cleanup.sh tries this on real ones.
test "the library is never left to kill leftovers within the grace period" (seconds: u32) {
  with_tool(() => {
    _ = run_rig([], options: "--grace {seconds}s")
    expect Exec.start_settings[0].group is :tree(limit)
      and limit > linger + Duration.from_seconds(seconds)
  })
}

test "an interrupt is passed on, and the run is still recorded" {
  (signal, number) = each((unix.SignalKind.hup, 1), (:int, 2), (:quit, 3), (:term, 15))
  with_tool(() => {
    Exec.register("rig", Script { steps: [:sleep(1h)] })
    wrapper = start_command("run -r runs --no-terminal rig")
    wait(1m)
    wrapper.signal(signal)
    expect wrapper.wait_for_exit(1s) == 128 + number
    expect Exec.signals.first() == some(signal)
    expect saved_outcome().stop?.cause == some(:signal(number))
  })
}

test "only a second Ctrl-C cuts the grace period short" {
  with_tool(() => {
    Exec.register("rig", Script { steps: [:sleep(1h)], ignores_signals: true })
    wrapper = start_command("run -r runs --no-terminal --grace 1m rig")
    wait(1s)
    for signal in [unix.SignalKind.int, :int, :term, :hup, :term] {
      wrapper.signal(signal)
      wait(if signal is :int { 50ms } else { 1s })
    }

    expect not Exec.signals.has(:kill)
    wrapper.signal(:int)
    expect wrapper.wait_for_exit(1s) == 130
    expect saved_outcome().status == :killed(9)
  })
}

test "Ctrl-C ends the wrapper by that signal, though the run has timed out" {
  with_tool(() => {
    Exec.register("rig", Script { steps: [:sleep(1h)], ignores_signals: true })
    wrapper = start_command("run -r runs --no-terminal --timeout 1m rig")
    wait(65s)
    wrapper.signal(:int)
    expect wrapper.wait_for_exit(1s) == 130
    expect wrapper.stderr().contains("RUN 1: timed out")
  })
}

test "any signal ends the wrapper whenever it comes, and the run is put down to what came first" {
  signal = each(unix.SignalKind.hup, :int, :quit, :term)
  (moment, ignores_signals) = each((1s, false), (1s, true), (55s, true), (65s, true))
  with_tool(() => {
    Exec.register("rig", Script { steps: [:sleep(1h)], ignores_signals })
    wrapper = start_command("run -r runs --no-terminal --timeout 1m rig")
    wait(moment)
    wrapper.signal(signal)
    expect wrapper.wait_for_exit(1m) == 128 + signal.number
    expect saved_outcome().stop?.cause
      == some(if moment < 1m { :signal(signal.number) } else { :timeout(1m) })
  })
}

test "a timeout and a grace period end when they would have, however often Ctrl-Z comes" {
  sim.set_max_delay(0ms)
  (first_signal, code) = each((unix.SignalKind.term, 124), (:int, 130))
  with_tool(() => {
    Exec.register("rig", Script { steps: [:sleep(1h)], ignores_signals: true })
    for is_pressed in [false, true] {
      wrapper = start_command("run -r runs --no-terminal --timeout 9s --grace 20s rig")
      for second in 1..25 {
        wait(1s)
        if is_pressed { wrapper.signal(:tstp) }
        if first_signal is :int and second == 5 { wrapper.signal(:int) }
      }

      expect wrapper.wait_for_exit(1m) == code
    }

    expect saved_outcome(2) == saved_outcome(1)
    expect Exec.signals == [first_signal, :cont, :kill, first_signal, :cont, :kill]
  })
}
