// These tests run the real main on a simulated machine.
import exec { Script, ScriptStep }
import json
import sim
import server/scenarios {
  CommandResult, read_file, run_command, set_disk_fault, start_command, wait,
}
import ./record { Record, Stop }

with scenarios

fn with_tool(scene: fn()) { scenarios.run(main, autostart: false, scene) }

// Wraps a program called rig, which takes these steps and exits with this code.
fn run_rig(take steps: List<ScriptStep>, code: Int = 0, options: Str = "") -> CommandResult {
  Exec.register_once("rig", Script { steps, code })
  run_command("run -r runs --no-terminal {options} rig --fast")
}

test "the output and the exit code are passed on, and recorded" {
  with_tool(() => {
    result = run_rig([:stdout("a\n"), :stderr("b\n"), :sleep(1s), :stdout("c")], code: 3)
    expect (result.exit_code, result.stdout) == (3, "a\nc")
    expect result.stderr.starts_with("b\n")
    expect Exec.calls == [["rig", "--fast"]]
    expect read_file("runs/1/stdout") == some("a\nc")
    expect read_file("runs/1/stderr") == some("b\n")
  })
}

test "a run that can't be recorded goes on to its end, and is left without an ending" {
  with_tool(() => {
    Exec.register("rig", Script { steps: [:stdout("a\n"), :sleep(1m), :stdout("b\n")] })
    wrapper = start_command("run -r runs --no-terminal rig")
    wait(1s)
    set_disk_fault(:full)
    expect wrapper.wait_for_exit(2m) == 125
    expect wrapper.stdout() == "a\n"
    expect wrapper.stderr().contains("run 1 wasn't recorded to its end")
    expect Exec.signals.is_empty()
    expect read_file("runs/1/run.json") is some(saved) and not saved.contains("outcome")
  })
}

test "a command that doesn't start leaves no run" {
  with_tool(() => {
    Exec.only_scripts = true
    expect run_command("run -r runs --no-terminal absent")
      == CommandResult { exit_code: 127, stderr: "differently: the command wasn't found\n" }
    expect read_file("runs/1/run.json") is none
  })
}

fn saved_outcome() -> Outcome {
  saved = read_file("runs/1/run.json") else panic("the run has a record")
  json.decode<Record>(saved).outcome else panic("the run has ended")
}

test "a command that outlasts its timeout is told to stop" {
  sim.set_max_delay(0ms)
  with_tool(() => {
    expect run_rig([:stdout("a\n"), :sleep(1h)], options: "--timeout 5m").exit_code == 124
    outcome = saved_outcome()
    expect outcome.status == :killed(15)
    expect outcome.stop == some(Stop { cause: :timeout(5m), at: 5m })
  })
}

test "a command that ignores that is killed after the grace period" {
  sim.set_max_delay(0ms)
  with_tool(() => {
    steps: List<ScriptStep> = [:stdout("a\n"), :sleep(61s), :stdout("b\n"), :sleep(1h)]
    Exec.register("rig", Script { steps, ignores_signals: true })
    expect run_command("run -r runs --no-terminal --timeout 1m --grace 3s rig").exit_code == 124
    outcome = saved_outcome()
    expect (outcome.status, outcome.took, outcome.stop?.was_forced) == (:killed(9), 63s, some(true))
    expect (outcome.stdout.bytes, outcome.stdout.bytes_before_stop) == (4, some(2))
  })
}

test "an interrupt is passed on, and the run is still recorded" {
  with_tool(() => {
    Exec.register("rig", Script { steps: [:sleep(1h)] })
    wrapper = start_command("run -r runs --no-terminal rig")
    wait(1m)
    wrapper.signal(:int)
    expect wrapper.wait_for_exit(1s) == 130
    expect Exec.signals.first() == some(:int)
    expect saved_outcome().stop?.cause == some(:signal(2))
  })
}

test "a timeout has to be a length of time" {
  with_tool(() => {
    expect run_command("run -r runs --timeout={each("0s", "-1s", "soon")} rig").exit_code == 2
  })
}

test "the list says how each run ended" {
  sim.set_max_delay(0ms)
  with_tool(() => {
    _ = run_rig([:sleep(2s)])
    _ = run_rig([:sleep(1h)], options: "--timeout 1m")
    expect run_command("list -r runs").stdout.lines() == [
      "1  2027-03-01T09:00:00Z    2s  succeeded  rig --fast",
      "2  2027-03-01T09:00:02Z  1m0s  timed out  rig --fast",
    ]
    expect run_command("list -r typo")
      == CommandResult { exit_code: 125, stderr: "differently: typo: no such file or folder\n" }
  })
}
