// These tests run the real main on a simulated machine. So do those of other modules that call
// `with_tool`.
import exec { Script, ScriptStep }
import sim
import server/scenarios {
  CommandResult, read_file, run_command, set_disk_fault, start_command, wait, write_file,
}

with scenarios

pub fn with_tool(scene: fn()) { scenarios.run(main, autostart: false, scene) }

// Wraps a program called rig, which takes these steps and exits with this code.
pub fn run_rig(take steps: List<ScriptStep>, code: Int = 0, options: Str = "") -> CommandResult {
  Exec.register_once("rig", Script { steps, code })
  run_command("run -r runs --no-terminal {options} rig --fast")
}

// Returns what a command that succeeds prints, without its last line feed.
pub fn printed_by(command: Str) -> Text {
  result = run_command("{command} -r runs")
  expect (result.exit_code, result.stderr) == (0, "")
  result.stdout.strip_suffix("\n") else panic("a page ends with a line feed")
}

test "the output and the exit code are passed on, and recorded" {
  with_tool(() => {
    result = run_rig([:stdout("a\n"), :stderr("b\n"), :sleep(1s), :stdout("c")], code: 3)
    expect (result.exit_code, result.stdout) == (3, "a\nc")
    expect result.stderr.starts_with("b\n")
    expect Exec.calls == [["rig", "--fast"]]
    expect read_file("runs/1/stdout") == some("a\nc")
    expect read_file("runs/1/stderr") == some("b\n")
  })
}

test "a run that can't be recorded goes on to its end, and is left without an ending" {
  with_tool(() => {
    Exec.register("rig", Script { steps: [:stdout("a\n"), :sleep(1m), :stdout("b\n")] })
    wrapper = start_command("run -r runs --no-terminal rig")
    wait(1s)
    set_disk_fault(:full)
    expect wrapper.wait_for_exit(2m) == 125
    expect wrapper.stdout() == "a\n"
    expect wrapper.stderr().contains("run 1 (succeeded) wasn't recorded to its end")
    expect Exec.signals.is_empty()
    expect read_file("runs/1/run.json") is some(saved) and not saved.contains("outcome")
  })
}

test "a run that lost some output is never a reference, even if the disk then recovers" {
  lost = each(ScriptStep.stdout("b\n"), ScriptStep.stderr("b\n"))
  with_tool(() => {
    Exec.register("rig", Script { steps: [:sleep(1m), lost, :sleep(1m), :stdout("c\n")] })
    wrapper = start_command("run -r runs --no-terminal rig")
    wait(1s)
    set_disk_fault(:full)
    wait(90s)
    set_disk_fault(:ok)
    expect wrapper.wait_for_exit(2m) == 125
    expect run_command("learned -r runs").stderr == "differently: no run has succeeded\n"
  })
}

test "a command that doesn't start leaves no run" {
  with_tool(() => {
    Exec.only_scripts = true
    expect run_command("run -r runs --no-terminal absent")
      == CommandResult { exit_code: 127, stderr: "differently: the command wasn't found\n" }
    expect read_file("runs/1/run.json") is none
  })
}

test "a timeout has to be a length of time" {
  with_tool(() => {
    expect run_command("run -r runs --timeout={each("0s", "-1s", "soon")} rig").exit_code == 2
  })
}

test "the list says how each run ended" {
  sim.set_max_delay(0ms)
  with_tool(() => {
    _ = run_rig([:sleep(2s)])
    _ = run_rig([:sleep(1h)], options: "--timeout 1m")
    expect run_command("list -r runs").stdout.lines() == [
      "1  2027-03-01T09:00:00Z    2s  succeeded  rig --fast",
      "2  2027-03-01T09:00:02Z  1m0s  timed out  rig --fast",
    ]
    expect run_command("list -r typo")
      == CommandResult { exit_code: 125, stderr: "differently: typo: no such file or folder\n" }
  })
}

// Two successful runs, in which the streams happen to take turns in the same way.
pub fn record_references() {
  for millivolts in [28010, 27995] {
    result = run_rig([
      :stdout("power on at {millivolts} mV\n"),
      :stderr("ERROR: harmless\n"),
      :sleep(1s),
      :stdout("purge\nignite\nburn\npower off\n"),
    ])
    expect (result.exit_code, result.stderr) == (0, "ERROR: harmless\n")
  }
}

test "a failure gets a sheet, which is saved and can be made again" {
  sim.set_max_delay(0ms)
  with_tool(() => {
    record_references()
    steps: List<ScriptStep> = [
      :stdout("power on at 28100 mV\nignite\nbu"),
      :stderr("ERROR: harmless\nno flame\n"),
    ]
    result = run_rig(steps, code: 1)
    sheet = run_command("report -r runs").stdout
    expect result.stderr == "ERROR: harmless\nno flame\n\n{sheet}"
    expect read_file("runs/3/sheet.txt") == some(sheet)
    expect sheet.trim_end() == """
      EVIDENCE SHEET FOR RUN 3: exited with code 1
        Command     rig --fast
        Started     2027-03-01T09:00:02Z
        References  runs 1-2, which succeeded in 1s
                    That's so few that some of their regularities may be chance.

      HOW IT ENDED
        It exited with code 1 after 0s.
        CPU time 0s user and 0s system.

      STANDARD OUTPUT (3 lines, last written after 0s)

        Earliest departures
        1. SKIPPED before line 2. Ahead of "ignite", every reference has:
             "purge"
                 1 | power on at 28100 mV
               > 2 | ignite
                 3 | bu

        Not reached (nothing on this stream shows that the run went past these)
           "burn"
           "power off"

        Last lines (the very last may be cut off, so it wasn't compared)
                 1 | power on at 28100 mV
                 2 | ignite
                 3 | bu

      STANDARD ERROR (2 lines, last written after 0s)

        Earliest departures
        1. UNEXPECTED at line 2. No reference has this message.
                 1 | ERROR: harmless
               > 2 | no flame

        Last lines
                 1 | ERROR: harmless
                 2 | no flame
      """
  })
}

test "wrong rules stop every command but the plain list, before anything is started or recorded" {
  with_tool(() => {
    _ = run_rig([])
    list = run_command("list -r runs")
    write_file("runs/rules.txt", "// a typo\nwatch \"flow\"\nignore retrying\n")
    command = each("run rig", "report 1", "learned", "list --first")
    expect run_command("-r runs {command}") == CommandResult {
      exit_code: 125,
      stderr: "differently: rules.txt, line 3: expected a space, and then a JSON string in double quotes\n",
    }

    expect Exec.calls.size == 1
    expect run_command("list -r runs") == list
  })
}

test "a run keeps the rules that it started with, and they don't change its output" {
  with_tool(() => {
    _ = run_rig([:stdout("on\n"), :stderr("gyro: retrying\n")])
    write_file("runs/rules.txt", `ignore "retrying"`)
    steps: List<ScriptStep> = [:stdout("on\nretrying\n"), :stderr("radio: retrying\n"), :sleep(1m)]
    Exec.register("rig", Script { steps, code: 1 })
    wrapper = start_command("run -r runs --no-terminal rig")
    wait(1s)
    write_file("runs/rules.txt", "wrong")
    expect wrapper.wait_for_exit(2m) == 1
    expect wrapper.stdout() == "on\nretrying\n"
    expect read_file("runs/2/stdout") == some("on\nretrying\n")
    expect wrapper.stderr().count("No departures") == 2
    expect not wrapper.stderr().contains("gyro")
  })
}
