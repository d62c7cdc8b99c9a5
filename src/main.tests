// These tests run the real main on a simulated machine. So do those of other modules that call
// `with_tool`.
import exec { Script, ScriptStep }
import sim
import server/scenarios {
  CommandResult, read_file, run_command, set_disk_fault, start_command, wait, write_file,
}
import ./record { Record, Stop, Stream }

with scenarios

pub fn with_tool(scene: fn()) { scenarios.run(main, autostart: false, scene) }

// Wraps a program called rig, which takes these steps and exits with this code.
pub fn run_rig(take steps: List<ScriptStep>, code: Int = 0, options: Str = "") -> CommandResult {
  Exec.register_once("rig", Script { steps, code })
  run_command("run -r runs --no-terminal {options} rig --fast")
}

test "the output and the exit code are passed on, and recorded" {
  with_tool(() => {
    result = run_rig([:stdout("a\n"), :stderr("b\n"), :sleep(1s), :stdout("c")], code: 3)
    expect (result.exit_code, result.stdout) == (3, "a\nc")
    expect result.stderr.starts_with("b\n")
    expect Exec.calls == [["rig", "--fast"]]
    expect read_file("runs/1/stdout") == some("a\nc")
    expect read_file("runs/1/stderr") == some("b\n")
  })
}

test "a run that can't be recorded goes on to its end, and is left without an ending" {
  with_tool(() => {
    Exec.register("rig", Script { steps: [:stdout("a\n"), :sleep(1m), :stdout("b\n")] })
    wrapper = start_command("run -r runs --no-terminal rig")
    wait(1s)
    set_disk_fault(:full)
    expect wrapper.wait_for_exit(2m) == 125
    expect wrapper.stdout() == "a\n"
    expect wrapper.stderr().contains("run 1 (succeeded) wasn't recorded to its end")
    expect Exec.signals.is_empty()
    expect read_file("runs/1/run.json") is some(saved) and not saved.contains("outcome")
  })
}

test "a run that lost some output is never a reference, even if the disk then recovers" {
  lost = each(ScriptStep.stdout("b\n"), ScriptStep.stderr("b\n"))
  with_tool(() => {
    Exec.register("rig", Script { steps: [:sleep(1m), lost, :sleep(1m), :stdout("c\n")] })
    wrapper = start_command("run -r runs --no-terminal rig")
    wait(1s)
    set_disk_fault(:full)
    wait(90s)
    set_disk_fault(:ok)
    expect wrapper.wait_for_exit(2m) == 125
    expect run_command("learned -r runs").stderr == "differently: no run has succeeded\n"
  })
}

test "a command that doesn't start leaves no run" {
  with_tool(() => {
    Exec.only_scripts = true
    expect run_command("run -r runs --no-terminal absent")
      == CommandResult { exit_code: 127, stderr: "differently: the command wasn't found\n" }
    expect read_file("runs/1/run.json") is none
  })
}

test "a timeout has to be a length of time" {
  with_tool(() => {
    expect run_command("run -r runs --timeout={each("0s", "-1s", "soon")} rig").exit_code == 2
  })
}

test "the list says how each run ended" {
  sim.set_max_delay(0ms)
  with_tool(() => {
    _ = run_rig([:sleep(2s)])
    _ = run_rig([:sleep(1h)], options: "--timeout 1m")
    expect run_command("list -r runs").stdout.lines() == [
      "1  2027-03-01T09:00:00Z    2s  succeeded  rig --fast",
      "2  2027-03-01T09:00:02Z  1m0s  timed out  rig --fast",
    ]
    expect run_command("list -r typo")
      == CommandResult { exit_code: 125, stderr: "differently: typo: no such file or folder\n" }
  })
}

// Two successful runs, in which the streams happen to take turns in the same way.
pub fn record_references() {
  for millivolts in [28010, 27995] {
    result = run_rig([
      :stdout("power on at {millivolts} mV\n"),
      :stderr("ERROR: harmless\n"),
      :sleep(1s),
      :stdout("purge\nignite\nburn\npower off\n"),
    ])
    expect (result.exit_code, result.stderr) == (0, "ERROR: harmless\n")
  }
}

test "a failure gets a sheet, which is saved and can be made again" {
  sim.set_max_delay(0ms)
  with_tool(() => {
    record_references()
    steps: List<ScriptStep> = [
      :stdout("power on at 28100 mV\nignite\nbu"),
      :stderr("ERROR: harmless\nno flame\n"),
    ]
    result = run_rig(steps, code: 1)
    sheet = run_command("report -r runs").stdout
    expect result.stderr == "ERROR: harmless\nno flame\n\n{sheet}"
    expect read_file("runs/3/sheet.txt") == some(sheet)
    expect sheet.trim_end() == """
      EVIDENCE SHEET FOR RUN 3: exited with code 1
        Command     rig --fast
        Started     2027-03-01T09:00:02Z
        References  runs 1-2, which succeeded in 1s
                    That's so few that some of their regularities may be chance.

      HOW IT ENDED
        It exited with code 1 after 0s.
        CPU time 0s user and 0s system.

      STANDARD OUTPUT (3 lines, last written after 0s)

        Earliest departures
        1. SKIPPED before line 2. Ahead of "ignite", every reference has:
             "purge"
                 1 | power on at 28100 mV
               > 2 | ignite
                 3 | bu

        Not reached (nothing on this stream shows that the run went past these)
           "burn"
           "power off"

        Last lines (the very last may be cut off, so it wasn't compared)
                 1 | power on at 28100 mV
                 2 | ignite
                 3 | bu

      STANDARD ERROR (2 lines, last written after 0s)

        Earliest departures
        1. UNEXPECTED at line 2. No reference has this message.
                 1 | ERROR: harmless
               > 2 | no flame

        Last lines
                 1 | ERROR: harmless
                 2 | no flame
      """
  })
}

test "how the streams took turns makes no difference" (first: Bool, split: Bool) {
  with_tool(() => {
    record_references()
    var steps: List<ScriptStep> = [
      :stdout("power on at 1 mV\npur"),
      :sleep(1s),
      :stdout("ge\nignite\nburn\npower off\n"),
      :sleep(1s),
    ]
    steps.insert(if first { 0 } else if split { 2 } else { 4 }, :stderr("ERROR: harmless\n"))
    expect run_rig(steps, code: 1).stderr.count("No departures") == 2
  })
}

test "progress on one stream doesn't show that the other skipped anything" {
  with_tool(() => {
    record_references()
    sheet = run_rig([:stdout("power on at 1 mV\npurge\nignite\nburn\npower off\n")], code: 1).stderr
    expect not sheet.contains("SKIPPED")
    expect sheet.ends_with("went past these)\n     \"ERROR: harmless\"\n")
  })
}

test "what a command prints once it's told to stop isn't compared" {
  with_tool(() => {
    record_references()
    steps: List<ScriptStep> = [
      :stdout("power on at 1 mV\n"),
      :sleep(61s),
      :stdout("power off\n"),
      :stderr("terminated\n"),
    ]
    Exec.register_once("rig", Script { steps, ignores_signals: true })
    sheet = run_command("run -r runs --no-terminal --timeout 1m rig").stderr
    expect sheet.starts_with("terminated\n\nEVIDENCE SHEET FOR RUN 3: timed out\n")
    expect sheet.contains("The command line was different in runs 1-2.")
    expect sheet.contains("told to stop (not compared)\n           2 | power off\n")
    expect sheet.contains("told to stop (not compared)\n           1 | terminated\n")
    expect not sheet.contains("SKIPPED") and not sheet.contains("UNEXPECTED")
  })
}

test "a failure teaches nothing, and a later success does" {
  with_tool(() => {
    odd: List<ScriptStep> = [:stdout("odd\n")]
    expect run_rig(odd, code: 1).stderr.contains("References  none")
    record_references()
    expect run_rig(odd, code: 1).stderr.contains("UNEXPECTED")
    _ = run_rig(odd)
    sheet = run_command("report -r runs 1").stdout
    expect sheet.contains("References  runs 2-3, 5,") and not sheet.contains("UNEXPECTED")
    expect run_command("report -r runs 5").stdout.contains("UNEXPECTED")
  })
}

// Both streams have the same messages, but the odd one has a warning in place of the purge.
fn burn(odd: Stream?) -> List<ScriptStep> {
  texts = Stream.all.map(stream => "on\n{if odd == stream { "warning" } else { "purge" }}\noff\n")
  [:stdout(texts[0]), :stderr(texts[1])]
}

// Returns what a page says of one stream.
pub fn part_for(page: Str, stream: Stream) -> Str {
  (first, second) = page.cut_text("STANDARD ERROR")
  if stream is :stdout { first } else { second else "" }
}

test "one odd success among many excuses a failure, on its own stream alone" {
  (odd_run, odd_stream) = (each(2..=12), each(Stream.all))
  with_tool(() => {
    _ = run_rig([:stdout("on\nwarning\noff\n"), :stderr("on\nwarning\noff\n")], code: 1)
    for number in 2..=12 {
      _ = run_rig(burn(if number == odd_run { odd_stream } else { none }))
    }

    sheet = run_command("report -r runs").stdout
    learned = run_command("learned -r runs").stdout
    expect sheet.contains("References  runs 2-12,")
    for stream in Stream.all {
      is_excused = stream == odd_stream
      expect part_for(sheet, stream).contains("No departures") == is_excused
      expect part_for(sheet, stream).contains("SKIPPED") == not is_excused
      expect part_for(sheet, stream).contains("UNEXPECTED") == not is_excused
      expect part_for(learned, stream).contains("0 to 1  \"purge\"") == is_excused
    }
  })
}

test "a report is for the latest failure, and warns of fewer than three references" {
  with_tool(() => {
    _ = run_rig([], code: 1)
    record_references()
    expect run_rig([], code: 2).stderr.contains("That's so few")
    _ = run_rig([])
    sheet = run_command("report -r runs").stdout
    expect sheet.starts_with("EVIDENCE SHEET FOR RUN 4: exited with code 2\n")
    expect not sheet.contains("That's so few")
  })
}

test "a report needs a run" {
  with_tool(() => {
    record_references()
    expect run_command("report -r runs")
      == CommandResult { exit_code: 125, stderr: "differently: no run has failed\n" }
    expect run_command("report -r runs 9")
      == CommandResult { exit_code: 125, stderr: "differently: there's no run 9\n" }
  })
}

test "there's no sheet if a reference has been altered" {
  with_tool(() => {
    record_references()
    write_file("runs/1/stdout", each("purge\n", "purge\n".repeat(20)))
    expect run_rig([], code: 1) == CommandResult {
      exit_code: 125,
      stderr: "differently: run 3 (exited with code 1) has no sheet: run 1's stdout has changed since it was recorded\n",
    }
  })
}

test "a plain file that's named by a number changes no page, and is left alone" {
  with_tool(() => {
    record_references()
    skipping: List<ScriptStep> = [:stdout("power on at 1 mV\nignite\n")]
    _ = run_rig(skipping, code: 1)
    commands = ["report -r runs", "list -r runs", "learned -r runs"]
    pages = commands.map(command => run_command(command))

    stray = each(4, 20270108)
    write_file("runs/{stray}", "minutes of the board\n")
    expect commands.map(command => run_command(command)) == pages
    expect run_command("report -r runs {stray}")
      == CommandResult { exit_code: 125, stderr: "differently: there's no run {stray}\n" }

    result = run_rig(skipping, code: 1)
    expect result.exit_code == 1
    expect result.stderr.contains("FOR RUN {stray + 1}:") and result.stderr.contains("SKIPPED")
    expect read_file("runs/{stray}") == some("minutes of the board\n")
  })
}

test "what's been learned can be listed" {
  sim.set_max_delay(0ms)
  with_tool(() => {
    _ = run_rig([:stdout("odd\n")], code: 1)
    expect run_command("learned -r runs").stderr == "differently: no run has succeeded\n"
    _ = run_rig([:stdout("on\nleft\nright\npoll\noff\n"), :sleep(1s)])
    _ = run_rig([:stdout("on\nright\nleft\npoll\nretry\npoll\noff\n"), :sleep(2s)])
    expect run_command("learned -r runs").stdout.trim_end() == """
      LEARNED FROM runs 2-3, which succeeded in 1s to 2s

      STANDARD OUTPUT

        In every reference: how often, and the next message that always starts later
                 1  "on"  before "left"
                 1  "left"  before "poll"
                 1  "right"  before "poll"
            1 to 2  "poll"  before "off"
                 1  "off"

        Only in some references
            0 to 1  "retry"

      STANDARD ERROR
        No reference has any messages.
      """
  })
}

test "what's been learned has the steps' numbers, as a sheet does" {
  with_tool(() => {
    _ = run_rig([:stdout("step 4.1\nstep 4.10\nstep 5\n")])
    _ = run_rig([:stdout("step 4.1\nstep 4.10\nstep 4.10\nstep 5\n")])
    expect run_command("learned -r runs").stdout.lines()[5..8] == [
      "           1  \"step 4.1\"  before \"step 4.10\"",
      "      1 to 2  \"step 4.10\"  before \"step 5\"",
      "           1  \"step 5\"",
    ]
  })
}

test "what's been learned has no elapsed clock, whether or not a step was retried" {
  retry = each("", "T+2 step 4\n")
  with_tool(() => {
    _ = run_rig([:stdout("T+0 step 1\nT+0 step 2\nT+1 step 3\nT+2 step 4\n")])
    _ = run_rig([:stdout("T+0 step 1\nT+1 step 2\nT+1 step 3\nT+2 step 4\n{retry}")])
    expect run_command("learned -r runs").stdout.lines()[5..8] == [
      "           1  \"T+# step 1\"  before \"T+# step 2\"",
      "           1  \"T+# step 2\"  before \"T+# step 3\"",
      "           1  \"T+# step 3\"  before \"T+# step 4\"",
    ]
  })
}

test "references from two zones have their messages in common" {
  with_tool(() => {
    for (minute, zone) in [(10, "GMT"), (11, "BST")] {
      _ = run_rig([1, 2, 3].map(n => :stdout("09:{minute}:0{n}.250 {zone} step {n} done\n")))
    }

    expect run_command("learned -r runs").stdout.lines()[5..8] == [
      "           1  \"# # step 1 done\"  before \"# # step 2 done\"",
      "           1  \"# # step 2 done\"  before \"# # step 3 done\"",
      "           1  \"# # step 3 done\"",
    ]
  })
}

test "wrong rules stop every command but the plain list, before anything is started or recorded" {
  with_tool(() => {
    _ = run_rig([])
    list = run_command("list -r runs")
    write_file("runs/rules.txt", "// a typo\nwatch \"flow\"\nignore retrying\n")
    command = each("run rig", "report 1", "learned", "list --first")
    expect run_command("-r runs {command}") == CommandResult {
      exit_code: 125,
      stderr: "differently: rules.txt, line 3: expected a space, and then a JSON string in double quotes\n",
    }

    expect Exec.calls.size == 1
    expect run_command("list -r runs") == list
  })
}

test "a run keeps the rules that it started with, and they don't change its output" {
  with_tool(() => {
    _ = run_rig([:stdout("on\n"), :stderr("gyro: retrying\n")])
    write_file("runs/rules.txt", `ignore "retrying"`)
    steps: List<ScriptStep> = [:stdout("on\nretrying\n"), :stderr("radio: retrying\n"), :sleep(1m)]
    Exec.register("rig", Script { steps, code: 1 })
    wrapper = start_command("run -r runs --no-terminal rig")
    wait(1s)
    write_file("runs/rules.txt", "wrong")
    expect wrapper.wait_for_exit(2m) == 1
    expect wrapper.stdout() == "on\nretrying\n"
    expect read_file("runs/2/stdout") == some("on\nretrying\n")
    expect wrapper.stderr().count("No departures") == 2
    expect not wrapper.stderr().contains("gyro")
  })
}
