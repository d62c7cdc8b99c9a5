// Whole sheets, and which runs and streams they're made from.
import exec { Script, ScriptStep }
import server/scenarios { CommandResult, read_file, run_command, write_file }
import ./made_up { exited, record_run }
import ./main { printed_by, record_references, run_rig, with_tool }
import ./record { Activity, Capture, Outcome, Stop, Usage }

with scenarios

test "how the streams took turns makes no difference" (first: Bool, split: Bool) {
  with_tool(() => {
    record_references()
    var steps: List<ScriptStep> = [
      :stdout("power on at 1 mV\npur"),
      :sleep(1s),
      :stdout("ge\nignite\nburn\npower off\n"),
      :sleep(1s),
    ]
    steps.insert(if first { 0 } else if split { 2 } else { 4 }, :stderr("ERROR: harmless\n"))
    expect run_rig(steps, code: 1).stderr.count("No departures") == 2
  })
}

test "progress on one stream doesn't show that the other skipped anything" {
  with_tool(() => {
    record_references()
    sheet = run_rig([:stdout("power on at 1 mV\npurge\nignite\nburn\npower off\n")], code: 1).stderr
    expect not sheet.contains("SKIPPED")
    expect sheet.ends_with("went past these)\n     \"ERROR: harmless\"\n")
  })
}

test "what a command prints once it's told to stop isn't compared" {
  with_tool(() => {
    record_references()
    steps: List<ScriptStep> = [
      :stdout("power on at 1 mV\n"),
      :sleep(61s),
      :stdout("power off\n"),
      :stderr("terminated\n"),
    ]
    Exec.register_once("rig", Script { steps, ignores_signals: true })
    sheet = run_command("run -r runs --no-terminal --timeout 1m rig").stderr
    expect sheet.starts_with("terminated\n\nEVIDENCE SHEET FOR RUN 3: timed out\n")
    expect sheet.contains("The command line was different in runs 1-2.")
    expect sheet.contains("told to stop (not compared)\n           2 | power off\n")
    expect sheet.contains("told to stop (not compared)\n           1 | terminated\n")
    expect not sheet.contains("SKIPPED") and not sheet.contains("UNEXPECTED")
  })
}

test "a failure teaches nothing, and a later success does" {
  with_tool(() => {
    odd: List<ScriptStep> = [:stdout("odd\n")]
    expect run_rig(odd, code: 1).stderr.contains("References  none")
    record_references()
    expect run_rig(odd, code: 1).stderr.contains("UNEXPECTED")
    _ = run_rig(odd)
    sheet = run_command("report -r runs 1").stdout
    expect sheet.contains("References  runs 2-3, 5,") and not sheet.contains("UNEXPECTED")
    expect run_command("report -r runs 5").stdout.contains("UNEXPECTED")
  })
}

// Both streams have the same messages, but the odd one has a warning in place of the purge.
fn burn(odd: Stream?) -> List<ScriptStep> {
  texts = Stream.all.map(stream => "on\n{if odd == stream { "warning" } else { "purge" }}\noff\n")
  [:stdout(texts[0]), :stderr(texts[1])]
}

// Returns what a page says of one stream.
pub fn part_for(page: Str, stream: Stream) -> Str {
  (first, second) = page.cut_text("STANDARD ERROR")
  if stream is :stdout { first } else { second else "" }
}

test "one odd success among many excuses a failure, on its own stream alone" {
  (odd_run, odd_stream) = (each(2..=12), each(Stream.all))
  with_tool(() => {
    _ = run_rig([:stdout("on\nwarning\noff\n"), :stderr("on\nwarning\noff\n")], code: 1)
    for number in 2..=12 {
      _ = run_rig(burn(if number == odd_run { odd_stream } else { none }))
    }

    sheet = run_command("report -r runs").stdout
    learned = run_command("learned -r runs").stdout
    expect sheet.contains("References  runs 2-12,")
    for stream in Stream.all {
      is_excused = stream == odd_stream
      expect part_for(sheet, stream).contains("No departures") == is_excused
      expect part_for(sheet, stream).contains("SKIPPED") == not is_excused
      expect part_for(sheet, stream).contains("UNEXPECTED") == not is_excused
      expect part_for(learned, stream).contains("0 to 1  \"purge\"") == is_excused
    }
  })
}

test "a report is for the latest failure, and warns of fewer than three references" {
  with_tool(() => {
    _ = run_rig([], code: 1)
    record_references()
    expect run_rig([], code: 2).stderr.contains("That's so few")
    _ = run_rig([])
    sheet = run_command("report -r runs").stdout
    expect sheet.starts_with("EVIDENCE SHEET FOR RUN 4: exited with code 2\n")
    expect not sheet.contains("That's so few")
  })
}

test "a report needs a run" {
  with_tool(() => {
    record_references()
    expect run_command("report -r runs")
      == CommandResult { exit_code: 125, stderr: "differently: no run has failed\n" }
    expect run_command("report -r runs 9")
      == CommandResult { exit_code: 125, stderr: "differently: there's no run 9\n" }
  })
}

test "there's no sheet if a reference has been altered" {
  with_tool(() => {
    record_references()
    write_file("runs/1/stdout", each("purge\n", "purge\n".repeat(20)))
    expect run_rig([], code: 1) == CommandResult {
      exit_code: 125,
      stderr: "differently: run 3 (exited with code 1) has no sheet: run 1's stdout has changed since it was recorded\n",
    }
  })
}

test "a plain file that's named by a number changes no page, and is left alone" {
  with_tool(() => {
    record_references()
    skipping: List<ScriptStep> = [:stdout("power on at 1 mV\nignite\n")]
    _ = run_rig(skipping, code: 1)
    commands = ["report -r runs", "list -r runs", "learned -r runs"]
    pages = commands.map(command => run_command(command))

    stray = each(4, 20270108)
    write_file("runs/{stray}", "minutes of the board\n")
    expect commands.map(command => run_command(command)) == pages
    expect run_command("report -r runs {stray}")
      == CommandResult { exit_code: 125, stderr: "differently: there's no run {stray}\n" }

    result = run_rig(skipping, code: 1)
    expect result.exit_code == 1
    expect result.stderr.contains("FOR RUN {stray + 1}:") and result.stderr.contains("SKIPPED")
    expect read_file("runs/{stray}") == some("minutes of the board\n")
  })
}

const valve_test = "power on\nheater on\nvalve opened\nvalve closed\npower off\n"
const warning = "ERROR gauge stale\n"

test "a crash's sheet has all that's known of its ending" {
  with_tool(() => {
    for command in ["t", "t", "t --slow"] {
      _ = record_run(exited(0), valve_test, warning, command)
    }

    usage = Usage { user: 1.5s, system: 20ms, peak_memory: 3 << 20 }
    crash = Outcome { status: :killed(11), took: 90s, usage, machine_ran_out_of_memory: true }
    _ = record_run(
      crash,
      "power on\nheater on\nvalve opened\n",
      "{warning}bad pointer at 0x7ffe12ab",
    )
    expect printed_by("report") == """
      EVIDENCE SHEET FOR RUN 4: killed by SIGSEGV
        Command     t
        Started     1970-01-01T00:00:00Z
        References  runs 1-3, which succeeded in 10ms
                    The command line was different in run 3.

      HOW IT ENDED
        It was killed by SIGSEGV (signal 11, invalid memory access) after 1m30s.
        The wrapper sent it no signal.
        During the run, the kernel killed a process on this machine for lack of memory.
        CPU time 1.5s user and 20ms system, peak memory 3.0 MiB.

      STANDARD OUTPUT (3 lines)

        No departures from the references

        Not reached (nothing on this stream shows that the run went past these)
           "valve closed"
           "power off"

        Last lines
                 1 | power on
                 2 | heater on
                 3 | valve opened

      STANDARD ERROR (2 lines)

        Earliest departures
        1. UNEXPECTED at line 2. No reference has this message.
                 1 | ERROR gauge stale
               > 2 | bad pointer at 0x7ffe12ab

        Last lines
                 1 | ERROR gauge stale
                 2 | bad pointer at 0x7ffe12ab
      """
  })
}

test "an interruption's sheet has its processes, and what it printed afterward" {
  processes = [
    Activity { pid: 70, name: "rig", state: "S", waits_in: "do_wait" },
    Activity { pid: 71, name: "probe", state: "D" },
  ]
  interrupted = Outcome {
    status: :exited(0),
    took: 5s,
    stdout: Capture { bytes: 51, bytes_before_stop: 27 },
    stderr: Capture { bytes: 18, bytes_before_stop: 18 },
    stop: Stop { cause: :signal(2), at: 3s, processes },
  }

  with_tool(() => {
    for _ in 1..=3 { _ = record_run(exited(0), valve_test, warning) }
    _ = record_run(interrupted, "power on\nheater on\nvalve op\nvalve closed\npower off\n", warning)
    expect printed_by("report") == """
      EVIDENCE SHEET FOR RUN 4: interrupted by SIGINT
        Command     t
        Started     1970-01-01T00:00:00Z
        References  runs 1-3, which succeeded in 10ms

      HOW IT ENDED
        It was interrupted: the wrapper got SIGINT after 3s, and passed it on.
        It exited with code 0, and all was over 2s after the first signal.
        Its processes, just before the first signal:
           70 rig: sleeping (do_wait)
           71 probe: in an uninterruptible wait

      STANDARD OUTPUT (3 lines)

        No departures from the references

        Not reached (nothing on this stream shows that the run went past these)
           "valve opened"
           "valve closed"
           "power off"

        Last lines (the very last may be cut off, so it wasn't compared)
                 1 | power on
                 2 | heater on
                 3 | valve op

        Last lines after it was told to stop (not compared)
                 3 |
                 4 | valve closed
                 5 | power off

      STANDARD ERROR (1 line)

        No departures from the references

        Last lines
                 1 | ERROR gauge stale
      """
  })
}

test "a short sheet counts what it leaves out, and a full one has it" {
  with_tool(() => {
    _ = record_run(
      exited(1),
      "power on\npump on\nheater on\nvalve opened\nvalve opened\nvalve closed\nrelay chatter\n",
    )
    usual = valve_test.replace("heater on", "purge\nvent\nseal\nchill\nsoak\nheater on\npump on")
    for _ in 2..=4 { _ = record_run(exited(0), usual) }
    short = printed_by("report")
    expect short == """
      EVIDENCE SHEET FOR RUN 1: exited with code 1
        Command     t
        Started     1970-01-01T00:00:00Z
        References  runs 2-4, which succeeded in 10ms

      HOW IT ENDED
        It exited with code 1 after 10ms.

      STANDARD OUTPUT (7 lines)

        Earliest departures
        1. SKIPPED before line 2. Ahead of "pump on", every reference has:
             "purge"
             "vent"
             "seal"
             "chill"
             ... and 1 more
                 1 | power on
               > 2 | pump on
                 3 | heater on
        2. OUT OF ORDER at line 2. Ahead of "pump on", every reference has:
             "heater on", which only came at line 3
                 1 | power on
               > 2 | pump on
                 3 | heater on
        3. TOO MANY from line 5. "valve opened" appears 2 times, against 1 in every reference.
                 3 | heater on
                 4 | valve opened
               > 5 | valve opened
                 6 | valve closed
        ... and 1 more

        Not reached (nothing on this stream shows that the run went past these)
           "power off"

        Last lines
                 5 | valve opened
                 6 | valve closed
                 7 | relay chatter

      STANDARD ERROR (empty)

        No departures from the references
      """

    fourth = """
      4. UNEXPECTED at line 7. No reference has this message.
                 5 | valve opened
                 6 | valve closed
               > 7 | relay chatter
      """
    parts = short.split_text("... and 1 more").list()
    expect printed_by("report 1 --all") == "{parts[0]}\"soak\"{parts[1]}{fourth}{parts[2]}"
  })
}

test "a steady loop and two whose lengths vary each have a slip, ahead of a weaker sign" {
  gauge = "WARN gauge stale\n"
  shot = "arm\nfire\nsafe\n"
  cycle = "heater on\nvalve opened\nvalve closed\n"
  ping = "ping sent\npong heard\nlink logged\n"
  with_tool(() => {
    for (gauges, cycles, pings) in [(1, 4, 5), (2, 5, 4), (1, 6, 4)] {
      start = gauge.repeat(gauges) + shot.repeat(3)
      _ = record_run(exited(0), "{start}{cycle.repeat(cycles)}{ping.repeat(pings)}done\n")
    }

    slipped = "{gauge.repeat(3)}{shot}arm\nsafe\n{shot}"
      + "{cycle}heater on\nvalve opened\nvalve opened\nvalve closed\n{cycle}{cycle}"
      + "{ping}pong heard\nlink logged\n{ping}"
    _ = record_run(exited(1), slipped)
    expect printed_by("report") == """
      EVIDENCE SHEET FOR RUN 4: exited with code 1
        Command     t
        Started     1970-01-01T00:00:00Z
        References  runs 1-3, which succeeded in 10ms

      HOW IT ENDED
        It exited with code 1 after 10ms.

      STANDARD OUTPUT (32 lines)

        Earliest departures
        1. SKIPPED before line 8. Ahead of "safe" (occurrence 2), every reference has:
             "fire" (occurrence 2), which appears 2 times, against 3 in every reference (1 skipped)
                 6 | safe
                 7 | arm
               > 8 | safe
                 9 | arm
        2. EXTRA at line 17. Ahead of "valve closed" (occurrence 2), every reference has "valve opened" 2 times, and this run has it 3 times.
                15 | heater on
                16 | valve opened
              > 17 | valve opened
                18 | valve closed
        3. SKIPPED before line 28. Ahead of "pong heard" (occurrence 2), every reference has:
             "ping sent" (occurrence 2), which appears 2 times, against 4 to 5 in every reference (1 skipped)
                26 | pong heard
                27 | link logged
              > 28 | pong heard
                29 | link logged

        Weaker signs (the references vary here too, so these may be chance)
        1. TOO MANY from line 3. "WARN gauge stale" appears 3 times, against 1 to 2 in every reference.
               > 3 | WARN gauge stale

        Not reached (nothing on this stream shows that the run went past these)
           "ping sent" (occurrence 4)
           "pong heard" (occurrence 4)
           "link logged" (occurrence 4)
           "done"

        Last lines
                30 | ping sent
                31 | pong heard
                32 | link logged

      STANDARD ERROR (empty)

        No departures from the references
      """
  })
}
