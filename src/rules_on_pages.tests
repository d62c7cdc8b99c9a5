// What rules.txt does to a sheet, and to what's been learned.
import exec { Script, ScriptStep }
import random
import sim
import server/scenarios { run_command, write_file }
import ./made_up { exited, record_run, valve_steps }
import ./main { printed_by, record_references, run_rig, with_tool }
import ./sheet { ruled_sheet }

with scenarios

// Records these runs, of which only the last fails, and returns its sheet.
fn sheet_for(rules_file: Str, stdouts: [Text], stderrs: [Text] = []) -> Text {
  var printed = ""
  with_tool(() => {
    for at, stdout in stdouts {
      outcome = exited(if at == stdouts.size - 1 { 1 } else { 0 })
      _ = record_run(outcome, stdout, stderrs.get(at) else "")
    }

    write_file("runs/rules.txt", rules_file)
    printed = printed_by("report")
  })

  printed
}

test "a changed status and a stopped flow are out of range, and a misspelled watch has no lines" {
  stdouts: List<Text> = [
    "power on\nselftest status 0\nflow 45.1 g/s\nselftest status 0\nflow 44.0 g/s\n"
      + "selftest status 0\nflow 46.5 g/s\npower off\n",
    "power on\nselftest status 0\nflow 44 g/s\nselftest status 0\nflow 46.50 g/s\n"
      + "selftest status 0\nflow 45.2 g/s\npower off\n",
    "power on\nselftest status 0\nflow 45.9 g/s\nselftest status 0\nflow 44.7 g/s\n"
      + "selftest status 0\nflow 45.0 g/s\npower off\n",
    "power on\nselftest status 0\nflow 47.0 g/s\nselftest status 5\nflow 45.5 g/s\n"
      + "selftest status 0\nflow 0.0 g/s\n",
  ]
  rules_file = "// thermal vacuum\nwatch \"flow\"\n\nwatch \"status\"\nwatch \"presure\"\n"
  expect sheet_for(rules_file, stdouts) == """
    EVIDENCE SHEET FOR RUN 4: exited with code 1
      Command     t
      Started     1970-01-01T00:00:00Z
      References  runs 1-3, which succeeded in 10ms
      Rules       watch "flow" (3 lines)
                  watch "status" (3 lines)
                  watch "presure" (0 lines)

    HOW IT ENDED
      It exited with code 1 after 10ms.

    STANDARD OUTPUT (7 lines)

      Earliest departures
      1. OUT OF RANGE at line 4. "status" is 5, and the references only have 0 (readings outside: 1 of 3).
               2 | selftest status 0
               3 | flow 47.0 g/s
             > 4 | selftest status 5
               5 | flow 45.5 g/s
      2. OUT OF RANGE at line 7. "flow" is 0.0, and the references only have 44.0 to 46.5 (readings outside: 2 of 3).
               5 | flow 45.5 g/s
               6 | selftest status 0
             > 7 | flow 0.0 g/s

      Not reached (nothing on this stream shows that the run went past these)
         "power off"

      Last lines
               5 | flow 45.5 g/s
               6 | selftest status 0
               7 | flow 0.0 g/s

    STANDARD ERROR (empty)

      No departures from the references
    """
}

test "a range is exact, and belongs to one stream" {
  stdouts: List<Text> = [
    "leak rate 0.1\nvacuum   1.2e-6 mbar\nflags=0x0A\ndone\n",
    "leak rate 0.3\nvacuum   9.5e-7 mbar\nflags=0x10\ndone\n",
    "leak rate 0.2\nvacuum   0.000001 mbar\nflags=0x0C\ndone\n",
    "leak rate 0.5\nvacuum   1.1E-6 mbar\nflags=0x04\n",
  ]
  stderrs: List<Text> = [
    "spare leak rate -9\n",
    "spare leak rate -8\n",
    "spare leak rate -8.5\n",
    "spare leak rate 0.2\n",
  ]
  rules_file = "watch \"leak rate\"\nwatch \"vacuum\"\nwatch \"flags=\"\n"
  expect sheet_for(rules_file, stdouts, stderrs) == """
    EVIDENCE SHEET FOR RUN 4: exited with code 1
      Command     t
      Started     1970-01-01T00:00:00Z
      References  runs 1-3, which succeeded in 10ms
      Rules       watch "leak rate" (2 lines)
                  watch "vacuum" (1 line)
                  watch "flags=" (1 line)

    HOW IT ENDED
      It exited with code 1 after 10ms.

    STANDARD OUTPUT (3 lines)

      No strong departures

      Weaker signs (the references vary here too, so these may be chance)
      1. OUT OF RANGE at line 1. "leak rate" is 0.5, and the references only have 0.1 to 0.3 (readings outside: 1 of 1).
             > 1 | leak rate 0.5
               2 | vacuum   1.1E-6 mbar
      2. OUT OF RANGE at line 3. "flags=" is 0x04, and the references only have 0x0A to 0x10 (readings outside: 1 of 1).
               1 | leak rate 0.5
               2 | vacuum   1.1E-6 mbar
             > 3 | flags=0x04

      Not reached (nothing on this stream shows that the run went past these)
         "done"

      Last lines
               1 | leak rate 0.5
               2 | vacuum   1.1E-6 mbar
               3 | flags=0x04

    STANDARD ERROR (1 line)

      Earliest departures
      1. OUT OF RANGE at line 1. "leak rate" is 0.2, and the references only have -9 to -8 (readings outside: 1 of 1).
             > 1 | spare leak rate 0.2

      Last lines
               1 | spare leak rate 0.2
    """
}

test "a skip is found among hex dumps and harmless errors" {
  stdouts: List<Text> = [
    "power on\nrx: 0a ff\nERROR gyro timeout, retrying\nheater on\nvalve opened, status 0\n"
      + "rx: de ad be\nheater on\nvalve opened, status 0\nrx: 7c\nheater on\n"
      + "valve opened, status 0\npower off\n",
    "power on\nrx: c0 1d\nheater on\nvalve opened, status 0\nrx: fe\nheater on\n"
      + "valve opened, status 0\nrx: 00 ab 3e\nheater on\nvalve opened, status 0\npower off\n",
    "power on\nrx: bb\nheater on\nvalve opened, status 0\nrx: 9f e2\nheater on\n"
      + "valve opened, status 0\nrx: a1 a2 ff\nERROR wheel timeout, retrying\nheater on\n"
      + "valve opened, status 0\npower off\n",
    "power on\nrx: ee 4b\nheater on\nvalve opened, status 0\nrx: f0 0d ca fe\n"
      + "ERROR radio rx: status 9, timeout, retrying\nvalve opened, status 0\nrx: d7\n"
      + "heater on\nvalve opened, status 0\n",
  ]
  rules_file = "ignore \"timeout, retrying\"\nmask \"rx: \"\nwatch \"status\"\n"
  expect sheet_for(rules_file, stdouts) == """
    EVIDENCE SHEET FOR RUN 4: exited with code 1
      Command     t
      Started     1970-01-01T00:00:00Z
      References  runs 1-3, which succeeded in 10ms
      Rules       ignore "timeout, retrying" (1 line)
                  mask "rx: " (3 lines)
                  watch "status" (3 lines)

    HOW IT ENDED
      It exited with code 1 after 10ms.

    STANDARD OUTPUT (10 lines)

      Earliest departures
      1. SKIPPED before line 7. Ahead of "valve opened, status #" (occurrence 2), every reference has:
           "heater on" (occurrence 2), which appears 2 times, against 3 in every reference (1 skipped)
               5 | rx: f0 0d ca fe
               6 | ERROR radio rx: status 9, timeout, retrying
             > 7 | valve opened, status 0
               8 | rx: d7

      Not reached (nothing on this stream shows that the run went past these)
         "power off"

      Last lines
               8 | rx: d7
               9 | heater on
              10 | valve opened, status 0

    STANDARD ERROR (empty)

      No departures from the references
    """
}

test "a masked clock doesn't get a slower run accused" {
  cycle = "T+N min heater on\nT+N min valve opened\nT+N min valve closed\n"
  usual = [0, 0, 1, 1, 2, 2].map(minute => cycle.replace("N", "{minute}")).join("")
  slower = [0, 1, 1, 1].map(minute => cycle.replace("N", "{minute}")).join("")
  rules_file = "mask \"T+\" \" min\"\n"
  expect sheet_for(rules_file, [usual, usual, usual, slower]) == """
    EVIDENCE SHEET FOR RUN 4: exited with code 1
      Command     t
      Started     1970-01-01T00:00:00Z
      References  runs 1-3, which succeeded in 10ms
      Rules       mask "T+" " min" (12 lines)

    HOW IT ENDED
      It exited with code 1 after 10ms.

    STANDARD OUTPUT (12 lines)

      No departures from the references

      Not reached (nothing on this stream shows that the run went past these)
         "T+# min heater on" (occurrence 5) and 1 more of it
         "T+# min valve opened" (occurrence 5) and 1 more of it
         "T+# min valve closed" (occurrence 5) and 1 more of it

      Last lines
              10 | T+1 min heater on
              11 | T+1 min valve opened
              12 | T+1 min valve closed

    STANDARD ERROR (empty)

      No departures from the references
    """
}

test "an unexpected line has readings, and an unfinished one has none" {
  stdouts: List<Text> = [
    "power on\npump at 900 rpm, flow 44\npump at 910 rpm, flow 45\n"
      + "pump at 920 rpm, flow 44\npower off\n",
    "power on\npump at 905 rpm, flow 45\npump at 915 rpm, flow 46\n"
      + "pump at 925 rpm, flow 45\npower off\n",
    "power on\npump at 910 rpm, flow 44\npump at 920 rpm, flow 45\n"
      + "pump at 930 rpm, flow 44\npower off\n",
    "power on\npump at 902 rpm, flow 45\nstalled pump at 12 rpm, no flow seen, flow 0\n"
      + "pump at 915 rpm, flow 4",
  ]
  rules_file = "watch \"flow\"\nwatch \"pump at\"\n"
  expect sheet_for(rules_file, stdouts) == """
    EVIDENCE SHEET FOR RUN 4: exited with code 1
      Command     t
      Started     1970-01-01T00:00:00Z
      References  runs 1-3, which succeeded in 10ms
      Rules       watch "flow" (2 lines)
                  watch "pump at" (2 lines)

    HOW IT ENDED
      It exited with code 1 after 10ms.

    STANDARD OUTPUT (4 lines)

      Earliest departures
      1. UNEXPECTED at line 3. No reference has this message.
               1 | power on
               2 | pump at 902 rpm, flow 45
             > 3 | stalled pump at 12 rpm, no flow seen, flow 0
               4 | pump at 915 rpm, flow 4
      2. OUT OF RANGE at line 3. "flow" is 0, and the references only have 44 to 46 (readings outside: 1 of 2).
               1 | power on
               2 | pump at 902 rpm, flow 45
             > 3 | stalled pump at 12 rpm, no flow seen, flow 0
               4 | pump at 915 rpm, flow 4
      3. OUT OF RANGE at line 3. "pump at" is 12, and the references only have 900 to 930 (readings outside: 1 of 2).
               1 | power on
               2 | pump at 902 rpm, flow 45
             > 3 | stalled pump at 12 rpm, no flow seen, flow 0
               4 | pump at 915 rpm, flow 4

      Not reached (nothing on this stream shows that the run went past these)
         "pump at # rpm, flow #" (occurrence 2) and 1 more of it
         "power off"

      Last lines (the very last may be cut off, so it wasn't compared)
               2 | pump at 902 rpm, flow 45
               3 | stalled pump at 12 rpm, no flow seen, flow 0
               4 | pump at 915 rpm, flow 4

    STANDARD ERROR (empty)

      No departures from the references
    """
}

test "an ignore goes by a line's last state, exactly and without its colors" {
  (line, is_ignored) = each(
    ("radio \u{1b}[31mtimeout\u{1b}[0m, retrying", true),
    ("waiting\rtimeout, retrying now\r", true),
    ("timeout, retrying\rgave up", false),
    ("Timeout, retrying", false),
    ("timeout,  retrying", false),
  )
  sheet = ruled_sheet(`ignore "timeout, retrying"`, ["on\n"], "on\n{line}{each("", "\n")}")
  expect sheet.contains("No departures") == is_ignored
  expect sheet.contains("Last lines\n           1 | on\n           2 | ")
}

// Each step has a dump and may follow a retry. A quiet log has a blank line for that.
fn noisy_log(edit noise: random.Rng, steps: [Int], is_quiet: Bool) -> Text {
  bits = ["0a", "ff", " ", "7", "10:00", "Jan", "dead", "/tmp/", "-", "."]
  var log = ""
  for step in steps {
    dump = List.filled_by(if is_quiet { 0 } else { noise.below(5) }, _ => bits[noise.below(10)])
    retry = if dump.size > 2 { "{dump.join("")} retrying" } else { "" }
    log.add("{retry}\nThu a={dump.join("")}; {valve_steps[step]}\n")
  }

  log
}

test "ignored lines and masked text change nothing but what's quoted" (seed: u32) {
  var rng = random.new(seed)
  usual = List.filled_by(8, _ => rng.below(5))
  logs = List.filled_by(4, at => usual.map(step => {
    if rng.below(if at == 3 { 4 } else { 20 }) == 0 { rng.below(5) } else { step }
  }))

  verdicts = [true, false].map(is_quiet => {
    outputs = logs.map(steps => noisy_log(edit rng, steps, is_quiet))
    sheet = ruled_sheet("ignore \"retrying\"\nmask \"a=\" \";\"", outputs[..3], outputs[3])
    sheet.lines().filter(line => not line.contains(" |")).join("\n")
  })

  expect verdicts[0] == verdicts[1]
}

// Each entry's first words, and the count of those left out.
fn outline(sheet: Str) -> List<Text> {
  sheet.lines()
    .filter(line => line.contains(" at line ") or line.starts_with("  ..."))
    .map(line => copy line.trim().cut(',').0.cut_text(". No").0)
}

test "readings take their places by line, after the old kinds, and count towards the limit" {
  file = "watch \"c\"\nwatch \"b\"\nwatch \"a\""
  expect outline(ruled_sheet(file, ["a 1 b 1 c 1\n"], "a 2 b 1 c 1\noh b 2 c 2\n")) == [
    `1. OUT OF RANGE at line 1. "a" is 2`,
    `2. UNEXPECTED at line 2`,
    `3. OUT OF RANGE at line 2. "c" is 2`,
    `... and 1 more`,
  ]
  expect outline(ruled_sheet(file, ["a 1\n"], "oh\nno a 2\nstop\n"))
    == [`1. UNEXPECTED at line 1`, `2. OUT OF RANGE at line 2. "a" is 2`]
}

test "a last line has no reading without its line feed, even if it's compared" {
  expect ruled_sheet(`watch "flow"`, ["flow 44 g/s"], "flow 0 g/s\n").contains("OUT OF RANGE")
  sheet = ruled_sheet(`watch "flow"`, ["flow 44 g/s"], "flow 0 g/s")
  expect sheet.contains("No departures") and not sheet.contains("cut off")
}

test "what's been learned lists the rules, and ends each stream with its ranges" {
  sim.set_max_delay(0ms)
  with_tool(() => {
    retry = "ERROR flow 0 timeout, retrying\n"
    for output in [
      "T+0 min flow 45.1 g/s\nT+3 min rx: 0a ff\n{retry}T+4 min flow 44.0 g/s\nT+5 min power off\n",
      "T+0 min flow 46.5 g/s\nT+2 min rx: de ad be\nT+3 min flow 44 g/s\nT+4 min power off\n",
      "T+0 min flow 45.0 g/s\nT+4 min rx: 7c\n{retry}{retry}T+5 min flow 45.3 g/s\nT+6 min power off",
    ] {
      _ = run_rig([:stdout(output), :stderr("\{\"status\": 0}\n")])
    }

    write_file(
      "runs/rules.txt",
      """
        ignore "timeout, retrying"
        mask "rx: "
        mask "T+" " min"
        watch "flow"
        watch "T+"
        watch "\\"status\\":"
        """,
    )
    expect run_command("learned -r runs").stdout.trim_end() == """
      LEARNED FROM runs 1-3, which succeeded in 0s
        Rules       ignore "timeout, retrying" (3 lines)
                    mask "rx: " (3 lines)
                    mask "T+" " min" (12 lines)
                    watch "flow" (6 lines)
                    watch "T+" (12 lines)
                    watch "\\"status\\":" (3 lines)

      STANDARD OUTPUT

        In every reference: how often, and the next message that always starts later
                 2  "T+# min flow # g/s"  before "T+# min rx: #"
                 1  "T+# min rx: #"  before "T+# min power off"
                 1  "T+# min power off"

        Readings: how many in all, and their range
                 6  "flow" is 44.0 to 46.5
                12  "T+" is 0 to 6

      STANDARD ERROR

        In every reference: how often, and the next message that always starts later
                 1  "\{"status": #}"

        Readings: how many in all, and their range
                 3  ""status":" is 0
      """
  })
}

test "a sheet counts each rule's lines on both streams, except those that weren't compared" {
  with_tool(() => {
    _ = run_rig([:stdout("rx: 1\n"), :stderr("rx: 1\n")])
    long = "x".repeat(200)
    write_file(
      "runs/rules.txt",
      "ignore \"re\"\nignore\t\"try\"\nmask \": \"\nwatch \":\"\nmask \"{long}\"",
    )
    steps: List<ScriptStep> = [
      :stdout("rx: 1\nrx: ff\nrx: 5 retry\nrx: 7"),
      :stderr("ready\nrx: 1\nfatal error: 8"),
      :sleep(61s),
      :stdout("\nrx: 9\nretry\n"),
    ]
    Exec.register_once("rig", Script { steps, ignores_signals: true })
    sheet = run_command("run -r runs --no-terminal --timeout 1m rig").stderr
    expect not sheet.contains("OUT OF RANGE")
    expect sheet.contains("""
      may be chance.
                    The command line was different in run 1.
        Rules       ignore "re" (2 lines)
                    ignore "try" (1 line)
                    mask ": " (4 lines)
                    watch ":" (2 lines)
                    mask "{long}" (0 lines)

      HOW IT ENDED
      """)
  })
}

test "a file with no rules changes no page" {
  with_tool(() => {
    record_references()
    commands = ["report -r runs 1", "list -r runs", "learned -r runs"]
    pages = commands.map(command => run_command(command))
    write_file("runs/rules.txt", "// none yet\n\n")
    expect commands.map(command => run_command(command)) == pages
  })
}
