// Whole sheets for runs that have rules.
import io
import system { FakeDisk }
import ./made_up { exited, record_run }

with Fs, Disk, FileInfo, FileControl = FakeDisk.new()

// Records these runs, of which only the last fails, and returns its sheet.
fn sheet_for(rules_file: Str, stdouts: [Text], stderrs: [Text] = []) -> Text {
  for at, stdout in stdouts {
    _ = record_run(
      exited(if at == stdouts.size - 1 { 1 } else { 0 }),
      stdout,
      stderrs.get(at) else "",
    )
  }

  io.save("runs/rules.txt", rules_file)
  evidence("runs", archive.read_rules("runs"), none, is_full: false).trim_end()
}

test "a changed status and a stopped flow are out of range, and a misspelled watch has no lines" {
  stdouts: List<Text> = [
    "power on\nselftest status 0\nflow 45.1 g/s\nselftest status 0\nflow 44.0 g/s\n"
      + "selftest status 0\nflow 46.5 g/s\npower off\n",
    "power on\nselftest status 0\nflow 44 g/s\nselftest status 0\nflow 46.50 g/s\n"
      + "selftest status 0\nflow 45.2 g/s\npower off\n",
    "power on\nselftest status 0\nflow 45.9 g/s\nselftest status 0\nflow 44.7 g/s\n"
      + "selftest status 0\nflow 45.0 g/s\npower off\n",
    "power on\nselftest status 0\nflow 47.0 g/s\nselftest status 5\nflow 45.5 g/s\n"
      + "selftest status 0\nflow 0.0 g/s\n",
  ]
  rules_file = "// thermal vacuum\nwatch \"flow\"\n\nwatch \"status\"\nwatch \"presure\"\n"
  expect sheet_for(rules_file, stdouts) == """
    EVIDENCE SHEET FOR RUN 4: exited with code 1
      Command     t
      Started     1970-01-01T00:00:00Z
      References  runs 1-3, which succeeded in 10ms
      Rules       watch "flow" (3 lines)
                  watch "status" (3 lines)
                  watch "presure" (0 lines)

    HOW IT ENDED
      It exited with code 1 after 10ms.

    STANDARD OUTPUT (7 lines)

      Earliest departures
      1. OUT OF RANGE at line 4. "status" is 5, and the references only have 0 (readings outside: 1 of 3).
               2 | selftest status 0
               3 | flow 47.0 g/s
             > 4 | selftest status 5
               5 | flow 45.5 g/s
      2. OUT OF RANGE at line 7. "flow" is 0.0, and the references only have 44.0 to 46.5 (readings outside: 2 of 3).
               5 | flow 45.5 g/s
               6 | selftest status 0
             > 7 | flow 0.0 g/s

      Not reached (nothing on this stream shows that the run went past these)
         "power off"

      Last lines
               5 | flow 45.5 g/s
               6 | selftest status 0
               7 | flow 0.0 g/s

    STANDARD ERROR (empty)

      No departures from the references
    """
}

test "a range is exact, and belongs to one stream" {
  stdouts: List<Text> = [
    "leak rate 0.1\nvacuum   1.2e-6 mbar\nflags=0x0A\ndone\n",
    "leak rate 0.3\nvacuum   9.5e-7 mbar\nflags=0x10\ndone\n",
    "leak rate 0.2\nvacuum   0.000001 mbar\nflags=0x0C\ndone\n",
    "leak rate 0.5\nvacuum   1.1E-6 mbar\nflags=0x04\n",
  ]
  stderrs: List<Text> = [
    "spare leak rate -9\n",
    "spare leak rate -8\n",
    "spare leak rate -8.5\n",
    "spare leak rate 0.2\n",
  ]
  rules_file = "watch \"leak rate\"\nwatch \"vacuum\"\nwatch \"flags=\"\n"
  expect sheet_for(rules_file, stdouts, stderrs) == """
    EVIDENCE SHEET FOR RUN 4: exited with code 1
      Command     t
      Started     1970-01-01T00:00:00Z
      References  runs 1-3, which succeeded in 10ms
      Rules       watch "leak rate" (2 lines)
                  watch "vacuum" (1 line)
                  watch "flags=" (1 line)

    HOW IT ENDED
      It exited with code 1 after 10ms.

    STANDARD OUTPUT (3 lines)

      No strong departures

      Weaker signs (the references vary here too, so these may be chance)
      1. OUT OF RANGE at line 1. "leak rate" is 0.5, and the references only have 0.1 to 0.3 (readings outside: 1 of 1).
             > 1 | leak rate 0.5
               2 | vacuum   1.1E-6 mbar
      2. OUT OF RANGE at line 3. "flags=" is 0x04, and the references only have 0x0A to 0x10 (readings outside: 1 of 1).
               1 | leak rate 0.5
               2 | vacuum   1.1E-6 mbar
             > 3 | flags=0x04

      Not reached (nothing on this stream shows that the run went past these)
         "done"

      Last lines
               1 | leak rate 0.5
               2 | vacuum   1.1E-6 mbar
               3 | flags=0x04

    STANDARD ERROR (1 line)

      Earliest departures
      1. OUT OF RANGE at line 1. "leak rate" is 0.2, and the references only have -9 to -8 (readings outside: 1 of 1).
             > 1 | spare leak rate 0.2

      Last lines
               1 | spare leak rate 0.2
    """
}

test "a skip is found among hex dumps and harmless errors" {
  stdouts: List<Text> = [
    "power on\nrx: 0a ff\nERROR gyro timeout, retrying\nheater on\nvalve opened, status 0\n"
      + "rx: de ad be\nheater on\nvalve opened, status 0\nrx: 7c\nheater on\n"
      + "valve opened, status 0\npower off\n",
    "power on\nrx: c0 1d\nheater on\nvalve opened, status 0\nrx: fe\nheater on\n"
      + "valve opened, status 0\nrx: 00 ab 3e\nheater on\nvalve opened, status 0\npower off\n",
    "power on\nrx: bb\nheater on\nvalve opened, status 0\nrx: 9f e2\nheater on\n"
      + "valve opened, status 0\nrx: a1 a2 ff\nERROR wheel timeout, retrying\nheater on\n"
      + "valve opened, status 0\npower off\n",
    "power on\nrx: ee 4b\nheater on\nvalve opened, status 0\nrx: f0 0d ca fe\n"
      + "ERROR radio rx: status 9, timeout, retrying\nvalve opened, status 0\nrx: d7\n"
      + "heater on\nvalve opened, status 0\n",
  ]
  rules_file = "ignore \"timeout, retrying\"\nmask \"rx: \"\nwatch \"status\"\n"
  expect sheet_for(rules_file, stdouts) == """
    EVIDENCE SHEET FOR RUN 4: exited with code 1
      Command     t
      Started     1970-01-01T00:00:00Z
      References  runs 1-3, which succeeded in 10ms
      Rules       ignore "timeout, retrying" (1 line)
                  mask "rx: " (3 lines)
                  watch "status" (3 lines)

    HOW IT ENDED
      It exited with code 1 after 10ms.

    STANDARD OUTPUT (10 lines)

      Earliest departures
      1. SKIPPED before line 7. Ahead of "valve opened, status #" (occurrence 2), every reference has:
           "heater on" (occurrence 2), which appears 2 times, against 3 in every reference (1 skipped)
               5 | rx: f0 0d ca fe
               6 | ERROR radio rx: status 9, timeout, retrying
             > 7 | valve opened, status 0
               8 | rx: d7

      Not reached (nothing on this stream shows that the run went past these)
         "power off"

      Last lines
               8 | rx: d7
               9 | heater on
              10 | valve opened, status 0

    STANDARD ERROR (empty)

      No departures from the references
    """
}

test "a masked clock doesn't get a slower run accused" {
  cycle = "T+N min heater on\nT+N min valve opened\nT+N min valve closed\n"
  usual = [0, 0, 1, 1, 2, 2].map(minute => cycle.replace("N", "{minute}")).join("")
  slower = [0, 1, 1, 1].map(minute => cycle.replace("N", "{minute}")).join("")
  rules_file = "mask \"T+\" \" min\"\n"
  expect sheet_for(rules_file, [usual, usual, usual, slower]) == """
    EVIDENCE SHEET FOR RUN 4: exited with code 1
      Command     t
      Started     1970-01-01T00:00:00Z
      References  runs 1-3, which succeeded in 10ms
      Rules       mask "T+" " min" (12 lines)

    HOW IT ENDED
      It exited with code 1 after 10ms.

    STANDARD OUTPUT (12 lines)

      No departures from the references

      Not reached (nothing on this stream shows that the run went past these)
         "T+# min heater on" (occurrence 5) and 1 more of it
         "T+# min valve opened" (occurrence 5) and 1 more of it
         "T+# min valve closed" (occurrence 5) and 1 more of it

      Last lines
              10 | T+1 min heater on
              11 | T+1 min valve opened
              12 | T+1 min valve closed

    STANDARD ERROR (empty)

      No departures from the references
    """
}

test "an unexpected line has readings, and an unfinished one has none" {
  stdouts: List<Text> = [
    "power on\npump at 900 rpm, flow 44\npump at 910 rpm, flow 45\n"
      + "pump at 920 rpm, flow 44\npower off\n",
    "power on\npump at 905 rpm, flow 45\npump at 915 rpm, flow 46\n"
      + "pump at 925 rpm, flow 45\npower off\n",
    "power on\npump at 910 rpm, flow 44\npump at 920 rpm, flow 45\n"
      + "pump at 930 rpm, flow 44\npower off\n",
    "power on\npump at 902 rpm, flow 45\nstalled pump at 12 rpm, no flow seen, flow 0\n"
      + "pump at 915 rpm, flow 4",
  ]
  rules_file = "watch \"flow\"\nwatch \"pump at\"\n"
  expect sheet_for(rules_file, stdouts) == """
    EVIDENCE SHEET FOR RUN 4: exited with code 1
      Command     t
      Started     1970-01-01T00:00:00Z
      References  runs 1-3, which succeeded in 10ms
      Rules       watch "flow" (2 lines)
                  watch "pump at" (2 lines)

    HOW IT ENDED
      It exited with code 1 after 10ms.

    STANDARD OUTPUT (4 lines)

      Earliest departures
      1. UNEXPECTED at line 3. No reference has this message.
               1 | power on
               2 | pump at 902 rpm, flow 45
             > 3 | stalled pump at 12 rpm, no flow seen, flow 0
               4 | pump at 915 rpm, flow 4
      2. OUT OF RANGE at line 3. "flow" is 0, and the references only have 44 to 46 (readings outside: 1 of 2).
               1 | power on
               2 | pump at 902 rpm, flow 45
             > 3 | stalled pump at 12 rpm, no flow seen, flow 0
               4 | pump at 915 rpm, flow 4
      3. OUT OF RANGE at line 3. "pump at" is 12, and the references only have 900 to 930 (readings outside: 1 of 2).
               1 | power on
               2 | pump at 902 rpm, flow 45
             > 3 | stalled pump at 12 rpm, no flow seen, flow 0
               4 | pump at 915 rpm, flow 4

      Not reached (nothing on this stream shows that the run went past these)
         "pump at # rpm, flow #" (occurrence 2) and 1 more of it
         "power off"

      Last lines (the very last may be cut off, so it wasn't compared)
               2 | pump at 902 rpm, flow 45
               3 | stalled pump at 12 rpm, no flow seen, flow 0
               4 | pump at 915 rpm, flow 4

    STANDARD ERROR (empty)

      No departures from the references
    """
}
