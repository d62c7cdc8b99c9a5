// What `list --first` prints.
import exec { Script, ScriptStep }
import random
import server/scenarios { CommandResult, read_file, run_command, write_file }
import ./made_up { exited, record_run, record_sessions, session_log }
import ./main { printed_by, with_tool }
import ./record { Stream }
import ./report { part_for }

with scenarios

const valve_test = "power on\npump started\nheater on\nvalve opened\nvalve closed\npower off\n"

test "the list can show each failure's first departure" {
  with_tool(() => {
    warning = "WARN gauge stale\n"
    for _ in 1..=3 { _ = record_run(exited(0), valve_test, warning) }
    _ = record_run(exited(1), "power on\npump started\nvalve opened\nvalve closed\n", warning)
    _ = record_run(
      exited(1),
      "power on\npump started\nheater on\nvalve opened\n",
      "{warning}relay chatter\n",
    )
    _ = record_run(exited(1), "power on\npump started\nheater on\n", warning)
    _ = record_run(exited(1), "power on\nvalve opened\nfuse blown\n", warning)
    _ = record_run(exited(1), "power on\nheater on\npump started\nvalve opened\n", warning)
    expect printed_by("list --first") == """
      1  1970-01-01T00:00:00Z  10ms  succeeded           t
      2  1970-01-01T00:00:00Z  10ms  succeeded           t
      3  1970-01-01T00:00:00Z  10ms  succeeded           t
      4  1970-01-01T00:00:00Z  10ms  exited with code 1  t
          SKIPPED before line 3 of standard output: "heater on"
      5  1970-01-01T00:00:00Z  10ms  exited with code 1  t
          UNEXPECTED at line 2 of standard error: relay chatter
      6  1970-01-01T00:00:00Z  10ms  exited with code 1  t
          No strong departures
      7  1970-01-01T00:00:00Z  10ms  exited with code 1  t
          SKIPPED before line 2 of standard output: "pump started"
      8  1970-01-01T00:00:00Z  10ms  exited with code 1  t
          OUT OF ORDER at line 2 of standard output: "pump started"
      """
  })
}

test "a first departure in a loop has its occurrence, or else its line" {
  with_tool(() => {
    cycle = "heater on\nvalve opened\nvalve closed\n"
    usual = "power on\n{cycle.repeat(4)}power off\n"
    for _ in 1..=2 { _ = record_run(exited(0), usual) }
    _ = record_run(exited(1), "power on\n{cycle}valve opened\nvalve closed\n{cycle}heater on\n")
    _ = record_run(exited(0), usual)
    _ = record_run(exited(1), "power on\n{cycle}heater on\n{cycle}{cycle}heater on\n")
    _ = record_run(exited(1), "power on\n{cycle}valve opened\nheater on\nvalve closed\n{cycle}")
    _ = record_run(exited(1), "{usual}power off\n")
    expect printed_by("list --first") == """
      1  1970-01-01T00:00:00Z  10ms  succeeded           t
      2  1970-01-01T00:00:00Z  10ms  succeeded           t
      3  1970-01-01T00:00:00Z  10ms  exited with code 1  t
          SKIPPED before line 5 of standard output: "heater on" (occurrence 2)
      4  1970-01-01T00:00:00Z  10ms  succeeded           t
      5  1970-01-01T00:00:00Z  10ms  exited with code 1  t
          EXTRA at line 6 of standard output: heater on
      6  1970-01-01T00:00:00Z  10ms  exited with code 1  t
          OUT OF ORDER at line 5 of standard output: "heater on" (occurrence 2)
      7  1970-01-01T00:00:00Z  10ms  exited with code 1  t
          TOO MANY from line 15 of standard output: power off
      """
  })
}

// Returns what the list has under each of these failures.
pub fn firsts(references: [Text], failures: [Text]) -> List<Text> {
  for output in references { _ = record_run(exited(0), output) }
  for output in failures { _ = record_run(exited(1), output) }
  printed_by("list --first").lines().filter_map(line => copy try line.strip_prefix("    "))
}

test "a first departure goes by the rules, and is never a weaker sign" {
  with_tool(() => {
    write_file("runs/rules.txt", "ignore \"timeout, retrying\"\nwatch \"flow\"\n")
    _ = record_run(exited(0), "power on\nflow 44.0 g/s\nflow 45.1 g/s\npower off\n")
    _ = record_run(exited(0), "power on\nflow 46.5 g/s\nflow 45.2 g/s\npower off\n")
    _ = record_run(exited(0), "power on\nflow 45.0 g/s\nflow 44.7 g/s\npower off\n")
    _ = record_run(exited(1), "power on\ngyro timeout, retrying\nflow 47.0 g/s\nflow 0.0 g/s\n")
    _ = record_run(exited(1), "power on\nflow 47.0 g/s\nflow 45.0 g/s\n")
    _ = record_run(exited(1), "power on\nwheel timeout, retrying\nflow 45.0 g/s\n")
    expect printed_by("list --first").lines()[3..] == [
      "4  1970-01-01T00:00:00Z  10ms  exited with code 1  t",
      "    OUT OF RANGE at line 4 of standard output: flow 0.0 g/s",
      "5  1970-01-01T00:00:00Z  10ms  exited with code 1  t",
      "    No strong departures",
      "6  1970-01-01T00:00:00Z  10ms  exited with code 1  t",
      "    No strong departures",
    ]
  })
}

test "a long first departure is cut, and a run with no ending is judged too" {
  with_tool(() => {
    for _ in 1..=3 { _ = record_run(exited(0), valve_test) }
    fault = "\u{1b}[31mfault:\u{1b}[0m{" relay chatter".repeat(13)} "
    _ = record_run(exited(1), "power on\npump started\n{fault}\ngiving up\n")
    _ = record_run(none, "power on\npump started\nvalve opened\n")
    _ = record_run(none, "power on\npump sta")
    expect printed_by("list --first").lines()[3..] == [
      "4  1970-01-01T00:00:00Z  10ms  exited with code 1  t",
      "    UNEXPECTED at line 3 of standard output: fault:{" relay chatter".repeat(11)}...",
      "5  1970-01-01T00:00:00Z     -  no ending recorded  t",
      "    SKIPPED before line 3 of standard output: \"heater on\"",
      "6  1970-01-01T00:00:00Z     -  no ending recorded  t",
      "    No strong departures",
    ]
  })
}

test "a line that may be cut off is no first departure, and each stream has its own" {
  whole = session_log("Tue 01 JUN", "CEST", "badger")
  with_tool(() => {
    record_sessions()
    for end in ["01 JU", "loading 9", "badger/val"] {
      _ = record_run(exited(1), whole.cut_text(end).0 + end)
    }

    _ = record_run(exited(1), whole.cut_text("/data").0 + "/scratch")
    _ = record_run(exited(1), whole.replace("poll\n", ""), "relay chatter\n")
    expect printed_by("list --first") == """
      1  1970-01-01T00:00:00Z  10ms  succeeded           t
      2  1970-01-01T00:00:00Z  10ms  succeeded           t
      3  1970-01-01T00:00:00Z  10ms  succeeded           t
      4  1970-01-01T00:00:00Z  10ms  exited with code 1  t
          No strong departures
      5  1970-01-01T00:00:00Z  10ms  exited with code 1  t
          No strong departures
      6  1970-01-01T00:00:00Z  10ms  exited with code 1  t
          No strong departures
      7  1970-01-01T00:00:00Z  10ms  exited with code 1  t
          UNEXPECTED at line 4 of standard output: saved to /scratch
      8  1970-01-01T00:00:00Z  10ms  exited with code 1  t
          SKIPPED before line 3 of standard output: "poll"
          UNEXPECTED at line 1 of standard error: relay chatter
      """
  })
}

test "the list says if there are no references" {
  with_tool(() => {
    _ = record_run(exited(1), "power on\npump started\n")
    _ = record_run(exited(2), "power on\npump started\nheater on\n", "relay chatter\n")
    expect printed_by("list --first") == """
      1  1970-01-01T00:00:00Z  10ms  exited with code 1  t
          No references to compare with
      2  1970-01-01T00:00:00Z  10ms  exited with code 2  t
          No references to compare with
      """
  })
}

test "neither stream's first departure is put ahead by its line number" {
  (out, err) = (each(1..=2), each(1..=2))
  with_tool(() => {
    write_file("runs/8", "This takes a number, so that the next two differ in width.")
    _ = record_run(
      exited(1),
      "{"\n".repeat(out - 1)}fuse blown\n",
      "{"\n".repeat(err - 1)}relay chatter\n",
    )
    _ = record_run(exited(0), "")
    expect printed_by("list --first").lines() == [
      " 9  1970-01-01T00:00:00Z  10ms  exited with code 1  t",
      "    UNEXPECTED at line {out} of standard output: fuse blown",
      "    UNEXPECTED at line {err} of standard error: relay chatter",
      "10  1970-01-01T00:00:00Z  10ms  succeeded           t",
    ]
  })
}

test "a changed output stops the first departures as it does a report, but not the plain list" {
  (code, changed) = each((u8(0), 1), (0, 3), (1, 3))
  stream = each(Stream.all)
  with_tool(() => {
    _ = record_run(exited(code), valve_test)
    _ = record_run(exited(1), "power on\npump started\nvalve opened\n")
    _ = record_run(exited(1), "power on\npump started\n")
    list = run_command("list -r runs")
    write_file("runs/{changed}/{stream.name}", "power on\npump started\na note\n")
    for command in ["list --first", "report 3"] {
      expect run_command("-r runs {command}") == CommandResult {
        exit_code: 125,
        stderr: "differently: run {changed}'s {stream.name} has changed since it was recorded\n",
      }
    }

    expect run_command("list -r runs") == list
  })
}

test "a changed reference is no error if there's no run to judge" {
  with_tool(() => {
    _ = record_run(exited(0), valve_test)
    write_file("runs/1/stdout", "a note\n")
    expect printed_by("list --first") == "1  1970-01-01T00:00:00Z  10ms  succeeded  t"
  })
}

test "a folder with no runs has no first departures" {
  with_tool(() => {
    write_file("runs/rules.txt", "")
    expect run_command("list --first -r runs") == CommandResult { exit_code: 0 }
  })
}

// A slow model of a stream's first departure, which reads it off a short sheet.
fn first_on_sheet(sheet: Str, stream: Stream) -> Text? {
  entry = (try part_for(sheet, stream).cut_text("Earliest departures\n  1. ").1).lines()
  opening = entry[0].cut('.').0
  subject = if opening.starts_with("SKIPPED") or opening.starts_with("OUT OF ORDER") {
    entry[1].trim().cut_text(", which ").0
  } else {
    mark = "> {opening.cut_last(' ').1 else ""} | "
    entry.filter_map(line => line.cut_text(mark).1)[0]
  }

  "{opening} of {stream.title}: {subject}"
}

// A loop, in which about one line in `odds` is dropped, repeated, moved or replaced.
fn drawn_log(edit rng: random.Rng, odds: Int) -> Text {
  var lines = List<Text>()
  for step in 0..12 {
    line = ["heater on", "flow {44 + rng.below(3)}", "step {step} done"][step % 3]
    match rng.below(5 * odds) {
      0 => {}
      1 => lines += [line, line]
      2 => lines.insert(rng.below(lines.size + 1), line)
      3 => lines.push("flow {40 + rng.below(11)}")
      4 => lines.push("relay chatter ".repeat(1 + rng.below(15)))
      else => lines.push(line)
    }
  }

  lines.map(line => "{line}\n").join("")
}

test "the list has the first strong entries of each failure's sheet, under the same rows" (
  seed: u32,
) {
  var rng = random.new(seed)
  with_tool(() => {
    write_file(
      "runs/rules.txt",
      ["", `watch "flow"`, `ignore "relay"`, `mask "step"`][rng.below(4)],
    )
    usual = List.filled_by(6, _ => drawn_log(edit rng, 50))
    outputs = List.filled_by(6, _ => copy drawn_log(edit rng, 8).first_bytes(rng.below(200)))
    _ = record_run(exited(1), outputs[0], outputs[1])
    _ = record_run(exited(0), usual[0], usual[1])
    _ = record_run(none, outputs[2], outputs[3])
    _ = record_run(exited(0), usual[2], usual[3])
    _ = record_run(exited(0), usual[4], usual[5])
    steps: List<ScriptStep> = [
      :stdout(outputs[4]),
      :stderr(outputs[5]),
      :sleep(61s),
      :stdout("giving up\n"),
    ]
    Exec.register_once("rig", Script { steps, ignores_signals: true })
    expect run_command("run -r runs --no-terminal --timeout 1m rig").exit_code == 124

    var expected = List<Text>()
    for at, row in run_command("list -r runs").stdout.lines() {
      expected.push(row)
      if row.contains("succeeded") { continue }
      sheet = run_command("report -r runs {at + 1}").stdout
      firsts = Stream.all.filter_map(stream => first_on_sheet(sheet, stream))
      if firsts.is_empty() { expected.push("    No strong departures") }
      for first in firsts { expected.push("    {first}") }
    }

    expect printed_by("list --first") == expected.join("\n")
    expect read_file("runs/1/sheet.txt") is none
  })
}
