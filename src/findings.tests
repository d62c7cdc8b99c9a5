import random
import ./made_up { traces_of }

// Outputs are written here with | between their lines.
pub fn written(references: [Str], run: Str, is_full: Bool = false) -> Text {
  traces = traces_of(references, run) else panic("there's a reference")
  var sheet = Page.new(is_full)
  write(edit sheet, traces, run.bytes.split('|').list(), [])
  sheet.text.trim()
}

pub fn not_reached(sheet: Str) -> Str { sheet.cut_text("Not reached").1 else "" }

test "a block that was skipped is one entry, apart from what wasn't reached" {
  expect written(["on|purge|step 1|step 2|step 3|poll|poll|off"], "on|step 3") == """
    Earliest departures
      1. SKIPPED before line 2. Ahead of "step 3", every reference has:
           "purge"
           "step 1"
           "step 2"
               1 | on
             > 2 | step 3

      Not reached (nothing on this stream shows that the run went past these)
         "poll" (occurrence 1) and 1 more of it
         "off"
    """
}

test "a slip in a loop is named by its occurrence" {
  expect written(["open|shut|open|shut|open|shut|end"], "open|shut|open|open|shut|end") == """
    Earliest departures
      1. SKIPPED before line 4. Ahead of "open" (occurrence 3), every reference has:
           "shut" (occurrence 2), which appears 2 times, against 3 in every reference (1 skipped)
               2 | shut
               3 | open
             > 4 | open
               5 | shut
    """
}

test "weak signs come after the strong departures, without context" {
  expect written(["a|b|w", "a|b|w|w"], "w|w|w|b|a|oh||no").lines() == [
    "Earliest departures",
    "  1. OUT OF ORDER at line 1. Ahead of \"w\" (occurrence 1), every reference has:",
    "       \"a\", which only came at line 5",
    "       \"b\", which only came at line 4",
    "         > 1 | w",
    "           2 | w",
    "  2. UNEXPECTED at line 6. No reference has the marked messages.",
    "           4 | b",
    "           5 | a",
    "         > 6 | oh",
    "           7 |",
    "         > 8 | no",
    "",
    "  Weaker signs (the references vary here too, so these may be chance)",
    "  1. TOO MANY from line 3. \"w\" appears 3 times, against 1 to 2 in every reference.",
    "         > 3 | w",
  ]
}

test "a short sheet has only the earliest departures" {
  run = "p|||q|||r|||s|||t"
  expect written([""], run).count("UNEXPECTED") == 3
  expect written([""], run).ends_with("  ... and 2 more")
  expect written([""], run, is_full: true).count("UNEXPECTED") == 5
  expect written(["a"], "a") == "No departures from the references"
}

test "steps that a run jumps over on its way to its usual closing message are skipped" {
  expect written(["on|purge|burn|powering down"], "on|powering down") == """
    Earliest departures
      1. SKIPPED before line 2. Ahead of "powering down", every reference has:
           "purge"
           "burn"
               1 | on
             > 2 | powering down
    """
}

// The first lines of a loop that has six cycles.
pub fn cycles(lines: Size = 24) -> List<Text> {
  cycle: List<Text> = ["heater on", "valve opened", "flow steady", "valve closed"]
  List.filled_by(lines, at => cycle[at % 4])
}

fn written_for_loop(run: [Text]) -> Text {
  whole = cycles().join("|")
  written([whole, whole, whole], run.join("|"))
}

test "a line that's repeated in a loop is extra, and the others aren't skipped" {
  var run = cycles(17)
  run.insert(4, "heater on")
  expect written_for_loop(run) == """
    Earliest departures
      1. EXTRA at line 6. Ahead of "valve opened" (occurrence 2), every reference has "heater on" 2 times, and this run has it 3 times.
               4 | valve closed
               5 | heater on
             > 6 | heater on
               7 | valve opened

      Not reached (nothing on this stream shows that the run went past these)
         "valve opened" (occurrence 5) and 1 more of it
         "flow steady" (occurrence 5) and 1 more of it
         "valve closed" (occurrence 5) and 1 more of it
         "heater on" (occurrence 6)
    """
}

test "an extra line has only one entry, though it makes its message too frequent" {
  var run = cycles()
  run.insert(4, "heater on")
  expect written_for_loop(run) == """
    Earliest departures
      1. EXTRA at line 6. Ahead of "valve opened" (occurrence 2), every reference has "heater on" 2 times, and this run has it 3 times.
               4 | valve closed
               5 | heater on
             > 6 | heater on
               7 | valve opened
    """
}

test "a line that's dropped from a loop is skipped, though the run ends on that message" {
  var run = cycles(17)
  _ = run.remove(4)
  expect written_for_loop(run) == """
    Earliest departures
      1. SKIPPED before line 5. Ahead of "valve opened" (occurrence 2), every reference has:
           "heater on" (occurrence 2), which appears 4 times, against 6 in every reference (1 skipped)
               3 | flow steady
               4 | valve closed
             > 5 | valve opened
               6 | flow steady

      Not reached (nothing on this stream shows that the run went past these)
         "valve opened" (occurrence 5) and 1 more of it
         "flow steady" (occurrence 5) and 1 more of it
         "valve closed" (occurrence 5) and 1 more of it
         "heater on" (occurrence 6)
    """
}

test "lines that change places in a loop are out of order" {
  var run = cycles(14)
  for at in [4, 8, 12] { run.swap(at, at + 1) }
  expect written_for_loop(run) == """
    Earliest departures
      1. OUT OF ORDER at line 5. Ahead of "valve opened" (occurrence 2), every reference has:
           "heater on" (occurrence 2), which only came at line 6
               3 | flow steady
               4 | valve closed
             > 5 | valve opened
               6 | heater on

      Not reached (nothing on this stream shows that the run went past these)
         "flow steady" (occurrence 4) and 2 more of it
         "valve closed" (occurrence 4) and 2 more of it
         "heater on" (occurrence 5) and 1 more of it
         "valve opened" (occurrence 5) and 1 more of it
    """
}

test "after a slip, lines and totals are the run's own, and occurrences are the references'" {
  references = ["a|b|c|a|b|c|a|w|b|c|end", "a|b|c|a|b|c|a|w|w|b|c|end|end"]
  sheet = written(references, "b|c|a|b|c|w|a|b|c|end")
  expect sheet.contains("\"a\" (occurrence 1), which appears 2 times, against 3 in every reference")
  expect sheet.contains("\"a\" (occurrence 3), which only came at line 7")

  repeated = written(references, "a|a|b|c|a|b|c|w|a|b|c|end")
  expect repeated.contains("\"a\" (occurrence 3), which only came at line 9")
  expect written(references, "a|a|b|c|a|b|c|end")
    .contains("\"a\" (occurrence 3), which appears 3 times, against 3 in every reference")
}

test "any one slip in a loop is the only departure, wherever the run ends after the next cycle" {
  // Each letter is a line, and w is a warning that only one reference has.
  cycle = each("abc", "abcd", "wabcwd", "abac")
  whole = cycle.repeat(5).chars.map(letter => "{letter}")
  references = [whole.join("|"), whole.filter(line => line != "w").join("|")]
  outputs = references.map(output => output[..])
  for at in 0..4 * cycle.size {
    if whole[at] == "w" { continue }
    occurrence = whole[..=at].count(line => line == whole[at])
    for end in (at / cycle.size + 2) * cycle.size..=whole.size {
      repeated = written(outputs, (whole[..=at] + whole[at..end]).join("|"), is_full: true)
      expect repeated.starts_with("Earliest departures\n  1. EXTRA at line {at + 2}. ")
      expect repeated.contains("every reference has \"{whole[at]}\" {occurrence} time")
      expect repeated.contains("this run has it {occurrence + 1} times.")

      dropped = written(outputs, (whole[..at] + whole[at + 1..end]).join("|"), is_full: true)
      next = if whole[at + 1] == "w" { at + 1 } else { at }
      expect dropped.starts_with("Earliest departures\n  1. SKIPPED before line {next + 1}. ")
      expect dropped.contains("\"{whole[at]}\" (occurrence {occurrence}), which appears")
      expect dropped.count("which") == 1

      clean = written(outputs, whole[..end].join("|"), is_full: true)
      for sheet in [repeated, dropped] {
        expect not sheet.contains("\n  2. ")
        expect not sheet.contains("Weaker")
        expect not_reached(sheet) == not_reached(clean)
      }
    }
  }
}

test "a reading that fills its column is the same message" {
  references = ["on|temp: 98.2 C|go|off", "on|temp: 99.1 C|go|off"]
  expect written(references, "on|temp:100.4 C|go") == """
    No departures from the references

      Not reached (nothing on this stream shows that the run went past these)
         "off"
    """
  expect written(references, "on").contains("\"temp: # C\"")
}

test "a run isn't accused for its date, or for how a reading is written" {
  (usual, own) = each(
    ("Thu 2027-01-07 20:32:11 UTC", "Fri 2027-01-08 08:00:00 UTC"),
    ("Sunday, January 31, 2027", "Monday, February 1, 2027"),
    ("8:00AM", "8:00PM"),
    ("rates (0.5,0.3)", "rates (0.5,-0.3)"),
    ("took 1.2ms", "took 998µs"),
  )

  expect written(["{usual} on|{usual} off"], "{own} on").starts_with("No departures")
}

test "a sheet with only weaker signs doesn't say that there are no departures" {
  expect written(["a|w", "a|w|w"], "a|w|w|w").starts_with("No strong departures\n\n  Weaker signs")
}

test "a short sheet quotes the start of a long block of unexpected lines" {
  sheet = written(["a"], "a|p|q|r|s|t|u|v|w")
  expect sheet.ends_with("> 7 | u\n               ... and 2 more")
}

// Each of these lines comes once at most, so a sheet can be checked by their places alone.
fn drawn_lines(edit rng: random.Rng) -> List<Text> {
  var lines = "ghijklmnopqrstuvwxyz".chars.map(letter => "{letter}")
  for _ in 0..rng.below(3) {
    from = rng.below(lines.size + 1)
    block = lines.split_off(from)
    size = rng.below(min(block.size, 9) + 1)
    at = rng.below(lines.size + 1)
    moved = if rng.below(2) == 0 { block[..size] } else { [] }
    lines = lines[..at] + moved + lines[at..] + block[size..]
  }

  lines
}

fn is_before(lines: [Text], earlier: Str, later: Str) -> Bool {
  lines.find(earlier) is some(at) and lines[at + 1..].has(later)
}

// Returns the messages that a full sheet lists under headings with these words.
fn listed_under(sheet: Str, words: Str) -> List<(Text, Text)> {
  var listed = List<(Text, Text)>(), heading = ""
  for line in sheet.lines() {
    if not line.trim().starts_with("\"") {
      heading = line
    } else if heading.contains(words) {
      listed.push((quoted_in(line), quoted_in(heading)))
    }
  }

  listed
}

fn quoted_in(line: Str) -> Text { line.split('"').get(1) else "" }

test "what a full sheet says is true of the logs, and it leaves nothing out" (seed: u32) {
  var rng = random.new(seed)
  logs = List.filled_by(1 + rng.below(4), _ => drawn_lines(edit rng))
  var run = drawn_lines(edit rng)
  run.truncate(1 + rng.below(30))
  for novel in ["A", "B", "C"][..rng.below(4)] { run.insert(rng.below(run.size + 1), novel) }
  outputs = logs.map(log => log.join("|"))
  sheet = written(outputs.map(output => output[..]), run.join("|"), is_full: true)

  // Each listed message comes with the one that its heading says it's ahead of.
  (skipped, late) = (listed_under(sheet, "SKIPPED"), listed_under(sheet, "OUT OF ORDER"))
  for (message, by) in skipped + late {
    expect logs.all(log => is_before(log, message, by))
    expect run.has(by) and not is_before(run, message, by)
  }

  for message in logs[0] {
    is_usual = logs.all(log => log.has(message))
    ahead = run[..(run.find(message) else run.size)]
    is_overtaken = ahead.any(by => logs.all(log => is_before(log, message, by)))
    expect skipped.count(item => item.0 == message) == Int(is_overtaken and not run.has(message))
    expect late.count(item => item.0 == message) == Int(is_overtaken and run.has(message))
    expect not_reached(sheet).count("\"{message}\"")
      == Int(is_usual and not is_overtaken and not run.has(message))
  }

  var marked = List<Text>(), is_unexpected = false
  for line in sheet.lines() {
    (number, text) = line.cut_text(" | ")
    if text is none and not line.ends_with(" |") { is_unexpected = line.contains("UNEXPECTED") }
    if is_unexpected and number.contains(">") and text is some(message) { marked.push(message) }
  }

  expect marked == run.filter(message => not logs.any(log => log.has(message)))
  expect sheet.contains("No departures") == (marked.size + skipped.size + late.size == 0)
}
