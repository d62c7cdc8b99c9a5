import random
import ./made_up { traces_of }

// Outputs are written here with | between their lines.
pub fn written(references: [Str], run: Str, is_full: Bool = false) -> Text {
  traces = traces_of(references, run) else panic("there's a reference")
  var sheet = Page.new(is_full)
  write(edit sheet, traces, run.bytes.split('|').list(), [])
  sheet.text.trim()
}

pub fn not_reached(sheet: Str) -> Str { sheet.cut_text("Not reached").1 else "" }

test "a block that was skipped is one entry, apart from what wasn't reached" {
  expect written(["on|purge|step 1|step 2|step 3|poll|poll|off"], "on|step 3") == """
    Earliest departures
      1. SKIPPED before line 2. Ahead of "step 3", every reference has:
           "purge"
           "step 1"
           "step 2"
               1 | on
             > 2 | step 3

      Not reached (nothing on this stream shows that the run went past these)
         "poll" (occurrence 1) and 1 more of it
         "off"
    """
}

test "a slip in a loop is named by its occurrence" {
  expect written(["open|shut|open|shut|open|shut|end"], "open|shut|open|open|shut|end") == """
    Earliest departures
      1. SKIPPED before line 4. Ahead of "open" (occurrence 3), every reference has:
           "shut" (occurrence 2), which appears 2 times, against 3 in every reference (1 skipped)
               2 | shut
               3 | open
             > 4 | open
               5 | shut
    """
}

test "weak signs come after the strong departures, without context" {
  expect written(["a|b|w", "a|b|w|w"], "w|w|w|b|a|oh||no").lines() == [
    "Earliest departures",
    "  1. OUT OF ORDER at line 1. Ahead of \"w\" (occurrence 1), every reference has:",
    "       \"a\", which only came at line 5",
    "       \"b\", which only came at line 4",
    "         > 1 | w",
    "           2 | w",
    "  2. UNEXPECTED at line 6. No reference has the marked messages.",
    "           4 | b",
    "           5 | a",
    "         > 6 | oh",
    "           7 |",
    "         > 8 | no",
    "",
    "  Weaker signs (the references vary here too, so these may be chance)",
    "  1. TOO MANY from line 3. \"w\" appears 3 times, against 1 to 2 in every reference.",
    "         > 3 | w",
  ]
}

test "a short sheet has only the earliest departures" {
  run = "p|||q|||r|||s|||t"
  expect written([""], run).count("UNEXPECTED") == 3
  expect written([""], run).ends_with("  ... and 2 more")
  expect written([""], run, is_full: true).count("UNEXPECTED") == 5
  expect written(["a"], "a") == "No departures from the references"
}

test "steps that a run jumps over on its way to its usual closing message are skipped" {
  expect written(["on|purge|burn|powering down"], "on|powering down") == """
    Earliest departures
      1. SKIPPED before line 2. Ahead of "powering down", every reference has:
           "purge"
           "burn"
               1 | on
             > 2 | powering down
    """
}

// The first lines of a loop that has six cycles.
fn cycles(lines: Size = 24) -> List<Text> {
  cycle: List<Text> = ["heater on", "valve opened", "flow steady", "valve closed"]
  List.filled_by(lines, at => cycle[at % 4])
}

fn written_for_loop(run: [Text]) -> Text {
  whole = cycles().join("|")
  written([whole, whole, whole], run.join("|"))
}

test "a line that's repeated in a loop is extra, and the others aren't skipped" {
  var run = cycles(17)
  run.insert(4, "heater on")
  expect written_for_loop(run) == """
    Earliest departures
      1. EXTRA at line 6. Ahead of "valve opened" (occurrence 2), every reference has "heater on" 2 times, and this run has it 3 times.
               4 | valve closed
               5 | heater on
             > 6 | heater on
               7 | valve opened

      Not reached (nothing on this stream shows that the run went past these)
         "valve opened" (occurrence 5) and 1 more of it
         "flow steady" (occurrence 5) and 1 more of it
         "valve closed" (occurrence 5) and 1 more of it
         "heater on" (occurrence 6)
    """
}

test "an extra line has only one entry, though it makes its message too frequent" {
  var run = cycles()
  run.insert(4, "heater on")
  expect written_for_loop(run) == """
    Earliest departures
      1. EXTRA at line 6. Ahead of "valve opened" (occurrence 2), every reference has "heater on" 2 times, and this run has it 3 times.
               4 | valve closed
               5 | heater on
             > 6 | heater on
               7 | valve opened
    """
}

test "a line that's dropped from a loop is skipped, though the run ends on that message" {
  var run = cycles(17)
  _ = run.remove(4)
  expect written_for_loop(run) == """
    Earliest departures
      1. SKIPPED before line 5. Ahead of "valve opened" (occurrence 2), every reference has:
           "heater on" (occurrence 2), which appears 4 times, against 6 in every reference (1 skipped)
               3 | flow steady
               4 | valve closed
             > 5 | valve opened
               6 | flow steady

      Not reached (nothing on this stream shows that the run went past these)
         "valve opened" (occurrence 5) and 1 more of it
         "flow steady" (occurrence 5) and 1 more of it
         "valve closed" (occurrence 5) and 1 more of it
         "heater on" (occurrence 6)
    """
}

test "lines that change places in a loop are out of order" {
  var run = cycles(14)
  for at in [4, 8, 12] { run.swap(at, at + 1) }
  expect written_for_loop(run) == """
    Earliest departures
      1. OUT OF ORDER at line 5. Ahead of "valve opened" (occurrence 2), every reference has:
           "heater on" (occurrence 2), which only came at line 6
               3 | flow steady
               4 | valve closed
             > 5 | valve opened
               6 | heater on

      Not reached (nothing on this stream shows that the run went past these)
         "flow steady" (occurrence 4) and 2 more of it
         "valve closed" (occurrence 4) and 2 more of it
         "heater on" (occurrence 5) and 1 more of it
         "valve opened" (occurrence 5) and 1 more of it
    """
}

test "after a slip, lines and totals are the run's own, and occurrences are the references'" {
  references = ["a|b|c|a|b|c|a|w|b|c|end", "a|b|c|a|b|c|a|w|w|b|c|end|end"]
  sheet = written(references, "b|c|a|b|c|w|a|b|c|end")
  expect sheet.contains("\"a\" (occurrence 1), which appears 2 times, against 3 in every reference")
  expect sheet.contains("\"a\" (occurrence 3), which only came at line 7")

  repeated = written(references, "a|a|b|c|a|b|c|w|a|b|c|end")
  expect repeated.contains("\"a\" (occurrence 3), which only came at line 9")
  expect written(references, "a|a|b|c|a|b|c|end")
    .contains("\"a\" (occurrence 3), which appears 3 times, against 3 in every reference")
}

test "any one slip in a loop is the only departure, wherever the run ends after the next cycle" {
  // Each letter is a line, and w is a warning that only one reference has.
  cycle = each("abc", "abcd", "wabcwd", "abac")
  whole = cycle.repeat(5).chars.map(letter => "{letter}")
  references = [whole.join("|"), whole.filter(line => line != "w").join("|")]
  outputs = references.map(output => output[..])
  for at in 0..4 * cycle.size {
    if whole[at] == "w" { continue }
    occurrence = whole[..=at].count(line => line == whole[at])
    for end in (at / cycle.size + 2) * cycle.size..=whole.size {
      repeated = written(outputs, (whole[..=at] + whole[at..end]).join("|"), is_full: true)
      expect repeated.starts_with("Earliest departures\n  1. EXTRA at line {at + 2}. ")
      expect repeated.contains("every reference has \"{whole[at]}\" {occurrence} time")
      expect repeated.contains("this run has it {occurrence + 1} times.")

      dropped = written(outputs, (whole[..at] + whole[at + 1..end]).join("|"), is_full: true)
      next = if whole[at + 1] == "w" { at + 1 } else { at }
      expect dropped.starts_with("Earliest departures\n  1. SKIPPED before line {next + 1}. ")
      expect dropped.contains("\"{whole[at]}\" (occurrence {occurrence}), which appears")
      expect dropped.count("which") == 1

      clean = written(outputs, whole[..end].join("|"), is_full: true)
      for sheet in [repeated, dropped] {
        expect not sheet.contains("\n  2. ")
        expect not sheet.contains("Weaker")
        expect not_reached(sheet) == not_reached(clean)
      }
    }
  }
}

test "one slip in a loop whose length varies is the only departure, however long the run's is" {
  cycle = each("abc", "abcd")
  logs = [4, 3, 6].map(count => "S{cycle.repeat(count)}Z".chars.map(letter => "{letter}"))
  references = logs.map(log => log.join("|"))
  outputs = references.map(output => output[..])
  whole = each(logs)

  // No line always comes after the shortest reference's last.
  for at in 1..3 * cycle.size {
    occurrence = (at - 1) / cycle.size + 1
    for end in (occurrence + 1) * cycle.size + 1..=whole.size {
      repeated = written(outputs, (whole[..=at] + whole[at..end]).join("|"), is_full: true)
      expect repeated.starts_with("Earliest departures\n  1. EXTRA at line {at + 2}. ")
      expect repeated.contains("every reference has \"{whole[at]}\" {occurrence} time")

      dropped = written(outputs, (whole[..at] + whole[at + 1..end]).join("|"), is_full: true)
      expect dropped.starts_with("Earliest departures\n  1. SKIPPED before line {at + 1}. ")
      expect dropped.contains("\"{whole[at]}\" (occurrence {occurrence}), which appears")

      clean = written(outputs, whole[..end].join("|"), is_full: true)
      for sheet in [repeated, dropped] {
        expect not sheet.contains("\n  2. ") and not sheet.contains("Weaker")
        expect not_reached(sheet) == not_reached(clean)
      }
    }
  }
}

fn steps(numbers: Str) -> Text {
  numbers.words().map(number => "step {number} done").join("|")
}

test "a skipped step is named, though a reference repeated another" {
  whole = steps("1 2 3 4 5 6")
  expect written([whole, whole, steps("1 2 2 3 4 5 6")], steps("1 2 4 5")) == """
    Earliest departures
      1. SKIPPED before line 3. Ahead of "step 4 done", every reference has:
           "step 3 done"
               1 | step 1 done
               2 | step 2 done
             > 3 | step 4 done
               4 | step 5 done

      Not reached (nothing on this stream shows that the run went past these)
         "step 6 done"
    """
}

test "a skipped step is named, though its message has the run's own name" {
  references =
    ["otter", "lynx", "vole"].map(name => steps("1 2 3 4 5").replace("done", "on {name}"))
  run = steps("1 2 4").replace("done", "on heron")
  expect written(references.map(output => output[..]), run) == """
    Earliest departures
      1. SKIPPED before line 3. Ahead of "step 4 on #", every reference has:
           "step 3 on #"
               1 | step 1 on heron
               2 | step 2 on heron
             > 3 | step 4 on heron

      Not reached (nothing on this stream shows that the run went past these)
         "step 5 on #"
    """
}

test "a reading that fills its column is the same message" {
  references = ["on|temp: 98.2 C|go|off", "on|temp: 99.1 C|go|off"]
  expect written(references, "on|temp:100.4 C|go") == """
    No departures from the references

      Not reached (nothing on this stream shows that the run went past these)
         "off"
    """
  expect written(references, "on").contains("\"temp: # C\"")
}

test "a run isn't accused for its date, or for how a reading is written" {
  (usual, own) = each(
    ("Thu 2027-01-07 20:32:11 UTC", "Fri 2027-01-08 08:00:00 UTC"),
    ("Sunday, January 31, 2027", "Monday, February 1, 2027"),
    ("8:00AM", "8:00PM"),
    ("rates (0.5,0.3)", "rates (0.5,-0.3)"),
    ("took 1.2ms", "took 998µs"),
  )

  expect written(["{usual} on|{usual} off"], "{own} on").starts_with("No departures")
}

test "a reading whose few values come in different orders isn't a step" {
  polls = ["3 4 5 3", "4 3 5 5", "3 5 4 4", "5 5 3"].map(
    times => times.words().map(time => "poll took {time} ms").join("|")
  )
  references = polls[..3].map(output => "{output}|power off")
  expect written(references.map(output => output[..]), polls[3]) == """
    No departures from the references

      Not reached (nothing on this stream shows that the run went past these)
         "poll took # ms" (occurrence 4)
         "power off"
    """
}

const numberings: List<Text> = [
  "1 2 3 4 5",
  "30 10 20 9 0",
  "4.1 4.10 4.01 4.1.0 41",
  "1 1.0 2.1.3 10.0.0.1 20270107.123456789012345678901",
]

type Step = u8 where it < 5
type Retries = List<Step> where it.size <= 4

// Returns a step's lines, which have a reading. It has another each time that it was retried.
fn step_lines(numbers: [Str], at: Size, retries: Retries, reading: Int) -> List<Text> {
  List.filled(retries.count(step => step == at) + 1, "step {numbers[at]} took {reading + at} ms")
}

test "any skipped step is named, whichever steps were retried" (one: Retries, two: Retries) {
  for numbering in numberings {
    numbers = numbering.words().list()
    first = List.filled_by(5, at => step_lines(numbers, at, one, 100).join("|")).join("|")
    second = List.filled_by(5, at => step_lines(numbers, at, two, 200).join("|")).join("|")
    run = List.filled_by(5, at => step_lines(numbers, at, one, 300))
    var references: List<Text> = [first, second]
    if one.size == two.size and one.sorted() != two.sorted() {
      // With as many retries at different steps, it takes a third reference to keep the numbers.
      expect not_reached(written([first, second], "")).contains("\"step # took # ms\"")
      references.push(List.filled_by(5, at => step_lines(numbers, at, [], 400)[0]).join("|"))
    }

    for skipped in 0..4 {
      for end in skipped + 2..=5 {
        lines = (run[..skipped] + run[skipped + 1..end]).flat_map(step => step)
        sheet = written(references.map(output => output[..]), lines.join("|"))
        line = run[..skipped].sum(step => step.size) + 1
        expect sheet.starts_with("Earliest departures\n  1. SKIPPED before line {line}. ")
        expect sheet.contains("has:\n       \"step {numbers[skipped]} took # ms\"")
        expect not sheet.contains("\n  2. ") and not sheet.contains("Weaker")
        for at, number in numbers {
          expect not_reached(sheet).contains("\"step {number} took") == (at >= end)
        }
      }
    }
  }
}

test "a skipped step is named if its number has dots" {
  whole = steps("4.1 4.2 4.9 4.10 5.1")
  expect written([whole, whole, whole], steps("4.1 4.2 4.10")) == """
    Earliest departures
      1. SKIPPED before line 3. Ahead of "step 4.10 done", every reference has:
           "step 4.9 done"
               1 | step 4.1 done
               2 | step 4.2 done
             > 3 | step 4.10 done

      Not reached (nothing on this stream shows that the run went past these)
         "step 5.1 done"
    """
}

test "steps at several levels are told from the readings beside them" {
  outputs = [
    "2.1.1=28.17 2.1.2=28.10 2.2=28.13 3=28.16",
    "2.1.1=28.24 2.1.2=28.27 2.2=28.20 2.2=28.23 3=28.26",
    "2.1.1=28.31 3=28.34",
  ].map(text => text.words().map(pair => "step {pair.replace("=", " done, bus at ")} V").join("|"))
  expect written([outputs[0], outputs[1]], outputs[2]) == """
    Earliest departures
      1. SKIPPED before line 2. Ahead of "step 3 done, bus at # V", every reference has:
           "step 2.1.2 done, bus at # V"
           "step 2.2 done, bus at # V" (occurrence 1), which appears 0 times, against 1 to 2 in every reference (1 skipped)
               1 | step 2.1.1 done, bus at 28.31 V
             > 2 | step 3 done, bus at 28.34 V
    """
}

// Each word is a line, and has the numbers that fill the form's two #s, as in "0,1".
fn filled(form: Str, pairs: Str) -> Text {
  parts = form.split('#').list()
  pairs.words().map(pair => "{parts[0]}{pair.replace(",", parts[1])}{parts[2]}").join("|")
}

fn timed_steps(pairs: Str) -> Text { filled("T+# min: step # done", pairs) }

fn written_for_timed_steps(run: Str, has_retry: Bool) -> Text {
  first = timed_steps("0,1 0,2 1,3 1,4 2,5 2,6")
  second = timed_steps("0,1 0,2 {if has_retry { "1,2" } else { "" }} 1,3 2,4 2,5 2,6")
  third = timed_steps("0,1 0,2 1,3 1,4 1,5 2,6")
  written([first, second, third], timed_steps(run))
}

test "a step that ran in another minute isn't accused" {
  expect written_for_timed_steps("0,1 1,2 1,3 1,4", has_retry: each(false, true)) == """
    No departures from the references

      Not reached (nothing on this stream shows that the run went past these)
         "T+# min: step 5 done"
         "T+# min: step 6 done"
    """
}

test "a skipped step is named beside an elapsed clock" {
  expect written_for_timed_steps("0,1 0,2 1,3 2,5", has_retry: false) == """
    Earliest departures
      1. SKIPPED before line 4. Ahead of "T+# min: step 5 done", every reference has:
           "T+# min: step 4 done"
               2 | T+0 min: step 2 done
               3 | T+1 min: step 3 done
             > 4 | T+2 min: step 5 done

      Not reached (nothing on this stream shows that the run went past these)
         "T+# min: step 6 done"
    """
}

test "a skipped step is named beside an elapsed clock, though a reference retried another" {
  expect written_for_timed_steps("0,1 1,2 1,3 2,5", has_retry: true) == """
    Earliest departures
      1. SKIPPED before line 4. Ahead of "T+# min: step 5 done", every reference has:
           "T+# min: step 4 done"
               2 | T+1 min: step 2 done
               3 | T+1 min: step 3 done
             > 4 | T+2 min: step 5 done

      Not reached (nothing on this stream shows that the run went past these)
         "T+# min: step 6 done"
    """
}

const timed_cycle: List<Text> = ["heater on", "valve opened", "valve closed"]

// Each word is the hour of one cycle.
fn timed_cycles(hours: Str) -> List<Text> {
  hours.words().list().flat_map(hour => timed_cycle.map(message => "[{hour} h] {message}"))
}

fn written_for_timed_loop(run: [Text]) -> Text {
  references =
    ["0 0 1 1 2 2", "0 1 1 1 2 2", "0 0 0 1 1 2"].map(hours => timed_cycles(hours).join("|"))
  written(references.map(output => output[..]), run.join("|"))
}

test "a line that's dropped from a loop is skipped, though the hours turn in different cycles" {
  var run = timed_cycles("0 0 1 1 2")
  _ = run.remove(3)
  expect written_for_timed_loop(run[..13]) == """
    Earliest departures
      1. SKIPPED before line 4. Ahead of "[# h] valve opened" (occurrence 2), every reference has:
           "[# h] heater on" (occurrence 2), which appears 4 times, against 6 in every reference (1 skipped)
               2 | [0 h] valve opened
               3 | [0 h] valve closed
             > 4 | [0 h] valve opened
               5 | [0 h] valve closed

      Not reached (nothing on this stream shows that the run went past these)
         "[# h] valve closed" (occurrence 5) and 1 more of it
         "[# h] heater on" (occurrence 6)
         "[# h] valve opened" (occurrence 6)
    """
}

test "a line that's repeated in a loop is extra, though the hours turn in different cycles" {
  var run = timed_cycles("0 0 1 1 2")
  run.insert(3, "[0 h] heater on")
  expect written_for_timed_loop(run[..15]) == """
    Earliest departures
      1. EXTRA at line 5. Ahead of "[# h] valve opened" (occurrence 2), every reference has "[# h] heater on" 2 times, and this run has it 3 times.
               3 | [0 h] valve closed
               4 | [0 h] heater on
             > 5 | [0 h] heater on
               6 | [0 h] valve opened

      Not reached (nothing on this stream shows that the run went past these)
         "[# h] valve closed" (occurrence 5) and 1 more of it
         "[# h] heater on" (occurrence 6)
         "[# h] valve opened" (occurrence 6)
    """
}

test "a step isn't accused for having another step's usual reading" {
  form = "step # done, bus at # V"
  whole = filled(form, "1,28 2,27 3,26 4,28 5,27")
  expect written([whole, whole, whole], filled(form, "1,28 2,28 3,26 4,28")) == """
    No departures from the references

      Not reached (nothing on this stream shows that the run went past these)
         "step 5 done, bus at # V"
    """
}

test "a skipped step is named with its phase, though a reference retried another" {
  form = "phase # step # done"
  whole = filled(form, "1,1 1,2 2,1 2,2 2,3 3,1")
  retried = filled(form, "1,1 1,2 1,2 2,1 2,2 2,3 3,1")
  expect written([whole, retried, whole], filled(form, "1,1 1,2 2,1 2,3")) == """
    Earliest departures
      1. SKIPPED before line 4. Ahead of "phase 2 step 3 done", every reference has:
           "phase 2 step 2 done"
               2 | phase 1 step 2 done
               3 | phase 2 step 1 done
             > 4 | phase 2 step 3 done

      Not reached (nothing on this stream shows that the run went past these)
         "phase 3 step 1 done"
    """
}

// Returns the time at each of `size` moments, on a clock that shows each value up to `last`.
fn draw_clock(edit rng: random.Rng, size: Size, last: Size) -> List<Int> {
  List.filled_by(size, at => if at <= last { at } else { rng.below(last + 1) }).sorted()
}

// The clock's moments are spread evenly over the lines.
fn stamped(form: Str, lines: [Text], clock: [Int]) -> Text {
  List
    .filled_by(lines.size, at => {
      form.replace("TIME", "{clock[at * clock.size / lines.size]}").replace("LINE", lines[at])
    })
    .join("|")
}

// A full sheet, without the lines that it quotes.
fn verdict(references: [Text], run: Str) -> Text {
  sheet = written(references.map(output => output[..]), run, is_full: true)
  sheet.lines().filter(line => not line.contains(" | ")).join("\n")
}

// `whole` has six steps or cycles. Two references print it, and their clocks don't turn at just the
// same ones. The runs end at each line, and have a drawn line dropped, kept or repeated.
fn expect_clock_changes_nothing(seed: u32, whole: [Text], third: [Text]) {
  var rng = random.new(seed)
  form = ["T+TIME min: LINE", "[0.TIME h] LINE", "LINE after TIME h"][rng.below(3)]
  last = 2 + rng.below(3)
  one = draw_clock(edit rng, 6, last)
  var two = one
  while two == one { two = draw_clock(edit rng, 6, last) }
  three = draw_clock(edit rng, third.size, last)
  timed = [stamped(form, whole, one), stamped(form, whole, two), stamped(form, third, three)]
  stopped = [whole, whole, third].map(lines => stamped(form, lines, [0]))
  first = rng.below(3)

  for end in 1..=whole.size {
    at = rng.below(end)
    for copies in 0..=2 {
      run = whole[..at] + List.filled(copies, whole[at]) + whole[at + 1..end]
      clock = draw_clock(edit rng, run.size, rng.below(last + 2))
      expect verdict(timed[first..] + timed[..first], stamped(form, run, clock))
        == verdict(stopped[first..] + stopped[..first], stamped(form, run, [0]))
    }
  }
}

test "steps get the same verdict with any clock as with a stopped one" (
  seed: u32,
  retries: Retries,
) {
  whole = List.filled_by(6, at => "step {at} done")
  retried = (whole + retries.map(step => whole[step])).sorted()
  expect_clock_changes_nothing(seed, whole, retried)
}

test "a loop gets the same verdict with any clock as with a stopped one" (seed: u32) {
  expect_clock_changes_nothing(seed, cycles(), cycles())
}

type Digit = u8 where it < 3
type Pairs = List<(Digit, Digit)> where it.size <= 8

fn pair_lines(pairs: [(Digit, Digit)]) -> Text {
  pairs.map(((a, b)) => "unit {a} at {b}").join("|")
}

test "a message that every reference has is never unexpected, whatever its numbers" (
  usual: Pairs,
  run: Pairs,
) {
  whole = pair_lines(usual + [(0, 0), (1, 1), (2, 2)])
  for other in [whole, "{whole}|unit 2 at 2"] {
    expect not written([whole, other], pair_lines(run), is_full: true).contains("UNEXPECTED")
  }
}

test "a sheet with only weaker signs doesn't say that there are no departures" {
  expect written(["a|w", "a|w|w"], "a|w|w|w").starts_with("No strong departures\n\n  Weaker signs")
}

test "a short sheet quotes the start of a long block of unexpected lines" {
  sheet = written(["a"], "a|p|q|r|s|t|u|v|w")
  expect sheet.ends_with("> 7 | u\n               ... and 2 more")
}

// Each of these lines comes once at most, so a sheet can be checked by their places alone.
fn drawn_lines(edit rng: random.Rng) -> List<Text> {
  var lines = "ghijklmnopqrstuvwxyz".chars.map(letter => "{letter}")
  for _ in 0..rng.below(3) {
    from = rng.below(lines.size + 1)
    block = lines.split_off(from)
    size = rng.below(min(block.size, 9) + 1)
    at = rng.below(lines.size + 1)
    moved = if rng.below(2) == 0 { block[..size] } else { [] }
    lines = lines[..at] + moved + lines[at..] + block[size..]
  }

  lines
}

fn is_before(lines: [Text], earlier: Str, later: Str) -> Bool {
  lines.find(earlier) is some(at) and lines[at + 1..].has(later)
}

// Returns the messages that a full sheet lists under headings with these words.
fn listed_under(sheet: Str, words: Str) -> List<(Text, Text)> {
  var listed = List<(Text, Text)>(), heading = ""
  for line in sheet.lines() {
    if not line.trim().starts_with("\"") {
      heading = line
    } else if heading.contains(words) {
      listed.push((quoted_in(line), quoted_in(heading)))
    }
  }

  listed
}

fn quoted_in(line: Str) -> Text { line.split('"').get(1) else "" }

test "what a full sheet says is true of the logs, and it leaves nothing out" (seed: u32) {
  var rng = random.new(seed)
  logs = List.filled_by(1 + rng.below(4), _ => drawn_lines(edit rng))
  var run = drawn_lines(edit rng)
  run.truncate(1 + rng.below(30))
  for novel in ["A", "B", "C"][..rng.below(4)] { run.insert(rng.below(run.size + 1), novel) }
  outputs = logs.map(log => log.join("|"))
  sheet = written(outputs.map(output => output[..]), run.join("|"), is_full: true)

  // Each listed message comes with the one that its heading says it's ahead of.
  (skipped, late) = (listed_under(sheet, "SKIPPED"), listed_under(sheet, "OUT OF ORDER"))
  for (message, by) in skipped + late {
    expect logs.all(log => is_before(log, message, by))
    expect run.has(by) and not is_before(run, message, by)
  }

  for message in logs[0] {
    is_usual = logs.all(log => log.has(message))
    ahead = run[..(run.find(message) else run.size)]
    is_overtaken = ahead.any(by => logs.all(log => is_before(log, message, by)))
    expect skipped.count(item => item.0 == message) == Int(is_overtaken and not run.has(message))
    expect late.count(item => item.0 == message) == Int(is_overtaken and run.has(message))
    expect not_reached(sheet).count("\"{message}\"")
      == Int(is_usual and not is_overtaken and not run.has(message))
  }

  var marked = List<Text>(), is_unexpected = false
  for line in sheet.lines() {
    (number, text) = line.cut_text(" | ")
    if text is none and not line.ends_with(" |") { is_unexpected = line.contains("UNEXPECTED") }
    if is_unexpected and number.contains(">") and text is some(message) { marked.push(message) }
  }

  expect marked == run.filter(message => not logs.any(log => log.has(message)))
  expect sheet.contains("No departures") == (marked.size + skipped.size + late.size == 0)
}
