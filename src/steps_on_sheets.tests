// What a sheet says of numbered steps, and of the readings and elapsed clocks beside them.
import random
import ./findings { cycles, not_reached, written }

fn steps(numbers: Str) -> Text {
  numbers.words().map(number => "step {number} done").join("|")
}

test "a skipped step is named, though a reference repeated another" {
  whole = steps("1 2 3 4 5 6")
  expect written([whole, whole, steps("1 2 2 3 4 5 6")], steps("1 2 4 5")) == """
    Earliest departures
      1. SKIPPED before line 3. Ahead of "step 4 done", every reference has:
           "step 3 done"
               1 | step 1 done
               2 | step 2 done
             > 3 | step 4 done
               4 | step 5 done

      Not reached (nothing on this stream shows that the run went past these)
         "step 6 done"
    """
}

test "a skipped step is named, though its message has the run's own name" {
  references =
    ["otter", "lynx", "vole"].map(name => steps("1 2 3 4 5").replace("done", "on {name}"))
  run = steps("1 2 4").replace("done", "on heron")
  expect written(references.map(output => output[..]), run) == """
    Earliest departures
      1. SKIPPED before line 3. Ahead of "step 4 on #", every reference has:
           "step 3 on #"
               1 | step 1 on heron
               2 | step 2 on heron
             > 3 | step 4 on heron

      Not reached (nothing on this stream shows that the run went past these)
         "step 5 on #"
    """
}

test "a reading whose few values come in different orders isn't a step" {
  polls = ["3 4 5 3", "4 3 5 5", "3 5 4 4", "5 5 3"].map(
    times => times.words().map(time => "poll took {time} ms").join("|")
  )
  references = polls[..3].map(output => "{output}|power off")
  expect written(references.map(output => output[..]), polls[3]) == """
    No departures from the references

      Not reached (nothing on this stream shows that the run went past these)
         "poll took # ms" (occurrence 4)
         "power off"
    """
}

const numberings: List<Text> = [
  "1 2 3 4 5",
  "30 10 20 9 0",
  "4.1 4.10 4.01 4.1.0 41",
  "1 1.0 2.1.3 10.0.0.1 20270107.123456789012345678901",
]

type Step = u8 where it < 5
type Retries = List<Step> where it.size <= 4

// Returns a step's lines, which have a reading. It has another each time that it was retried.
fn step_lines(numbers: [Str], at: Size, retries: Retries, reading: Int) -> List<Text> {
  List.filled(retries.count(step => step == at) + 1, "step {numbers[at]} took {reading + at} ms")
}

test "any skipped step is named, whichever steps were retried" (one: Retries, two: Retries) {
  for numbering in numberings {
    numbers = numbering.words().list()
    first = List.filled_by(5, at => step_lines(numbers, at, one, 100).join("|")).join("|")
    second = List.filled_by(5, at => step_lines(numbers, at, two, 200).join("|")).join("|")
    run = List.filled_by(5, at => step_lines(numbers, at, one, 300))
    var references: List<Text> = [first, second]
    if one.size == two.size and one.sorted() != two.sorted() {
      // With as many retries at different steps, it takes a third reference to keep the numbers.
      expect not_reached(written([first, second], "")).contains("\"step # took # ms\"")
      references.push(List.filled_by(5, at => step_lines(numbers, at, [], 400)[0]).join("|"))
    }

    for skipped in 0..4 {
      for end in skipped + 2..=5 {
        lines = (run[..skipped] + run[skipped + 1..end]).flat_map(step => step)
        sheet = written(references.map(output => output[..]), lines.join("|"))
        line = run[..skipped].sum(step => step.size) + 1
        expect sheet.starts_with("Earliest departures\n  1. SKIPPED before line {line}. ")
        expect sheet.contains("has:\n       \"step {numbers[skipped]} took # ms\"")
        expect not sheet.contains("\n  2. ") and not sheet.contains("Weaker")
        for at, number in numbers {
          expect not_reached(sheet).contains("\"step {number} took") == (at >= end)
        }
      }
    }
  }
}

test "a skipped step is named if its number has dots" {
  whole = steps("4.1 4.2 4.9 4.10 5.1")
  expect written([whole, whole, whole], steps("4.1 4.2 4.10")) == """
    Earliest departures
      1. SKIPPED before line 3. Ahead of "step 4.10 done", every reference has:
           "step 4.9 done"
               1 | step 4.1 done
               2 | step 4.2 done
             > 3 | step 4.10 done

      Not reached (nothing on this stream shows that the run went past these)
         "step 5.1 done"
    """
}

test "steps at several levels are told from the readings beside them" {
  outputs = [
    "2.1.1=28.17 2.1.2=28.10 2.2=28.13 3=28.16",
    "2.1.1=28.24 2.1.2=28.27 2.2=28.20 2.2=28.23 3=28.26",
    "2.1.1=28.31 3=28.34",
  ].map(text => text.words().map(pair => "step {pair.replace("=", " done, bus at ")} V").join("|"))
  expect written([outputs[0], outputs[1]], outputs[2]) == """
    Earliest departures
      1. SKIPPED before line 2. Ahead of "step 3 done, bus at # V", every reference has:
           "step 2.1.2 done, bus at # V"
           "step 2.2 done, bus at # V" (occurrence 1), which appears 0 times, against 1 to 2 in every reference (1 skipped)
               1 | step 2.1.1 done, bus at 28.31 V
             > 2 | step 3 done, bus at 28.34 V
    """
}

// Each word is a line, and has the numbers that fill the form's two #s, as in "0,1".
fn filled(form: Str, pairs: Str) -> Text {
  parts = form.split('#').list()
  pairs.words().map(pair => "{parts[0]}{pair.replace(",", parts[1])}{parts[2]}").join("|")
}

fn timed_steps(pairs: Str) -> Text { filled("T+# min: step # done", pairs) }

fn written_for_timed_steps(run: Str, has_retry: Bool) -> Text {
  first = timed_steps("0,1 0,2 1,3 1,4 2,5 2,6")
  second = timed_steps("0,1 0,2 {if has_retry { "1,2" } else { "" }} 1,3 2,4 2,5 2,6")
  third = timed_steps("0,1 0,2 1,3 1,4 1,5 2,6")
  written([first, second, third], timed_steps(run))
}

test "a step that ran in another minute isn't accused" {
  expect written_for_timed_steps("0,1 1,2 1,3 1,4", has_retry: each(false, true)) == """
    No departures from the references

      Not reached (nothing on this stream shows that the run went past these)
         "T+# min: step 5 done"
         "T+# min: step 6 done"
    """
}

test "a skipped step is named beside an elapsed clock" {
  expect written_for_timed_steps("0,1 0,2 1,3 2,5", has_retry: false) == """
    Earliest departures
      1. SKIPPED before line 4. Ahead of "T+# min: step 5 done", every reference has:
           "T+# min: step 4 done"
               2 | T+0 min: step 2 done
               3 | T+1 min: step 3 done
             > 4 | T+2 min: step 5 done

      Not reached (nothing on this stream shows that the run went past these)
         "T+# min: step 6 done"
    """
}

test "a skipped step is named beside an elapsed clock, though a reference retried another" {
  expect written_for_timed_steps("0,1 1,2 1,3 2,5", has_retry: true) == """
    Earliest departures
      1. SKIPPED before line 4. Ahead of "T+# min: step 5 done", every reference has:
           "T+# min: step 4 done"
               2 | T+1 min: step 2 done
               3 | T+1 min: step 3 done
             > 4 | T+2 min: step 5 done

      Not reached (nothing on this stream shows that the run went past these)
         "T+# min: step 6 done"
    """
}

const timed_cycle: List<Text> = ["heater on", "valve opened", "valve closed"]

// Each word is the hour of one cycle.
fn timed_cycles(hours: Str) -> List<Text> {
  hours.words().list().flat_map(hour => timed_cycle.map(message => "[{hour} h] {message}"))
}

fn written_for_timed_loop(run: [Text]) -> Text {
  references =
    ["0 0 1 1 2 2", "0 1 1 1 2 2", "0 0 0 1 1 2"].map(hours => timed_cycles(hours).join("|"))
  written(references.map(output => output[..]), run.join("|"))
}

test "a line that's dropped from a loop is skipped, though the hours turn in different cycles" {
  var run = timed_cycles("0 0 1 1 2")
  _ = run.remove(3)
  expect written_for_timed_loop(run[..13]) == """
    Earliest departures
      1. SKIPPED before line 4. Ahead of "[# h] valve opened" (occurrence 2), every reference has:
           "[# h] heater on" (occurrence 2), which appears 4 times, against 6 in every reference (1 skipped)
               2 | [0 h] valve opened
               3 | [0 h] valve closed
             > 4 | [0 h] valve opened
               5 | [0 h] valve closed

      Not reached (nothing on this stream shows that the run went past these)
         "[# h] valve closed" (occurrence 5) and 1 more of it
         "[# h] heater on" (occurrence 6)
         "[# h] valve opened" (occurrence 6)
    """
}

test "a line that's repeated in a loop is extra, though the hours turn in different cycles" {
  var run = timed_cycles("0 0 1 1 2")
  run.insert(3, "[0 h] heater on")
  expect written_for_timed_loop(run[..15]) == """
    Earliest departures
      1. EXTRA at line 5. Ahead of "[# h] valve opened" (occurrence 2), every reference has "[# h] heater on" 2 times, and this run has it 3 times.
               3 | [0 h] valve closed
               4 | [0 h] heater on
             > 5 | [0 h] heater on
               6 | [0 h] valve opened

      Not reached (nothing on this stream shows that the run went past these)
         "[# h] valve closed" (occurrence 5) and 1 more of it
         "[# h] heater on" (occurrence 6)
         "[# h] valve opened" (occurrence 6)
    """
}

test "a step isn't accused for having another step's usual reading" {
  form = "step # done, bus at # V"
  whole = filled(form, "1,28 2,27 3,26 4,28 5,27")
  expect written([whole, whole, whole], filled(form, "1,28 2,28 3,26 4,28")) == """
    No departures from the references

      Not reached (nothing on this stream shows that the run went past these)
         "step 5 done, bus at # V"
    """
}

test "a skipped step is named with its phase, though a reference retried another" {
  form = "phase # step # done"
  whole = filled(form, "1,1 1,2 2,1 2,2 2,3 3,1")
  retried = filled(form, "1,1 1,2 1,2 2,1 2,2 2,3 3,1")
  expect written([whole, retried, whole], filled(form, "1,1 1,2 2,1 2,3")) == """
    Earliest departures
      1. SKIPPED before line 4. Ahead of "phase 2 step 3 done", every reference has:
           "phase 2 step 2 done"
               2 | phase 1 step 2 done
               3 | phase 2 step 1 done
             > 4 | phase 2 step 3 done

      Not reached (nothing on this stream shows that the run went past these)
         "phase 3 step 1 done"
    """
}

// Returns the time at each of `size` moments, on a clock that shows each value up to `last`.
fn draw_clock(edit rng: random.Rng, size: Size, last: Size) -> List<Int> {
  List.filled_by(size, at => if at <= last { at } else { rng.below(last + 1) }).sorted()
}

// The clock's moments are spread evenly over the lines.
fn stamped(form: Str, lines: [Text], clock: [Int]) -> Text {
  List
    .filled_by(lines.size, at => {
      form.replace("TIME", "{clock[at * clock.size / lines.size]}").replace("LINE", lines[at])
    })
    .join("|")
}

// A full sheet, without the lines that it quotes.
fn verdict(references: [Text], run: Str) -> Text {
  sheet = written(references.map(output => output[..]), run, is_full: true)
  sheet.lines().filter(line => not line.contains(" | ")).join("\n")
}

// `whole` has six steps or cycles. Two references print it, and their clocks don't turn at just the
// same ones. The runs end at each line, and have a drawn line dropped, kept or repeated.
fn expect_clock_changes_nothing(seed: u32, whole: [Text], third: [Text]) {
  var rng = random.new(seed)
  form = ["T+TIME min: LINE", "[0.TIME h] LINE", "LINE after TIME h"][rng.below(3)]
  last = 2 + rng.below(3)
  one = draw_clock(edit rng, 6, last)
  var two = one
  while two == one { two = draw_clock(edit rng, 6, last) }
  three = draw_clock(edit rng, third.size, last)
  timed = [stamped(form, whole, one), stamped(form, whole, two), stamped(form, third, three)]
  stopped = [whole, whole, third].map(lines => stamped(form, lines, [0]))
  first = rng.below(3)

  for end in 1..=whole.size {
    at = rng.below(end)
    for copies in 0..=2 {
      run = whole[..at] + List.filled(copies, whole[at]) + whole[at + 1..end]
      clock = draw_clock(edit rng, run.size, rng.below(last + 2))
      expect verdict(timed[first..] + timed[..first], stamped(form, run, clock))
        == verdict(stopped[first..] + stopped[..first], stamped(form, run, [0]))
    }
  }
}

test "steps get the same verdict with any clock as with a stopped one" (
  seed: u32,
  retries: Retries,
) {
  whole = List.filled_by(6, at => "step {at} done")
  retried = (whole + retries.map(step => whole[step])).sorted()
  expect_clock_changes_nothing(seed, whole, retried)
}

test "a loop gets the same verdict with any clock as with a stopped one" (seed: u32) {
  expect_clock_changes_nothing(seed, cycles(), cycles())
}

type Digit = u8 where it < 3
type Pairs = List<(Digit, Digit)> where it.size <= 8

fn pair_lines(pairs: [(Digit, Digit)]) -> Text {
  pairs.map(((a, b)) => "unit {a} at {b}").join("|")
}

test "a message that every reference has is never unexpected, whatever its numbers" (
  usual: Pairs,
  run: Pairs,
) {
  whole = pair_lines(usual + [(0, 0), (1, 1), (2, 2)])
  for other in [whole, "{whole}|unit 2 at 2"] {
    expect not written([whole, other], pair_lines(run), is_full: true).contains("UNEXPECTED")
  }
}
