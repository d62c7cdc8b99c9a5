import random
import ./letters { learn, trace_of }

fn compare_words(words: [Str], run: Str) -> Comparison { compare(learn(words), trace_of(run)) }

fn name(event: Event) -> Text { "{Char(u8(event.pattern))}{event.index + 1}" }

// Lines count from 0, and a weak finding ends in a question mark.
fn summary(words: [Str], run: Str) -> Text {
  comparison = compare_words(words, run)
  findings = comparison.findings.map(finding => {
    what = match finding.departure {
      :skipped(skip) => "skipped {name(skip.noticed.event)} x{skip.missing.count}"
      :reordered(late) => "{name(late.event)} after {name(late.by.event)}"
      :unexpected(sighting) => "unexpected {name(sighting.event)}"
      :too_many(sighting) => "too many {name(sighting.event)}"
      :extra(sighting, expected) => "extra {name(sighting.event)} before {name(expected)}"
    }

    "{what} at {finding.departure.line()}{if finding.is_weak { "?" } else { "" }}"
  })

  unreached = comparison.unreached.map(short => "unreached {name(short.first)} x{short.count}")
  (findings + unreached).join(", ")
}

test "a skipped event is listed apart from those that the run never reached" {
  expect summary(["abcde"], "ac") == "skipped b1 x1 at 1, unreached d1 x1, unreached e1 x1"
  expect summary(["ab"], "") == "unreached a1 x1, unreached b1 x1"
  expect summary(["aaabaa"], "ab") == "skipped a2 x2 at 1, unreached a4 x2"
}

test "a message that some reference has is neither unexpected nor missed" {
  expect summary(["awb", "ab"], "awb") == ""
  expect summary(["awb", "ab"], "ab") == ""
  expect summary(["awb", "ab"], "axxb") == "unexpected x1 at 1"
}

test "an event isn't skipped if even one reference printed it later" {
  expect summary(["abc", "abc", "acb"], "ac") == "unreached b1 x1"
}

test "a count just outside a wide range is weak" {
  expect summary(["awwwb", "awwwwb"], "awwwwwb") == "too many w5 at 5?"
  expect summary(["awwwb", "awwwwb"], "awwwwwwb") == "too many w5 at 5"
  expect summary(["awwwb", "awwwwb"], "awwb") == "skipped w3 x1 at 3?"
  expect summary(["awwwb", "awwwwb"], "awb") == "skipped w2 x2 at 2"
  expect summary(["awb", "awwwwb"], "ab") == "skipped w1 x1 at 1"
}

test "a heartbeat that goes on during a hang doesn't make the later steps skipped" {
  expect summary(["ahbhch", "ahbhchh"], "ahhhh") == "unreached b1 x1, unreached c1 x1"
  expect summary(["ahbhch"], "ahhhh") == "too many h4 at 4, unreached b1 x1, unreached c1 x1"
}

test "a warning that may come at any time is a weak witness" {
  expect summary(["abwc", "abcww"], "aw") == "skipped b1 x1 at 1?, unreached c1 x1"
  expect summary(["abwc", "abcww"], "awc") == "skipped b1 x1 at 2"
}

test "an order is cited only if every reference kept it" {
  expect summary(["abc", "abc"], "bac") == "a1 after b1 at 0"
  expect summary(["abc", "abc", "bac"], "bac") == ""
  expect summary(["abc", "bac"], "cab") == "a1 after c1 at 0, b1 after c1 at 0"
}

test "a slip inside a loop is found in its own cycle" {
  cycles = ["abcabcabcabcz"]
  expect summary(cycles, "abcacbabcabcz") == "b2 after c2 at 4"
  expect summary(cycles, "abcacabcabcz") == "skipped b2 x1 at 4"
  expect summary(cycles, "acbabcacabcz") == "b1 after c1 at 1, skipped b3 x1 at 7"
  expect summary(cycles, "abcabbcabcabcz") == "extra b3 before c2 at 5"
}

test "a slip is undone only if that explains every steady line, and its message comes again" {
  cycles = ["abcabcabcz"]
  expect summary(cycles, "cabcabcabcz") == "extra c1 before a1 at 0"
  expect summary(cycles, "abcabcabbcz") == "too many b4 at 8"
  expect summary(cycles, "abcabcacz") == "skipped b3 x1 at 7"
  expect summary(cycles, "aabcabcaabcz").ends_with("too many a4 at 7")
  expect summary(["abcabcabcyz", "abcabcabczy"], "aabcabcabcyz").ends_with("too many a4 at 7")
}

test "a slip that could be either is a skip" {
  expect summary(["abababab"], "abaabab") == "skipped b2 x1 at 3"
}

test "the other departures are judged as if the slip hadn't happened" {
  words = ["abcabcawbcz", "abcabcawwbcz"]
  expect summary(words, "aabcxabcawbcz") == "extra a2 before b1 at 1, unexpected x1 at 4"
  expect summary(words, "aabcabcabcz") == "extra a2 before b1 at 1, skipped w1 x1 at 8"
  expect summary(words, "bcabcwabcz") == "skipped a1 x1 at 0, a3 after w1 at 5"
}

test "a dropped line is neither late nor a witness, since it wasn't printed" {
  expect summary(["awbcabcabc", "awwbcabcabc"], "wbcabcabc") == "skipped a1 x1 at 0"
  expect summary(["wabcabcabc", "wwabcabcabc"], "wbcabcabc") == "skipped a1 x1 at 1"
  expect summary(["wabcabcabc", "wwabcabcabc"], "bcabcabc")
    == "skipped w1 x1 at 0, skipped a1 x1 at 0"
}

test "an order is weak if one of its events drifts among the references" {
  expect summary(["appb", "apppb"], "papb") == "a1 after p1 at 0"
  expect summary(["awbcw", "abwcww"], "wabcw") == "a1 after w1 at 0?"
  expect summary(["awbcw", "abwcww"], "abcww") == "w1 after c1 at 2?"
  expect summary(["awbcw", "abwcww"], "wbacw") == "a1 after b1 at 1"
}

test "a weak skip doesn't hide a strong reordering of the same message" {
  words = ["abcabcabwcz", "abcabcabczww"]
  expect summary(words, "acbacba").starts_with("b1 after c1 at 1, unreached")
  expect summary(words, "acbacbaw").starts_with("skipped b1 x1 at 1?, b1 after c1 at 1, unreached")
}

test "a message that comes once, at any time, is weak evidence of order" {
  words = ["abcxdefgh", "abcdefxgh", "abcdefgxh"]
  expect summary(words, "abxcdefgh") == "c1 after x1 at 2?"
  expect summary(words, "abx").starts_with("skipped c1 x1 at 2?, unreached d1")
  expect summary(words, "abcdefgh") == "skipped x1 x1 at 7"
  expect summary(words, "abxdcefgh") == "c1 after d1 at 3"
}

// The rest is a model, which works on the words alone. Each reference is the same few letters with
// small changes, since unrelated words would have next to nothing in common.
type Letter = u8 where 'a' <= it <= 'e'
type Place = u8 where it < 12
type Change = drop(Place) | add(Place, Letter) | swap(Place) | stop(Place)
type Word = List<Letter> where it.size <= 12
type Changes = List<Change> where it.size <= 3

fn changed(word: Word, changes: Changes) -> Text {
  var letters = word.map(letter => u8(letter))
  for change in changes {
    match change {
      :drop(at) => if at < letters.size { _ = letters.remove(at) }
      :add(at, letter) => letters.insert(min(Int(at), letters.size), letter)
      :swap(at) => if at + 1 < letters.size { letters.swap(at, at + 1) }
      :stop(at) => letters.truncate(at)
    }
  }

  letters.utf8_lossy()
}

fn times(word: Str, pattern: Pattern) -> Int { word.bytes.count(letter => letter == pattern) }

fn event_at(word: Str, at: Size) -> Event {
  Event { pattern: Int(word[at]), index: times(word[..at], Int(word[at])) }
}

fn is_always_before(words: [Str], earlier: Event, later: Event) -> Bool {
  words.all(word => List.filled_by(word.size, at => at).any(at => {
    event_at(word, at) == later and times(word[..at], earlier.pattern) > earlier.index
  }))
}

fn is_overtaken(words: [Str], run: Str, event: Event, by: Sighting) -> Bool {
  is_always_before(words, event, by.event)
    and event_at(run, by.line) == by.event
    and times(run[..by.line], event.pattern) <= event.index
}

fn check_finding(words: [Str], run: Str, departure: Departure) {
  match departure {
    :skipped(skip) => {
      first = skip.missing.first
      expect first.index == times(run, first.pattern)
      expect is_overtaken(words, run, skip.noticed.event, skip.noticed.by)
      last = Event { ..first, index: first.index + skip.missing.count - 1 }
      expect is_overtaken(words, run, last, skip.passed_by)
    }
    :reordered(late) => {
      expect is_overtaken(words, run, late.event, late.by)
      expect times(run, late.event.pattern) > late.event.index
    }
    :unexpected(seen) | :too_many(seen) => {
      expect event_at(run, seen.line) == seen.event
      expect words.all(word => times(word, seen.event.pattern) <= seen.event.index)
      expect (departure is :unexpected(_)) == (seen.event.index == 0)
    }
    :extra(_, _) => panic("only a slip is extra")
  }
}

// Every broken count is reported once, and every broken order between first occurrences.
fn check_letter(words: [Str], run: Str, comparison: Comparison, pattern: Pattern) {
  var missing = 0, surpluses = 0
  var is_behind = comparison.slip is some(Slip { kind: :dropped, expected, .. })
    and expected == Event { pattern, index: 0 }
  for finding in comparison.findings {
    match finding.departure {
      :skipped(skip) => if skip.missing.first.pattern == pattern {
        missing += skip.missing.count
        is_behind = true
      }
      :reordered(late) => if late.event.pattern == pattern { is_behind = true }
      :unexpected(seen) | :too_many(seen) => if seen.event.pattern == pattern { surpluses += 1 }
      :extra(_, _) => {}
    }
  }

  for short in comparison.unreached {
    if short.first.pattern == pattern { missing += short.count }
  }

  counts = words.map(word => times(word, pattern))
  expect missing == max((counts.min() else 0) - times(run, pattern), 0)
  expect surpluses == Int(counts.all(count => count < times(run, pattern)))
  for line in 0..run.size {
    by = Sighting { event: event_at(run, line), line }
    if by.event.index == 0 and is_overtaken(words, run, Event { pattern, index: 0 }, by) {
      expect is_behind
    }
  }
}

fn is_steady(words: [Str], letter: u8) -> Bool {
  words.all(word => word.has(letter) and times(word, letter) == times(words[0], letter))
}

fn steady(words: [Str], word: Str) -> List<u8> {
  word.bytes.filter(letter => is_steady(words, letter))
}

// `run` has the slip at `line`, and `mended` doesn't. A blank stands for the dropped letter in the
// one, or the extra letter in the other, so that their lines agree.
data ModelSlip { line: Size, run: Text, mended: Text }

fn slip_in(words: [Str], run: Str) -> ModelSlip? {
  order = steady(words, words[0])
  if words.any(word => steady(words, word) != order) { return none }

  line = try List
    .filled_by(run.size, at => at)
    .find_where(at => not order.starts_with(steady(words, run[..=at])))
  (before, rest) = (run[..line], run[line..])
  expected = try order.get(steady(words, before).size)
  put_back = "{before}{Char(expected)}{rest}"
  taken_out = "{before} {rest[1..]}"
  if order.starts_with(steady(words, put_back)) and rest.has(expected) {
    ModelSlip { line, run: "{before} {rest}", mended: put_back }
  } else if order.starts_with(steady(words, taken_out)) and rest[1..].has(rest[0]) {
    ModelSlip { line, run, mended: taken_out }
  } else {
    none
  }
}

fn is_entry_for(words: [Str], slip: ModelSlip, departure: Departure) -> Bool {
  ModelSlip { line, run, mended } = slip
  match departure {
    :skipped(Skip { missing, noticed, .. }) => run[line] == ' '
      and missing == Shortfall { first: event_at(mended, line), count: 1 }
      and noticed.event == missing.first
      and is_overtaken(words, run, noticed.event, noticed.by)
      and steady(words, run[..noticed.by.line]) == steady(words, run[..line])
    :extra(seen, next) => mended[line] == ' '
      and seen == Sighting { event: event_at(run, line), line }
      and mended[line..].bytes.find_where(letter => is_steady(words, letter)) is some(gap)
      and next == event_at(mended, line + gap)
    else => false
  }
}

fn check_against_model(words: [Str], run: Str) {
  slip = slip_in(words, run)
  var comparison = compare_words(words, slip?.run else run)
  expect comparison.findings.map(finding => finding.departure.line()).is_sorted()
  expect (comparison.slip is none) == (slip is none)
  if slip is some(known) {
    at = comparison.findings.find_where(finding => is_entry_for(words, known, finding.departure))
    expect not comparison.findings.remove(at else panic("the slip has an entry")).is_weak
  }

  mended = slip?.mended else run
  for finding in comparison.findings { check_finding(words, mended, finding.departure) }
  for letter in "abcde".bytes { check_letter(words, mended, comparison, letter) }
}

test "the findings agree with a model" (word: Word, one: Changes, two: Changes, fault: Changes) {
  texts = [changed(word, []), changed(word, one), changed(word, two)]
  check_against_model(texts.map(text => text[..]), changed(word, fault))
}

test "the findings in a loop agree with the model" (other: Changes, fault: Changes) {
  // The second reference has another e, so that one letter usually isn't steady.
  word: Word = ['a', 'b', 'c', 'a', 'e', 'b', 'c', 'a', 'b', 'c', 'a', 'b']
  texts = [changed(word, []), changed(word, other) + "e"]
  check_against_model(texts.map(text => text[..]), changed(word, fault))
}

test "a reference that's only cut short has no findings" (word: Word, other: Changes, end: Place) {
  (whole, variant) = (changed(word, []), changed(word, other))
  expect compare_words([variant, whole], whole.first_bytes(end)).findings.is_empty()
}

const loop_bodies: List<Text> = ["ab", "abc", "abcd", "abba", "abcacb"]

test "a loop of any length gets the findings of a steady one, within the shortest" (seed: u32) {
  var rng = random.new(seed)
  for cycle in loop_bodies {
    var lengths = [9, 10 + rng.below(3), 9 + rng.below(9)]
    rng.shuffle(edit lengths)
    varying = lengths.map(count => "S{cycle.repeat(count)}Z")

    // Up to three lines are dropped, added or swapped.
    var run = cycle.repeat(1 + rng.below(5)).into_bytes()
    for _ in 0..rng.below(4) {
      at = rng.below(run.size)
      match rng.below(3) {
        0 if run.size > 1 => _ = run.remove(at)
        1 => run.insert(at, cycle[rng.below(cycle.size)])
        else => run.swap(at, rng.below(run.size))
      }
    }

    for end in 0..=run.size {
      word = "S{run[..end].utf8_lossy()}"
      expect summary(varying.map(text => text[..]), word) == summary(["S{cycle.repeat(9)}Z"], word)
    }
  }
}
