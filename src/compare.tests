import random
import ./letters { learn, trace_of }

fn name(event: Event) -> Text { "{Char(u8(event.pattern))}{event.index + 1}" }

// Lines count from 0, and a weak finding ends in a question mark.
fn summary(words: [Str], run: Str) -> Text {
  (usual, printed) = (learn(words), trace_of(run))
  comparison = compare(usual, printed)
  findings = comparison.findings.map(finding => {
    what = match finding.departure {
      :skipped(skip) => "skipped {name(skip.noticed.event)} x{skip.missing.count}"
      :reordered(late) => "{name(late.event)} after {name(late.by.event)}"
      :unexpected(sighting) => "unexpected {name(sighting.event)}"
      :too_many(sighting) => "too many {name(sighting.event)}"
      :extra(sighting, expected) => "extra {name(sighting.event)} before {name(expected)}"
    }

    "{what} at {finding.departure.line()}{if finding.is_weak { "?" } else { "" }}"
  })

  unreached = comparison.unreached.map(short => "unreached {name(short.first)} x{short.count}")
  (findings + unreached).join(", ")
}

test "a skipped event is listed apart from those that the run never reached" {
  expect summary(["abcde"], "ac") == "skipped b1 x1 at 1, unreached d1 x1, unreached e1 x1"
  expect summary(["ab"], "") == "unreached a1 x1, unreached b1 x1"
  expect summary(["aaabaa"], "ab") == "skipped a2 x2 at 1, unreached a4 x2"
}

test "a message that some reference has is neither unexpected nor missed" {
  expect summary(["awb", "ab"], "awb") == ""
  expect summary(["awb", "ab"], "ab") == ""
  expect summary(["awb", "ab"], "axxb") == "unexpected x1 at 1"
}

test "an event isn't skipped if even one reference printed it later" {
  expect summary(["abc", "abc", "acb"], "ac") == "unreached b1 x1"
}

test "a count just outside a wide range is weak" {
  expect summary(["awwwb", "awwwwb"], "awwwwwb") == "too many w5 at 5?"
  expect summary(["awwwb", "awwwwb"], "awwwwwwb") == "too many w5 at 5"
  expect summary(["awwwb", "awwwwb"], "awwb") == "skipped w3 x1 at 3?"
  expect summary(["awwwb", "awwwwb"], "awb") == "skipped w2 x2 at 2"
  expect summary(["awb", "awwwwb"], "ab") == "skipped w1 x1 at 1"
}

test "a heartbeat that goes on during a hang doesn't make the later steps skipped" {
  expect summary(["ahbhch", "ahbhchh"], "ahhhh") == "unreached b1 x1, unreached c1 x1"
  expect summary(["ahbhch"], "ahhhh") == "too many h4 at 4, unreached b1 x1, unreached c1 x1"
}

test "a warning that may come at any time is a weak witness" {
  expect summary(["abwc", "abcww"], "aw") == "skipped b1 x1 at 1?, unreached c1 x1"
  expect summary(["abwc", "abcww"], "awc") == "skipped b1 x1 at 2"
}

test "an order is cited only if every reference kept it" {
  expect summary(["abc", "abc"], "bac") == "a1 after b1 at 0"
  expect summary(["abc", "abc", "bac"], "bac") == ""
  expect summary(["abc", "bac"], "cab") == "a1 after c1 at 0, b1 after c1 at 0"
}

test "a slip inside a loop is found in its own cycle" {
  cycles = ["abcabcabcabcz"]
  expect summary(cycles, "abcacbabcabcz") == "b2 after c2 at 4"
  expect summary(cycles, "abcacabcabcz") == "skipped b2 x1 at 4"
  expect summary(cycles, "acbabcacabcz") == "b1 after c1 at 1, skipped b3 x1 at 7"
  expect summary(cycles, "abcabbcabcabcz") == "extra b3 before c2 at 5"
}

test "a slip is undone only if that explains every steady line, and its message comes again" {
  cycles = ["abcabcabcz"]
  expect summary(cycles, "cabcabcabcz") == "extra c1 before a1 at 0"
  expect summary(cycles, "abcabcabbcz") == "too many b4 at 8"
  expect summary(cycles, "abcabcacz") == "skipped b3 x1 at 7"
  expect summary(cycles, "aabcabcaabcz").ends_with("too many a4 at 7")
  expect summary(["abcabcabcyz", "abcabcabczy"], "aabcabcabcyz").ends_with("too many a4 at 7")
}

test "a slip that could be either is a skip" {
  expect summary(["abababab"], "abaabab") == "skipped b2 x1 at 3"
}

test "the other departures are judged as if the slip hadn't happened" {
  words = ["abcabcawbcz", "abcabcawwbcz"]
  expect summary(words, "aabcxabcawbcz") == "extra a2 before b1 at 1, unexpected x1 at 4"
  expect summary(words, "aabcabcabcz") == "extra a2 before b1 at 1, skipped w1 x1 at 8"
  expect summary(words, "bcabcwabcz") == "skipped a1 x1 at 0, a3 after w1 at 5"
}

test "a dropped line is neither late nor a witness, since it wasn't printed" {
  expect summary(["awbcabcabc", "awwbcabcabc"], "wbcabcabc") == "skipped a1 x1 at 0"
  expect summary(["wabcabcabc", "wwabcabcabc"], "wbcabcabc") == "skipped a1 x1 at 1"
  expect summary(["wabcabcabc", "wwabcabcabc"], "bcabcabc")
    == "skipped w1 x1 at 0, skipped a1 x1 at 0"
}

test "an order is weak if one of its events drifts among the references" {
  expect summary(["appb", "apppb"], "papb") == "a1 after p1 at 0"
  expect summary(["awbcw", "abwcww"], "wabcw") == "a1 after w1 at 0?"
  expect summary(["awbcw", "abwcww"], "abcww") == "w1 after c1 at 2?"
  expect summary(["awbcw", "abwcww"], "wbacw") == "a1 after b1 at 1"
}

test "a weak skip doesn't hide a strong reordering of the same message" {
  words = ["abcabcabwcz", "abcabcabczww"]
  expect summary(words, "acbacba").starts_with("b1 after c1 at 1, unreached")
  expect summary(words, "acbacbaw").starts_with("skipped b1 x1 at 1?, b1 after c1 at 1, unreached")
}

test "a message that comes once, at any time, is weak evidence of order" {
  words = ["abcxdefgh", "abcdefxgh", "abcdefgxh"]
  expect summary(words, "abxcdefgh") == "c1 after x1 at 2?"
  expect summary(words, "abx").starts_with("skipped c1 x1 at 2?, unreached d1")
  expect summary(words, "abcdefgh") == "skipped x1 x1 at 7"
  expect summary(words, "abxdcefgh") == "c1 after d1 at 3"
}

// References with three, four and five cycles.
fn in_loop(cycle: Str, run: Str) -> Text {
  words = [3, 4, 5].map(count => "{cycle.repeat(count)}z")
  summary(words.map(word => word[..]), run)
}

test "lines that vanish from a loop are one skip, however the run ends" {
  expect in_loop("abc", "abcbc").starts_with("skipped a2 x1 at 3, unreached a3 x1")
  expect in_loop("abc", "abcbcbcbcz") == "skipped a2 x2 at 3"
  expect in_loop("abc", "abcbcbcbcbcbc").starts_with("skipped a2 x2 at 3, too many b6")
  expect in_loop("abc", "bcababcz") == "skipped a1 x1 at 0, skipped c2 x1 at 5"
}

test "a loop is only compared as far as the shortest reference goes" {
  expect in_loop("abc", "abcabcabc{each("bcabc", "bacabc", "aabc")}z") == ""
  expect in_loop("abc", "abcabcababcz") == ""
  expect in_loop("abc", "abcbcabcacabcz") == "skipped a2 x1 at 3"
  expect in_loop("abc", "abcabcacb{each("", "abc")}z") == "b3 after c3 at 7"
  expect in_loop("abc", "abcabcaabcz") == "extra a4 before b3 at 7"
}

test "a dropped line doesn't make its message too frequent" {
  expect in_loop("ab", "abbababababz") == "skipped a2 x1 at 2, too many b6 at 10?"
}

test "each loop has a slip of its own, and so have the steady lines" {
  words = ["xyxyxyabcabcabcpqpqpqpq", "xyxyxyabcabcabcabcpqpqpq"]
  expect summary(words, "xyyxyabbcabcabcpqqpq")
    == "skipped x2 x1 at 2, extra b2 before c1 at 7, skipped p2 x1 at 17"
}

test "messages are only a loop if they always repeat one cycle, and come three times or more" {
  expect summary(["ababab", "abababab"], "abbaab") == "a2 after b2 at 2"
  expect summary(["ababab", each("abab", "abababba", "abababa")], "abbaab") == ""
}

test "a loop's repeats show no progress past another loop's" {
  expect summary(["abpqabpqabpqpq", "abpqabpqabpqab"], "abpqpqpq")
    == "unreached a2 x2, unreached b2 x2"
}

// The rest is a model, which works on the words alone. Each reference is the same few letters with
// small changes, since unrelated words would have next to nothing in common.
type Letter = u8 where 'a' <= it <= 'e'
type Place = u8 where it < 12
type Change = drop(Place) | add(Place, Letter) | swap(Place) | stop(Place)
type Word = List<Letter> where it.size <= 12
type Changes = List<Change> where it.size <= 3

fn changed(word: Word, changes: Changes) -> Text {
  var letters = word.map(letter => u8(letter))
  for change in changes {
    match change {
      :drop(at) => if at < letters.size { _ = letters.remove(at) }
      :add(at, letter) => letters.insert(min(Int(at), letters.size), letter)
      :swap(at) => if at + 1 < letters.size { letters.swap(at, at + 1) }
      :stop(at) => letters.truncate(at)
    }
  }

  letters.utf8_lossy()
}

fn times(word: Str, pattern: Pattern) -> Int { word.bytes.count(letter => letter == pattern) }

fn event_at(word: Str, at: Size) -> Event {
  Event { pattern: Int(word[at]), index: times(word[..at], Int(word[at])) }
}

fn is_always_before(words: [Str], earlier: Event, later: Event) -> Bool {
  words.all(word => List.filled_by(word.size, at => at).any(at => {
    event_at(word, at) == later and times(word[..at], earlier.pattern) > earlier.index
  }))
}

fn is_overtaken(words: [Str], run: Str, event: Event, by: Sighting) -> Bool {
  is_always_before(words, event, by.event)
    and event_at(run, by.line) == by.event
    and times(run[..by.line], event.pattern) <= event.index
}

fn check_finding(words: [Str], run: Str, departure: Departure) {
  match departure {
    :skipped(skip) => {
      first = skip.missing.first
      expect first.index == times(run, first.pattern)
      expect is_overtaken(words, run, skip.noticed.event, skip.noticed.by)
      last = Event { ..first, index: first.index + skip.missing.count - 1 }
      expect is_overtaken(words, run, last, skip.passed_by)
    }
    :reordered(late) => {
      expect is_overtaken(words, run, late.event, late.by)
      expect times(run, late.event.pattern) > late.event.index
    }
    :unexpected(seen) | :too_many(seen) => {
      expect event_at(run, seen.line) == seen.event
      expect words.all(word => times(word, seen.event.pattern) <= seen.event.index)
      expect (departure is :unexpected(_)) == (seen.event.index == 0)
    }
    :extra(_, _) => panic("only a slip is extra")
  }
}

// Every broken count is reported once, and every broken order between first occurrences.
fn check_letter(words: [Str], slipped: Slipped, comparison: Comparison, pattern: Pattern) {
  run = slipped.mended
  var missing = 0, surpluses = 0
  var is_behind = slipped.all.any(slip => {
    slip.dropped is not none and event_at(run, slip.line) == Event { pattern, index: 0 }
  })

  for finding in comparison.findings {
    match finding.departure {
      :skipped(skip) => if skip.missing.first.pattern == pattern {
        missing += skip.missing.count
        is_behind = true
      }
      :reordered(late) => if late.event.pattern == pattern { is_behind = true }
      :unexpected(seen) | :too_many(seen) => if seen.event.pattern == pattern { surpluses += 1 }
      :extra(_, _) => {}
    }
  }

  for short in comparison.unreached {
    if short.first.pattern == pattern { missing += short.count }
  }

  counts = words.map(word => times(word, pattern))
  expect missing == max((counts.min() else 0) - times(run, pattern), 0)
  expect surpluses
    == Int(counts.all(count => count < min(times(run, pattern), times(slipped.run, pattern))))
  for line in 0..run.size {
    if slipped.run[line] == ' ' { continue }  // A dropped line is no witness.
    by = Sighting { event: event_at(run, line), line }
    if by.event.index == 0 and is_overtaken(words, run, Event { pattern, index: 0 }, by) {
      expect is_behind
    }
  }
}

fn is_steady(words: [Str], letter: u8) -> Bool {
  words.all(word => word.has(letter) and times(word, letter) == times(words[0], letter))
}

fn among(letters: [u8], word: Str) -> List<u8> { word.bytes.filter(letter => letters.has(letter)) }

// A slip among these letters. If none was dropped, the one at `line` is extra.
data ModelSlip { letters: List<u8>, line: Size, dropped: u8? }

fn first_difference(letters: [u8], order: [u8], run: Str) -> Size? {
  List
    .filled_by(run.size, at => at)
    .find_where(at => not order.starts_with(among(letters, run[..=at])))
}

fn steady_slip(words: [Str], run: Str) -> ModelSlip? {
  letters = "abcde".bytes.filter(letter => is_steady(words, letter))
  order = among(letters, words[0])
  if words.any(word => among(letters, word) != order) { return none }

  line = try first_difference(letters, order, run)
  (before, rest) = (among(letters, run[..line]), among(letters, run[line..]))
  expected = try order.get(before.size)
  if order.starts_with(before + [expected] + rest) and rest.has(expected) {
    ModelSlip { letters, line, dropped: expected }
  } else if order.starts_with(before + rest[1..]) and rest[1..].has(rest[0]) {
    ModelSlip { letters, line, dropped: none }
  } else {
    none
  }
}

// The letters of each loop whose length varies.
fn loops_in(words: [Str]) -> List<List<u8>> {
  groups = "abcde".bytes.map(letter => "abcde".bytes.filter(other => {
    not is_steady(words, other)
      and words.all(word => 3 <= times(word, other) == times(word, letter))
  }))

  Set.of(groups).keys().filter(letters => {
    first = among(letters, words[0])
    letters.size > 1 and List.filled_by(first.size, at => at + 1).any(size => {
      words.all(word => among(letters, word).chunks(size).all(chunk => chunk == first[..size]))
    })
  })
}

fn loop_slip(words: [Str], letters: [u8], run: Str) -> ModelSlip? {
  shortest = words.map(word => among(letters, word).size).min() else panic("there's a reference")
  order = among(letters, words[0].repeat(run.size + 1))
  line = try first_difference(letters, order, run)
  (before, rest) = (among(letters, run[..line]), among(letters, run[line..]))
  expected = order[before.size]

  put_back = before + [expected] + rest
  if rest.find(expected) is some(again)
      and order.starts_with(put_back.first_items(max(shortest, before.size + again + 2))) {
    return if before.size + 1 < shortest {
      ModelSlip { letters, line, dropped: expected }
    } else {
      none
    }
  }

  taken_out = before + rest[1..]
  is_extra = if rest[1..].find(rest[0]) is some(again) {
    order.starts_with(taken_out.first_items(max(shortest, before.size + again + 1)))
  } else {
    times(run, rest[0]) * letters.size > shortest and rest.size > 1 and order.starts_with(taken_out)
  }

  if is_extra and before.size < shortest {
    ModelSlip { letters, line, dropped: none }
  } else {
    none
  }
}

fn with_letter(word: Str, at: Size, letter: u8) -> Text {
  "{word[..at]}{Char(letter)}{word[at + 1..]}"
}

// `run` has the slips, and `mended` doesn't. A blank stands for a dropped letter in the one, or an
// extra letter in the other, so that their lines agree.
data Slipped { all: List<ModelSlip> = [], run: Text, mended: Text }

fn Slipped.add(edit self, found: ModelSlip?) {
  slip = found else return
  if slip.dropped is not none {
    @run.insert(slip.line, " ")
    @mended.insert(slip.line, " ")
    for edit other in @all { other.line += Int(other.line >= slip.line) }
  }

  @mended = with_letter(@mended, slip.line, slip.dropped else ' ')
  @all.push(slip)
}

fn Slipped.is_entry_for(self, words: [Str], slip: ModelSlip, departure: Departure) -> Bool {
  ModelSlip { letters, line, dropped } = slip
  run = with_letter(@mended, line, @run[line])
  match departure {
    :skipped(Skip { missing, noticed, .. }) => dropped is not none
      and missing == Shortfall { first: event_at(@mended, line), count: 1 }
      and noticed.event == missing.first
      and is_overtaken(words, run, noticed.event, noticed.by)
      and among(letters, run[..noticed.by.line]) == among(letters, run[..line])
    :extra(seen, next) => dropped is none
      and seen == Sighting { event: event_at(run, line), line }
      and @mended[line..].bytes.find_where(letter => letters.has(letter)) is some(gap)
      and next == event_at(@mended, line + gap)
    else => false
  }
}

// A line of a loop that overtakes another gets that one's message a strong finding.
fn check_loop(words: [Str], run: Str, findings: [Finding], letters: [u8]) {
  for line in 0..run.size {
    if not letters.has(run[line]) { continue }
    for pattern in letters {
      next = Event { pattern, index: times(run[..line], pattern) }
      if is_always_before(words, next, event_at(run, line)) {
        expect findings.any(finding => {
          finding.departure is :skipped(Skip { noticed: late, .. }) | :reordered(late)
            and late.event.pattern == pattern
            and not finding.is_weak
        })
      }
    }
  }
}

fn check_against_model(words: [Str], run: Str) {
  var slipped = Slipped { run, mended: run }
  slipped.add(steady_slip(words, run))
  for letters in loops_in(words) { slipped.add(loop_slip(words, letters, slipped.run)) }

  (usual, printed) = (learn(words), trace_of(slipped.run))
  var comparison = compare(usual, printed)
  expect comparison.findings.map(finding => finding.departure.line()).is_sorted()
  expect comparison.run.slips.count((pattern, _) => is_steady(words, u8(pattern)))
    == Int(steady_slip(words, run) is not none)
  expect comparison.run.slips.size == slipped.all.size
  for slip in slipped.all {
    at = comparison.findings.find_where(
      finding => slipped.is_entry_for(words, slip, finding.departure)
    )
    expect not comparison.findings.remove(at else panic("the slip has an entry")).is_weak
  }

  for finding in comparison.findings { check_finding(words, slipped.mended, finding.departure) }
  for letter in "abcde".bytes { check_letter(words, slipped, comparison, letter) }
  for letters in loops_in(words) {
    check_loop(words, slipped.mended, comparison.findings, letters)
  }
}

test "the findings agree with a model" (word: Word, one: Changes, two: Changes, fault: Changes) {
  texts = [changed(word, []), changed(word, one), changed(word, two)]
  check_against_model(texts.map(text => text[..]), changed(word, fault))
}

test "the findings in a loop agree with the model" (other: Changes, fault: Changes) {
  // The second reference has another e, so that one letter usually isn't steady.
  word: Word = ['a', 'b', 'c', 'a', 'e', 'b', 'c', 'a', 'b', 'c', 'a', 'b']
  texts = [changed(word, []), changed(word, other) + "e"]
  check_against_model(texts.map(text => text[..]), changed(word, fault))
}

test "the findings in loops whose length varies agree with the model" (seed: u32) {
  var rng = random.new(seed)
  for cycle in ["ab", "abc", "abba"] {
    // d and e take turns too, anywhere among the others.
    logs = List.filled_by(4, _ => {
      var log = cycle.repeat(3 + rng.below(2)), at = 0
      for letter in "de".repeat(3 + rng.below(2)).chars {
        at = min(at + 1 + rng.below(4), log.size)
        log.insert(at, "{letter}")
      }

      log
    })

    for _ in 0..5 {
      var run = copy logs[3].bytes
      for _ in 0..1 + rng.below(3) {
        moved = if rng.below(3) == 0 {
          run[rng.below(run.size)]
        } else {
          run.remove(rng.below(run.size))
        }

        if rng.below(2) == 0 { run.insert(rng.below(run.size + 1), moved) }
      }

      run.truncate(rng.below(2 * run.size))
      check_against_model(logs[..3].map(log => log[..]), run.utf8_lossy())
    }
  }
}

test "a reference that's only cut short has no findings" (word: Word, other: Changes, end: Place) {
  (whole, variant) = (changed(word, []), changed(word, other))
  expect compare(learn([variant, whole]), trace_of(whole.first_bytes(end))).findings.is_empty()
}

const loop_bodies: List<Text> = ["ab", "abc", "abcd", "abba", "abcacb"]

test "a loop of any length gets the findings of a steady one, within the shortest" (seed: u32) {
  var rng = random.new(seed)
  for cycle in loop_bodies {
    var lengths = [9, 10 + rng.below(3), 9 + rng.below(9)]
    rng.shuffle(edit lengths)
    varying = lengths.map(count => "S{cycle.repeat(count)}Z")

    // Up to three lines are dropped, added or swapped.
    var run = cycle.repeat(1 + rng.below(5)).into_bytes()
    for _ in 0..rng.below(4) {
      at = rng.below(run.size)
      match rng.below(3) {
        0 if run.size > 1 => _ = run.remove(at)
        1 => run.insert(at, cycle[rng.below(cycle.size)])
        else => run.swap(at, rng.below(run.size))
      }
    }

    for end in 0..=run.size {
      word = "S{run[..end].utf8_lossy()}"
      expect summary(varying.map(text => text[..]), word) == summary(["S{cycle.repeat(9)}Z"], word)
    }
  }
}
