import ./letters { learn, trace_of }

fn compare_words(words: [Str], run: Str) -> Comparison { compare(learn(words), trace_of(run)) }

fn name(event: Event) -> Text { "{Char(u8(event.pattern))}{event.index + 1}" }

// Lines count from 0, and a weak finding ends in a question mark.
fn summary(words: [Str], run: Str) -> Text {
  comparison = compare_words(words, run)
  findings = comparison.findings.map(finding => {
    what = match finding.departure {
      :skipped(skip) => "skipped {name(skip.noticed.event)} x{skip.missing.count}"
      :reordered(late) => "{name(late.event)} after {name(late.by.event)}"
      :unexpected(sighting) => "unexpected {name(sighting.event)}"
      :too_many(sighting) => "extra {name(sighting.event)}"
    }

    "{what} at {finding.departure.line()}{if finding.is_weak { "?" } else { "" }}"
  })

  unreached = comparison.unreached.map(short => "unreached {name(short.first)} x{short.count}")
  (findings + unreached).join(", ")
}

test "a skipped event is listed apart from those that the run never reached" {
  expect summary(["abcde"], "ac") == "skipped b1 x1 at 1, unreached d1 x1, unreached e1 x1"
  expect summary(["ab"], "") == "unreached a1 x1, unreached b1 x1"
  expect summary(["aaabaa"], "ab") == "skipped a2 x2 at 1, unreached a4 x2"
}

test "a message that some reference has is neither unexpected nor missed" {
  expect summary(["awb", "ab"], "awb") == ""
  expect summary(["awb", "ab"], "ab") == ""
  expect summary(["awb", "ab"], "axxb") == "unexpected x1 at 1"
}

test "an event isn't skipped if even one reference printed it later" {
  expect summary(["abc", "abc", "acb"], "ac") == "unreached b1 x1"
}

test "a count just outside a wide range is weak" {
  expect summary(["awwwb", "awwwwb"], "awwwwwb") == "extra w5 at 5?"
  expect summary(["awwwb", "awwwwb"], "awwwwwwb") == "extra w5 at 5"
  expect summary(["awwwb", "awwwwb"], "awwb") == "skipped w3 x1 at 3?"
  expect summary(["awwwb", "awwwwb"], "awb") == "skipped w2 x2 at 2"
  expect summary(["awb", "awwwwb"], "ab") == "skipped w1 x1 at 1"
}

test "a heartbeat that goes on during a hang doesn't make the later steps skipped" {
  expect summary(["ahbhch", "ahbhchh"], "ahhhh") == "unreached b1 x1, unreached c1 x1"
  expect summary(["ahbhch"], "ahhhh") == "extra h4 at 4, unreached b1 x1, unreached c1 x1"
}

test "a warning that may come at any time is a weak witness" {
  expect summary(["abwc", "abcww"], "aw") == "skipped b1 x1 at 1?, unreached c1 x1"
  expect summary(["abwc", "abcww"], "awc") == "skipped b1 x1 at 2"
}

test "an order is cited only if every reference kept it" {
  expect summary(["abc", "abc"], "bac") == "a1 after b1 at 0"
  expect summary(["abc", "abc", "bac"], "bac") == ""
  expect summary(["abc", "bac"], "cab") == "a1 after c1 at 0, b1 after c1 at 0"
}

test "a slip inside a loop is found in its own cycle" {
  cycles = ["abcabcabcabcz"]
  expect summary(cycles, "abcacbabcabcz") == "b2 after c2 at 4"
  expect summary(cycles, "abcacabcabcz") == "skipped b2 x1 at 4"
  expect summary(cycles, "acbabcacabcz") == "b1 after c1 at 1, skipped b3 x1 at 7"
  expect summary(cycles, "abcabbcabcabcz") == "c2 after b3 at 5, a3 after b3 at 5, extra b5 at 11"
}

test "an order is weak if one of its events drifts among the references" {
  expect summary(["appb", "apppb"], "papb") == "a1 after p1 at 0"
  expect summary(["awbcw", "abwcww"], "wabcw") == "a1 after w1 at 0?"
  expect summary(["awbcw", "abwcww"], "abcww") == "w1 after c1 at 2?"
  expect summary(["awbcw", "abwcww"], "wbacw") == "a1 after b1 at 1"
}

test "a message that comes once, at any time, is weak evidence of order" {
  words = ["abcxdefgh", "abcdefxgh", "abcdefgxh"]
  expect summary(words, "abxcdefgh") == "c1 after x1 at 2?"
  expect summary(words, "abx").starts_with("skipped c1 x1 at 2?, unreached d1")
  expect summary(words, "abcdefgh") == "skipped x1 x1 at 7"
  expect summary(words, "abxdcefgh") == "c1 after d1 at 3"
}

// The rest is a model, which works on the words alone. Each reference is the same few letters with
// small changes, since unrelated words would have next to nothing in common.
type Letter = u8 where 'a' <= it <= 'e'
type Place = u8 where it < 12
type Change = drop(Place) | add(Place, Letter) | swap(Place) | stop(Place)
type Word = List<Letter> where it.size <= 12
type Changes = List<Change> where it.size <= 3

fn changed(word: Word, changes: Changes) -> Text {
  var letters = word.map(letter => u8(letter))
  for change in changes {
    match change {
      :drop(at) => if at < letters.size { _ = letters.remove(at) }
      :add(at, letter) => letters.insert(min(Int(at), letters.size), letter)
      :swap(at) => if at + 1 < letters.size { letters.swap(at, at + 1) }
      :stop(at) => letters.truncate(at)
    }
  }

  letters.utf8_lossy()
}

fn times(word: Str, pattern: Pattern) -> Int { word.bytes.count(letter => letter == pattern) }

fn event_at(word: Str, at: Size) -> Event {
  Event { pattern: Int(word[at]), index: times(word[..at], Int(word[at])) }
}

fn is_always_before(words: [Str], earlier: Event, later: Event) -> Bool {
  words.all(word => List.filled_by(word.size, at => at).any(at => {
    event_at(word, at) == later and times(word[..at], earlier.pattern) > earlier.index
  }))
}

fn is_overtaken(words: [Str], run: Str, event: Event, by: Sighting) -> Bool {
  is_always_before(words, event, by.event)
    and event_at(run, by.line) == by.event
    and times(run[..by.line], event.pattern) <= event.index
}

fn check_finding(words: [Str], run: Str, departure: Departure) {
  match departure {
    :skipped(skip) => {
      first = skip.missing.first
      expect first.index == times(run, first.pattern)
      expect is_overtaken(words, run, skip.noticed.event, skip.noticed.by)
      last = Event { ..first, index: first.index + skip.missing.count - 1 }
      expect is_overtaken(words, run, last, skip.passed_by)
    }
    :reordered(late) => {
      expect is_overtaken(words, run, late.event, late.by)
      expect times(run, late.event.pattern) > late.event.index
    }
    :unexpected(seen) | :too_many(seen) => {
      expect event_at(run, seen.line) == seen.event
      expect words.all(word => times(word, seen.event.pattern) <= seen.event.index)
      expect (departure is :unexpected(_)) == (seen.event.index == 0)
    }
  }
}

// Every broken count is reported once, and every broken order between first occurrences.
fn check_letter(words: [Str], run: Str, comparison: Comparison, pattern: Pattern) {
  var missing = 0, surpluses = 0, is_behind = false
  for finding in comparison.findings {
    match finding.departure {
      :skipped(skip) => if skip.missing.first.pattern == pattern {
        missing += skip.missing.count
        is_behind = true
      }
      :reordered(late) => if late.event.pattern == pattern { is_behind = true }
      :unexpected(seen) | :too_many(seen) => if seen.event.pattern == pattern { surpluses += 1 }
    }
  }

  for short in comparison.unreached {
    if short.first.pattern == pattern { missing += short.count }
  }

  counts = words.map(word => times(word, pattern))
  expect missing == max((counts.min() else 0) - times(run, pattern), 0)
  expect surpluses == Int(counts.all(count => count < times(run, pattern)))
  for line in 0..run.size {
    by = Sighting { event: event_at(run, line), line }
    if by.event.index == 0 and is_overtaken(words, run, Event { pattern, index: 0 }, by) {
      expect is_behind
    }
  }
}

test "the findings agree with a model" (word: Word, one: Changes, two: Changes, fault: Changes) {
  texts = [changed(word, []), changed(word, one), changed(word, two)]
  words = texts.map(text => text[..])
  run = changed(word, fault)
  comparison = compare_words(words, run)
  for finding in comparison.findings { check_finding(words, run, finding.departure) }
  for letter in "abcde".bytes { check_letter(words, run, comparison, letter) }
  expect comparison.findings.map(finding => finding.departure.line()).is_sorted()
}

test "a reference that's only cut short has no findings" (word: Word, other: Changes, end: Place) {
  (whole, variant) = (changed(word, []), changed(word, other))
  expect compare_words([variant, whole], whole.first_bytes(end)).findings.is_empty()
}
