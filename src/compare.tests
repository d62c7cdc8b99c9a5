import ./letters { trace_of }

fn compare_words(words: [Str], run: Str) -> Comparison {
  references = References.of(words.map(word => trace_of(word))) else panic("there's a reference")
  compare(references, trace_of(run))
}

fn name(event: Event) -> Text { "{Char(u8(event.pattern))}{event.index + 1}" }

// Lines count from 0, and a weak finding ends in a question mark.
fn summary(words: [Str], run: Str) -> Text {
  comparison = compare_words(words, run)
  findings = comparison.findings.map(finding => {
    what = match finding.departure {
      :skipped(skip) => "skipped {name(skip.noticed.event)} x{skip.missing.count}"
      :unexpected(sighting) => "unexpected {name(sighting.event)}"
      :too_many(sighting) => "extra {name(sighting.event)}"
    }

    "{what} at {finding.departure.line()}{if finding.is_weak { "?" } else { "" }}"
  })

  unreached = comparison.unreached.map(short => "unreached {name(short.first)} x{short.count}")
  (findings + unreached).join(", ")
}

test "a skipped event is listed apart from those that the run never reached" {
  expect summary(["abcde"], "ac") == "skipped b1 x1 at 1, unreached d1 x1, unreached e1 x1"
  expect summary(["ab"], "") == "unreached a1 x1, unreached b1 x1"
  expect summary(["aaabaa"], "ab") == "skipped a2 x2 at 1, unreached a4 x2"
}

test "a message that some reference has is neither unexpected nor missed" {
  expect summary(["awb", "ab"], "awb") == ""
  expect summary(["awb", "ab"], "ab") == ""
  expect summary(["awb", "ab"], "axxb") == "unexpected x1 at 1"
}

test "an event isn't skipped if even one reference printed it later" {
  expect summary(["abc", "abc", "acb"], "ac") == "unreached b1 x1"
}

test "a count just outside a wide range is weak" {
  expect summary(["awwwb", "awwwwb"], "awwwwwb") == "extra w5 at 5?"
  expect summary(["awwwb", "awwwwb"], "awwwwwwb") == "extra w5 at 5"
  expect summary(["awwwb", "awwwwb"], "awwb") == "skipped w3 x1 at 3?"
  expect summary(["awwwb", "awwwwb"], "awb") == "skipped w2 x2 at 2"
  expect summary(["awb", "awwwwb"], "ab") == "skipped w1 x1 at 1"
}

test "a heartbeat that goes on during a hang doesn't make the later steps skipped" {
  expect summary(["ahbhch", "ahbhchh"], "ahhhh") == "unreached b1 x1, unreached c1 x1"
  expect summary(["ahbhch"], "ahhhh") == "extra h4 at 4, unreached b1 x1, unreached c1 x1"
}

test "a warning that may come at any time is a weak witness" {
  expect summary(["abwc", "abcww"], "aw") == "skipped b1 x1 at 1?, unreached c1 x1"
  expect summary(["abwc", "abcww"], "awc") == "skipped b1 x1 at 2"
}
