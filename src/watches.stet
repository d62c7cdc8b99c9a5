// What the references' readings were on one stream, and whether a run's went outside them.
import ./fraction { Fraction }
import ./readings { Reading }
import ./rules { Rules }

pub data Range { lowest: Reading, highest: Reading, count: Size }

pub fn Range.text(self) -> Text {
  if @lowest.value.is_less(@highest.value) {
    "{@lowest.printed} to {@highest.printed}"
  } else {
    @lowest.printed
  }
}

fn Range.excludes(self, value: Fraction) -> Bool {
  value.is_less(@lowest.value) or @highest.value.is_less(value)
}

// Whether the value is outside by more than the range's width.
fn Range.is_far_from(self, value: Fraction) -> Bool {
  claim result == @is_strong(value)

  width = @highest.value.minus(@lowest.value)
  width.is_less(@lowest.value.minus(value)) or width.is_less(value.minus(@highest.value))
}

spec fn Range.is_strong(self, value: Fraction) -> Bool {
  fraction.is_wider(@lowest.value, value, @highest.value, @lowest.value)
    or fraction.is_wider(value, @highest.value, @highest.value, @lowest.value)
}

spec fn Range.spans(self, all: [Reading]) -> Bool {
  @count == all.size and all.has(@lowest) and all.has(@highest) and every reading in all {
    not reading.value.is_below(@lowest.value) and not @highest.value.is_below(reading.value)
  }
}

// `usual` has the references' readings, for claims alone.
pub type Watch {
  pub readonly text: Text,
  pub readonly range: Range? = none,
  usual: ProofOnly<List<Reading>> = proof_only([]),
}
  claim if @range is some(range) { range.spans(@usual) } else { @usual.is_empty() }

// Of equal readings, the first is kept.
fn Watch.learn(edit self, reading: Reading) {
  claim @usual == old @usual + [reading]

  if edit @range is some(range) {
    if reading.value.is_less(range.lowest.value) { range.lowest = reading }
    if range.highest.value.is_less(reading.value) { range.highest = reading }
    range.count += 1
  } else {
    @range = Range { lowest: reading, highest: reading, count: 1 }
  }

  @usual = proof_only(@usual + [reading])
}

fn Watch.learn_all(edit self, all: [Reading]) {
  claim @usual == old @usual + all

  for reading in all { @learn(reading) }
}

// `reading` is outside the references' range, as `outside` of the run's `count` readings are.
pub data Excursion {
  text: Text,
  range: Range,
  reading: Reading,
  is_weak: Bool,
  outside: Size,
  count: Size,
}

fn Watch.judge(self, own: [Reading]) -> Excursion? {
  // No reference went as far as the reading that's cited, and no such reading goes unreported.
  claim if result is some(found) {
    own.has(found.reading) and @is_unheard_of(found.reading) and found.range.spans(@usual)
  } else {
    every reading in own { not @is_unheard_of(reading) }
  }

  // A weak reading never hides a strong one.
  claim if result is some(found) { found.is_weak != found.range.is_strong(found.reading.value) }
  claim every reading in own {
    if @range is some(range) and range.is_strong(reading.value) {
      result is some(found) and not found.is_weak
    }
  }

  range = try @range
  outside = own.filter(reading => range.excludes(reading.value))
  strong = outside.first_where(reading => range.is_far_from(reading.value))
  Excursion {
    text: @text,
    range,
    reading: try (strong else outside.first()),
    is_weak: strong is none,
    outside: outside.size,
    count: own.size,
  }
}

spec fn Watch.is_unheard_of(self, reading: Reading) -> Bool {
  not @usual.is_empty()
    and ((every usual in @usual { reading.value.is_below(usual.value) })
      or every usual in @usual { usual.value.is_below(reading.value) })
}

// There's one for each watch among the rules, in their order.
pub type Watches { rules: Rules, pub readonly all: List<Watch> }

pub fn Watches.new(take rules: Rules) -> Watches {
  all = rules.all.filter(rule => rule.action is :watch).map(rule => Watch { text: rule.text })
  Watches { rules, all }
}

fn Watches.heeded(self, output: [[u8]]) -> List<List<u8>> {
  output.map(line => @rules.heeded(line))
}

pub fn Watches.add_reference(edit self, output: [[u8]]) {
  // Each watch learns every reading that's found in the output, and nothing else.
  claim @all.size == (old @all).size and every at, watch in @all {
    watch.usual == (old @all)[at].usual + readings.of(@heeded(output), watch.text)
  }

  if @all.is_empty() { return }
  lines = @heeded(output)
  for edit watch in @all { watch.learn_all(readings.of(lines, watch.text)) }
}

// Returns at most one for each watch, in the rules' order.
pub fn Watches.excursions(self, output: [[u8]]) -> List<Excursion> {
  if @all.is_empty() { return [] }
  lines = @heeded(output)
  @all.filter_map(watch => watch.judge(readings.of(lines, watch.text)))
}
