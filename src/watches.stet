// What the references' readings were on one stream, and whether a run's went outside them.
import ./readings { Reading }
import ./rules { Rules }

pub data Range { lowest: Reading, highest: Reading, count: Size }

pub fn Range.text(self) -> Text {
  if @lowest.value.is_less(@highest.value) {
    "{@lowest.printed} to {@highest.printed}"
  } else {
    @lowest.printed
  }
}

spec fn Range.spans(self, all: [Reading]) -> Bool {
  @count == all.size and all.has(@lowest) and all.has(@highest) and every reading in all {
    not reading.value.is_below(@lowest.value) and not @highest.value.is_below(reading.value)
  }
}

// `usual` has the references' readings, for claims alone.
pub type Watch {
  pub readonly text: Text,
  pub readonly range: Range? = none,
  usual: ProofOnly<List<Reading>> = proof_only([]),
}
  claim if @range is some(range) { range.spans(@usual) } else { @usual.is_empty() }

// Of equal readings, the first is kept.
fn Watch.learn(edit self, reading: Reading) {
  claim @usual == old @usual + [reading]

  if edit @range is some(range) {
    if reading.value.is_less(range.lowest.value) { range.lowest = reading }
    if range.highest.value.is_less(reading.value) { range.highest = reading }
    range.count += 1
  } else {
    @range = Range { lowest: reading, highest: reading, count: 1 }
  }

  @usual = proof_only(@usual + [reading])
}

// There's one for each watch among the rules, in their order.
pub type Watches { rules: Rules, pub readonly all: List<Watch> }

pub fn Watches.new(take rules: Rules) -> Watches {
  all = rules.all.filter(rule => rule.action is :watch).map(rule => Watch { text: rule.text })
  Watches { rules, all }
}

pub fn Watches.add_reference(edit self, output: [[u8]]) {
  if @all.is_empty() { return }
  lines = output.map(line => @rules.heeded(line))
  for edit watch in @all {
    for reading in readings.of(lines, watch.text) { watch.learn(reading) }
  }
}
