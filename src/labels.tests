import random
import ./names { joined }
import ./patterns { all_patterns, animals, patterns_of }

test "a number that's the same in every reference is a label, and a reading isn't" {
  references = ["step 1 took 5|step 2 took 7", "step 1 took 6|step 2 took 7"]
  expect patterns_of(references, "step 2 took 7") == "step 2 took #"
  expect patterns_of(["job 1|job 2", "job 2|job 1"], "job 2") == "job 2"
  expect patterns_of(["job 1|job 2", "job 1|job 2|job 3"], "job 2") == "job #"
}

test "labels are combined only until they tell the lines apart" {
  output = "lap 1 leg 1 at 4|lap 1 leg 2 at 5|lap 2 leg 1 at 5"
  expect patterns_of([output, output], "lap 1 leg 2 at 5") == "lap 1 leg 2 at #"
}

test "a number stays if it has the same sequence of three or more values in every reference" {
  references = ["n 1|n 2|n 1|n 3", "n 1|n 2|retry|n 2|n 1|n 3|n 3"]
  expect patterns_of(references, "n 3|n 1") == "n 3|n 1"
  expect patterns_of(references, each("n 3|n 4", "n 3|n -1")) == "n #|n #"
  expect patterns_of(["n 1|n 2|n 1", "n 1|n 2|n 2|n 1"], "n 2") == "n #"
  expect patterns_of(["n 1|n 2|n 3", "n 1|n 2|n 1|n 3"], "n 2") == "n #"
  expect patterns_of(["n 1|n 2|n 3", "n 1|n 2|n 2|n 3", "n 1|n 3"], "n 2") == "n #"
}

test "no number stays by its sequence if every reference has the message equally often" {
  output = "lap 1 leg 1 at 4|lap 1 leg 2 at 5|lap 2 leg 1 at 6"
  expect patterns_of([output, output], "lap 1 leg 2 at 5") == "lap 1 leg 2 at #"
  expect patterns_of([output], "lap 1 leg 2 at 5") == "lap # leg # at 5"
  expect patterns_of(["n 1|n 1|n 2|n 3", "n 1|n 2|n 2|n 3"], "n 2") == "n #"
}

test "the longest sequence is taken first, and the leftmost at a tie" {
  longer = "a 0 b 1|a 0 b 2|a 1 b 3|a 2 b 4"
  expect patterns_of([longer, "{longer}|a 2 b 4"], "a 1 b 2") == "a # b 2"
  expect patterns_of([longer, "{longer}|a 2 b 4"], "a 0 b 2") == "a 0 b 2"
  tied = "a 0 b 1|a 1 b 2|a 2 b 3"
  expect patterns_of([tied, "{tied}|a 2 b 3"], "a 0 b 2") == "a 0 b #"
}

test "a number that never changes within a run isn't a label, since it may be the date" {
  output = "day 7 a|day 7 a"
  expect patterns_of([output, output], "day 7 a") == "day # a"
}

test "a value that no reference has shows that the number is a reading" {
  output = "took 100|took 200"
  expect patterns_of([output, output], "took 100|took 201") == "took #|took #"
}

test "with one reference, only a rising number is a label" {
  expect patterns_of(["step 1|step 2|step 5"], "step 2") == "step 2"
  expect patterns_of(["load 3|load 1|load 2"], "load 2") == "load #"
}

test "numbers with dots stay wherever whole ones do, but not with one reference" {
  expect patterns_of(["job 1.1|job 1.10", "job 1.10|job 1.1"], "job 1.10") == "job 1.10"
  expect patterns_of(["job 1.1|job 1.10", "job 1.1|job 1.10"], "job 1.100") == "job #"
  expect patterns_of(["job 1.1|job 1.10", "job 1.10|job 1.10"], "job 1.10") == "job #"
  expect patterns_of(["version 1.2|version 1.2", "version 1.2|version 1.2"], "version 1.2")
    == "version #"
  expect patterns_of(["step 1.1|step 1.2|step 1.3"], "step 1.2") == "step #"
  expect patterns_of(["step 1|step 2|step 3"], "step 2|step 2.1") == "step #|step #"
}

test "the labels of one line don't run together" {
  output = "lap 1 leg 11|lap 11 leg 1|lap 1 leg 1"
  expect patterns_of([output, output], "lap 11 leg 1") == "lap 11 leg 1"
  expect patterns_of(
    ["lap 1 leg 1|lap 1 leg 12|lap 11 leg 2", "lap 1 leg 1|lap 1 leg 2|lap 11 leg 12"],
    "lap 1 leg 1",
  ) == "lap 1 leg #"
}

// A slow model of NOTES.md's rule for sequences. A log has three numbers for each line.
type Triples = List<[Int; 3]>

fn sequence_of(log: Triples, slots: [Size]) -> List<List<Int>> {
  var sequence = log.map(line => slots.map(slot => line[slot]))
  sequence.dedup()
  sequence
}

fn model_slots(logs: [Triples], run: Triples) -> List<Size> {
  var kept = List<Size>()
  for slot in [0, 1, 2].sorted_by(slot => -sequence_of(logs[0], [slot]).size) {
    trial = kept + [slot]
    usual = sequence_of(logs[0], trial)
    if Set.of(logs[0].map(line => line[slot])).size >= 3
        and logs.all(log => sequence_of(log, trial) == usual)
        and sequence_of(run, trial).all(combination => usual.has(combination)) {
      kept = trial
    }
  }

  kept
}

// Repeats some lines, and may give one line a number from the line before it.
fn varied(edit rng: random.Rng, take log: Triples, retries: Size) -> Triples {
  for _ in 0..retries {
    at = rng.below(log.size)
    log.insert(at, log[at])
  }

  if rng.below(2) == 0 {
    (at, slot) = (rng.below(log.size - 1), rng.below(3))
    log[at + 1][slot] = log[at][slot]
  }

  log
}

fn text_of(log: Triples, shown: [Size]) -> Text {
  log
    .map(line => {
      List.filled_by(3, slot => if shown.has(slot) { "{line[slot]}" } else { "#" }).join(" ")
    })
    .join("|")
}

test "the numbers that stay by their sequence are the model's" (seed: u32) {
  var rng = random.new(seed)
  for _ in 0..60 {
    usual = List.filled_by(3 + rng.below(4), _ => [rng.below(4), rng.below(4), rng.below(4)])
    counts = [0, 1] + List.filled_by(1 + rng.below(3), _ => rng.below(3))
    var logs = counts.map(retries => varied(edit rng, usual, retries))
    rng.shuffle(edit logs)
    run = varied(edit rng, usual[..2 + rng.below(usual.size - 1)], 1)
    outputs = logs.map(log => text_of(log, [0, 1, 2]))
    expect patterns_of(outputs.map(output => output[..]), text_of(run, [0, 1, 2]))
      == text_of(run, model_slots(logs, run))
  }
}

// A slow model of NOTES.md's rule for a message that every reference prints equally often. A log
// has three values for each line, as they were printed.
type Values = List<List<Text>>

fn combinations(log: Values, slots: [Size]) -> List<List<Text>> {
  log.map(line => slots.map(slot => copy line[slot])).sorted()
}

fn rises(log: Values, slot: Size) -> Bool {
  wholes = log.filter_map(line => line[slot].to_int())
  wholes.size == log.size and wholes.is_sorted() and Set.of(wholes).size == log.size
}

fn model_tallied_slots(logs: [Values], run: Values) -> List<Size> {
  var kept = List<Size>()
  for slot in 0..3 {
    trial = kept + [slot]
    usual = combinations(logs[0], trial)
    if (logs + [run]).all(log => log.all(line => not line[slot].starts_with("-")))
        and logs.all(log => combinations(log, trial) == usual)
        and combinations(run, trial).all(combination => usual.has(combination))
        and Set.of(usual).size > Set.of(combinations(logs[0], kept)).size
        and (logs.size > 1 or rises(logs[0], slot)) {
      kept = trial
    }
  }

  kept
}

// "1" and "11" would run together as "11" and "1" do, and 1.1 is 1.10 as a decimal.
const values: List<Text> = ["0", "1", "11", "1.1", "1.10", "-1"]

// Each slot counts the lines, or else draws from a few of the values.
fn draw_log(edit rng: random.Rng) -> Values {
  kinds = List.filled_by(3, _ => rng.below(values.size + 1))
  List.filled_by(1 + rng.below(6), line => {
    kinds.map(kind => if kind == 0 { "{line * 4}" } else { values[rng.below(kind)] })
  })
}

// Shuffles the lines. Now and then, it changes a value, or has two lines trade one.
fn redrawn(edit rng: random.Rng, take log: Values, odds: Size) -> Values {
  rng.shuffle(edit log)
  (one, other, slot) = (rng.below(log.size), rng.below(log.size), rng.below(3))
  had = copy log[one][slot]
  match rng.below(odds) {
    0 => log[one][slot] = values[rng.below(values.size)]
    1 => {
      log[one][slot] = copy log[other][slot]
      log[other][slot] = had
    }
    else => {}
  }

  log
}

fn with_values(log: Values, shown: [Size]) -> Text {
  log
    .map(line => {
      List.filled_by(3, slot => if shown.has(slot) { line[slot][..] } else { "#" }).join(" ")
    })
    .join("|")
}

test "the numbers that stay in a message that's always as frequent are the model's" (seed: u32) {
  var rng = random.new(seed)
  for _ in 0..20 {
    usual = draw_log(edit rng)
    others = rng.below(5)
    var logs = [usual] + List.filled_by(others, _ => redrawn(edit rng, usual, 4 * others))
    rng.shuffle(edit logs)
    run = redrawn(edit rng, (usual + usual)[..1 + rng.below(usual.size + 1)], 6)
    kept = model_tallied_slots(logs, run)
    expect all_patterns(logs.map(log => with_values(log, [0, 1, 2])), with_values(run, [0, 1, 2]))
      == (logs + [run]).map(log => with_values(log, kept))
  }
}

test "a whole number is compared without its leading zeros, up to 2^32 - 1" {
  expect patterns_of(["job 07|job 0", "job 00|job 7"], "job 007") == "job 7"
  largest = "job 1|job 4294967295"
  expect patterns_of([largest, largest], largest) == largest
  beyond = "job 1|job 4294967296"
  expect patterns_of([beyond, beyond], beyond) == "job #|job #"
}

// Returns the patterns of these logs, of which the last is the run's, once each has its own name
// as a word of every line.
fn named_patterns(logs: [Text], own: [Text], at: Size) -> List<Text> {
  outputs = List.filled_by(logs.size, number => {
    joined(logs[number].split('|').map(line => {
      words = line.split(' ').map(word => copy word)
      words[..at] + [own[number]] + words[at..]
    }))
  })

  all_patterns(outputs[..logs.size - 1], outputs[logs.size - 1])
}

test "a name makes no difference to which numbers stay" (seed: u32) {
  var rng = random.new(seed)
  usual = draw_log(edit rng)
  triples = List.filled_by(6, _ => [rng.below(4), rng.below(4), rng.below(4)])
  count = 4 + rng.below(3)
  steady = List.filled_by(count, _ => with_values(redrawn(edit rng, usual, 20), [0, 1, 2]))
  retried =
    List.filled_by(count, number => text_of(varied(edit rng, triples, number % 2), [0, 1, 2]))

  // A name may have numbers of its own, but one that every reference has is part of the message.
  parts = List.filled_by(count, _ => (["", "7-"][rng.below(2)], ["", "-3"][rng.below(2)]))
  start = if parts[..count - 1].all(part => part.0 == "7-") { "7-" } else { "" }
  end = if parts[..count - 1].all(part => part.1 == "-3") { "-3" } else { "" }
  own = List.filled_by(count, at => "{max(start, parts[at].0)}{animals[at]}{max(end, parts[at].1)}")
  plain = List.filled(count, "{start}rig{end}")
  for logs in [steady, retried] {
    for at in 0..=3 {
      expect named_patterns(logs, own, at)
        == named_patterns(logs, plain, at).map(log => log.replace("rig", "#"))
    }
  }
}
