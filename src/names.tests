import random
import server/scenarios
import ./first_departures { firsts }
import ./main { with_tool }
import ./patterns { all_patterns, animals, patterns_of }

test "a word that's new in every reference is a name" {
  references = ["session otter opened", "session lynx opened", "session x9y opened"]
  expect patterns_of(references, "session heron opened|session heron lost")
    == "session # opened|session heron lost"
  expect patterns_of(references[..2], "session heron opened") == "session heron opened"
}

test "a word that references share isn't a name" {
  references = ["link is up", "link is up", "link is slow"]
  expect patterns_of(references, "link is dead") == "link is dead"
  named = ["to a ok|to hub ok", "to b ok|to hub ok", "to c ok|to hub ok"]
  expect patterns_of(named, "to d ok|to hub ok") == "to # ok|to hub ok"
}

// A slow model of NOTES.md's rule for names. A log has the words of each line.
type Messages = List<List<Text>>

fn with_word(message: [Text], at: Size, word: Str) -> List<Text> {
  List.filled_by(message.size, place => if place == at { copy word } else { message[place] })
}

fn is_shared(logs: [Messages], message: [Text]) -> Bool { logs.count(log => log.has(message)) > 1 }

fn model_message(logs: [Messages], message: [Text]) -> List<Text> {
  if logs.size >= 3 and 3 <= message.size <= 64 and not is_shared(logs, message) {
    for at in 0..message.size {
      form = with_word(message, at, "#")
      if logs.all(
        log => log.any(own => with_word(own, at, "#") == form and not is_shared(logs, own))
      ) {
        return form
      }
    }
  }

  copy message
}

pub fn joined(log: Messages) -> Text { log.map(message => message.join(" ")).join("|") }

// Most lines have the log's own name, at one or two places that the logs agree on.
fn draw_messages(edit rng: random.Rng, size: Size, places: [Size], own: Str) -> Messages {
  List.filled_by(1 + rng.below(4), _ => {
    var message: List<Text> = List.filled(size, "on")
    message[places[rng.below(places.size)]] = if rng.below(4) == 0 { "hub" } else { own }
    if rng.below(6) == 0 { message[rng.below(size)] = "off" }
    message
  })
}

test "the words that are names are the model's" (seed: u32) {
  var rng = random.new(seed)
  for size in [2, 3, 4, 5 + rng.below(59), 64, 65] {
    places = List.filled_by(1 + rng.below(2), _ => Size(rng.below(size)))
    logs = animals[..2 + rng.below(4)].map(own => draw_messages(edit rng, size, places, own))
    run = draw_messages(edit rng, size, places, animals[rng.below(animals.size)])
    expect all_patterns(logs.map(joined), joined(run))
      == (logs + [run]).map(log => joined(log.map(message => model_message(logs, message))))
  }
}

test "of two words that could each be the name, the first is" {
  outputs = animals[..3].map(own => "from {own} to hub|from hub to {own}")
  expect all_patterns(outputs, "from hub to hub").last() == some("from # to hub")
}

test "a name can be any word of a message of 3 to 64 words" {
  for size in 1..=66 {
    at = [0, size / 2, size - 1][size % 3]
    outputs = animals.map(own => with_word(List.filled(size, "on"), at, own).join(" "))
    expect all_patterns(outputs[..3], outputs[3]).all(text => text.has('#') == (3 <= size <= 64))
  }
}

const punctuation_marks = ",;:/_-.=()[]\"@"

// A run's own name, which may have punctuation too.
fn draw_name(edit rng: random.Rng, animal: Str) -> Text {
  joint = Char(punctuation_marks[rng.below(punctuation_marks.size)])
  if rng.below(3) == 0 { "{animal}{joint}{animal}s" } else { animal }
}

test "all but the name is compared, wherever punctuation sets it off in a word" (seed: u32) {
  var rng = random.new(seed)
  size = 2 + rng.below(4)
  place = rng.below(size)
  joints = List.filled_by(size, _ => Char(punctuation_marks[rng.below(punctuation_marks.size)]))

  // The last line is the run's alone, and has a field that no reference does.
  count = 2 + rng.below(5)
  odd = (place + 1 + rng.below(size - 1)) % size
  forms = List.filled_by(count, line => {
    fields = List.filled_by(size, at => {
      usual = ["PASS", "valve", "pump"][rng.below(3)]
      field = if at == place {
        "NAME"
      } else if (line + 1, at) == (count, odd) {
        "FAIL"
      } else {
        usual
      }

      if at == 0 { copy field } else { "{joints[at]}{field}" }
    })

    "saved {fields.join("")} here"
  })

  (usual, failure) = (forms[..count - 1].join("|"), forms[count - 1].replace("NAME", "heron"))
  logs = animals.map(animal => usual.replace("NAME", draw_name(edit rng, animal)))
  references = logs[..3 + rng.below(3)]
  expected = usual.replace("NAME", "#")
  expect all_patterns(references, "{logs[5]}|{failure}")
    == List.filled(references.size, expected) + ["{expected}|{failure}"]
}

test "a line that only one reference has still has a name, and hides no other" {
  outputs = [
    "at 9 otter,PASS,valve|at 9 otter,RETRY,valve",
    "at 9 lynx,PASS,valve",
    "at 9 vole,PASS,valve",
  ]
  expect patterns_of(outputs, "at 9 newt,PASS,valve|at 9 newt,RETRY,valve|at 9 newt,FAIL,valve")
    == "at # #,PASS,valve|at # #,RETRY,valve|at # newt,FAIL,valve"
}

test "a bare name and one in a path are different messages" {
  outputs = animals.map(own => "saved to {own}|saved to /data/{own}/a.csv")
  expect Set.of(all_patterns(outputs[..3], outputs[3])).keys()
    == ["saved to #|saved to /data/#/a.csv"]
}

test "a start that only a few of many random names share is part of those names" {
  outputs = animals.map(
    own => ["big-{own}", "{own}-{own}", "{own}s-{own}y"].map(name => "job {name} done").join("|")
  )
  expect Set.of(all_patterns(outputs[..3], outputs[3])).keys()
    == ["job # done|job # done|job # done"]
}

test "a run's name doesn't hide what it's joined to" with scenarios {
  checks = ["power", "heater", "valve", "pump"].map(part => "10:00:01 NAME,PASS,{part} check\n")
  files = ["heater", "valve", "pump"].map(part => "saved to /data/NAME/{part}.csv\n")
  references = ["otter", "lynx", "heron"].map(own => (checks + files).join("").replace("NAME", own))
  (start, early) = (checks[..2].join(""), "{checks.join("")}{files[0]}")
  failures: List<Text> = [
    "{start}10:00:01 NAME,FAIL,valve check\n",
    "{early}{files[2]}",
    early,
    early.replace("NAME", "honey-NAME"),
    "{start}10:00:01 NAME,PA",
  ]

  with_tool(() => {
    expect firsts(references, failures.map(output => output.replace("NAME", "badger"))) == [
      "UNEXPECTED at line 3 of standard output: 10:00:01 badger,FAIL,valve check",
      `SKIPPED before line 6 of standard output: "saved to /data/#/valve.csv"`,
      "No strong departures",
      "No strong departures",
      "No strong departures",
    ]
  })
}
