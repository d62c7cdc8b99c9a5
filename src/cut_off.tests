import json
import random
import ./made_up { learner_of }
import ./sheet { first_of, ruled_sheet, stream_sheet }

test "an unfinished line may be the start of a known message" {
  learner = learner_of(["12:00:01 valve opened\nstep 12\ndone"])
  expect learner.may_be_cut_off(each("12:00:", "12:00:07 valve op", "step 1"))
  expect not learner.may_be_cut_off(each("done", "12:00:07 fatal error"))
}

test "half a message isn't taken for a shorter one" {
  expect stream_sheet("power on\npower on confirmed\n", "power on\npower on")
    .contains("No departures")
  expect stream_sheet("step 4.\nstep 4.1.\n", "step 4.\nstep 4.").contains("No departures")
}

test "a date's first word isn't taken for a message" {
  expect stream_sheet("Thu, 07 Jan\npurge\nThu\n", "Thu").contains("No departures")
  expect stream_sheet("Thu Jan 7\npurge\nT\n", "T").contains("No departures")
  expect stream_sheet("Jan=7\npurge\nJan\n", "Jan").contains("No departures")
}

test "a line that was still being redrawn isn't unexpected" {
  expect stream_sheet("\u{1b}]0;a\rb\u{7}loading\rdone\n", "\u{1b}]0;a\rb\u{7}loading")
    .contains("No departures")
  expect stream_sheet("40% loading\r           \r\n", "40% loading").contains("No departures")
  expect stream_sheet("40% loading\rloaded\n", "40% loading").contains("No departures")
  expect stream_sheet("40% loading\rloaded\n", "40% loading\n").contains("UNEXPECTED")
  expect stream_sheet("40% loading\rloaded\n", "40% loading\rfatal error").contains("UNEXPECTED")
}

table Message | text: Str {
  short       | "power on"
  long        | "power on confirmed"
  longer_word | "power online"
  step        | "step 4"
  sentence    | "step 4."
  substep     | "step 4.1."
  tenth       | "step 4.10 done"
  timed       | "12:00:01 valve opened"
  redrawn     | "4% is loading\r90% is loading\rpower on\rloaded"
  spinner     | "pump is |\u{8}still busy\u{1b}[10Dback up\u{1b}[2K\u{1b}[Gpump is on"
}

test "a reference that's cut at any byte has no departures" (messages: List<Message>) {
  whole = messages.first_items(8).map(message => "{message.text}\n").join("")
  for end in 0..=whole.size {
    expect stream_sheet(whole, whole[..end]).contains("No departures")
  }
}

// NAME is a word that's new in each run.
table Varied  | text: Str {
  name_first  | "NAME has joined"
  name_inside | "12:00:01 session NAME opened"
  name_longer | "12:00:01 session NAME opened again"
  name_last   | "log kept as NAME"
  name_dated  | "session NAME opened Thu Jan 7"
  name_field  | "12:00:01 NAME,PASS,valve check"
  name_folder | "saved to /data/NAME"
  name_file   | "saved to /data/NAME/valve.csv"
  name_at_day | "NAME,Thu 2027-01-07 go"
  ctime       | "Thu Jan  7 08:32:11 PM UTC 2027 go"
  mail_date   | "[Thu, 07 Jan 2027] go"
  unit_date   | "Thu 2027-01-07 20:32:11 go"
  long_date   | "Wednesday, September 15, 2027 at 8:00pm go"
  upper_date  | "07-JAN-2027 8:00 am go"
  readings    | "lap 4:-.5,1e5,998µs"
  word        | "job dead"
  hash        | "job deadbeef"
  uuid        | "job 123e4567-abcd-12d3-face-426614174000 done"
  heading     | "lap 4:"
  time        | "lap 4:30"
  colored     | "\u{1b}[1;31mERROR\u{1b}[0m \t link  down\r"
  padded      | "[    5.1] wrote /tmp/tmp.XqRzK/out.bin in 1m30.5s"
}

fn named_sheet(form: Str, output: [u8]) -> Text {
  ruled_sheet("", ["otter", "lynx", "vole"].map(name => form.replace("NAME", name)), output)
}

test "a run that's cut in a date, a hash or a message with its own name has no departures" {
  form = "{each(Varied.all).text}\npurge\n{each(Varied.all).text}\n"
  whole = form.replace("NAME", "heron")
  for end in 0..=whole.size {
    expect named_sheet(form, whole.bytes[..end]).contains("No departures")
  }
}

test "a run that's cut in any of those messages has no departures if it was to be redrawn" {
  form = "{each(Varied.all).text}{each("\r", "\u{1b}[2K")}all is well\npurge\n"
  whole = form.replace("NAME", "heron")
  for end in 0..=whole.size {
    expect named_sheet(form, whole.bytes[..end]).contains("No departures")
  }
}

test "a run that's cut beside its name has no departures, even if that runs into a number" {
  line = each("rig NAME step STEP", "saved as NAME-STEP.csv", "at 10:00,NAME;STEP is ok")
  form = ["1", "2", "12"].map(step => "{line.replace("STEP", step)}\n").join("")
  whole = form.replace("NAME", each("heron", "honey-badger", "ab7", "7ab"))
  for end in 0..=whole.size {
    expect named_sheet(form, whole[..end]).contains("No departures")
  }
}

test "a run that dies on a progress line with its own name only ended early" {
  form = "session NAME loading\rready\n"
  expect named_sheet(form, "session heron loading").contains("No departures")
  expect named_sheet(form, "session heron has crashed").contains("UNEXPECTED")
}

test "an unfinished line is still compared if it's a whole message, or can't start one" {
  form = "session NAME opened\nsession NAME closed\nThu Jan 7 go\n"
  expect not named_sheet(form, each("session heron opened", "link heron op", "Thu is a holiday"))
    .contains("cut off")
}

test "a last line whose last word fits no known line is unexpected" {
  usual = "power on\nheater on\nvalve opened\ndone\n"
  for fatal in ["valve STUCK", "PANIC", "heater OVERTEMP!"] {
    expect first_of(usual, "power on\nheater on\n{fatal}")
      == some("UNEXPECTED at line 3 of standard error: {fatal}")
  }

  expect first_of(usual, "power on\nheater on\n{each("valve op", "val")}") is none
}

test "a last word has to fit an ignored line too, but anything fits a value" {
  references = ["a1x2k9q1zz", "7hq3m8w2pd", "zk4r5t6yub"].map(token => {
    "power on\nbus timeout, retrying\nheater on\ntoken {token} accepted\ndone\n"
  })

  (last, words) = each(
    ("bus FAULT", "UNEXPECTED at line 3"),
    ("bus time", "No departures"),
    ("token qwx", "No departures"),
  )
  expect ruled_sheet(`ignore "timeout, retrying"`, references, "power on\nheater on\n{last}")
    .contains(words)
}

// Whatever is between < and > is a value or a name.
const marked_lines: List<Text> = [
  "valve opened",
  "<12:00:01> valve is (nearly) open",
  "[<5.1>]pump=on,rate=<44>,state=good",
  "session <NAME> opened again",
  "job <123e4567-abcd-12d3-face-426614174000>: done",
  "wrote /tmp/<tmp.XqRzK>/out.bin",
]

test "a last line that leaves a known line's fixed text at any byte is unexpected" {
  marked = each(marked_lines)
  ending = each("", ", retrying", "\rall is well")
  form = "{marked.replace("<", "").replace(">", "")}{ending}\n"
  references = ["otter", "lynx", "vole"].map(name => form.replace("NAME", name))
  for end in 0..=marked.size {
    (start, rest) = (marked[..end], marked[end..])
    is_in_value = start.count("<") > start.count(">")
    if is_in_value or start.ends_with(">") or rest.trim().starts_with("<") { continue }

    own = start.replace("<", "").replace(">", "").replace("NAME", "heron")
    expect ruled_sheet(`ignore "retrying"`, references, "{own}STUCK").contains("UNEXPECTED")
  }
}

test "a run that's cut where a word looks like a value, or a value like a word, has no departures" {
  whole = each(
    "10:00 AMBER alert\n",
    "10:00 ESTÁ listo\n",
    "a deadbeetle found\n",
    "unit abc123x up\n",
    "unit 1 FEB20270x up\n",
    "T2027FEB_12 up\n",
    "id 7{"x".repeat(50)}2y9z ok\n",
    "id {"x".repeat(50)}7w2y9z ok\n",
  )
  for end in 0..=whole.size {
    expect ruled_sheet("", [whole], whole.bytes[..end]).contains("No departures")
  }
}

// Bits of the things that a shape treats specially.
const pieces =
  " | | |\n|\n|\r|7|12|.|,|:|-|[|=|e|m|s|T|go|dead|0x|Thu|Jan|PM|/tmp/|\u{1b}[0m|\u{1b}]0;|\u{7}"

// The seed is fixed, since about one log in 300,000 meets README.md's limit on random tokens.
test "a reference of odd pieces that's cut at any byte has no departures" {
  var rng = random.new(1)
  choices = pieces.split('|').list()
  for _ in 0..1000 {
    whole = List.filled_by(rng.below(30), _ => choices[rng.below(choices.size)]).join("")
    for end in 0..=whole.size {
      expect stream_sheet(whole, whole[..end]).contains("No departures")
    }
  }
}

test "a run that's cut in a line with other padding has no departures" {
  form = each("temp:VALUE C is fine\n", "t:VALUE session NAME opened\n", "VALUE% loading\rloaded\n")
  (usual, own) = each((" 5", "55"), ("55", " 5"), ("5 ", "55"), ("55", "5 "))
  whole = form.replace("NAME", "heron").replace("VALUE", own)
  for end in 0..=whole.size {
    expect named_sheet(form.replace("VALUE", usual), whole[..end]).contains("No departures")
  }
}

test "a run that's cut in a long line with a spinner at its end has no departures" {
  whole = "{"ok still busy\u{1b}[10D".repeat(120)}done\n"
  for end in 0..=whole.size by 7 {
    expect stream_sheet(whole, whole[..end]).contains("No departures")
  }
}

test "a run that's cut in another day's date has no departures" {
  (usual, own) = each(
    ("SUNDAY, 31 JANUARY 2027", "WEDNESDAY, 15 SEPTEMBER 2027"),
    ("Sun 2027-Jan-31", "Mon 2027-Feb-01"),
    ("sun 31 jan, 2027", "wed 1 sept, 2027"),
    ("SUN 2027JAN31", "WED 2027DEC01"),
    ("Sun31Jan2027", "Mon01Feb2027"),
    ("log31Jan 2027", "log01Feb 2027"),
    ("stage 1 SEP 12345", "stage 2 SEP 20270"),
    ("SUN 1234 DEC 12.5", "SUN 2027 DEC 31.5"),
  )
  whole = "{own} on\nat {own} off\n"
  for end in 0..=whole.size {
    expect first_of("{usual} on\nat {usual} off\n", whole[..end]) is none
  }
}

const zoned_lines: List<Text> = [
  "10:00:01 ZONE",
  "Fri Mar 26 10:00:01 ZONE 2027 go",
  "[2:10 PM ZONE] session NAME opened",
  "session NAME opened at 8:00pm ZONE",
  "session NAME at 10:00 ZONE is loading\rloaded",
]

// What a sheet concludes, without the lines that it quotes at its end.
fn verdict(form: Str, output: Str) -> Text { named_sheet(form, output).cut_text("Last lines").0 }

test "a run that's cut in any zone's name gets the verdict of one that's cut just before it" {
  line = each(zoned_lines)
  zone = each("UTC", "GMT", "BST", "IST", "CEST", "EST", "MDT", "PST", "AKDT", "JST", "NZST")
  ahead = line.cut_text("ZONE").0
  own = "on\n{ahead.replace("NAME", "heron")}"
  for size in 1..zone.size {
    // A later message looks just like the unfinished line.
    form = "on\n{line.replace("ZONE", "CET")}\npurge\n{ahead}{zone[..size]}\n"
    expect verdict(form, "{own}{zone[..size]}") == verdict(form, own)
    whole = form.replace("NAME", "heron").replace("CET", zone)
    for end in 0..=whole.size { expect verdict(form, whole[..end]).contains("No departures") }
  }
}

test "a run that's cut where a longer word spells a zone has no departures" {
  line = each(zoned_lines)
  form = "{line.replace("ZONE", "ESTABLISHED")}\npurge\n{line.replace("ZONE", "CET")}\n"
  whole = form.replace("NAME", "heron")
  for end in 0..=whole.size { expect verdict(form, whole[..end]).contains("No departures") }
}

test "a run that's cut in a line that would have been ignored has no departures" {
  form = "on\n{each(Varied.all).text}, retrying\non again, retrying\npurge\non again\n"
  references = ["otter", "lynx", "vole"].map(name => form.replace("NAME", name))
  whole = form.replace("NAME", "heron")
  for end in 0..=whole.size {
    expect ruled_sheet(`ignore "retrying"`, references, whole.bytes[..end])
      .contains("No departures")
  }
}

// Draws rules whose texts are bits of this output.
fn draw_rules(edit rng: random.Rng, output: Str) -> Text {
  var file = ""
  for _ in 0..1 + rng.below(3) {
    (action, count) = [("ignore", 1), ("mask", 1), ("mask", 2), ("watch", 1)][rng.below(4)]
    texts = List.filled_by(count, _ => {
      json.quote(output[rng.below(output.size)..].first_bytes(1 + rng.below(3)))
    })

    file.add("{action} {texts.join(" ")}\n")
  }

  file
}

// The seed is fixed for the same limit on tokens as above.
test "a reference that's cut at any byte has no departures, whatever the rules" {
  var rng = random.new(1)
  choices = pieces.split('|').list() + ["10:00 ", "CET", "\u{8}"]
  for _ in 0..1000 {
    whole = List.filled_by(1 + rng.below(30), _ => choices[rng.below(choices.size)]).join("")
    file = draw_rules(edit rng, whole)
    for end in 0..=whole.size {
      expect ruled_sheet(file, [whole, whole], whole[..end]).contains("No departures")
    }
  }
}
