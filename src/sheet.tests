import ./made_up { learner_of }
import ./rules

pub fn ruled_sheet(file: Str, references: [Text], output: [u8]) -> Text {
  var matches = Matches.new(rules.parse(file)), page = Page.new(false)
  write_stream(edit page, :stdout, learner_of(references, file), output, none, edit matches)
  page.text
}

pub fn stream_sheet(reference: Str, output: Str) -> Text {
  ruled_sheet("", [reference, reference], output)
}

pub fn first_of(reference: Str, output: [u8]) -> Text? {
  first_departure(:stderr, learner_of([reference]), output, none)
}

test "a first departure names the first event that's missing or late" {
  usual = "on\npump\nheater\nvalve\n"
  expect first_of(usual, "on\nvalve\n") == some(`SKIPPED before line 2 of standard error: "pump"`)
  expect first_of(usual, "on\nvalve\npump\nheater\n")
    == some(`OUT OF ORDER at line 2 of standard error: "pump"`)
  expect first_of(usual, "on\npump\nhea") is none
}

test "a first departure is shown and cut as on a short sheet" {
  long = "x".repeat(159)
  expect first_of("{long}é\non\n", "on\n")
    == some("SKIPPED before line 1 of standard error: \"{long}...\"")
  expect first_of("on\n", "{long}é\n") == some("UNEXPECTED at line 1 of standard error: {long}...")
  expect first_of("on\n", concat(["\nwait\r  \u{1b}[31mfuse\tblown\u{202e}", [0xff], " \r\n"]))
    == some("UNEXPECTED at line 2 of standard error:   fuse blown\u{fffd}\u{fffd}")
}

test "a spinner that turns for longer than usual isn't a departure" {
  turn = each("|\u{8}/\u{8}", "wait\u{1b}[4D", "\u{1b}7wait\u{1b}8", "wait\u{1b}[2K\u{1b}[1Gpump ")
  expect stream_sheet("pump {turn.repeat(2)}done\ngo\n", "pump {turn.repeat(5)}done\ngo\n")
    .contains("No departures")
}

test "a line that was erased isn't expected" {
  expect stream_sheet("waiting\r\u{1b}[K\ngo\n", "\ngo\n").contains("No departures")
}
