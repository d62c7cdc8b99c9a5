import ./made_up { learner_of }
import ./rules

pub fn ruled_sheet(file: Str, references: [Text], output: [u8]) -> Text {
  var matches = Matches.new(rules.parse(file)), page = Page.new(false)
  write_stream(edit page, :stdout, learner_of(references, file), output, none, edit matches)
  page.text
}

pub fn stream_sheet(reference: Str, output: Str) -> Text {
  ruled_sheet("", [reference, reference], output)
}

pub fn first_of(reference: Str, output: [u8]) -> Text? {
  first_departure(:stderr, learner_of([reference]), output, none)
}

test "a first departure names the first event that's missing or late" {
  usual = "on\npump\nheater\nvalve\n"
  expect first_of(usual, "on\nvalve\n") == some(`SKIPPED before line 2 of standard error: "pump"`)
  expect first_of(usual, "on\nvalve\npump\nheater\n")
    == some(`OUT OF ORDER at line 2 of standard error: "pump"`)
  expect first_of(usual, "on\npump\nhea") is none
}

test "a first departure is shown and cut as on a short sheet" {
  long = "x".repeat(159)
  expect first_of("{long}é\non\n", "on\n")
    == some("SKIPPED before line 1 of standard error: \"{long}...\"")
  expect first_of("on\n", "{long}é\n") == some("UNEXPECTED at line 1 of standard error: {long}...")
  expect first_of("on\n", concat(["\nwait\r  \u{1b}[31mfuse\tblown\u{202e}", [0xff], " \r\n"]))
    == some("UNEXPECTED at line 2 of standard error:   fuse blown\u{fffd}\u{fffd}")
}

test "a spinner that turns for longer than usual isn't a departure" {
  turn = each("|\u{8}/\u{8}", "wait\u{1b}[4D", "\u{1b}7wait\u{1b}8", "wait\u{1b}[2K\u{1b}[1Gpump ")
  expect stream_sheet("pump {turn.repeat(2)}done\ngo\n", "pump {turn.repeat(5)}done\ngo\n")
    .contains("No departures")
}

test "a line that was erased isn't expected" {
  expect stream_sheet("waiting\r\u{1b}[K\ngo\n", "\ngo\n").contains("No departures")
}

pub const valve_steps: List<Text> = [
  "power on", "heater on", "valve opened", "valve closed", "power off",
]

// These steps, as date(1) would stamp them.
fn dated_steps(day: Str, zone: Str, steps: [Int]) -> Text {
  steps.map(at => "{day} 10:00:0{at} {zone} 2027 {valve_steps[at]}\n").join("")
}

const winter_run = dated_steps("Fri Mar 26", "CET", [0, 1, 2, 3, 4])

test "a skip is the only departure of the first run in summer time" {
  expect stream_sheet(winter_run, dated_steps("Mon Mar 29", "CEST", [0, 2, 3])).trim() == """
    STANDARD OUTPUT (3 lines)

      Earliest departures
      1. SKIPPED before line 2. Ahead of "# # # # # # valve opened", every reference has:
           "# # # # # # heater on"
               1 | Mon Mar 29 10:00:00 CEST 2027 power on
             > 2 | Mon Mar 29 10:00:02 CEST 2027 valve opened
               3 | Mon Mar 29 10:00:03 CEST 2027 valve closed

      Not reached (nothing on this stream shows that the run went past these)
         "# # # # # # power off"

      Last lines
               1 | Mon Mar 29 10:00:00 CEST 2027 power on
               2 | Mon Mar 29 10:00:02 CEST 2027 valve opened
               3 | Mon Mar 29 10:00:03 CEST 2027 valve closed
    """
}

test "a run during which the zone changes has no departures" {
  usual = List.filled_by(5, at => "[2:1{at} PM PST] {valve_steps[at]}\n").join("")
  own = "[1:58 AM PST] power on\n[1:59 AM PST] heater on\n[3:00 AM PDT] valve opened\n"
  sheet = stream_sheet(usual, own)
  expect sheet.contains("No departures")
  expect sheet.contains("these)\n     \"[# # #] valve closed\"\n     \"[# # #] power off\"\n\n")
}

test "a run that's cut in a new zone's name only ended early" {
  own = "{dated_steps("Mon Mar 29", "CEST", [0, 1])}Mon Mar 29 10:00:02 CES"
  sheet = stream_sheet(winter_run, own)
  expect sheet.contains("No departures") and sheet.contains("may be cut off")
  expect sheet.contains("these)\n     \"# # # # # # valve opened\"\n")
}

test "other words after a time still differ, and so do zones' names elsewhere" {
  sheet = stream_sheet(
    "10:00:00 power on\n10:00:01 START pump\n10:00:02 filter mode EST\n",
    "14:00:00 power on\n14:00:01 ABORT pump\n14:00:02 filter mode CST\n",
  )
  expect sheet.contains("UNEXPECTED at line 2.") and sheet.contains("> 3 | 14:00:02 filter")
  expect sheet.contains("these)\n     \"# START pump\"\n     \"# filter mode EST\"\n")
}

test "a run in a new month is only accused of what it did" {
  usual = """
    31 JAN 2027 10:00:01 power on
    2027 JAN 31 10:00:01 pump started
    31Jan2027 10:00:01 heater on
    Sun 31-JAN-2027 10:00:01 valve opened
    Sun 2027 Jan 31 10:00:01 valve closed
    """
  own = usual.replace("31", "01").replace("JAN", "FEB").replace("Jan", "Feb").replace("Sun", "Mon")
  reference = "{usual}\nstage 1 SEP 2\ndone\n"
  for end in 0..=own.size { expect first_of(reference, own[..end]) is none }
  expect first_of(reference, "{own}\ndone\n")
    == some(`SKIPPED before line 6 of standard error: "stage # SEP #"`)
  expect first_of(reference, "{own}\nstage 1 DEC 2\n")
    == some("UNEXPECTED at line 6 of standard error: stage 1 DEC 2")
}
