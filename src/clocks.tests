import ./made_up { valve_steps }
import ./shape { shape_text }
import ./sheet { stream_sheet }

const zone_names = "UTC GMT BST IST CET CEST EET EEST EST EDT CST CDT MST MDT PST PDT "
  + "AKST AKDT JST ACST ACDT AEST AEDT NZST NZDT"

test "any zone's name after any time of day is a slot of its own" {
  ahead =
    each("", "[", "at=", "at:", "Fri Mar 26 ", "2027-03-26T", "26/Mar/2027:", "8:00-", "wait...")
  time = each("9:05", "23:59", "00:00:00", "9:5:3", "23:59:60.250", "10:00:01,5", "10:00.5")
  half_day = each("", "PM", " AM", " pm")
  for zone in zone_names.words() {
    for (gap, behind) in [(" ", ""), ("   ", " 2027 go"), (" ", "]go"), (" ", "│go")] {
      expect shape_text("{ahead}{time}{half_day}{gap}{zone}{behind}")
        == shape_text("{ahead}{time}{half_day} 7{behind}")
    }
  }
}

test "a zone's name is kept anywhere else, and so is any other word after a time" {
  for zone in zone_names.words() {
    for ahead in [
      "", "mode ", "10 ", "10.00 ", "5 PM ", ":00 ", "10: ", "3:1 ", "ch1:30 ", "10.0.0.1:22 ",
      "8080:80 ", "10:00", "10:00, ", "[10:00] ", "10:00 (", "10:00 2027 ", "10:00 go ",
    ] {
      expect shape_text("{ahead}{zone}").ends_with(zone)
    }

    for word in ["{zone}X", "X{zone}", "{zone}_ON", "{zone}Á", zone.lower_ascii(), "WET", "ABORT"] {
      expect shape_text("10:00:01 {word} go") == "# {word} go"
    }

    expect shape_text("10:00 {zone}5 10:00 UTC {zone}") == "# {zone}# # # {zone}"
  }
}

// These steps, as date(1) would stamp them.
fn dated_steps(day: Str, zone: Str, steps: [Int]) -> Text {
  steps.map(at => "{day} 10:00:0{at} {zone} 2027 {valve_steps[at]}\n").join("")
}

const winter_run = dated_steps("Fri Mar 26", "CET", [0, 1, 2, 3, 4])

test "a skip is the only departure of the first run in summer time" {
  expect stream_sheet(winter_run, dated_steps("Mon Mar 29", "CEST", [0, 2, 3])).trim() == """
    STANDARD OUTPUT (3 lines)

      Earliest departures
      1. SKIPPED before line 2. Ahead of "# # # # # # valve opened", every reference has:
           "# # # # # # heater on"
               1 | Mon Mar 29 10:00:00 CEST 2027 power on
             > 2 | Mon Mar 29 10:00:02 CEST 2027 valve opened
               3 | Mon Mar 29 10:00:03 CEST 2027 valve closed

      Not reached (nothing on this stream shows that the run went past these)
         "# # # # # # power off"

      Last lines
               1 | Mon Mar 29 10:00:00 CEST 2027 power on
               2 | Mon Mar 29 10:00:02 CEST 2027 valve opened
               3 | Mon Mar 29 10:00:03 CEST 2027 valve closed
    """
}

test "a run during which the zone changes has no departures" {
  usual = List.filled_by(5, at => "[2:1{at} PM PST] {valve_steps[at]}\n").join("")
  own = "[1:58 AM PST] power on\n[1:59 AM PST] heater on\n[3:00 AM PDT] valve opened\n"
  sheet = stream_sheet(usual, own)
  expect sheet.contains("No departures")
  expect sheet.contains("these)\n     \"[# # #] valve closed\"\n     \"[# # #] power off\"\n\n")
}

test "a run that's cut in a new zone's name only ended early" {
  own = "{dated_steps("Mon Mar 29", "CEST", [0, 1])}Mon Mar 29 10:00:02 CES"
  sheet = stream_sheet(winter_run, own)
  expect sheet.contains("No departures") and sheet.contains("may be cut off")
  expect sheet.contains("these)\n     \"# # # # # # valve opened\"\n")
}

test "other words after a time still differ, and so do zones' names elsewhere" {
  sheet = stream_sheet(
    "10:00:00 power on\n10:00:01 START pump\n10:00:02 filter mode EST\n",
    "14:00:00 power on\n14:00:01 ABORT pump\n14:00:02 filter mode CST\n",
  )
  expect sheet.contains("UNEXPECTED at line 2.") and sheet.contains("> 3 | 14:00:02 filter")
  expect sheet.contains("these)\n     \"# START pump\"\n     \"# filter mode EST\"\n")
}
