import random
import ./screen

fn shape_text(line: Str) -> Text {
  var numbers = Numbers.new()
  text(of(screen.visible(line), edit numbers))
}

test "times, readings and identifiers become slots" {
  expect shape_text("2027-01-07T20:32:11.5+01:00 bus at 27.9V") == "# bus at #V"
  expect shape_text("Thu Jan  7 08:32:11 PM UTC 2027 go") == "# # # # # # # go"
  expect shape_text("Thu, 07 Jan 2027 go") == "#, # # # go"
  expect shape_text("drift -1.5e-3, then +2") == "drift #, then #"
  expect shape_text("took 998ms") == shape_text("took 1m30.5s")
  expect shape_text("at 0x7ffe12ab in 3fa9c1e") == "at # in #"
  expect shape_text("job 123e4567-abcd-12d3-face-426614174000.") == "job #."
  expect shape_text("wrote /tmp/tmp.XqRzK/out.bin") == "wrote /tmp/#/out.bin"
  expect shape_text("token k3Jq8zP1mQ") == "token #"
  expect shape_text("id 12345678") == shape_text("id 1234abcd")
}

// As strftime writes them.
const date_formats: List<Text> = [
  "%a %b %e %H:%M:%S %Y",
  "%a, %d %b %Y %H:%M",
  "%a %Y-%m-%d %H:%M:%S UTC",
  "%a %m/%d/%Y %H:%M%p",
  "%a, %d.%m.%Y",
  "%A, %B %e, %Y at %H:%M %p",
  "%A %d %B %Y, %H:%M %P",
  "%a %B %d %H:%M%P",
  "%d-%b-%Y",
  "%d-%^b-%Y",
  "[%d/%b/%Y:%H:%M:%S]",
]

const month_names =
  "January February March April May June July August September October November December"

fn draw_date(edit rng: random.Rng, format: Str) -> Text {
  (day, month, half) = (1 + rng.below(28), rng.below(12), ["AM", "PM"][rng.below(2)])
  day_name = "Monday Tuesday Wednesday Thursday Friday Saturday Sunday".words().list()[rng.below(7)]
  month_name = month_names.words().list()[month]
  format
    .replace("%a", day_name[..3])
    .replace("%A", day_name)
    .replace("%b", month_name[..3])
    .replace("%^b", month_name[..3].upper_ascii())
    .replace("%B", month_name)
    .replace("%d", day.zero_pad(2))
    .replace("%e", "{day}".pad_start(2))
    .replace("%m", (month + 1).zero_pad(2))
    .replace("%Y", "{2000 + rng.below(99)}")
    .replace("%H", rng.below(24).zero_pad(2))
    .replace("%M", rng.below(60).zero_pad(2))
    .replace("%S", rng.below(60).zero_pad(2))
    .replace("%p", half)
    .replace("%P", half.lower_ascii())
}

test "any two dates in one format have the same shape" (seed: u32) {
  var rng = random.new(seed)
  for format in date_formats {
    (one, other) = (draw_date(edit rng, format), draw_date(edit rng, format))
    expect shape_text("{one} go") == shape_text("{other} go")
  }
}

// A month between a day and a year, with or without a weekday.
fn draw_format(edit rng: random.Rng) -> Text {
  gaps = ["", "", " ", " ", "-", "/", ".", "_", ", ", ". "]
  var fields = [["%d", "%e"][rng.below(2)], ["%b", "%B"][rng.below(2)], "%Y"]
  if rng.below(2) == 0 { fields.reverse() }
  weekday = ["", "", "%a ", "%A, ", "%a"][rng.below(5)]
  "{weekday}{fields[0]}{gaps[rng.below(10)]}{fields[1]}{gaps[rng.below(10)]}{fields[2]}"
}

test "nothing is left of a whole date, however it's written" (seed: u32) {
  var rng = random.new(seed)
  for form in ["DATE", "DATE 10:00:01", "[DATE:10:00]", "10:00 DATE;", "7/DATE_3"] {
    format = draw_format(edit rng)
    (one, other) = (draw_date(edit rng, format), draw_date(edit rng, format))
    for dates in [[one, other], [one.upper_ascii(), other.lower_ascii()]] {
      shapes = dates.map(date => shape_text(form.replace("DATE", date)).replace(" ", ""))
      expect shapes[0] == shapes[1] and shapes[0].find_in(letters) is none
    }
  }
}

test "a date without spaces is one value, even if its day is padded or it could be a hash" {
  expect shape_text(each("2027Jan 5", "2027Feb 5", "2027Feb15", "31JAN2027", "1dec2027")) == "#"
  expect shape_text("1dec2027ab") == "#"
}

test "a month's name in capitals is kept unless it's between a day and a year" {
  capitals = month_names.upper_ascii()
  for month in capitals.words().list().flat_map(name => [copy name, copy name[..3]]) {
    for (before, after) in [
      ("stage 1", "2"),
      ("1", "202"),
      ("1", "20270"),
      ("2027", "2028"),
      ("2027", "123"),
      ("45", "2027"),
      ("0", "2027"),
      ("", "2027"),
      ("1", ""),
      ("10:00:01", "1500"),
      ("0.1234", "2"),
      ("1234", "-5"),
      ("1234", "12.5"),
    ] {
      expect shape_text("SUN {before} {month} {after}").words().has(month)
      expect shape_text("SUN {before} {month} {after}").starts_with("SUN")
    }
  }
}

const zone_names = "UTC GMT BST IST CET CEST EET EEST EST EDT CST CDT MST MDT PST PDT "
  + "AKST AKDT JST ACST ACDT AEST AEDT NZST NZDT"

test "any zone's name after any time of day is a slot of its own" {
  ahead =
    each("", "[", "at=", "at:", "Fri Mar 26 ", "2027-03-26T", "26/Mar/2027:", "8:00-", "wait...")
  time = each("9:05", "23:59", "00:00:00", "9:5:3", "23:59:60.250", "10:00:01,5", "10:00.5")
  half_day = each("", "PM", " AM", " pm")
  for zone in zone_names.words() {
    for (gap, behind) in [(" ", ""), ("   ", " 2027 go"), (" ", "]go"), (" ", "│go")] {
      expect shape_text("{ahead}{time}{half_day}{gap}{zone}{behind}")
        == shape_text("{ahead}{time}{half_day} 7{behind}")
    }
  }
}

test "a zone's name is kept anywhere else, and so is any other word after a time" {
  for zone in zone_names.words() {
    for ahead in [
      "", "mode ", "10 ", "10.00 ", "5 PM ", ":00 ", "10: ", "3:1 ", "ch1:30 ", "10.0.0.1:22 ",
      "8080:80 ", "10:00", "10:00, ", "[10:00] ", "10:00 (", "10:00 2027 ", "10:00 go ",
    ] {
      expect shape_text("{ahead}{zone}").ends_with(zone)
    }

    for word in ["{zone}X", "X{zone}", "{zone}_ON", "{zone}Á", zone.lower_ascii(), "WET", "ABORT"] {
      expect shape_text("10:00:01 {word} go") == "# {word} go"
    }

    expect shape_text("10:00 {zone}5 10:00 UTC {zone}") == "# {zone}# # # {zone}"
  }
}

const readings = "0 17 -3 +4 1,024 0.5 -0.25 .5 -.5 1e5 1.5e3 -2.5e-07 3E+8 998µs 4μs -1.5ms 1m30s"

test "any two readings in one place have the same shape" {
  for form in ["at A V", "x=A;", "(A,B)", "A, B", "ch1:A", "[A B]", "A/B"] {
    for one in readings.words() {
      for other in readings.words() {
        expect shape_text(form.replace("A", one).replace("B", other))
          == shape_text(form.replace("A", "1").replace("B", "1"))
      }
    }
  }

  expect shape_text("at 0X7FAB") == shape_text("at 0XC0")
}

test "the words of a message are kept" {
  expect shape_text("Sun sensor faded, Sat 2 lost") == "Sun sensor faded, Sat # lost"
  expect shape_text("May I add valve-3 to RW2?") == "May I add valve-# to RW#?"
  expect shape_text("Sun 45.2 deg, Sat 2/4 up, DEC -5") == "Sun # deg, Sat #/# up, DEC #"
  expect shape_text("I am waiting...5 left, see a.5") == "I am waiting...# left, see a.#"
  expect shape_text("température élevée") == "température élevée"
}

test "colors, padding and redrawing make no difference" {
  expect shape_text("\u{1b}[1;31mERROR\u{1b}[0m \t link  down\r") == "ERROR link down"
  expect shape_text("\u{1b}]0;title\u{7}ready\u{1b}(B") == "ready"
  expect shape_text("10% loading\r\u{1b}[Kloaded") == "loaded"
  expect shape_text("[    5.1] up") == shape_text("[125.25] up")
  expect shape_text(" \t\r") == ""
}

test "only whole numbers are kept, alone or joined by dots" {
  var numbers = Numbers.new()
  _ = of("12:30 step 4/10 took 5ms at -2, 99999999999", edit numbers)
  _ = of("007 00 04.10 v2.1.3. -4.2 4.2s 1,024.5 1.5e-3 1.2-3 /tmp/1..2", edit numbers)
  expect List.filled_by(numbers.size(), at => (numbers.get(at) else "#").utf8_lossy()).join(" ")
    == "# 4 10 # # # 7 0 04.10 2.1.3 # # # # # #"
}

table Piece | text: Str {
  digit     | "7"
  word      | "abcdef"
  unit      | "s"
  dash      | "-"
  space     | " "
  month     | "Jan"
  temp      | "/tmp/"
  hex       | "0x"
  escape    | "\u{1b}"
  bracket   | "["
  title     | "]"
  marker    | "\u{1}"
}

test "each slot has one number, whatever the line" (pieces: List<Piece>, bytes: List<u8>) {
  var numbers = Numbers.new()
  shape =
    of(screen.visible(concat([pieces.map(piece => piece.text).join(""), bytes])), edit numbers)
  expect shape.count(b => b == slot) == numbers.size()
  expect not shape.any(b => b.is_digit())
}
