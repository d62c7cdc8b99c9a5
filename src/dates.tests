import random
import ./shape { shape_text }
import ./sheet { first_of }

// As strftime writes them.
const date_formats: List<Text> = [
  "%a %b %e %H:%M:%S %Y",
  "%a, %d %b %Y %H:%M",
  "%a %Y-%m-%d %H:%M:%S UTC",
  "%a %m/%d/%Y %H:%M%p",
  "%a, %d.%m.%Y",
  "%A, %B %e, %Y at %H:%M %p",
  "%A %d %B %Y, %H:%M %P",
  "%a %B %d %H:%M%P",
  "%d-%b-%Y",
  "%d-%^b-%Y",
  "[%d/%b/%Y:%H:%M:%S]",
]

const month_names =
  "January February March April May June July August September October November December"

fn draw_date(edit rng: random.Rng, format: Str) -> Text {
  (day, month, half) = (1 + rng.below(28), rng.below(12), ["AM", "PM"][rng.below(2)])
  day_name = "Monday Tuesday Wednesday Thursday Friday Saturday Sunday".words().list()[rng.below(7)]
  month_name = month_names.words().list()[month]
  format
    .replace("%a", day_name[..3])
    .replace("%A", day_name)
    .replace("%b", month_name[..3])
    .replace("%^b", month_name[..3].upper_ascii())
    .replace("%B", month_name)
    .replace("%d", day.zero_pad(2))
    .replace("%e", "{day}".pad_start(2))
    .replace("%m", (month + 1).zero_pad(2))
    .replace("%Y", "{2000 + rng.below(99)}")
    .replace("%H", rng.below(24).zero_pad(2))
    .replace("%M", rng.below(60).zero_pad(2))
    .replace("%S", rng.below(60).zero_pad(2))
    .replace("%p", half)
    .replace("%P", half.lower_ascii())
}

test "any two dates in one format have the same shape" (seed: u32) {
  var rng = random.new(seed)
  for format in date_formats {
    (one, other) = (draw_date(edit rng, format), draw_date(edit rng, format))
    expect shape_text("{one} go") == shape_text("{other} go")
  }
}

// A month between a day and a year, with or without a weekday.
fn draw_format(edit rng: random.Rng) -> Text {
  gaps = ["", "", " ", " ", "-", "/", ".", "_", ", ", ". "]
  var fields = [["%d", "%e"][rng.below(2)], ["%b", "%B"][rng.below(2)], "%Y"]
  if rng.below(2) == 0 { fields.reverse() }
  weekday = ["", "", "%a ", "%A, ", "%a"][rng.below(5)]
  "{weekday}{fields[0]}{gaps[rng.below(10)]}{fields[1]}{gaps[rng.below(10)]}{fields[2]}"
}

test "nothing is left of a whole date, however it's written" (seed: u32) {
  var rng = random.new(seed)
  for form in ["DATE", "DATE 10:00:01", "[DATE:10:00]", "10:00 DATE;", "7/DATE_3"] {
    format = draw_format(edit rng)
    (one, other) = (draw_date(edit rng, format), draw_date(edit rng, format))
    for dates in [[one, other], [one.upper_ascii(), other.lower_ascii()]] {
      shapes = dates.map(date => shape_text(form.replace("DATE", date)).replace(" ", ""))
      expect shapes[0] == shapes[1] and shapes[0].find_in(letters) is none
    }
  }
}

test "a date without spaces is one value, even if its day is padded or it could be a hash" {
  expect shape_text(each("2027Jan 5", "2027Feb 5", "2027Feb15", "31JAN2027", "1dec2027")) == "#"
  expect shape_text("1dec2027ab") == "#"
}

test "a month's name in capitals is kept unless it's between a day and a year" {
  capitals = month_names.upper_ascii()
  for month in capitals.words().list().flat_map(name => [copy name, copy name[..3]]) {
    for (before, after) in [
      ("stage 1", "2"),
      ("1", "202"),
      ("1", "20270"),
      ("2027", "2028"),
      ("2027", "123"),
      ("45", "2027"),
      ("0", "2027"),
      ("", "2027"),
      ("1", ""),
      ("10:00:01", "1500"),
      ("0.1234", "2"),
      ("1234", "-5"),
      ("1234", "12.5"),
    ] {
      expect shape_text("SUN {before} {month} {after}").words().has(month)
      expect shape_text("SUN {before} {month} {after}").starts_with("SUN")
    }
  }
}

test "a run in a new month is only accused of what it did" {
  usual = """
    31 JAN 2027 10:00:01 power on
    2027 JAN 31 10:00:01 pump started
    31Jan2027 10:00:01 heater on
    Sun 31-JAN-2027 10:00:01 valve opened
    Sun 2027 Jan 31 10:00:01 valve closed
    """
  own = usual.replace("31", "01").replace("JAN", "FEB").replace("Jan", "Feb").replace("Sun", "Mon")
  reference = "{usual}\nstage 1 SEP 2\ndone\n"
  for end in 0..=own.size { expect first_of(reference, own[..end]) is none }
  expect first_of(reference, "{own}\ndone\n")
    == some(`SKIPPED before line 6 of standard error: "stage # SEP #"`)
  expect first_of(reference, "{own}\nstage 1 DEC 2\n")
    == some("UNEXPECTED at line 6 of standard error: stage 1 DEC 2")
}
