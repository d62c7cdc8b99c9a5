// Recognizes the names in a whole date, which has a month between a day and a four-digit year. Such
// a date is seldom anything else, so its names may be in any case, and may touch its numbers.

pub const weekdays = with_abbreviations("Monday Tuesday Wednesday Thursday Friday Saturday Sunday")

pub const months = with_abbreviations(
  "January February March April May June July August September October November December"
)

const month_spellings: List<Text> = months + ["Sept"]

fn with_abbreviations(names: Str) -> List<Text> {
  names.words().list().flat_map(name => [copy name, copy name[..3]])
}

const digits = ascii_set("0123456789")
const letters = ascii_set_where(c => c is 'a'..='z' | 'A'..='Z')
const non_letters = ascii_set_where(c => c is not 'a'..='z' | 'A'..='Z')

// Between two parts of a date, there may be one of these, and then spaces.
const separators = ascii_set("-/.,_")

// Returns where the month that starts at `at` ends, or none unless it's in a whole date. It takes
// in the next number if it touches the year or the number before it, since 01Feb2027 and Feb2027
// are also hashes, and each has to be one value either way.
pub fn month_end(line: [u8], at: Size) -> Size? {
  end = line.skip(at, letters)
  if end - at < 3 { return none }
  after = number_after(line, end)
  if after.is_empty() { return none }

  before = number_before(line, at)
  is_between = (is_day(before) and after.size == 4) or (before.size == 4 and is_day(after))
  if not (is_between and is_spelled(line[at..end], month_spellings)) { return none }

  is_joined = line[at - 1].is_digit() or (after.size == 4 and line[end].is_digit())
  if is_joined { past_gap(line, end) + after.size } else { end }
}

// Like `month_end`, but the name may also be a weekday that leads a whole date.
pub fn name_end(line: [u8], at: Size) -> Size? {
  end = line.skip(at, letters)
  if end - at < 3 { return none }
  number = past_gap(line, end)
  number_end = line.skip(number, digits)
  if number_end == number { return none }

  leads_date = month_end(line, past_gap(line, number_end)) is not none
  if leads_date and is_spelled(line[at..end], weekdays) { end } else { month_end(line, at) }
}

// Whether the end of an unfinished line may be the start of such a month or weekday, and of the
// rest of its date.
pub fn may_start_with(tail: [u8]) -> Bool {
  name = tail[..tail.skip(0, letters)]
  if name.size == tail.size { return starts_one(name, weekdays + month_spellings) }
  next = tail[name.size..].trim_chars(non_letters)
  (is_spelled(name, month_spellings) and next.is_empty())
    or (is_spelled(name, weekdays) and starts_one(next, month_spellings))
}

fn past_gap(line: [u8], at: Size) -> Size {
  line.skip(if line.get(at) is some(byte) and separators.has(byte) { at + 1 } else { at }, " ")
}

// Returns no digits for a reading, as in "DEC 12.5".
fn number_after(line: [u8], end: Size) -> [u8] {
  rest = line[past_gap(line, end)..]
  size = rest.skip(0, digits)
  if line.get(end) == some(' ') and rest[size..] is ['.', '0'..='9', ..] {
    []
  } else {
    rest[..size]
  }
}

// Returns no digits for the end of a time or a reading, as in "10:00:01 SEP".
fn number_before(line: [u8], at: Size) -> [u8] {
  var text = line[..at].trim_end()
  if text.last() is some(byte) and separators.has(byte) { text = text[..text.size - 1] }
  ahead = text.trim_end_chars(digits)
  if ahead is [.., '0'..='9', ':' | '.'] { [] } else { text[ahead.size..] }
}

fn is_day(number: [u8]) -> Bool { number.size <= 2 and number.parse_digits(10) is some(1..=31) }

fn is_spelled(word: [u8], names: [Text]) -> Bool {
  names.any(name => word.equals_no_case_ascii(name))
}

fn starts_one(word: [u8], names: [Text]) -> Bool {
  names.any(name => word.equals_no_case_ascii(name.first_bytes(word.size)))
}
