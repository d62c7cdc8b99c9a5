// Recognizes the months and weekdays that are part of a date. Their neighbors decide, since "Sun",
// "Sat" and "DEC" mean other things to a spacecraft. The first of these rules that fits takes a
// name:
//
//   is_loose_month    a month as listed, just before a number    Jan 7, 07-Jan-27, 07 Jan 2027
//                     or in capitals between dashes              07-JAN-27, 07-JAN-2027
//   is_loose_weekday  a weekday as listed, just before a month   Thu Jan 7, Thu, 07 Jan
//                     as listed, or a date in numbers            Thu 2027-01-07
//   whole_name_end    a weekday before a whole date              THU 07 JAN 2027, Thu 07-JAN-2027
//   whole_month_end   the month of a whole date                  31 JAN 2027, 2027 jan 31
//
// A *whole date* has a month between a day and a four-digit year. It's seldom anything else, so its
// names may be in any case, and may touch its numbers, as in 31Jan2027.
//
// A new form needs a rule in `name_end`, and one in `may_start_in` for a run that's cut inside it.
import ./shape { slot }
import ./spelling { Case, digits, is_digit_at, is_one_of, letters, spells, starts_one_of }

const weekdays = with_abbreviations("Monday Tuesday Wednesday Thursday Friday Saturday Sunday")

const months = with_abbreviations(
  "January February March April May June July August September October November December"
)

// Only a whole date may have the last of these.
const month_spellings: List<Text> = months + ["Sept"]

fn with_abbreviations(names: Str) -> List<Text> {
  names.words().list().flat_map(name => [copy name, copy name[..3]])
}

const date_bytes = ascii_set("0123456789-/.")
const non_letters = ascii_set_where(c => c is not 'a'..='z' | 'A'..='Z')

// Between two parts of a date, there may be one of these, and then spaces.
const separators = ascii_set("-/.,_")

const date_reach = 8  // How far past a weekday its month may end.

// Takes the word from `at` to `end`. If it starts with a date's month or weekday, returns where
// that value ends.
pub fn name_end(line: [u8], at: Size, end: Size) -> Size? {
  (word, after) = (line[at..end], line[end..])
  if word[0] is 'A'..='Z' {
    is_dashed = line[..at].ends_with("-") and after.starts_with("-") and is_digit_at(after, 1)
    if is_loose_month(word, after, is_dashed) { return end }

    // Between dashes, a weekday is left to the rule for whole dates.
    if not is_dashed and is_loose_weekday(word, after) { return end }
  }

  // Most words lead no number, which spares them the search.
  is_plain = after is [] | [' ', 'a'..='z' | 'A'..='Z', ..] and not word.any(b => b.is_digit())
  if is_plain or word[0].is_digit() { none } else { whole_name_end(line, at) }
}

fn is_loose_month(word: [u8], after: [u8], is_dashed: Bool) -> Bool {
  (after.first_items(3).any(b => b.is_digit()) and is_one_of(word, months))
    or (is_dashed and is_one_of(word, months, :capitals))
}

fn is_loose_weekday(word: [u8], after: [u8]) -> Bool {
  is_one_of(word, weekdays)
    and (months.any(month => after.first_items(date_reach).contains(month))
      or starts_with_numeric_date((after.strip_prefix(",") else after).trim_start()))
}

// As in 2027-01-07, 1/7/27 or 07.01.2027.
fn starts_with_numeric_date(text: [u8]) -> Bool {
  date = text[..text.skip(0, date_bytes)]
  "-/.".bytes.any(separator => date.split(separator).list() is [[_, ..], [_, ..], [_, ..], ..])
}

// Like `whole_month_end`, but the name may also be a weekday that leads a whole date.
fn whole_name_end(line: [u8], at: Size) -> Size? {
  end = line.skip(at, letters)
  if end - at < 3 { return none }
  number = past_gap(line, end)
  number_end = line.skip(number, digits)
  if number_end == number { return none }

  leads_date = whole_month_end(line, past_gap(line, number_end)) is not none
  if leads_date and is_one_of(line[at..end], weekdays, :any_case) {
    end
  } else {
    whole_month_end(line, at)
  }
}

// Returns where the month that starts at `at` ends, or none unless it's in a whole date. It takes
// in the next number if it touches the year or the number before it, since 01Feb2027 and Feb2027
// are also hashes, and each has to be one value either way.
pub fn whole_month_end(line: [u8], at: Size) -> Size? {
  end = line.skip(at, letters)
  if end - at < 3 { return none }
  after = number_after(line, end)
  if after.is_empty() { return none }

  before = number_before(line, at)
  is_between = (is_day(before) and after.size == 4) or (before.size == 4 and is_day(after))
  if not (is_between and is_one_of(line[at..end], month_spellings, :any_case)) { return none }

  is_joined = line[at - 1].is_digit() or (after.size == 4 and line[end].is_digit())
  if is_joined { past_gap(line, end) + after.size } else { end }
}

fn past_gap(line: [u8], at: Size) -> Size {
  line.skip(if line.get(at) is some(byte) and separators.has(byte) { at + 1 } else { at }, " ")
}

// Returns no digits for a reading, as in "DEC 12.5".
fn number_after(line: [u8], end: Size) -> [u8] {
  rest = line[past_gap(line, end)..]
  size = rest.skip(0, digits)
  if line.get(end) == some(' ') and rest[size..] is ['.', '0'..='9', ..] {
    []
  } else {
    rest[..size]
  }
}

// Returns no digits for the end of a time or a reading, as in "10:00:01 SEP".
fn number_before(line: [u8], at: Size) -> [u8] {
  var text = line[..at].trim_end()
  if text.last() is some(byte) and separators.has(byte) { text = text[..text.size - 1] }
  ahead = text.trim_end_chars(digits)
  if ahead is [.., '0'..='9', ':' | '.'] { [] } else { text[ahead.size..] }
}

fn is_day(number: [u8]) -> Bool { number.size <= 2 and number.parse_digits(10) is some(1..=31) }

// Whether the end of an unfinished line's shape may start with a name that one of the rules will
// take, once the rest of its date has come.
pub fn may_start_in(tail: [u8]) -> Bool {
  awaits_neighbor(tail, weekdays + months, :as_listed)
    or awaits_neighbor(tail, months, :capitals)
    or may_start_whole(tail.strip_prefix([slot]) else tail)
}

// Whether it starts with one of the names, and ends before a loose rule would have stopped looking.
fn awaits_neighbor(tail: [u8], names: [Text], case: Case) -> Bool {
  names.any(
    name => tail.size < name.size + date_reach and spells(tail.first_items(name.size), name, case)
  )
}

fn may_start_whole(tail: [u8]) -> Bool {
  name = tail[..tail.skip(0, letters)]
  if name.size == tail.size {
    return starts_one_of(name, weekdays + month_spellings, :any_case)
  }

  next = tail[name.size..].trim_chars(non_letters)
  (is_one_of(name, month_spellings, :any_case) and next.is_empty())
    or (is_one_of(name, weekdays, :any_case) and starts_one_of(next, month_spellings, :any_case))
}
