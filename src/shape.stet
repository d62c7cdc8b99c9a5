// The shape of a line is what stays the same each time that a program prints that message: the line
// without its colors and padding, and with a slot in place of each time, reading or identifier.
import unicode
import ./dates { months, weekdays }
import ./numbers { Numbers }

// Marks a slot in a shape. A shape has no other control character.
pub const slot: u8 = 1

const digits = ascii_set("0123456789")
const hex_digits = ascii_set("0123456789abcdefABCDEF")
const letters = ascii_set_where(c => c is 'a'..='z' | 'A'..='Z')
const word_bytes = ascii_set_where(c => c is 'a'..='z' | 'A'..='Z' | '0'..='9')
const name_bytes = ascii_set_where(c => c is 'a'..='z' | 'A'..='Z' | '0'..='9' | '.' | '_' | '-')
const date_bytes = ascii_set("0123456789-/.")
const clock_bytes = ascii_set("0123456789:")
const fraction_openers = ascii_set(" =:;,/|([")
const half_days: List<Text> = ["AM", "PM", "am", "pm"]

const zones: List<Text> = [
  "UTC", "GMT", "BST", "IST", "CET", "CEST", "EET", "EEST", "EST", "EDT", "CST", "CDT", "MST",
  "MDT", "PST", "PDT", "AKST", "AKDT", "JST", "ACST", "ACDT", "AEST", "AEDT", "NZST", "NZDT",
]

// The first µ is the micro sign, and the second is the Greek letter.
const time_units: List<Text> = ["ns", "us", "\u{b5}s", "\u{3bc}s", "ms", "s", "m", "h"]

const capital_months = months.map(month => month.upper_ascii())
const date_words = weekdays + months + capital_months

const uuid_size = 36
const date_reach = 8  // How far past a weekday its month may end.

// Returns the shape of what a line shows, which is empty for a blank line, and adds a number for
// each slot. The line may already have slots, where it was masked.
pub fn of(shown: [u8], edit numbers: Numbers) -> List<u8> {
  line = shown.trim()
  var shape = List<u8>(), at = 0
  shape.reserve(line.size)
  while at < line.size {
    if value_end(line, at) is some(end) {
      shape.push(slot)
      numbers.push(line[at..end])
      at = end
    } else if line[at] == ' ' {
      if shape.last() is not some(' ' | '[' | '(' | '=') { shape.push(' ') }
      at += 1
    } else {
      end = max(line.skip(at, letters), at + 1)
      shape.extend(line[at..end])
      at = end
    }
  }

  shape
}

// Returns a shape without the spaces beside its slots, which a wider value may take up. Shapes are
// the same message if they're equal in this way.
pub fn unpadded(shape: [u8]) -> List<u8> {
  var tight = List<u8>()
  for at, byte in shape {
    is_padding =
      byte == ' ' and (shape.get(at - 1) == some(slot) or shape.get(at + 1) == some(slot))
    if not is_padding { tight.push(byte) }
  }

  tight
}

// Returns other ways that an unfinished line's shape could start once the line is whole, since it
// may end in half a value, as "lap 4:" does in "lap 4:30".
pub fn other_starts(shape: [u8]) -> List<List<u8>> {
  var starts = List<List<u8>>()
  for at in max(shape.size - uuid_size, 0)..shape.size {
    if may_become_value(shape[at..]) { starts.push(concat([shape[..at], [slot]])) }
  }

  starts
}

// Returns how an unfinished line's shape could start once it's whole, if its last word may be a
// zone's name. "10:00 ES" and "10:00 EST" could each become "10:00 EST" or "10:00 ESTABLISHED".
pub fn zone_starts(line: [u8]) -> List<List<u8>> {
  before = line.trim_end_chars(letters)
  word = line[before.size..]
  is_in_zone = not word.is_empty() and zones.any(zone => zone.bytes.starts_with(word))
  if not (is_in_zone and awaits_zone(before)) { return [] }

  var numbers = Numbers.new()
  ahead = of(before, edit numbers)
  [concat([ahead, " ", [slot]]), concat([ahead, " ", word])]
}

// A plain word could start a random token too, but then no line would ever be known to be whole.
fn may_become_value(tail: [u8]) -> Bool {
  awaits_date =
    date_words.any(word => tail.starts_with(word) and tail.size < word.size + date_reach)
  awaits_date
    or dates.may_start_with(tail.strip_prefix([slot]) else tail)
    or (not tail.has(' ')
      and ((tail.has(slot) and tail.all(byte => byte == slot or letters.has(byte)))
        or tail.all(byte => byte == slot or byte is '-' | '+' or hex_digits.has(byte))
        or tail.all(byte => byte is 'e' | 'E' or not letters.has(byte))
        or half_days.any(word => word.bytes.starts_with(tail))))
}

// Returns where the value that starts at `at` ends, or none if no value starts there.
fn value_end(line: [u8], at: Size) -> Int? {
  byte = line[at]
  if byte == slot { return at + 1 }
  starts_word = at == 0 or not word_bytes.has(line[at - 1])
  if (byte is '-' | '+' and starts_word)
      or (byte == '.' and (at == 0 or fraction_openers.has(line[at - 1]))) {
    return number_end(line, try first_digit(line, at))
  }

  if not word_bytes.has(byte) { return none }
  if starts_word and variable_word_end(line, at) is some(end) { return end }
  if byte.is_digit() { number_end(line, at) } else { none }
}

fn variable_word_end(line: [u8], at: Size) -> Int? {
  end = line.skip(at, word_bytes)
  word = line[at..end]
  if line[..at].ends_with("/tmp/") { return line.skip(at, name_bytes) }
  if word.size == 8 and starts_with_uuid(line[at..]) { return at + uuid_size }
  if word.all(byte => byte.is_digit()) { return none }
  if is_zone(line[..at], word, line[end..]) { return end }
  if is_date_word(line[..at], word, line[end..]) { return end }

  // "2027Feb" could be a hash, but "2027Feb 5" is one value, as "2027Jan 5" is.
  if is_identifier(word) {
    return max(end, dates.month_end(line, line.skip(at, digits)) else end)
  }

  // Most words lead no number, which spares them the search.
  is_plain =
    line[end..] is [] | [' ', 'a'..='z' | 'A'..='Z', ..] and not word.any(b => b.is_digit())
  if is_plain or word[0].is_digit() { none } else { dates.name_end(line, at) }
}

fn starts_with_uuid(text: [u8]) -> Bool {
  if text.size < uuid_size { return false }
  for at in 0..uuid_size {
    fits = if at is 8 | 13 | 18 | 23 { text[at] == '-' } else { hex_digits.has(text[at]) }
    if not fits { return false }
  }

  true
}

// An address, a hash or a random name. The word isn't digits alone.
fn is_identifier(word: [u8]) -> Bool {
  if word.starts_with("0x") or word.starts_with("0X") {
    return word.skip(2, hex_digits) == word.size
  }

  if word.size < 6 { return false }
  if word.skip(0, hex_digits) == word.size { return word.size >= 7 or word.any(b => b.is_digit()) }

  var digit_runs = 0
  for at, byte in word {
    if byte.is_digit() and not is_digit_at(word, at + 1) { digit_runs += 1 }
  }

  word.size >= 10 and digit_runs >= 3
}

// The neighbors matter, since "Sun", "Sat" and "DEC" mean other things to a spacecraft.
fn is_date_word(before: [u8], word: [u8], after: [u8]) -> Bool {
  if word.size == 2 {
    may_follow_time = is_digit_at(before, before.size - 2) or before.last_items(2).has(slot)
    return may_follow_time and is_one_of(word, half_days)
  }

  if word[0] is not 'A'..='Z' { return false }
  if after.first_items(3).any(b => b.is_digit()) and is_one_of(word, months) { return true }
  if before.ends_with("-") and after.starts_with("-") and is_digit_at(after, 1) {
    return is_one_of(word, capital_months)
  }

  is_one_of(word, weekdays)
    and (months.any(month => after.first_items(date_reach).contains(month))
      or starts_with_numeric_date((after.strip_prefix(",") else after).trim_start()))
}

// As in 2027-01-07, 1/7/27 or 07.01.2027.
fn starts_with_numeric_date(text: [u8]) -> Bool {
  date = text[..text.skip(0, date_bytes)]
  "-/.".bytes.any(separator => date.split(separator).list() is [[_, ..], [_, ..], [_, ..], ..])
}

// Only after a time of day, since "mode EST" and "mode CST" are different messages.
fn is_zone(before: [u8], word: [u8], after: [u8]) -> Bool {
  word is [.., 'C' | 'T']  // Every zone ends this way, which spares most words the search.
    and is_one_of(word, zones)
    and awaits_zone(before)
    and not (after.decode_char(0) is some((next, _)) and (next == '_' or unicode.is_letter(next)))
}

// Whether the text ends with a time of day, and then spaces.
fn awaits_zone(text: [u8]) -> Bool {
  if not text.ends_with(" ") { return false }
  var time = text.trim_end()
  if is_one_of(time.last_items(2), half_days) { time = time[..time.size - 2].trim_end() }
  point = time.trim_end_chars(digits).size - 1
  has_fraction = time.get(point) is some('.' | ',') and is_digit_at(time, point + 1)
  ends_with_clock(if has_fraction { time[..point] } else { time })
}

// As in 9:05 or 09:05:30. This goes by the form alone, so that a value can't change a line's shape.
// For the same reason, any masked part is taken for a clock, or the start of one.
fn ends_with_clock(text: [u8]) -> Bool {
  ahead = text.trim_end_chars(clock_bytes)
  if ahead.ends_with([slot]) { return true }
  match text[ahead.size..].split(':').map(field => field.size) {
    [.., 1 | 2, 1 | 2, 1 | 2] | [.., _, 1 | 2, 2] => true
    // This leaves out ch1:30 and 10.0.0.1:22, but not 2027-01-07T20:32.
    [1 | 2, 2] =>
      ahead.ends_with("T") or ahead is not [.., 'a'..='z' | 'A'..='Z'] | [.., '0'..='9', '.']
    else => false
  }
}

// Returns where the digits begin, if a number starts at `at`. It may have a sign, and may start
// with its decimal point.
fn first_digit(line: [u8], at: Size) -> Size? {
  var digit = at
  if line.get(digit) is some('-' | '+') { digit += 1 }
  if line.get(digit) is some('.') { digit += 1 }
  if is_digit_at(line, digit) { digit } else { none }
}

// Takes in the whole of 1,024.5e-3, 0.5,-0.3, 2027-01-07T20:32:11+01:00, 8:00PM, 1m30s or
// 31Jan2027.
fn number_end(line: [u8], from: Size) -> Int {
  var end = line.skip(from, digits)
  loop {
    is_micro = line[end..].starts_with("\u{b5}") or line[end..].starts_with("\u{3bc}")
    letters_end = line.skip(if is_micro { end + 2 } else { end }, letters)
    suffix = line[end..letters_end]
    is_exponent = suffix is ['e' | 'E']
    if is_one_of(suffix, time_units)
        or is_one_of(suffix, half_days)
        or ((is_exponent or suffix == "T") and is_digit_at(line, letters_end)) {
      end = line.skip(letters_end, digits)
    } else if (suffix.is_empty() or is_exponent) and next_part(line, letters_end) is some(digit) {
      end = line.skip(digit, digits)
    } else {
      return if suffix.is_empty() { end } else { dates.month_end(line, end) else end }
    }
  }
}

// Returns where a number's digits go on, if there's a separator at `at`.
fn next_part(line: [u8], at: Size) -> Size? {
  match line.get(at) {
    some(',' | ':') => first_digit(line, at + 1)
    some('.' | '-' | '+') if is_digit_at(line, at + 1) => at + 1
    else => none
  }
}

fn is_one_of(word: [u8], choices: [Text]) -> Bool { choices.any(choice => choice.bytes == word) }

fn is_digit_at(line: [u8], at: Int) -> Bool { line.get(at) is some('0'..='9') }

// Writes a shape for people to read, with # for each slot.
pub fn text(shape: [u8]) -> Text {
  shape.map(b => if b == slot { '#' } else { b }).utf8_lossy()
}
