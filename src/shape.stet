// The shape of a line is what stays the same each time that a program prints that message: the line
// without its colors and padding, and with a slot in place of each time, reading or identifier.
import ./clocks
import ./dates
import ./numbers { Numbers }
import ./spelling { digits, is_digit_at, is_one_of, letters }

// Marks a slot in a shape. A shape has no other control character.
pub const slot: u8 = 1

pub const hex_digits = ascii_set("0123456789abcdefABCDEF")
const word_bytes = ascii_set_where(c => c is 'a'..='z' | 'A'..='Z' | '0'..='9')
const name_bytes = ascii_set_where(c => c is 'a'..='z' | 'A'..='Z' | '0'..='9' | '.' | '_' | '-')
const fraction_openers = ascii_set(" =:;,/|([")

// The first µ is the micro sign, and the second is the Greek letter.
const time_units: List<Text> = ["ns", "us", "\u{b5}s", "\u{3bc}s", "ms", "s", "m", "h"]

pub const uuid_size = 36

// Returns the shape of what a line shows, which is empty for a blank line, and adds a number for
// each slot. The line may already have slots, where it was masked.
pub fn of(shown: [u8], edit numbers: Numbers) -> List<u8> {
  line = shown.trim()
  var shape = List<u8>(), at = 0
  shape.reserve(line.size)
  while at < line.size {
    if value_end(line, at) is some(end) {
      shape.push(slot)
      numbers.push(line[at..end])
      at = end
    } else if line[at] == ' ' {
      if shape.last() is not some(' ' | '[' | '(' | '=') { shape.push(' ') }
      at += 1
    } else {
      end = max(line.skip(at, letters), at + 1)
      shape.extend(line[at..end])
      at = end
    }
  }

  shape
}

// Returns a shape without the spaces beside its slots, which a wider value may take up. Shapes are
// the same message if they're equal in this way.
pub fn unpadded(shape: [u8]) -> List<u8> {
  var tight = List<u8>()
  tight.reserve(shape.size)
  for at, byte in shape {
    is_padding =
      byte == ' ' and (shape.get(at - 1) == some(slot) or shape.get(at + 1) == some(slot))
    if not is_padding { tight.push(byte) }
  }

  tight
}

// Returns where the value that starts at `at` ends, or none if no value starts there.
fn value_end(line: [u8], at: Size) -> Int? {
  byte = line[at]
  if byte == slot { return at + 1 }
  starts_word = at == 0 or not word_bytes.has(line[at - 1])
  if (byte is '-' | '+' and starts_word)
      or (byte == '.' and (at == 0 or fraction_openers.has(line[at - 1]))) {
    return number_end(line, try first_digit(line, at))
  }

  if not word_bytes.has(byte) { return none }
  if starts_word and variable_word_end(line, at) is some(end) { return end }
  if byte.is_digit() { number_end(line, at) } else { none }
}

fn variable_word_end(line: [u8], at: Size) -> Int? {
  end = line.skip(at, word_bytes)
  word = line[at..end]
  if line[..at].ends_with("/tmp/") { return line.skip(at, name_bytes) }
  if word.size == 8 and starts_with_uuid(line[at..]) { return at + uuid_size }
  if word.all(byte => byte.is_digit()) { return none }
  if clocks.is_time_word(line[..at], word, line[end..]) { return end }

  // "2027Feb" could be a hash, but "2027Feb 5" is one value, as "2027Jan 5" is.
  if is_identifier(word) {
    return max(end, dates.whole_month_end(line, line.skip(at, digits)) else end)
  }

  dates.name_end(line, at, end)
}

fn starts_with_uuid(text: [u8]) -> Bool {
  if text.size < uuid_size { return false }
  for at in 0..uuid_size {
    fits = if at is 8 | 13 | 18 | 23 { text[at] == '-' } else { hex_digits.has(text[at]) }
    if not fits { return false }
  }

  true
}

// An address, a hash or a random name. The word isn't digits alone.
fn is_identifier(word: [u8]) -> Bool {
  if word.starts_with("0x") or word.starts_with("0X") {
    return word.skip(2, hex_digits) == word.size
  }

  if word.size < 6 { return false }
  if word.skip(0, hex_digits) == word.size { return word.size >= 7 or word.any(b => b.is_digit()) }

  var digit_runs = 0
  for at, byte in word {
    if byte.is_digit() and not is_digit_at(word, at + 1) { digit_runs += 1 }
  }

  word.size >= 10 and digit_runs >= 3
}

// Returns where the digits begin, if a number starts at `at`. It may have a sign, and may start
// with its decimal point.
fn first_digit(line: [u8], at: Size) -> Size? {
  var digit = at
  if line.get(digit) is some('-' | '+') { digit += 1 }
  if line.get(digit) is some('.') { digit += 1 }
  if is_digit_at(line, digit) { digit } else { none }
}

// Takes in the whole of 1,024.5e-3, 0.5,-0.3, 2027-01-07T20:32:11+01:00, 8:00PM, 1m30s or
// 31Jan2027.
fn number_end(line: [u8], from: Size) -> Int {
  var end = line.skip(from, digits)
  loop {
    is_micro = line[end..].starts_with("\u{b5}") or line[end..].starts_with("\u{3bc}")
    letters_end = line.skip(if is_micro { end + 2 } else { end }, letters)
    suffix = line[end..letters_end]
    is_exponent = suffix is ['e' | 'E']
    if is_one_of(suffix, time_units)
        or clocks.is_half_day(suffix)
        or ((is_exponent or suffix == "T") and is_digit_at(line, letters_end)) {
      end = line.skip(letters_end, digits)
    } else if (suffix.is_empty() or is_exponent) and next_part(line, letters_end) is some(digit) {
      end = line.skip(digit, digits)
    } else {
      return if suffix.is_empty() { end } else { dates.whole_month_end(line, end) else end }
    }
  }
}

// Returns where a number's digits go on, if there's a separator at `at`.
fn next_part(line: [u8], at: Size) -> Size? {
  match line.get(at) {
    some(',' | ':') => first_digit(line, at + 1)
    some('.' | '-' | '+') if is_digit_at(line, at + 1) => at + 1
    else => none
  }
}

// Writes a shape for people to read, with # for each slot.
pub fn text(shape: [u8]) -> Text {
  shape.map(b => if b == slot { '#' } else { b }).utf8_lossy()
}
