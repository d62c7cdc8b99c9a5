// Recognizes the words that go with a time of day: AM or PM, and a zone's name.
import unicode
import ./shape { slot }
import ./spelling { digits, is_digit_at, is_one_of, starts_one_of }

const half_days: List<Text> = ["AM", "PM", "am", "pm"]

const zones: List<Text> = [
  "UTC", "GMT", "BST", "IST", "CET", "CEST", "EET", "EEST", "EST", "EDT", "CST", "CDT", "MST",
  "MDT", "PST", "PDT", "AKST", "AKDT", "JST", "ACST", "ACDT", "AEST", "AEDT", "NZST", "NZDT",
]

const clock_bytes = ascii_set("0123456789:")

// `before` and `after` are the rest of the word's line.
pub fn is_time_word(before: [u8], word: [u8], after: [u8]) -> Bool {
  if word.size != 2 { return is_zone(before, word, after) }
  may_follow_time = is_digit_at(before, before.size - 2) or before.last_items(2).has(slot)
  may_follow_time and is_half_day(word)
}

pub fn is_half_day(word: [u8]) -> Bool { is_one_of(word, half_days) }

pub fn may_start_half_day(word: [u8]) -> Bool { starts_one_of(word, half_days) }

pub fn may_start_zone(before: [u8], word: [u8]) -> Bool {
  not word.is_empty() and starts_one_of(word, zones) and awaits_zone(before)
}

// Only after a time of day, since "mode EST" and "mode CST" are different messages.
fn is_zone(before: [u8], word: [u8], after: [u8]) -> Bool {
  word is [.., 'C' | 'T']  // Every zone ends this way, which spares most words the search.
    and is_one_of(word, zones)
    and awaits_zone(before)
    and not (after.decode_char(0) is some((next, _)) and (next == '_' or unicode.is_letter(next)))
}

// Whether the text ends with a time of day, and then spaces.
fn awaits_zone(text: [u8]) -> Bool {
  if not text.ends_with(" ") { return false }
  var time = text.trim_end()
  if is_one_of(time.last_items(2), half_days) { time = time[..time.size - 2].trim_end() }
  point = time.trim_end_chars(digits).size - 1
  has_fraction = time.get(point) is some('.' | ',') and is_digit_at(time, point + 1)
  ends_with_clock(if has_fraction { time[..point] } else { time })
}

// As in 9:05 or 09:05:30. This goes by the form alone, so that a value can't change a line's shape.
// For the same reason, any masked part is taken for a clock, or the start of one.
fn ends_with_clock(text: [u8]) -> Bool {
  ahead = text.trim_end_chars(clock_bytes)
  if ahead.ends_with([slot]) { return true }
  match text[ahead.size..].split(':').map(field => field.size) {
    [.., 1 | 2, 1 | 2, 1 | 2] | [.., _, 1 | 2, 2] => true
    // This leaves out ch1:30 and 10.0.0.1:22, but not 2027-01-07T20:32.
    [1 | 2, 2] =>
      ahead.ends_with("T") or ahead is not [.., 'a'..='z' | 'A'..='Z'] | [.., '0'..='9', '.']
    else => false
  }
}
