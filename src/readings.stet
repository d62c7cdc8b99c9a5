// Finds the number that follows a watch's text.
import big { Integer }
import ./fraction { Fraction }

const digits = ascii_set("0123456789")
const hex_digits = ascii_set("0123456789abcdefABCDEF")
const max_exponent_digits = 3

// `line` counts from 0.
pub data Reading { line: Size, printed: Text, value: Fraction }

pub fn of(lines: [List<u8>], text: Str) -> List<Reading> {
  var all = List<Reading>()
  for line, shown in lines {
    number = find(shown, text) else continue
    all.push(Reading { line, printed: number.printed.utf8_lossy(), value: number.value() })
  }

  all
}

// `whole` and `places` are the digits on each side of the point.
pub type Number { printed: [u8], radix: Int, whole: [u8], places: [u8], exponent: Int }

fn Number.value(self) -> Fraction {
  sign = @printed[..after_sign(@printed, 0)]
  text = concat([sign, @whole, @places]).utf8_lossy()
  all_digits = Integer.parse_radix(text, @radix, text.size) else panic("a number has digits")
  Fraction.of(all_digits, @exponent - @places.size)
}

// Returns the first number that follows a match of the text, with only spaces between.
pub fn find(shown: [u8], text: Str) -> Number? {
  from shown

  var from = 0
  while from < shown.size {
    start = shown.skip(from + (try shown[from..].find_bytes(text)) + text.size, " ")
    if number_at(shown[start..]) is some(number) { return number }

    // The next match may overlap this one, but has to end further on.
    from = start + 1 - text.size
  }

  none
}

// Returns the number that these bytes start with.
fn number_at(bytes: [u8]) -> Number? {
  start = after_sign(bytes, 0)
  if bytes[start..] is ['0', 'x' | 'X', digit, ..] and hex_digits.has(digit) {
    printed = bytes[..bytes.skip(start + 2, hex_digits)]
    return Number { printed, radix: 16, whole: printed[start + 2..], places: [], exponent: 0 }
  }

  point = bytes.skip(start, digits)
  after_point = point + Int(bytes.get(point) is some('.'))
  places = bytes[after_point..bytes.skip(after_point, digits)]
  if point == start and places.is_empty() { return none }

  mark = after_point + places.size
  var end = if places.is_empty() { point } else { mark }, exponent = 0
  if bytes.get(mark) is some('e' | 'E') {
    first = after_sign(bytes, mark + 1)
    count = bytes.skip(first, digits) - first
    if count > max_exponent_digits { return none }
    if count > 0 {
      end = first + count
      exponent = bytes[mark + 1..end].to_int() else panic("three digits fit")
    }
  }

  Number { printed: bytes[..end], radix: 10, whole: bytes[start..point], places, exponent }
}

fn after_sign(bytes: [u8], at: Size) -> Size { at + Int(bytes.get(at) is some('-' | '+')) }
