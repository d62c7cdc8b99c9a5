// What filled a series of slots, as far as it might name a step or a unit. That's a whole number,
// or several that are joined by dots.

// The numbers' texts are end to end, since a log may have millions. Any other value has no text.
pub type Numbers { text: List<u8> = [], ends: List<Size> = [] }

pub fn Numbers.new() -> Numbers { Numbers {} }

pub fn Numbers.size(self) -> Size { @ends.size }

// Returns none if something else filled that slot.
pub fn Numbers.get(self, at: Size) -> [u8]? {
  start = if at == 0 { 0 } else { @ends[at - 1] }
  if start == @ends[at] { none } else { @text[start..@ends[at]] }
}

// A whole number loses its leading zeros. One with dots is kept as printed, so 4.1 isn't 4.10.
pub fn Numbers.push(edit self, value: [u8]) {
  if value.parse_digits(10) is some(whole) and u32.of(whole) is not none {
    @text.extend(value[min(value.skip(0, "0"), value.size - 1)..])
  } else if is_dotted(value) {
    @text.extend(value)
  }

  @ends.push(@text.size)
}

fn is_dotted(value: [u8]) -> Bool {
  var dots = 0, is_after_digit = false
  for byte in value {
    if byte == '.' and is_after_digit { dots += 1 } else if not byte.is_digit() { return false }
    is_after_digit = byte != '.'
  }

  dots > 0 and is_after_digit
}

pub fn Numbers.extend(edit self, others: Numbers) {
  for end in others.ends { @ends.push(@text.size + end) }
  @text.extend(others.text)
}

pub fn Numbers.clear(edit self) {
  @text.clear()
  @ends.clear()
}
