// A stem is how an unfinished line's unpadded shape could start once the line is whole. Half a word
// or half a timestamp may not have the shape of the whole, so a line has several.
import ./numbers { Numbers }
import ./shape

// From `open` on, any of the bytes may turn out to start a value.
pub type Stem { bytes: List<u8>, open: Size }

const token_bytes = ascii_set_where(c => c is 'a'..='z' | 'A'..='Z' or c == shape.slot)

// `start` is the line's shape, and `is_known` says that it's the whole of a known message.
pub fn of(line: [u8], start: [u8], is_known: Bool) -> List<Stem> {
  others = (shape.other_starts(start) + shape.zone_starts(line)).map(other => exact(other))
  if is_known { return [exact(start)] + others }
  longer = ["", "000"].map(digits => with_open_word(continued(line, digits)))
  [with_open_word(start)] + longer + others
}

// Whether the line may be the start of this unpadded shape.
pub fn fit(stems: [Stem], known: [u8]) -> Bool {
  stems.any(stem => {
    for at, byte in stem.bytes {
      other = known.get(at) else return false
      if other != byte { return other == shape.slot and at >= stem.open }
    }

    true
  })
}

fn exact(start: [u8]) -> Stem {
  bytes = shape.unpadded(start)
  Stem { open: bytes.size, bytes }
}

// What follows a slot may be more of the same token, as "7xk" is of "7xk2q9zzzz".
fn with_open_word(start: [u8]) -> Stem {
  token = start.trim_end_chars(token_bytes).size
  end = start[token..].find(shape.slot).map(at => token + at + 1) else start.size
  Stem {
    bytes: shape.unpadded(start[..end]),
    open: shape.unpadded(start[..(start.find_last(' ') else 0)]).size,
  }
}

// Returns the line's shape if its last word goes on with these digits and then a letter. "10:00 AM"
// and "1 SEP 2027" have values that "10:00 AMBER" and "1 SEP 20270" don't.
fn continued(line: [u8], digits: Str) -> List<u8> {
  var numbers = Numbers.new()
  longer = shape.of(concat([line.trim_partial_char().trim_end(), digits, "z"]), edit numbers)
  longer.strip_suffix("z") else longer
}
