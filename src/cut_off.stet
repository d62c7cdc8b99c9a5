// Decides whether a last line that has no line feed may be cut off, so that it isn't compared.
//
// It may be if it could still grow into a line that a reference showed. That's a message, a state
// that was redrawn or a line that was ignored, and if it has a name, it's known with any name. Half
// a word or half a timestamp may not have the shape of the whole, so the line is tried in each way
// that it could turn out.
import ./catalog { Seen }
import ./clocks
import ./dates
import ./frames { Frame }
import ./names
import ./numbers { Numbers }
import ./rules { Rules }
import ./screen
import ./shape { hex_digits, slot }
import ./spelling { letters }
import ./trace { Pattern }

pub fn is_possible(line: [u8], rules: Rules, messages: Seen, hidden: Hidden) -> Bool {
  shown = screen.visible(line)

  // A line that already has an ignore's text is ignored and counted, whatever was to follow.
  if rules.ignores(shown) { return false }

  // It may be one of the states that were too long to keep.
  if hidden.goes_far and shown.size > max_kept_bytes { return true }

  // Finding the names is slow, so the known lines are first tried as they are.
  last = LastLine.of(rules.masked(shown))
  last.may_start(messages, hidden, seen => seen.catalog.shapes.keys())
    or last.may_start(messages, hidden, seen => last.renamed(seen))
}

// `start` is the shape that it has so far, and `unpadded` the message that it would be as it
// stands.
type LastLine { masked: List<u8>, start: List<u8>, unpadded: List<u8> }

fn LastLine.of(take masked: List<u8>) -> LastLine {
  start = shape_of(masked)
  LastLine { masked, unpadded: shape.unpadded(start), start }
}

fn shape_of(line: [u8]) -> List<u8> {
  var numbers = Numbers.new()
  shape.of(line, edit numbers)
}

// Whether it may start a message or a hidden state. `shapes_in` gives the unpadded shapes to try.
fn LastLine.may_start(
  self,
  messages: Seen,
  hidden: Hidden,
  shapes_in: fn(Seen) -> List<List<u8>>,
) -> Bool {
  known = shapes_in(messages)
  is_known = messages.catalog.shapes.has(@unpadded) or known.has(@unpadded)

  // A whole message is only the start of itself if its last value may go on, as "step 4." may.
  if is_known and (@start.ends_with([slot]) or @start.ends_with([slot, '.'])) { return true }

  stems = @stems(is_known)
  known.any(message => message != @unpadded and fit(stems, message))
    or shapes_in(hidden.states).any(state => fit(stems, state))
}

// How the line's unpadded shape could start once it's whole. From `open` on, any of the bytes may
// turn out to start a value.
type Stem { bytes: List<u8>, open: Size }

// `is_known` says that it's already the whole of a message. Its last word then isn't taken for the
// start of a random token, or no line would ever be known to be whole.
fn LastLine.stems(self, is_known: Bool) -> List<Stem> {
  others = (value_starts(@start) + zone_starts(@masked)).map(other => exact(other))
  if is_known { return [exact(@start)] + others }
  longer = ["", "000"].map(digits => with_open_word(continued(@masked, digits)))
  [with_open_word(@start)] + longer + others
}

// Whether the line may be the start of this unpadded shape.
fn fit(stems: [Stem], known: [u8]) -> Bool {
  stems.any(stem => {
    for at, byte in stem.bytes {
      other = known.get(at) else return false
      if other != byte { return other == slot and at >= stem.open }
    }

    true
  })
}

fn exact(start: [u8]) -> Stem {
  bytes = shape.unpadded(start)
  Stem { open: bytes.size, bytes }
}

const token_bytes = ascii_set_where(c => c is 'a'..='z' | 'A'..='Z' or c == slot)

// What follows a slot may be more of the same token, as "7xk" is of "7xk2q9zzzz".
fn with_open_word(start: [u8]) -> Stem {
  token = start.trim_end_chars(token_bytes).size
  end = start[token..].find(slot).map(at => token + at + 1) else start.size
  Stem {
    bytes: shape.unpadded(start[..end]),
    open: shape.unpadded(start[..(start.find_last(' ') else 0)]).size,
  }
}

// Returns the line's shape if its last word goes on with these digits and then a letter. "10:00 AM"
// and "1 SEP 2027" have values that "10:00 AMBER" and "1 SEP 20270" don't.
fn continued(line: [u8], digits: Str) -> List<u8> {
  longer = shape_of(concat([line.trim_partial_char().trim_end(), digits, "z"]))
  longer.strip_suffix("z") else longer
}

// Returns the shape with a slot for each end of it that may be half a value. None is longer than a
// UUID.
fn value_starts(start: [u8]) -> List<List<u8>> {
  var starts = List<List<u8>>()
  for at in max(start.size - shape.uuid_size, 0)..start.size {
    if may_become_value(start[at..]) { starts.push(concat([start[..at], [slot]])) }
  }

  starts
}

fn may_become_value(tail: [u8]) -> Bool {
  // A month or a weekday whose date is unfinished, as in "Thu, 07 Ja". All else is within one word.
  if dates.may_start_in(tail) { return true }
  if tail.has(' ') { return false }

  // A number and some letters, which may be half a unit or a random token, as in "5n" or "k3Jq".
  is_token = tail.has(slot) and tail.all(byte => byte == slot or letters.has(byte))

  // Part of a hash or a UUID, as in "dead" or "123e4567-ab".
  is_hex = tail.all(byte => byte == slot or byte is '-' | '+' or hex_digits.has(byte))

  // A number that stops at a sign, a separator or an exponent, as in "-", "4:" or "1.5e".
  is_number = tail.all(byte => byte is 'e' | 'E' or not letters.has(byte))

  // The start of AM or PM, as in "8:00 P".
  is_half_day = clocks.may_start_half_day(tail)
  is_token or is_hex or is_number or is_half_day
}

// Returns how the line's shape could start if its last word may be a zone's name. "10:00 ES" and
// "10:00 EST" could each become "10:00 EST" or "10:00 ESTABLISHED".
fn zone_starts(line: [u8]) -> List<List<u8>> {
  before = line.trim_end_chars(letters)
  word = line[before.size..]
  if not clocks.may_start_zone(before, word) { return [] }

  ahead = shape_of(before)
  [concat([ahead, " ", [slot]]), concat([ahead, " ", word])]
}

// Returns the unpadded shapes that have a name, with the one that this line has in its place.
fn LastLine.renamed(self, seen: Seen) -> List<List<u8>> {
  forms = Set.of(names.forms(seen.catalog, seen.by_reference).values())

  // A name's word may end in a weekday whose date is unfinished.
  last_word = @start.find_last(' ') else 0
  starts = [copy @start] + value_starts(@start).filter(other => other.size <= last_word)
  starts.flat_map(line => forms.filter_map(form => shape.unpadded(try with_name_from(line, form))))
}

// Returns the form, with the name that `line` has there. If that word lacks the frame's end, all of
// the rest of it may be the name. Returns none if the line starts differently, or ends before that.
fn with_name_from(line: [u8], form: [u8]) -> List<u8>? {
  (before, some(after)) = form.cut(names.mark) else panic("a form has a mark")
  ahead = before[..(before.find_last(' ') else -1) + 1]
  behind = after[after.find_or_end(' ')..]
  frame = Frame { start: before[ahead.size..], end: after[..after.size - behind.size] }
  start = shape.unpadded(ahead)
  var at = 0
  for word in line.split(' ').list().first_items(names.max_words) {
    if shape.unpadded(line[..at]) == start and word.starts_with(frame.required().0) {
      return concat([ahead, word, if frame.fits(word) { behind } else { after }])
    }

    at += word.size + 1
  }

  none
}

// What the references showed that isn't a message, since it was redrawn or ignored. `goes_far`
// means that some states were left out.
pub type Hidden { states: Seen = Seen {}, goes_far: Bool = false }

pub fn Hidden.new() -> Hidden { Hidden {} }

// A spinner at the end of a growing line has many long states, so those past this aren't kept.
const max_kept_bytes = 256

pub fn Hidden.add_reference(edit self, rules: Rules, output: [[u8]]) {
  var states = Set<Pattern>()
  for line in output {
    if line.all(byte => byte >= ' ') and not rules.ignores(line) { continue }
    shown = screen.draw(line, (state, kept) => {
      if kept > max_kept_bytes { @goes_far = true } else { states.add(@intern(rules, state)) }
    })

    if rules.ignores(shown) { states.add(@intern(rules, shown)) }
  }

  @states.by_reference.push(states)
}

fn Hidden.intern(edit self, rules: Rules, state: [u8]) -> Pattern {
  var numbers = Numbers.new()
  bytes = shape.of(rules.masked(state), edit numbers)
  @states.catalog.intern_shape(bytes, numbers.size())
}
