// Learns which messages have a word that's new in each run, such as a session's name. Without this,
// each would be unexpected every time.
import ./frames { Frame, Frames, Version }
import ./shape
import ./trace { Pattern }

// With fewer references or words, a change of wording could pass for a name.
const min_references = 3
const min_words = 3

// The work grows with the square of a line's words, and a longer one is data and not a message.
const max_words = 64

// Stands for the name in a *form*, which is the shape that a message's versions have in common.
pub const mark: u8 = 2

// Returns the form of each shape that has such a word. A word has a name if every reference has a
// version of the message that no other reference has.
//
// `shapes` has the text of each pattern, and `references` the patterns that each one printed.
pub fn generalize(shapes: [[u8]], references: [Set<Pattern>]) -> Map<Pattern, List<u8>> {
  var general = Map<Pattern, List<u8>>()
  if references.size < min_references { return general }

  var printed_by = List.filled(shapes.size, 0)
  for patterns in references {
    for pattern in patterns { printed_by[pattern] += 1 }
  }

  var common = Set<List<u8>>()
  for number, patterns in references {
    var found = Set<List<u8>>()
    for pattern in patterns {
      if printed_by[pattern] > 1 { continue }
      forms = blanked(shapes[pattern]).map(form => shape.unpadded(form))
      found.extend(forms.filter(form => number == 0 or common.has(form)))
    }

    common = found
    if common.is_empty() { return general }
  }

  var versions = Map<List<u8>, List<Version>>()
  for reference, patterns in references {
    for pattern in patterns {
      if printed_by[pattern] > 1 { continue }
      for form in blanked(shapes[pattern]) {
        message = shape.unpadded(form)
        if not common.has(message) { continue }
        word = blanked_word(shapes[pattern], form)
        versions.get_or_insert(message, []).push(Version { reference, word })
      }
    }
  }

  known =
    Map.of_pairs(versions.map((message, all) => (copy message, Frames.of(all, references.size))))

  // A version that several references share is a message in its own right.
  for pattern, bytes in shapes {
    if printed_by[pattern] <= 1 and framed(bytes, known) is some(form) { general[pattern] = form }
  }

  general
}

// Returns the shape with a mark for the name in its first word that has one.
fn framed(bytes: [u8], known: Map<List<u8>, Frames>) -> List<u8>? {
  for form in blanked(bytes) {
    frames = known.get(shape.unpadded(form)) else continue
    frame = frames.find(blanked_word(bytes, form)) else continue
    return form.replace([mark], concat([frame.start, [mark], frame.end]))
  }

  none
}

// Returns the form, with the name that `line` has there. If that word lacks the frame's end, all of
// the rest of it may be the name. Returns none if the line starts differently, or ends before that.
pub fn with_name_from(line: [u8], form: [u8]) -> List<u8>? {
  (before, some(after)) = form.cut(mark) else panic("a form has a mark")
  ahead = before[..(before.find_last(' ') else -1) + 1]
  behind = after[after.find_or_end(' ')..]
  frame = Frame { start: before[ahead.size..], end: after[..after.size - behind.size] }
  start = shape.unpadded(ahead)
  var at = 0
  for word in line.split(' ').list().first_items(max_words) {
    if shape.unpadded(line[..at]) == start and word.starts_with(frame.required().0) {
      return concat([ahead, word, if frame.fits(word) { behind } else { after }])
    }

    at += word.size + 1
  }

  none
}

// Returns the word that a mark has replaced.
fn blanked_word(bytes: [u8], form: [u8]) -> [u8] {
  from bytes

  bytes[form.find_or_end(mark)..][..bytes.size + 1 - form.size]
}

// Returns the shape with a mark in place of each word in turn.
fn blanked(bytes: [u8]) -> List<List<u8>> {
  claim result.is_empty() != (3 <= bytes.count_of(' ') + 1 <= 64)

  var forms = List<List<u8>>(), at = 0
  if not min_words <= bytes.count(byte => byte == ' ') + 1 <= max_words { return forms }
  for word in bytes.split(' ') {
    forms.push(concat([bytes[..at], [mark], bytes[at + word.size..]]))
    at += word.size + 1
  }

  forms
}
