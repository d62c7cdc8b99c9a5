// Learns which messages have a word that's new in each run, such as a session's name. Without this,
// each would be unexpected every time.
import ./catalog { Catalog }
import ./frames { Frame, Frames, Version }
import ./shape
import ./trace { Pattern }

// With fewer references or words, a change of wording could pass for a name.
const min_references = 3
const min_words = 3

// The work grows with the square of a line's words, and a longer one is data and not a message.
pub const max_words = 64

// Stands for the name in a *form*, which is the shape that a message's versions have in common.
pub const mark: u8 = 2

// A message with a mark in place of one whole word, and no padding.
type Blank = List<u8>

// Returns the form of each shape that has a name. A word has one if every reference has a version
// of the message that no other reference has. `printed` has the shapes that each one printed.
pub fn forms(catalog: Catalog, printed: [Set<Pattern>]) -> Map<Pattern, List<u8>> {
  if printed.size < min_references { return Map() }

  usage = Usage.of(catalog, printed)
  blanks = usage.common_blanks()
  if blanks.is_empty() { Map() } else { usage.forms(usage.frames(blanks)) }
}

// Which shapes each reference printed, and how many references printed each shape.
type Usage { catalog: read Catalog, printed: [Set<Pattern>], printed_by: List<Int> }

fn Usage.of(catalog: Catalog, printed: [Set<Pattern>]) -> Usage {
  var printed_by = List.filled(catalog.size(), 0)
  for patterns in printed {
    for pattern in patterns { printed_by[pattern] += 1 }
  }

  Usage { catalog, printed, printed_by }
}

// A version that several references share is a message in its own right.
fn Usage.is_shared(self, pattern: Pattern) -> Bool { @printed_by[pattern] > 1 }

// Visits the shapes that only this reference printed, with each of their words blanked in turn.
fn Usage.each_own_word(self, reference: Size, visit: fn(Pattern, [u8])) {
  for pattern in @printed[reference] {
    if @is_shared(pattern) { continue }
    for form in blanked(@catalog.bytes(pattern)) { visit(pattern, form) }
  }
}

// Returns the blanks that every reference fills with a word of its own. The words aren't kept yet,
// since a log of hex dumps has millions of them, and no names.
fn Usage.common_blanks(self) -> Set<Blank> {
  var common = Set<Blank>()
  for reference in 0..@printed.size {
    var found = Set<Blank>()
    @each_own_word(reference, (_, form) => {
      blank = shape.unpadded(form)
      if reference == 0 or common.has(blank) { found.add(blank) }
    })

    common = found
    if common.is_empty() { break }
  }

  common
}

// Learns how much of the word in each of these blanks is the name.
fn Usage.frames(self, blanks: Set<Blank>) -> Map<Blank, Frames> {
  var versions = Map.of_pairs(blanks.map(blank => (copy blank, List<Version>())))
  for reference in 0..@printed.size {
    @each_own_word(reference, (pattern, form) => {
      edit all = versions.get(shape.unpadded(form)) else return
      all.push(Version { reference, word: blanked_word(@catalog.bytes(pattern), form) })
    })
  }

  Map.of_pairs(versions.map((blank, all) => (copy blank, Frames.of(all, @printed.size))))
}

// Takes the name out of every shape that fits one of the frames, whichever run printed it.
fn Usage.forms(self, known: Map<Blank, Frames>) -> Map<Pattern, List<u8>> {
  var all = Map<Pattern, List<u8>>()
  for pattern in 0..@catalog.size() {
    if @is_shared(pattern) { continue }
    if framed(@catalog.bytes(pattern), known) is some(form) { all[pattern] = form }
  }

  all
}

// Returns the shape with a mark for the name in its first word that has one.
fn framed(bytes: [u8], known: Map<Blank, Frames>) -> List<u8>? {
  for form in blanked(bytes) {
    frames = known.get(shape.unpadded(form)) else continue
    frame = frames.find(blanked_word(bytes, form)) else continue
    return form.replace([mark], concat([frame.start, [mark], frame.end]))
  }

  none
}

// Returns the word that a mark has replaced.
fn blanked_word(bytes: [u8], form: [u8]) -> [u8] {
  from bytes

  bytes[form.find_or_end(mark)..][..bytes.size + 1 - form.size]
}

// Returns the shape with a mark in place of each word in turn.
fn blanked(bytes: [u8]) -> List<List<u8>> {
  claim result.is_empty() != (3 <= bytes.count_of(' ') + 1 <= 64)

  var all = List<List<u8>>(), at = 0
  if not min_words <= bytes.count(byte => byte == ' ') + 1 <= max_words { return all }
  for word in bytes.split(' ') {
    all.push(concat([bytes[..at], [mark], bytes[at + word.size..]]))
    at += word.size + 1
  }

  all
}
