// Learns how much of a word is a name. The rest is its *frame*: a start and an end that punctuation
// sets off, and that every reference has, as in /data/NAME/valve.csv.
import ./shape

pub data Frame { start: List<u8> = [], end: List<u8> = [] }

// The word that one reference has in a message's version.
pub data Version { reference: Size, word: [u8] }

const punctuation = ascii_set_where(c => c is '!'..='/' | ':'..='@' | '['..='`' | '{'..='~')

// Returns what a word has to start and end with. A name's own digits may take in the punctuation
// between it and a number, as in "ab7-3".
pub fn Frame.required(self) -> ([u8], [u8]) {
  is_start_loose = @start is [.., before, ',' | ':' | '.' | '-' | '+'] and before == shape.slot
  is_end_loose = @end is [',' | ':' | '.' | '-' | '+', after, ..] and after == shape.slot
  (@start[..@start.size - Int(is_start_loose)], @end[Int(is_end_loose)..])
}

pub fn Frame.fits(self, word: [u8]) -> Bool {
  (start, end) = @required()
  word.strip_prefix(start) is some(rest) and rest.ends_with(end)
}

// The frames of one message's word, by what they require. `sizes` has the longest first.
pub type Frames { all: Map<Frame, Frame>, sizes: List<(Size, Size)> }

// Each of the `count` references has some of these versions.
pub fn Frames.of(take versions: List<Version>, count: Size) -> Frames {
  var found = List<Frame>(), strays = List<Version>(), names = Map<Size, List<u8>>()
  var groups: List<Group> = [Group { versions }]
  while groups.pop() is some(group) {
    if group.tally().size < count {
      strays.extend(group.versions)
    } else if (group.split(:start, count) else group.split(:end, count)) is some(parts) {
      groups.extend(parts)
    } else {
      found.push(group.frame())
      for version in group.versions { names[version.reference] = group.name(version) }
    }
  }

  // A line that only some references have is framed around the name that their other lines show.
  found.extend(strays.filter_map(stray => frame_around(stray.word, names[stray.reference])))
  all = Map.of(found, frame => {
    (start, end) = frame.required()
    (Frame { start, end }, copy frame)
  })

  var sizes = Set<(Size, Size)>()
  for key, _ in all { sizes.add((key.start.size, key.end.size)) }
  Frames { all, sizes: sizes.keys().sorted_by(((start, end)) => (-start - end, -start)) }
}

// Returns the longest frame that fits the word.
pub fn Frames.find(self, word: [u8]) -> read Frame? {
  for (start, end) in @sizes {
    if start + end > word.size { continue }
    if @all.get(ends_of(word, start, end)) is some(frame) { return frame }
  }

  none
}

fn frame_around(word: [u8], name: [u8]) -> Frame? {
  (start, some(end)) = word.cut_bytes(name) else return none
  is_set_off = (start.last_items(1) + end.first_items(1)).all(byte => punctuation.has(byte))
  if is_set_off { Frame { start, end } } else { none }
}

// Versions that share this many bytes at their start and their end, and may share more.
type Group { start: Size = 0, end: Size = 0, versions: List<Version> = [] }
type Side = start | end

fn Group.name(self, version: Version) -> [u8] { version.word[@start..version.word.size - @end] }

fn Group.frame(self) -> Frame { ends_of(@versions[0].word, @start, @end) }

fn ends_of(word: [u8], start: Size, end: Size) -> Frame {
  Frame { start: word[..start], end: word[word.size - end..] }
}

// How many of the versions each reference has, if it has any.
fn Group.tally(self) -> Map<Size, Int> {
  var tally = Map<Size, Int>()
  for version in @versions { tally.increment(version.reference) }
  tally
}

// Returns a group for each next piece that every reference has on this side, and one for the rest.
// Returns none if the rest is most of each reference's versions, since among many random names a
// few share a piece by chance.
fn Group.split(self, side: Side, count: Size) -> List<Group>? {
  var by_piece = Map<[u8], List<Version>>()
  for version in @versions {
    by_piece.get_or_insert(next_piece(@name(version), side), []).push(version)
  }

  var parts = List<Group>(), rest = Group { start: @start, end: @end }
  for piece, versions in by_piece {
    (start, end) = if side is :start { (piece.size, 0) } else { (0, piece.size) }
    part = Group { start: @start + start, end: @end + end, versions }
    if piece.is_empty() or part.tally().size < count {
      rest.versions.extend(versions)
    } else {
      parts.push(part)
    }
  }

  left = rest.tally()
  if @tally().all((reference, all) => 2 * (left.get(reference) else 0) > all) { return none }
  parts + [rest]
}

// Returns the name as far as its first punctuation from that side, or nothing if that's all of it.
fn next_piece(name: [u8], side: Side) -> [u8] {
  piece = match side {
    :start => name[..=(name.find_in(punctuation) else return [])]
    :end => name[(name.find_last_where(byte => punctuation.has(byte)) else return [])..]
  }

  if piece.size < name.size { piece } else { [] }
}
