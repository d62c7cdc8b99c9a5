// Gives each distinct shape or pattern on a stream its number.
import ./shape
import ./trace { Pattern }

// How many slots a pattern has.
pub type Width = Size

// A pattern's number is its position in `patterns`. Those that are a line's own shape can also be
// found in `shapes`, by their unpadded bytes.
pub type Catalog {
  patterns: Map<List<u8>, Width> = Map(),
  pub readonly shapes: Map<List<u8>, Pattern> = Map(),
}

pub fn Catalog.new() -> Catalog { Catalog {} }

pub fn Catalog.intern(edit self, bytes: [u8], width: Width) -> Pattern {
  @patterns.position_or_insert(bytes, width)
}

// A shape keeps the padding that it was first seen with.
pub fn Catalog.intern_shape(edit self, bytes: [u8], width: Width) -> Pattern {
  if @patterns.position(bytes) is some(id) { return id }
  unpadded = shape.unpadded(bytes)
  if @shapes.get(unpadded) is some(id) { return id }
  id = @intern(bytes, width)
  @shapes[unpadded] = id
  id
}

pub fn Catalog.size(self) -> Size { @patterns.size }

pub fn Catalog.bytes(self, pattern: Pattern) -> [u8] { @patterns.key_at(pattern) }

pub fn Catalog.width(self, pattern: Pattern) -> Width { @patterns.value_at(pattern) }

pub fn Catalog.text(self, pattern: Pattern) -> Text { shape.text(@bytes(pattern)) }

// The shapes that the references showed, and which of them each one had.
pub data Seen { catalog: Catalog = Catalog.new(), by_reference: List<Set<Pattern>> = [] }
