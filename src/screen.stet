// What a terminal would show of one line. Moves to other lines aren't followed.

const escape: u8 = 0x1b
const bell: u8 = 7
const backspace: u8 = 8
const escape_parameters = ascii_set_where(c => c is ' '..='?')

// Returns what's left on show: no escape sequences or control characters, and only the last state
// of a line that was redrawn.
pub fn visible(line: [u8]) -> List<u8> {
  draw(line, (_, _) => {})
}

// Like `visible`, and also passes on each state that's drawn over, with how many of its bytes stay.
// A new state replaces all that's to the right of the cursor, even if it's shorter.
pub fn draw(line: [u8], overdrawn: fn([u8], Size)) -> List<u8> {
  var row = Row {}, at = 0
  row.shown.reserve(line.size)
  while at < line.size {
    byte = line[at]
    at += 1
    if byte >= ' ' or byte == '\t' {
      row.erase(overdrawn)
      row.shown.push(if byte == '\t' { ' ' } else { byte })
      row.cursor = row.shown.size
    } else if byte == '\r' {
      row.cursor = 0
    } else if byte == backspace {
      row.move_left(1)
    } else if byte == escape {
      end = min(escape_end(line, at), line.size)
      row.obey(line[at..end], overdrawn)
      at = end
    }
  }

  take row.shown
}

// `from` is just after the escape byte.
fn escape_end(line: [u8], from: Size) -> Int {
  match line.get(from) {
    some('[' | '(' | ')') => line.skip(from + 1, escape_parameters) + 1
    some(']') => from + (line[from..].find_where(b => b == bell or b == escape) else line.size)
    else => from + 1
  }
}

// The cursor counts bytes, and goes no further than the end of what's shown.
type Row { shown: List<u8> = [], cursor: Size = 0, saved: Size? = none }

// `sequence` is what follows the escape byte.
fn Row.obey(edit self, sequence: [u8], overdrawn: fn([u8], Size)) {
  if sequence == "7" or sequence == "[s" {
    @saved = @cursor
  } else if sequence == "8" or sequence == "[u" {
    @cursor = min(@saved else @cursor, @shown.size)
  } else if sequence is ['[', .., command] {
    number = sequence[1..sequence.size - 1].to_int() else 0
    match command {
      'C' => @move_right(max(number, 1))
      'D' => @move_left(max(number, 1))
      'G' => {
        @cursor = 0
        @move_right(max(number, 1) - 1)
      }
      'K' => {
        if number > 0 { @cursor = 0 }
        @erase(overdrawn)
      }
      else => {}
    }
  }
}

// Erases from the cursor on.
fn Row.erase(edit self, overdrawn: fn([u8], Size)) {
  if @cursor < @shown.size {
    overdrawn(@shown, @cursor)
    @shown.truncate(@cursor)
  }
}

// Each character is taken to fill one column.
fn Row.move_left(edit self, columns: Int) {
  var moved = 0
  while moved < columns and @cursor > 0 {
    @cursor -= 1
    if not @is_inside_character() { moved += 1 }
  }
}

fn Row.move_right(edit self, columns: Int) {
  var moved = 0
  while moved < columns and @cursor < @shown.size {
    @cursor += 1
    if not @is_inside_character() { moved += 1 }
  }
}

fn Row.is_inside_character(self) -> Bool { @shown.get(@cursor) is some(0x80..=0xbf) }
