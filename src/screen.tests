// Each shows a state after `start`, and goes back to where the state began.
type Rewind = backspace | rubout | left | column | saved | saved_by_csi | reprint | erased | stepped

fn Rewind.around(self, start: Str, state: Str) -> Text {
  (width, column) = (state.char_count(), start.char_count())
  match self {
    :backspace => "{state}{"\u{8}".repeat(width)}"
    :rubout => "{state}{"\u{8} \u{8}".repeat(width)}"
    :left => "{state}\u{1b}[{width}D"
    :column => "{state}\u{1b}[{column + 1}G"
    :saved => "\u{1b}7{state}\u{1b}8"
    :saved_by_csi => "\u{1b}[s{state}\u{1b}[u\u{1b}[0K"
    :reprint => "{state}\r\u{1b}[K{start}"
    :erased => "{state}\u{1b}[2K\u{1b}[1000D{start}"
    :stepped => "{state}\u{1b}[G{"\u{1b}[C".repeat(column)}"
  }
}

const states: List<Text> = ["|", "40%", "⠋ waiting", "é"]

test "a line shows only its last state, however it was redrawn" (rewinds: List<Rewind>) {
  for start in ["", "pump ", "20 °C "] {
    var line = copy start
    for at, rewind in rewinds { line.add(rewind.around(start, states[at % states.size])) }
    expect visible("{line}done").utf8_lossy() == "{start}done"
    expect visible("{line}\u{1b}[K").utf8_lossy() == start
  }
}

test "a move that goes too far stops at the line's ends" {
  expect visible("\u{8}\u{1b}8ab\u{1b}[60Gc\u{1b}[9223372036854775807Cd").utf8_lossy() == "abcd"
  expect visible("abc\u{1b}7\rd\u{1b}8e\u{1b}[").utf8_lossy() == "de"
}
