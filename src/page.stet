// Plain text for a person to read. Unless it's asked for in full, long lists and lines are cut
// short, and say so.
import printf
import ./screen

const max_quoted_bytes = 160

pub type Page { pub readonly text: Text = "", pub readonly is_full: Bool }

pub fn Page.new(is_full: Bool) -> Page { Page { is_full } }

pub fn Page.line(edit self, indent: Size, text: Str) { @text.add("{" ".repeat(indent)}{text}\n") }

pub fn Page.append(edit self, other: Page) { @text.add(other.text) }

// Leaves a blank line first.
pub fn Page.heading(edit self, indent: Size, text: Str) {
  @text.add("\n")
  @line(indent, text)
}

// How many of `count` items to show, if a short page has room for `room`.
pub fn Page.shown(self, count: Size, room: Size) -> Size {
  if @is_full { count } else { min(count, room) }
}

// Follows the items that `shown` allowed.
pub fn Page.rest(edit self, indent: Size, count: Size, room: Size) {
  hidden = count - @shown(count, room)
  if hidden > 0 { @line(indent, "... and {hidden.with_commas()} more") }
}

pub fn Page.list<T>(edit self, indent: Size, items: [T], room: Size, describe: fn(T) -> Text) {
  for item in items[..@shown(items.size, room)] { @line(indent, describe(item)) }
  @rest(indent, items.size, room)
}

// Makes a run's own text safe to show.
pub fn quoted(text: Str, is_full: Bool) -> Text {
  is_cut = not is_full and text.size > max_quoted_bytes
  printf.replace_control_chars(
    if is_cut { "{text.first_bytes(max_quoted_bytes)}..." } else { text }
  )
}

// A line of output, as a terminal would leave it.
pub fn quoted_line(bytes: [u8], is_full: Bool) -> Text {
  quoted(screen.visible(bytes).utf8_lossy(), is_full)
}

pub fn Page.quote(self, text: Str) -> Text { quoted(text, @is_full) }

// `line` counts from 0, and is shown counting from 1.
pub fn Page.output_line(edit self, line: Size, bytes: [u8], is_marked: Bool = false) {
  number = "{if is_marked { "> " } else { "" }}{line + 1}"
  @line(0, "{number.pad_start(12)} | {quoted_line(bytes, @is_full)}".trim_end())
}

test "a short page says what it leaves out" {
  var page = Page.new(false)
  page.list(1, ["a", "b", "c"], 1, item => item)
  page.output_line(8, concat([[0xff], "\u{1b}[2J{"x".repeat(200)}"]), is_marked: true)
  expect page.text == " a\n ... and 2 more\n         > 9 | \u{fffd}{"x".repeat(157)}...\n"
}
