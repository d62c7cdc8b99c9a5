// The board's rules, which say what matters in a log.
import json
import ./screen
import ./shape

// `until` is a mask's second text.
pub type Action = ignore | mask(until: Text?) | watch

// `written` is its line in rules.txt.
pub data Rule { action: Action, text: Text, written: Text }

pub data Rules { all: List<Rule> = [] }

// `number` counts from 1.
pub data WrongLine { number: Int, mistake: Mistake }

pub table Mistake | message: LogLine {
  not_utf8        | "it isn't UTF-8"
  unknown_action  | "expected ignore, mask, watch or a // comment"
  not_a_string    | "expected a space, and then a JSON string in double quotes"
  empty_text      | "a text can't be empty"
  wrong_count     | "ignore and watch take one text, and mask takes one or two"
}

const gaps = ascii_set(" \t")

pub fn parse(file: [u8]) -> Rules {
  var rules = Rules {}
  for at, padded in (file.strip_prefix("\u{feff}") else file).split('\n').list() {
    line = padded.trim()
    if line.is_empty() or line.starts_with("//") { continue }
    rules.all.push(parse_rule(line) catch mistake { fail WrongLine { number: at + 1, mistake } })
  }

  rules
}

fn parse_rule(line: [u8]) -> Rule {
  written = line.utf8() else fail Mistake.not_utf8
  word = written[..(written.find_in(gaps) else written.size)]
  if word is not "ignore" | "mask" | "watch" { fail Mistake.unknown_action }
  texts = parse_texts(line[word.size..])
  action: Action = match (word, texts.size) {
    ("ignore", 1) => :ignore
    ("mask", 1 | 2) => :mask(texts.get(1))
    ("watch", 1) => :watch
    else => fail Mistake.wrong_count
  }

  Rule { action, text: texts[0], written }
}

// Each text has a gap before it.
fn parse_texts(line: [u8]) -> List<Text> {
  var texts = List<Text>(), at = 0
  while at < line.size {
    start = line.skip(at, gaps)
    if start == at { fail Mistake.not_a_string }
    at = string_end(line, start) else fail Mistake.not_a_string
    text = json.decode<Text>(line[start..at]) catch _ { fail Mistake.not_a_string }
    if text.is_empty() { fail Mistake.empty_text }
    texts.push(text)
  }

  texts
}

// Returns the position after the quote that closes a string.
fn string_end(line: [u8], start: Size) -> Size? {
  var at = start + 1
  while at < line.size {
    if line[at] == '"' { return at + 1 }
    at += if line[at] == '\\' { 2 } else { 1 }
  }

  none
}

// Here and below, `shown` is what a terminal would show of a line.
pub fn Rules.ignores(self, shown: [u8]) -> Bool {
  @all.any(rule => rule.action is :ignore and shown.contains(rule.text))
}

// Returns what a terminal would show of a line, or nothing if it's ignored.
pub fn Rules.heeded(self, line: [u8]) -> List<u8> {
  shown = screen.visible(line)
  if @ignores(shown) { [] } else { shown }
}

// Puts a slot in place of each masked part. Parts that overlap or touch get one between them.
pub fn Rules.masked(self, take shown: List<u8>) -> List<u8> {
  var parts = @all.filter_map(rule => rule.masked_part(shown))
  if parts.is_empty() { return shown }

  parts.sort()
  var line = List<u8>(), done = 0
  for (start, end) in parts {
    if start > done {
      line.extend(shown[done..start])
      line.push(shape.slot)
    }

    done = max(done, end)
  }

  line.extend(shown[done..])
  line
}

// Returns where it starts and ends, or none unless this is a mask that matches.
fn Rule.masked_part(self, shown: [u8]) -> (Int, Int)? {
  :mask(until) = @action else return none
  start = (try shown.find_bytes(@text)) + @text.size
  if until is some(text) and shown[start..].find_bytes(text) is some(size) {
    (start, start + size)
  } else {
    (start, shown.size)
  }
}
