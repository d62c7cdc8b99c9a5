// Counts the lines that each rule applied to, so that no rule is secret.
import ./page { Page }
import ./readings
import ./rules { Rules }
import ./screen

pub type Matches { rules: Rules, counts: List<Size> }

pub fn Matches.new(rules: Rules) -> Matches { Matches { rules, counts: rules.all.map(_ => 0) } }

// Only the first `whole` of these lines can have a reading.
pub fn Matches.add(edit self, lines: [[u8]], whole: Size) {
  if @rules.all.is_empty() { return }
  for number, line in lines {
    shown = screen.visible(line)
    is_heeded = not @rules.ignores(shown)
    for at, rule in @rules.all {
      applies = match rule.action {
        :ignore => shown.contains(rule.text)
        :mask(_) => is_heeded and shown.contains(rule.text)
        :watch => is_heeded and number < whole and readings.find(shown, rule.text) is not none
      }

      if applies { @counts[at] += 1 }
    }
  }
}

// Even a short page has every rule in full.
pub fn Matches.write(self, edit sheet: Page) {
  for at, rule in @rules.all {
    label = if at == 0 { "Rules" } else { "" }
    written = page.quoted(rule.written.replace("\t", " "), is_full: true)
    sheet.line(2, "{label.pad_end(12)}{written} ({@counts[at].with_noun("line", "lines")})")
  }
}
