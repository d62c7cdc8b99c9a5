// What the pages say of loops whose length varies. compare.tests has a slow model of them.
import server/scenarios
import ./findings { not_reached, written }
import ./first_departures { firsts }
import ./main { with_tool }

// Each letter stands for a line.
fn spelled_out(word: Str) -> Text {
  lines = word.bytes.map(letter => match letter {
    'a' => "heater on\n"
    'b' => "valve opened\n"
    'c' => "valve closed\n"
    'p' => "ping sent\n"
    'q' => "pong heard\n"
    'w' => "WARN gauge stale\n"
    'S' => "power on\n"
    'T' => "pump started\n"
    else => "done\n"
  })

  lines.join("")
}

test "lines don't vanish unnoticed from a loop whose length varies" with scenarios {
  references = [39, 40, 41].map(count => spelled_out("abc".repeat(count)))
  (start, rest) = ("abc".repeat(16), "abc".repeat(13))
  failures: List<Text> = [
    "{start}{"bc".repeat(14)}",
    "{start}ac{rest}",
    "{start}aabc{rest}",
    "{start}bac{rest}",
    "{"abc".repeat(30)}a",
    "{"abc".repeat(40)}ab",
  ]

  with_tool(() => {
    expect firsts(references, failures.map(word => spelled_out(word))) == [
      `SKIPPED before line 49 of standard output: "heater on" (occurrence 17)`,
      `SKIPPED before line 50 of standard output: "valve opened" (occurrence 17)`,
      "EXTRA at line 50 of standard output: heater on",
      `OUT OF ORDER at line 49 of standard output: "heater on" (occurrence 17)`,
      "No strong departures",
      "No strong departures",
    ]
  })
}

test "such a loop may be a heartbeat, or merely shorter or longer" with scenarios {
  references = [
    "SpqTpqpqpqpqpqabcawbcabcabcabcZ",
    "SpqTpqpqpqabcabcabcabcabcabcZ",
    "SpqTpqpqpqpqabwcabcabcawbcabcabcabcZ",
  ]
  failures = [
    "Spqpqpqpq",
    "SpqTpqpqpqpqabcabcabcabcZ",
    "SpqTpqpqpqpqabcabcabcabcabcabcabcabc",
    "SpqTpqpqpqpqabcwbcabcabc",
  ]

  with_tool(() => {
    expect firsts(references.map(spelled_out), failures.map(spelled_out)) == [
      "No strong departures",
      "No strong departures",
      "No strong departures",
      `SKIPPED before line 17 of standard output: "heater on" (occurrence 2)`,
    ]
  })
}

test "one slip in a loop whose length varies is the only departure, however long the run's is" {
  cycle = each("abc", "abcd")
  logs = [4, 3, 6].map(count => "S{cycle.repeat(count)}Z".chars.map(letter => "{letter}"))
  references = logs.map(log => log.join("|"))
  outputs = references.map(output => output[..])
  whole = each(logs)

  // No line always comes after the shortest reference's last.
  for at in 1..3 * cycle.size {
    occurrence = (at - 1) / cycle.size + 1
    for end in (occurrence + 1) * cycle.size + 1..=whole.size {
      repeated = written(outputs, (whole[..=at] + whole[at..end]).join("|"), is_full: true)
      expect repeated.starts_with("Earliest departures\n  1. EXTRA at line {at + 2}. ")
      expect repeated.contains("every reference has \"{whole[at]}\" {occurrence} time")

      dropped = written(outputs, (whole[..at] + whole[at + 1..end]).join("|"), is_full: true)
      expect dropped.starts_with("Earliest departures\n  1. SKIPPED before line {at + 1}. ")
      expect dropped.contains("\"{whole[at]}\" (occurrence {occurrence}), which appears")

      clean = written(outputs, whole[..end].join("|"), is_full: true)
      for sheet in [repeated, dropped] {
        expect not sheet.contains("\n  2. ") and not sheet.contains("Weaker")
        expect not_reached(sheet) == not_reached(clean)
      }
    }
  }
}
