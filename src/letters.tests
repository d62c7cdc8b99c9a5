// Helps tests to write a trace as a word, with a letter for each line and a space for a blank one.
import ./references { References }
import ./trace { Event, Trace }

pub fn trace_of(word: Str) -> Trace {
  var built = Trace.new()
  for letter in word.bytes {
    built.push(if letter == ' ' { none } else { Int(letter) })
  }

  built
}

// "b2" is the second b.
pub fn event(name: Str) -> Event {
  nth = name[1..].to_int() else panic("an event's name ends in a number")
  Event { pattern: Int(name[0]), index: nth - 1 }
}

pub fn learn(words: [Str]) -> References {
  References.of(words.map(word => trace_of(word))) else panic("there's a reference")
}
