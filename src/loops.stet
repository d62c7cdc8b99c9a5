// Finds the loops whose length varies. Such a loop's messages aren't steady, but each reference
// prints them all equally often, and their lines alone repeat one cycle.
import ./references { References }
import ./trace { Event, Pattern, Sighting, Trace }

// With fewer lines than this, messages could well take turns by chance.
const min_count = 3

// `shortest` is how many lines it has in the reference where it's shortest.
pub data Loop { cycle: List<Pattern>, shortest: Size } where cycle.size > 0

// Returns the message that's due after this many of the loop's lines.
pub fn Loop.due(self, place: Size) -> Pattern { @cycle[place % @cycle.size] }

// `number` is the loop's position in `all`, and every reference has the message `fewest` times.
data Member { number: Size, fewest: Size }

pub type Loops { pub readonly all: List<Loop> = [], members: Map<Pattern, Member> = Map() }
  claim every _, member in @members { member.number < @all.size }

pub spec fn Loops.are_unsteady(self, references: References) -> Bool {
  every pattern, _ in @members { not references.is_steady(pattern) }
}

pub fn Loops.of(references: References) -> Loops {
  claim result.are_unsteady(references)

  var by_counts = Map<List<Size>, List<Pattern>>()
  for pattern in references.traces[0].patterns() {
    invariant every _, patterns in by_counts {
      every member in patterns { not references.is_steady(member) }
    }

    counts = references.counts(pattern)
    if counts.is_steady() or counts.fewest < min_count { continue }
    each_count = references.traces.map(reference => reference.count(pattern))
    by_counts.get_or_insert(each_count, []).push(pattern)
  }

  var loops = Loops {}
  for _, patterns in by_counts {
    if patterns.size == 1 { continue }
    found = loop_of(references, patterns) else continue
    loops.all.push(found)
    for pattern in patterns {
      invariant loops.are_unsteady(references)

      loops.members[pattern] = Member {
        number: loops.all.size - 1,
        fewest: references.counts(pattern).fewest,
      }
    }
  }

  loops
}

// Returns none unless these messages' lines are whole repeats of one cycle in every reference.
fn loop_of(references: References, patterns: [Pattern]) -> Loop? {
  var size = 0
  for reference in references.traces {
    size = size.gcd(reference.count(patterns[0]) * patterns.size)
  }

  cycle = copy order_in(references.traces[0], patterns)[..size]
  for reference in references.traces {
    if order_in(reference, patterns).chunks(size).any(chunk => chunk != cycle) { return none }
  }

  Loop { cycle, shortest: references.counts(patterns[0]).fewest * patterns.size }
}

// This only visits these messages' lines, since a long log may have many loops.
fn order_in(reference: Trace, patterns: [Pattern]) -> List<Pattern> {
  var lines = List<(Size, Pattern)>()
  for pattern in patterns {
    var index = 0
    while reference.line_of(Event { pattern, index }) is some(line) {
      lines.push((line, pattern))
      index += 1
    }
  }

  lines.sort_by_int(((line, _)) => line)
  lines.map(((_, pattern)) => pattern)
}

// The loop that a message belongs to. All of its lines are that loop's, however many a run has.
pub spec fn Loops.number_of_message(self, pattern: Pattern) -> Size? {
  @members.get(pattern)?.number
}

// The loop in which an event's order is compared. That's its message's loop, but only if every
// reference has the event. Past the end of the shortest, no order held in them all.
pub fn Loops.number_comparing(self, event: Event) -> Size? {
  member = try @members.get(event.pattern)
  if event.index < member.fewest { member.number } else { none }
}

// Returns the sightings of each loop's messages, compared or not, in the order that they're given.
pub fn Loops.split(self, sightings: [Sighting]) -> List<List<Sighting>> {
  proved require trace.is_in_order(sightings)
  claim result.size == @all.size
  claim every number, part in result {
    trace.is_in_order(part) and every own in part {
      sightings.has(own) and @number_of_message(own.event.pattern) == some(number)
    }
  }

  claim every sighting in sightings {
    if @number_comparing(sighting.event) is some(number) {
      number < result.size and result[number].has(sighting)
    }
  }

  var parts = List.filled(@all.size, List<Sighting>())
  for at, sighting in sightings {
    invariant every number, part in parts {
      trace.is_in_order(part) and every own in part {
        sightings[..at].has(own) and @number_of_message(own.event.pattern) == some(number)
      }
    }

    if @members.get(sighting.event.pattern) is some(member) { parts[member.number].push(sighting) }
  }

  parts
}
