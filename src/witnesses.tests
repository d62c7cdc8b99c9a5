import random
import ./letters { event, trace_of }
import ./trace { Trace }

fn witness_line(words: [Str], run: Str, name: Str) -> Size? {
  references = try References.of(words.map(word => trace_of(word)))
  witnesses = Witnesses.new(references, trace_of(run).sightings())
  witnesses.first(event(name), 0, run.size)?.line
}

test "a witness came later in every reference, and not just in most" {
  expect witness_line(["abc", "abc", "abc"], "bc", "a1") == some(0)
  expect witness_line(["abc", "abc", "bac"], "bc", "a1") == some(1)
  expect witness_line(["abc", "cab", "bac"], "bc", "a1") is none
}

// The patterns from 0 to 299, each once, and nearly in order.
fn jumbled(edit rng: random.Rng) -> Trace {
  var order = List.filled_by(300, at => at), built = Trace.new()
  for _ in 0..rng.below(200) {
    at = rng.below(300)
    order.swap(at, min(at + rng.below(40), 299))
  }

  for pattern in order { built.push(pattern) }
  built
}

test "the search agrees with trying every candidate" (seed: u16) {
  var rng = random.new(seed)
  traces = [jumbled(edit rng), jumbled(edit rng), jumbled(edit rng)]
  references = References.of(copy traces[..]) else panic("there are three")
  candidates = jumbled(edit rng).sightings()
  witnesses = Witnesses.new(references, candidates)
  for _ in 0..5 {
    wanted = Event { pattern: rng.below(300), index: 0 }
    end = rng.below(301)
    from = rng.below(end + 1)
    plain = candidates[from..end].first_where(candidate => traces.all(reference => {
      reference.lines.find(wanted.pattern) is some(earlier)
        and reference.lines[earlier + 1..].has(candidate.event.pattern)
    }))

    expect witnesses.first(wanted, from, end) == plain
  }
}
