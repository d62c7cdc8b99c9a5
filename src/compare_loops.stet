// Compares the lines of a loop whose length varies with one another. Their messages aren't steady,
// so after the first cycle they're no milestones, and they may be a heartbeat that shows no
// progress past anything else. But every reference repeats the same cycle, so a line is a witness
// against an event of its own loop, and what it shows is always strong.
part of compare

// Returns each loop's lines, as far as its shortest reference goes.
fn loop_witnesses(references: References, loops: Loops, sightings: [Sighting]) -> List<Witnesses> {
  from references
  proved require trace.is_in_order(sightings)
  claim every number, witnesses in result {
    identical(witnesses.references, references) and every candidate in witnesses.candidates {
      sightings.has(candidate) and loops.number_comparing(candidate.event) == some(number)
    }
  }

  claim every sighting in sightings {
    if loops.number_comparing(sighting.event) is some(number) {
      number < result.size and result[number].candidates.has(sighting)
    }
  }

  if loops.all.is_empty() { return [] }

  var all = List<Witnesses>()
  parts =
    loops.split(sightings.filter(sighting => loops.number_comparing(sighting.event) is not none))
  for lines in parts { all.push(Witnesses.new(references, lines)) }
  all
}

// Returns the first witness against the event from its own loop, of those before line `end`.
fn Evidence.loop_witness(self, event: Event, end: Size) -> Sighting? {
  claim if result is some(witness) {
    @run.has(witness) and @references.always_precedes(event, witness.event) and witness.line < end
  }

  claim every by: Sighting {
    if is_broken_in_loop(@references, @loops, @run, Overtaking { event, by }) and by.line < end {
      result is not none
    }
  }

  @in_loops[try @loops.number_comparing(event)].first(event, 0, end)
}

// Returns none unless the run printed the event, and a later line of its own loop before it.
fn Evidence.late_in_loop(self, event: Event) -> Overtaking? {
  claim if result is some(late) {
    late.event == event
      and is_late(@references, @run, late)
      and is_broken_in_loop(@references, @loops, @run, late)
  } else {
    @run.line_of(event) is none or not @is_passed_in_loop(event)
  }

  @overtaking(@in_loops[try @loops.number_comparing(event)], event)
}

// Like `late_in_loop`, but the witness is a fixed milestone if one overtook the event sooner.
fn Evidence.noticed_in_loop(self, event: Event) -> Overtaking? {
  late = try @late_in_loop(event)
  Overtaking { event, by: @fixed.first(event, 0, late.by.line) else late.by }
}

// Returns the first of a pattern's first `count` occurrences that's late in its loop.
fn Evidence.first_late_in_loop(self, pattern: Pattern, count: Size) -> Overtaking? {
  claim if result is some(late) { late.event.pattern == pattern and @is_late_in_loop(late) }
  claim every broken: Overtaking {
    if broken.event.pattern == pattern and broken.event.index < count and @is_late_in_loop(broken) {
      result is not none
    }
  }

  for index in 0..count {
    if @late_in_loop(Event { pattern, index }) is some(late) { return late }
  }

  none
}

// Whether a later line of the event's loop came before it, or without it.
fn Evidence.is_overtaken_in_loop(self, event: Event) -> Bool {
  @loop_witness(event, @run.line_of(event) else @run.printed.lines.size) is not none
}

spec fn Evidence.is_late_in_loop(self, broken: Overtaking) -> Bool {
  is_broken_in_loop(@references, @loops, @run, broken) and is_late(@references, @run, broken)
}

spec fn Evidence.is_passed_in_loop(self, event: Event) -> Bool {
  any by: Sighting {
    is_broken_in_loop(@references, @loops, @run, Overtaking { event, by })
  }
}
