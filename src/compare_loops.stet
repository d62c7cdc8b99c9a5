// Compares the lines of a loop whose length varies with one another. Their messages aren't steady,
// so after the first cycle they're no milestones, and they may be a heartbeat that shows no
// progress past anything else. But every reference repeats the same cycle, so a line is a witness
// against an event of its own loop, and what it shows is always strong.
part of compare

fn loop_witnesses(references: References, loops: Loops, sightings: [Sighting]) -> List<Witnesses> {
  from references
  proved require trace.is_in_order(sightings)
  claim every number, witnesses in result {
    identical(witnesses.references, references) and every candidate in witnesses.candidates {
      sightings.has(candidate) and loops.number(candidate.event) == some(number)
    }
  }

  claim every sighting in sightings {
    if loops.number(sighting.event) is some(number) {
      number < result.size and result[number].candidates.has(sighting)
    }
  }

  if loops.all.is_empty() { return [] }

  var all = List<Witnesses>()
  parts = loops.split(sightings.filter(sighting => loops.number(sighting.event) is not none))
  for lines in parts { all.push(Witnesses.new(references, lines)) }
  all
}

// Returns the first witness against the event from its own loop, of those before line `end`.
fn Evidence.loop_witness(self, event: Event, end: Size) -> Sighting? {
  claim if result is some(witness) {
    @run.has(witness) and @references.always_precedes(event, witness.event) and witness.line < end
  }

  claim every by: Sighting {
    if is_broken_in_loop(@references, @loops, @run, Overtaking { event, by }) and by.line < end {
      result is not none
    }
  }

  @in_loops[try @loops.number(event)].first(event, 0, end)
}

// Returns none unless the run printed the event, and a later line of its own loop before it.
fn Evidence.late_in_loop(self, event: Event) -> Overtaking? {
  claim if result is some(late) {
    late.event == event
      and is_late(@references, @run, late)
      and is_broken_in_loop(@references, @loops, @run, late)
  } else {
    @run.line_of(event) is none or not @is_passed_in_loop(event)
  }

  @overtaking(@in_loops[try @loops.number(event)], event)
}

spec fn Evidence.is_late_in_loop(self, broken: Overtaking) -> Bool {
  is_broken_in_loop(@references, @loops, @run, broken) and is_late(@references, @run, broken)
}

spec fn Evidence.is_passed_in_loop(self, event: Event) -> Bool {
  any by: Sighting {
    is_broken_in_loop(@references, @loops, @run, Overtaking { event, by })
  }
}
