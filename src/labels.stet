// Decides which of a message's numbers are labels. "step 3" and "step 4" are different events, but
// "took 3 ms" and "took 4 ms" aren't, and only the runs can tell which kind a number is.
import ./numbers { Numbers }

// One run's numbers on its lines of one shape. Each line has a row of `width`, end to end.
pub data Rows { numbers: read Numbers, width: Size } where width > 0

fn Rows.count(self) -> Size { @numbers.size() / @width }

fn Rows.get(self, row: Size, slot: Size) -> [u8]? { @numbers.get(row * @width + slot) }

// With fewer values than this, a reading could have the same sequence in every reference by chance.
const min_sequence_values = 3

// How many lines have each combination of labels, which are written with a space after each.
type Tally = Map<List<u8>, Int>

// Returns the slots that hold labels. The run may lack some of a label's values, but a new value
// shows that it's a reading.
pub fn slots(references: [Rows], run: Rows) -> Set<Size> {
  is_steady = references.all(rows => rows.count() == references[0].count())
  Set.of(if is_steady { tallied_slots(references, run) } else { sequenced_slots(references, run) })
}

// Returns slots that together go through the same combinations in every reference, however often
// each is retried. The longest sequence is tried first, so that a step comes before a slower clock.
fn sequenced_slots(references: [Rows], run: Rows) -> List<Size> {
  var candidates = List<(Size, Size)>()
  for slot in 0..run.width {
    if shared_sequence(references, slot) is some(sequence) {
      candidates.push((slot, sequence.size))
    }
  }

  var chosen = List<Size>()
  var kept = Combinations {
    references: references.map(rows => List.filled(rows.count(), 0)),
    run: List.filled(run.count(), 0),
  }

  for (slot, _) in candidates.sorted_by(((slot, length)) => (-length, slot)) {
    kept = kept.with_slot(references, run, slot) else continue
    chosen.push(slot)
  }

  chosen
}

// Returns none unless the slot has enough values, and the same sequence in every reference. Without
// that, it couldn't have one in any combination.
fn shared_sequence(references: [Rows], slot: Size) -> List<[u8]>? {
  sequence = try references[0].sequence(slot)
  is_same = references[1..].all(rows => rows.sequence(slot) == some(sequence))
  if is_same and Set.of(sequence).size >= min_sequence_values { sequence } else { none }
}

// An id for each line, which is the same wherever the slots that have been kept hold the same
// values.
type Combinations { references: List<List<Size>>, run: List<Size> }

// Each combination is an earlier one's id and one more value, and has an id of its own.
type Known = Map<(Size, [u8]), Size>

// Returns none if the references would then differ in their sequences, or the run would have a
// combination that they don't.
fn Combinations.with_slot(self, references: [Rows], run: Rows, slot: Size) -> Combinations? {
  var known = Known(), in_references = List<List<Size>>()
  for at, rows in references {
    in_references.push(try rows.combine(@references[at], slot, edit known))
  }

  sequence = without_repeats(in_references[0])
  if in_references[1..].any(ids => without_repeats(ids) != sequence) { return none }

  usual = known.size
  in_run = try run.combine(@run, slot, edit known)
  if known.size > usual { none } else { Combinations { references: in_references, run: in_run } }
}

// Returns each line's id once the slot is added, or none if it ever holds something other than a
// number.
fn Rows.combine(self, ids: [Size], slot: Size, edit known: Known) -> List<Size>? {
  from self

  var combined = List<Size>()
  for row, id in ids {
    value = try @get(row, slot)
    combined.push(known.get_or_insert((id, value), known.size))
  }

  combined
}

fn without_repeats(take ids: List<Size>) -> List<Size> {
  ids.dedup()
  ids
}

// Returns the slot's values in order, and a value that repeats on the next line only once. Returns
// none if the slot ever holds something other than a number.
fn Rows.sequence(self, slot: Size) -> List<[u8]>? {
  var values = List<[u8]>()
  for row in 0..@count() { values.push(try @get(row, slot)) }
  values.dedup()
  values
}

// Returns slots that tell some lines apart, and have each value equally often in every reference.
fn tallied_slots(references: [Rows], run: Rows) -> List<Size> {
  [first, ..] = references else return []
  var chosen = List<Size>(), distinct = 1
  for slot in 0..first.width {
    if distinct == first.count() { break }

    // One reference agrees with itself about every reading, so it has to count upward as well.
    if references.size == 1 and not first.is_rising(slot) { continue }

    // This passes over most readings, such as timestamps, without the cost of a tally.
    value = first.get(0, slot) else continue
    if not references.all(rows => rows.has(slot, value)) { continue }

    trial = chosen + [slot]
    tally = first.tally(trial) else continue
    if tally.size > distinct and is_shared(tally, trial, references[1..], run) {
      chosen = trial
      distinct = tally.size
    }
  }

  chosen
}

fn is_shared(tally: Tally, slots: [Size], others: [Rows], run: Rows) -> Bool {
  others.all(rows => rows.tally(slots) is some(other) and other == tally)
    and run.tally(slots) is some(in_run)
    and in_run.all((labels, _) => tally.has(labels))
}

// Returns none if one of the slots ever holds something other than a number.
fn Rows.tally(self, slots: [Size]) -> Tally? {
  var tally = Tally(), labels = List<u8>()
  for row in 0..@count() {
    labels.clear()
    for slot in slots {
      labels.extend(try @get(row, slot))
      labels.push(' ')
    }

    tally.increment(labels)
  }

  tally
}

fn Rows.has(self, slot: Size, value: [u8]) -> Bool {
  for row in 0..@count() {
    if @get(row, slot) == some(value) { return true }
  }

  false
}

// Only a whole number can rise, and not one with dots.
fn Rows.is_rising(self, slot: Size) -> Bool {
  var last = -1
  for row in 0..@count() {
    number = @get(row, slot)?.to_int() else return false
    if number <= last { return false }
    last = number
  }

  true
}
