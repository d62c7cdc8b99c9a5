// Decides which of a message's numbers are labels. "step 3" and "step 4" are different events, but
// "took 3 ms" and "took 4 ms" aren't, and only the runs can tell which kind a number is.
import ./numbers { Numbers }

// One run's numbers on its lines of one shape. Each line has a row of `width`, end to end.
pub data Rows { numbers: read Numbers, width: Size } where width > 0

fn Rows.count(self) -> Size { @numbers.size() / @width }

fn Rows.get(self, row: Size, slot: Size) -> [u8]? { @numbers.get(row * @width + slot) }

// With fewer values than this, a reading could have the same sequence in every reference by chance.
const min_sequence_values = 3

// How many lines have each combination of labels, which are written with a space after each.
type Tally = Map<List<u8>, Int>

// Returns the slots that hold labels. The run may lack some of a label's values, but a new value
// shows that it's a reading.
pub fn slots(references: [Rows], run: Rows) -> Set<Size> {
  var chosen = Set.of(tallied_slots(references, run))
  for slot in 0..run.width {
    if not chosen.has(slot) and has_one_sequence(references, run, slot) { chosen.add(slot) }
  }

  chosen
}

// Whether the slot goes through the same values in every reference, however often each is retried.
fn has_one_sequence(references: [Rows], run: Rows, slot: Size) -> Bool {
  [first, _, ..] = references else return false
  sequence = first.sequence(slot) else return false
  if references[1..].any(rows => rows.sequence(slot) != some(sequence)) { return false }

  values = Set.of(sequence)
  values.size >= min_sequence_values
    and run.sequence(slot) is some(in_run)
    and in_run.all(value => values.has(value))
}

// Returns the slot's values in order, and a value that repeats on the next line only once. Returns
// none if the slot ever holds something other than a number.
fn Rows.sequence(self, slot: Size) -> List<[u8]>? {
  var values = List<[u8]>()
  for row in 0..@count() { values.push(try @get(row, slot)) }
  values.dedup()
  values
}

// Returns slots that tell some lines apart, and have each value equally often in every reference.
fn tallied_slots(references: [Rows], run: Rows) -> List<Size> {
  [first, ..] = references else return []
  var chosen = List<Size>(), distinct = 1
  if references.any(rows => rows.count() != first.count()) { return chosen }

  for slot in 0..first.width {
    if distinct == first.count() { break }

    // One reference agrees with itself about every reading, so it has to count upward as well.
    if references.size == 1 and not first.is_rising(slot) { continue }

    // This passes over most readings, such as timestamps, without the cost of a tally.
    value = first.get(0, slot) else continue
    if not references.all(rows => rows.has(slot, value)) { continue }

    trial = chosen + [slot]
    tally = first.tally(trial) else continue
    if tally.size > distinct and is_shared(tally, trial, references[1..], run) {
      chosen = trial
      distinct = tally.size
    }
  }

  chosen
}

fn is_shared(tally: Tally, slots: [Size], others: [Rows], run: Rows) -> Bool {
  others.all(rows => rows.tally(slots) is some(other) and other == tally)
    and run.tally(slots) is some(in_run)
    and in_run.all((labels, _) => tally.has(labels))
}

// Returns none if one of the slots ever holds something other than a number.
fn Rows.tally(self, slots: [Size]) -> Tally? {
  var tally = Tally(), labels = List<u8>()
  for row in 0..@count() {
    labels.clear()
    for slot in slots {
      labels.extend(try @get(row, slot))
      labels.push(' ')
    }

    tally.increment(labels)
  }

  tally
}

fn Rows.has(self, slot: Size, value: [u8]) -> Bool {
  for row in 0..@count() {
    if @get(row, slot) == some(value) { return true }
  }

  false
}

// Only a whole number can rise, and not one with dots.
fn Rows.is_rising(self, slot: Size) -> Bool {
  var last = -1
  for row in 0..@count() {
    number = @get(row, slot)?.to_int() else return false
    if number <= last { return false }
    last = number
  }

  true
}
