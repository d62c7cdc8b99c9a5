// Turns the text of one stream, from several runs, into traces. A line's pattern is its shape, with
// the numbers that are labels put back, and any word that's a name taken out.
import ./catalog { Catalog, Seen }
import ./cut_off { Hidden }
import ./labels
import ./names
import ./numbers { Numbers }
import ./page
import ./references { References }
import ./rules { Rules }
import ./shape
import ./trace { Pattern, Trace }
import ./watches { Watches }

// The shape of each line of one run, and the numbers that filled each shape's slots.
type Shaped { lines: List<Pattern?> = [], numbers: Map<Pattern, Numbers> = Map() }

const no_numbers = Numbers.new()

fn Shaped.rows(self, id: Pattern, width: Size) -> labels.Rows {
  labels.Rows { numbers: @numbers.get(id) else no_numbers, width }
}

// The patterns that its lines have.
fn Shaped.printed(self) -> Set<Pattern> { Set.of(@lines.filter_map(line => line)) }

// Takes the references one at a time, so that only one's text has to be in memory. `outputs` has
// the lines that it was given, for claims alone.
pub type Learner {
  rules: Rules,
  messages: Seen = Seen {},
  references: List<Shaped>,
  hidden: Hidden = Hidden.new(),
  pub readonly watches: Watches,
  pub readonly outputs: ProofOnly<List<List<List<u8>>>> = proof_only([]),
}
  claim @references.size == @outputs.size
  claim every at, shaped in @references { shaped.lines.size == @outputs[at].size }

pub data Traces { catalog: Catalog, references: References, run: Trace }

// There's a reference for each of these outputs, with an entry for each of its lines.
pub spec fn Traces.are_of(self, outputs: [List<List<u8>>]) -> Bool {
  @references.traces.size == outputs.size
    and every at, reference in @references.traces { reference.lines.size == outputs[at].size }
}

// A pattern in quotes, and safe to show.
pub fn Traces.name(self, pattern: Pattern, is_full: Bool) -> Text {
  "\"{page.quoted(@catalog.text(pattern), is_full)}\""
}

// The lines of an output, without their line feeds. The last may have been unfinished.
pub fn lines(output: [u8]) -> List<[u8]> {
  claim result.is_empty() == output.is_empty()
  claim result.join("\n") == (output.strip_suffix("\n") else output)
  claim every line in result { not line.has('\n') }

  if output.is_empty() { [] } else { (output.strip_suffix("\n") else output).split('\n').list() }
}

pub fn Learner.new(take rules: Rules = Rules {}) -> Learner {
  claim result.outputs.is_empty()

  Learner { rules, references: [], watches: Watches.new(rules) }
}

pub fn Learner.add_reference(edit self, output: [[u8]]) {
  claim @outputs == old @outputs + [output]

  shaped = Shaped.of(edit @messages.catalog, @rules, output)
  @messages.by_reference.push(shaped.printed())
  @references.push(shaped)
  @hidden.add_reference(@rules, output)
  @watches.add_reference(output)
  @outputs = proof_only(@outputs + [output])
}

pub fn Learner.may_be_cut_off(self, line: [u8]) -> Bool {
  cut_off.is_possible(line, @rules, @messages, @hidden)
}

// Adds the run that's to be compared. Returns none if there are no references.
pub fn Learner.finish(take self, output: [[u8]]) -> Traces? {
  claim if result is some(traces) {
    traces.are_of((old self).outputs) and traces.run.lines.size == output.size
  } else {
    (old self).outputs.is_empty()
  }

  var catalog = take @messages.catalog
  var references = take @references
  var run = Shaped.of(edit catalog, @rules, output)

  // Names go first, since numbers can only be compared among the lines of one shape.
  named = named_shapes(edit catalog, take @messages.by_reference)
  for edit shaped in references { shaped.take_out_names(named) }
  run.take_out_names(named)

  // A shape that has no entry here is a pattern as it is.
  var label_slots = Map<Pattern, Set<Size>>()
  for _, NamedShape { form, .. } in named { label_slots[form] = Set() }
  for id, _ in (try references.first()).numbers {
    width = catalog.width(id)
    slots = labels.slots(references.map(shaped => shaped.rows(id, width)), run.rows(id, width))
    if not slots.is_empty() { label_slots[id] = slots }
  }

  var traces = List<Trace>()
  for shaped in take references { traces.push(shaped.trace(edit catalog, label_slots)) }
  run_trace = run.trace(edit catalog, label_slots)
  Traces { catalog, references: try References.of(traces), run: run_trace }
}

fn Shaped.of(edit catalog: Catalog, rules: Rules, output: [[u8]]) -> Shaped {
  claim result.lines.size == output.size

  var shaped = Shaped {}, numbers = Numbers.new()
  for line in output {
    numbers.clear()
    bytes = shape.of(rules.masked(rules.heeded(line)), edit numbers)
    if bytes.is_empty() {
      shaped.lines.push(none)
      continue
    }

    id = catalog.intern_shape(bytes, numbers.size())
    shaped.lines.push(id)
    if numbers.size() > 0 {
      shaped.numbers.get_or_insert(id, Numbers.new()).extend(numbers)
    }
  }

  shaped
}

// A shape that has a name. `kept` lists those of its `width` slots that are outside the name.
data NamedShape { form: Pattern, width: Size, kept: List<Size> }

// Finds the shapes that have a name, and adds their forms to the catalog.
fn named_shapes(edit catalog: Catalog, printed: [Set<Pattern>]) -> Map<Pattern, NamedShape> {
  var named = Map<Pattern, NamedShape>()
  for id, form in names.forms(catalog, printed) {
    width = catalog.width(id)
    ahead = form.cut(names.mark).0.count(byte => byte == shape.slot)
    outside = form.count(byte => byte == shape.slot)
    kept = List.filled_by(outside, at => Size(if at < ahead { at } else { at + width - outside }))
    named[id] = NamedShape { form: catalog.intern_shape(form, outside), width, kept }
  }

  named
}

// Gives each line that has a name its message's form.
fn Shaped.take_out_names(edit self, named: Map<Pattern, NamedShape>) {
  claim @lines.size == old @lines.size

  var used = Map<Pattern, Size>()
  for edit line in @lines {
    id = line else continue
    NamedShape { form, width, kept } = named.get(id) else continue
    line = form
    edit from = used.get_or_insert(id, 0)
    for slot in kept {
      value = copy (@numbers[id].get(from + slot) else [])
      @numbers.get_or_insert(form, Numbers.new()).push(value)
    }

    from += width
  }
}

fn Shaped.trace(self, edit catalog: Catalog, label_slots: Map<Pattern, Set<Size>>) -> Trace {
  claim result.lines.size == @lines.size

  var built = Trace.new(), used = Map<Pattern, Size>()
  for line in @lines {
    if line is some(id) and label_slots.get(id) is some(slots) {
      width = catalog.width(id)
      edit from = used.get_or_insert(id, 0)
      bytes = with_labels(catalog.bytes(id), @numbers.get(id) else no_numbers, from, slots)
      from += width
      built.push(catalog.intern(bytes, bytes.count(byte => byte == shape.slot)))
    } else {
      built.push(line)
    }
  }

  built
}

// The line's numbers start at `from`. A name becomes a slot like any other.
fn with_labels(bytes: [u8], numbers: Numbers, from: Size, slots: Set<Size>) -> List<u8> {
  var filled = List<u8>(), slot = 0
  for byte in bytes {
    if byte == shape.slot and slots.has(slot) {
      filled.extend(numbers.get(from + slot) else panic("a label is a number"))
    } else {
      filled.push(if byte == names.mark { shape.slot } else { byte })
    }

    if byte == shape.slot { slot += 1 }
  }

  filled
}
