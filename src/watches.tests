import random

// Writes a number of hundredths in one of several ways.
fn written(edit rng: random.Rng, hundredths: Int) -> Text {
  (sign, size) = (if hundredths < 0 { "-" } else { "" }, hundredths.abs())
  match rng.below(4) {
    0 => "{hundredths}e-2"
    1 => "{sign}.{size.zero_pad(4)}0E+2"
    2 if size % 100 == 0 => "{sign}0x{(size / 100).hex(2)}"
    else => "{sign}{size / 100}.{(size % 100).zero_pad(2)}"
  }
}

data Sample { hundredths: Int, printed: Text }

fn draw_samples(edit rng: random.Rng, step: Int, reach: Int) -> List<Sample> {
  List.filled_by(rng.below(5), _ => {
    hundredths = (rng.below(2 * reach + 1) - reach) * step
    Sample { hundredths, printed: written(edit rng, hundredths) }
  })
}

// Every other line is ignored, and every reading is masked.
fn log_of(samples: [Sample]) -> Text {
  samples.map(sample => "flow \u{1b}[1m{sample.printed} g/s\nflow 99, retrying\n").join("")
}

test "a watch's entry is the one that whole numbers give" (seed: u32) {
  var rng = random.new(seed)
  for step in [1, 10, 50, 700] {
    references = List.filled_by(rng.below(4), _ => draw_samples(edit rng, step, 2))
    own = draw_samples(edit rng, step, 7)
    var watches = Watches.new(rules.parse("watch \"flow\"\nmask \"f\"\nignore \"retrying\""))
    for samples in references {
      watches.add_reference(log_of(samples).bytes.split('\n').list())
    }

    found = watches.excursions(log_of(own).bytes.split('\n').list())
    expect found.map(one => {
      "{one.reading.line} {one.reading.printed} {one.range.text()} {one.is_weak} {one.outside}/{one.count}"
    }) == model_entries(references.flat_map(samples => samples), own)
  }
}

fn model_entries(usual: [Sample], own: [Sample]) -> List<Text> {
  low = usual.first_where(one => usual.all(other => one.hundredths <= other.hundredths))
    else return []
  high =
    usual.first_where(one => usual.all(other => one.hundredths >= other.hundredths)) else return []
  width = high.hundredths - low.hundredths
  gaps = own.map(one => max(low.hundredths - one.hundredths, one.hundredths - high.hundredths))
  at = gaps.find_where(gap => gap > width) else gaps.find_where(gap => gap > 0) else return []
  range = if width == 0 { low.printed } else { "{low.printed} to {high.printed}" }
  ["{2 * at} {own[at].printed} {range} {gaps[at] <= width} {gaps.count(gap => gap > 0)}/{own.size}"]
}
