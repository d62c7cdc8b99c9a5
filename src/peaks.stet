// A list of numbers that can quickly find the next one above a bound.

const block_size = 16

// `blocks` has the highest value of each block, so a search can pass over a whole block at once.
pub type Peaks { pub readonly values: List<Size>, blocks: Box<Peaks>? }
  claim if @blocks is some(blocks) {
    blocks.values.size == (@values.size + block_size - 1) / block_size
      and every at, value in @values { value <= blocks.values[at / block_size] }
  }

pub fn Peaks.of(take values: List<Size>) -> Peaks {
  claim result.values == old values

  if values.size <= block_size { return Peaks { values, blocks: none } }

  var highest = List<Size>()
  for at, value in values {
    invariant highest.size == (at + block_size - 1) / block_size
    invariant every done in 0..at { values[done] <= highest[done / block_size] }

    if at % block_size == 0 { highest.push(value) }
    highest[at / block_size] = max(highest[at / block_size], value)
  }

  Peaks { values, blocks: Box.of(Peaks.of(highest)) }
}

// Returns the first position from `from` on whose value is above `bound`, or else the list's size.
pub fn Peaks.first_above(self, from: Size, bound: Size) -> Size {
  require from <= @values.size
  claim from <= result <= @values.size
  claim result == @values.size or @values[result] > bound
  claim every at in from..result { @values[at] <= bound }

  var at = from
  while at < @values.size and @values[at] <= bound {
    at += 1
    if at % block_size == 0 and @blocks is some(blocks) {
      at = min(blocks.first_above(at / block_size, bound) * block_size, @values.size)
    }
  }

  at
}

test "a lone peak is found from anywhere before it, across three levels" {
  peak = each(0, 15, 16, 255, 256, 599)
  peaks = Peaks.of(List.filled_by(600, at => if at == peak { 9 } else { 5 }))
  for from in 0..=600 {
    expect peaks.first_above(from, 5) == if from <= peak { peak } else { 600 }
  }
}
