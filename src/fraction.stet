// Exact numbers of any size. With floats, 0.5 would be further above 0.3 than that is above 0.1.
import big { Integer }

pub data Fraction { top: Integer, bottom: Integer } where bottom.sign() > 0

pub spec fn Fraction.is_below(self, other: Fraction) -> Bool {
  @top.value() * other.bottom.value() < other.top.value() * @bottom.value()
}

// Whether a - b > c - d.
pub spec fn is_wider(a: Fraction, b: Fraction, c: Fraction, d: Fraction) -> Bool {
  (a.top.value() * b.bottom.value() - b.top.value() * a.bottom.value())
      * (c.bottom.value() * d.bottom.value())
    > (c.top.value() * d.bottom.value() - d.top.value() * c.bottom.value())
      * (a.bottom.value() * b.bottom.value())
}

// Returns digits × 10^exponent.
pub fn Fraction.of(take digits: Integer, exponent: Int) -> Fraction {
  scale = Integer.from_int(10).pow(exponent.abs())
  if exponent <= 0 {
    Fraction { top: digits, bottom: scale }
  } else {
    Fraction { top: digits.mul(scale), bottom: Integer.from_int(1) }
  }
}

pub fn Fraction.is_less(self, other: Fraction) -> Bool {
  claim result == @is_below(other)

  // Most of a log's readings have equally many decimal places.
  if @bottom.compare(other.bottom) == 0 { return @top.compare(other.top) < 0 }
  @top.mul(other.bottom).compare(other.top.mul(@bottom)) < 0
}

pub fn Fraction.minus(self, other: Fraction) -> Fraction {
  claim result.top.value()
    == @top.value() * other.bottom.value() - other.top.value() * @bottom.value()
  claim result.bottom.value() == @bottom.value() * other.bottom.value()

  Fraction {
    top: @top.mul(other.bottom).sub(other.top.mul(@bottom)),
    bottom: @bottom.mul(other.bottom),
  }
}
