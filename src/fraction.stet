// Exact fractions, for the lengths of notes and bars. Nothing here rounds: a result whose terms
// are too large to hold is none.

// Terms this small can be cross-multiplied and added in an Int.
const max_term = (1 << 31) - 1

pub type Top = Int where 0 <= it <= max_term
pub type Bottom = Int where 1 <= it <= max_term

// It needn't be in its lowest terms, so compare two by `equals`.
pub data Fraction { top: Top, bottom: Bottom = 1 }

pub const zero = Fraction { top: 0 }
pub const one = Fraction { top: 1 }

// Whether this fraction has the value top / bottom.
pub spec fn Fraction.has_value(self, top: Int, bottom: Int) -> Bool {
  @top * bottom == top * @bottom
}

pub spec fn Fraction.is_sum(self, a: Fraction, b: Fraction) -> Bool {
  @has_value(a.top * b.bottom + b.top * a.bottom, a.bottom * b.bottom)
}

// Returns top / bottom in its lowest terms.
pub fn reduced(top: Int, bottom: Int) -> Fraction? {
  require top >= 0 and bottom >= 1

  claim if result is some(fraction) { fraction.has_value(top, bottom) }
  claim if top <= max_term and bottom <= max_term { result is not none }

  common = top.gcd(bottom)
  Fraction { top: try Top.of(top / common), bottom: try Bottom.of(bottom / common) }
}

pub fn Fraction.plus(self, other: Fraction) -> Fraction? {
  claim if result is some(sum) { sum.is_sum(self, other) }
  claim if max(@top, @bottom) <= 30_000 and max(other.top, other.bottom) <= 30_000 {
    result is not none
  }

  reduced(@top * other.bottom + other.top * @bottom, @bottom * other.bottom)
}

pub fn Fraction.times(self, other: Fraction) -> Fraction? {
  claim if result is some(product) { product.has_value(@top * other.top, @bottom * other.bottom) }
  claim if max(@top, @bottom) <= 30_000 and max(other.top, other.bottom) <= 30_000 {
    result is not none
  }

  reduced(@top * other.top, @bottom * other.bottom)
}

pub fn Fraction.equals(self, other: Fraction) -> Bool { @top * other.bottom == other.top * @bottom }

pub fn Fraction.is_below(self, other: Fraction) -> Bool {
  @top * other.bottom < other.top * @bottom
}

pub fn add_up_to(a: Fraction, b: Fraction, total: Fraction) -> Bool {
  claim result == total.is_sum(a, b)

  i128(a.top * b.bottom + b.top * a.bottom) * total.bottom == i128(a.bottom * b.bottom) * total.top
}

// Compares the sums of two pairs.
pub fn sum_is_at_most(left: (Fraction, Fraction), right: (Fraction, Fraction)) -> Bool {
  (a, b) = left
  (c, d) = right
  i128(a.top * b.bottom + b.top * a.bottom) * (c.bottom * d.bottom)
    <= i128(c.top * d.bottom + d.top * c.bottom) * (a.bottom * b.bottom)
}

// Writes it as a musician would count it, such as "7", "1/2" or "7 1/3".
pub fn Fraction.counted(self) -> Text {
  (whole, rest) = (@top / @bottom, @top % @bottom)
  if rest == 0 { return "{whole}" }
  common = rest.gcd(@bottom)
  part = "{rest / common}/{@bottom / common}"
  if whole == 0 { part } else { "{whole} {part}" }
}
