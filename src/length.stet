// Exact lengths of road, which are sums of square roots.
import big { Integer }
import ./fraction { Fraction }

pub type Length {
  rational: Fraction = Fraction.of(0),
  squares: List<Fraction> = [],  // The squares of the parts whose lengths are irrational.
}

pub fn Length.zero() -> Length { Length {} }

// Adds `portion` of a line whose length is the square root of `square`.
pub fn Length.add(edit self, portion: Fraction, square: Integer) {
  require portion.sign() > 0 and square.sign() > 0

  root = square_root(square)
  if root.mul(root) == square {
    @rational = @rational.add(portion.times(root))
  } else {
    @squares.push(portion.mul(portion).times(square))
  }
}

pub fn Length.is_zero(self) -> Bool { @rational.sign() == 0 and @squares.is_empty() }

// Returns none if the length is irrational.
pub fn Length.exact(self) -> Fraction? {
  if @squares.is_empty() { @rational } else { none }
}

pub fn Length.is_at_least(self, least: Fraction) -> Bool {
  @floor_times(least.denominator).compare(least.numerator) >= 0
}

// The length times `factor`, rounded down. It closes in from both sides, with more bits each time,
// until they agree. They will, as a sum of positive irrational square roots is never rational.
pub fn Length.floor_times(self, factor: Integer) -> Integer {
  require factor.sign() > 0

  var bits = 32
  loop {
    scale = factor.shl(bits)
    var low = @rational.times(scale).floor()
    for square in @squares {
      low = low.add(square_root(square.times(scale.mul(scale)).floor()))
    }

    // Each term was rounded down by less than one.
    high = low.add_int(@squares.size)
    if low.shr(bits) == high.shr(bits) { return low.shr(bits) }
    bits *= 2
  }
}

fn square_root(number: Integer) -> Integer { number.magnitude.sqrt().to_integer() }
