// Exact lengths of road, which are sums of square roots.
import big { Integer }
import ./fraction { Fraction }

part proofs/length

pub type Length {
  rational: Fraction = Fraction.of(0),
  squares: List<Fraction> = [],  // The squares of the parts whose lengths are irrational.
}
  claim @rational.top() >= 0 and every square in @squares { square.top() > 0 }

// Claims have no square roots, so they speak of fractions that are no longer than those. This has
// one for each irrational part of a length, which is `roots[at] / scale`.
pub spec data Estimate { scale: Int, roots: List<Int> }

spec fn Length.is_no_shorter_than(self, estimate: Estimate) -> Bool {
  estimate.scale > 0
    and estimate.roots.size == @squares.size
    and every at, root in estimate.roots { is_within_root(root, estimate.scale, @squares[at]) }
}

// `top / bottom` is at most the square root of `square`.
spec fn is_within_root(top: Int, bottom: Int, square: Fraction) -> Bool {
  top * top * square.bottom() <= square.top() * bottom * bottom
}

// The rational part and the estimate together make at least `top / bottom`.
spec fn Length.makes(self, estimate: Estimate, top: Int, bottom: Int) -> Bool {
  top * @rational.bottom() * estimate.scale
    <= (@rational.top() * estimate.scale + estimate.roots.sum() * @rational.bottom()) * bottom
}

// The length is at least `top / bottom`.
pub spec fn Length.reaches(self, top: Int, bottom: Int) -> Bool {
  any estimate: Estimate {
    @is_no_shorter_than(estimate) and @makes(estimate, top, bottom)
  }
}

pub spec fn Length.is_above_zero(self) -> Bool {
  any bottom: Integer { bottom.value() > 0 and @reaches(1, bottom.value()) }
}

pub fn Length.zero() -> Length { Length {} }

// Adds `portion` of a line whose length is the square root of `square`.
pub fn Length.add(edit self, portion: Fraction, square: Integer) {
  require portion.sign() > 0 and square.sign() > 0

  root = square_root(square)
  if root.mul(root) == square {
    @rational = @rational.add(portion.times(root))
  } else {
    @squares.push(portion.mul(portion).times(square))
  }
}

pub fn Length.is_zero(self) -> Bool {
  claim result == not @is_above_zero()

  proof any_part_is_above_zero(self)
  @rational.sign() == 0 and @squares.is_empty()
}

// Returns none if the length is irrational.
pub fn Length.exact(self) -> Fraction? {
  if @squares.is_empty() { @rational } else { none }
}

pub fn Length.is_at_least(self, least: Fraction) -> Bool {
  claim result == @reaches(least.top(), least.bottom())

  @floor_times(least.denominator).compare(least.numerator) >= 0
}

// The length times `factor`, rounded down. It closes in from both sides, with more bits each time,
// until they agree. They will, as a sum of positive irrational square roots is never rational.
pub fn Length.floor_times(self, factor: Integer) -> Integer {
  require factor.sign() > 0
  claim every number: Integer {
    @reaches(number.value(), factor.value()) == (number.value() <= result.value())
  }

  var bits = 32
  loop {
    scale = factor.shl(bits)
    var low = @rational.times(scale).floor()
    spec rational = low.value()
    spec var roots = List<Int>()
    for at, square in @squares {
      invariant roots.size == at and low.value() == rational + roots.sum()
      invariant every i, root in roots { is_floor_of_root(root, scale.value(), @squares[i]) }

      scaled = square.times(scale.mul(scale)).floor()
      root = square_root(scaled)
      proof root_of_floor(square, scale.value(), scaled.value(), root.value())
      spec roots = roots + [root.value()]
      low = low.add(root)
    }

    // Each term was rounded down by less than one.
    high = low.add_int(@squares.size)
    floor = low.shr(bits)
    if floor == high.shr(bits) {
      spec estimate = Estimate { scale: scale.value(), roots }
      proof bounds_settle_it(
        self,
        estimate,
        rational,
        factor.value(),
        big.power(2, bits),
        floor.value(),
      )
      return floor
    }

    bits *= 2
  }
}

// Rounds down. The library's square root isn't proved, so its answer is checked.
pub fn square_root(number: Integer) -> Integer {
  claim result.value() >= 0
  claim result.value() * result.value()
    <= number.value()
    < (result.value() + 1) * (result.value() + 1)

  root = number.magnitude.sqrt().to_integer()
  excess = number.sub(root.mul(root))
  if excess.sign() < 0 or excess.compare(root.mul_int(2)) > 0 { panic("a square root is wrong") }
  root
}
