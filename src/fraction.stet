// Exact fractions of any size.
import big { Integer, Nat }

// A fraction isn't kept in lowest terms, since reducing costs more than the arithmetic does. So
// compare two with `equals`, and not with `==`.
pub data Fraction { numerator: Integer, denominator: Integer } where denominator.sign() > 0

// For claims, which have only whole numbers: the fraction is `top() / bottom()`.
pub spec fn Fraction.top(self) -> Int { @numerator.value() }
pub spec fn Fraction.bottom(self) -> Int { @denominator.value() }

pub spec fn at_most(a: Fraction, b: Fraction) -> Bool {
  a.top() * b.bottom() <= b.top() * a.bottom()
}

pub spec fn is_same(a: Fraction, b: Fraction) -> Bool {
  a.top() * b.bottom() == b.top() * a.bottom()
}

// `difference` is exactly `a` minus `b`.
pub spec fn is_difference(difference: Fraction, a: Fraction, b: Fraction) -> Bool {
  difference.top() * a.bottom() * b.bottom()
    == (a.top() * b.bottom() - b.top() * a.bottom()) * difference.bottom()
}

// The total of some fractions, for claims.
pub spec data Sum { top: Int, bottom: Int }

pub spec fn sum_of(fractions: [Fraction]) -> Sum {
  claim result.bottom > 0

  last = fractions.last() else return Sum { top: 0, bottom: 1 }
  earlier = sum_of(fractions[..fractions.size - 1])
  Sum {
    top: earlier.top * last.bottom() + last.top() * earlier.bottom,
    bottom: earlier.bottom * last.bottom(),
  }
}

pub spec fn add_up_to(fractions: [Fraction], whole: Fraction) -> Bool {
  sum_of(fractions).top * whole.bottom() == whole.top() * sum_of(fractions).bottom
}

// A running total stays right if each fraction is the difference that it makes.
pub proof fn one_more(fractions: [Fraction], before: Fraction, next: Fraction, after: Fraction) {
  require add_up_to(fractions, before) and is_difference(next, after, before)
  claim add_up_to(fractions + [next], after)

  sum = sum_of(fractions)
  prove (fractions + [next])[..fractions.size] == fractions
  big.multiply_both_sides(
    sum.bottom,
    next.top() * after.bottom() * before.bottom(),
    (after.top() * before.bottom() - before.top() * after.bottom()) * next.bottom(),
  )
  prove before.bottom() * ((sum.top * next.bottom() + next.top() * sum.bottom) * after.bottom())
    == before.bottom() * (after.top() * sum.bottom * next.bottom())
}

pub proof fn a_difference_has_the_sign(difference: Fraction, a: Fraction, b: Fraction) {
  require is_difference(difference, a, b)
  claim (difference.top() >= 0) == at_most(b, a)

  prove (difference.top() >= 0) == (difference.top() * a.bottom() * b.bottom() >= 0)
  prove at_most(b, a) == ((a.top() * b.bottom() - b.top() * a.bottom()) * difference.bottom() >= 0)
}

pub proof fn at_most_is_transitive(a: Fraction, b: Fraction, c: Fraction) {
  claim if at_most(a, b) and at_most(b, c) { at_most(a, c) }
}

pub fn Fraction.whole(take number: Integer) -> Fraction {
  claim result.top() == number.value() and result.bottom() == 1

  Fraction { numerator: number, denominator: Integer.from_int(1) }
}

pub fn Fraction.of(numerator: Int, denominator: Int = 1) -> Fraction {
  require denominator > 0
  claim result.top() == numerator and result.bottom() == denominator

  Fraction { numerator: Integer.from_int(numerator), denominator: Integer.from_int(denominator) }
}

pub fn Fraction.add(self, other: Fraction) -> Fraction {
  claim result.top() * @bottom() * other.bottom()
    == (@top() * other.bottom() + other.top() * @bottom()) * result.bottom()
  claim if @bottom() == other.bottom() {
    result.bottom() == @bottom() and result.top() == @top() + other.top()
  }

  proof @denominator.equals_by_value(other.denominator)
  if @denominator == other.denominator {
    return Fraction { numerator: @numerator.add(other.numerator), denominator: copy @denominator }
  }

  Fraction {
    numerator: @numerator.mul(other.denominator).add(other.numerator.mul(@denominator)),
    denominator: @denominator.mul(other.denominator),
  }
}

pub fn Fraction.neg(self) -> Fraction {
  claim result.top() == -@top() and result.bottom() == @bottom()

  Fraction { numerator: @numerator.neg(), denominator: @denominator }
}

pub fn Fraction.sub(self, other: Fraction) -> Fraction {
  claim is_difference(result, self, other)

  @add(other.neg())
}

pub fn Fraction.mul(self, other: Fraction) -> Fraction {
  claim result.top() == @top() * other.top() and result.bottom() == @bottom() * other.bottom()

  Fraction {
    numerator: @numerator.mul(other.numerator),
    denominator: @denominator.mul(other.denominator),
  }
}

pub fn Fraction.times(self, factor: Integer) -> Fraction {
  claim result.top() == @top() * factor.value() and result.bottom() == @bottom()

  Fraction { numerator: @numerator.mul(factor), denominator: @denominator }
}

pub fn Fraction.over(self, divisor: Integer) -> Fraction {
  require divisor.sign() > 0
  claim result.top() == @top() and result.bottom() == @bottom() * divisor.value()

  Fraction { numerator: @numerator, denominator: @denominator.mul(divisor) }
}

pub fn Fraction.sign(self) -> Int { @numerator.sign() }

pub fn Fraction.is_below(self, other: Fraction) -> Bool {
  claim result == not at_most(other, self)

  if @sign() != other.sign() { return @sign() < other.sign() }
  if @denominator == other.denominator { return @numerator.compare(other.numerator) < 0 }
  @numerator.mul(other.denominator).compare(other.numerator.mul(@denominator)) < 0
}

pub fn Fraction.equals(self, other: Fraction) -> Bool {
  claim result == is_same(self, other)

  @numerator.mul(other.denominator).compare(other.numerator.mul(@denominator)) == 0
}

pub fn Fraction.floor(self) -> Integer {
  claim result.value() * @bottom() <= @top() < (result.value() + 1) * @bottom()

  divide_down(@numerator, @denominator)
}

pub fn Fraction.in_lowest_terms(self) -> Fraction {
  common = @numerator.magnitude.gcd(@denominator.magnitude).to_integer()
  Fraction {
    numerator: divide_down(@numerator, common),
    denominator: divide_down(@denominator, common),
  }
}

pub fn divide_down(dividend: Integer, divisor: Integer) -> Integer {
  require divisor.sign() > 0

  (dividend.div_rem_floor(divisor) else panic("the divisor is above zero")).quotient
}

pub fn total(fractions: [Fraction]) -> Fraction {
  claim add_up_to(fractions, result)

  var sum = Fraction.of(0)
  for at, each in fractions {
    spec before = sum
    sum = sum.add(each)
    proof one_more(fractions[..at], before, each, sum)
  }

  sum
}

// Reads "3", "1/3" or "0.25", with no sign.
pub fn Fraction.parse(text: Str) -> Fraction? {
  if text.cut('/') is (above, some(below)) {
    denominator = try parse_digits(below)
    if denominator.is_zero() { return none }
    return Fraction { numerator: try parse_digits(above), denominator }
  }

  (before, after) = text.cut('.')
  whole = Fraction.whole(try parse_digits(before))
  places = after else return whole
  whole.add(Fraction.whole(try parse_digits(places)).over(Integer.from_int(10).pow(places.size)))
}

fn parse_digits(text: Str) -> Integer? { (try Nat.parse_decimal(text, text.size)).to_integer() }

// Writes the exact value in lowest terms, as in "3" or "-1/3".
pub Fraction is Shown {
  fn text(self) -> Text {
    lowest = @in_lowest_terms()
    if lowest.denominator == Integer.from_int(1) { return "{lowest.numerator}" }
    "{lowest.numerator}/{lowest.denominator}"
  }
}
