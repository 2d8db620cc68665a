// Rounds exact figures to whole hundredths.
import big { Integer }
import ./fraction { Fraction, add_up_to, at_most, sum_of, total }
import ./length { Length }

part proofs/rounding

// `rounded` is the nearest number of hundredths to `top / bottom`, with a half going away from
// zero.
spec fn is_nearest(rounded: Int, top: Int, bottom: Int) -> Bool {
  (below, above) = ((2 * rounded - 1) * bottom, (2 * rounded + 1) * bottom)
  if top < 0 { below < 200 * top <= above } else { below <= 200 * top < above }
}

pub fn hundredths(value: Fraction) -> Integer {
  claim is_nearest(result.value(), value.top(), value.bottom())

  size = if value.sign() < 0 { value.neg() } else { value }
  rounded = size.mul(Fraction.of(100)).add(Fraction.of(1, 2)).floor()
  if value.sign() < 0 { rounded.neg() } else { rounded }
}

pub fn hundredths_of_length(length: Length) -> Integer {
  // The length is at most half a hundredth below the result, and less than that above it.
  claim length.reaches(2 * result.value() - 1, 200)
  claim not length.reaches(2 * result.value() + 1, 200)

  length.floor_times(Integer.from_int(200)).add_int(1).shr(1)
}

// `rounded` hundredths are less than one hundredth from `value`.
spec fn is_close(rounded: Int, value: Fraction) -> Bool {
  (rounded - 1) * value.bottom() < 100 * value.top() < (rounded + 1) * value.bottom()
}

spec fn sum(numbers: [Integer]) -> Int { numbers.sum(number => number.value()) }

// Rounds the parts of a whole so that they still add up to it. Each goes to its nearest hundredth,
// and if those come to too much or too little, the ones nearest to halfway go the other way.
pub fn hundredths_of_parts(parts: [Fraction]) -> List<Integer> {
  claim result.size == parts.size
  claim every at, part in parts { is_close(result[at].value(), part) }

  // Nothing is lost or counted twice.
  claim every whole: Fraction {
    if add_up_to(parts, whole) { is_nearest(sum(result), whole.top(), whole.bottom()) }
  }

  // No part is moved unless one has to be.
  spec nearest = parts.map(part => hundredths(part))
  claim if sum(nearest) == sum(result) { result == nearest }

  all = total(parts)
  target = hundredths(all)
  var rounded = parts.map(part => hundredths(part)), excess = target.neg()
  for at, each in rounded {
    invariant excess.value() == sum(rounded[..at]) - target.value()

    excess = excess.add(each)
  }

  while not excess.is_zero() {
    invariant rounded.size == parts.size and excess.value() == sum(rounded) - target.value()
    invariant every i, part in parts { is_close(rounded[i].value(), part) }
    invariant if sum(nearest) == target.value() { rounded == nearest }

    side = excess.sign()
    errors = List.filled_by(parts.size, i => overshoot(rounded[i], parts[i], side))
    proof one_overshoots(rounded, parts, all, target.value(), side)
    at = first_largest(errors)
    prove errors[at].top() > 0
    rounded[at] = rounded[at].sub_int(side)
    excess = excess.sub_int(side)
  }

  prove every whole: Fraction {
    if add_up_to(parts, whole) { is_nearest(target.value(), whole.top(), whole.bottom()) }
  }

  rounded
}

// How many hundredths `rounded` is above `value`, or below it if `side` is -1.
fn overshoot(rounded: Integer, value: Fraction, side: Int) -> Fraction {
  claim (result.top() > 0) == overshoots(rounded.value(), value.top(), value.bottom(), side)

  error = Fraction.whole(rounded).sub(value.mul(Fraction.of(100)))
  if side < 0 { error.neg() } else { error }
}

fn first_largest(values: [Fraction]) -> Size {
  require not values.is_empty()
  claim result < values.size and every value in values { at_most(value, values[result]) }

  var largest = 0
  for at in 1..values.size {
    if values[largest].is_below(values[at]) { largest = at }
  }

  largest
}
