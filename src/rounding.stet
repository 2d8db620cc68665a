// Rounds exact figures to whole hundredths.
import big { Integer }
import ./fraction { Fraction, total }
import ./length { Length }

// `rounded` is the nearest number of hundredths to `top / bottom`, with a half going away from
// zero.
spec fn is_nearest(rounded: Int, top: Int, bottom: Int) -> Bool {
  (below, above) = ((2 * rounded - 1) * bottom, (2 * rounded + 1) * bottom)
  if top < 0 { below < 200 * top <= above } else { below <= 200 * top < above }
}

pub fn hundredths(value: Fraction) -> Integer {
  claim is_nearest(result.value(), value.top(), value.bottom())

  size = if value.sign() < 0 { value.neg() } else { value }
  rounded = size.mul(Fraction.of(100)).add(Fraction.of(1, 2)).floor()
  if value.sign() < 0 { rounded.neg() } else { rounded }
}

pub fn hundredths_of_length(length: Length) -> Integer {
  // The length is at most half a hundredth below the result, and less than that above it.
  claim length.reaches(2 * result.value() - 1, 200)
  claim not length.reaches(2 * result.value() + 1, 200)

  length.floor_times(Integer.from_int(200)).add_int(1).shr(1)
}

// Rounds the parts of a whole so that they still add up to it. Each goes to its nearest hundredth,
// and if those come to too much or too little, the ones nearest to halfway go the other way.
pub fn hundredths_of_parts(parts: [Fraction]) -> List<Integer> {
  var rounded = parts.map(part => hundredths(part)), excess = hundredths(total(parts)).neg()
  for each in rounded { excess = excess.add(each) }

  while not excess.is_zero() {
    step = excess.sign()
    at = first_largest(List.filled_by(parts.size, i => overshoot(rounded[i], parts[i], step)))
    rounded[at] = rounded[at].sub_int(step)
    excess = excess.sub_int(step)
  }

  rounded
}

// How many hundredths `rounded` is above `value`, or below it if `side` is -1.
fn overshoot(rounded: Integer, value: Fraction, side: Int) -> Fraction {
  error = Fraction.whole(rounded).sub(value.mul(Fraction.of(100)))
  if side < 0 { error.neg() } else { error }
}

fn first_largest(values: [Fraction]) -> Size {
  var largest = 0
  for at in 1..values.size {
    if values[largest].is_below(values[at]) { largest = at }
  }

  largest
}
