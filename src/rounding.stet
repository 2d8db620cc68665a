// Rounds exact figures to whole hundredths.
import big { Integer }
import ./fraction { Fraction }
import ./length { Length }

// `rounded` is the nearest number of hundredths to `top / bottom`, with a half going away from
// zero.
spec fn is_nearest(rounded: Int, top: Int, bottom: Int) -> Bool {
  (below, above) = ((2 * rounded - 1) * bottom, (2 * rounded + 1) * bottom)
  if top < 0 { below < 200 * top <= above } else { below <= 200 * top < above }
}

pub fn hundredths(value: Fraction) -> Integer {
  claim is_nearest(result.value(), value.top(), value.bottom())

  size = if value.sign() < 0 { value.neg() } else { value }
  rounded = size.mul(Fraction.of(100)).add(Fraction.of(1, 2)).floor()
  if value.sign() < 0 { rounded.neg() } else { rounded }
}

pub fn hundredths_of_length(length: Length) -> Integer {
  // The length is at most half a hundredth below the result, and less than that above it.
  claim length.reaches(2 * result.value() - 1, 200)
  claim not length.reaches(2 * result.value() + 1, 200)

  length.floor_times(Integer.from_int(200)).add_int(1).shr(1)
}
