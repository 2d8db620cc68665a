// Why `floor_times` can stop as soon as its two bounds agree, and when a length is above zero.
part of length

// The square root of `square`, times `scale` and rounded down, is `root`.
spec fn is_floor_of_root(root: Int, scale: Int, square: Fraction) -> Bool {
  root >= 0 and is_within_root(root, scale, square) and not is_within_root(root + 1, scale, square)
}

// Rounding a square down doesn't change the whole part of its root.
proof fn root_of_floor(square: Fraction, scale: Int, scaled: Int, root: Int) {
  require scaled * square.bottom()
    <= square.top() * (scale * scale)
    < (scaled + 1) * square.bottom()
  require root >= 0 and root * root <= scaled < (root + 1) * (root + 1)
  claim is_floor_of_root(root, scale, square)
}

spec fn Length.is_rounded_to(self, estimate: Estimate) -> Bool {
  estimate.scale > 0
    and estimate.roots.size == @squares.size
    and every at, root in estimate.roots { is_floor_of_root(root, estimate.scale, @squares[at]) }
}

proof fn root_is_below_next_step(square: Fraction, root: Int, scale: Int, top: Int, bottom: Int) {
  require scale > 0 and bottom > 0
  require is_floor_of_root(root, scale, square) and is_within_root(top, bottom, square)
  claim top * scale <= (root + 1) * bottom

  prove top * top * square.bottom() * scale * scale
    <= square.top() * bottom * bottom * scale * scale
  prove square.top() * scale * scale * bottom * bottom
    < (root + 1) * (root + 1) * square.bottom() * bottom * bottom
  prove (top * scale) * (top * scale) < ((root + 1) * bottom) * ((root + 1) * bottom)
}

// No estimate is more than one step for each part above the rounded one.
proof fn no_estimate_is_far_above(length: Length, rounded: Estimate, other: Estimate, count: Int) {
  require length.is_rounded_to(rounded) and length.is_no_shorter_than(other)
  require 0 <= count <= length.squares.size
  claim other.roots[..count].sum() * rounded.scale
    <= (rounded.roots[..count].sum() + count) * other.scale

  if count > 0 {
    at = count - 1
    no_estimate_is_far_above(length, rounded, other, at)
    root_is_below_next_step(
      length.squares[at],
      rounded.roots[at],
      rounded.scale,
      other.roots[at],
      other.scale,
    )
  }
}

// `rational` is the rational part, rounded like the others, and `unit` of those steps make one of
// the answer's.
proof fn bounds_settle_it(
  length: Length,
  rounded: Estimate,
  rational: Int,
  factor: Int,
  unit: Int,
  floor: Int,
) {
  require length.is_rounded_to(rounded)
    and factor > 0
    and unit > 0
    and rounded.scale == factor * unit
  require rational * length.rational.bottom()
    <= length.rational.top() * rounded.scale
    < (rational + 1) * length.rational.bottom()
  require floor * unit <= rational + rounded.roots.sum()
  require rational + rounded.roots.sum() + length.squares.size < (floor + 1) * unit
  claim every number: Integer {
    length.reaches(number.value(), factor) == (number.value() <= floor)
  }

  (top, bottom, scale, sum) =
    (length.rational.top(), length.rational.bottom(), rounded.scale, rounded.roots.sum())
  prove length.is_no_shorter_than(rounded)
  prove every number: Integer {
    if number.value() <= floor { length.makes(rounded, number.value(), factor) }
  }

  prove every number: Integer {
    every other: Estimate {
      if length.is_no_shorter_than(other) and length.makes(other, number.value(), factor) {
        number.value() <= floor
      }
    }
  } by {
    no_estimate_is_far_above(length, rounded, other, length.squares.size)
    prove other.roots.sum() * scale <= (sum + length.squares.size) * other.scale
    prove number.value() * bottom * other.scale * scale
      <= (top * scale * other.scale + other.roots.sum() * scale * bottom) * factor
    prove number.value() * unit * (bottom * other.scale)
      < (rational + 1 + sum + length.squares.size) * (bottom * other.scale)
    prove number.value() * unit < (floor + 1) * unit
  }
}

// A part is at least one over its denominator, or over its square's.
proof fn any_part_is_above_zero(length: Length) {
  claim if length.rational.top() > 0 or length.squares.size > 0 { length.is_above_zero() }

  if length.squares.size > 0 {
    scale = length.squares[0].bottom()
    estimate = Estimate { scale, roots: [1] + length.squares[1..].map(_ => 0) }
    prove estimate.roots.sum() == 1
    prove length.reaches(1, scale)  // This isn't needed, but it says what the estimate is for.
  } else if length.rational.top() > 0 {
    estimate = Estimate { scale: 1, roots: [] }
    prove length.is_no_shorter_than(estimate)
      and length.makes(estimate, 1, length.rational.bottom())
  }
}
