// Why rounded parts that miss their total always include one that can go the other way.
part of rounding

// `rounded` hundredths are above `top / bottom`, or below it if `side` is -1.
spec fn overshoots(rounded: Int, top: Int, bottom: Int, side: Int) -> Bool {
  if side < 0 { rounded * bottom < 100 * top } else { rounded * bottom > 100 * top }
}

// A total only overshoots if one of its parts does.
proof fn no_total_overshoots_alone(rounded: [Integer], parts: [Fraction], side: Int) {
  require rounded.size == parts.size
  require every at, part in parts {
    not overshoots(rounded[at].value(), part.top(), part.bottom(), side)
  }

  claim not overshoots(sum(rounded), sum_of(parts).top, sum_of(parts).bottom, side)

  if parts.size > 0 {
    last = parts.size - 1
    no_total_overshoots_alone(rounded[..last], parts[..last], side)
    earlier = sum_of(parts[..last])
    nor_does_a_pair(
      sum(rounded[..last]),
      earlier.top,
      earlier.bottom,
      rounded[last].value(),
      parts[last],
      side,
    )
  }
}

proof fn nor_does_a_pair(
  earlier: Int,
  top: Int,
  bottom: Int,
  rounded: Int,
  part: Fraction,
  side: Int,
) {
  require bottom > 0 and not overshoots(earlier, top, bottom, side)
  require not overshoots(rounded, part.top(), part.bottom(), side)
  claim not overshoots(
    earlier + rounded,
    top * part.bottom() + part.top() * bottom,
    bottom * part.bottom(),
    side,
  )
}

proof fn the_same_value_rounds_alike(
  rounded: Int,
  top: Int,
  bottom: Int,
  other_top: Int,
  other_bottom: Int,
) {
  require bottom > 0 and other_bottom > 0 and top * other_bottom == other_top * bottom
  require is_nearest(rounded, top, bottom)
  claim is_nearest(rounded, other_top, other_bottom)
}

proof fn one_overshoots(
  rounded: [Integer],
  parts: [Fraction],
  whole: Fraction,
  target: Int,
  side: Int,
) {
  require rounded.size == parts.size and add_up_to(parts, whole)
  require is_nearest(target, whole.top(), whole.bottom())
  require if side < 0 { sum(rounded) < target } else { sum(rounded) > target }
  claim any at in 0..parts.size {
    overshoots(rounded[at].value(), parts[at].top(), parts[at].bottom(), side)
  }

  all = sum_of(parts)
  the_same_value_rounds_alike(target, whole.top(), whole.bottom(), all.top, all.bottom)
  if every at, part in parts {
    not overshoots(rounded[at].value(), part.top(), part.bottom(), side)
  } {
    no_total_overshoots_alone(rounded, parts, side)
  }
}
