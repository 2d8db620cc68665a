import ./fixtures { small, whole }

test "a half goes away from zero" {
  for (thousandths, expected) in [(0, 0), (4, 0), (5, 1), (125, 13), (994, 99), (995, 100)] {
    expect small(hundredths(Fraction.of(thousandths, 1000))) == expected
    expect small(hundredths(Fraction.of(-thousandths, 1000))) == -expected
  }
}

test "a rational length is rounded as its fraction is" (top: u16, bottom: u8) {
  value = Fraction.of(Int(top) + 1, Int(bottom) + 1)
  var length = Length.zero()
  length.add(value, whole(1))
  expect hundredths_of_length(length) == hundredths(value)
}

test "an irrational length is rounded rightly, however near it is to halfway" {
  // These are about 5e-13 either side of 1,000,000,000.005.
  n = whole(200_000_000_001)
  for (offset, expected) in [(-40, 100_000_000_000), (40, 100_000_000_001)] {
    var length = Length.zero()
    length.add(Fraction.of(1, 200), n.mul(n).add_int(offset))
    expect small(hundredths_of_length(length)) == expected
  }
}

fn parts_of(tops: [Int], bottom: Int) -> List<Int> {
  hundredths_of_parts(tops.map(top => Fraction.of(top, bottom))).map(each => small(each))
}

test "parts whose nearest hundredths add up are left at those" {
  expect parts_of([], 1) == []
  expect parts_of([7], 2) == [350]
  expect parts_of([1, 2], 3) == [33, 67]
  expect parts_of([125, 432, 443], 1000) == [13, 43, 44]
}

test "if the nearest hundredths don't add up, the parts nearest to halfway go the other way" {
  expect parts_of([333, 334, 333], 1000) == [33, 34, 33]
  expect parts_of([337, 337, 326], 1000) == [34, 34, 32]
  expect parts_of([1638, 1641, 1640, 1644, 1637, 1800], 10_000) == [16, 17, 16, 17, 16, 18]
}

test "of parts that are equally near to halfway, the first goes the other way" {
  expect parts_of([7, 9], 8) == [87, 113]
  expect parts_of([1, 1, 1], 3) == [34, 33, 33]
  expect parts_of([1, 1, 1, 1, 1, 1], 6) == [16, 16, 17, 17, 17, 17]
  expect parts_of([1, 1, 1, 1, 1, 195], 200) == [0, 0, 0, 1, 1, 98]
}

test "no other rounding that adds up moves fewer parts, or is nearer" (
  weights: [u8; 6],
  count: u8,
) {
  tops = weights[..1 + count % 6].map(weight => Int(weight) + 1)
  (bottom, rounded) = (tops.sum(), parts_of(tops, tops.sum()))
  errors = List.filled_by(tops.size, at => (rounded[at] * bottom - 100 * tops[at]).abs())
  expect rounded.sum() == 100 and errors.all(error => error < bottom)

  // Each bit of `choice` says whether a part goes up or down.
  for choice in 0..1 << tops.size {
    other = List.filled_by(tops.size, at => 100 * tops[at] / bottom + ((choice >> at) & 1))
    if other.sum() != 100 { continue }
    expect errors.sum()
      <= List.filled_by(tops.size, at => (other[at] * bottom - 100 * tops[at]).abs()).sum()
    expect moved(rounded, tops) <= moved(other, tops)
  }
}

// How many of the parts of 1 aren't at their nearest hundredth.
fn moved(rounded: [Int], tops: [Int]) -> Int {
  List
    .filled_by(tops.size, at => rounded[at] != tops[at].mul_div(100, tops.sum(), :half_up))
    .count(is_moved => is_moved)
}
