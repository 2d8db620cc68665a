import ./fixtures { small, whole }

test "a half goes away from zero" {
  for (thousandths, expected) in [(0, 0), (4, 0), (5, 1), (125, 13), (994, 99), (995, 100)] {
    expect small(hundredths(Fraction.of(thousandths, 1000))) == expected
    expect small(hundredths(Fraction.of(-thousandths, 1000))) == -expected
  }
}

test "a rational length is rounded as its fraction is" (top: u16, bottom: u8) {
  value = Fraction.of(Int(top) + 1, Int(bottom) + 1)
  var length = Length.zero()
  length.add(value, whole(1))
  expect hundredths_of_length(length) == hundredths(value)
}

test "an irrational length is rounded rightly, however near it is to halfway" {
  // These are about 5e-13 either side of 1,000,000,000.005.
  n = whole(200_000_000_001)
  for (offset, expected) in [(-40, 100_000_000_000), (40, 100_000_000_001)] {
    var length = Length.zero()
    length.add(Fraction.of(1, 200), n.mul(n).add_int(offset))
    expect small(hundredths_of_length(length)) == expected
  }
}
