import ./fixtures { whole }

fn number(text: Str) -> Fraction { Fraction.parse(text) else panic("a test's number is valid") }

test "thirds of a whole length add up to exactly that length" {
  var length = Length.zero()
  expect length.is_zero()
  length.add(Fraction.of(1, 3), whole(25))
  length.add(Fraction.of(2, 3), whole(25))
  expect not length.is_zero()
  expect length.is_at_least(number("5"))
  expect not length.is_at_least(number("5.000000000000000000000000000001"))
}

test "an irrational length is compared to any number of places" {
  // One, and the square roots of 2 and 3, make 4.146264369941972342329135065715570445...
  var length = Length.zero()
  for square in 1..=3 { length.add(Fraction.of(1), whole(square)) }
  expect length.is_at_least(number("4.146264369941972342329135065715"))
  expect not length.is_at_least(number("4.146264369941972342329135065716"))
}

test "a sum that's only just past a whole number, or only just short of it" {
  // With n = 10^9, the roots of n² + 1 and n² - 1 come to 2n - 2.5e-28, and with (n + 1)² - 1 as
  // the second they come to 2n + 1 + 5e-19.
  n = 1_000_000_000
  for (second, expected) in [(n * n - 1, 2 * n - 1), (n * n + 2 * n, 2 * n + 1)] {
    var length = Length.zero()
    length.add(Fraction.of(1), whole(n * n + 1))
    length.add(Fraction.of(1), whole(second))
    expect length.floor_times(whole(1)) == whole(expected)
  }
}
