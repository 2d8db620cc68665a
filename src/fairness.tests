fn amounts(numbers: [Int]) -> List<Fraction> { numbers.map(number => Fraction.of(number)) }

fn wins(one: [Fraction], other: [Fraction]) -> Bool {
  is_fairer(one, other) and not is_fairer(other, one)
}

test "shortages are listed from the worst down, and none is dropped" {
  shortages = [
    Fraction.of(-20),
    Fraction.of(1, 3),
    Fraction.of(0),
    Fraction.of(2, 6),
    Fraction.of(19),
  ]
  expect sort_worst_first(shortages).map(each => "{each}") == ["19", "1/3", "1/3", "0", "-20"]
}

test "the first place that differs decides" {
  expect wins(amounts([19, 19, -38]), amounts([20, -10, -10]))
  expect wins(amounts([20, 0, -20]), amounts([20, 20, -40]))
  expect wins(amounts([9, 9, 9, 9, -18, -18]), amounts([9, 9, 9, 9, -17, -19]))
}

test "neither the total shortage nor the number of growers who are short counts" {
  expect wins(amounts([20, 9, 9, -38]), amounts([20, 10, -15, -15]))
}

test "spare land is spread evenly" { expect wins(amounts([20, -10, -10]), amounts([20, 0, -20])) }

test "amounts are compared exactly, and by their value" {
  expect wins(
    [Fraction.of(1), Fraction.of(333_333, 1_000_000)],
    [Fraction.of(2, 2), Fraction.of(1, 3)],
  )

  (thirds, sixths) =
    ([Fraction.of(1, 3), Fraction.of(-1, 3)], [Fraction.of(2, 6), Fraction.of(-2, 6)])
  expect not is_fairer(thirds, sixths) and not is_fairer(sixths, thirds)
}

type Small = Int where -2 <= it <= 2

test "lists compare as sorted whole numbers do" (pairs: List<(Small, Small)>) {
  (one, other) = (pairs.map(pair => Int(pair.0)), pairs.map(pair => Int(pair.1)))
  expect is_fairer(sort_worst_first(amounts(one)), sort_worst_first(amounts(other)))
    == (one.sorted().reversed() < other.sorted().reversed())
}
