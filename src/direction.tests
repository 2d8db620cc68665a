test "a direction equals its opposite and its multiples" (x: i8, y: i8, factor: i8) {
  if factor == 0 { return }
  expect Direction.along(Point.of(Int(x) * factor, Int(y) * factor))
    == Direction.along(Point.of(x, y))
}

test "a line's position doesn't change along it" (x: i8, y: i8) {
  direction = Direction.along(Point.of(x, y))
  expect (direction is none) == (x == 0 and y == 0)
  if direction is some(found) { expect found.turn(Point.of(x, y)).x.is_zero() }
}

test "upright lines are numbered by x, and level ones by y" {
  expect Direction.along(Point.of(0, -5))?.normal == Point.of(1, 0)
  expect Direction.along(Point.of(3, 0))?.normal == Point.of(0, 1)
  expect Direction.along(Point.of(4, 6))?.normal == Point.of(3, -2)
}

test "turning back gives the same point" (vector: (i8, i8), x: i32, y: i32) {
  direction = Direction.along(Point.of(vector.0, vector.1)) else return
  turned = direction.turn(Point.of(x, y))
  spot = direction.turn_back(turned.x, Fraction.whole(turned.y))
  expect "{spot.x} {spot.y}" == "{x} {y}"
}
