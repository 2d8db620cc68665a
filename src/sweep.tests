import ./fixtures { direction_of, field_of, triangle, u_shape, whole }

fn sweep_of(corners: [(Int, Int)], x: Int, y: Int, roads: [Int] = []) -> Sweep {
  Sweep(field_of(corners, roads), direction_of(x, y))
}

fn Sweep.areas_at(self, positions: [Int]) -> Text {
  positions.map(position => "{@area_behind(whole(position))}").join(" ")
}

test "the area behind an upright, a level and a slanting fence" {
  expect sweep_of(triangle, 0, 1).areas_at([-1, 0, 1, 2, 6, 7]) == "0 0 11/4 5 9 9"
  expect sweep_of(u_shape, 1, 0).areas_at([1, 2, 3, 6]) == "6 12 16 28"
  expect sweep_of(u_shape, 1, -1).areas_at([1, 4, 5, 12]) == "1/2 8 12 28"
}

test "in any direction, the area grows from nothing to the whole field" (x: i8, y: i8) {
  if x == 0 and y == 0 { return }
  sweep = sweep_of(each(u_shape, u_shape.reversed()), x, y)
  expect "{sweep.area_behind(sweep.first)} {sweep.area_behind(sweep.last)}" == "0 28"
  expect sweep.area_behind(sweep.first.add_int(1)).sign() > 0
  expect sweep.area_behind(sweep.last.sub_int(1)).is_below(Fraction.of(28))
}

test "a fence may stand up to one step from its exact place" {
  sweep = sweep_of(triangle, 0, 1)
  expect sweep.positions_near(Fraction.of(9, 2)) == [whole(1), whole(2)]
  expect sweep.positions_near(Fraction.of(5)) == [whole(1), whole(2), whole(3)]
  expect sweep.positions_near(Fraction.of(1, 100)) == [whole(0), whole(1)]
  expect sweep.positions_near(Fraction.of(899, 100)) == [whole(5), whole(6)]
}
