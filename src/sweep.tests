import ./fixtures { direction_of, field_of, triangle, u_shape, whole }

fn sweep_of(corners: [(Int, Int)], x: Int, y: Int, roads: [Int] = []) -> Sweep {
  Sweep(field_of(corners, roads), direction_of(x, y))
}

fn Sweep.areas_at(self, positions: [Int]) -> Text {
  positions.map(position => "{@area_behind(whole(position))}").join(" ")
}

test "the area behind an upright, a level and a slanting fence" {
  expect sweep_of(triangle, 0, 1).areas_at([-1, 0, 1, 2, 6, 7]) == "0 0 11/4 5 9 9"
  expect sweep_of(u_shape, 1, 0).areas_at([1, 2, 3, 6]) == "6 12 16 28"
  expect sweep_of(u_shape, 1, -1).areas_at([1, 4, 5, 12]) == "1/2 8 12 28"
}

test "in any direction, the area grows from nothing to the whole field" (x: i8, y: i8) {
  if x == 0 and y == 0 { return }
  sweep = sweep_of(each(u_shape, u_shape.reversed()), x, y)
  expect "{sweep.area_behind(sweep.first)} {sweep.area_behind(sweep.last)}" == "0 28"
  expect sweep.area_behind(sweep.first.add_int(1)).sign() > 0
  expect sweep.area_behind(sweep.last.sub_int(1)).is_below(Fraction.of(28))
}

test "a fence may stand up to one step from its exact place" {
  sweep = sweep_of(triangle, 0, 1)
  expect sweep.positions_near(Fraction.of(9, 2)) == [whole(1), whole(2)]
  expect sweep.positions_near(Fraction.of(5)) == [whole(1), whole(2), whole(3)]
  expect sweep.positions_near(Fraction.of(1, 100)) == [whole(0), whole(1)]
  expect sweep.positions_near(Fraction.of(899, 100)) == [whole(5), whole(6)]
}

fn Sweep.fence_at(self, position: Int) -> Text {
  @stretches_at(whole(position))
    .map(stretch => "{stretch.from.x},{stretch.from.y} to {stretch.to.x},{stretch.to.y}")
    .join(" and ")
}

test "a fence's ends are exact" {
  expect sweep_of(triangle, 0, 1).fence_at(1) == "1,0 to 1,5/2"
  expect sweep_of(triangle, 1, 1).fence_at(1) == "1,0 to 8/3,5/3"
}

test "a line that only touches the field from outside needs no fence" {
  expect sweep_of(triangle, 0, 1).fence_at(each(-1, 0, 6, 7)) == ""
}

test "a line across both arms of a U has two stretches, even along the foot of the notch" {
  sweep = sweep_of(u_shape, 1, 0)
  expect sweep.fence_at(1) == "6,1 to 0,1"
  expect sweep.fence_at(2) == "6,2 to 4,2 and 2,2 to 0,2"
  expect sweep.fence_at(3) == "6,3 to 4,3 and 2,3 to 0,3"
}

test "a fence stops where it meets an edge that carries on its line" {
  expect sweep_of(u_shape, 0, 1).fence_at(2) == "2,0 to 2,2"
  expect sweep_of(u_shape, 0, 1).fence_at(4) == "4,0 to 4,2"
}

test "the tip of a notch breaks a fence in two" {
  sweep = sweep_of([(0, 0), (4, 0), (4, 4), (2, 2), (0, 4)], 1, 0)
  expect sweep.fence_at(2) == "4,2 to 2,2 and 2,2 to 0,2"
}

fn Sweep.hundredths_of_road(self, from: Int, to: Int) -> Int? {
  @frontage_between(whole(from), whole(to)).floor_times(whole(100)).to_int()
}

test "frontage is measured along the road, and only on edges that face one" {
  expect sweep_of(triangle, 0, 1, [0]).hundredths_of_road(1, 3) == 200
  expect sweep_of(triangle, 0, 1, [1]).hundredths_of_road(1, 3) == 223
  expect sweep_of(triangle, 0, 1, [0, 1, 2]).hundredths_of_road(0, 2) == 723
  expect sweep_of(triangle, 1, 1, [0]).hundredths_of_road(-3, 2) == 200
}

test "touching the end of a road gives no frontage" {
  expect sweep_of(triangle, 1, 1, [0]).frontage_between(whole(-3), whole(0)).is_zero()
}

test "a road on a fence's line belongs to the side that has the land" {
  west_arm = sweep_of(u_shape, 0, 1, [5])
  expect west_arm.hundredths_of_road(0, 2) == 400 and west_arm.hundredths_of_road(2, 6) == 0
  east_arm = sweep_of(u_shape, 0, 1, [3])
  expect east_arm.hundredths_of_road(0, 4) == 0 and east_arm.hundredths_of_road(4, 6) == 400
}

test "the place for an area is found even where estimates mislead, as between a lane and a block" {
  far = 1_000_000_000
  sweep = sweep_of([(0, 0), (far + 10, 0), (far + 10, far), (far, far), (far, 1), (0, 1)], 0, 1)
  expect sweep.positions_near(Fraction.of(7, 2)) == [whole(3), whole(4)]
  expect sweep.positions_near(Fraction.of(far + 1)) == [whole(far), whole(far + 1)]
  expect sweep.positions_near(Fraction.of(4 * far)) == [2, 3, 4].map(steps => whole(far + steps))
}
