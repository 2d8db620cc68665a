import ./fixtures { direction_of, division_of, field_of, triangle, u_shape }

fn upright(corners: [(Int, Int)], roads: [Int], positions: [Int], frontage: Int = 0) -> Division {
  division_of(field_of(corners, roads), direction_of(0, 1), positions, frontage)
}

test "each plot has its exact area and shortage" {
  division = upright(triangle, [0], [0, 1, 3, 6])
  expect division.plots.map(plot => "{plot.area}") == ["11/4", "4", "9/4"]
  expect division.plots.map(plot => "{plot.shortage}") == ["1/4", "-1", "3/4"]
  expect "{division.worst_shortage()}" == "3/4"
  expect division.broken_rule() is none
}

test "fences that coincide, swap places or stand at the field's end leave someone no land" {
  expect upright(triangle, [0, 1, 2], each([0, 2, 2, 6], [0, 3, 2, 6], [0, 0, 2, 6], [0, 2, 6, 6]))
      .broken_rule()
    == :no_land
}

test "a plot in two pieces is rejected" {
  field = field_of(u_shape, [0, 1])
  expect division_of(field, direction_of(1, 0), [0, 1, 6]).broken_rule() is none
  expect division_of(field, direction_of(1, 0), [0, each(2, 3), 6]).broken_rule() == :in_pieces
}

test "a plot needs some road, and at least the required length" {
  expect upright(triangle, [2], [0, 2, 6]).broken_rule() == :no_access
  expect upright(triangle, [0], [0, 2, 6], frontage: 2).broken_rule() is none
  expect upright(triangle, [0], [0, 2, 6], frontage: 3).broken_rule() == :no_access
}
