import ./division { Rejection }
import ./fixtures { direction_of, field_of, triangle, u_shape }

// The growers are named 0, 1, 2 and so on, and share the field in proportion to `weights`.
fn request_of(
  take field: Field,
  steps: [(Int, Int)],
  weights: [Int],
  frontage: Int = 0,
) -> Request {
  Request {
    field,
    directions: steps.map(((x, y)) => direction_of(x, y)),
    shares: List.filled_by(weights.size, at => Share {
      grower: "{at}",
      part: Fraction.of(weights[at], weights.sum()),
    }),
    least_frontage: Fraction.of(frontage),
  }
}

// Lists each grower, and the position where their plot ends.
fn layout(request: Request) -> Text? {
  divide(request).winner
    .map(best => best.plots.map(plot => "{plot.share.grower}..{plot.to.position}").join(" "))
}

const rectangle: List<(Int, Int)> = [(0, 0), (12, 0), (12, 5), (0, 5)]

test "a rectangle is divided exactly, in the order given" {
  expect layout(request_of(field_of(rectangle, [0]), [(0, 1)], [3, 2, 1])) == "0..6 1..10 2..12"
}

test "one grower gets the whole field" {
  expect layout(request_of(field_of(u_shape, [0]), [(1, 0)], [1])) == "0..6"
}

test "another order wins when it's fairer" {
  expect layout(request_of(field_of(triangle, [0]), [(0, 1)], [4, 5])) == "1..2 0..6"
}

test "another direction wins when the first cuts a share in two" {
  field = field_of(u_shape, [0, 1])
  expect layout(request_of(field, [(1, 0)], [1, 1])) is none
  expect layout(request_of(field, [(1, 0), (0, 1)], [1, 1])) == "0..3 1..6"
}

test "a fence moves a step from its exact place to give a share its frontage, but no further" {
  field = field_of(triangle, [0])
  expect layout(request_of(field, [(0, 1)], [5, 4], frontage: 3)) == "0..3 1..6"
  expect layout(
    request_of(field_of([(0, 0), (60, 0), (0, 3)], [0]), [(0, 1)], [5, 4], frontage: 22)
  ) is none
}

test "all 720 orders of six shares are tried, with three places for each exact fence" {
  contest = divide(request_of(field_of([(0, 0), (60, 0), (60, 1), (0, 1)], [0]), [(0, 1)], [1; 6]))
  expect contest.valid_count == 720 * 3.pow(5)
}
