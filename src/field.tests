import random
import ./fixtures { field_of, random_corners, u_shape }

test "the area is exact, whichever way round the corners go" {
  expect "{field_of([(0, 0), (3, 0), (0, 3)]).area}" == "9/2"
  expect "{field_of([(0, 3), (3, 0), (0, 0)]).area}" == "9/2"
  expect "{field_of([(0, 0), (4, 0), (4, 1), (1, 1), (1, 3), (0, 3)]).area}" == "6"
}

test "a road stays on its edge when a clockwise field is turned round" {
  expect field_of([(0, 0), (0, 3), (3, 0)], [0]).edges.filter(edge => edge.is_road)
    == [Edge { from: Point.of(0, 3), to: Point.of(0, 0), is_road: true }]
}

test "corners may be in line" {
  expect "{field_of([(0, 0), (1, 0), (2, 0), (4, 0), (4, 1), (0, 1)]).area}" == "4"
}

test "a field needs three corners in different places" {
  expect field_of([(0, 0), (1, 1)]) fails :too_few_corners
  expect field_of([(0, 0), (1, 0), (1, 1), (0, 0)]) fails :same_place(0, 3)
}

test "the boundary may not cross, touch or run back along itself" {
  expect field_of([(0, 0), (2, 2), (2, 0), (0, 2)]) fails :edges_meet(0, 2)
  expect field_of([(0, 0), (4, 0), (4, 4), (2, 0), (0, 4)]) fails :edges_meet(0, 3)
  expect field_of([(0, 0), (4, 0), (2, 0), (2, 2)]) fails :edges_meet(0, 1)
  expect field_of([(0, 0), (1, 1), (2, 2)]) fails :edges_meet(0, 2)
}

type Tiny = Int where 0 <= it <= 3

// On this grid, two edges that meet do so a whole number of nths along each, for one n up to 18.
fn share_a_point(corners: [(Int, Int)], first: Int, second: Int) -> Bool {
  (a, b) = (corners[first], corners[(first + 1) % corners.size])
  (c, d) = (corners[second], corners[(second + 1) % corners.size])
  for n in 10..=18 {
    // Leaving out each edge's last point leaves out the corner between neighbours.
    for i in 0..n {
      for j in 0..n {
        same_x = a.0 * (n - i) + b.0 * i == c.0 * (n - j) + d.0 * j
        if same_x and a.1 * (n - i) + b.1 * i == c.1 * (n - j) + d.1 * j { return true }
      }
    }
  }

  false
}

test "a field is accepted just when a walk round it never visits a point twice" (
  points: [(Tiny, Tiny); 6],
) {
  var corners = List<(Int, Int)>(), is_simple = true
  for (x, y) in points[..each(3..=6)] { corners.push((x, y)) }
  for second in 0..corners.size {
    for first in 0..second {
      if share_a_point(corners, first, second) { is_simple = false }
    }
  }

  var is_accepted = true
  _ = field_of(corners) catch _ { is_accepted = false }
  expect is_accepted == is_simple
}

test "a field contains its land and its boundary, but not a notch" {
  field = field_of(u_shape)
  for (x, y) in [(1, 1), (1, 2), (5, 2), (0, 0), (3, 2), (4, 4), (6, 6), (1, 6)] {
    expect field.contains(Point.of(x, y))
  }

  for (x, y) in [(3, 3), (3, 6), (-1, 0), (-1, 2), (-1, 6), (7, 2), (0, 7), (4, 7)] {
    expect not field.contains(Point.of(x, y))
  }
}

// Seen from inside, the boundary goes all the way round. Seen from outside, it turns back.
fn is_surrounded(corners: [(Int, Int)], x: Int, y: Int) -> Bool {
  var angle = 0.0
  for at, corner in corners {
    next = corners[(at + 1) % corners.size]
    a = (corner.0 - x, corner.1 - y)
    b = (next.0 - x, next.1 - y)
    (cross, dot) = (a.0 * b.1 - a.1 * b.0, a.0 * b.0 + a.1 * b.1)
    if cross == 0 and dot <= 0 { return true }
    angle += F64(cross).atan2(F64(dot))
  }

  angle.abs() > 3.0
}

test "a field contains just the points that its boundary surrounds" (seed: u64) {
  var rng = random.new(seed)
  corners = random_corners(edit rng, 8)
  (field, (east, north)) = (field_of(corners), corners[0])
  for x in east - 8..=east + 8 {
    for y in north - 8..=north + 8 {
      expect field.contains(Point.of(x, y)) == is_surrounded(corners, x, y)
    }
  }
}
