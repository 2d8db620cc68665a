// The fields, shares and sites that several tests use.
import big { Integer }
import random
import ./direction { Direction }
import ./division { Division, Line, Plot, Share, Terms }
import ./field { Field, Point }
import ./fraction { Fraction }
import ./sites { Site }
import ./sweep { Sweep }

pub const triangle: List<(Int, Int)> = [(0, 0), (6, 0), (0, 3)]

// A square with a notch cut down from the top, as far as y = 2.
pub const u_shape: List<(Int, Int)> = [
  (0, 0),
  (6, 0),
  (6, 6),
  (4, 6),
  (4, 2),
  (2, 2),
  (2, 6),
  (0, 6),
]

pub fn whole(number: Int) -> Integer { Integer.from_int(number) }

pub fn small(number: Integer) -> Int { number.to_int() else panic("a test's number fits an Int") }

pub fn to_float(value: Fraction) -> F64 {
  value.numerator.divide_to_float(value.denominator) else panic("a test's number fits an F64")
}

pub fn field_of(corners: [(Int, Int)], roads: [Int] = []) -> Field {
  Field(corners.map(((x, y)) => Point.of(x, y)), Set.of(roads))
}

// A jagged field on a grid `size` wide. On a small one, corners and edges often lie on a fence's
// line.
pub fn random_corners(edit rng: random.Rng, size: Int) -> List<(Int, Int)> {
  var corners: List<(Int, Int)> = [(0, 0), (size - 1, rng.below(3)), (rng.below(3), size - 1)]
  for _ in 0..rng.below(40) {
    var grown = copy corners
    grown.insert(rng.below(corners.size), (rng.below(size), rng.below(size)))
    _ = field_of(grown) catch _ { continue }
    corners = grown
  }

  (east, north) = (rng.below(20) - 15, rng.below(20) - 15)
  if rng.below(2) == 0 { corners.reverse() }
  corners.map(((x, y)) => (x + east, y + north))
}

pub fn direction_of(x: Int, y: Int) -> Direction {
  Direction.along(Point.of(x, y)) else panic("a test's direction goes somewhere")
}

// The growers are named 0, 1, 2 and so on, and share the field in proportion to `weights`.
pub fn shares_of(weights: [Int]) -> List<Share> {
  List.filled_by(weights.size, at => Share {
    grower: "{at}",
    part: Fraction.of(weights[at], weights.sum()),
  })
}

pub fn site_of(points: [(Int, Int)], keeper: Text? = none) -> Site {
  Site { name: "site", points: points.map(((x, y)) => Point.of(x, y)), keeper }
}

// Shares the field equally among the plots between the lines at `positions`.
pub fn division_of(
  field: Field,
  direction: Direction,
  positions: [Int],
  frontage: Int = 0,
) -> Division {
  sweep = Sweep(field, direction)
  terms = Terms { field_area: field.area, least_frontage: Fraction.of(frontage) }
  lines = positions.map(position => Frozen.of(Line.at(sweep, whole(position))))
  var plots = List<Frozen<Plot>>()
  for at in 0..lines.size - 1 {
    share = Share { grower: ["Ann", "Bo", "Cy"][at], part: Fraction.of(1, lines.size - 1) }
    plots.push(Frozen.of(Plot(sweep, terms, share, lines[at], lines[at + 1])))
  }

  Division(plots)
}
