// Fields that several tests use.
import big { Integer }
import random
import ./direction { Direction }
import ./division { Division, Line, Plot, Share, Terms }
import ./field { Field, Point }
import ./fraction { Fraction }
import ./model_terms { Site }
import ./sweep { Sweep }

pub const triangle: List<(Int, Int)> = [(0, 0), (6, 0), (0, 3)]

// A square with a notch cut down from the top, as far as y = 2.
pub const u_shape: List<(Int, Int)> = [
  (0, 0),
  (6, 0),
  (6, 6),
  (4, 6),
  (4, 2),
  (2, 2),
  (2, 6),
  (0, 6),
]

pub fn whole(number: Int) -> Integer { Integer.from_int(number) }

pub fn small(number: Integer) -> Int { number.to_int() else panic("a test's number fits an Int") }

pub fn field_of(corners: [(Int, Int)], roads: [Int] = []) -> Field {
  Field(corners.map(((x, y)) => Point.of(x, y)), Set.of(roads))
}

// A jagged field on a grid `size` wide. On a small one, corners and edges often lie on a fence's
// line.
pub fn random_corners(edit rng: random.Rng, size: Int) -> List<(Int, Int)> {
  var corners: List<(Int, Int)> = [(0, 0), (size - 1, rng.below(3)), (rng.below(3), size - 1)]
  for _ in 0..rng.below(40) {
    var grown = copy corners
    grown.insert(rng.below(corners.size), (rng.below(size), rng.below(size)))
    _ = field_of(grown) catch _ { continue }
    corners = grown
  }

  (east, north) = (rng.below(20) - 15, rng.below(20) - 15)
  if rng.below(2) == 0 { corners.reverse() }
  corners.map(((x, y)) => (x + east, y + north))
}

// Up to `most` sites, of which about a third are kept. Some of their points are on the boundary.
pub fn random_sites(
  edit rng: random.Rng,
  corners: [(Int, Int)],
  share_count: Int,
  most: Int,
) -> List<Site> {
  field = field_of(corners)
  var sites = List<Site>()
  for _ in 0..rng.below(most + 1) {
    (one, other) = (corners[rng.below(corners.size)], corners[rng.below(corners.size)])
    part = rng.below(101)
    (x, y) = (one.0 + (other.0 - one.0) * part / 100, one.1 + (other.1 - one.1) * part / 100)
    width = 2 + ((other.0 - one.0).abs() + (other.1 - one.1).abs()) / 5

    var points: List<(Int, Int)> = [(x, y)]
    for _ in 0..rng.below(5) { points.push((x + rng.below(width), y + rng.below(width))) }
    points.retain(point => field.contains(Point.of(point.0, point.1)))
    keeper = if rng.below(3) == 0 { some(rng.below(share_count)) } else { none }
    if not points.is_empty() { sites.push(Site { points, keeper }) }
  }

  sites
}

pub fn direction_of(x: Int, y: Int) -> Direction {
  Direction.along(Point.of(x, y)) else panic("a test's direction goes somewhere")
}

// Shares the field equally among the plots between the lines at `positions`.
pub fn division_of(
  field: Field,
  direction: Direction,
  positions: [Int],
  frontage: Int = 0,
) -> Division {
  sweep = Sweep(field, direction)
  terms = Terms { field_area: field.area, least_frontage: Fraction.of(frontage) }
  lines = positions.map(position => Frozen.of(Line.at(sweep, whole(position))))
  var plots = List<Frozen<Plot>>()
  for at in 0..lines.size - 1 {
    share = Share { grower: ["Ann", "Bo", "Cy"][at], part: Fraction.of(1, lines.size - 1) }
    plots.push(Frozen.of(Plot(sweep, terms, share, lines[at], lines[at + 1])))
  }

  Division(plots)
}
