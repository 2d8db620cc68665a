// Fields that several tests use.
import big { Integer }
import ./direction { Direction }
import ./field { Field, Point }

pub const triangle: List<(Int, Int)> = [(0, 0), (6, 0), (0, 3)]

// A square with a notch cut down from the top, as far as y = 2.
pub const u_shape: List<(Int, Int)> = [
  (0, 0),
  (6, 0),
  (6, 6),
  (4, 6),
  (4, 2),
  (2, 2),
  (2, 6),
  (0, 6),
]

pub fn whole(number: Int) -> Integer { Integer.from_int(number) }

pub fn field_of(corners: [(Int, Int)], roads: [Int] = []) -> Field {
  Field(corners.map(((x, y)) => Point.of(x, y)), Set.of(roads))
}

pub fn direction_of(x: Int, y: Int) -> Direction {
  Direction.along(Point.of(x, y)) else panic("a test's direction goes somewhere")
}
