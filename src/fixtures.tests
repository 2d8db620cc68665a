// Fields that several tests use.
import ./field { Field, Point }

pub fn field_of(corners: [(Int, Int)], roads: [Int] = []) -> Field {
  Field(corners.map(((x, y)) => Point.of(x, y)), Set.of(roads))
}
