// A direction for the fences, and the numbering of the lines that run that way.
import big { Integer }
import ./field { Point }
import ./fraction { Fraction, divide_down }

// The line at position k is `normal.x * x + normal.y * y = k`. The normal's parts have no common
// factor, so the lines at whole positions are just those that pass through a whole point. It points
// east, or else due north, so a direction equals its opposite and its multiples.
//
// A step is a fence's move from one whole position to the next.
pub type Direction { pub readonly normal: Point }

pub Direction is Equal

// Returns none for a vector that goes nowhere.
pub fn Direction.along(vector: Point) -> Direction? {
  common = vector.x.magnitude.gcd(vector.y.magnitude).to_integer()
  if common.is_zero() { return none }

  (x, y) = (divide_down(vector.y, common), divide_down(vector.x, common).neg())
  is_backwards = x.sign() < 0 or (x.is_zero() and y.sign() < 0)
  Direction { normal: if is_backwards { Point { x: x.neg(), y: y.neg() } } else { Point { x, y } } }
}

// Turns the plane so that the fences are upright: the new x is the position of the line through
// `point`, and the new y grows along that line. Areas grow by `area_scale`.
pub fn Direction.turn(self, point: Point) -> Point {
  Point { x: @normal.dot(point), y: @normal.cross(point) }
}

pub fn Direction.area_scale(self) -> Integer { @normal.dot(@normal) }

// A point whose coordinates needn't be whole, such as the end of a fence.
pub data Spot { x: Fraction, y: Fraction }

// Undoes `turn`.
pub fn Direction.turn_back(self, position: Integer, height: Fraction) -> Spot {
  across = Fraction.whole(position)
  Spot {
    x: across.times(@normal.x).sub(height.times(@normal.y)).over(@area_scale()),
    y: across.times(@normal.y).add(height.times(@normal.x)).over(@area_scale()),
  }
}
