// The field: a boundary that never meets itself, with some of its edges on a road.
import big { Integer }
import ./fraction { Fraction }

// A point with whole coordinates, or the vector from one such point to another.
pub data Point { x: Integer, y: Integer }

pub fn Point.of(x: Int, y: Int) -> Point {
  Point { x: Integer.from_int(x), y: Integer.from_int(y) }
}

pub fn Point.minus(self, other: Point) -> Point { Point { x: @x.sub(other.x), y: @y.sub(other.y) } }

pub fn Point.dot(self, other: Point) -> Integer { @x.mul(other.x).add(@y.mul(other.y)) }

pub fn Point.cross(self, other: Point) -> Integer { @x.mul(other.y).sub(@y.mul(other.x)) }

pub data Edge { from: Point, to: Point, is_road: Bool }

pub fn Edge.vector(self) -> Point { @to.minus(@from) }

// The edges run anticlockwise, so the land is on the left of each.
pub type Field { pub readonly edges: List<Edge>, pub readonly area: Fraction } where area.sign() > 0
  claim is_closed(@edges)
  claim 2 * @area.top() == shoelace(@edges) * @area.bottom()

// Each edge begins where the one before it ends, all the way round.
pub spec fn is_closed(edges: [Edge]) -> Bool {
  edges.size > 0
    and edges[0].from == edges[edges.size - 1].to
    and every at in 1..edges.size { edges[at].from == edges[at - 1].to }
}

// Twice the area inside a boundary, by the shoelace formula. It's negative for a clockwise one.
pub spec fn shoelace(edges: [Edge]) -> Int { edges.sum(edge => edge.doubled_triangle()) }

// Twice the area of the triangle that the edge makes with the origin.
pub spec fn Edge.doubled_triangle(self) -> Int {
  @from.x.value() * @to.y.value() - @from.y.value() * @to.x.value()
}

// The numbers are positions in the list of corners. Edge i runs from corner i to the next.
pub type Flaw = too_few_corners | same_place(Size, Size) | edges_meet(Size, Size)

// `roads` lists the edges that face a road. The corners may go either way round.
pub fn Field.new(corners: [Point], roads: Set<Int>) -> Field {
  if corners.size < 3 { fail Flaw.too_few_corners }

  var edges = List<Edge>(), places = Map<Point, Size>()
  for at, corner in corners {
    invariant edges.size == at
    invariant every i, edge in edges {
      edge.from == corners[i] and edge.to == corners[(i + 1) % corners.size]
    }

    if places.get(corner) is some(earlier) { fail Flaw.same_place(earlier, at) }
    places[corner] = at
    edges.push(Edge { from: corner, to: corners[(at + 1) % corners.size], is_road: roads.has(at) })
  }

  if find_meeting(edges) is some((first, second)) { fail Flaw.edges_meet(first, second) }

  area = signed_area(edges)
  if area.sign() > 0 { return Field { edges, area } }
  Field { edges: backwards(edges), area: area.neg() }
}

// Whether the point is in the field or on its boundary.
pub fn Field.contains(self, point: Point) -> Bool {
  @edges.any(edge => edge.passes_through(point))
    or @edges.count(edge => edge.crosses_east_of(point)) % 2 == 1
}

fn Edge.passes_through(self, point: Point) -> Bool {
  side_of(point, self) == 0 and point.minus(@from).dot(point.minus(@to)).sign() <= 0
}

// Whether a walk due east from the point crosses the edge. A corner that's level with the point
// counts as south of it, so that only one of the corner's edges is crossed, or else both or
// neither.
fn Edge.crosses_east_of(self, point: Point) -> Bool {
  (starts_north, ends_north) = (@from.y.compare(point.y) > 0, @to.y.compare(point.y) > 0)
  starts_north != ends_north and (side_of(point, self) > 0) == ends_north
}

fn backwards(edges: [Edge]) -> List<Edge> {
  claim if is_closed(edges) { is_closed(result) }
  claim shoelace(result) == -shoelace(edges)

  edges.reversed().map(edge => Edge { ..edge, from: edge.to, to: edge.from })
}

fn signed_area(edges: [Edge]) -> Fraction {
  claim result.top() == shoelace(edges) and result.bottom() == 2

  var doubled = Integer.from_int(0)
  for edge in edges { doubled = doubled.add(edge.from.cross(edge.to)) }
  Fraction.whole(doubled).over(Integer.from_int(2))
}

// Finds two edges that have a point in common, other than the corner between neighbours. Going
// from west to east, it only compares edges whose ranges of x overlap.
fn find_meeting(edges: [Edge]) -> (Size, Size)? {
  boxes = edges.map(edge => Bounds.around(edge))
  var order: List<Size> = List.filled_by(edges.size, at => at)
  order.sort_with((a, b) => boxes[a].west.compare(boxes[b].west) < 0)

  for rank, one in order {
    for other in order[rank + 1..] {
      if boxes[other].west.compare(boxes[one].east) > 0 { break }
      if not boxes[one].overlaps_in_y(boxes[other]) { continue }

      (first, second) = (min(one, other), max(one, other))
      are_neighbours = second == first + 1 or (first == 0 and second == edges.size - 1)
      meet = if are_neighbours {
        doubles_back(edges[first], edges[second])
      } else {
        reaches_line(edges[first], edges[second]) and reaches_line(edges[second], edges[first])
      }

      if meet { return (first, second) }
    }
  }

  none
}

type Bounds { west: Integer, east: Integer, south: Integer, north: Integer }

fn Bounds.around(edge: Edge) -> Bounds {
  (west, east) = in_order(edge.from.x, edge.to.x)
  (south, north) = in_order(edge.from.y, edge.to.y)
  Bounds { west, east, south, north }
}

fn Bounds.overlaps_in_y(self, other: Bounds) -> Bool {
  @south.compare(other.north) <= 0 and other.south.compare(@north) <= 0
}

fn in_order(a: Integer, b: Integer) -> (Integer, Integer) {
  if a.compare(b) <= 0 { (a, b) } else { (b, a) }
}

fn doubles_back(one: Edge, next: Edge) -> Bool {
  one.vector().cross(next.vector()).is_zero() and one.vector().dot(next.vector()).sign() < 0
}

// Whether `edge` touches or crosses the endless line through `line`.
fn reaches_line(edge: Edge, line: Edge) -> Bool {
  side_of(edge.from, line) * side_of(edge.to, line) <= 0
}

fn side_of(point: Point, line: Edge) -> Int { line.vector().cross(point.minus(line.from)).sign() }
