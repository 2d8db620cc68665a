// Why the areas under the spans add up to the area that the field's corners give.
part of sweep

spec fn Span.is_between(self, first: Integer, last: Integer) -> Bool {
  first.value() <= @low.x.value() <= @high.x.value() <= last.value()
}

// Twice the area under the span, which counts against the field if the land is above.
spec fn Span.doubled_trapezoid(self) -> Int {
  under = (@low.y.value() + @high.y.value()) * (@high.x.value() - @low.x.value())
  if @is_forward { -under } else { under }
}

spec fn doubled_area(spans: [Span]) -> Int { spans.sum(span => span.doubled_trapezoid()) }

spec fn scale_of(direction: Direction) -> Int {
  (a, b) = (direction.normal.x.value(), direction.normal.y.value())
  a * a + b * b
}

// The area of the rectangle from the origin to a point, once that has been turned.
spec fn rectangle(point: Point, direction: Direction) -> Int {
  (a, b) = (direction.normal.x.value(), direction.normal.y.value())
  (a * point.x.value() + b * point.y.value()) * (a * point.y.value() - b * point.x.value())
}

// A span's trapezoid and its edge's triangle differ only by a rectangle at each end.
spec fn Span.follows(self, edge: Edge, direction: Direction) -> Bool {
  @low.x.value() <= @high.x.value()
    and @doubled_trapezoid()
      == scale_of(direction) * edge.doubled_triangle()
        + rectangle(edge.from, direction)
        - rectangle(edge.to, direction)
}

spec fn is_turned(turned: Point, point: Point, direction: Direction) -> Bool {
  (a, b) = (direction.normal.x.value(), direction.normal.y.value())
  turned.x.value() == a * point.x.value() + b * point.y.value()
    and turned.y.value() == a * point.y.value() - b * point.x.value()
}

proof fn turned_trapezoid(edge: Edge, direction: Direction, from: Point, to: Point) {
  require is_turned(from, edge.from, direction) and is_turned(to, edge.to, direction)
  claim (from.y.value() + to.y.value()) * (from.x.value() - to.x.value())
    == scale_of(direction) * edge.doubled_triangle()
      + rectangle(edge.from, direction)
      - rectangle(edge.to, direction)
}

// Each of those rectangles is added for one edge and taken away for the next.
proof fn spans_enclose_the_field(edges: [Edge], direction: Direction, spans: [Span], count: Int) {
  require is_closed(edges) and 1 <= count <= spans.size and spans.size == edges.size
  require every at, span in spans { span.follows(edges[at], direction) }
  claim doubled_area(spans[..count])
    == scale_of(direction) * shoelace(edges[..count])
      + rectangle(edges[0].from, direction)
      - rectangle(edges[count - 1].to, direction)

  if count > 1 { spans_enclose_the_field(edges, direction, spans, count - 1) }
}
