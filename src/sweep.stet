// A fence that moves across the field in one direction. In this module the field has been turned
// by `Direction.turn`, so the fence is upright and its position is its x.
import big { Integer }
import ./direction { Direction, Spot }
import ./field { Edge, Field, Point, is_closed, shoelace }
import ./fraction { Fraction, a_difference_has_the_sign, at_most, is_same }
import ./length { Length }

part proofs/sweep

// An edge, with its ends in order of x, and then of y.
type Span {
  low: Point,
  high: Point,
  is_forward: Bool,  // The boundary runs from `low` to `high`, so the land is above, or behind.
  road_squared: Integer?,  // The square of its length before it was turned, if it faces a road.
  trapezoid: Integer,  // What it adds to twice the area behind a fence that has passed all of it.
}
  claim @trapezoid.value() == @doubled_trapezoid()

fn Span.new(edge: Edge, direction: Direction) -> Span {
  claim result.follows(edge, direction)

  (from, to) = (direction.turn(edge.from), direction.turn(edge.to))
  proof turned_trapezoid(edge, direction, from, to)
  vector = to.minus(from)
  is_forward = vector.x.sign() > 0 or (vector.x.is_zero() and vector.y.sign() > 0)
  (low, high) = if is_forward { (from, to) } else { (to, from) }
  road_squared = if edge.is_road { some(edge.vector().dot(edge.vector())) } else { none }
  Span { low, high, is_forward, road_squared, trapezoid: from.y.add(to.y).mul(vector.x).neg() }
}

fn Span.width(self) -> Integer { @high.x.sub(@low.x) }

// The span mustn't be upright.
fn Span.height_at(self, position: Integer) -> Fraction {
  weighted = @low.y.mul(@high.x.sub(position)).add(@high.y.mul(position.sub(@low.x)))
  Fraction.whole(weighted).over(@width())
}

// Twice the area between the x axis and the part of the span that's behind `position`, which is
// partway along it.
fn Span.doubled_area_behind(self, position: Integer) -> Fraction {
  @height_at(position).add(Fraction.whole(@low.y)).times(position.sub(@low.x))
}

// How much of the span borders the land between two positions, or none if at most a point does.
fn Span.portion_between(self, from: Integer, to: Integer) -> Fraction? {
  if @low.x == @high.x {
    // It may lie on a fence's own line, and then it belongs to the side that has the land.
    (after_from, after_to) = (@low.x.compare(from), @low.x.compare(to))
    borders = if @is_forward {
      after_from > 0 and after_to <= 0
    } else {
      after_from >= 0 and after_to < 0
    }

    return if borders { Fraction.of(1) } else { none }
  }

  (starts_inside, ends_inside) = (@low.x.compare(from) >= 0, @high.x.compare(to) <= 0)
  if starts_inside and ends_inside { return Fraction.of(1) }

  start = if starts_inside { @low.x } else { from }
  end = if ends_inside { @high.x } else { to }
  if start.compare(end) < 0 { Fraction.whole(end.sub(start)).over(@width()) } else { none }
}

pub type Sweep {
  pub readonly direction: Direction,
  pub readonly first: Integer,  // The position where the fence first touches the field.
  pub readonly last: Integer,   // The position where it leaves.
  pub readonly field_area: ProofOnly<Fraction>,
  spans: List<Span>,
}
  claim @field_area.top() > 0 and @first.value() <= @last.value()
  claim every span in @spans { span.is_between(@first, @last) }
  claim doubled_area(@spans) * @field_area.bottom() == 2 * scale_of(@direction) * @field_area.top()

pub fn Sweep.new(field: Field, direction: Direction) -> Sweep {
  claim result.direction == direction and result.field_area == field.area

  spans = field.edges.map(edge => Span(edge, direction))
  var first = spans[0].low.x, last = spans[0].high.x
  for at, span in spans {
    invariant every passed in spans[..at] { passed.is_between(first, last) }

    if span.low.x.compare(first) < 0 { first = span.low.x }
    if span.high.x.compare(last) > 0 { last = span.high.x }
  }

  proof spans_enclose_the_field(field.edges, direction, spans, spans.size)
  Sweep { direction, first, last, field_area: proof_only(field.area), spans }
}

// The area of the field on the side of the fence that has the lower positions.
pub fn Sweep.area_behind(self, position: Integer) -> Fraction {
  // The fence starts with none of the field behind it, and ends with all of it.
  claim if position == @first { result.top() == 0 }
  claim if position == @last { is_same(result, @field_area) }

  // The whole terms are kept apart, so that they aren't each multiplied by a long denominator.
  var passed = Integer.from_int(0), crossed = Fraction.of(0)
  for at, span in @spans {
    invariant if position == @first or position == @last {
      crossed.top() == 0 and crossed.bottom() == 1
    }

    invariant if position == @first { passed.value() == 0 }
    invariant if position == @last { passed.value() == doubled_area(@spans[..at]) }

    // This step saves the prover a long search.
    prove doubled_area(@spans[..at + 1]) == doubled_area(@spans[..at]) + span.doubled_trapezoid()

    if position.compare(span.low.x) <= 0 { continue }
    if position.compare(span.high.x) >= 0 {
      passed = passed.add(span.trapezoid)
    } else {
      under = span.doubled_area_behind(position)
      crossed = if span.is_forward { crossed.sub(under) } else { crossed.add(under) }
    }
  }

  Fraction.whole(passed).add(crossed).over(@direction.area_scale().mul_int(2))
}

// The fence has exactly `area` behind it after the first of these neighbouring positions, and no
// later than the second. If that's right on the second, the position after it is in reach too.
pub spec fn Sweep.are_near(self, positions: [Integer], area: Fraction) -> Bool {
  2 <= positions.size <= 3
    and every at, position in positions { position.value() == positions[0].value() + at }
    and if @area_behind(positions[0]) returns less and @area_behind(positions[1]) returns more {
      not at_most(area, less)
        and at_most(area, more)
        and (positions.size == 3) == is_same(more, area)
    }
}

// Returns the whole positions that are at most one step from where the fence would have exactly
// `area` behind it. That has to be some of the field, and not all.
pub fn Sweep.positions_near(self, area: Fraction) -> List<Integer> {
  claim if area.top() > 0 and at_most(area, @field_area) { @are_near(result, area) }
  claim every at, position in result { position.value() == result[0].value() + at }

  reached = @first_position_with(area)
  var positions: List<Integer> = [reached.sub_int(1), reached]
  if @area_behind(reached).equals(area) { positions.push(reached.add_int(1)) }
  positions
}

fn Sweep.first_position_with(self, area: Fraction) -> Integer {
  claim if result.sub_int(1) returns before {
    if @area_behind(before) returns less and @area_behind(result) returns more {
      if area.top() > 0 and at_most(area, @field_area) {
        not at_most(area, less) and at_most(area, more)
      }
    }
  }

  var short = @first, enough = @last, probes = List<Probe>()
  while short.add_int(1).compare(enough) < 0 {
    invariant short.value() <= enough.value()
    invariant short == @first
      or (@area_behind(short) returns _ and not at_most(area, @area_behind(short)))

    // There's too little land behind `short`, and enough behind `enough`.
    invariant enough == @last
      or (@area_behind(enough) returns _ and at_most(area, @area_behind(enough)))

    position = next_to_probe(probes, short, enough)
    behind = @area_behind(position)
    excess = behind.sub(area)
    proof a_difference_has_the_sign(excess, behind, area)
    if excess.sign() < 0 { short = position } else { enough = position }
    probes.push(Probe { position, excess })
  }

  proof short.equals_by_value(enough)
  proof short.equals_by_value(enough.sub_int(1))
  enough
}

// A position that has been measured, and how much too much land is behind it.
type Probe { position: Integer, excess: Fraction }

// Estimates usually close in after a few probes. On an odd field they may creep, so after this many
// the search goes back to halving.
const max_estimates = 12

fn next_to_probe(probes: [Probe], short: Integer, enough: Integer) -> Integer {
  require short.add_int(1).compare(enough) < 0
  claim short.value() < result.value() < enough.value()

  if probes.size < max_estimates and estimate(probes) is some(position) {
    (from_short, from_enough) = (position.compare(short), position.compare(enough))
    if from_short == 0 { return short.add_int(1) }
    if from_enough == 0 { return enough.sub_int(1) }
    if from_short > 0 and from_enough < 0 { return position }
  }

  short.add(enough).shr(1)
}

// Where the excess would be zero, if it went on changing as it did between the last two probes.
fn estimate(probes: [Probe]) -> Integer? {
  [earlier, last] = probes.last_items(2) else return none
  change = last.excess.sub(earlier.excess)
  scaled = last.excess.times(last.position.sub(earlier.position)).times(change.denominator)
  steps = try scaled.numerator.div_rem_floor(scaled.denominator.mul(change.numerator))
  last.position.sub(steps.quotient)
}

// The length of road that borders the land between two positions.
pub fn Sweep.frontage_between(self, from: Integer, to: Integer) -> Length {
  var frontage = Length.zero()
  for span in @spans {
    if span.road_squared is some(square) and span.portion_between(from, to) is some(portion) {
      frontage.add(portion, square)
    }
  }

  frontage
}

// A piece of fence that runs through the field from boundary to boundary, touching it nowhere else.
pub data Stretch { from: Spot, to: Spot }

// The parts of the line at `position` that have land on both sides. Where the line runs along an
// edge it needs no fence, and where it touches a corner one stretch ends and the next begins.
pub fn Sweep.stretches_at(self, position: Integer) -> List<Stretch> {
  behind = @land_beside(position, :behind)
  ahead = @land_beside(position, :ahead)

  var stretches = List<Stretch>(), i = 0, j = 0
  while i < behind.size and j < ahead.size {
    (one, other) = (behind[i], ahead[j])
    ends_first = one.high.is_below(other.high)
    low = if one.low.is_below(other.low) { other.low } else { one.low }
    high = if ends_first { one.high } else { other.high }
    if low.is_below(high) {
      stretches.push(Stretch {
        from: @direction.turn_back(position, low),
        to: @direction.turn_back(position, high),
      })
    }

    if ends_first { i += 1 } else { j += 1 }
  }

  stretches
}

type Side = behind | ahead
type Interval { low: Fraction, high: Fraction }

// The heights at which there's land on one side of the line at `position`, from the bottom up.
fn Sweep.land_beside(self, position: Integer, side: Side) -> List<Interval> {
  var heights = List<Fraction>()
  for span in @spans {
    (from_low, from_high) = (position.compare(span.low.x), position.compare(span.high.x))
    is_beside = match side {
      :behind => from_low > 0 and from_high <= 0
      :ahead => from_low >= 0 and from_high < 0
    }

    if is_beside { heights.push(span.height_at(position)) }
  }

  // Going up the line, the edges lead into the field and out of it by turns.
  heights.sort_with((a, b) => a.is_below(b))
  heights.chunks(2).map(pair => Interval { low: pair[0], high: pair[1] })
}
