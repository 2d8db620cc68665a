// A model of the rules that's exact at any size. It never turns the field or sweeps it, as the
// program does: it clips the boundary to find an area, and joins tiles to find a plot's pieces. All
// that it shares with the program is the arithmetic of fractions, which is proved.
import ./fixtures { whole }
import ./fraction { Fraction, total }
import ./model_terms { Layout, Site, orders }

pub data Place { x: Fraction, y: Fraction }

type Segment { from: Place, to: Place, is_road: Bool = false }

// The fences are the lines `a * x + b * y = position`, for `normal = (a, b)`.
pub data Land {
  corners: List<(Int, Int)>,
  roads: List<Int>,
  normal: (Int, Int),
  sites: List<Site>,
  clearance: Fraction,
}

fn quotient(a: Fraction, b: Fraction) -> Fraction {
  if b.sign() < 0 { quotient(a.neg(), b.neg()) } else { a.times(b.denominator).over(b.numerator) }
}

fn absolute(a: Fraction) -> Fraction {
  if a.sign() < 0 { a.neg() } else { a }
}

fn Place.weighted(self, a: Int, b: Int) -> Fraction { @x.times(whole(a)).add(@y.times(whole(b))) }

// How far a place is past the line at `position`, and how far it is along that line.
fn Land.past(self, position: Int, place: Place) -> Fraction {
  place.weighted(@normal.0, @normal.1).sub(Fraction.of(position))
}

fn Land.along(self, place: Place) -> Fraction { place.weighted(-@normal.1, @normal.0) }

fn Land.boundary(self) -> List<Place> {
  @corners.map(((x, y)) => Place { x: Fraction.of(x), y: Fraction.of(y) })
}

fn Land.edge(self, at: Int) -> Segment {
  boundary = @boundary()
  Segment { from: boundary[at], to: boundary[(at + 1) % boundary.size], is_road: @roads.has(at) }
}

// The position of each corner, in order round the field.
pub fn Land.positions(self) -> List<Int> { @corners.map(((x, y)) => @normal.0 * x + @normal.1 * y) }

// Where the line through two places meets the line at `position`.
fn Land.crossing(self, from: Place, to: Place, position: Int) -> Place {
  (start, end) = (@past(position, from), @past(position, to))
  Place {
    x: quotient(to.x.mul(start).sub(from.x.mul(end)), start.sub(end)),
    y: quotient(to.y.mul(start).sub(from.y.mul(end)), start.sub(end)),
  }
}

fn enclosed_area(outline: [Place]) -> Fraction {
  absolute(total(List.filled_by(outline.size, at => {
    (one, next) = (outline[at], outline[(at + 1) % outline.size])
    one.x.mul(next.y).sub(one.y.mul(next.x))
  }))).over(whole(2))
}

pub fn Land.area(self) -> Fraction { enclosed_area(@boundary()) }

// Clips the boundary by Sutherland and Hodgman's method.
fn Land.area_behind(self, position: Int) -> Fraction {
  boundary = @boundary()
  var outline = List<Place>()
  for at, one in boundary {
    next = boundary[(at + 1) % boundary.size]
    (start, end) = (@past(position, one).sign(), @past(position, next).sign())
    if start <= 0 { outline.push(one) }
    if start * end < 0 { outline.push(@crossing(one, next, position)) }
  }

  enclosed_area(outline)
}

// A trapezoid of land, between two lines that have no corner between them.
type Tile { floor: Segment, ceiling: Segment }

fn Land.tiles(self, from: Int, to: Int) -> List<Tile> {
  positions = @positions()
  var parts = List<Segment>()
  for at, start in positions {
    end = positions[(at + 1) % positions.size]
    if min(start, end) > from or max(start, end) < to { continue }
    edge = @edge(at)
    parts.push(Segment {
      from: @crossing(edge.from, edge.to, from),
      to: @crossing(edge.from, edge.to, to),
      is_road: edge.is_road,
    })
  }

  parts.sort_with(
    (a, b) => @along(a.from).add(@along(a.to)).is_below(@along(b.from).add(@along(b.to)))
  )
  parts.chunks(2).map(pair => Tile { floor: pair[0], ceiling: pair[1] })
}

fn Tile.back(self) -> Segment { Segment { from: @floor.from, to: @ceiling.from } }
fn Tile.front(self) -> Segment { Segment { from: @floor.to, to: @ceiling.to } }

// What two segments of one fence line have in common, if it's more than a point.
fn Land.overlap(self, one: Segment, other: Segment) -> Segment? {
  from = if @along(one.from).is_below(@along(other.from)) { other.from } else { one.from }
  to = if @along(one.to).is_below(@along(other.to)) { one.to } else { other.to }
  if @along(from).is_below(@along(to)) { Segment { from, to } } else { none }
}

// Both ends of each border between two tiles, along the line at `position`.
pub fn Land.fence_ends(self, position: Int) -> List<Place> {
  var ends = List<Place>()
  for one in @tiles(position - 1, position) {
    for next in @tiles(position, position + 1) {
      if @overlap(one.front(), next.back()) is some(border) {
        ends.extend([border.from, border.to])
      }
    }
  }

  ends
}

// The roads that lie along the line at `position`, where they border `side`.
fn Land.roads_beside(self, side: Segment, position: Int) -> List<Segment> {
  @roads
    .map(at => @edge(at))
    .filter(road => [road.from, road.to].all(end => @past(position, end).sign() == 0))
    .filter_map(road => {
      rises = @along(road.from).is_below(@along(road.to))
      @overlap(side, if rises { road } else { Segment { from: road.to, to: road.from } })
    })
}

// Exact if it's rational, and otherwise less than 10^-40 too short.
fn Segment.length(self) -> Fraction {
  (x, y) = (@to.x.sub(@from.x), @to.y.sub(@from.y))
  square = x.mul(x).add(y.mul(y)).in_lowest_terms()
  scale = square.denominator.mul(whole(10).pow(40))
  root = square.times(scale.mul(scale)).floor().magnitude.sqrt()
  Fraction.whole(root.to_integer()).over(scale)
}

pub data Parcel { area: Fraction, road: Fraction, pieces: Int }

// Measures the land between two positions.
pub fn Land.parcel(self, from: Int, to: Int) -> Parcel {
  if from >= to {
    return Parcel { area: Fraction.of(0), road: Fraction.of(0), pieces: 0 }
  }

  var cuts = (@positions().filter(position => from < position < to) + [from, to]).sorted()
  cuts.dedup()

  var piece_of = List<Int>(), roads = List<Segment>(), previous = List<Tile>()
  for at in 1..cuts.size {
    (tiles, first_previous) = (@tiles(cuts[at - 1], cuts[at]), piece_of.size - previous.size)
    for tile in tiles {
      roads.append([tile.floor, tile.ceiling].filter(side => side.is_road))
      roads.append(@roads_beside(tile.back(), cuts[at - 1]) + @roads_beside(tile.front(), cuts[at]))

      piece = piece_of.size
      piece_of.push(piece)
      for i, earlier in previous {
        if @overlap(earlier.front(), tile.back()) is none { continue }
        merged = piece_of[first_previous + i]
        piece_of = piece_of.map(each => if each == merged { piece } else { each })
      }
    }

    previous = tiles
  }

  Parcel {
    area: @area_behind(to).sub(@area_behind(from)),
    road: total(roads.map(road => road.length())),
    pieces: Set.of(piece_of).size,
  }
}

// The positions at most one step from where exactly `area` would be behind the fence.
fn Land.positions_near(self, area: Fraction) -> List<Int> {
  positions = @positions().sorted()
  var low = positions[0], stride = positions[positions.size - 1] - low
  while stride > 0 {
    if @area_behind(low + stride).is_below(area) { low += stride } else { stride /= 2 }
  }

  List
    .filled_by(7, at => low - 3 + at)
    .filter(
      position => not area.is_below(@area_behind(position - 1))
        and not @area_behind(position + 1).is_below(area)
    )
}

pub fn Land.positions_of(self, site: Site) -> List<Int> {
  site.points.map(((x, y)) => @normal.0 * x + @normal.1 * y)
}

// Whether a line that's `steps` positions from a point misses it, and by at least the clearance.
pub fn Land.is_clear(self, steps: Int) -> Bool {
  square = Fraction.of(steps).times(whole(steps)).over(whole(@normal.0.pow(2) + @normal.1.pow(2)))
  steps != 0 and not square.is_below(@clearance.mul(@clearance))
}

// `behind` has the numbers of the shares on the fence's lower side.
fn Land.bars(self, position: Int, behind: [Int]) -> Bool {
  @sites.any(site => {
    steps = @positions_of(site).map(point => position - point)
    steps.any(each => not @is_clear(each) or each.sign() != steps[0].sign())
      or (site.keeper is some(keeper) and behind.has(keeper) != (steps[0] > 0))
  })
}

// The positions that only just clear some point. Any unbarred one beside a barred one is among
// them.
fn Land.narrow_misses(self) -> List<Int> {
  var steps = 0
  for bit in reverse 0..50 {
    if not @is_clear(steps + (1 << bit)) { steps += 1 << bit }
  }

  @sites
    .flat_map(site => @positions_of(site))
    .flat_map(point => [point - steps - 1, point + steps + 1])
}

pub data Outcome {
  valid: Int = 0,
  no_land: Int = 0,
  in_pieces: Int = 0,
  no_access: Int = 0,
  no_room: Int = 0,
  pins_tried: Int = 0,
  winner: (Layout, List<Fraction>)? = none,  // With its shortages, from the worst down.
}

// One direction, with what has been measured so far, and the order of the shares that's being
// tried.
type Trial {
  land: Land,
  frontage: Fraction,
  narrow_misses: List<Int>,
  parcels: Map<(Int, Int), Parcel> = Map(),
  places: Map<Text, List<Int>> = Map(),
  order: List<Int> = [],
  agreed: List<Fraction> = [],
}

fn Trial.parcel(edit self, from: Int, to: Int) -> Parcel {
  @parcels.get_or_insert_by((from, to), () => @land.parcel(from, to))
}

// Each grower's area, if those between one pin and the next are all equally short.
fn Trial.aimed_areas(edit self, pins: Map<Int, Int>) -> List<Fraction> {
  var areas = List<Fraction>()
  pinned = pins.keys().sorted()
  for at in 1..pinned.size {
    (from, to) = (pinned[at - 1], pinned[at])
    land = @parcel(pins[from], pins[to]).area
    surplus = land.sub(total(@agreed[from..to])).over(whole(to - from))
    areas.append(@agreed[from..to].map(area => area.add(surplus).in_lowest_terms()))
  }

  areas
}

// Tries every order of `weights`, with the fences where aiming and pinning put them.
pub fn Outcome.try_all(edit self, land: Land, weights: [Int], frontage: Fraction) {
  positions = land.positions().sorted()
  ends = Map.of_pairs([(0, positions[0]), (weights.size, positions[positions.size - 1])])
  var trial = Trial { land, frontage, narrow_misses: land.narrow_misses() }
  for order in orders(List.filled_by(weights.size, at => at)) {
    trial.order = order
    trial.agreed = order.map(share => land.area().mul(Fraction.of(weights[share], weights.sum())))
    @try_pins(edit trial, ends)
  }
}

// `pins` has the position of each pinned line, by its number.
fn Outcome.try_pins(edit self, edit trial: Trial, pins: Map<Int, Int>) {
  areas = trial.aimed_areas(pins)
  if areas.any(area => area.sign() <= 0) {
    @no_land += 1
    return
  }

  var layouts: List<List<Int>> = [[pins[0]]]
  for fence in 1..=areas.size {
    if pins.get(fence) is some(position) {
      layouts = layouts.map(lines => lines + [position])
      continue
    }

    (area, behind) = (total(areas[..fence]), trial.order[..fence])
    near = trial.places.get_or_insert_by("{area}", () => trial.land.positions_near(area))
    stops = near.filter(position => not trial.land.bars(position, behind))
    if stops.is_empty() {
      open = trial.narrow_misses.filter(position => not trial.land.bars(position, behind))
      if open.is_empty() { @no_room += 1 }
      for side in [open.filter(at => at > near[0]).min(), open.filter(at => at < near[0]).max()] {
        var more = copy pins
        more[fence] = side else continue
        @pins_tried += 1
        @try_pins(edit trial, more)
      }

      return
    }

    layouts = layouts.flat_map(lines => stops.map(position => lines + [position]))
  }

  for lines in layouts {
    plots = List.filled_by(areas.size, at => trial.parcel(lines[at], lines[at + 1]))
    layout = Layout { normal: trial.land.normal, order: trial.order, lines }
    @judge(layout, plots, trial.agreed, trial.frontage)
  }
}

fn Outcome.judge(
  edit self,
  layout: Layout,
  plots: [Parcel],
  agreed: [Fraction],
  frontage: Fraction,
) {
  if plots.any(plot => plot.pieces == 0) {
    @no_land += 1
  } else if plots.any(plot => plot.pieces > 1) {
    @in_pieces += 1
  } else if plots.any(plot => plot.road.sign() == 0 or plot.road.is_below(frontage)) {
    @no_access += 1
  } else {
    @valid += 1
    var shortages = List.filled_by(plots.size, at => agreed[at].sub(plots[at].area))
    shortages.sort_with((a, b) => b.is_below(a))
    if @winner is some((earlier, record)) {
      signs = List.filled_by(plots.size, at => shortages[at].sub(record[at]).sign())
      wins =
        signs.first_where(sign => sign != 0).map(sign => sign < 0) else layout.wins_tie(earlier)
      if not wins { return }
    }

    @winner = (layout, shortages)
  }
}
