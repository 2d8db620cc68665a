// A slow model of the rules, in floating point, which shares no code with the program. It cuts the
// field into tiles along every whole line, and finds a plot's pieces by joining tiles that touch.
import ./model_terms { Layout, Site, orders }

// On the small fields that the tests use, numbers that really differ do so by far more than this.
pub const tolerance = 1e-9

// The fences are the lines `a * x + b * y = position`, for `normal = (a, b)`.
pub data Land { corners: List<(Int, Int)>, roads: List<Int>, normal: (Int, Int) }

// Where an edge passes through one strip. The heights are true distances along the strip's sides.
type Crossing { left: F64, right: F64, road: F64 }
type Tile { strip: Int, floor: Crossing, ceiling: Crossing, area: F64, road: F64 }

fn Land.position(self, corner: (Int, Int)) -> Int { @normal.0 * corner.0 + @normal.1 * corner.1 }
fn Land.strip_width(self) -> F64 { 1.0 / distance((0, 0), @normal) }

fn Land.height(self, corner: (Int, Int)) -> F64 {
  F64(@normal.0 * corner.1 - @normal.1 * corner.0) * @strip_width()
}

fn Land.edge(self, at: Int) -> ((Int, Int), (Int, Int)) {
  (@corners[at], @corners[(at + 1) % @corners.size])
}

fn distance(p: (Int, Int), q: (Int, Int)) -> F64 {
  F64((p.0 - q.0).pow(2) + (p.1 - q.1).pow(2)).sqrt()
}

fn overlap(a: F64, b: F64, c: F64, d: F64) -> F64 {
  max(min(max(a, b), max(c, d)) - max(min(a, b), min(c, d)), 0.0)
}

// The length of road that lies along the line at `position`, between two heights.
fn Land.road_along(self, position: Int, low: F64, high: F64) -> F64 {
  var length = 0.0
  for at in @roads {
    (p, q) = @edge(at)
    if @position(p) == position and @position(q) == position {
      length += overlap(low, high, @height(p), @height(q))
    }
  }

  length
}

fn Land.tiles_in(self, strip: Int) -> List<Tile> {
  var crossings = List<Crossing>()
  for at in 0..@corners.size {
    (p, q) = @edge(at)
    (start, end) = (@position(p), @position(q))
    if not (min(start, end) <= strip < max(start, end)) { continue }
    slope = (@height(q) - @height(p)) / F64(end - start)
    left = @height(p) + slope * F64(strip - start)
    road = if @roads.has(at) { distance(p, q) / F64((end - start).abs()) } else { 0.0 }
    crossings.push(Crossing { left, right: left + slope, road })
  }

  crossings.sort_by(crossing => crossing.left + crossing.right)
  crossings.chunks(2).map(pair => {
    (floor, ceiling) = (pair[0], pair[1])
    area = (ceiling.left - floor.left + ceiling.right - floor.right) / 2.0 * @strip_width()
    road = floor.road
      + ceiling.road
      + @road_along(strip, floor.left, ceiling.left)
      + @road_along(strip + 1, floor.right, ceiling.right)
    Tile { strip, floor, ceiling, area, road }
  })
}

pub type Tiling { normal: (Int, Int), first: Int, last: Int, tiles: List<Tile> }

pub fn Land.tiling(self) -> Tiling {
  positions = @corners.map(corner => @position(corner)).sorted()
  var tiling = Tiling {
    normal: @normal,
    first: positions[0],
    last: positions[positions.size - 1],
    tiles: [],
  }

  for strip in tiling.first..tiling.last { tiling.tiles.append(@tiles_in(strip)) }
  tiling
}

// The place on the line at `position` that's at `height`.
fn Land.place(self, position: Int, height: F64) -> (F64, F64) {
  (a, b) = (F64(@normal.0) * @strip_width(), F64(@normal.1) * @strip_width())
  across = F64(position) * @strip_width()
  (a * across - b * height, b * across + a * height)
}

// The x and y of each end of each border between two tiles, along the line at `position`.
pub fn Land.fence_ends(self, position: Int) -> List<F64> {
  var ends = List<F64>()
  for one in @tiles_in(position - 1) {
    for next in @tiles_in(position) {
      (low, high) =
        (max(one.floor.right, next.floor.left), min(one.ceiling.right, next.ceiling.left))
      if high - low <= tolerance { continue }
      (start, end) = (@place(position, low), @place(position, high))
      ends.extend([start.0, start.1, end.0, end.1])
    }
  }

  ends
}

pub data Parcel { area: F64, road: F64, pieces: Int }

// Measures the land between two positions.
pub fn Tiling.parcel(self, from: Int, to: Int) -> Parcel {
  tiles = @tiles.filter(tile => from <= tile.strip < to)
  var piece_of = List.filled_by(tiles.size, at => at), area = 0.0, road = 0.0
  for i, one in tiles {
    area += one.area
    road += one.road
    for j, next in tiles {
      if next.strip != one.strip + 1 { continue }
      if overlap(one.floor.right, one.ceiling.right, next.floor.left, next.ceiling.left)
          > tolerance {
        (kept, merged) = (piece_of[i], piece_of[j])
        piece_of = piece_of.map(piece => if piece == merged { kept } else { piece })
      }
    }
  }

  Parcel { area, road, pieces: Set.of(piece_of).size }
}

pub fn Tiling.area(self) -> F64 { @area_behind(@last) }

fn Tiling.area_behind(self, position: Int) -> F64 {
  var area = 0.0
  for tile in @tiles {
    if tile.strip < position { area += tile.area }
  }

  area
}

pub fn Parcel.has_access(self, frontage: F64) -> Bool {
  @road > tolerance and @road > frontage - tolerance
}

pub data Outcome {
  valid: Int = 0,
  no_land: Int = 0,
  in_pieces: Int = 0,
  no_access: Int = 0,
  no_room: Int = 0,
  most_pinned: Int = 0,       // The most fences that have been pinned at once.
  shortages: List<F64> = [],  // The winner's, from the worst down.
  winner: Layout? = none,
  is_tied: Bool = false,
  deciding_places: Set<Int> = Set(),  // The places in that list that have settled a comparison.
}

pub data Yard { sites: List<Site> = [], clearance: F64 = 0.0 }

// `behind` has the numbers of the shares on the fence's lower side.
fn Yard.bars(self, normal: (Int, Int), position: Int, behind: [Int]) -> Bool {
  @sites.any(site => {
    gaps = site.points.map(
      ((x, y)) => F64(position - normal.0 * x - normal.1 * y) / distance((0, 0), normal)
    )

    gaps.any(gap => gap == 0.0 or gap.abs() < @clearance - tolerance)
      or (gaps.any(gap => gap < 0.0) and gaps.any(gap => gap > 0.0))
      or (site.keeper is some(keeper) and behind.has(keeper) != (gaps[0] > 0.0))
  })
}

// One direction and one order of the shares.
type Trial { tiling: Tiling, yard: Yard, order: List<Int>, agreed: List<F64>, frontage: F64 }

// Each grower's area, if those between one pin and the next are all equally short.
fn Trial.aimed_areas(self, pins: Map<Int, Int>) -> List<F64> {
  var areas = List<F64>()
  pinned = pins.keys().sorted()
  for at in 1..pinned.size {
    (from, to) = (pinned[at - 1], pinned[at])
    land = @tiling.area_behind(pins[to]) - @tiling.area_behind(pins[from])
    surplus = (land - @agreed[from..to].sum()) / F64(to - from)
    areas.append(@agreed[from..to].map(area => area + surplus))
  }

  areas
}

// Every unbarred position, as far outside the field as any test's clearance could reach.
fn Trial.unbarred(self, fence: Int) -> List<Int> {
  List
    .filled_by(@tiling.last - @tiling.first + 31, at => @tiling.first - 15 + at)
    .filter(position => not @yard.bars(@tiling.normal, position, @order[..fence]))
}

// Tries every order of `weights`, with the fences where aiming and pinning put them.
pub fn Outcome.try_all(edit self, tiling: Tiling, weights: [Int], frontage: F64, yard: Yard) {
  for order in orders(List.filled_by(weights.size, at => at)) {
    agreed = order.map(share => tiling.area() * F64(weights[share]) / F64(weights.sum()))
    ends = Map.of_pairs([(0, tiling.first), (weights.size, tiling.last)])
    @try_pins(Trial { tiling, yard, order, agreed, frontage }, ends)
  }
}

// `pins` has the position of each pinned line, by its number.
fn Outcome.try_pins(edit self, trial: Trial, pins: Map<Int, Int>) {
  (tiling, areas) = (trial.tiling, trial.aimed_areas(pins))
  @most_pinned = max(@most_pinned, pins.size - 2)
  if areas.any(area => area < tolerance) {
    @no_land += 1
    return
  }

  var layouts: List<List<Int>> = [[tiling.first]]
  for fence in 1..=areas.size {
    if pins.get(fence) is some(position) {
      layouts = layouts.map(lines => lines + [position])
      continue
    }

    (behind, open) = (areas[..fence].sum(), trial.unbarred(fence))
    below = open.filter(position => tiling.area_behind(position + 1) < behind - tolerance)
    above = open.filter(position => tiling.area_behind(position - 1) > behind + tolerance)
    near = open[below.size..open.size - above.size]
    if near.is_empty() {
      if open.is_empty() { @no_room += 1 }
      for position in above.first_items(1) + below.last_items(1) {
        var more = copy pins
        more[fence] = position
        @try_pins(trial, more)
      }

      return
    }

    layouts = layouts.flat_map(lines => near.map(position => lines + [position]))
  }

  for lines in layouts {
    layout = Layout { normal: tiling.normal, order: trial.order, lines }
    @try_one(tiling, layout, trial.agreed, trial.frontage)
  }
}

fn Outcome.try_one(edit self, tiling: Tiling, layout: Layout, agreed: [F64], frontage: F64) {
  lines = layout.lines
  plots = List.filled_by(agreed.size, at => tiling.parcel(lines[at], lines[at + 1]))
  if plots.any(plot => plot.pieces == 0) {
    @no_land += 1
  } else if plots.any(plot => plot.pieces > 1) {
    @in_pieces += 1
  } else if plots.any(plot => not plot.has_access(frontage)) {
    @no_access += 1
  } else {
    @valid += 1
    shortages =
      List.filled_by(plots.size, at => agreed[at] - plots[at].area).sorted_by(each => -each)
    if @winner is some(earlier) {
      gaps = List.filled_by(plots.size, at => shortages[at] - @shortages[at])
      place = gaps.find_where(gap => gap.abs() > tolerance)
      if place is some(at) { @deciding_places.add(at) }
      if place is some(at) and gaps[at] > 0.0 { return }

      @is_tied = place is none
      if @is_tied and not layout.wins_tie(earlier) { return }
    }

    @shortages = shortages
    @winner = layout
  }
}
