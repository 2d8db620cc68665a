// Wells and buildings, and the positions that they bar to a fence.
import big { Integer }
import ./direction { Direction }
import ./division { Division, Share }
import ./field { Point }
import ./fraction { Fraction, divide_down }
import ./length { square_root }

// The keeper is the name of the grower who must get the site, as their share spells it.
pub data Site { name: Text, points: List<Point>, keeper: Text? = none } where points.size > 0

// The sites, and the least distance from any of their points to a fence's line.
pub data Sites { all: List<Site> = [], clearance: Fraction = Fraction.of(0) }

// The number of the plot that has the site, in a division whose fences all keep clear of it.
pub fn Site.plot_in(self, division: Division) -> Size {
  last = division.plots.size - 1
  position = division.plots[0].from.direction.normal.dot(@points[0])
  division.plots[..last].find_where(plot => position.compare(plot.to.position) < 0) else last
}

// The positions strictly between these two are too near to a site, or run through it.
type Band { before: Integer, after: Integer, keeper: Text? }

fn Band.new(site: Site, direction: Direction, margin: Integer) -> Band {
  var low = direction.normal.dot(site.points[0]), high = low
  for point in site.points {
    position = direction.normal.dot(point)
    if position.compare(low) < 0 { low = position }
    if position.compare(high) > 0 { high = position }
  }

  Band { before: low.sub(margin), after: high.add(margin), keeper: site.keeper }
}

// The fewest steps that take a fence clear of a point. A step is one over the normal's length.
fn margin_for(clearance: Fraction, direction: Direction) -> Integer {
  square = clearance.mul(clearance).times(direction.area_scale())
  if square.sign() == 0 { return Integer.from_int(1) }
  square_root(divide_down(square.numerator.sub_int(1), square.denominator)).add_int(1)
}

// In all of these, `behind` has the shares on the fence's lower side.
fn Band.may_be_behind(self, behind: [Share]) -> Bool {
  keeper = @keeper else return true
  behind.any(share => share.grower == keeper)
}

fn Band.may_be_ahead(self, behind: [Share]) -> Bool {
  @keeper is none or not @may_be_behind(behind)
}

fn Band.bars(self, position: Integer, behind: [Share]) -> Bool {
  if position.compare(@before) <= 0 { return not @may_be_ahead(behind) }
  position.compare(@after) < 0 or not @may_be_behind(behind)
}

// The sites, as fences that run in one direction meet them.
pub type Obstacles { bands: List<Band> }

pub fn Obstacles.new(sites: Sites, direction: Direction) -> Obstacles {
  margin = margin_for(sites.clearance, direction)
  Obstacles { bands: sites.all.map(site => Band(site, direction, margin)) }
}

pub fn Obstacles.bar(self, position: Integer, behind: [Share]) -> Bool {
  @bands.any(band => band.bars(position, behind))
}

// The highest unbarred position that's no higher than `start`.
pub fn Obstacles.nearest_below(self, start: Integer, behind: [Share]) -> Integer? {
  var position = copy start
  while @bands.first_where(band => band.bars(position, behind)) is some(band) {
    if not band.may_be_ahead(behind) { return none }
    position = band.before
  }

  position
}

// The lowest unbarred position that's no lower than `start`.
pub fn Obstacles.nearest_above(self, start: Integer, behind: [Share]) -> Integer? {
  var position = copy start
  while @bands.first_where(band => band.bars(position, behind)) is some(band) {
    if not band.may_be_behind(behind) { return none }
    position = band.after
  }

  position
}
