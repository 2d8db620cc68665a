// Wells and buildings, and the positions that they bar to a fence.
//
// A name that ends in `_spec` is only for claims, and never runs.
import big { Integer }
import ./direction { Direction }
import ./division { Division, Share }
import ./field { Point }
import ./fraction { Fraction, divide_down }
import ./length { square_root }

part proofs/sites

// The keeper is the name of the grower who must get the site, as their share spells it.
pub data Site { name: Text, points: List<Point>, keeper: Text? = none } where points.size > 0

// The sites, and the least distance from any of their points to a fence's line.
pub data Sites { all: List<Site> = [], clearance: Fraction = Fraction.of(0) }

pub spec fn position_of(point: Point, direction: Direction) -> Int {
  direction.normal.x.value() * point.x.value() + direction.normal.y.value() * point.y.value()
}

// A line that's `steps` positions past a point misses it, and by at least the clearance. Its
// distance is `steps` over the normal's length, so this compares their squares.
pub spec fn is_clear(steps: Int, clearance: Fraction, direction: Direction) -> Bool {
  steps > 0
    and steps * steps * clearance.bottom() * clearance.bottom()
      >= clearance.top() * clearance.top() * position_of(direction.normal, direction)
}

// All of the site is on the line's lower side, and clear of it.
pub spec fn Site.is_behind(
  self,
  position: Integer,
  clearance: Fraction,
  direction: Direction,
) -> Bool {
  every point in @points {
    is_clear(position.value() - position_of(point, direction), clearance, direction)
  }
}

pub spec fn Site.is_ahead(
  self,
  position: Integer,
  clearance: Fraction,
  direction: Direction,
) -> Bool {
  every point in @points {
    is_clear(position_of(point, direction) - position.value(), clearance, direction)
  }
}

pub spec fn Site.is_kept_by(self, shares: [Share]) -> Bool {
  any share in shares { @keeper == share.grower }
}

// The number of the plot that has the site, in a division whose fences all keep clear of it.
pub fn Site.plot_in(self, division: Division) -> Size {
  last = division.plots.size - 1
  position = division.plots[0].from.direction.normal.dot(@points[0])
  division.plots[..last].find_where(plot => position.compare(plot.to.position) < 0) else last
}

// The positions strictly between these two are too near to a site, or run through it.
type Band { before: Integer, after: Integer, keeper: Text? }

fn Band.new(site: Site, direction: Direction, margin: Integer) -> Band {
  claim result.keeper == site.keeper
  claim every point in site.points {
    result.before.value() + margin.value()
      <= position_of(point, direction)
      <= result.after.value() - margin.value()
  }

  claim any point in site.points {
    position_of(point, direction) == result.before.value() + margin.value()
  }

  claim any point in site.points {
    position_of(point, direction) == result.after.value() - margin.value()
  }

  var low = direction.normal.dot(site.points[0]), high = low
  for at, point in site.points {
    invariant every passed in site.points[..at] {
      low.value() <= position_of(passed, direction) <= high.value()
    }

    invariant any lowest in site.points { position_of(lowest, direction) == low.value() }
    invariant any highest in site.points { position_of(highest, direction) == high.value() }

    position = direction.normal.dot(point)
    if position.compare(low) < 0 { low = position }
    if position.compare(high) > 0 { high = position }
  }

  Band { before: low.sub(margin), after: high.add(margin), keeper: site.keeper }
}

// The fewest steps that take a fence clear of a point.
fn margin_for(clearance: Fraction, direction: Direction) -> Integer {
  claim is_margin(result.value(), clearance, direction)

  // This is the square of the clearance, counted in steps. Even with none, a fence has to miss the
  // point.
  square = clearance.mul(clearance).times(direction.area_scale())
  if square.sign() == 0 { return Integer.from_int(1) }

  // The root has to be rounded up, but `square_root` rounds down. So this finds the most steps that
  // are still too near, and goes one further. Their square is strictly below `square`, so it's at
  // most (numerator - 1) / denominator. That lets a fence stand at exactly the clearance.
  too_near = square_root(divide_down(square.numerator.sub_int(1), square.denominator))
  too_near.add_int(1)
}

// In all of these, `behind` has the shares on the fence's lower side.
fn Band.may_be_behind(self, behind: [Share]) -> Bool {
  keeper = @keeper else return true
  behind.any(share => share.grower == keeper)
}

fn Band.may_be_ahead(self, behind: [Share]) -> Bool {
  @keeper is none or not @may_be_behind(behind)
}

fn Band.bars(self, position: Integer, behind: [Share]) -> Bool {
  claim result == @bars_spec(position, behind)

  if position.compare(@before) <= 0 { return not @may_be_ahead(behind) }
  position.compare(@after) < 0 or not @may_be_behind(behind)
}

// The sites, as fences that run in one direction meet them.
pub type Obstacles {
  pub readonly sites: ProofOnly<Sites>,
  pub readonly direction: ProofOnly<Direction>,
  bands: List<Band>,
}
  claim @bands.size == @sites.all.size
  claim every at, band in @bands { band.is_for(@sites.all[at], @sites.clearance, @direction) }

// A fence has to have each site wholly on one side, clear of its line, and with its keeper.
pub spec fn Obstacles.is_barred_spec(self, position: Integer, behind: [Share]) -> Bool {
  any site in @sites.all {
    site.bars_spec(position, behind, @sites.clearance, @direction)
  }
}

pub spec fn Site.bars_spec(
  self,
  position: Integer,
  behind: [Share],
  clearance: Fraction,
  direction: Direction,
) -> Bool {
  if @is_behind(position, clearance, direction) {
    return @keeper is not none and not @is_kept_by(behind)
  }

  not @is_ahead(position, clearance, direction) or @is_kept_by(behind)
}

pub fn Obstacles.new(sites: Sites, direction: Direction) -> Obstacles {
  claim result.sites == sites and result.direction == direction

  margin = margin_for(sites.clearance, direction)
  bands = sites.all.map(site => Band(site, direction, margin))
  prove every at, band in bands { band.is_for(sites.all[at], sites.clearance, direction) } by {
    a_band_fits_its_site(band, sites.all[at], sites.clearance, direction, margin.value())
  }

  Obstacles { sites: proof_only(sites), direction: proof_only(direction), bands }
}

// The search asks this. It goes by the bands, where the spec goes by the sites' points.
pub fn Obstacles.is_barred(self, position: Integer, behind: [Share]) -> Bool {
  claim result == @is_barred_spec(position, behind)

  @bands.any(band => band.bars(position, behind))
}

// The highest unbarred position that's no higher than `start`.
fn Obstacles.nearest_below(self, start: Integer, behind: [Share]) -> Integer? {
  claim if result is some(found) {
    found.value() <= start.value() and not @is_barred_spec(found, behind)
  }

  claim every other: Integer {
    if other.value() <= start.value() and not @is_barred_spec(other, behind) {
      result is some(found) and other.value() <= found.value()
    }
  }

  proof the_bands_bar_as_the_sites_do(self, behind)
  var position = copy start
  while @bands.first_where(band => band.bars(position, behind)) is some(band) {
    invariant every other: Integer {
      if position.value() < other.value() <= start.value() { @is_barred_spec(other, behind) }
    }

    if not band.may_be_ahead(behind) { return none }
    position = band.before
  }

  position
}

// The lowest unbarred position that's no lower than `start`.
fn Obstacles.nearest_above(self, start: Integer, behind: [Share]) -> Integer? {
  claim if result is some(found) {
    found.value() >= start.value() and not @is_barred_spec(found, behind)
  }

  claim every other: Integer {
    if other.value() >= start.value() and not @is_barred_spec(other, behind) {
      result is some(found) and other.value() >= found.value()
    }
  }

  proof the_bands_bar_as_the_sites_do(self, behind)
  var position = copy start
  while @bands.first_where(band => band.bars(position, behind)) is some(band) {
    invariant position.value() >= start.value()
    invariant every other: Integer {
      if start.value() <= other.value() < position.value() { @is_barred_spec(other, behind) }
    }

    if not band.may_be_behind(behind) { return none }
    position = band.after
  }

  position
}

// The position is unbarred, and none that's nearer to `start` on the same side is.
pub spec fn Obstacles.is_nearest(self, position: Integer, start: Integer, behind: [Share]) -> Bool {
  not @is_barred_spec(position, behind) and every other: Integer {
    if position.value() < other.value() <= start.value()
        or start.value() <= other.value() < position.value() {
      @is_barred_spec(other, behind)
    }
  }
}

// The nearest unbarred position on each side of a barred one, for the sides that have any.
pub fn Obstacles.nearest_around(self, start: Integer, behind: [Share]) -> List<Integer> {
  proved require @is_barred_spec(start, behind)
  claim every position: Integer { result.has(position) == @is_nearest(position, start, behind) }
  claim result.size <= 2 and if result.size == 2 { result[0].value() < result[1].value() }

  (below, above) = (@nearest_below(start, behind), @nearest_above(start, behind))
  prove every position: Integer {
    @is_nearest(position, start, behind) == (below == position or above == position)
  } by {
    if below is some(found) { position.equals_by_value(found) }
    if above is some(found) { position.equals_by_value(found) }
  }

  var nearest = List<Integer>()
  if below is some(position) { nearest.push(position) }
  if above is some(position) { nearest.push(position) }
  nearest
}
