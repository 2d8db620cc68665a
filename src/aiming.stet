// Where to try the fences, for one direction and one order of the shares. Some of the lines across
// the field are pinned, and the fences between them are aimed so as to share out what that costs.
//
// A name that ends in `_spec` is only for claims, and never runs.
import big { Integer }
import ./direction { Direction }
import ./division { Share }
import ./field { Field }
import ./fraction { Fraction, at_most, is_difference, is_same }
import ./group {
  Group, Shares, group_of_spec, group_of, has_share, max_shares, members, members_spec, part_for,
  total_part,
}
import ./sites { Obstacles, Sites }
import ./sweep { Sweep }

part aiming_spec, proofs/aiming

// A line that stays where it is, and the shares on its lower side.
data Pin { position: Integer, behind: Group }

// The land from one pin to the next.
data Run { from: Pin, to: Pin }

// `order` has the shares' numbers, going across the field. `pins` has a place for each line around
// their plots, so plot `at` lies between lines `at` and `at + 1`. The first and last are pinned.
fn run_around(order: [Int], pins: [Integer?], plot: Size) -> Run {
  proved require fit_each_other(order, pins) and plot < order.size
  claim result == run_around_spec(order, pins, plot)

  var from = plot, to = plot + 1
  while pins[from] is none {
    invariant from <= plot and last_pinned(pins, from) == last_pinned(pins, plot)

    from -= 1
  }

  while pins[to] is none {
    invariant plot < to <= order.size and next_pinned(pins, to) == next_pinned(pins, plot + 1)

    to += 1
  }

  (some(start), some(end)) = (pins[from], pins[to]) else panic("those two are pinned")
  Run {
    from: Pin { position: start, behind: group_of(order[..from]) },
    to: Pin { position: end, behind: group_of(order[..to]) },
  }
}

// A fence has stops if there are unbarred positions up to one step from its aim. Otherwise its
// detours are the nearest unbarred position on each side that has one.
pub data Aim { stops: List<Integer>, detours: List<Integer> }

// The field, the shares and the sites, as fences that run in one direction meet them.
pub type Ground {
  pub readonly sweep: Sweep,
  pub readonly shares: Shares,
  pub readonly field_area: Fraction,
  pub readonly obstacles: Obstacles,
}
  claim @sweep.field_area == @field_area and @obstacles.direction == @sweep.direction

pub fn Ground.new(field: Field, shares: Shares, sites: Sites, direction: Direction) -> Ground {
  claim result.sweep.direction == direction and result.field_area == field.area
  claim result.shares == shares and result.obstacles.sites == sites
  claim Sweep(field, direction) returns _ and Sweep(field, direction) == result.sweep

  Ground {
    sweep: Sweep(field, direction),
    shares,
    field_area: field.area,
    obstacles: Obstacles(sites, direction),
  }
}

// Only the field's two ends are pinned.
pub fn Ground.end_pins(self) -> List<Integer?> {
  claim result == @end_pins_spec()

  var pins: List<Integer?> = List.filled(@shares.size + 1, none)
  pins[0] = @sweep.first
  pins[@shares.size] = @sweep.last
  pins
}

// The shares that are in `behind`, and past the pin.
fn Ground.shares_past(self, pin: Pin, behind: Group) -> List<Share> {
  claim if pin.behind == 0 { result == members_spec(behind, @shares) }

  members(behind & ~pin.behind, @shares)
}

fn Ground.agreed_for(self, shares: [Share]) -> Fraction {
  claim is_agreed_for(shares, @field_area, result)

  total_part(shares).mul(@field_area)
}

// How short each grower in the run is, if they're all equally so.
fn Ground.shortage_in(self, run: Run) -> Fraction {
  claim if @is_whole(run) { result.top() == 0 }

  growers = @shares_past(run.from, run.to.behind)
  (start, end) = (@sweep.area_behind(run.from.position), @sweep.area_behind(run.to.position))
  (agreed, land) = (@agreed_for(growers), end.sub(start))
  missing = agreed.sub(land)
  proof if @is_whole(run) {
    taking_nothing_changes_nothing(land, end, start)
    the_whole_field_has_all_that_was_agreed(@shares, @field_area, agreed, end, land, missing)
  }

  missing.over(Integer.from_int(growers.size))
}

// Whether every grower in the run still gets some land, if they're all equally short.
fn Ground.run_has_land(self, run: Run) -> Bool {
  claim if @is_whole(run) { result }

  shortage = @shortage_in(run)
  @shares_past(run.from, run.to.behind).all(share => shortage.is_below(share.part.mul(@field_area)))
}

// The area to have behind a fence in the run, if the shares `behind` are on its lower side.
fn Ground.target(self, run: Run, behind: Group) -> Fraction {
  claim if @is_whole(run) {
    is_agreed_for(members_spec(behind, @shares), @field_area, result)
  }

  passed = @shares_past(run.from, behind)
  lost = @shortage_in(run).times(Integer.from_int(passed.size))
  (start, agreed) = (@sweep.area_behind(run.from.position), @agreed_for(passed))
  land = agreed.sub(lost)
  area = start.add(land)
  proof if @is_whole(run) {
    taking_nothing_changes_nothing(land, agreed, lost)
    an_equal_area_is_agreed_too(passed, @field_area, agreed, land)
    prove is_same(area, land)
  }

  area
}

// Where to try one unpinned fence in the run, with the shares `behind` on its lower side. It's
// aimed at the place that has the target area behind it.
fn Ground.aim(self, run: Run, behind: Group) -> Aim {
  // No position comes twice, and none is barred.
  claim is_rising(result.stops) and is_rising(result.detours)
  claim every position in result.stops + result.detours {
    not @obstacles.is_barred_spec(position, members_spec(behind, @shares))
  }

  // The stops are just the unbarred positions up to one step from that place.
  claim if @target(run, behind) returns area and @sweep.positions_near(area) returns near {
    every position: Integer {
      result.stops.has(position)
        == (near.has(position)
          and not @obstacles.is_barred_spec(position, members_spec(behind, @shares)))
    }
  }

  // There are only detours if there's no stop, and they're the nearest unbarred positions.
  claim if @target(run, behind) returns area and @sweep.positions_near(area) returns near {
    every position: Integer {
      result.detours.has(position)
        == (result.stops.is_empty()
          and near.size > 0
          and @obstacles.is_nearest(position, near[0], members_spec(behind, @shares)))
    }
  }

  // Without sites no fence is pinned, and the stops lie around the fence's exact place.
  claim if @obstacles.sites.all.is_empty() { result.detours.is_empty() }
  claim if @obstacles.sites.all.is_empty()
      and @is_whole(run)
      and is_some_of_the_field(members_spec(behind, @shares)) {
    are_near_for(members_spec(behind, @shares), @field_area, @sweep, result.stops)
  }

  (area, shares) = (@target(run, behind), members(behind, @shares))
  proof an_agreed_area_is_within_the_field(shares, @field_area, area)
  near = @sweep.positions_near(area)
  stops = near.filter(position => not @obstacles.is_barred(position, shares))
  if not stops.is_empty() { return Aim { stops, detours: [] } }

  Aim { stops, detours: @obstacles.nearest_around(near[0], shares) }
}

// What the search does next, for one order of the shares and one set of pins.
pub type Action =
  | no_land                                   // Somebody would get an area of zero or less.
  | combine(stops: List<List<Integer>>)       // Each line may stand at any of its stops.
  | pin(fence: Size, detours: List<Integer>)  // This is the first fence that has no stops.

// An aim depends on which shares are behind the fence and its two pins, and not on their order. So
// most are used by many orders, and are only worked out once.
pub type Aimer {
  pub readonly ground: Ground,
  known_runs: Map<Run, Bool> = Map(),
  known_aims: Map<(Run, Group), Frozen<Aim>> = Map(),
}
  claim every run, known in @known_runs {
    @ground.run_has_land(run) returns _ and @ground.run_has_land(run) == known
  }

  claim every key, known in @known_aims {
    @ground.aim(key.0, key.1) returns _ and @ground.aim(key.0, key.1) == known
  }

pub fn Aimer.new(take ground: Ground) -> Aimer { Aimer { ground } }

// Aims the unpinned fences, and says what has to be done next.
pub fn Aimer.next_action(edit self, order: [Int], pins: [Integer?]) -> Action {
  proved require fit_each_other(order, pins)
  claim @ground == old @ground and @ground.calls_for(order, pins, result)

  for plot in 0..order.size {
    invariant every earlier in 0..plot { @ground.run_from_has_land_spec(order, pins, earlier) }

    if pins[plot] is not none and not @run_has_land(run_around(order, pins, plot)) {
      return :no_land
    }
  }

  var stops = List<List<Integer>>()
  for line, pin in pins {
    invariant @ground == old @ground and stops.size == line
    invariant every earlier, each in stops {
      each == @ground.stops_of(order, pins, earlier) and each.size > 0 and is_rising(each)
    }

    if pin is some(position) {
      stops.push([position])
      continue
    }

    aim = @aim(run_around(order, pins, line), group_of(order[..line]))
    prove aim.stops == @ground.stops_of(order, pins, line)
    proof if aim.stops.is_empty() { the_first_without_stops(@ground, order, pins, line) }
    if aim.stops.is_empty() { return :pin(line, aim.detours) }
    stops.push(aim.stops)
  }

  :combine(stops)
}

fn Aimer.run_has_land(edit self, take run: Run) -> Bool {
  claim @ground == old @ground
  claim @ground.run_has_land(old run) returns _ and @ground.run_has_land(old run) == result

  if @known_runs.get(run) is some(known) { return known }

  has_land = @ground.run_has_land(run)
  @known_runs[run] = has_land
  has_land
}

fn Aimer.aim(edit self, take run: Run, behind: Group) -> Frozen<Aim> {
  claim @ground == old @ground
  claim @ground.aim(old run, behind) returns _ and @ground.aim(old run, behind) == result

  key = (run, behind)
  if @known_aims.get(key) is some(known) { return known }

  aim = Frozen.of(@ground.aim(key.0, behind))
  @known_aims[key] = aim
  aim
}
