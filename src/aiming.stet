// Where to try the fences, for one direction and one order of the shares. Some of the lines across
// the field are pinned, and the fences between them are aimed so as to share out what that costs.
import big { Integer }
import ./direction { Direction }
import ./division { Share }
import ./field { Field }
import ./fraction { Fraction }
import ./group { Group, group_of, max_shares, members, total_part }
import ./sites { Obstacles, Sites }
import ./sweep { Sweep }

part steps

// A line that stays where it is, and the shares on its lower side.
data Pin { position: Integer, behind: Group }

// The land from one pin to the next.
data Run { from: Pin, to: Pin }

// `order` has the shares' numbers, going across the field. `pins` has a place for each line around
// their plots, so plot `at` lies between lines `at` and `at + 1`. The first and last are pinned.
fn run_of(order: [Int], pins: [Integer?], plot: Size) -> Run {
  var from = plot, to = plot + 1
  while pins[from] is none { from -= 1 }
  while pins[to] is none { to += 1 }
  (some(start), some(end)) = (pins[from], pins[to]) else panic("those two are pinned")
  Run {
    from: Pin { position: start, behind: group_of(order[..from]) },
    to: Pin { position: end, behind: group_of(order[..to]) },
  }
}

// A fence has stops if there are unbarred positions up to one step from its aim. Otherwise its
// detours are the nearest unbarred position on each side that has one.
data Aim { stops: List<Integer>, detours: List<Integer> }

// The field, the shares and the sites, as fences that run in one direction meet them.
pub type Ground {
  pub readonly sweep: Sweep,
  pub readonly shares: List<Share>,
  field_area: Fraction,
  obstacles: Obstacles,
}

pub fn Ground.new(field: Field, shares: [Share], sites: Sites, direction: Direction) -> Ground {
  Ground {
    sweep: Sweep(field, direction),
    shares,
    field_area: field.area,
    obstacles: Obstacles(sites, direction),
  }
}

// Only the field's two ends are pinned.
pub fn Ground.first_pins(self) -> List<Integer?> {
  var pins: List<Integer?> = List.filled(@shares.size + 1, none)
  pins[0] = @sweep.first
  pins[@shares.size] = @sweep.last
  pins
}

// The shares that are in `behind`, and past the pin.
fn Ground.shares_past(self, pin: Pin, behind: Group) -> List<Share> {
  members(behind & ~pin.behind, @shares)
}

// How short each grower in the run is, if they're all equally so.
fn Ground.shortage_in(self, run: Run) -> Fraction {
  growers = @shares_past(run.from, run.to.behind)
  land = @sweep.area_behind(run.to.position).sub(@sweep.area_behind(run.from.position))
  total_part(growers).mul(@field_area).sub(land).over(Integer.from_int(growers.size))
}

fn Ground.gives_land(self, run: Run) -> Bool {
  shortage = @shortage_in(run)
  @shares_past(run.from, run.to.behind).all(share => shortage.is_below(share.part.mul(@field_area)))
}

// The area to have behind a fence in the run, if the shares `behind` are on its lower side.
fn Ground.target(self, run: Run, behind: Group) -> Fraction {
  passed = @shares_past(run.from, behind)
  lost = @shortage_in(run).times(Integer.from_int(passed.size))
  @sweep.area_behind(run.from.position).add(total_part(passed).mul(@field_area).sub(lost))
}

fn Ground.aim(self, run: Run, behind: Group) -> Aim {
  (near, shares) = (@sweep.positions_near(@target(run, behind)), members(behind, @shares))
  stops = near.filter(position => not @obstacles.bar(position, shares))
  var detours = List<Integer>()
  if stops.is_empty() {
    if @obstacles.nearest_below(near[0], shares) is some(below) { detours.push(below) }
    if @obstacles.nearest_above(near[0], shares) is some(above) { detours.push(above) }
  }

  Aim { stops, detours }
}

pub type Step =
  | no_land                                   // Somebody would get an area of zero or less.
  | combine(stops: List<List<Integer>>)       // Each line may stand at any of its stops.
  | pin(fence: Size, detours: List<Integer>)  // This is the first fence that has no stops.

// An aim depends on which shares are behind the fence and its two pins, and not on their order. So
// most are used by many orders, and are only worked out once.
pub type Aimer {
  pub readonly ground: Ground,
  known_runs: Map<Run, Bool> = Map(),
  known_aims: Map<(Run, Group), Frozen<Aim>> = Map(),
}

pub fn Aimer.new(take ground: Ground) -> Aimer { Aimer { ground } }

// Aims the unpinned fences, and says what has to be done next.
pub fn Aimer.next_step(edit self, order: [Int], pins: [Integer?]) -> Step {
  for plot in 0..order.size {
    if pins[plot] is not none and not @gives_land(run_of(order, pins, plot)) { return :no_land }
  }

  var stops = List<List<Integer>>()
  for line, pin in pins {
    if pin is some(position) {
      stops.push([position])
      continue
    }

    aim = @aim(run_of(order, pins, line), group_of(order[..line]))
    if aim.stops.is_empty() { return :pin(line, aim.detours) }
    stops.push(aim.stops)
  }

  :combine(stops)
}

fn Aimer.gives_land(edit self, take run: Run) -> Bool {
  if @known_runs.get(run) is some(known) { return known }

  gives_land = @ground.gives_land(run)
  @known_runs[run] = gives_land
  gives_land
}

fn Aimer.aim(edit self, take run: Run, behind: Group) -> Frozen<Aim> {
  key = (run, behind)
  if @known_aims.get(key) is some(known) { return known }

  aim = Frozen.of(@ground.aim(key.0, behind))
  @known_aims[key] = aim
  aim
}
