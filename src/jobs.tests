// Fields to divide, in plain numbers that the program and the models can all be given.
import random
import ./exact_model
import ./field { Point }
import ./fixtures { direction_of, field_of, random_corners, shares_of, site_of, to_float }
import ./float_model
import ./fraction { Fraction }
import ./model_terms { Site }
import ./search { Request }
import ./sites { Sites }

// The growers share the field in proportion to `weights`.
pub data Job {
  corners: List<(Int, Int)>,
  roads: List<Int>,
  normals: List<(Int, Int)>,
  weights: List<Int>,
  frontage: Fraction,
  sites: List<Site> = [],
  clearance: Fraction = Fraction.of(0),
}

// Up to `most` sites, of which about a third are kept. Some of their points are on the boundary.
pub fn random_sites(
  edit rng: random.Rng,
  corners: [(Int, Int)],
  share_count: Int,
  most: Int,
) -> List<Site> {
  field = field_of(corners)
  var sites = List<Site>()
  for _ in 0..rng.below(most + 1) {
    (one, other) = (corners[rng.below(corners.size)], corners[rng.below(corners.size)])
    part = rng.below(101)
    (x, y) = (one.0 + (other.0 - one.0) * part / 100, one.1 + (other.1 - one.1) * part / 100)
    width = 2 + ((other.0 - one.0).abs() + (other.1 - one.1).abs()) / 5

    var points: List<(Int, Int)> = [(x, y)]
    for _ in 0..rng.below(5) { points.push((x + rng.below(width), y + rng.below(width))) }
    points.retain(point => field.contains(Point.of(point.0, point.1)))
    keeper = if rng.below(3) == 0 { some(rng.below(share_count)) } else { none }
    if not points.is_empty() { sites.push(Site { points, keeper }) }
  }

  sites
}

const small_normals: List<(Int, Int)> = [(1, 0), (0, 1), (1, 1), (1, -1), (2, 1), (1, -3), (3, 2)]

// A jagged field that's small enough for the float model.
pub fn Job.small(seed: u64, share_count: Int, most_sites: Int = 0) -> Job {
  var rng = random.new(seed), roads = List<Int>(), normals = small_normals
  size = 4 + rng.below(9) + 3 * most_sites
  corners = random_corners(edit rng, size)
  for at in 0..corners.size {
    if rng.below(3) > 0 { roads.push(at) }
  }

  weights = List.filled_by(share_count, _ => 1 + rng.below(4))
  rng.shuffle(edit normals)
  normals.truncate(1 + rng.below(2))
  frontage = Fraction.of(rng.below(5))
  sites = random_sites(edit rng, corners, share_count, most_sites)
  Job { corners, roads, normals, weights, frontage, sites, clearance: Fraction.of(rng.below(4), 2) }
}

// Points east, or else due north, and its parts have no common factor.
fn random_normal(edit rng: random.Rng) -> (Int, Int) {
  reach = [2, 200, 20_000][rng.below(3)]
  (a, b) = (rng.below(reach), rng.below(2 * reach + 1) - reach)
  if a == 0 { (0, 1) } else { (a / a.gcd(b), b / a.gcd(b)) }
}

// A field that's up to ten million units wide, and up to a billion from the origin.
pub fn Job.large(seed: u64, share_count: Int) -> Job {
  var rng = random.new(seed), normals = List<(Int, Int)>()
  for _ in 0..1 + rng.below(2) { normals.push_unique(random_normal(edit rng)) }

  // Half are drawn on a coarse grid that follows the fences, so that edges lie along them.
  size = 10.pow(3 + rng.below(5))
  (a, b) = normals[0]
  cell = 12 * (1 + size / (100 * (a + b.abs())))
  outline = if rng.below(2) == 0 {
    random_corners(edit rng, size)
  } else {
    random_corners(edit rng, 4).map(((u, v)) => (cell * (a * u - b * v), cell * (b * u + a * v)))
  }

  (east, north) = (rng.below(2_000_000_000) - 1_000_000_000, rng.below(1_000_000_000))
  var roads: List<Int> = [rng.below(outline.size)], weights = List<Int>()
  for at in 0..outline.size {
    if rng.below(3) > 0 { roads.push_unique(at) }
  }

  heaviest = [2, 1000][rng.below(2)]
  for _ in 0..share_count { weights.push(1 + rng.below(heaviest)) }
  Job {
    corners: outline.map(((x, y)) => (x + east, y + north)),
    roads,
    normals,
    weights,
    frontage: Fraction.of(rng.below(3) * rng.below(size), 3),
  }
}

// The same, with some sites.
pub fn Job.large_with_sites(seed: u64, share_count: Int) -> Job {
  job = Job.large(seed, share_count)
  var rng = random.new(~seed)
  width = (job.corners[0].0 - job.corners[1].0).abs()
  Job {
    ..job,
    sites: random_sites(edit rng, job.corners, share_count, 5),
    clearance: Fraction.of(rng.below(3) * rng.below(width + 1), 70),
  }
}

// A field with a sloping north edge, whose shares are the areas between some whole positions. So
// they can all be exact, unless `is_nudged`, which moves a sliver from one share to the next.
pub fn Job.with_exact_shares(seed: u64, share_count: Int, is_nudged: Bool) -> Job {
  var rng = random.new(seed), fences: List<Int> = [0]
  for at in 0..share_count { fences.push(fences[at] + 1 + rng.below(9)) }
  (width, west, east) = (fences[share_count], 1 + rng.below(30), 1 + rng.below(30))

  // These are the areas up to each fence, times 2 * width.
  behind = fences.map(x => 2 * width * west * x + (east - west) * x * x)
  var weights = List.filled_by(share_count, at => behind[at + 1] - behind[at])
  if is_nudged {
    weights[0] -= 1
    weights[1] += 1
  }

  Job {
    corners: [(0, 0), (width, 0), (width, east), (0, west)],
    roads: [0],
    normals: [(1, 0)],
    weights,
    frontage: Fraction.of(0),
  }
}

// It's in millimetres on a national grid, and its east and west edges run 13 east for 180 north.
pub fn paddock(weights: [Int]) -> Job {
  Job {
    corners: [
      (412_305_117, 5_318_442_903),
      (412_611_482, 5_318_420_771),
      (412_624_482, 5_318_600_771),
      (412_470_039, 5_318_561_208),
      (412_322_017, 5_318_676_903),
    ],
    roads: [0, 1],
    normals: [(180, -13), (13, 180)],
    weights,
    frontage: Fraction.of(25_000),
  }
}

// The command's input, in which the growers are G0, G1 and so on, and the sites S0, S1 and so on.
// Some roads are named backwards, and some directions are multiples.
pub fn Job.input(self) -> Text {
  var text = "frontage {@frontage}\n"
  for at, (x, y) in @corners { text.add("corner C{at} {x} {y}\n") }
  for at in @roads {
    next = (at + 1) % @corners.size
    text.add(if at % 2 == 0 { "road C{at} C{next}\n" } else { "road C{next} C{at}\n" })
  }

  for (a, b) in @normals {
    factor = [1, -1, 3][(a + b).floor_mod(3)]
    text.add("direction {-b * factor} {a * factor}\n")
  }

  for at, weight in @weights { text.add("share {weight}/{@weights.sum()} G{at}\n") }
  if @clearance.sign() > 0 { text.add("clearance {@clearance}\n") }
  for at, site in @sites {
    if site.keeper is some(share) { text.add("keep S{at} g{share}\n") }
    text.add("site S{at} {site.points.map(((x, y)) => "{x} {y}").join(" ")}\n")
  }

  text
}

// The job as the search takes it, without going through the input. It may have no road.
pub fn Job.request(self) -> Request {
  all = @sites.map(site => site_of(site.points, site.keeper.map(share => "{share}")))
  Request {
    field: field_of(@corners, @roads),
    directions: @normals.map(((a, b)) => direction_of(-b, a)),
    shares: shares_of(@weights),
    least_frontage: @frontage,
    sites: Sites { all, clearance: @clearance },
  }
}

pub fn Job.exact_land(self, normal: (Int, Int)) -> exact_model.Land {
  exact_model.Land {
    corners: @corners,
    roads: @roads,
    normal,
    sites: @sites,
    clearance: @clearance,
  }
}

pub fn Job.exact_outcome(self) -> exact_model.Outcome {
  var outcome = exact_model.Outcome {}
  for normal in @normals { outcome.try_all(@exact_land(normal), @weights, @frontage) }
  outcome
}

pub fn Job.float_land(self, normal: (Int, Int)) -> float_model.Land {
  float_model.Land { corners: @corners, roads: @roads, normal }
}

pub fn Job.float_outcome(self) -> float_model.Outcome {
  var outcome = float_model.Outcome {}
  yard = float_model.Yard { sites: @sites, clearance: to_float(@clearance) }
  for normal in @normals {
    outcome.try_all(@float_land(normal).tiling(), @weights, to_float(@frontage), yard)
  }

  outcome
}
