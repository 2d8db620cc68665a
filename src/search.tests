import random
import ./fixtures { direction_of, field_of, random_corners, shares_of, site_of, triangle, u_shape }
import ./jobs { Job, random_sites }
import ./sites { Site }

fn request_of(
  take field: Field,
  vectors: [(Int, Int)],
  weights: [Int],
  frontage: Int = 0,
) -> Request {
  Request {
    field,
    directions: vectors.map(((x, y)) => direction_of(x, y)),
    shares: shares_of(weights),
    least_frontage: Fraction.of(frontage),
  }
}

// Lists each grower, and the position where their plot ends.
fn layout(request: Request) -> Text? {
  divide(request).winner
    .map(best => best.plots.map(plot => "{plot.share.grower}..{plot.to.position}").join(" "))
}

const rectangle: List<(Int, Int)> = [(0, 0), (12, 0), (12, 5), (0, 5)]

test "a rectangle is divided exactly, in the order given" {
  expect layout(request_of(field_of(rectangle, [0]), [(0, 1)], [3, 2, 1])) == "0..6 1..10 2..12"
}

test "one grower gets the whole field" {
  expect layout(request_of(field_of(u_shape, [0]), [(1, 0)], [1])) == "0..6"
}

test "another order wins when it's fairer" {
  expect layout(request_of(field_of(triangle, [0]), [(0, 1)], [4, 5])) == "1..2 0..6"
}

test "another direction wins when the first cuts a share in two" {
  field = field_of(u_shape, [0, 1])
  expect layout(request_of(field, [(1, 0)], [1, 1])) is none
  expect layout(request_of(field, [(1, 0), (0, 1)], [1, 1])) == "0..3 1..6"
}

test "a tie goes to the first direction, then to the first share, then to the lowest position" {
  field = field_of([(0, 0), (5, 0), (5, 5), (0, 5)], [0, 1, 2, 3])
  for vectors in [[(0, 1), (1, 0)], [(1, 0), (0, 1)]] {
    request = request_of(field, vectors, [1, 1])
    expect layout(request) == "0..2 1..5"
    expect divide(request).winner.map(best => best.plots[0].to.direction) == request.directions[0]
  }
}

test "a fence moves a step from its exact place to give a share its frontage, but no further" {
  field = field_of(triangle, [0])
  expect layout(request_of(field, [(0, 1)], [5, 4], frontage: 3)) == "0..3 1..6"
  expect layout(
    request_of(field_of([(0, 0), (60, 0), (0, 3)], [0]), [(0, 1)], [5, 4], frontage: 22)
  ) is none
}

test "all 720 orders of six shares are tried, with three places for each exact fence" {
  contest = divide(request_of(field_of([(0, 0), (60, 0), (60, 1), (0, 1)], [0]), [(0, 1)], [1; 6]))
  expect contest.valid_count == 720 * 3.pow(5)
}

// Three growers share a strip 120 wide equally.
fn strip_with(all: [Site]) -> Request {
  field = field_of([(0, 0), (120, 0), (120, 2), (0, 2)], [0])
  Request { ..request_of(field, [(0, 1)], [1, 1, 1]), sites: Sites { all } }
}

test "a barred fence is tried on both sides of the site, and the others are aimed again" {
  request = strip_with([site_of([(33, 1), (51, 1)])])
  expect layout(request) == "0..52 1..86 2..120"
  expect divide(request).valid_count == 6 * 2 * 3
}

test "a tie goes by the first plot that differs, and not by the order of the shares alone" {
  // The order 0, 1, 2 is tried first and is just as fair, but with its fences at 44 and 84.
  request = strip_with([site_of([(37, 1), (43, 1)]), site_of([(77, 1), (83, 1)], "1")])
  expect layout(request) == "0..36 2..76 1..120"
}

test "an order that leaves no room, or no land, is counted once" {
  sites = [site_of([(10, 1), (12, 1)], "0"), site_of([(119, 1), (120, 1)], "1")]
  contest = divide(strip_with(sites))
  expect contest.valid_count == 9 + 2
  expect (contest.rejected_count(:no_land), contest.rejected_count(:no_room)) == (1, 3)
  expect contest.tried_count() == 9 + 2 + 1 + 3
}

// A field of upright strips with a road along its south edge. Its steps move the same few amounts
// of land, so ties are common.
fn random_terraces(edit rng: random.Rng) -> Field {
  var corners: List<(Int, Int)> = [(0, 0)], x = 0, heights: List<Int> = [4, 6, 8, 10]
  rng.shuffle(edit heights)
  for height in heights[..1 + rng.below(3)] {
    corners.push((x, height))
    x += 3 + rng.below(9)
    corners.push((x, height))
  }

  corners.push((x, 0))
  field_of(corners, [corners.size - 2, corners.size - 1])
}

// The winner's shortages and surpluses as they're printed, whoever gets them.
fn amounts(request: Request) -> List<Text>? {
  divide(request).winner.map(best => best.plots.map(plot => "{plot.shortage}").sorted())
}

// Returns whether the field could be divided.
fn check_other_orders(seed: u64, share_count: Int) -> Bool {
  var rng = random.new(seed), vectors: List<(Int, Int)> = [(0, 1), (1, 0), (1, 1)]
  field = if rng.below(3) > 0 {
    random_terraces(edit rng)
  } else {
    field_of(random_corners(edit rng, 12), [0, 1, 2])
  }

  var weights = List.filled_by(share_count, _ => 1 + rng.below(3))
  expected = amounts(request_of(field, vectors, weights))
  for _ in 0..3 {
    rng.shuffle(edit vectors)
    rng.shuffle(edit weights)
    expect amounts(request_of(field, vectors, weights)) == expected
  }

  expected is not none
}

test "the order of the shares and directions never changes the amounts" (seed: u64) {
  _ = check_other_orders(seed, 2 + Int(seed % 3))
}

test "with sites, the order of the shares and directions never changes the amounts" (seed: u64) {
  var rng = random.new(seed)
  corners = random_corners(edit rng, 40)
  weights = List.filled_by(2 + rng.below(3), _ => 1 + rng.below(3))
  request = Job {
    corners,
    roads: List.filled_by(corners.size, at => at),
    normals: [(1, 0), (0, 1), (1, -1)],
    weights,
    frontage: Fraction.of(0),
    sites: random_sites(edit rng, corners, weights.size, 4),
    clearance: Fraction.of(1),
  }.request()

  var shares: List<Share> = copy request.shares
  var directions: List<Direction> = copy request.directions
  rng.shuffle(edit shares)
  rng.shuffle(edit directions)
  expect amounts(Request { ..request, shares, directions }) == amounts(request)
}

test "the order of up to six shares changes no amount, on fields that can mostly be divided" {
  set_time_limit(120s)
  divided = List.filled_by(50, seed => check_other_orders(u64(seed), 2 + seed % 5))
  expect divided.count(was_divided => was_divided) > 25
}
