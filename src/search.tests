import random
import ./fixtures {
  direction_of, field_of, random_corners, shares_of, site_of, small, triangle, u_shape, whole,
}
import ./float_model { Land, Outcome, Yard, tolerance }
import ./jobs { random_sites }
import ./model_terms
import ./sites { Site }

fn request_of(
  take field: Field,
  steps: [(Int, Int)],
  weights: [Int],
  frontage: Int = 0,
) -> Request {
  Request {
    field,
    directions: steps.map(((x, y)) => direction_of(x, y)),
    shares: shares_of(weights),
    least_frontage: Fraction.of(frontage),
  }
}

// Lists each grower, and the position where their plot ends.
fn layout(request: Request) -> Text? {
  divide(request).winner
    .map(best => best.plots.map(plot => "{plot.share.grower}..{plot.to.position}").join(" "))
}

const rectangle: List<(Int, Int)> = [(0, 0), (12, 0), (12, 5), (0, 5)]

test "a rectangle is divided exactly, in the order given" {
  expect layout(request_of(field_of(rectangle, [0]), [(0, 1)], [3, 2, 1])) == "0..6 1..10 2..12"
}

test "one grower gets the whole field" {
  expect layout(request_of(field_of(u_shape, [0]), [(1, 0)], [1])) == "0..6"
}

test "another order wins when it's fairer" {
  expect layout(request_of(field_of(triangle, [0]), [(0, 1)], [4, 5])) == "1..2 0..6"
}

test "another direction wins when the first cuts a share in two" {
  field = field_of(u_shape, [0, 1])
  expect layout(request_of(field, [(1, 0)], [1, 1])) is none
  expect layout(request_of(field, [(1, 0), (0, 1)], [1, 1])) == "0..3 1..6"
}

test "a tie goes to the first direction, then to the first share, then to the lowest position" {
  field = field_of([(0, 0), (5, 0), (5, 5), (0, 5)], [0, 1, 2, 3])
  for steps in [[(0, 1), (1, 0)], [(1, 0), (0, 1)]] {
    request = request_of(field, steps, [1, 1])
    expect layout(request) == "0..2 1..5"
    expect divide(request).winner.map(best => best.plots[0].to.direction) == request.directions[0]
  }
}

test "a fence moves a step from its exact place to give a share its frontage, but no further" {
  field = field_of(triangle, [0])
  expect layout(request_of(field, [(0, 1)], [5, 4], frontage: 3)) == "0..3 1..6"
  expect layout(
    request_of(field_of([(0, 0), (60, 0), (0, 3)], [0]), [(0, 1)], [5, 4], frontage: 22)
  ) is none
}

test "all 720 orders of six shares are tried, with three places for each exact fence" {
  contest = divide(request_of(field_of([(0, 0), (60, 0), (60, 1), (0, 1)], [0]), [(0, 1)], [1; 6]))
  expect contest.valid_count == 720 * 3.pow(5)
}

// Three growers share a strip 120 wide equally.
fn strip_with(all: [Site]) -> Request {
  field = field_of([(0, 0), (120, 0), (120, 2), (0, 2)], [0])
  Request { ..request_of(field, [(0, 1)], [1, 1, 1]), sites: Sites { all } }
}

test "a barred fence is tried on both sides of the site, and the others are aimed again" {
  request = strip_with([site_of([(33, 1), (51, 1)])])
  expect layout(request) == "0..52 1..86 2..120"
  expect divide(request).valid_count == 6 * 2 * 3
}

test "a tie goes by the first plot that differs, and not by the order of the shares alone" {
  // The order 0, 1, 2 is tried first and is just as fair, but with its fences at 44 and 84.
  request = strip_with([site_of([(37, 1), (43, 1)]), site_of([(77, 1), (83, 1)], "1")])
  expect layout(request) == "0..36 2..76 1..120"
}

test "an order that leaves no room, or no land, is counted once" {
  sites = [site_of([(10, 1), (12, 1)], "0"), site_of([(119, 1), (120, 1)], "1")]
  contest = divide(strip_with(sites))
  expect contest.valid_count == 9 + 2
  expect (contest.rejected_count(:no_land), contest.rejected_count(:no_room)) == (1, 3)
}

const normals: List<(Int, Int)> = [(1, 0), (0, 1), (1, 1), (1, -1), (2, 1), (1, -3), (3, 2)]

fn is_close(exact: Fraction, approximate: F64) -> Bool {
  exact.numerator.divide_to_float(exact.denominator) is some(value)
    and (value - approximate).abs() < tolerance
}

fn Request.with_sites(self, sites: [model_terms.Site], take clearance: Fraction) -> Request {
  all = sites.map(site => site_of(site.points, site.keeper.map(share => "{share}")))
  Request { ..self, sites: Sites { all, clearance } }
}

// Divides a random field, and checks the winner and the counts against the model's.
fn check_with_float_model(seed: u64, share_count: Int, most_sites: Int = 0) -> Outcome {
  var rng = random.new(seed), roads = List<Int>(), weights = List<Int>(), chosen = normals
  size = 4 + rng.below(9) + 3 * most_sites
  corners = random_corners(edit rng, size)
  for at in 0..corners.size {
    if rng.below(3) > 0 { roads.push(at) }
  }

  for _ in 0..share_count { weights.push(1 + rng.below(4)) }
  rng.shuffle(edit chosen)
  chosen.truncate(1 + rng.below(2))
  frontage = rng.below(5)
  (sites, half_steps) = (random_sites(edit rng, corners, share_count, most_sites), rng.below(4))
  yard = Yard { sites, clearance: F64(half_steps) / 2.0 }

  var expected = Outcome {}
  for normal in chosen {
    expected.try_all(Land { corners, roads, normal }.tiling(), weights, frontage, yard)
  }

  request = request_of(field_of(corners, roads), chosen.map(((a, b)) => (-b, a)), weights, frontage)
  contest = divide(request.with_sites(sites, Fraction.of(half_steps, 2)))
  expect contest.valid_count == expected.valid
  expect contest.rejected_count(:no_land) == expected.no_land
  expect contest.rejected_count(:in_pieces) == expected.in_pieces
  expect contest.rejected_count(:no_access) == expected.no_access
  expect contest.rejected_count(:no_room) == expected.no_room
  expect (contest.winner is none) == (expected.valid == 0)

  best = contest.winner else return expected
  expect is_close(best.worst_shortage(), expected.shortages[0])
  for at, shortage in best.list_shortages() { expect is_close(shortage, expected.shortages[at]) }
  winner = expected.winner else panic("the model found a valid division too")
  expect best.plots.map(plot => plot.share.grower) == winner.order.map(share => "{share}")
  expect best.plots.map(plot => small(plot.to.position)) == winner.lines[1..]
  expect best.plots[0].from.direction == direction_of(-winner.normal.1, winner.normal.0)
  expect best.plots.map(plot => plot.share.grower).sorted()
    == List.filled_by(share_count, at => "{at}")
  for at, plot in best.plots {
    if at > 0 { expect plot.from.position == best.plots[at - 1].to.position }
    normal = (small(plot.to.direction.normal.x), small(plot.to.direction.normal.y))
    expect chosen.has(normal) and plot.to.direction == best.plots[0].from.direction

    land = Land { corners, roads, normal }
    parcel = land.tiling().parcel(small(plot.from.position), small(plot.to.position))
    expect parcel.pieces == 1 and parcel.has_access(frontage)
    expect is_close(plot.area, parcel.area)

    scale = 1_000_000_000_000
    expect is_close(Fraction.of(small(plot.frontage.floor_times(whole(scale))), scale), parcel.road)

    var ends = List<Fraction>()
    for each in plot.to.stretches {
      ends.extend([each.from.x, each.from.y, each.to.x, each.to.y])
    }

    expected_ends = land.fence_ends(small(plot.to.position))
    expect ends.size == expected_ends.size
    for i, end in ends { expect is_close(end, expected_ends[i]) }
  }

  expected
}

test "the search agrees with the float model on any small field" (seed: u64) {
  _ = check_with_float_model(seed, each(1..=3))
}

test "the search agrees with the float model on fields that give rejections and ties" {
  set_time_limit(120s)
  outcomes = List.filled_by(600, seed => check_with_float_model(u64(seed), 2 + seed % 3))
  expect outcomes.count(outcome => outcome.valid > 0) > 100
  expect outcomes.count(outcome => outcome.no_land > 0) > 100
  expect outcomes.count(outcome => outcome.in_pieces > 0) > 100
  expect outcomes.count(outcome => outcome.no_access > 0) > 100
  expect outcomes.count(outcome => outcome.is_tied) > 50
  expect outcomes.count(outcome => outcome.deciding_places.has(1)) > 50
  expect outcomes.count(outcome => outcome.deciding_places.has(2)) > 10
}

test "the search agrees with the float model for five and six shares" {
  set_time_limit(120s)
  outcomes = List.filled_by(12, seed => check_with_float_model(u64(seed), 5 + seed % 2))
  expect outcomes.any(outcome => outcome.valid > 0)
}

test "the search agrees with the float model on any small field with sites" (seed: u64) {
  set_time_limit(120s)
  _ = check_with_float_model(seed, 1 + Int(seed % 3), most_sites: 4)
}

test "the search agrees with the float model where sites pin several fences, or leave no room" {
  set_time_limit(120s)
  outcomes =
    List.filled_by(900, seed => check_with_float_model(u64(seed), 2 + seed % 3, most_sites: 4))
  expect outcomes.count(outcome => outcome.valid > 0 and outcome.most_pinned > 0) > 40
  expect outcomes.count(outcome => outcome.most_pinned == 3) > 20
  expect outcomes.count(outcome => outcome.no_room > 0) > 20
  expect outcomes.count(outcome => outcome.is_tied and outcome.most_pinned > 0) > 10
}

test "the search agrees with the float model for five and six shares with sites" {
  set_time_limit(120s)
  outcomes =
    List.filled_by(8, seed => check_with_float_model(u64(seed), 5 + seed % 2, most_sites: 4))
  expect outcomes.any(outcome => outcome.valid > 0 and outcome.most_pinned > 1)
}

// A field of upright strips with a road along its south edge. Its steps move the same few amounts
// of land, so ties are common.
fn random_terraces(edit rng: random.Rng) -> Field {
  var corners: List<(Int, Int)> = [(0, 0)], x = 0, heights: List<Int> = [4, 6, 8, 10]
  rng.shuffle(edit heights)
  for height in heights[..1 + rng.below(3)] {
    corners.push((x, height))
    x += 3 + rng.below(9)
    corners.push((x, height))
  }

  corners.push((x, 0))
  field_of(corners, [corners.size - 2, corners.size - 1])
}

// The winner's shortages and surpluses as they're printed, whoever gets them.
fn amounts(request: Request) -> List<Text>? {
  divide(request).winner.map(best => best.plots.map(plot => "{plot.shortage}").sorted())
}

// Returns whether the field could be divided.
fn check_other_orders(seed: u64, share_count: Int) -> Bool {
  var rng = random.new(seed), steps: List<(Int, Int)> = [(0, 1), (1, 0), (1, 1)]
  field = if rng.below(3) > 0 {
    random_terraces(edit rng)
  } else {
    field_of(random_corners(edit rng, 12), [0, 1, 2])
  }

  var weights = List.filled_by(share_count, _ => 1 + rng.below(3))
  expected = amounts(request_of(field, steps, weights))
  for _ in 0..3 {
    rng.shuffle(edit steps)
    rng.shuffle(edit weights)
    expect amounts(request_of(field, steps, weights)) == expected
  }

  expected is not none
}

test "the order of the shares and directions never changes the amounts" (seed: u64) {
  _ = check_other_orders(seed, 2 + Int(seed % 3))
}

test "with sites, the order of the shares and directions never changes the amounts" (seed: u64) {
  var rng = random.new(seed), steps: List<(Int, Int)> = [(0, 1), (1, 0), (1, 1)]
  corners = random_corners(edit rng, 40)
  field = field_of(corners, List.filled_by(corners.size, at => at))
  weights = List.filled_by(2 + rng.below(3), _ => 1 + rng.below(3))
  sites = random_sites(edit rng, corners, weights.size, 4)
  request = request_of(field, steps, weights).with_sites(sites, Fraction.of(1))

  var shares: List<Share> = copy request.shares
  rng.shuffle(edit shares)
  rng.shuffle(edit steps)
  directions = steps.map(((x, y)) => direction_of(x, y))
  expect amounts(Request { ..request, shares, directions }) == amounts(request)
}

test "the order of up to six shares changes no amount, on fields that can mostly be divided" {
  set_time_limit(120s)
  divided = List.filled_by(50, seed => check_other_orders(u64(seed), 2 + seed % 5))
  expect divided.count(was_divided => was_divided) > 25
}
