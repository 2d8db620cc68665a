import ./fixtures { direction_of, field_of, shares_of, site_of, whole }
import ./sites { Site }

// A rectangle 120 wide, in which every step of a fence moves 10.
fn aimer_of(weights: [Int], sites: [Site] = []) -> Aimer {
  field = field_of([(0, 0), (120, 0), (120, 10), (0, 10)])
  Aimer(Ground(field, shares_of(weights), Sites { all: sites }, direction_of(0, 1)))
}

// `pinned` has the numbers of some fences, each with its position.
fn Aimer.action(edit self, order: [Int], pinned: [(Int, Int)] = []) -> Text {
  var pins = @ground.end_pins()
  for (fence, position) in pinned { pins[fence] = whole(position) }
  "{@next_action(order, pins)}"
}

test "with only the ends pinned, each fence is aimed at its exact place" {
  var aimer = aimer_of([3, 2, 2])
  expect aimer.action([0, 1, 2]) == "combine([[0], [51, 52], [85, 86], [120]])"
  expect aimer.action([2, 0, 1]) == "combine([[0], [34, 35], [85, 86], [120]])"
}

test "the growers between two pins are short by the same area, whatever their shares" {
  var aimer = aimer_of([1, 4, 1])
  expect aimer.action([0, 1, 2], [(1, 30)]) == "combine([[0], [30], [104, 105, 106], [120]])"
  expect aimer.action([0, 1, 2], [(2, 110)]) == "combine([[0], [24, 25, 26], [110], [120]])"
}

test "equal shortages may leave a small share no land, and so does a pin at or past an end" {
  var aimer = aimer_of([1, 4, 1])
  expect aimer.action([0, 1, 2], [(1, 59)]) == "combine([[0], [59], [119, 120], [120]])"
  expect aimer.action([0, 1, 2], [(1, each(60, 0, -5, 120, 125))]) == "no_land"
}

test "a fence keeps those of its positions that aren't barred" {
  var aimer = aimer_of([1, 1], [site_of([(60, 1), (60, 2)])])
  expect aimer.action([0, 1]) == "combine([[0], [59, 61], [120]])"
}

test "the first fence whose positions are all barred is pinned, on each side that has room" {
  var aimer = aimer_of(
    [1, 1, 1],
    [site_of([(35, 1), (50, 2)]), site_of([(70, 1), (85, 2)]), site_of([(86, 1), (120, 2)])],
  )
  expect aimer.action([0, 1, 2]) == "pin(1, [34, 51])"
  expect aimer.action([0, 1, 2], [(1, 34)]) == "pin(2, [69, 121])"

  aimer = aimer_of([1, 1, 1], [site_of([(90, 1), (95, 2)], "0"), site_of([(10, 1), (12, 2)], "1")])
  expect aimer.action([0, 1, 2]) == "pin(1, [])"
  expect aimer.action([1, 0, 2]) == "pin(2, [96])"
  expect aimer.action([2, 1, 0]) == "pin(1, [9])"
}
