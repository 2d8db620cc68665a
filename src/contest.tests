import ./division { Share }
import ./fixtures { direction_of, division_of, field_of, triangle, whole }
import ./model_terms { orders }

// The growers are those that `division_of` gives, in the same order.
fn contest_among(count: Int) -> Contest {
  shares = ["Ann", "Bo", "Cy"][..count].map(grower => Share { grower, part: Fraction.of(1, count) })
  Contest(Listing { directions: [direction_of(0, 1)], shares })
}

// Halves a field with an upright fence at each of `positions` in turn.
fn contest_of(corners: [(Int, Int)], positions: [Int], frontage: Int = 0) -> Contest {
  var contest = contest_among(2)
  for position in positions {
    contest.enter(
      division_of(field_of(corners, [0]), direction_of(0, 1), [0, position, 6], frontage)
    )
  }

  contest
}

fn Contest.has_fence_at(self, position: Int) -> Bool {
  @winner is some(best) and best.plots[0].to.position == whole(position)
}

test "the smallest worst shortage wins, wherever it comes" {
  expect contest_of(triangle, each([2, 1, 3], [1, 2, 3], [3, 1, 2])).has_fence_at(2)
}

test "a fairer division that's rejected doesn't win" {
  contest = contest_of(triangle, [2, 3, 6, 1], frontage: 3)
  expect contest.has_fence_at(3) and contest.valid_count == 1
  expect Rejection.all.map(reason => contest.rejected_count(reason)) == [1, 0, 2, 0]
}

test "the lower of two equals wins, whichever is entered first" {
  rectangle = [(0, 0), (6, 0), (6, 1), (0, 1)]
  expect contest_of(rectangle, [2, 4]).has_fence_at(2)
  expect contest_of(rectangle, [4, 2]).has_fence_at(2)
}

// Its three growers are each due 60, and a step of a fence moves 10.
fn fences_chosen(entered: [(Int, Int)]) -> Text? {
  field = field_of([(0, 0), (18, 0), (18, 10), (0, 10)], [0])
  var contest = contest_among(3)
  for (first, second) in entered {
    contest.enter(division_of(field, direction_of(0, 1), [0, first, second, 18]))
  }

  contest.winner.map(best => "{best.plots[0].to.position} {best.plots[1].to.position}")
}

test "the second worst shortage settles a tie, wherever it comes" {
  // The shortages are 20, -10, -10, then 20, 0, -20, then 20, 20, -40, and then 30, -10, -20.
  divisions = [(7, 11), (6, 10), (4, 8), (3, 10)]
  order = each(orders([0, 1, 2, 3]))
  expect fences_chosen(order.map(at => divisions[at])) == "7 11"
  expect fences_chosen(order.filter(at => at != 0).map(at => divisions[at])) == "6 10"
}

test "the lowest fences win if the same amounts only go to other growers" {
  expect fences_chosen([(7, 11), (4, 11), (7, 14)]) == "4 11"
  expect fences_chosen([(7, 14), (4, 11), (7, 11)]) == "4 11"
  expect fences_chosen(each([(7, 14), (7, 11)], [(7, 11), (7, 14)])) == "7 11"
}

test "there's no winner if all are rejected" {
  expect contest_of(triangle, [2, 3], frontage: 4).winner is none
}
