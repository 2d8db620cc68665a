import ./fixtures { direction_of, division_of, field_of, triangle, whole }

// Halves a field with an upright fence at each of `positions` in turn.
fn contest_of(corners: [(Int, Int)], positions: [Int], frontage: Int = 0) -> Contest {
  var contest = Contest()
  for position in positions {
    contest.enter(
      division_of(field_of(corners, [0]), direction_of(0, 1), [0, position, 6], frontage)
    )
  }

  contest
}

fn Contest.has_fence_at(self, position: Int) -> Bool {
  @winner is some(best) and best.plots[0].to.position == whole(position)
}

test "the smallest worst shortage wins, wherever it comes" {
  expect contest_of(triangle, each([2, 1, 3], [1, 2, 3], [3, 1, 2])).has_fence_at(2)
}

test "a fairer division that's rejected doesn't win" {
  contest = contest_of(triangle, [2, 3, 6, 1], frontage: 3)
  expect contest.has_fence_at(3) and contest.valid_count == 1
  expect Rejection.all.map(reason => contest.rejected_count(reason)) == [1, 0, 2]
}

test "the first of two equals wins" {
  rectangle = [(0, 0), (6, 0), (6, 1), (0, 1)]
  expect contest_of(rectangle, [2, 4]).has_fence_at(2)
  expect contest_of(rectangle, [4, 2]).has_fence_at(4)
}

test "there's no winner if all are rejected" {
  expect contest_of(triangle, [2, 3], frontage: 4).winner is none
}
