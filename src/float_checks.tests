// Holds the search to the float model, on small fields.
import ./contest { Contest }
import ./division { Division, Plot }
import ./fixtures { direction_of, small, to_float, whole }
import ./float_model { Outcome, tolerance }
import ./fraction { Fraction }
import ./jobs { Job }
import ./search { divide }

// Checks the counts, which division wins, and all of its measurements.
fn check_with_float_model(job: Job) -> Outcome {
  (contest, expected) = (divide(job.request()), job.float_outcome())
  check_counts(contest, expected)
  if contest.winner is some(best) {
    check_winner(best, expected)
    check_layout(best, job)
    for plot in best.plots { check_measurements(plot, job) }
  }

  expected
}

fn check_counts(contest: Contest, expected: Outcome) {
  expect contest.valid_count == expected.valid
  expect contest.rejected_count(:no_land) == expected.no_land
  expect contest.rejected_count(:in_pieces) == expected.in_pieces
  expect contest.rejected_count(:no_access) == expected.no_access
  expect contest.rejected_count(:no_room) == expected.no_room
  expect (contest.winner is none) == (expected.valid == 0)
}

// It's the division that the model chose, with the same shortages.
fn check_winner(best: Division, expected: Outcome) {
  expect is_close(best.worst_shortage(), expected.shortages[0])
  for at, shortage in best.list_shortages() { expect is_close(shortage, expected.shortages[at]) }

  winner = expected.winner else panic("the model found a valid division too")
  expect best.plots.map(plot => plot.share.grower) == winner.order.map(share => "{share}")
  expect best.plots.map(plot => small(plot.to.position)) == winner.lines[1..]
  expect best.plots[0].from.direction == direction_of(-winner.normal.1, winner.normal.0)
}

// Each grower has one plot, each plot begins where the last one ends, and the fences all run in one
// listed direction.
fn check_layout(best: Division, job: Job) {
  expect best.plots.map(plot => plot.share.grower).sorted()
    == List.filled_by(job.weights.size, at => "{at}")
  for at, plot in best.plots {
    if at > 0 { expect plot.from.position == best.plots[at - 1].to.position }
    expect job.normals.has(normal_of(plot)) and plot.to.direction == best.plots[0].from.direction
  }
}

// The model finds the plot in one piece, with the same area, frontage and fence ends.
fn check_measurements(plot: Plot, job: Job) {
  land = job.float_land(normal_of(plot))
  parcel = land.tiling().parcel(small(plot.from.position), small(plot.to.position))
  expect parcel.pieces == 1 and parcel.has_access(to_float(job.frontage))
  expect is_close(plot.area, parcel.area)

  scale = 1_000_000_000_000
  expect is_close(Fraction.of(small(plot.frontage.floor_times(whole(scale))), scale), parcel.road)

  ends = plot.to.stretches.flat_map(each => [each.from.x, each.from.y, each.to.x, each.to.y])
  expected_ends = land.fence_ends(small(plot.to.position))
  expect ends.size == expected_ends.size
  for at, end in ends { expect is_close(end, expected_ends[at]) }
}

fn normal_of(plot: Plot) -> (Int, Int) {
  (small(plot.to.direction.normal.x), small(plot.to.direction.normal.y))
}

fn is_close(exact: Fraction, approximate: F64) -> Bool {
  (to_float(exact) - approximate).abs() < tolerance
}

test "the search agrees with the float model on any small field" (seed: u64) {
  _ = check_with_float_model(Job.small(seed, each(1..=3)))
}

test "the search agrees with the float model on fields that give rejections and ties" {
  set_time_limit(120s)
  outcomes = List.filled_by(600, seed => check_with_float_model(Job.small(u64(seed), 2 + seed % 3)))
  expect outcomes.count(outcome => outcome.valid > 0) > 100
  expect outcomes.count(outcome => outcome.no_land > 0) > 100
  expect outcomes.count(outcome => outcome.in_pieces > 0) > 100
  expect outcomes.count(outcome => outcome.no_access > 0) > 100
  expect outcomes.count(outcome => outcome.is_tied) > 50
  expect outcomes.count(outcome => outcome.deciding_places.has(1)) > 50
  expect outcomes.count(outcome => outcome.deciding_places.has(2)) > 10
}

test "the search agrees with the float model for five and six shares" {
  set_time_limit(120s)
  outcomes = List.filled_by(12, seed => check_with_float_model(Job.small(u64(seed), 5 + seed % 2)))
  expect outcomes.any(outcome => outcome.valid > 0)
}

test "the search agrees with the float model on any small field with sites" (seed: u64) {
  set_time_limit(120s)
  _ = check_with_float_model(Job.small(seed, 1 + Int(seed % 3), most_sites: 4))
}

test "the search agrees with the float model where sites pin several fences, or leave no room" {
  set_time_limit(120s)
  outcomes = List.filled_by(
    900,
    seed => check_with_float_model(Job.small(u64(seed), 2 + seed % 3, most_sites: 4)),
  )
  expect outcomes.count(outcome => outcome.valid > 0 and outcome.most_pinned > 0) > 40
  expect outcomes.count(outcome => outcome.most_pinned == 3) > 20
  expect outcomes.count(outcome => outcome.no_room > 0) > 20
  expect outcomes.count(outcome => outcome.is_tied and outcome.most_pinned > 0) > 10
}

test "the search agrees with the float model for five and six shares with sites" {
  set_time_limit(120s)
  outcomes = List.filled_by(
    8,
    seed => check_with_float_model(Job.small(u64(seed), 5 + seed % 2, most_sites: 4)),
  )
  expect outcomes.any(outcome => outcome.valid > 0 and outcome.most_pinned > 1)
}
