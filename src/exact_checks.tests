// Holds the search to the exact model, on large fields.
import ./exact_model { Outcome }
import ./fixtures { small, whole }
import ./input
import ./jobs { Job, paddock }
import ./search { divide }

// Checks the counts, which division wins, and all of its measurements. Only an irrational frontage
// isn't compared exactly, but to twenty places.
fn check_with_exact_model(job: Job) -> Outcome {
  (contest, expected) = (divide(input.parse(job.input())), job.exact_outcome())
  expect contest.valid_count == expected.valid
  expect contest.rejected_count(:no_land) == expected.no_land
  expect contest.rejected_count(:in_pieces) == expected.in_pieces
  expect contest.rejected_count(:no_access) == expected.no_access
  expect contest.rejected_count(:no_room) == expected.no_room
  expect (contest.winner is none) == (expected.winner is none)

  (some(best), some((layout, shortages))) = (contest.winner, expected.winner) else return expected
  expect best.worst_shortage().equals(shortages[0])
  expect best.list_shortages().map(each => "{each}") == shortages.map(each => "{each}")
  expect best.plots.map(plot => plot.share.grower) == layout.order.map(share => "G{share}")

  (land, scale) = (job.exact_land(layout.normal), whole(10).pow(20))
  for at, plot in best.plots {
    (from, to) = (layout.lines[at], layout.lines[at + 1])
    expect (small(plot.from.position), small(plot.to.position)) == (from, to)
    expect (small(plot.to.direction.normal.x), small(plot.to.direction.normal.y)) == layout.normal

    parcel = land.parcel(from, to)
    expect plot.area.equals(parcel.area)
    expect plot.frontage.floor_times(scale) == parcel.road.times(scale).floor()
    if plot.frontage.exact() is some(length) { expect length.equals(parcel.road) }
    expect plot.to.stretches.flat_map(each => [each.from, each.to]).map(end => "{end.x} {end.y}")
      == land.fence_ends(to).map(end => "{end.x} {end.y}")
  }

  expected
}

test "the search agrees with the exact model on the paddock" {
  expect check_with_exact_model(paddock(each([1, 1], [3, 2, 1], [7, 5, 5, 2]))).valid > 0
}

test "the search agrees with the exact model on any large field" (seed: u64) {
  set_time_limit(120s)
  _ = check_with_exact_model(Job.large(seed, 1 + Int(seed % 3)))
}

test "the search agrees with the exact model where shares are in pieces or lack frontage" {
  set_time_limit(120s)
  outcomes = List.filled_by(120, seed => check_with_exact_model(Job.large(u64(seed), 2 + seed % 2)))
  expect outcomes.count(outcome => outcome.valid > 0) > 20
  expect outcomes.count(outcome => outcome.in_pieces > 0) > 20
  expect outcomes.count(outcome => outcome.no_access > 0) > 20
}

test "the search agrees with the exact model on any large field with sites" (seed: u64) {
  set_time_limit(120s)
  _ = check_with_exact_model(Job.large_with_sites(seed, 1 + Int(seed % 3)))
}

test "a share too thin for one step gets no land in some of its places" {
  outcome = check_with_exact_model(paddock([1, 1_000_000_000, 1_000_000_000]))
  expect outcome.no_land > 0
}
