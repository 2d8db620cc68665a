// Runs the whole command on drawn fields, and holds what it prints to the exact model.
import server/scenarios { run_command }
import ./cases { caveat }
import ./main { with_tool }
import ./printout { check_printed_decimals, check_printed_division, printed_count }
import ./jobs { Job, paddock }

// Runs the command, and holds all that it prints to the exact model. Returns whether it divided the
// field.
fn check_printout(job: Job) -> Bool {
  (ran, expected) = (run_command("", input: job.input()), job.exact_outcome())
  counts = ["valid", "no land", "separate pieces", "road frontage", "room for a fence"].map(
    ending => printed_count(ran.stdout, ending)
  )
  expect counts
    == [expected.valid, expected.no_land, expected.in_pieces, expected.no_access, expected.no_room]
  expect ran.stdout.contains("\nTried {counts.sum().with_commas()} division") and ran.stderr == ""
  expect ran.stdout.ends_with(caveat) == (expected.winner is none and job.weights.size > 1)

  (layout, _) = expected.winner else {
    expect ran.exit_code == 1 and ran.stdout.starts_with("No valid division was found.\nTried ")
    return false
  }

  expect ran.exit_code == 0 and check_printed_division(job, ran.stdout) == layout
  true
}

test "what's printed for the paddock is what its fences give" with scenarios {
  set_time_limit(120s)
  with_tool(() => { expect check_printout(paddock([6, 5, 4, 3, 2, 1])) })
}

test "what's printed for any large field is what its fences give" (seed: u64) with scenarios {
  set_time_limit(120s)
  with_tool(() => { _ = check_printout(Job.large(seed, 1 + Int(seed % 3))) })
}

test "what's printed agrees with the exact model on many divisions and many refusals"
    with scenarios {
  set_time_limit(120s)
  with_tool(() => {
    divided = List.filled_by(80, seed => check_printout(Job.large(u64(1000 + seed), 2 + seed % 3)))
    expect 20 < divided.count(was_divided => was_divided) < 70
  })
}

test "what's printed agrees with the exact model where sites move a fence or leave it no room"
    with scenarios {
  set_time_limit(120s)
  jobs = List.filled_by(200, seed => Job.large_with_sites(u64(seed), 2 + seed % 2))
  with_tool(() => {
    var moved = 0, cramped = 0
    for job in jobs {
      outcome = job.exact_outcome()
      if check_printout(job) and outcome.pins_tried > 0 { moved += 1 }
      if outcome.no_room > 0 { cramped += 1 }
    }

    expect moved > 15 and cramped > 10
  })
}

// Runs the command with and without `--decimal`. Returns whether an area had to be rounded the
// other way.
fn check_decimals(job: Job) -> Bool {
  in_full = run_command("", input: job.input())
  ran = run_command("--decimal", input: job.input())
  if in_full.exit_code != 0 {
    expect ran == in_full
    return false
  }

  expect ran.exit_code == 0 and ran.stderr == ""
  _ = check_printed_division(job, in_full.stdout)
  check_printed_decimals(in_full.stdout, ran.stdout)
}

test "--decimal only rounds the figures, on any large field" (seed: u64) with scenarios {
  set_time_limit(120s)
  with_tool(() => {
    _ = check_decimals(Job.large_with_sites(seed, 1 + Int(seed % 4)))
  })
}

test "--decimal only rounds the figures, even where many areas have to go the other way"
    with scenarios {
  set_time_limit(120s)
  with_tool(() => {
    moved = List.filled_by(30, at => check_decimals(paddock([1 + at, 7, 5, 2 + at % 3])))
    expect 5 < moved.count(was_moved => was_moved) < 25
  })
}

test "an exact share shows one area, even where that's rounded the other way" with scenarios {
  set_time_limit(120s)
  is_nudged = each(false, true)
  jobs = List.filled_by(60, seed => Job.with_exact_shares(u64(seed), 3 + seed % 2, is_nudged))
  with_tool(() => {
    expect jobs.map(job => check_decimals(job)).count(was_moved => was_moved) > 10
  })
}
