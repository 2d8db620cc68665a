// Why a candidate that isn't rejected keeps the promises.
part of search

// Each plot takes one more share.
proof fn shares_are_placed_one_by_one(request: Request, sweep: Sweep, plots: [Frozen<Plot>]) {
  require is_start(request, sweep, plots)
  claim placed(request.shares, plots).size == plots.size

  if plots.last() is some(last) {
    earlier = plots[..plots.size - 1]
    shares_are_placed_one_by_one(request, sweep, earlier)
    one_more_is_placed(request.shares, earlier, last)
  }
}

proof fn one_more_is_placed(shares: [Share], earlier: [Frozen<Plot>], plot: Frozen<Plot>) {
  require every at, share in shares { not shares[..at].has(share) }
  require not is_placed(plot.share, earlier)
  claim placed(shares, earlier + [plot]).size
    == placed(shares, earlier).size + if shares.has(plot.share) { 1 } else { 0 }

  if shares.size > 0 { one_more_is_placed(shares[..shares.size - 1], earlier, plot) }
}

proof fn a_candidate_shares_out_the_field(request: Request, division: Division) {
  require is_candidate(request, division)
  claim shares_out_the_field(request, division)

  (sweep, plots) = (Sweep(request.field, division.direction()), division.plots)
  (earlier, last) = (plots[..plots.size - 1], plots[plots.size - 1])
  shares_are_placed_one_by_one(request, sweep, plots)

  // The first plot begins with nothing behind it, and the last ends with everything.
  prove may_follow(request, sweep, plots[..0], plots[0])
  prove plots[0].from.area_behind.top() == 0
  prove may_follow(request, sweep, earlier, last) and earlier + [last] == plots
  prove is_same(last.to.area_behind, request.field.area)
  no_land_is_lost(division, plots.size)
}

spec fn is_some_of_the_field(shares: [Share]) -> Bool {
  0 < part_for(shares).top <= part_for(shares).bottom
}

proof fn an_agreed_area_is_within_the_field(shares: [Share], request: Request, area: Fraction) {
  require is_agreed_for(shares, request, area)
  claim if is_some_of_the_field(shares) { area.top() > 0 and at_most(area, request.field.area) }
}

proof fn one_more_part(shares: [Share], share: Share) {
  claim part_for(shares + [share]).top
    == part_for(shares).top * share.part.bottom() + share.part.top() * part_for(shares).bottom
  claim part_for(shares + [share]).bottom == part_for(shares).bottom * share.part.bottom()

  prove (shares + [share]).map(each => each.part)[..shares.size] == shares.map(each => each.part)
}

// Every share is above zero, so some of them come to more than nothing and no more than all.
proof fn some_shares_are_less_than_all(shares: [Share], plots: [Frozen<Plot>]) {
  claim part_for(placed(shares, plots)).top >= 0
  claim placed(shares, plots).size == 0 or part_for(placed(shares, plots)).top > 0
  claim part_for(placed(shares, plots)).top * part_for(shares).bottom
    <= part_for(shares).top * part_for(placed(shares, plots)).bottom

  if shares.last() is some(last) {
    earlier = shares[..shares.size - 1]
    some_shares_are_less_than_all(earlier, plots)
    prove earlier + [last] == shares
    prove placed(shares, plots)
      == placed(earlier, plots) + if is_placed(last, plots) { [last] } else { [] }
    one_more_part(earlier, last)
    one_more_part(placed(earlier, plots), last)
    (part, all) = (part_for(placed(earlier, plots)), part_for(earlier))
    prove part.top * all.bottom * last.part.bottom() <= all.top * part.bottom * last.part.bottom()
    prove part.top * all.bottom * last.part.bottom() * last.part.bottom()
      <= all.top * part.bottom * last.part.bottom() * last.part.bottom()
  }
}

proof fn a_candidate_has_its_fences_near(request: Request, division: Division) {
  require is_candidate(request, division)
  claim has_fences_near_their_exact_places(request, division)

  (sweep, plots) = (Sweep(request.field, division.direction()), division.plots)
  prove every count in 1..plots.size {
    any stops: List<Integer> {
      stops.has(plots[count - 1].to.position)
        and are_near_for(placed(request.shares, plots[..count]), request, sweep, stops)
    }
  } by {
    behind = placed(request.shares, plots[..count])
    prove every at in 0..count { plots[..count][..at] == plots[..at] }
    shares_are_placed_one_by_one(request, sweep, plots[..count])
    some_shares_are_less_than_all(request.shares, plots[..count])
    prove is_some_of_the_field(behind)
    prove may_follow(request, sweep, plots[..count - 1], plots[count - 1])
    prove plots[..count - 1] + [plots[count - 1]] == plots[..count]
    prove are_near_for(behind, request, sweep, stops_after(behind, request, sweep))
  }
}

proof fn a_valid_candidate_keeps_the_promises(request: Request, division: Division) {
  require is_candidate(request, division) and is_valid(division)
  claim keeps_the_promises(request, division)

  a_candidate_shares_out_the_field(request, division)
  a_candidate_has_its_fences_near(request, division)
  sweep = Sweep(request.field, division.direction())
  prove every at, plot in division.plots { treats_its_grower_fairly(request, plot) } by {
    prove may_follow(request, sweep, division.plots[..at], plot)
    prove is_measured(request, sweep, plot)
  }
}

// A division before the winner is strictly worse, and one after it loses a tie.
proof fn the_winner_beats_the_rest(request: Request, contest: Contest) {
  require are_in_order(request, contest.tried)
  claim every division in contest.tried {
    if is_valid(division) {
      contest.winner is some(best) and (best == division or beats(request, best, division))
    }
  }
}

proof fn the_winner_spares_whom_it_can(contest: Contest) {
  claim if contest.winner is some(best) {
    every division in contest.tried {
      if is_valid(division) { spares_whom_it_can(best, division) }
    }
  }

  if contest.winner is some(best) {
    prove every division in contest.tried {
      if is_valid(division) { spares_whom_it_can(best, division) }
    } by {
      the_fairer_leaves_nobody_needlessly_short(
        best.plots.map(plot => plot.shortage),
        division.plots.map(plot => plot.shortage),
      )
    }
  }
}

// If the same divisions are tried, in whatever order, the winners have the same amounts.
proof fn the_order_of_trying_changes_no_amount(one: Request, other: Request) {
  require every division: Division { is_candidate(one, division) == is_candidate(other, division) }
  claim if divide(one) returns first and divide(other) returns second {
    if first.winner is some(best) {
      second.winner is some(rival) and are_equally_fair(best.shortages(), rival.shortages())
    }
  }

  if divide(one) returns first and divide(other) returns second and first.winner is some(best) {
    if second.winner is some(rival) {
      prove is_as_fair(best.shortages(), rival.shortages())
      prove is_as_fair(rival.shortages(), best.shortages())
    }
  }
}

// The divisions that are tried in one direction don't depend on the other directions.
proof fn a_candidate_stays_one(one: Request, other: Request, division: Division) {
  require one.field == other.field
    and one.shares == other.shares
    and one.least_frontage == other.least_frontage
  require every direction in one.directions { other.directions.has(direction) }
  require is_candidate(one, division)
  claim is_candidate(other, division)

  sweep = Sweep(one.field, division.direction())
  prove every at, plot in division.plots {
    may_follow(other, sweep, division.plots[..at], plot)
  } by {
    prove may_follow(one, sweep, division.plots[..at], plot)
    behind = placed(one.shares, division.plots[..at] + [plot])
    prove stops_after(behind, other, sweep) returns _
    prove stops_after(behind, other, sweep) == stops_after(behind, one, sweep)
  }
}
