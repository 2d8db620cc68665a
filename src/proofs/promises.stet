// Why a candidate that isn't rejected keeps the promises.
part of search

proof fn one_more_is_placed(shares: [Share], earlier: [Frozen<Plot>], plot: Frozen<Plot>) {
  require every at, share in shares { not shares[..at].has(share) }
  require not is_placed(plot.share, earlier)
  claim placed(shares, earlier + [plot]).size
    == placed(shares, earlier).size + if shares.has(plot.share) { 1 } else { 0 }

  if shares.size > 0 { one_more_is_placed(shares[..shares.size - 1], earlier, plot) }
}

spec fn is_some_of_the_field(shares: [Share]) -> Bool {
  0 < part_for(shares).top <= part_for(shares).bottom
}

proof fn an_agreed_area_is_within_the_field(shares: [Share], request: Request, area: Fraction) {
  require is_agreed_for(shares, request, area)
  claim if is_some_of_the_field(shares) { area.top() > 0 and at_most(area, request.field.area) }
}

proof fn one_more_part(shares: [Share], share: Share) {
  claim part_for(shares + [share]).top
    == part_for(shares).top * share.part.bottom() + share.part.top() * part_for(shares).bottom
  claim part_for(shares + [share]).bottom == part_for(shares).bottom * share.part.bottom()

  prove (shares + [share]).map(each => each.part)[..shares.size] == shares.map(each => each.part)
}

// Every share is above zero, so some of them come to more than nothing and no more than all.
proof fn some_shares_are_less_than_all(shares: [Share], plots: [Frozen<Plot>]) {
  claim part_for(placed(shares, plots)).top >= 0
  claim placed(shares, plots).size == 0 or part_for(placed(shares, plots)).top > 0
  claim part_for(placed(shares, plots)).top * part_for(shares).bottom
    <= part_for(shares).top * part_for(placed(shares, plots)).bottom

  if shares.last() is some(last) {
    earlier = shares[..shares.size - 1]
    some_shares_are_less_than_all(earlier, plots)
    prove earlier + [last] == shares
    prove placed(shares, plots)
      == placed(earlier, plots) + if is_placed(last, plots) { [last] } else { [] }
    one_more_part(earlier, last)
    one_more_part(placed(earlier, plots), last)
    (part, all) = (part_for(placed(earlier, plots)), part_for(earlier))
    prove part.top * all.bottom * last.part.bottom() <= all.top * part.bottom * last.part.bottom()
    prove part.top * all.bottom * last.part.bottom() * last.part.bottom()
      <= all.top * part.bottom * last.part.bottom() * last.part.bottom()
  }
}

proof fn the_winner_spares_whom_it_can(contest: Contest) {
  claim if contest.winner is some(best) {
    every division in contest.tried {
      if is_valid(division) { spares_whom_it_can(best, division) }
    }
  }

  if contest.winner is some(best) {
    prove every division in contest.tried {
      if is_valid(division) { spares_whom_it_can(best, division) }
    } by {
      the_fairer_leaves_nobody_needlessly_short(
        best.plots.map(plot => plot.shortage),
        division.plots.map(plot => plot.shortage),
      )
    }
  }
}

// If the same divisions are tried, in whatever order, the winners have the same amounts.
proof fn the_order_of_trying_changes_no_amount(one: Request, other: Request) {
  require every division: Division { is_candidate(one, division) == is_candidate(other, division) }
  claim if divide(one) returns first and divide(other) returns second {
    if first.winner is some(best) {
      second.winner is some(rival) and are_equally_fair(best.shortages(), rival.shortages())
    }
  }

  if divide(one) returns first and divide(other) returns second and first.winner is some(best) {
    if second.winner is some(rival) {
      prove is_as_fair(best.shortages(), rival.shortages())
      prove is_as_fair(rival.shortages(), best.shortages())
    }
  }
}
