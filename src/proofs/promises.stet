// Why a candidate that isn't rejected keeps the promises.
part of search

// Each plot takes one more share.
proof fn shares_are_placed_one_by_one(request: Request, sweep: Sweep, plots: [Frozen<Plot>]) {
  require is_start(request, sweep, plots)
  claim placed(request.shares, plots).size == plots.size

  if plots.last() is some(last) {
    earlier = plots[..plots.size - 1]
    prove every at in 0..earlier.size { earlier[..at] == plots[..at] }
    shares_are_placed_one_by_one(request, sweep, earlier)
    prove may_follow(request, sweep, earlier, last)
    one_more_is_placed(request.shares, earlier, last)
    prove earlier + [last] == plots
  }
}

proof fn one_more_is_placed(shares: [Share], earlier: [Frozen<Plot>], plot: Frozen<Plot>) {
  require every at, share in shares { not shares[..at].has(share) }
  require not is_placed(plot.share, earlier)
  claim placed(shares, earlier + [plot]).size
    == placed(shares, earlier).size + if shares.has(plot.share) { 1 } else { 0 }

  if shares.size > 0 { one_more_is_placed(shares[..shares.size - 1], earlier, plot) }
}

proof fn a_candidate_shares_out_the_field(request: Request, division: Division) {
  require is_candidate(request, division)
  claim shares_out_the_field(request, division)

  (sweep, plots) = (Sweep(request.field, division.direction()), division.plots)
  (earlier, last) = (plots[..plots.size - 1], plots[plots.size - 1])
  shares_are_placed_one_by_one(request, sweep, plots)
  prove every plot in plots { request.shares.has(plot.share) }
  prove every share in request.shares { is_placed(share, plots) }

  // The first plot begins with nothing behind it, and the last ends with everything.
  prove may_follow(request, sweep, plots[..0], plots[0])
  prove plots[0].from.area_behind.top() == 0
  prove may_follow(request, sweep, earlier, last) and earlier + [last] == plots
  prove last.to.position == sweep.last
  prove is_same(last.to.area_behind, request.field.area)
  no_land_is_lost(division, plots.size)
  prove add_up_to(areas(plots), last.to.area_behind)
  same_total(areas(plots), last.to.area_behind, request.field.area)
}

proof fn same_total(fractions: [Fraction], one: Fraction, other: Fraction) {
  require add_up_to(fractions, one) and is_same(one, other)
  claim add_up_to(fractions, other)
}

proof fn a_valid_candidate_keeps_the_promises(request: Request, division: Division) {
  require is_candidate(request, division) and is_valid(division)
  claim keeps_the_promises(request, division)

  a_candidate_shares_out_the_field(request, division)
  sweep = Sweep(request.field, division.direction())
  prove every at, plot in division.plots { treats_its_grower_fairly(request, plot) } by {
    prove may_follow(request, sweep, division.plots[..at], plot)
    prove is_measured(request, sweep, plot)
  }
}
