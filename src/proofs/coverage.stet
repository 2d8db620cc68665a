// Why the search misses no candidate, and meets them in order. Each of its loops has a term for
// what it has covered so far, and a lemma for each way round.
part of search

// The divisions that were tried after `before`.
spec fn since(before: [Division], now: [Division]) -> [Division] {
  claim if before.is_prefix_of(now) { now == before + result }

  now[min(before.size, now.size)..]
}

spec fn is_rising(stops: [Integer]) -> Bool {
  every at, stop in stops {
    every earlier in stops[..at] { earlier.value() < stop.value() }
  }
}

// The division is a candidate for this sweep, and begins with `start`.
spec fn completes(
  request: Request,
  sweep: Sweep,
  start: [Frozen<Plot>],
  division: Division,
) -> Bool {
  division.plots.size == request.shares.size
    and is_start(request, sweep, division.plots)
    and division.direction() == sweep.direction
    and start.is_prefix_of(division.plots)
}

spec fn covers(request: Request, sweep: Sweep, start: [Frozen<Plot>], tried: [Division]) -> Bool {
  opaque
  are_in_order(request, tried) and every division: Division {
    tried.has(division) == completes(request, sweep, start, division)
  }
}

// The plot is for a share before number `share`, or for that one and ends at one of `stops`.
spec fn is_passed(request: Request, plot: Plot, share: Int, stops: [Integer]) -> Bool {
  rank(request.shares, plot.share) < share
    or (rank(request.shares, plot.share) == share and stops.has(plot.to.position))
}

spec fn covers_so_far(
  request: Request,
  sweep: Sweep,
  start: [Frozen<Plot>],
  tried: [Division],
  share: Int,
  stops: [Integer],
) -> Bool {
  opaque
  start.size < request.shares.size and are_in_order(request, tried) and every division: Division {
    tried.has(division)
      == (completes(request, sweep, start, division)
        and is_passed(request, division.plots[start.size], share, stops))
  }
}

spec fn covers_directions(request: Request, tried: [Division], count: Int) -> Bool {
  are_in_order(request, tried) and every division: Division {
    tried.has(division)
      == (is_candidate(request, division)
        and rank(request.directions, division.direction()) < count)
  }
}

proof fn a_whole_division_covers_itself(request: Request, sweep: Sweep, division: Division) {
  require completes(request, sweep, division.plots, division)
  claim covers(request, sweep, division.plots, [division])
}

proof fn the_next_plot_follows(request: Request, sweep: Sweep, start: [Frozen<Plot>]) {
  require start.size < request.shares.size
  claim every division: Division {
    if completes(request, sweep, start, division) {
      may_follow(request, sweep, start, division.plots[start.size])
    }
  }
}

// A plot is settled by its share and the position where it ends.
proof fn only_one_plot_fits(
  request: Request,
  sweep: Sweep,
  start: [Frozen<Plot>],
  one: Frozen<Plot>,
  other: Frozen<Plot>,
) {
  require may_follow(request, sweep, start, one) and may_follow(request, sweep, start, other)
  claim if rank(request.shares, one.share) == rank(request.shares, other.share)
      and one.to.position == other.to.position {
    one == other
  }
}

proof fn one_more_stop(
  request: Request,
  sweep: Sweep,
  start: [Frozen<Plot>],
  plot: Frozen<Plot>,
  share: Int,
  stops: [Integer],
  at: Int,
  earlier: [Division],
  later: [Division],
) {
  require 0 <= share < request.shares.size and plot.share == request.shares[share]
  require 0 <= at < stops.size and plot.to.position == stops[at] and is_rising(stops)
  require may_follow(request, sweep, start, plot)
  require covers_so_far(request, sweep, start, earlier, share, stops[..at])
  require covers(request, sweep, start + [plot], later)
  claim covers_so_far(request, sweep, start, earlier + later, share, stops[..at + 1])

  prove rank(request.shares, plot.share) == share

  prove every division: Division {
    later.has(division)
      == (completes(request, sweep, start, division) and division.plots[start.size] == plot)
  }

  prove every one in earlier {
    every other in later { comes_before(listing_of(request), one, other) }
  } by {
    prove earlier.has(one) and later.has(other)
    prove completes(request, sweep, start, one)
      and is_passed(request, one.plots[start.size], share, stops[..at])
  }

  prove every division: Division {
    if completes(request, sweep, start, division) {
      is_passed(request, division.plots[start.size], share, stops[..at + 1])
        == (is_passed(request, division.plots[start.size], share, stops[..at])
          or division.plots[start.size] == plot)
    }
  } by {
    only_one_plot_fits(request, sweep, start, plot, division.plots[start.size])
  }
}

proof fn a_placed_share_is_skipped(
  request: Request,
  sweep: Sweep,
  start: [Frozen<Plot>],
  tried: [Division],
  share: Int,
) {
  require 0 <= share < request.shares.size and is_placed(request.shares[share], start)
  require covers_so_far(request, sweep, start, tried, share, [])
  claim covers_so_far(request, sweep, start, tried, share + 1, [])
}

proof fn no_other_stop(search: Search, behind: Group, from: Size, share: Int, tried: [Division]) {
  require search.has_come_to(behind, from) and 0 <= share < search.shares.size
  require with_share(behind, share) < search.lines.size
  require covers_so_far(
    search.request,
    search.sweep,
    search.chosen,
    tried,
    share,
    positions_of(search.lines[with_share(behind, share)]),
  )
  claim covers_so_far(search.request, search.sweep, search.chosen, tried, share + 1, [])

  (request, sweep, start, grown) =
    (search.request, search.sweep, search.chosen, with_share(behind, share))
  the_next_plot_follows(request, sweep, start)
  prove every division: Division {
    if completes(request, sweep, start, division)
        and rank(request.shares, division.plots[start.size].share) == share {
      positions_of(search.lines[grown]).has(division.plots[start.size].to.position)
    }
  } by {
    plot = division.plots[start.size]
    prove plot.share == request.shares[share]
    prove is_group_of(grown, request.shares, start + [plot])
    members_are_placed(grown, request.shares, start + [plot])
    prove are_lines_after(
      placed(request.shares, start + [plot]),
      request,
      sweep,
      search.lines[grown],
    )
  }
}

proof fn no_other_share(request: Request, sweep: Sweep, start: [Frozen<Plot>], tried: [Division]) {
  require covers_so_far(request, sweep, start, tried, request.shares.size, [])
  claim covers(request, sweep, start, tried)

  the_next_plot_follows(request, sweep, start)
  prove every division: Division {
    if completes(request, sweep, start, division) {
      rank(request.shares, division.plots[start.size].share) < request.shares.size
    }
  }
}

proof fn one_more_direction(
  request: Request,
  sweep: Sweep,
  at: Int,
  earlier: [Division],
  later: [Division],
) {
  require 0 <= at < request.directions.size
    and sweep.direction == request.directions[at]
    and is_sweep_for(request, sweep)
  require covers_directions(request, earlier, at) and covers(request, sweep, [], later)
  claim covers_directions(request, earlier + later, at + 1)

  prove rank(request.directions, sweep.direction) == at
  prove every division: Division {
    later.has(division)
      == (is_candidate(request, division) and division.direction() == sweep.direction)
  }

  prove every one in earlier {
    every other in later { comes_before(listing_of(request), one, other) }
  }
}
