// Which divisions the search has to try, in terms for its claims. Nothing here runs.
part of search

// The division runs across the field in a listed direction, and has a plot for each share.
pub spec fn is_candidate(request: Request, division: Division) -> Bool {
  request.directions.has(division.direction())
    and Sweep(request.field, division.direction()) returns _
    and division.plots.size == request.shares.size
    and is_start(request, Sweep(request.field, division.direction()), division.plots)
}

// A candidate may begin with these plots.
spec fn is_start(request: Request, sweep: Sweep, plots: [Frozen<Plot>]) -> Bool {
  every at, plot in plots { may_follow(request, sweep, plots[..at], plot) }
}

// The next plot is for any share that has none yet. It begins where the last one ends, and ends at
// any of the positions for the shares so far.
spec fn may_follow(
  request: Request,
  sweep: Sweep,
  earlier: [Frozen<Plot>],
  plot: Frozen<Plot>,
) -> Bool {
  opaque
  behind = placed(request.shares, earlier + [plot])
  request.shares.has(plot.share)
    and not is_placed(plot.share, earlier)
    and is_end_of(earlier, sweep, plot.from)
    and stops_after(behind, request, sweep) returns _
    and stops_after(behind, request, sweep).has(plot.to.position)
    and is_line_of(sweep, plot.to)
    and is_measured(request, sweep, plot)
}

spec fn is_placed(share: Share, plots: [Frozen<Plot>]) -> Bool {
  any plot in plots { plot.share == share }
}

spec fn placed(shares: [Share], plots: [Frozen<Plot>]) -> [Share] {
  shares.filter(share => is_placed(share, plots))
}

// With no plots yet, that's where the moving fence first touches the field.
spec fn is_end_of(plots: [Frozen<Plot>], sweep: Sweep, line: Frozen<Line>) -> Bool {
  is_line_of(sweep, line)
    and if plots.size == 0 {
      line.position == sweep.first
    } else {
      line == plots[plots.size - 1].to
    }
}

spec fn is_line_of(sweep: Sweep, line: Line) -> Bool {
  Line.at(sweep, line.position) returns _ and Line.at(sweep, line.position) == line
}

spec fn is_measured(request: Request, sweep: Sweep, plot: Plot) -> Bool {
  Plot(sweep, terms_of(request), plot.share, plot.from, plot.to) returns _
    and Plot(sweep, terms_of(request), plot.share, plot.from, plot.to) == plot
}

spec fn terms_of(request: Request) -> Terms {
  Terms { field_area: request.field.area, least_frontage: request.least_frontage }
}

pub spec fn listing_of(request: Request) -> Listing {
  Listing { directions: request.directions, shares: request.shares }
}

pub spec fn are_in_order(request: Request, divisions: [Division]) -> Bool {
  every second in 0..divisions.size {
    every first in 0..second {
      comes_before(listing_of(request), divisions[first], divisions[second])
    }
  }
}
