// Which divisions the search has to enter, in terms for its claims. Nothing here runs.
part of search

// The division runs across the field in a listed direction, and has a plot for each share. Its
// fences stand where aiming and pinning lead, if that begins with only the field's ends pinned.
pub spec fn is_candidate(request: Request, division: Division) -> Bool {
  direction = division.direction()
  request.directions.has(direction)
    and Ground(request.field, request.shares, request.sites, direction) returns _
    and is_candidate_on(
      Ground(request.field, request.shares, request.sites, direction),
      request,
      division,
    )
}

pub spec fn is_ground_for(request: Request, ground: Ground) -> Bool {
  Ground(request.field, request.shares, request.sites, ground.sweep.direction) returns _
    and Ground(request.field, request.shares, request.sites, ground.sweep.direction) == ground
}

spec fn is_candidate_on(ground: Ground, request: Request, division: Division) -> Bool {
  is_laid_out(request, ground.sweep, division)
    and ground.leads_to(order_of(request, division), ground.end_pins_spec(), positions_of(division))
}

// No grower has two plots in a division, so this gives each share one.
spec fn is_laid_out(request: Request, sweep: Sweep, division: Division) -> Bool {
  division.plots.size == request.shares.size and every plot in division.plots {
    request.shares.has(plot.share) and is_measured(sweep, terms_of(request), plot)
  }
}

// The shares' numbers, going across the field.
spec fn order_of(request: Request, division: Division) -> [Int] {
  division.plots.map(plot => rank(request.shares, plot.share))
}

// The position of each line around the plots.
spec fn positions_of(division: Division) -> [Integer] {
  [division.plots[0].from.position] + division.plots.map(plot => plot.to.position)
}

spec fn is_placed(share: Share, plots: [Frozen<Plot>]) -> Bool {
  any plot in plots { plot.share == share }
}

spec fn placed(shares: [Share], plots: [Frozen<Plot>]) -> [Share] {
  shares.filter(share => is_placed(share, plots))
}

spec fn terms_of(request: Request) -> Terms {
  Terms { field_area: request.field.area, least_frontage: request.least_frontage }
}

pub spec fn listing_of(request: Request) -> Listing {
  Listing { directions: request.directions, shares: request.shares }
}
