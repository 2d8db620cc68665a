// What the growers are promised of the division that wins, whichever way it was found. Nothing here
// runs.
part of search

pub spec fn keeps_the_promises(request: Request, division: Division) -> Bool {
  shares_out_the_field(request, division)
    and follows_a_listed_direction(request, division)
    and every plot in division.plots { treats_its_grower_fairly(request, plot) }
}

// No land is lost or counted twice, and each share has exactly one plot.
spec fn shares_out_the_field(request: Request, division: Division) -> Bool {
  add_up_to(areas(division.plots), request.field.area)
    and fit_together(division.plots)
    and every share in request.shares { is_placed(share, division.plots) }
    and every plot in division.plots { request.shares.has(plot.share) }
}

spec fn follows_a_listed_direction(request: Request, division: Division) -> Bool {
  any direction in request.directions {
    every plot in division.plots {
      plot.from.direction == direction and plot.to.direction == direction
    }
  }
}

// The plot has land and the frontage that was asked for, and its shortage is counted from its share
// of this field.
spec fn treats_its_grower_fairly(request: Request, plot: Plot) -> Bool {
  plot.area.top() > 0
    and gives_access(plot.frontage, request.least_frontage)
    and plot.agreed.top() == plot.share.part.top() * request.field.area.top()
    and plot.agreed.bottom() == plot.share.part.bottom() * request.field.area.bottom()
}
