// What the growers are promised of the division that wins, whichever way it was found. Nothing here
// runs.
part of search

pub spec fn keeps_the_promises(request: Request, division: Division) -> Bool {
  shares_out_the_field(request, division)
    and follows_a_listed_direction(request, division)
    and (not request.sites.all.is_empty() or has_fences_near_their_exact_places(request, division))
    and every plot in division.plots { treats_its_grower_fairly(request, plot) }
}

// No land is lost or counted twice, and each share has exactly one plot.
spec fn shares_out_the_field(request: Request, division: Division) -> Bool {
  add_up_to(areas(division.plots), request.field.area)
    and fit_together(division.plots)
    and every share in request.shares { is_placed(share, division.plots) }
    and every plot in division.plots { request.shares.has(plot.share) }
}

spec fn follows_a_listed_direction(request: Request, division: Division) -> Bool {
  any direction in request.directions {
    every plot in division.plots {
      plot.from.direction == direction and plot.to.direction == direction
    }
  }
}

spec fn has_fences_near_their_exact_places(request: Request, division: Division) -> Bool {
  Sweep(request.field, division.direction()) returns _ and every count in 1..division.plots.size {
    any stops: List<Integer> {
      stops.has(division.plots[count - 1].to.position)
        and are_near_for(
          placed(request.shares, division.plots[..count]),
          request,
          Sweep(request.field, division.direction()),
          stops,
        )
    }
  }
}

// These are the whole positions around the place that would give the shares `behind` exactly what
// was agreed.
spec fn are_near_for(behind: [Share], request: Request, sweep: Sweep, stops: [Integer]) -> Bool {
  any area: Fraction {
    is_agreed_for(behind, request, area) and sweep.are_near(stops, area)
  }
}

spec fn is_agreed_for(shares: [Share], request: Request, area: Fraction) -> Bool {
  area.top() * part_for(shares).bottom * request.field.area.bottom()
    == part_for(shares).top * request.field.area.top() * area.bottom()
}

// The plot has land and the frontage that was asked for, and its shortage is counted from its share
// of this field.
spec fn treats_its_grower_fairly(request: Request, plot: Plot) -> Bool {
  plot.area.top() > 0
    and gives_access(plot.frontage, request.least_frontage)
    and plot.agreed.top() == plot.share.part.top() * request.field.area.top()
    and plot.agreed.bottom() == plot.share.part.bottom() * request.field.area.bottom()
}

// Its worst shortage is no larger. It does better at the first place where their shortages differ,
// or they're the same all the way down and it comes first by the listing.
pub spec fn beats(request: Request, one: Division, other: Division) -> Bool {
  at_most(one.worst(), other.worst())
    and (does_better(one.shortages(), other.shortages())
      or (are_equally_fair(one.shortages(), other.shortages())
        and comes_before(listing_of(request), one, other)))
}

// Nobody could have been spared by `other`, unless a larger shortage fell on somebody. This doesn't
// look at the rule, or at its sorted lists.
pub spec fn spares_whom_it_can(one: Division, other: Division) -> Bool {
  leaves_nobody_needlessly_short(
    one.plots.map(plot => plot.shortage),
    other.plots.map(plot => plot.shortage),
  )
}

// Listing the directions in another order changes neither whether there's a winner, nor its
// amounts.
pub proof fn the_order_of_directions_changes_no_amount(one: Request, other: Request) {
  require one.field == other.field
    and one.shares == other.shares
    and one.least_frontage == other.least_frontage
    and one.sites == other.sites
  require is_permutation(one.directions, other.directions)
  claim if divide(one) returns first
      and divide(other) returns second
      and first.winner is some(best) {
    second.winner is some(rival) and are_equally_fair(best.shortages(), rival.shortages())
  }

  the_order_of_trying_changes_no_amount(one, other)
}
