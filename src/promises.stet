// What the growers are promised of the division that wins, whichever way it was found. Nothing here
// runs.
part of search

pub spec fn keeps_the_promises(request: Request, division: Division) -> Bool {
  shares_out_the_field(request, division)
    and follows_a_listed_direction(request, division)
    and (not request.sites.all.is_empty() or has_fences_near_their_exact_places(request, division))
    and respects_the_sites(request.sites, division)
    and every plot in division.plots { treats_its_grower_fairly(request, plot) }
}

// No land is lost or counted twice, and each share has exactly one plot.
spec fn shares_out_the_field(request: Request, division: Division) -> Bool {
  add_up_to(areas(division.plots), request.field.area)
    and fit_together(division.plots)
    and every share in request.shares { is_placed(share, division.plots) }
    and every plot in division.plots { request.shares.has(plot.share) }
}

spec fn follows_a_listed_direction(request: Request, division: Division) -> Bool {
  any direction in request.directions {
    every plot in division.plots {
      plot.from.direction == direction and plot.to.direction == direction
    }
  }
}

spec fn has_fences_near_their_exact_places(request: Request, division: Division) -> Bool {
  Sweep(request.field, division.direction()) returns _ and every count in 1..division.plots.size {
    any stops: List<Integer> {
      stops.has(division.plots[count - 1].to.position)
        and are_near_for(
          placed(request.shares, division.plots[..count]),
          request.field.area,
          Sweep(request.field, division.direction()),
          stops,
        )
    }
  }
}

// No fence comes nearer to a site than the clearance. Each site lies between the fences of the plot
// that's printed for it, which is its keeper's if it has one.
spec fn respects_the_sites(sites: Sites, division: Division) -> Bool {
  every site in sites.all { is_respected(site, sites.clearance, division) }
}

spec fn is_respected(site: Site, clearance: Fraction, division: Division) -> Bool {
  (plots, direction) = (division.plots, division.direction())
  keeps_clear = every plot in plots[..plots.size - 1] {
    site.is_behind(plot.to.position, clearance, direction)
      or site.is_ahead(plot.to.position, clearance, direction)
  }

  keeps_clear
    and if site.plot_in(division) returns at {
      at < plots.size
        and (at == 0 or site.is_ahead(plots[at].from.position, clearance, direction))
        and (at == plots.size - 1 or site.is_behind(plots[at].to.position, clearance, direction))
        and (site.keeper is none or site.keeper == plots[at].share.grower)
    }
}

// Without sites, nothing is pinned or given up. Every order of the shares is tried, with every
// combination of the whole positions around its fences' exact places.
pub proof fn without_sites_every_near_position_is_tried(
  request: Request,
  ground: Ground,
  division: Division,
) {
  require request.sites.all.is_empty() and is_ground_for(request, ground)
  require request.directions.has(ground.sweep.direction)
    and is_laid_out(request, ground.sweep, division)
  claim is_candidate(request, division) == every line, position in positions_of(division) {
    ground.stops_of(order_of(request, division), ground.end_pins_spec(), line).has(position)
  }

  claim every fence in 1..division.plots.size {
    if ground.aim_of(order_of(request, division), ground.end_pins_spec(), fence) is some(aim) {
      are_near_for(
        placed(request.shares, division.plots[..fence]),
        request.field.area,
        ground.sweep,
        aim.stops,
      )
    }
  } by {
    a_fence_is_aimed_at_its_exact_place(request, ground, division, fence)
  }

  every_share_is_placed(request, ground.sweep, division)
  prove division.direction() == ground.sweep.direction
  without_sites_nothing_is_pinned(ground, order_of(request, division), positions_of(division))
}

// The plot has land and the frontage that was asked for, and its shortage is counted from its share
// of this field.
spec fn treats_its_grower_fairly(request: Request, plot: Plot) -> Bool {
  plot.area.top() > 0
    and gives_access(plot.frontage, request.least_frontage)
    and plot.agreed.top() == plot.share.part.top() * request.field.area.top()
    and plot.agreed.bottom() == plot.share.part.bottom() * request.field.area.bottom()
}

// Its worst shortage is no larger. It does better at the first place where their shortages differ,
// or they're the same all the way down and it comes first by the listing.
pub spec fn beats(request: Request, one: Division, other: Division) -> Bool {
  at_most(one.worst(), other.worst())
    and (does_better(one.shortages(), other.shortages())
      or (are_equally_fair(one.shortages(), other.shortages())
        and comes_before(listing_of(request), one, other)))
}

// Nobody could have been spared by `other`, unless a larger shortage fell on somebody. This doesn't
// look at the rule, or at its sorted lists.
pub spec fn spares_whom_it_can(one: Division, other: Division) -> Bool {
  leaves_nobody_needlessly_short(
    one.plots.map(plot => plot.shortage),
    other.plots.map(plot => plot.shortage),
  )
}

// Listing the directions in another order changes neither whether there's a winner, nor its
// amounts.
pub proof fn the_order_of_directions_changes_no_amount(one: Request, other: Request) {
  require one.field == other.field
    and one.shares == other.shares
    and one.least_frontage == other.least_frontage
    and one.sites == other.sites
  require is_permutation(one.directions, other.directions)
  claim if divide(one) returns first
      and divide(other) returns second
      and first.winner is some(best) {
    second.winner is some(rival) and are_equally_fair(best.shortages(), rival.shortages())
  }

  prove every division: Division {
    is_candidate(one, division) == is_candidate(other, division)
  } by {
    prove one.directions.has(division.direction()) == other.directions.has(division.direction())
  }

  the_order_of_trying_changes_no_amount(one, other)
}
