// Why a candidate that isn't rejected keeps the promises.
part of search

proof fn every_share_is_placed(request: Request, sweep: Sweep, division: Division) {
  require is_laid_out(request, sweep, division)
  claim is_order_for(request, order_of(request, division))
  claim every share in 0..request.shares.size { order_of(request, division).has(share) }
  claim every share in request.shares { is_placed(share, division.plots) }

  a_division_has_an_order(request, sweep, division)
  there_are_only_so_many(order_of(request, division), request.shares.size)
}

proof fn members_are_placed(group: Group, shares: [Share], plots: [Frozen<Plot>]) {
  require shares.size <= max_shares
  require every at, share in shares { has_share(group, at) == is_placed(share, plots) }
  claim members_spec(group, shares) == placed(shares, plots)

  if shares.size > 0 { members_are_placed(group, shares[..shares.size - 1], plots) }
}

// The group that a fence is aimed for has just the shares of the plots behind it.
proof fn the_group_is_behind_the_fence(
  request: Request,
  sweep: Sweep,
  division: Division,
  fence: Int,
) {
  require is_laid_out(request, sweep, division) and 0 <= fence <= division.plots.size
  claim is_order_for(request, order_of(request, division))
  claim members_spec(group_of_spec(order_of(request, division)[..fence]), request.shares)
    == placed(request.shares, division.plots[..fence])

  a_division_has_an_order(request, sweep, division)
  (numbers, plots) = (order_of(request, division)[..fence], division.plots[..fence])
  prove every at, share in request.shares { numbers.has(at) == is_placed(share, plots) }
  members_are_placed(group_of_spec(numbers), request.shares, plots)
}

proof fn a_candidate_shares_out_the_field(request: Request, ground: Ground, division: Division) {
  require is_ground_for(request, ground) and is_candidate_on(ground, request, division)
  claim shares_out_the_field(request, division)

  (order, positions, count) =
    (order_of(request, division), positions_of(division), division.plots.size)
  every_share_is_placed(request, ground.sweep, division)
  positions_are_those_of_the_lines(division)

  // The first plot begins with nothing behind it, and the last ends with everything.
  pins_are_kept_and_sites_avoided(ground, order, ground.end_pins_spec(), positions, 0)
  pins_are_kept_and_sites_avoided(ground, order, ground.end_pins_spec(), positions, count)
  prove division.plots[0].from.position == ground.sweep.first
  prove division.plots[count - 1].to.position == ground.sweep.last
  prove division.plots[0].from.area_behind.top() == 0
  prove is_same(division.plots[count - 1].to.area_behind, request.field.area)
  no_land_is_lost(division, count)
}

proof fn one_more_part(shares: [Share], share: Share) {
  claim part_for(shares + [share]).top
    == part_for(shares).top * share.part.bottom() + share.part.top() * part_for(shares).bottom
  claim part_for(shares + [share]).bottom == part_for(shares).bottom * share.part.bottom()

  prove (shares + [share]).map(each => each.part)[..shares.size] == shares.map(each => each.part)
}

// Every share is above zero, so some of them come to more than nothing and no more than all.
proof fn some_shares_are_less_than_all(shares: [Share], plots: [Frozen<Plot>]) {
  claim part_for(placed(shares, plots)).top >= 0
  claim placed(shares, plots).size == 0 or part_for(placed(shares, plots)).top > 0
  claim part_for(placed(shares, plots)).top * part_for(shares).bottom
    <= part_for(shares).top * part_for(placed(shares, plots)).bottom

  if shares.last() is some(last) {
    earlier = shares[..shares.size - 1]
    some_shares_are_less_than_all(earlier, plots)
    prove earlier + [last] == shares
    prove placed(shares, plots)
      == placed(earlier, plots) + if is_placed(last, plots) { [last] } else { [] }
    one_more_part(earlier, last)
    one_more_part(placed(earlier, plots), last)
    (part, all) = (part_for(placed(earlier, plots)), part_for(earlier))
    prove part.top * all.bottom * last.part.bottom() <= all.top * part.bottom * last.part.bottom()
    prove part.top * all.bottom * last.part.bottom() * last.part.bottom()
      <= all.top * part.bottom * last.part.bottom() * last.part.bottom()
  }
}

proof fn a_fence_is_aimed_at_its_exact_place(
  request: Request,
  ground: Ground,
  division: Division,
  fence: Int,
) {
  require request.sites.all.is_empty() and is_ground_for(request, ground)
  require is_laid_out(request, ground.sweep, division) and 0 < fence < division.plots.size
  claim if ground.aim_of(order_of(request, division), ground.end_pins_spec(), fence) is some(aim) {
    are_near_for(
      placed(request.shares, division.plots[..fence]),
      request.field.area,
      ground.sweep,
      aim.stops,
    )
  }

  behind = placed(request.shares, division.plots[..fence])
  every_share_is_placed(request, ground.sweep, division)
  the_group_is_behind_the_fence(request, ground.sweep, division, fence)
  some_shares_are_less_than_all(request.shares, division.plots[..fence])
  prove is_placed(division.plots[0].share, division.plots[..fence])
  prove behind.has(division.plots[0].share)
  prove is_some_of_the_field(behind)
  without_sites_an_aim_is_exact(ground, order_of(request, division), fence, behind)
}

proof fn a_candidate_has_its_fences_near(request: Request, ground: Ground, division: Division) {
  require request.sites.all.is_empty()
    and is_ground_for(request, ground)
    and is_candidate_on(ground, request, division)
  claim has_fences_near_their_exact_places(request, division)

  (order, plots, pins) = (order_of(request, division), division.plots, ground.end_pins_spec())
  every_share_is_placed(request, ground.sweep, division)
  without_sites_nothing_is_pinned(ground, order, positions_of(division))
  prove division.direction() == ground.sweep.direction
  prove every count in 1..plots.size {
    any stops: List<Integer> {
      stops.has(plots[count - 1].to.position)
        and are_near_for(
          placed(request.shares, plots[..count]),
          request.field.area,
          ground.sweep,
          stops,
        )
    }
  } by {
    a_fence_is_aimed_at_its_exact_place(request, ground, division, count)
    prove ground.stops_of(order, pins, count).has(plots[count - 1].to.position)
  }
}

spec fn leaves_alone(site: Site, clearance: Fraction, division: Division, fence: Int) -> Bool {
  0 < fence < division.plots.size
    and not site.bars_spec(
      division.plots[fence - 1].to.position,
      division.plots[..fence].map(plot => plot.share),
      clearance,
      division.direction(),
    )
}

proof fn a_candidates_fence_is_unbarred(
  request: Request,
  ground: Ground,
  division: Division,
  site: Site,
  fence: Int,
) {
  require is_ground_for(request, ground) and is_candidate_on(ground, request, division)
  require request.sites.all.has(site) and 0 < fence < division.plots.size
  claim leaves_alone(site, request.sites.clearance, division, fence)

  (order, plots) = (order_of(request, division), division.plots[..fence])
  behind = placed(request.shares, plots)
  positions_are_those_of_the_lines(division)
  the_group_is_behind_the_fence(request, ground.sweep, division, fence)
  pins_are_kept_and_sites_avoided(
    ground,
    order,
    ground.end_pins_spec(),
    positions_of(division),
    fence,
  )
  prove division.direction() == ground.sweep.direction
  prove not ground.obstacles.is_barred_spec(division.plots[fence - 1].to.position, behind)
  prove every plot in plots { behind.has(plot.share) }
  prove site.is_kept_by(behind) == site.is_kept_by(plots.map(plot => plot.share))
}

proof fn unbarred_fences_respect_a_site(site: Site, clearance: Fraction, division: Division) {
  require every fence in 1..division.plots.size { leaves_alone(site, clearance, division, fence) }
  require site.keeper is none or any plot in division.plots { site.keeper == plot.share.grower }
  claim is_respected(site, clearance, division)

  (plots, direction) = (division.plots, division.direction())
  prove every at in 0..plots.size - 1 {
    site.is_behind(plots[at].to.position, clearance, direction)
      or site.is_ahead(plots[at].to.position, clearance, direction)
  } by {
    prove leaves_alone(site, clearance, division, at + 1)
  }

  if site.plot_in(division) returns at {
    prove at < plots.size
    if at > 0 {
      prove leaves_alone(site, clearance, division, at)
      prove not site.is_behind(plots[at - 1].to.position, clearance, direction)
      prove not site.is_kept_by(plots[..at].map(plot => plot.share))
      prove every earlier in 0..at { site.keeper != plots[earlier].share.grower }
    }

    if at < plots.size - 1 {
      prove leaves_alone(site, clearance, division, at + 1)
      prove site.is_behind(plots[at].to.position, clearance, direction)
      prove site.keeper is none
        or any earlier in 0..=at { site.keeper == plots[earlier].share.grower }
    }
  }
}

proof fn a_valid_candidate_keeps_the_promises(request: Request, division: Division) {
  require is_candidate(request, division) and is_valid(division)
  claim keeps_the_promises(request, division)

  ground = Ground(request.field, request.shares, request.sites, division.direction())
  a_candidate_shares_out_the_field(request, ground, division)
  if request.sites.all.is_empty() { a_candidate_has_its_fences_near(request, ground, division) }
  prove every site in request.sites.all {
    is_respected(site, request.sites.clearance, division)
  } by {
    prove every fence in 1..division.plots.size {
      leaves_alone(site, request.sites.clearance, division, fence)
    } by {
      a_candidates_fence_is_unbarred(request, ground, division, site, fence)
    }

    unbarred_fences_respect_a_site(site, request.sites.clearance, division)
  }

  prove every plot in division.plots { treats_its_grower_fairly(request, plot) } by {
    prove is_measured(ground.sweep, terms_of(request), plot)
  }
}

// Plots that are alike all the way across are the same plots.
proof fn the_first_difference_decides(
  request: Request,
  ground: Ground,
  one: Division,
  other: Division,
  count: Int,
) {
  require is_laid_out(request, ground.sweep, one) and is_laid_out(request, ground.sweep, other)
  require one.plots[0].from.position == other.plots[0].from.position
    and 0 <= count <= one.plots.size
  require not comes_before(listing_of(request), one, other)
    and not comes_before(listing_of(request), other, one)
  claim every at in 0..count { one.plots[at] == other.plots[at] }

  if count > 0 {
    the_first_difference_decides(request, ground, one, other, count - 1)
    (mine, theirs) = (one.plots[count - 1], other.plots[count - 1])

    prove are_alike(listing_of(request), mine, theirs)
    mine.to.position.equals_by_value(theirs.to.position)
    prove mine.share == theirs.share and mine.from.position == theirs.from.position
    only_one_plot_fits(ground.sweep, terms_of(request), mine, theirs)
  }
}

proof fn one_of_two_candidates_comes_first(request: Request, one: Division, other: Division) {
  require is_candidate(request, one) and is_candidate(request, other)
  claim one == other
    or comes_before(listing_of(request), one, other)
    or comes_before(listing_of(request), other, one)

  if not comes_before(listing_of(request), one, other)
      and not comes_before(listing_of(request), other, one) {
    prove one.direction() == other.direction()
    ground = Ground(request.field, request.shares, request.sites, one.direction())
    pins_are_kept_and_sites_avoided(
      ground,
      order_of(request, one),
      ground.end_pins_spec(),
      positions_of(one),
      0,
    )
    pins_are_kept_and_sites_avoided(
      ground,
      order_of(request, other),
      ground.end_pins_spec(),
      positions_of(other),
      0,
    )
    the_first_difference_decides(request, ground, one, other, one.plots.size)
  }
}

// A division that comes before the winner is strictly worse, and any other loses a tie.
proof fn the_winner_beats_the_rest(request: Request, contest: Contest) {
  require contest.listing == listing_of(request)
  require every division in contest.entered { is_candidate(request, division) }
  claim every division in contest.entered {
    if is_valid(division) {
      contest.winner is some(best) and (best == division or beats(request, best, division))
    }
  } by {
    if contest.winner is some(best) { one_of_two_candidates_comes_first(request, best, division) }
  }
}

proof fn the_winner_spares_whom_it_can(contest: Contest) {
  claim if contest.winner is some(best) {
    every division in contest.entered {
      if is_valid(division) { spares_whom_it_can(best, division) }
    }
  }

  if contest.winner is some(best) {
    prove every division in contest.entered {
      if is_valid(division) { spares_whom_it_can(best, division) }
    } by {
      the_fairer_leaves_nobody_needlessly_short(
        best.plots.map(plot => plot.shortage),
        division.plots.map(plot => plot.shortage),
      )
    }
  }
}

// If the same divisions are entered, in whatever order, the winners have the same amounts.
proof fn the_order_of_trying_changes_no_amount(one: Request, other: Request) {
  require every division: Division { is_candidate(one, division) == is_candidate(other, division) }
  claim if divide(one) returns first and divide(other) returns second {
    if first.winner is some(best) {
      second.winner is some(rival) and are_equally_fair(best.shortages(), rival.shortages())
    }
  }

  if divide(one) returns first and divide(other) returns second and first.winner is some(best) {
    if second.winner is some(rival) {
      prove is_as_fair(best.shortages(), rival.shortages())
      prove is_as_fair(rival.shortages(), best.shortages())
    }
  }
}
