// Why the search enters each candidate once, and nothing else. Each of its loops has a term for
// what it has covered so far, which says what was added to `before` to make `now`.
part of search

spec fn once_if(condition: Bool) -> Int {
  if condition { 1 } else { 0 }
}

spec fn Search.is_like(self, other: Search) -> Bool {
  @request == other.request and @aimer.ground == other.aimer.ground
}

spec fn has_each_once(numbers: [Int], count: Int) -> Bool {
  every at, number in numbers {
    0 <= number < count and every earlier in 0..at { numbers[earlier] != number }
  }
}

spec fn is_order_for(request: Request, order: [Int]) -> Bool {
  order.size == request.shares.size and has_each_once(order, order.size)
}

proof fn there_are_only_so_many(numbers: [Int], count: Int) {
  require count >= 0 and has_each_once(numbers, count)
  claim numbers.size <= count
  claim if numbers.size == count {
    every number in 0..count { numbers.has(number) }
  }

  pigeonhole_in_range(numbers, number => number, 0, count)
}

proof fn a_division_has_an_order(request: Request, sweep: Sweep, division: Division) {
  claim if is_laid_out(request, sweep, division) {
    is_order_for(request, order_of(request, division)) and every at, plot in division.plots {
      plot.share == request.shares[order_of(request, division)[at]]
    }
  }
}

proof fn a_division_runs_with_its_sweep(request: Request, sweep: Sweep, division: Division) {
  claim if is_laid_out(request, sweep, division) { division.direction() == sweep.direction }
}

proof fn positions_are_those_of_the_lines(division: Division) {
  claim positions_of(division).size == division.plots.size + 1
  claim every at, plot in division.plots {
    positions_of(division)[at] == plot.from.position
      and positions_of(division)[at + 1] == plot.to.position
  }
}

// The directions

spec fn covers_directions(request: Request, entered: [Division], count: Int) -> Bool {
  every division: Division {
    entered.count_of(division) == once_if(
      is_candidate(request, division) and rank(request.directions, division.direction()) < count
    )
  }
}

proof fn one_more_direction(
  request: Request,
  ground: Ground,
  at: Int,
  earlier: [Division],
  now: [Division],
) {
  require 0 <= at < request.directions.size and ground.sweep.direction == request.directions[at]
  require is_ground_for(request, ground) and covers_directions(request, earlier, at)
  require covers_orders(request, ground, [], earlier, now)
  claim covers_directions(request, now, at + 1)

  prove rank(request.directions, ground.sweep.direction) == at
  prove every division: Division {
    is_candidate_on(ground, request, division)
      == (is_candidate(request, division) and division.direction() == ground.sweep.direction)
  } by {
    a_division_runs_with_its_sweep(request, ground.sweep, division)
  }

  prove every division: Division {
    begins_in_order(request, ground, [], division)
      == (is_candidate(request, division) and rank(request.directions, division.direction()) == at)
  }

  prove every division: Division {
    now.count_of(division)
      == earlier.count_of(division) + once_if(begins_in_order(request, ground, [], division))
  } by {
    unfold covers_orders(request, ground, [], earlier, now)
  }
}

proof fn just_the_candidates_were_entered(request: Request, entered: [Division]) {
  require covers_directions(request, entered, request.directions.size)
  claim every division: Division {
    entered.count_of(division) == once_if(is_candidate(request, division))
  }

  claim every division: Division { entered.has(division) == is_candidate(request, division) }
}

// The orders of the shares

spec fn begins_in_order(
  request: Request,
  ground: Ground,
  start: [Int],
  division: Division,
) -> Bool {
  is_candidate_on(ground, request, division) and start.is_prefix_of(order_of(request, division))
}

spec fn covers_orders(
  request: Request,
  ground: Ground,
  start: [Int],
  before: [Division],
  now: [Division],
) -> Bool {
  opaque
  every division: Division {
    now.count_of(division)
      == before.count_of(division) + once_if(begins_in_order(request, ground, start, division))
  }
}

// The orders that go on from `start` with one of the first `count` shares.
spec fn covers_shares(
  request: Request,
  ground: Ground,
  start: [Int],
  count: Int,
  before: [Division],
  now: [Division],
) -> Bool {
  opaque
  start.size < request.shares.size and every division: Division {
    now.count_of(division)
      == before.count_of(division) + once_if(
        begins_in_order(request, ground, start, division)
          and order_of(request, division)[start.size] < count
      )
  }
}

proof fn a_whole_order_covers_itself(
  request: Request,
  ground: Ground,
  order: [Int],
  before: [Division],
  now: [Division],
) {
  require order.size == request.shares.size
    and covers_pins(request, ground, order, ground.end_pins_spec(), before, now)
  claim covers_orders(request, ground, order, before, now)
}

proof fn one_more_share(
  request: Request,
  ground: Ground,
  start: [Int],
  share: Int,
  before: [Division],
  earlier: [Division],
  now: [Division],
) {
  require covers_shares(request, ground, start, share, before, earlier)
  require if start.has(share) {
    now == earlier
  } else {
    covers_orders(request, ground, start + [share], earlier, now)
  }

  claim covers_shares(request, ground, start, share + 1, before, now)

  prove start.size < request.shares.size
  prove every division: Division {
    (not start.has(share) and begins_in_order(request, ground, start + [share], division))
      == (begins_in_order(request, ground, start, division)
        and order_of(request, division)[start.size] == share)
  } by {
    a_division_has_an_order(request, ground.sweep, division)
  }
}

proof fn no_other_share(
  request: Request,
  ground: Ground,
  start: [Int],
  before: [Division],
  now: [Division],
) {
  require covers_shares(request, ground, start, request.shares.size, before, now)
  claim covers_orders(request, ground, start, before, now)

  prove start.size < request.shares.size
  prove every division: Division {
    if begins_in_order(request, ground, start, division) {
      order_of(request, division)[start.size] < request.shares.size
    }
  } by {
    a_division_has_an_order(request, ground.sweep, division)
  }
}

// The pins

spec fn follows(
  request: Request,
  ground: Ground,
  order: [Int],
  pins: [Integer?],
  division: Division,
) -> Bool {
  is_laid_out(request, ground.sweep, division)
    and order_of(request, division) == order
    and ground.leads_to(order, pins, positions_of(division))
}

spec fn covers_pins(
  request: Request,
  ground: Ground,
  order: [Int],
  pins: [Integer?],
  before: [Division],
  now: [Division],
) -> Bool {
  opaque
  every division: Division {
    now.count_of(division)
      == before.count_of(division) + once_if(follows(request, ground, order, pins, division))
  }
}

spec fn stands_at(division: Division, line: Int, positions: [Integer]) -> Bool {
  positions_of(division).get(line) is some(position) and positions.has(position)
}

spec fn covers_detours(
  request: Request,
  ground: Ground,
  order: [Int],
  pins: [Integer?],
  fence: Int,
  detours: [Integer],
  before: [Division],
  now: [Division],
) -> Bool {
  opaque
  every division: Division {
    now.count_of(division)
      == before.count_of(division) + once_if(
        follows(request, ground, order, pins, division) and stands_at(division, fence, detours)
      )
  }
}

proof fn no_land_leads_nowhere(
  request: Request,
  ground: Ground,
  order: [Int],
  pins: [Integer?],
  entered: [Division],
) {
  require not ground.every_run_has_land_spec(order, pins)
  claim covers_pins(request, ground, order, pins, entered, entered)
}

proof fn one_more_detour(
  request: Request,
  ground: Ground,
  order: [Int],
  pins: [Integer?],
  action: Action,
  fence: Size,
  detours: List<Integer>,
  at: Int,
  before: [Division],
  earlier: [Division],
  now: [Division],
) {
  require action == :pin(fence, detours)
    and ground.calls_for(order, pins, action)
    and 0 <= at < detours.size
  require covers_detours(request, ground, order, pins, fence, detours[..at], before, earlier)
  require covers_pins(request, ground, order, pins.with_item_at(fence, detours[at]), earlier, now)
  claim covers_detours(request, ground, order, pins, fence, detours[..at + 1], before, now)

  pinned = pins.with_item_at(fence, detours[at])
  prove every division: Division {
    ground.leads_to(order, pinned, positions_of(division))
      == (ground.leads_to(order, pins, positions_of(division))
        and stands_at(division, fence, [detours[at]]))
  } by {
    a_pin_leads_on(ground, order, pins, fence, detours, positions_of(division))
    if ground.leads_to(order, pinned, positions_of(division)) {
      pins_are_kept_and_sites_avoided(ground, order, pinned, positions_of(division), fence)
    }
  }

  prove every division: Division {
    once_if(stands_at(division, fence, detours[..at + 1]))
      == once_if(stands_at(division, fence, detours[..at]))
        + once_if(stands_at(division, fence, [detours[at]]))
  }
}

proof fn no_other_detour(
  request: Request,
  ground: Ground,
  order: [Int],
  pins: [Integer?],
  action: Action,
  fence: Size,
  detours: List<Integer>,
  before: [Division],
  now: [Division],
) {
  require action == :pin(fence, detours) and ground.calls_for(order, pins, action)
  require covers_detours(request, ground, order, pins, fence, detours, before, now)
  claim covers_pins(request, ground, order, pins, before, now)

  prove every division: Division {
    if ground.leads_to(order, pins, positions_of(division)) { stands_at(division, fence, detours) }
  }
}

proof fn the_combinations_cover_the_pins(
  plan: Plan,
  ground: Ground,
  pins: [Integer?],
  action: Action,
  before: [Division],
  now: [Division],
) {
  require plan.sweep == ground.sweep and is_order_for(plan.request, plan.order)
  require action is :combine(stops)
    and stops == plan.stops
    and ground.calls_for(plan.order, pins, action)
  require plan.covers([], before, now)
  claim covers_pins(plan.request, ground, plan.order, pins, before, now)

  prove every division: Division {
    plan.completes([], division) == follows(plan.request, ground, plan.order, pins, division)
  } by {
    positions = positions_of(division)
    prove ground.leads_to(plan.order, pins, positions) == plan.allows(positions)
    a_plan_is_an_order_and_its_stops(plan, division)
  }

  prove every division: Division {
    now.count_of(division) == before.count_of(division) + once_if(plan.completes([], division))
  } by {
    unfold plan.covers([], before, now)
  }
}
