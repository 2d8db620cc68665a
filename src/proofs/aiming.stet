// Why pinned lines stay put, and why no other stands where it's barred.
part of aiming

pub proof fn pins_are_kept_and_sites_avoided(
  ground: Ground,
  order: [Int],
  pins: [Integer?],
  positions: [Integer],
  line: Int,
) {
  require ground.leads_to(order, pins, positions) and 0 <= line < pins.size
  decreases pins.count(pin => pin is none)
  claim positions.size == pins.size and fit_each_other(order, pins)
  claim if pins[line] is some(position) {
    positions[line] == position
  } else {
    not ground.obstacles.is_barred_spec(
      positions[line],
      members_spec(group_of_spec(order[..line]), ground.shares),
    )
  }

  if ground.first_without_stops(order, pins) is some(fence) {
    pins_are_kept_and_sites_avoided(
      ground,
      order,
      pins.with_item_at(fence, positions[fence]),
      positions,
      line,
    )
  }
}

// The run goes from one end of the field to the other.
spec fn Ground.is_whole(self, run: Run) -> Bool {
  run.from.position == @sweep.first
    and run.from.behind == 0
    and run.to.position == @sweep.last
    and members_spec(run.to.behind, @shares) == @shares
}

pub spec fn is_some_of_the_field(shares: [Share]) -> Bool {
  0 < part_for(shares).top <= part_for(shares).bottom
}

proof fn an_agreed_area_is_within_the_field(shares: [Share], field_area: Fraction, area: Fraction) {
  claim if field_area.top() > 0
      and is_agreed_for(shares, field_area, area)
      and is_some_of_the_field(shares) {
    area.top() > 0 and at_most(area, field_area)
  }
}

pub spec fn Ground.is_whole_order(self, order: [Int]) -> Bool {
  order.size == @shares.size
    and (every share in order { 0 <= share < order.size })
    and every share in 0..order.size { order.has(share) }
}

proof fn a_full_group_has_every_share(group: Group, shares: [Share]) {
  require shares.size <= max_shares and every share in 0..shares.size { has_share(group, share) }
  claim members_spec(group, shares) == shares

  if shares.size > 0 {
    a_full_group_has_every_share(group, shares[..shares.size - 1])
  }
}

proof fn only_the_ends_are_pinned(ground: Ground, line: Int) {
  claim if 0 <= line < ground.shares.size { last_pinned(ground.end_pins_spec(), line) == 0 }

  if 0 < line < ground.shares.size { only_the_ends_are_pinned(ground, line - 1) }
}

proof fn the_far_end_is_pinned_next(ground: Ground, line: Int) {
  require 0 < line <= ground.shares.size
  decreases ground.shares.size - line
  claim next_pinned(ground.end_pins_spec(), line) == ground.shares.size

  if line < ground.shares.size { the_far_end_is_pinned_next(ground, line + 1) }
}

proof fn the_ends_make_one_run(ground: Ground, order: [Int], plot: Int) {
  require ground.is_whole_order(order) and 0 <= plot < order.size
  claim fit_each_other(order, ground.end_pins_spec())
  claim run_around_spec(order, ground.end_pins_spec(), plot) is some(run) and ground.is_whole(run)

  only_the_ends_are_pinned(ground, plot)
  the_far_end_is_pinned_next(ground, plot + 1)
  a_full_group_has_every_share(group_of_spec(order), ground.shares)
}

pub proof fn without_sites_nothing_is_pinned(ground: Ground, order: [Int], positions: [Integer]) {
  require ground.obstacles.sites.all.is_empty() and ground.is_whole_order(order)
  require positions.size == order.size + 1
  claim ground.leads_to(order, ground.end_pins_spec(), positions)
    == every line, position in positions {
      ground.stops_of(order, ground.end_pins_spec(), line).has(position)
    }

  pins = ground.end_pins_spec()
  the_ends_make_one_run(ground, order, 0)
  prove ground.every_run_has_land_spec(order, pins)
  prove every line in 0..pins.size { ground.detours_of(order, pins, line).is_empty() }
}

pub proof fn without_sites_an_aim_is_exact(
  ground: Ground,
  order: [Int],
  fence: Int,
  behind: [Share],
) {
  require ground.obstacles.sites.all.is_empty() and ground.is_whole_order(order)
  require 0 < fence < order.size and is_some_of_the_field(behind)
  require members_spec(group_of_spec(order[..fence]), ground.shares) == behind
  claim if ground.aim_of(order, ground.end_pins_spec(), fence) is some(aim) {
    are_near_for(behind, ground.field_area, ground.sweep, aim.stops)
  }

  the_ends_make_one_run(ground, order, fence)
}

proof fn the_first_without_stops(ground: Ground, order: [Int], pins: [Integer?], fence: Int) {
  require 0 <= fence < pins.size and ground.stops_of(order, pins, fence).is_empty()
  require every line in 0..fence { ground.stops_of(order, pins, line).size > 0 }
  claim ground.first_without_stops(order, pins) == fence

  find_at(range_list(0, pins.size), line => ground.stops_of(order, pins, line).is_empty(), fence)
}

proof fn taking_nothing_changes_nothing(rest: Fraction, all: Fraction, taken: Fraction) {
  require is_difference(rest, all, taken) and taken.top() == 0
  claim is_same(rest, all)
}

proof fn an_equal_area_is_agreed_too(
  shares: [Share],
  field_area: Fraction,
  agreed: Fraction,
  area: Fraction,
) {
  require is_agreed_for(shares, field_area, agreed) and is_same(area, agreed)
  claim is_agreed_for(shares, field_area, area)
}

proof fn the_whole_field_has_all_that_was_agreed(
  shares: [Share],
  field_area: Fraction,
  agreed: Fraction,
  end: Fraction,
  land: Fraction,
  missing: Fraction,
) {
  require part_for(shares).top == part_for(shares).bottom
    and is_agreed_for(shares, field_area, agreed)
  require is_same(end, field_area) and is_same(land, end) and is_difference(missing, agreed, land)
  claim missing.top() == 0

  prove is_same(agreed, field_area)
  prove is_same(agreed, land)
}

pub proof fn a_pin_leads_on(
  ground: Ground,
  order: [Int],
  pins: [Integer?],
  fence: Size,
  detours: List<Integer>,
  positions: [Integer],
) {
  require ground.calls_for(order, pins, :pin(fence, detours))
  claim ground.leads_to(order, pins, positions)
      == (positions.size == pins.size
        and detours.has(positions[fence])
        and ground.leads_to(order, pins.with_item_at(fence, positions[fence]), positions)) by {
    unfold ground.leads_to(order, pins, positions) 1
  }
}
