// Where aiming and pinning lead, in terms for the search's claims. Nothing here runs.
part of aiming

// Going on from these pins, one of the combinations that's tried has its lines at `positions`.
pub spec fn Ground.leads_to(self, order: [Int], pins: [Integer?], positions: [Integer]) -> Bool {
  opaque

  decreases pins.count(pin => pin is none)

  if positions.size != pins.size or not @every_run_has_land_spec(order, pins) { return false }
  fence = @first_without_stops(order, pins)
    else return every line, position in positions { @stops_of(order, pins, line).has(position) }

  pins[fence] is none
    and @detours_of(order, pins, fence).has(positions[fence])
    and @leads_to(order, pins.with_item_at(fence, positions[fence]), positions)
}

pub spec fn Ground.end_pins_spec(self) -> [Integer?] {
  range_list(0, @shares.size + 1).map(line => {
    if line == @shares.size {
      some(@sweep.last)
    } else if line == 0 {
      some(@sweep.first)
    } else {
      none
    }
  })
}

pub spec fn fit_each_other(order: [Int], pins: [Integer?]) -> Bool {
  pins.size == order.size + 1
    and order.size <= max_shares
    and pins[0] is not none
    and pins[order.size] is not none
    and every share in order { 0 <= share < max_shares }
}

// Between each pin and the next, every grower gets some land.
pub spec fn Ground.every_run_has_land_spec(self, order: [Int], pins: [Integer?]) -> Bool {
  fit_each_other(order, pins)
    and every plot in 0..order.size { @run_from_has_land_spec(order, pins, plot) }
}

// If the plot begins at a pin, there's land for everyone from there to the next.
spec fn Ground.run_from_has_land_spec(self, order: [Int], pins: [Integer?], plot: Int) -> Bool {
  if pins.get(plot) is some(some(_)) and run_around_spec(order, pins, plot) is some(run) {
    if @run_has_land(run) returns answer { answer }
  }
}

spec fn run_around_spec(order: [Int], pins: [Integer?], plot: Int) -> Run? {
  from = try pin_at(order, pins, last_pinned(pins, plot))
  to = try pin_at(order, pins, next_pinned(pins, plot + 1))
  Run { from, to }
}

spec fn pin_at(order: [Int], pins: [Integer?], line: Int) -> Pin? {
  if 0 <= line <= order.size and pins.get(line) is some(some(position)) {
    return Pin { position, behind: group_of_spec(order[..line]) }
  }

  none
}

spec fn last_pinned(pins: [Integer?], line: Int) -> Int {
  decreases line

  if line > 0 and pins.get(line) is some(none) { last_pinned(pins, line - 1) } else { line }
}

spec fn next_pinned(pins: [Integer?], line: Int) -> Int {
  decreases pins.size - line

  if pins.get(line) is some(none) { next_pinned(pins, line + 1) } else { line }
}

pub spec fn Ground.first_without_stops(self, order: [Int], pins: [Integer?]) -> Int? {
  range_list(0, pins.size).find_where(line => @stops_of(order, pins, line).is_empty())
}

pub spec fn Ground.stops_of(self, order: [Int], pins: [Integer?], line: Int) -> [Integer] {
  if pins.get(line) is some(some(position)) { return [position] }
  if @aim_of(order, pins, line) is some(aim) { aim.stops } else { [] }
}

pub spec fn Ground.detours_of(self, order: [Int], pins: [Integer?], fence: Int) -> [Integer] {
  if @aim_of(order, pins, fence) is some(aim) { aim.detours } else { [] }
}

pub spec fn Ground.aim_of(self, order: [Int], pins: [Integer?], fence: Int) -> Aim? {
  if 0 <= fence < order.size
      and run_around_spec(order, pins, fence) is some(run)
      and @aim(run, group_of_spec(order[..fence])) returns aim {
    return aim
  }

  none
}

pub spec fn Ground.calls_for(self, order: [Int], pins: [Integer?], action: Action) -> Bool {
  match action {
    :no_land => not @every_run_has_land_spec(order, pins)
    :combine(stops) => @every_run_has_land_spec(order, pins)
      and @first_without_stops(order, pins) is none
      and stops.size == pins.size
      and every line, each in stops { each == @stops_of(order, pins, line) and is_rising(each) }
    :pin(fence, detours) => @every_run_has_land_spec(order, pins)
      and @first_without_stops(order, pins) == fence
      and fence < pins.size
      and pins[fence] is none
      and detours == @detours_of(order, pins, fence)
      and is_rising(detours)
  }
}

pub spec fn is_rising(positions: [Integer]) -> Bool {
  every at, position in positions {
    every earlier in positions[..at] { earlier.value() < position.value() }
  }
}

// These are the whole positions around the place that would give the shares `behind` exactly what
// was agreed.
pub spec fn are_near_for(
  behind: [Share],
  field_area: Fraction,
  sweep: Sweep,
  stops: [Integer],
) -> Bool {
  any area: Fraction {
    is_agreed_for(behind, field_area, area) and sweep.are_near(stops, area)
  }
}

spec fn is_agreed_for(shares: [Share], field_area: Fraction, area: Fraction) -> Bool {
  area.top() * part_for(shares).bottom * field_area.bottom()
    == part_for(shares).top * field_area.top() * area.bottom()
}
