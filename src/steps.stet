// Where aiming and pinning lead, in terms for the search's claims. Nothing here runs.
part of aiming

// Going on from these pins, one of the combinations that's tried has its lines at `positions`.
pub spec fn Ground.leads_to(self, order: [Int], pins: [Integer?], positions: [Integer]) -> Bool {
  opaque

  decreases pins.count(pin => pin is none)

  if positions.size != pins.size or not @leaves_land(order, pins) { return false }
  fence = @first_without_stops(order, pins)
    else return every line, position in positions { @stops_of(order, pins, line).has(position) }

  pins[fence] is none
    and @detours_of(order, pins, fence).has(positions[fence])
    and @leads_to(order, pins.with_item_at(fence, positions[fence]), positions)
}

pub spec fn Ground.end_pins(self) -> [Integer?] {
  range_list(0, @shares.size + 1).map(line => {
    if line == @shares.size {
      some(@sweep.last)
    } else if line == 0 {
      some(@sweep.first)
    } else {
      none
    }
  })
}

pub spec fn fit_each_other(order: [Int], pins: [Integer?]) -> Bool {
  pins.size == order.size + 1
    and order.size <= max_shares
    and every share in order { 0 <= share < max_shares }
}

pub spec fn Ground.leaves_land(self, order: [Int], pins: [Integer?]) -> Bool {
  fit_each_other(order, pins) and every plot in 0..order.size {
    if pins[plot] is not none {
      run_of(order, pins, plot) returns _
        and @gives_land(run_of(order, pins, plot)) returns _
        and @gives_land(run_of(order, pins, plot))
    }
  }
}

pub spec fn Ground.first_without_stops(self, order: [Int], pins: [Integer?]) -> Int? {
  range_list(0, pins.size).find_where(line => @stops_of(order, pins, line).is_empty())
}

pub spec fn Ground.stops_of(self, order: [Int], pins: [Integer?], line: Int) -> [Integer] {
  if pins.get(line) is some(some(position)) { return [position] }
  if @aim_of(order, pins, line) is some(aim) { aim.stops } else { [] }
}

pub spec fn Ground.detours_of(self, order: [Int], pins: [Integer?], fence: Int) -> [Integer] {
  if @aim_of(order, pins, fence) is some(aim) { aim.detours } else { [] }
}

spec fn Ground.aim_of(self, order: [Int], pins: [Integer?], fence: Int) -> Aim? {
  if fit_each_other(order, pins)
      and 0 <= fence < order.size
      and run_of(order, pins, fence) returns run
      and group_of(order[..fence]) returns behind
      and @aim(run, behind) returns aim {
    return aim
  }

  none
}
