// Tries every direction and every order of the shares, with each fence at each unbarred whole
// position that's at most one step from its aim, or else pinned on either side of what bars it.
import big { Integer }
import ./aiming {
  Action, Aimer, Ground, a_pin_leads_on, are_near_for, fit_each_other, is_rising,
  is_some_of_the_field, pins_are_kept_and_sites_avoided, without_sites_an_aim_is_exact,
  without_sites_nothing_is_pinned,
}
import ./contest { Contest }
import ./direction { Direction }
import ./division {
  Division, Line, Plot, Share, Terms, areas, fit_together, gives_access, is_valid, no_land_is_lost,
}
import ./fairness {
  are_equally_fair, does_better, is_as_fair, leaves_nobody_needlessly_short,
  the_fairer_leaves_nobody_needlessly_short,
}
import ./field { Field }
import ./fraction { Fraction, add_up_to, at_most, is_same }
import ./group {
  Group, Shares, group_of_spec, has_share, max_shares, members_spec, part_for, total_part,
}
import ./precedence { Listing, are_alike, comes_before, rank }
import ./sites { Site, Sites }
import ./surveyor { Choices, Surveyor, are_choices_for, is_measured, is_plot_for }
import ./sweep { Sweep }

part candidates, promises, proofs/coverage, proofs/combinations, proofs/promises

pub type Directions = List<Direction>
  where every at, direction in it { not it[..at].has(direction) }

// What the growers ask for.
pub data Request {
  field: Field,
  directions: Directions,
  shares: Shares,
  least_frontage: Fraction,
  sites: Sites = Sites {},
}
  where every site in sites.all {
    site.keeper is none or shares.any(share => site.keeper == share.grower)
  }

pub fn divide(request: Request) -> Contest {
  // It enters every candidate and nothing else, once each.
  claim every division: Division {
    result.entered.count_of(division) == if is_candidate(request, division) { 1 } else { 0 }
  }

  claim if result.winner is some(best) { keeps_the_promises(request, best) }
  claim every division: Division {
    if is_candidate(request, division) and is_valid(division) {
      result.winner is some(best) and (best == division or beats(request, best, division))
    }
  }

  claim every division: Division {
    if is_candidate(request, division) and is_valid(division) {
      result.winner is some(best) and spares_whom_it_can(best, division)
    }
  }

  var contest = Contest(Listing { directions: request.directions, shares: request.shares })
  for at, direction in request.directions {
    invariant contest.listing == listing_of(request)
      and covers_directions(request, contest.entered, at)

    spec earlier = contest.entered
    var search = Search(request, direction)
    search.try_orders([], edit contest)
    proof one_more_direction(request, search.aimer.ground, at, earlier, contest.entered)
  }

  proof just_the_candidates_were_entered(request, contest.entered)
  proof if contest.winner is some(best) { a_valid_candidate_keeps_the_promises(request, best) }
  proof the_winner_beats_the_rest(request, contest)
  proof the_winner_spares_whom_it_can(contest)
  contest
}

// The search in one direction.
type Search { request: ProofOnly<Request>, aimer: Aimer, surveyor: Surveyor }
  claim @aimer.ground.shares == @request.shares and @surveyor.shares == @request.shares
  claim @surveyor.sweep == @aimer.ground.sweep and @surveyor.terms == terms_of(@request)

fn Search.new(request: Request, direction: Direction) -> Search {
  claim result.request == request and is_ground_for(request, result.aimer.ground)
  claim result.aimer.ground.sweep.direction == direction

  ground = Ground(request.field, request.shares, request.sites, direction)
  terms = Terms { field_area: request.field.area, least_frontage: request.least_frontage }
  surveyor = Surveyor(ground.sweep, terms, request.shares)
  Search { request: proof_only(request), aimer: Aimer(ground), surveyor }
}

// Tries every order of the shares' numbers that begins with `start`.
fn Search.try_orders(edit self, start: [Int], edit contest: Contest) {
  proved require has_each_once(start, @request.shares.size)
  claim @is_like(old self) and contest.listing == old contest.listing
  claim covers_orders(@request, @aimer.ground, start, old contest.entered, contest.entered)

  spec (request, ground, before) = (@request, @aimer.ground, contest.entered)
  count = @surveyor.shares.size
  proof there_are_only_so_many(start, count)
  if start.size == count {
    @try_pins(start, @aimer.ground.end_pins(), edit contest)
    proof a_whole_order_covers_itself(request, ground, start, before, contest.entered)
    return
  }

  for share in 0..count {
    // Every order that goes on with an earlier share has been tried, and no other.
    invariant covers_shares(request, ground, start, share, before, contest.entered)

    spec earlier = contest.entered
    if not start.has(share) { @try_orders(start + [share], edit contest) }
    proof one_more_share(request, ground, start, share, before, earlier, contest.entered)
  }

  proof no_other_share(request, ground, start, before, contest.entered)
}

// Tries all that these pins lead to.
fn Search.try_pins(edit self, order: [Int], pins: [Integer?], edit contest: Contest) {
  proved require is_order_for(@request, order) and fit_each_other(order, pins)
  claim @is_like(old self) and contest.listing == old contest.listing
  claim covers_pins(@request, @aimer.ground, order, pins, old contest.entered, contest.entered)

  spec (request, ground, before) = (@request, @aimer.ground, contest.entered)
  action = @aimer.next_action(order, pins)
  match action {
    :no_land => {
      contest.give_up(:no_land)
      proof no_land_leads_nowhere(request, ground, order, pins, before)
    }
    :combine(stops) => {
      spec plan = Plan { request, sweep: ground.sweep, order, stops }
      var chosen = List<Frozen<Plot>>()
      choices = @choices_for(order, stops)
      try_plots(proof_only(plan), choices, 0, edit chosen, edit contest)
      proof the_combinations_cover_the_pins(plan, ground, pins, action, before, contest.entered)
    }
    :pin(fence, detours) => {
      if detours.is_empty() { contest.give_up(:no_room) }
      for at, position in detours {
        // All that has the fence at an earlier detour has been tried, and nothing else.
        invariant covers_detours(
          request,
          ground,
          order,
          pins,
          fence,
          detours[..at],
          before,
          contest.entered,
        )

        spec earlier = contest.entered
        var pinned = copy pins
        pinned[fence] = position
        @try_pins(order, pinned, edit contest)
        proof one_more_detour(
          request, ground, order, pins, action, fence, detours, at, before, earlier,
          contest.entered,
        )
      }

      proof no_other_detour(
        request, ground, order, pins, action, fence, detours, before, contest.entered,
      )
    }
  }
}

fn Search.choices_for(edit self, order: [Int], stops: [List<Integer>]) -> List<Choices> {
  proved require is_order_for(@request, order) and stops.size == order.size + 1
  claim @is_like(old self) and result.size == order.size
  claim Plan { request: @request, sweep: @surveyor.sweep, order, stops }.begins_with(result)

  var choices = List<Choices>()
  for at, share in order {
    invariant @is_like(old self) and choices.size == at

    choices.push(@surveyor.choices(share, stops[at], stops[at + 1]))
  }

  choices
}

// Enters every division that begins with the chosen plots, and goes on from `row` of the next
// share's choices.
fn try_plots(
  plan: ProofOnly<Plan>,
  choices: [Choices],
  row: Size,
  edit chosen: List<Frozen<Plot>>,
  edit contest: Contest,
) {
  proved require plan.is_met_by(choices) and plan.has_come_to(chosen, row)
  claim chosen == old chosen and contest.listing == old contest.listing
  claim plan.covers(chosen, old contest.entered, contest.entered)

  spec (start, before) = (chosen, contest.entered)
  if chosen.size == choices.size {
    proof a_start_fits_together(plan, chosen, row)
    division = Division(chosen)
    proof a_whole_division_covers_itself(plan, division, row, before)
    return contest.enter(division)
  }

  proof no_column_yet(plan, choices, start, row, before)
  for column, plot in choices[chosen.size][row] {
    invariant chosen == start and contest.listing == old contest.listing

    // Every division whose next plot ends at an earlier stop has been entered, and no other.
    invariant plan.covers_columns(start, column, before, contest.entered)

    spec earlier = contest.entered
    proof the_plot_may_follow(plan, choices, start, row, column)
    chosen.push(plot)
    try_plots(plan, choices, column, edit chosen, edit contest)
    _ = chosen.pop()
    proof one_more_column(plan, start, row, column, plot, before, earlier, contest.entered)
  }

  proof no_other_column(plan, start, before, contest.entered)
}
