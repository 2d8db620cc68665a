// Tries every direction and every order of the shares, with each fence at each unbarred whole
// position that's at most one step from its aim, or else pinned on either side of what bars it.
import big { Integer }
import ./aiming { Aimer, Ground }
import ./contest { Contest }
import ./direction { Direction }
import ./division {
  Division, Line, Plot, Share, Terms, areas, fit_together, gives_access, is_valid, no_land_is_lost,
}
import ./fairness {
  are_equally_fair, does_better, is_as_fair, leaves_nobody_needlessly_short,
  the_fairer_leaves_nobody_needlessly_short,
}
import ./field { Field }
import ./fraction { Fraction, add_up_to, at_most, is_same }
import ./group { max_shares, part_for, total_part }
import ./precedence { Listing, comes_before, rank }
import ./sites { Sites }
import ./surveyor { Choices, Surveyor, is_measured }
import ./sweep { Sweep }

part candidates, promises, proofs/promises

pub type Shares = List<Share>
  where 1 <= it.size <= max_shares,
    makes_a_whole(it),
    every at, share in it {
      every earlier in it[..at] { earlier.grower != share.grower }
    }

fn makes_a_whole(shares: [Share]) -> Bool {
  claim result == (part_for(shares).top == part_for(shares).bottom)

  total_part(shares).equals(Fraction.of(1))
}

pub type Directions = List<Direction>
  where every at, direction in it { not it[..at].has(direction) }

// What the growers ask for.
pub data Request {
  field: Field,
  directions: Directions,
  shares: Shares,
  least_frontage: Fraction,
  sites: Sites = Sites {},
}
  where every site in sites.all {
    site.keeper is none or shares.any(share => site.keeper == share.grower)
  }

pub fn divide(request: Request) -> Contest {
  // It tries every candidate and nothing else, once each.
  claim every division: Division {
    result.tried.count_of(division) == if is_candidate(request, division) { 1 } else { 0 }
  }

  claim if result.winner is some(best) { keeps_the_promises(request, best) }
  claim every division: Division {
    if is_candidate(request, division) and is_valid(division) {
      result.winner is some(best) and (best == division or beats(request, best, division))
    }
  }

  claim every division: Division {
    if is_candidate(request, division) and is_valid(division) {
      result.winner is some(best) and spares_whom_it_can(best, division)
    }
  }

  var contest = Contest(Listing { directions: request.directions, shares: request.shares })
  for direction in request.directions {
    var search = Search(request, direction)
    search.try_orders([], edit contest)
  }

  proof the_winner_spares_whom_it_can(contest)
  contest
}

// The search in one direction.
type Search { aimer: Aimer, surveyor: Surveyor }

fn Search.new(request: Request, direction: Direction) -> Search {
  ground = Ground(request.field, request.shares, request.sites, direction)
  terms = Terms { field_area: request.field.area, least_frontage: request.least_frontage }
  surveyor = Surveyor(ground.sweep, terms, request.shares)
  Search { aimer: Aimer(ground), surveyor }
}

// Tries every order of the shares' numbers that begins with `start`.
fn Search.try_orders(edit self, start: [Int], edit contest: Contest) {
  count = @surveyor.shares.size
  if start.size == count {
    return @try_pins(start, @aimer.ground.first_pins(), edit contest)
  }

  for share in 0..count {
    if not start.has(share) { @try_orders(start + [share], edit contest) }
  }
}

// Tries all that these pins lead to.
fn Search.try_pins(edit self, order: [Int], pins: [Integer?], edit contest: Contest) {
  match @aimer.next_step(order, pins) {
    :no_land => contest.reject(:no_land)
    :combine(stops) => {
      var choices = List<Choices>(), chosen = List<Frozen<Plot>>()
      for at, share in order {
        choices.push(@surveyor.choices(share, stops[at], stops[at + 1]))
      }

      try_plots(choices, 0, edit chosen, edit contest)
    }
    :pin(fence, detours) => {
      if detours.is_empty() { contest.reject(:no_room) }
      for position in detours {
        var pinned = copy pins
        pinned[fence] = position
        @try_pins(order, pinned, edit contest)
      }
    }
  }
}

// Enters every division that begins with the chosen plots, and goes on from `row` of the next
// share's choices.
fn try_plots(
  choices: [Choices],
  row: Size,
  edit chosen: List<Frozen<Plot>>,
  edit contest: Contest,
) {
  if chosen.size == choices.size { return contest.enter(Division(chosen)) }

  for column, plot in choices[chosen.size][row] {
    chosen.push(plot)
    try_plots(choices, column, edit chosen, edit contest)
    _ = chosen.pop()
  }
}
