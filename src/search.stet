// Tries every direction and every order of the shares, with each fence at each whole position
// that's at most one step from its exact place.
import big { Integer }
import ./contest { Contest }
import ./direction { Direction }
import ./division {
  Division, Line, Plot, Share, Terms, areas, fit_together, gives_access, is_valid, no_land_is_lost,
}
import ./fairness {
  are_equally_fair, does_better, is_as_fair, leaves_nobody_needlessly_short,
  the_fairer_leaves_nobody_needlessly_short,
}
import ./field { Field }
import ./fraction { Fraction, add_up_to, at_most, is_same }
import ./group { Group, has_share, max_shares, members, members_of, part_for, total_part }
import ./precedence { Listing, comes_before, rank }
import ./sweep { Sweep }

part candidates, promises, proofs/search, proofs/coverage, proofs/promises

pub type Shares = List<Share>
  where 1 <= it.size <= max_shares,
    makes_a_whole(it),
    every at, share in it {
      every earlier in it[..at] { earlier.grower != share.grower }
    }

fn makes_a_whole(shares: [Share]) -> Bool {
  claim result == (part_for(shares).top == part_for(shares).bottom)

  total_part(shares).equals(Fraction.of(1))
}

pub type Directions = List<Direction>
  where every at, direction in it { not it[..at].has(direction) }

// What the growers ask for.
pub data Request { field: Field, directions: Directions, shares: Shares, least_frontage: Fraction }

pub fn divide(request: Request) -> Contest {
  // It tries every candidate and nothing else, once each, in the order that settles ties.
  claim every division: Division {
    result.tried.has(division) == is_candidate(request, division)
  }

  claim are_in_order(request, result.tried)

  claim if result.winner is some(best) { keeps_the_promises(request, best) }
  claim every division: Division {
    if is_candidate(request, division) and is_valid(division) {
      result.winner is some(best) and (best == division or beats(request, best, division))
    }
  }

  claim every division: Division {
    if is_candidate(request, division) and is_valid(division) {
      result.winner is some(best) and spares_whom_it_can(best, division)
    }
  }

  var contest = Contest(Listing { directions: request.directions, shares: request.shares })
  for at, direction in request.directions {
    invariant covers_directions(request, contest.tried, at)

    spec earlier = contest.tried
    var search = Search(request, direction)
    search.extend(0, 0, edit contest)
    proof one_more_direction(request, search.sweep, at, earlier, since(earlier, contest.tried))
  }

  proof if contest.winner is some(best) { a_valid_candidate_keeps_the_promises(request, best) }
  proof the_winner_beats_the_rest(request, contest)
  proof the_winner_spares_whom_it_can(contest)
  contest
}

// The search in one direction. A fence's place depends on which shares are behind it, and not on
// their order, so most lines and plots are used by many divisions and are only worked out once.
type Search {
  request: ProofOnly<Request>,
  sweep: Sweep,
  terms: Terms,
  shares: Shares,
  lines: List<List<Frozen<Line>>>,  // For each group, the lines that may have it behind them.
  known_plots: Map<PlotKey, Frozen<Plot>> = Map(),
  chosen: List<Frozen<Plot>> = [],  // The plots so far of the division that's being built.
}
  claim is_sweep_for(@request, @sweep)
    and @shares == @request.shares
    and @terms == terms_of(@request)
  claim are_lines_for(@request, @sweep, @lines)
  claim every key, plot in @known_plots { is_plot_for(@request, @sweep, @lines, key, plot) }

// `from` and `to` are positions in the lists of lines for `behind`, without and with `share`.
type PlotKey { behind: Group, share: Size, from: Size, to: Size }

fn Search.new(request: Request, direction: Direction) -> Search {
  proved require request.directions.has(direction)
  claim result.request == request and result.sweep.direction == direction and result.chosen == []
  claim result.has_come_to(0, 0)

  sweep = Sweep(request.field, direction)
  terms = Terms { field_area: request.field.area, least_frontage: request.least_frontage }
  lines = List.filled_by(1 << request.shares.size, group => lines_after(group, request, sweep))
  proof the_first_line(request, sweep, lines)
  Search { request: proof_only(request), sweep, terms, shares: request.shares, lines }
}

fn lines_after(group: Group, request: Request, sweep: Sweep) -> List<Frozen<Line>> {
  claim are_lines_after(members_of(group, request.shares), request, sweep, result)

  behind = members(group, request.shares)
  stops_after(behind, request, sweep).map(position => Frozen.of(Line.at(sweep, position)))
}

// The positions that are tried for a line that has the shares `behind` on its lower side.
fn stops_after(behind: [Share], request: Request, sweep: Sweep) -> List<Integer> {
  claim if behind.is_empty() { result == [sweep.first] }
  claim if behind.size == request.shares.size { result == [sweep.last] }
  claim is_rising(result)
  claim if behind.size < request.shares.size
      and is_some_of_the_field(behind)
      and sweep.field_area == request.field.area {
    are_near_for(behind, request, sweep, result)
  }

  if behind.is_empty() { return [sweep.first] }
  if behind.size == request.shares.size { return [sweep.last] }

  area = total_part(behind).mul(request.field.area)
  proof an_agreed_area_is_within_the_field(behind, request, area)
  sweep.positions_near(area)
}

// Enters every division that begins with the chosen plots, which end at `lines[behind][from]`.
fn Search.extend(edit self, behind: Group, from: Size, edit contest: Contest) {
  proved require @has_come_to(behind, from)
  claim identical(self, Search { ..old self, known_plots: @known_plots })
  claim (old contest.tried).is_prefix_of(contest.tried)
  claim covers(@request, @sweep, @chosen, since(old contest.tried, contest.tried))

  spec (request, sweep, start, before) = (@request, @sweep, @chosen, contest.tried)
  if @chosen.size == @shares.size {
    proof a_start_fits_together(request, sweep, start)
    division = Division(@chosen)
    proof a_whole_division_covers_itself(request, sweep, division)
    return contest.enter(division)
  }

  proof shares_are_placed_one_by_one(request, sweep, start)
  for share in 0..@shares.size {
    invariant identical(self, Search { ..old self, known_plots: @known_plots })

    // Every division whose next plot is for an earlier share has been entered, and no other.
    invariant covers_so_far(request, sweep, start, since(before, contest.tried), share, [])

    if has_share(behind, share) {
      proof a_placed_share_is_skipped(request, sweep, start, since(before, contest.tried), share)
      continue
    }

    grown = behind | (1 << share)
    spec stops = positions_of(@lines[grown])
    for to in 0..@lines[grown].size {
      invariant covers_so_far(
        request,
        sweep,
        start,
        since(before, contest.tried),
        share,
        stops[..to],
      )

      key = PlotKey { behind, share, from, to }
      plot = @plot(key)
      proof the_plot_may_follow(self, key, plot)
      spec (next, earlier) = (plot, contest.tried)
      @chosen.push(plot)
      @extend(grown, to, edit contest)
      _ = @chosen.pop()
      proof one_more_stop(
        request,
        sweep,
        start,
        next,
        share,
        stops,
        to,
        since(before, earlier),
        since(earlier, contest.tried),
      )
    }

    proof no_other_stop(self, behind, from, share, since(before, contest.tried))
  }

  proof no_other_share(request, sweep, start, since(before, contest.tried))
}

fn Search.plot(edit self, key: PlotKey) -> Frozen<Plot> {
  claim identical(self, Search { ..old self, known_plots: @known_plots })
  claim is_plot_for(@request, @sweep, @lines, key, result)

  if @known_plots.get(key) is some(known) { return known }

  from = @lines[key.behind][key.from]
  to = @lines[key.behind | (1 << key.share)][key.to]
  plot = Frozen.of(Plot(@sweep, @terms, @shares[key.share], from, to))
  @known_plots[key] = plot
  plot
}
