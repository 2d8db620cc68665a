// What the search's tables hold, and why the divisions that it builds from them are candidates.
part of search

spec fn is_sweep_for(request: Request, sweep: Sweep) -> Bool {
  request.directions.has(sweep.direction)
    and Sweep(request.field, sweep.direction) returns _
    and Sweep(request.field, sweep.direction) == sweep
}

spec fn positions_of(lines: [Frozen<Line>]) -> [Integer] { lines.map(line => line.position) }

spec fn are_lines_after(
  behind: [Share],
  request: Request,
  sweep: Sweep,
  lines: [Frozen<Line>],
) -> Bool {
  behind.size <= max_shares
    and stops_after(behind, request, sweep) returns _
    and stops_after(behind, request, sweep) == positions_of(lines)
    and every line in lines { is_line_of(sweep, line) }
}

spec fn are_lines_for(request: Request, sweep: Sweep, lines: [List<Frozen<Line>>]) -> Bool {
  lines.size == 1 << request.shares.size and every group in 0..lines.size {
    are_lines_after(members_of(group, request.shares), request, sweep, lines[group])
  }
}

spec fn is_plot_for(
  request: Request,
  sweep: Sweep,
  lines: [List<Frozen<Line>>],
  key: PlotKey,
  plot: Frozen<Plot>,
) -> Bool {
  key.share < request.shares.size
    and key.behind < lines.size
    and with_share(key.behind, key.share) < lines.size
    and lines[key.behind].get(key.from) == plot.from
    and lines[with_share(key.behind, key.share)].get(key.to) == plot.to
    and plot.share == request.shares[key.share]
    and is_measured(request, sweep, plot)
}

spec fn with_share(group: Group, share: Int) -> Group {
  require 0 <= share < max_shares
  claim every other in 0..max_shares {
    has_share(result, other) == (other == share or has_share(group, other))
  }

  group | (1 << share)
}

spec fn is_group_of(group: Group, shares: [Share], plots: [Frozen<Plot>]) -> Bool {
  shares.size <= max_shares
    and every at, share in shares { has_share(group, at) == is_placed(share, plots) }
}

proof fn members_are_placed(group: Group, shares: [Share], plots: [Frozen<Plot>]) {
  require is_group_of(group, shares, plots)
  claim members_of(group, shares) == placed(shares, plots)

  if shares.size > 0 { members_are_placed(group, shares[..shares.size - 1], plots) }
}

// The plots `chosen` are for the shares in `behind`, and end at `lines[behind][from]`.
spec fn Search.could_be_at(self, chosen: [Frozen<Plot>], behind: Group, from: Size) -> Bool {
  is_start(@request, @sweep, chosen)
    and is_group_of(behind, @shares, chosen)
    and behind < @lines.size
    and from < @lines[behind].size
    and is_end_of(chosen, @sweep, @lines[behind][from])
}

spec fn Search.has_come_to(self, behind: Group, from: Size) -> Bool {
  @could_be_at(@chosen, behind, from)
}

proof fn the_first_line(request: Request, sweep: Sweep, lines: [List<Frozen<Line>>]) {
  require are_lines_for(request, sweep, lines)
  claim lines[0].size == 1 and is_end_of([], sweep, lines[0][0])

  members_are_placed(0, request.shares, [])
  prove are_lines_after([], request, sweep, lines[0])
}

proof fn the_plot_may_follow(search: Search, key: PlotKey, plot: Frozen<Plot>) {
  require search.has_come_to(key.behind, key.from)
  require is_plot_for(search.request, search.sweep, search.lines, key, plot)
  require not has_share(key.behind, key.share)
  claim search.could_be_at(search.chosen + [plot], with_share(key.behind, key.share), key.to)
  claim may_follow(search.request, search.sweep, search.chosen, plot)
  claim is_rising(positions_of(search.lines[with_share(key.behind, key.share)]))

  (grown, longer) = (with_share(key.behind, key.share), search.chosen + [plot])
  prove is_group_of(grown, search.shares, longer)
  members_are_placed(grown, search.shares, longer)
  prove are_lines_after(
    placed(search.shares, longer),
    search.request,
    search.sweep,
    search.lines[grown],
  )
  prove may_follow(search.request, search.sweep, search.chosen, plot)
  prove every at in 0..search.chosen.size { longer[..at] == search.chosen[..at] }
  prove longer[..search.chosen.size] == search.chosen
}

proof fn a_start_fits_together(request: Request, sweep: Sweep, plots: [Frozen<Plot>]) {
  require is_start(request, sweep, plots)
  claim fit_together(plots)
  claim every plot in plots { plot.from.direction == sweep.direction }

  prove every at, plot in plots {
    plot.from.direction == sweep.direction
      and plot.to.direction == sweep.direction
      and (at == 0 or plot.from == plots[at - 1].to)
      and request.shares.has(plot.share)
      and not is_placed(plot.share, plots[..at])
  }

  prove every one in request.shares {
    every other in request.shares { one == other or one.grower != other.grower }
  }
}
