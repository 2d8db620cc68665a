// Why each combination of the lines' stops is entered once, and nothing else.
part of search

// One order of the shares, and the stops for each line around their plots.
spec data Plan { request: Request, sweep: Sweep, order: List<Int>, stops: List<List<Integer>> }

spec fn Plan.is_sound(self) -> Bool {
  is_order_for(@request, @order) and @stops.size == @order.size + 1
}

spec fn Plan.begins_with(self, choices: [Choices]) -> Bool {
  @is_sound() and choices.size <= @order.size and every at, rows in choices {
    are_choices_for(
      @sweep,
      terms_of(@request),
      @request.shares[@order[at]],
      @stops[at],
      @stops[at + 1],
      rows,
    )
  }
}

spec fn Plan.is_met_by(self, choices: [Choices]) -> Bool {
  @begins_with(choices) and choices.size == @order.size
}

spec fn Plan.allows(self, positions: [Integer]) -> Bool {
  positions.size == @stops.size and every line, position in positions { @stops[line].has(position) }
}

// The plot may be number `at` of a division.
spec fn Plan.fits(self, at: Int, plot: Plot) -> Bool {
  @is_sound()
    and 0 <= at < @order.size
    and plot.share == @request.shares[@order[at]]
    and @stops[at].has(plot.from.position)
    and @stops[at + 1].has(plot.to.position)
    and is_measured(@sweep, terms_of(@request), plot)
}

// A division may begin with these plots, which end at stop number `row`.
spec fn Plan.has_come_to(self, start: [Frozen<Plot>], row: Int) -> Bool {
  @is_sound()
    and @stops[0].size == 1
    and (every each in @stops { is_rising(each) })
    and start.size <= @order.size
    and 0 <= row < @stops[start.size].size
    and (start.size == 0 or start[start.size - 1].to.position == @stops[start.size][row])
    and every at, plot in start {
      @fits(at, plot) and (at == 0 or plot.from.position == start[at - 1].to.position)
    }
}

spec fn Plan.completes(self, start: [Frozen<Plot>], division: Division) -> Bool {
  division.plots.size == @order.size
    and start.is_prefix_of(division.plots)
    and every at, plot in division.plots { @fits(at, plot) }
}

spec fn Plan.covers(self, start: [Frozen<Plot>], before: [Division], now: [Division]) -> Bool {
  opaque
  every division: Division {
    now.count_of(division) == before.count_of(division) + once_if(@completes(start, division))
  }
}

// Plot number `at` ends at one of the first `count` stops.
spec fn Plan.ends_early(self, division: Division, at: Int, count: Int) -> Bool {
  0 <= at < division.plots.size and at + 1 < @stops.size and any column, stop in @stops[at + 1] {
    column < count and stop == division.plots[at].to.position
  }
}

spec fn Plan.covers_columns(
  self,
  start: [Frozen<Plot>],
  count: Int,
  before: [Division],
  now: [Division],
) -> Bool {
  opaque
  every division: Division {
    now.count_of(division)
      == before.count_of(division)
        + once_if(@completes(start, division) and @ends_early(division, start.size, count))
  }
}

proof fn a_plan_is_an_order_and_its_stops(plan: Plan, division: Division) {
  require plan.is_sound()
  claim plan.completes([], division)
    == (is_laid_out(plan.request, plan.sweep, division)
      and order_of(plan.request, division) == plan.order
      and plan.allows(positions_of(division)))

  a_division_has_an_order(plan.request, plan.sweep, division)
}

proof fn a_start_fits_together(plan: Plan, plots: [Frozen<Plot>], row: Int) {
  require plan.has_come_to(plots, row)
  claim fit_together(plots)

  prove every at, plot in plots {
    plot.from.direction == plan.sweep.direction
      and plot.to.direction == plan.sweep.direction
      and (at == 0 or plot.from == plots[at - 1].to)
  }

  prove every at, plot in plots {
    every earlier in 0..at { plots[earlier].share.grower != plot.share.grower }
  }
}

proof fn a_whole_division_covers_itself(
  plan: Plan,
  division: Division,
  row: Int,
  before: [Division],
) {
  require plan.has_come_to(division.plots, row) and division.plots.size == plan.order.size
  claim plan.covers(division.plots, before, before + [division])

  prove every other: Division { plan.completes(division.plots, other) == (other == division) }
}

proof fn no_column_yet(
  plan: Plan,
  choices: [Choices],
  start: [Frozen<Plot>],
  row: Int,
  entered: [Division],
) {
  require plan.is_met_by(choices) and plan.has_come_to(start, row) and start.size < choices.size
  claim plan.covers_columns(start, 0, entered, entered)
  claim row < choices[start.size].size
    and choices[start.size][row].size == plan.stops[start.size + 1].size
}

proof fn the_plot_may_follow(
  plan: Plan,
  choices: [Choices],
  start: [Frozen<Plot>],
  row: Int,
  column: Int,
) {
  require plan.is_met_by(choices) and plan.has_come_to(start, row) and start.size < choices.size
  require row < choices[start.size].size and 0 <= column < choices[start.size][row].size
  claim plan.has_come_to(start + [choices[start.size][row][column]], column)

  (at, plot) = (start.size, choices[start.size][row][column])
  prove is_plot_for(
    plan.request.shares[plan.order[at]],
    plan.stops[at][row],
    plan.stops[at + 1][column],
    plot,
  )
  prove plan.fits(at, plot)
}

// A plot is settled by its share and the positions of its lines.
proof fn only_one_plot_fits(sweep: Sweep, terms: Terms, one: Frozen<Plot>, other: Frozen<Plot>) {
  claim if is_measured(sweep, terms, one)
      and is_measured(sweep, terms, other)
      and is_plot_for(one.share, one.from.position, one.to.position, other) {
    one == other
  }
}

proof fn one_more_column(
  plan: Plan,
  start: [Frozen<Plot>],
  row: Int,
  column: Int,
  plot: Frozen<Plot>,
  before: [Division],
  earlier: [Division],
  now: [Division],
) {
  require plan.has_come_to(start, row) and plan.has_come_to(start + [plot], column)
  require plan.covers_columns(start, column, before, earlier)
    and plan.covers(start + [plot], earlier, now)
  claim plan.covers_columns(start, column + 1, before, now)

  (at, stops) = (start.size, plan.stops[start.size + 1])
  prove (start + [plot])[at] == plot
    and plan.fits(at, plot)
    and plot.to.position == stops[column]
    and is_rising(stops)
  prove every division: Division {
    plan.completes(start + [plot], division)
      == (plan.completes(start, division) and division.plots[at].to.position == stops[column])
  } by {
    if plan.completes(start, division) {
      prove plan.fits(at, division.plots[at])
      prove division.plots[at].from.position == plot.from.position
      only_one_plot_fits(plan.sweep, terms_of(plan.request), plot, division.plots[at])
    }
  }

  prove every division: Division {
    if plan.completes(start, division) {
      once_if(plan.ends_early(division, at, column + 1))
        == once_if(plan.ends_early(division, at, column))
          + once_if(division.plots[at].to.position == stops[column])
    }
  }
}

proof fn no_other_column(plan: Plan, start: [Frozen<Plot>], before: [Division], now: [Division]) {
  require plan.is_sound() and start.size < plan.order.size
  require plan.covers_columns(start, plan.stops[start.size + 1].size, before, now)
  claim plan.covers(start, before, now)
}
