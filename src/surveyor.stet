// Measures plots in one direction. Most lines and plots are used by many divisions, and are only
// worked out once.
import big { Integer }
import ./division { Line, Plot, Share, Terms }
import ./sweep { Sweep }

pub type Surveyor {
  pub readonly sweep: Sweep,
  pub readonly terms: Terms,
  pub readonly shares: List<Share>,
  known_lines: Map<Integer, Frozen<Line>> = Map(),
  known_plots: Map<PlotKey, Frozen<Plot>> = Map(),
}
  claim every position, line in @known_lines {
    line.position == position and is_line_of(@sweep, line)
  }

  claim every key, plot in @known_plots {
    key.share < @shares.size
      and is_plot_for(@shares[key.share], key.from, key.to, plot)
      and is_measured(@sweep, @terms, plot)
  }

type PlotKey { share: Size, from: Integer, to: Integer }

pub spec fn is_line_of(sweep: Sweep, line: Line) -> Bool {
  Line.at(sweep, line.position) returns _ and Line.at(sweep, line.position) == line
}

pub spec fn is_measured(sweep: Sweep, terms: Terms, plot: Plot) -> Bool {
  is_line_of(sweep, plot.from)
    and is_line_of(sweep, plot.to)
    and Plot(sweep, terms, plot.share, plot.from, plot.to) returns _
    and Plot(sweep, terms, plot.share, plot.from, plot.to) == plot
}

pub spec fn is_plot_for(share: Share, from: Integer, to: Integer, plot: Plot) -> Bool {
  plot.share == share and plot.from.position == from and plot.to.position == to
}

pub fn Surveyor.new(take sweep: Sweep, take terms: Terms, take shares: List<Share>) -> Surveyor {
  Surveyor { sweep, terms, shares }
}

// One share's plots, with a row for each position where it may begin, and a column for each where
// it may end.
pub type Choices = List<List<Frozen<Plot>>>

pub spec fn are_choices_for(
  sweep: Sweep,
  terms: Terms,
  share: Share,
  starts: [Integer],
  ends: [Integer],
  rows: [List<Frozen<Plot>>],
) -> Bool {
  rows.size == starts.size
    and every at, row in rows { is_row_for(sweep, terms, share, starts[at], ends, row) }
}

pub spec fn is_row_for(
  sweep: Sweep,
  terms: Terms,
  share: Share,
  from: Integer,
  ends: [Integer],
  row: [Frozen<Plot>],
) -> Bool {
  row.size == ends.size and every at, plot in row {
    is_plot_for(share, from, ends[at], plot) and is_measured(sweep, terms, plot)
  }
}

pub spec fn Surveyor.is_like(self, other: Surveyor) -> Bool {
  @sweep == other.sweep and @terms == other.terms and @shares == other.shares
}

pub fn Surveyor.choices(edit self, share: Size, starts: [Integer], ends: [Integer]) -> Choices {
  require share < @shares.size
  claim @is_like(old self) and are_choices_for(@sweep, @terms, @shares[share], starts, ends, result)

  var rows = Choices()
  for from in starts {
    var row = List<Frozen<Plot>>()
    for at, to in ends {
      invariant @is_like(old self)
        and is_row_for(@sweep, @terms, @shares[share], from, ends[..at], row)

      row.push(@plot(PlotKey { share, from, to }))
    }

    rows.push(row)
  }

  rows
}

fn Surveyor.plot(edit self, take key: PlotKey) -> Frozen<Plot> {
  require key.share < @shares.size
  claim @is_like(old self) and is_measured(@sweep, @terms, result)
  claim is_plot_for(@shares[old key.share], old key.from, old key.to, result)

  if @known_plots.get(key) is some(known) { return known }

  (from, to) = (@line(key.from), @line(key.to))
  plot = Frozen.of(Plot(@sweep, @terms, @shares[key.share], from, to))
  @known_plots[key] = plot
  plot
}

fn Surveyor.line(edit self, position: Integer) -> Frozen<Line> {
  claim @is_like(old self) and result.position == position and is_line_of(@sweep, result)

  if @known_lines.get(position) is some(known) { return known }

  line = Frozen.of(Line.at(@sweep, position))
  @known_lines[position] = line
  line
}
