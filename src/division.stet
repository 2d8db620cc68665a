// One way to divide the field, and the rules that it has to meet.
import big { Integer }
import ./direction { Direction }
import ./fairness { does_better, is_as_fair, sort_worst_first, the_worst_comes_first, worst_first }
import ./fraction { Fraction, add_up_to, at_most, at_most_is_transitive, is_difference, one_more }
import ./length { Length }
import ./sweep { Stretch, Sweep }

pub data Share { grower: Text, part: Fraction } where part.sign() > 0

// A place where the moving fence stops. At either end of the field it has no stretches.
pub data Line {
  direction: Direction,
  position: Integer,
  area_behind: Fraction,
  stretches: List<Stretch>,
}

pub fn Line.at(sweep: Sweep, position: Integer) -> Line {
  claim result.direction == sweep.direction and result.position == position
  claim result.area_behind == sweep.area_behind(position)

  Line {
    direction: sweep.direction,
    position,
    area_behind: sweep.area_behind(position),
    stretches: sweep.stretches_at(position),
  }
}

// The land between two lines, given to one grower.
pub type Plot {
  pub readonly share: Share,
  pub readonly from: Frozen<Line>,
  pub readonly to: Frozen<Line>,
  pub readonly agreed: Fraction,
  pub readonly area: Fraction,
  pub readonly shortage: Fraction,  // A surplus is below zero.
  pub readonly frontage: Length,
  pub readonly has_access: Bool,
}
  claim is_difference(@area, @to.area_behind, @from.area_behind)
  claim is_difference(@shortage, @agreed, @area)

  // However little frontage the growers ask for, nobody is left with none.
  claim if @has_access { @frontage.is_above_zero() }

// What every plot is measured against.
pub data Terms { field_area: Fraction, least_frontage: Fraction }

pub spec fn gives_access(frontage: Length, least: Fraction) -> Bool {
  frontage.is_above_zero() and frontage.reaches(least.top(), least.bottom())
}

pub fn Plot.new(
  sweep: Sweep,
  terms: Terms,
  share: Share,
  from: Frozen<Line>,
  to: Frozen<Line>,
) -> Plot {
  claim result.agreed.top() == share.part.top() * terms.field_area.top()
  claim result.agreed.bottom() == share.part.bottom() * terms.field_area.bottom()
  claim result.has_access == gives_access(result.frontage, terms.least_frontage)

  agreed = share.part.mul(terms.field_area)
  area = to.area_behind.sub(from.area_behind)
  frontage = sweep.frontage_between(from.position, to.position)
  has_access = not frontage.is_zero() and frontage.is_at_least(terms.least_frontage)
  Plot { share, from, to, agreed, area, shortage: agreed.sub(area), frontage, has_access }
}

// The plots in order across the field.
pub type Division { pub readonly plots: List<Frozen<Plot>> } where plots.size > 0
  claim fit_together(@plots)

// Each plot begins where the last one ends, all the lines are parallel, and nobody has two plots.
pub spec fn fit_together(plots: [Frozen<Plot>]) -> Bool {
  every at, plot in plots {
    (at == 0 or plot.from == plots[at - 1].to)
      and plot.from.direction == plots[0].from.direction
      and plot.to.direction == plots[0].from.direction
      and every earlier in plots[..at] { earlier.share.grower != plot.share.grower }
  }
}

pub fn Division.new(take plots: List<Frozen<Plot>>) -> Division {
  proved require fit_together(plots)
  claim result.plots == old plots

  Division { plots }
}

pub spec fn Division.direction(self) -> Direction { @plots[0].from.direction }

pub spec fn areas(plots: [Frozen<Plot>]) -> [Fraction] { plots.map(plot => plot.area) }

// If nothing is behind the first line, the plots as far as any line add up to what's behind that.
pub proof fn no_land_is_lost(division: Division, count: Int) {
  require division.plots[0].from.area_behind.top() == 0 and 1 <= count <= division.plots.size
  claim add_up_to(areas(division.plots[..count]), division.plots[count - 1].to.area_behind)

  (earlier, last) = (division.plots[..count - 1], division.plots[count - 1])
  if count > 1 { no_land_is_lost(division, count - 1) }
  one_more(areas(earlier), last.from.area_behind, last.area, last.to.area_behind)
}

// The largest shortage among the first `count` plots.
spec fn Division.worst_among(self, count: Int) -> Fraction {
  require 1 <= count <= @plots.size
  claim any at in 0..count { @plots[at].shortage == result }
  claim every at in 0..count { at_most(@plots[at].shortage, result) }

  last = @plots[count - 1].shortage
  if count == 1 { return last }
  earlier = @worst_among(count - 1)
  if at_most(last, earlier) { return earlier }

  prove every at in 0..count - 1 { at_most(@plots[at].shortage, last) } by {
    at_most_is_transitive(@plots[at].shortage, earlier, last)
  }

  last
}

pub spec fn Division.worst(self) -> Fraction { @worst_among(@plots.size) }

// Call this on valid divisions only. A fence with many stretches gives areas with very long
// denominators, which are slow to compare.
pub fn Division.worst_shortage(self) -> Fraction {
  claim result == @worst()

  var worst = 0
  for at in 1..@plots.size {
    // `worst` is the plot with the largest shortage so far.
    invariant 0 <= worst < at and @plots[worst].shortage == @worst_among(at)

    if @plots[worst].shortage.is_below(@plots[at].shortage) { worst = at }
  }

  @plots[worst].shortage
}

// Each grower's shortage, from the worst down.
pub spec fn Division.shortages(self) -> [Fraction] {
  worst_first(@plots.map(plot => plot.shortage))
}

// This too is for valid divisions only.
pub fn Division.list_shortages(self) -> List<Fraction> {
  claim result == @shortages()

  sort_worst_first(@plots.map(plot => plot.shortage))
}

// The worst shortage heads the list, so no later place can make up for it.
pub proof fn the_worst_counts_first(one: Division, other: Division) {
  claim if is_as_fair(one.shortages(), other.shortages()) { at_most(one.worst(), other.worst()) }
  claim if any plot in other.plots { not at_most(plot.shortage, one.shortages()[0]) } {
    does_better(one.shortages(), other.shortages())
  }

  the_worst_comes_first(one.plots.map(plot => plot.shortage))
  the_worst_comes_first(other.plots.map(plot => plot.shortage))
  (first, second) = (one.shortages()[0], other.shortages()[0])
  prove at_most(one.worst(), first) and at_most(second, other.worst())
  at_most_is_transitive(one.worst(), first, second)
  at_most_is_transitive(one.worst(), second, other.worst())
  prove every plot in other.plots { at_most(plot.shortage, first) or not at_most(second, first) }
}

pub spec fn is_valid(division: Division) -> Bool {
  every plot in division.plots {
    plot.area.top() > 0 and plot.to.stretches.size <= 1 and plot.has_access
  }
}

pub type BrokenRule = no_land | in_pieces | no_access

// Returns the first rule that the division breaks.
//
// The field has no holes, so each stretch of fence cuts one piece of it in two. Each fence has at
// least one stretch, and each plot at least one piece. So every plot is in one piece just when no
// fence has a second stretch.
pub fn Division.broken_rule(self) -> BrokenRule? {
  claim (result is none) == is_valid(self)

  if @plots.any(plot => plot.area.sign() <= 0) { return :no_land }
  if @plots.any(plot => plot.to.stretches.size > 1) { return :in_pieces }
  if @plots.any(plot => not plot.has_access) { return :no_access }
  none
}
