// Puts the result into words.
import big { Integer }
import unicode
import ./contest { Contest, Rejection }
import ./direction { Direction, Spot }
import ./division { Division, Plot }
import ./fraction { Fraction }
import ./length { Length }
import ./rounding
import ./search { Request }
import ./sites { Site }

// How measurements are written: in full, or rounded to two places.
pub type Notation = exact | decimal

// All that's printed for a request: the winner or a refusal, and what was tried.
pub fn write(request: Request, contest: Contest, notation: Notation) -> Text {
  if contest.winner is some(best) {
    describe(best, request.field.area, request.sites.all, notation) + tally(contest)
  } else {
    "No valid division was found.\n" + tally(contest) + caveat(request.shares.size)
  }
}

fn describe(division: Division, field_area: Fraction, sites: [Site], notation: Notation) -> Text {
  "Field area: {figure_in(notation, field_area)}\n\n"
    + share_table(division, notation)
    + fence_paragraphs(division, notation)
    + site_lines(division, sites)
    + "Worst shortage: {figure_in(notation, division.worst_shortage())}\n"
}

// A refusal is only final for a single share, which has no fence to move.
fn caveat(share_count: Size) -> Text {
  if share_count == 1 { return "" }
  "\nNot every position of the fences was tried, so this doesn't prove that there is none.\n"
    + "You could try other directions, or slightly different shares.\n"
}

// Says how many divisions were tried, and what became of them.
fn tally(contest: Contest) -> Text {
  var text = "Tried {contest.tried_count().with_noun("division", "divisions")}:\n"
  text.add("  {contest.valid_count.with_commas()} valid\n")
  for reason in Rejection.all {
    count = contest.rejected_count(reason)
    if count > 0 {
      text.add("  {count.with_commas()} rejected because {explanation(reason)}\n")
    }
  }

  text
}

table explanation(reason: Rejection) -> Str {
  :no_land   => "a share gets no land"
  :in_pieces => "a share falls into separate pieces"
  :no_access => "a share lacks road frontage"
  :no_room   => "the sites leave no room for a fence"
}

fn share_table(division: Division, notation: Notation) -> Text {
  var rows: List<List<Text>> = [
    ["Grower", "Share", "Agreed area", "Area", "Surplus or shortage", "Road frontage"],
  ]

  (agreed, areas) = area_columns(division.plots, notation)
  for at, plot in division.plots {
    rows.push([
      plot.share.grower,
      "{plot.share.part}",
      agreed[at],
      areas[at],
      balance(plot.shortage, notation),
      length_in(notation, plot.frontage),
    ])
  }

  "{unicode.format_table(rows, [])}\n"
}

// The agreed areas and the areas. The areas go on the deeds, so even when they're rounded they have
// to add up to the field's. An exact share shows the same figure in both columns, even if that
// isn't its nearest hundredth.
fn area_columns(plots: [Frozen<Plot>], notation: Notation) -> (List<Text>, List<Text>) {
  areas = match notation {
    :exact => plots.map(plot => exact_figure(plot.area))
    :decimal =>
      rounding.hundredths_of_parts(plots.map(plot => plot.area)).map(area => two_places(area))
  }

  agreed = List.filled_by(plots.size, at => {
    if plots[at].shortage.sign() == 0 { areas[at] } else { figure_in(notation, plots[at].agreed) }
  })

  (agreed, areas)
}

fn balance(shortage: Fraction, notation: Notation) -> Text {
  if shortage.sign() > 0 { return "shortage {figure_in(notation, shortage)}" }
  if shortage.sign() < 0 { return "surplus {figure_in(notation, shortage.neg())}" }
  "none"
}

fn fence_paragraphs(division: Division, notation: Notation) -> Text {
  var text = ""
  for at in 1..division.plots.size {
    text.add("Fence {at}, {fence(division.plots[at - 1], division.plots[at], notation)}\n\n")
  }

  text
}

fn fence(behind: Plot, ahead: Plot, notation: Notation) -> Text {
  line = behind.to
  [stretch] = line.stretches else panic("a valid division's fences each have one stretch")
  (back, front) = sides(line.direction)
  "on the line {position_formula(line.direction)} = {line.position}\n"
    + "  between {behind.share.grower} to the {back} and {ahead.share.grower} to the {front}\n"
    + "  from {spot(stretch.from, notation)} to {spot(stretch.to, notation)}"
}

// The compass points behind and ahead of a fence, where x is east and y is north.
fn sides(direction: Direction) -> (Str, Str) {
  match (direction.normal.x.sign(), direction.normal.y.sign()) {
    (0, _) => ("south", "north")
    (_, 0) => ("west", "east")
    (_, 1) => ("south-west", "north-east")
    else => ("north-west", "south-east")
  }
}

fn position_formula(direction: Direction) -> Text {
  (a, b) = (direction.normal.x, direction.normal.y)
  if a.is_zero() { return "y" }
  if b.is_zero() { return "x" }
  "{coefficient(a)}x {if b.sign() > 0 { "+" } else { "-" }} {coefficient(b.abs())}y"
}

fn coefficient(factor: Integer) -> Text {
  if factor.to_int() == 1 { "" } else { "{factor}" }
}

fn spot(place: Spot, notation: Notation) -> Text {
  "({figure_in(notation, place.x)}, {figure_in(notation, place.y)})"
}

fn site_lines(division: Division, sites: [Site]) -> Text {
  var text = ""
  for site in sites {
    text.add("Site {site.name} goes to {division.plots[site.plot_in(division)].share.grower}\n")
  }

  if sites.is_empty() { text } else { text + "\n" }
}

fn figure_in(notation: Notation, value: Fraction) -> Text {
  match notation {
    :exact => exact_figure(value)
    :decimal => two_places(rounding.hundredths(value))
  }
}

// An irrational length has to be rounded in either notation.
fn length_in(notation: Notation, length: Length) -> Text {
  if length.exact() is some(value) { return figure_in(notation, value) }
  rounded = two_places(rounding.hundredths_of_length(length))
  if notation is :exact { "≈ {rounded}" } else { rounded }
}

// Writes "2.5" if two places are enough, and otherwise "2/3 ≈ 0.67".
fn exact_figure(value: Fraction) -> Text {
  hundredths = rounding.hundredths(value)
  rounded = two_places(hundredths)
  is_exact = Fraction.whole(hundredths).equals(value.mul(Fraction.of(100)))
  if is_exact { rounded.without_trailing_zeros() } else { "{value} ≈ {rounded}" }
}

// Writes 250 as "2.50".
fn two_places(hundredths: Integer) -> Text {
  sign = if hundredths.sign() < 0 { "-" } else { "" }
  digits = "{hundredths.abs()}".pad_start(3, '0')
  "{sign}{digits[..digits.size - 2]}.{digits[digits.size - 2..]}"
}
