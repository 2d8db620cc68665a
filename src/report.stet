// Puts the result into words.
import big { Integer }
import unicode
import ./contest { Contest, Rejection }
import ./direction { Direction, Spot }
import ./division { Division, Plot }
import ./fraction { Fraction }
import ./length { Length }
import ./rounding
import ./sites { Site }

// How measurements are written: in full, or rounded to two places.
pub type Notation = exact | decimal

pub fn describe(
  division: Division,
  field_area: Fraction,
  sites: [Site],
  notation: Notation,
) -> Text {
  var rows: List<List<Text>> = [
    ["Grower", "Share", "Agreed area", "Area", "Surplus or shortage", "Road frontage"],
  ]

  areas = area_column(division.plots.map(plot => plot.area), notation)
  for at, plot in division.plots {
    // An exact share shows one area, even if that wasn't rounded to the nearest hundredth.
    agreed = if plot.shortage.sign() == 0 { areas[at] } else { figure(plot.agreed, notation) }
    rows.push([
      plot.share.grower,
      "{plot.share.part}",
      agreed,
      areas[at],
      balance(plot.shortage, notation),
      length_text(plot.frontage, notation),
    ])
  }

  var text = "Field area: {figure(field_area, notation)}\n\n{unicode.format_table(rows, [])}\n"
  for at in 1..division.plots.size {
    text.add("Fence {at}, {fence(division.plots[at - 1], division.plots[at], notation)}\n\n")
  }

  for site in sites {
    text.add("Site {site.name} goes to {division.plots[site.plot_in(division)].share.grower}\n")
  }

  if not sites.is_empty() { text.add("\n") }
  text + "Worst shortage: {figure(division.worst_shortage(), notation)}\n"
}

// Says that no division was valid. That's only final for a single share, which has no fence to
// move.
pub fn refusal(contest: Contest, share_count: Size) -> Text {
  text = "No valid division was found.\n{tally(contest)}"
  if share_count == 1 { return text }
  "{text}\n"
    + "Not every position of the fences was tried, so this doesn't prove that there is none.\n"
    + "You could try other directions, or slightly different shares.\n"
}

// Says how many divisions were tried, and what became of them.
pub fn tally(contest: Contest) -> Text {
  var text = "Tried {contest.tried_count().with_noun("division", "divisions")}:\n"
  text.add("  {contest.valid_count.with_commas()} valid\n")
  for reason in Rejection.all {
    count = contest.rejected_count(reason)
    if count > 0 {
      text.add("  {count.with_commas()} rejected because {explanation(reason)}\n")
    }
  }

  text
}

table explanation(reason: Rejection) -> Str {
  :no_land   => "a share gets no land"
  :in_pieces => "a share falls into separate pieces"
  :no_access => "a share lacks road frontage"
  :no_room   => "the sites leave no room for a fence"
}

// The areas go on the deeds, so even when they're rounded they have to add up to the field's.
fn area_column(areas: [Fraction], notation: Notation) -> List<Text> {
  match notation {
    :exact => areas.map(area => number(area))
    :decimal => rounding.hundredths_of_parts(areas).map(area => decimal(area))
  }
}

fn balance(shortage: Fraction, notation: Notation) -> Text {
  if shortage.sign() > 0 { return "shortage {figure(shortage, notation)}" }
  if shortage.sign() < 0 { return "surplus {figure(shortage.neg(), notation)}" }
  "none"
}

fn fence(behind: Plot, ahead: Plot, notation: Notation) -> Text {
  line = behind.to
  [stretch] = line.stretches else panic("a valid division's fences each have one stretch")
  (back, front) = sides(line.direction)
  "on the line {position_formula(line.direction)} = {line.position}\n"
    + "  between {behind.share.grower} to the {back} and {ahead.share.grower} to the {front}\n"
    + "  from {spot(stretch.from, notation)} to {spot(stretch.to, notation)}"
}

// The compass points behind and ahead of a fence, where x is east and y is north.
fn sides(direction: Direction) -> (Str, Str) {
  match (direction.normal.x.sign(), direction.normal.y.sign()) {
    (0, _) => ("south", "north")
    (_, 0) => ("west", "east")
    (_, 1) => ("south-west", "north-east")
    else => ("north-west", "south-east")
  }
}

fn position_formula(direction: Direction) -> Text {
  (a, b) = (direction.normal.x, direction.normal.y)
  if a.is_zero() { return "y" }
  if b.is_zero() { return "x" }
  "{coefficient(a)}x {if b.sign() > 0 { "+" } else { "-" }} {coefficient(b.abs())}y"
}

fn coefficient(factor: Integer) -> Text {
  if factor.to_int() == 1 { "" } else { "{factor}" }
}

fn spot(place: Spot, notation: Notation) -> Text {
  "({figure(place.x, notation)}, {figure(place.y, notation)})"
}

fn figure(value: Fraction, notation: Notation) -> Text {
  match notation {
    :exact => number(value)
    :decimal => decimal(rounding.hundredths(value))
  }
}

// Writes a decimal if two places are enough, and otherwise a fraction with the nearest such
// decimal.
fn number(value: Fraction) -> Text {
  rounded = rounding.hundredths(value)
  is_exact = Fraction.whole(rounded).equals(value.mul(Fraction.of(100)))
  if is_exact { decimal(rounded).without_trailing_zeros() } else { "{value} ≈ {decimal(rounded)}" }
}

fn length_text(length: Length, notation: Notation) -> Text {
  if length.exact() is some(value) { return figure(value, notation) }
  rounded = decimal(rounding.hundredths_of_length(length))
  if notation is :exact { "≈ {rounded}" } else { rounded }
}

fn decimal(hundredths: Integer) -> Text {
  sign = if hundredths.sign() < 0 { "-" } else { "" }
  digits = "{hundredths.abs()}".pad_start(3, '0')
  "{sign}{digits[..digits.size - 2]}.{digits[digits.size - 2..]}"
}
