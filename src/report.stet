// Puts the result into words.
import big { Integer }
import unicode
import ./contest { Contest }
import ./direction { Direction, Spot }
import ./division { Division, Plot, Rejection }
import ./fraction { Fraction }
import ./length { Length }
import ./rounding
import ./sites { Site }

pub fn describe(division: Division, field_area: Fraction, sites: [Site]) -> Text {
  var rows: List<List<Text>> = [
    ["Grower", "Share", "Agreed area", "Area", "Surplus or shortage", "Road frontage"],
  ]

  for plot in division.plots {
    rows.push([
      plot.share.grower,
      "{plot.share.part}",
      number(plot.agreed),
      number(plot.area),
      balance(plot.shortage),
      length_text(plot.frontage),
    ])
  }

  var text = "Field area: {number(field_area)}\n\n{unicode.format_table(rows, [])}\n"
  for at in 1..division.plots.size {
    text.add("Fence {at}, {fence(division.plots[at - 1], division.plots[at])}\n\n")
  }

  for site in sites {
    text.add("Site {site.name} goes to {division.plots[site.plot_in(division)].share.grower}\n")
  }

  if not sites.is_empty() { text.add("\n") }
  text + "Worst shortage: {number(division.worst_shortage())}\n"
}

// Says how many divisions were tried, and what became of them.
pub fn tally(contest: Contest) -> Text {
  var lines = "", tried = contest.valid_count
  for reason in Rejection.all {
    count = contest.rejected_count(reason)
    tried += count
    if count > 0 {
      lines.add("  {count.with_commas()} rejected because {explanation(reason)}\n")
    }
  }

  "Tried {tried.with_noun("division", "divisions")}:\n  {contest.valid_count.with_commas()} valid\n{lines}"
}

table explanation(reason: Rejection) -> Str {
  :no_land   => "a share gets no land"
  :in_pieces => "a share falls into separate pieces"
  :no_access => "a share lacks road frontage"
  :no_room   => "the sites leave no room for a fence"
}

fn balance(shortage: Fraction) -> Text {
  if shortage.sign() > 0 { return "shortage {number(shortage)}" }
  if shortage.sign() < 0 { return "surplus {number(shortage.neg())}" }
  "none"
}

fn fence(behind: Plot, ahead: Plot) -> Text {
  line = behind.to
  [stretch] = line.stretches else panic("a valid division's fences each have one stretch")
  (back, front) = sides(line.direction)
  "on the line {position_formula(line.direction)} = {line.position}\n"
    + "  between {behind.share.grower} to the {back} and {ahead.share.grower} to the {front}\n"
    + "  from {spot(stretch.from)} to {spot(stretch.to)}"
}

// The compass points behind and ahead of a fence, where x is east and y is north.
fn sides(direction: Direction) -> (Str, Str) {
  match (direction.normal.x.sign(), direction.normal.y.sign()) {
    (0, _) => ("south", "north")
    (_, 0) => ("west", "east")
    (_, 1) => ("south-west", "north-east")
    else => ("north-west", "south-east")
  }
}

fn position_formula(direction: Direction) -> Text {
  (a, b) = (direction.normal.x, direction.normal.y)
  if a.is_zero() { return "y" }
  if b.is_zero() { return "x" }
  "{coefficient(a)}x {if b.sign() > 0 { "+" } else { "-" }} {coefficient(b.abs())}y"
}

fn coefficient(factor: Integer) -> Text {
  if factor.to_int() == 1 { "" } else { "{factor}" }
}

fn spot(place: Spot) -> Text { "({number(place.x)}, {number(place.y)})" }

// Writes a decimal if two places are enough, and otherwise a fraction with the nearest such
// decimal.
fn number(value: Fraction) -> Text {
  rounded = rounding.hundredths(value)
  is_exact = Fraction.whole(rounded).equals(value.mul(Fraction.of(100)))
  if is_exact { decimal(rounded).without_trailing_zeros() } else { "{value} ≈ {decimal(rounded)}" }
}

fn length_text(length: Length) -> Text {
  if length.exact() is some(value) { return number(value) }
  "≈ {decimal(rounding.hundredths_of_length(length))}"
}

fn decimal(hundredths: Integer) -> Text {
  sign = if hundredths.sign() < 0 { "-" } else { "" }
  digits = "{hundredths.abs()}".pad_start(3, '0')
  "{sign}{digits[..digits.size - 2]}.{digits[digits.size - 2..]}"
}
