// Reads what the program printed, as a grower would, and measures the field by the printed fences.
import ./exact_model { Place, Land }
import ./fixtures { small, whole }
import ./fraction { Fraction, total }
import ./model_terms { Layout }
import ./jobs { Job }

fn between(text: Str, before: Str, after: Str) -> Str {
  rest = text.cut_text(before).1 else panic("`{before}` isn't in `{text}`")
  rest.cut_text(after).0
}

fn signed(text: Str) -> Fraction {
  if text.strip_prefix("-") is some(size) { return signed(size).neg() }
  Fraction.parse(text) else panic("`{text}` isn't a number")
}

fn is_rounded(text: Str, value: Fraction) -> Bool {
  error = signed(text).sub(value)
  not Fraction.of(1, 200).is_below(error) and not error.is_below(Fraction.of(-1, 200))
}

// Reads "2.5" or "2/3 ≈ 0.67".
fn exact(text: Str) -> Fraction {
  (value, rounded) = text.cut_text(" ≈ ")
  if rounded is some(decimal) { expect is_rounded(decimal, signed(value)) }
  signed(value)
}

fn surplus(text: Str) -> Fraction {
  if text == "none" { return Fraction.of(0) }
  (word, some(amount)) = text.cut(' ') else panic("`{text}` has no amount")
  expect word is "surplus" | "shortage" and exact(amount).sign() > 0
  if word == "surplus" { exact(amount) } else { exact(amount).neg() }
}

// Reads "x", "y" or "180x - 13y".
fn normal_of(formula: Str) -> (Int, Int) {
  var a = 0, b = 0, sign = 1
  for word in formula.words() {
    if word == "-" { sign = -1 }
    if word.strip_suffix("x") is some(digits) { a = coefficient(digits) }
    if word.strip_suffix("y") is some(digits) { b = sign * coefficient(digits) }
  }

  (a, b)
}

fn coefficient(digits: Str) -> Int {
  if digits.is_empty() { 1 } else { digits.to_int() else panic("`{digits}` isn't a coefficient") }
}

// The vector east and north that a word such as "south-west" stands for.
fn compass(word: Str) -> (Int, Int) {
  (word.count("east") - word.count("west"), word.count("north") - word.count("south"))
}

fn place(text: Str) -> Place {
  (x, some(y)) = text.cut_text(", ") else panic("`{text}` isn't a place")
  Place { x: exact(x), y: exact(y) }
}

type Fence { normal: (Int, Int), position: Int, behind: Text, ahead: Text, ends: List<Place> }

fn Fence.read(paragraph: Str, number: Int) -> Fence {
  [line, sides, ends] = paragraph.lines() else panic("a fence has three lines")
  normal = normal_of(between(line, "Fence {number}, on the line ", " = "))
  position = small(exact(between(line, " = ", "\n")).floor())

  ["between", behind, "to", "the", back, "and", ahead, "to", "the", front] =
    sides.words().list() else panic("`{sides}` doesn't name two neighbours")
  expect compass(front) == (normal.0.sign(), normal.1.sign())
  expect compass(back) == (-normal.0.sign(), -normal.1.sign())

  (from, to) = (place(between(ends, "from (", ")")), place(between(ends, "to (", ")")))
  Fence { normal, position, behind, ahead, ends: [from, to] }
}

type Row {
  grower: Text,
  part: Fraction,
  agreed: Fraction,
  area: Fraction,
  surplus: Fraction,
  road: Text,
}

fn cells_of(line: Str) -> List<Str> {
  line.split_text("  ").map(cell => cell.trim()).filter(cell => not cell.is_empty())
}

fn Row.read(line: Str) -> Row {
  [grower, part, agreed, area, balance, road] = cells_of(line) else panic("a row has six cells")
  Row {
    grower,
    part: exact(part),
    agreed: exact(agreed),
    area: exact(area),
    surplus: surplus(balance),
    road,
  }
}

// Holds a row to the land between two positions.
fn Row.check(self, job: Job, land: Land, from: Int, to: Int) {
  parcel = land.parcel(from, to)
  expect @area.equals(parcel.area) and parcel.pieces == 1
  expect @part.equals(Fraction.of(job.weights[@share()], job.weights.sum()))
  expect @agreed.equals(@part.mul(land.area()))
  expect @surplus.equals(parcel.area.sub(@agreed))

  expect parcel.road.sign() > 0 and not parcel.road.is_below(job.frontage)
  if @road.strip_prefix("≈ ") is some(rounded) {
    expect is_rounded(rounded, parcel.road)
  } else {
    expect exact(@road).equals(parcel.road)
  }
}

fn Row.share(self) -> Int {
  @grower.trim_prefix("G").to_int() else panic("{@grower} isn't a grower")
}

// Each site lies wholly in the plot of the grower printed for it, who is its keeper if it has one,
// and no fence comes nearer than the clearance.
fn check_sites(paragraph: Str, land: Land, rows: [Row], lines: [Int]) {
  expect paragraph.lines().size == land.sites.size
  for at, line in paragraph.lines() {
    site = land.sites[at]
    plot = rows.find_where(row => line == "Site S{at} goes to {row.grower}")
      else panic("`{line}` doesn't give site {at} to a grower")
    if site.keeper is some(share) { expect rows[plot].share() == share }
    for position in land.positions_of(site) {
      expect lines[plot] <= position <= lines[plot + 1]
      expect lines[1..rows.size].all(fence => land.is_clear(fence - position))
    }
  }
}

// Checks every number in a printed division, and returns the layout that it describes.
pub fn check_printed_division(job: Job, output: Str) -> Layout {
  paragraphs = output.split_text("\n\n").list()
  rows = paragraphs[1].lines()[1..].map(line => Row.read(line))
  expect rows.map(row => row.share()).sorted() == List.filled_by(job.weights.size, at => at)
  expect paragraphs.size == rows.size + if job.sites.is_empty() { 2 } else { 3 }

  fences = List.filled_by(rows.size - 1, at => Fence.read(paragraphs[at + 2], at + 1))
  land = job.exact_land(fences.first()?.normal else job.normals[0])
  expect job.normals.has(land.normal)
  for at, fence in fences {
    expect fence.normal == land.normal
    expect fence.behind == rows[at].grower and fence.ahead == rows[at + 1].grower
    expect fence.ends.map(end => "{end.x} {end.y}")
      == land.fence_ends(fence.position).map(end => "{end.x} {end.y}")
  }

  corners = land.positions().sorted()
  var lines: List<Int> = [corners[0]]
  lines.append(fences.map(fence => fence.position) + [corners[corners.size - 1]])
  for at, row in rows { row.check(job, land, lines[at], lines[at + 1]) }
  if not job.sites.is_empty() { check_sites(paragraphs[rows.size + 1], land, rows, lines) }

  expect exact(between(output, "Field area: ", "\n")).equals(land.area())
  expect total(rows.map(row => row.area)).equals(land.area())

  worst = exact(between(output, "Worst shortage: ", "\n")).neg()
  expect rows.any(row => row.surplus.equals(worst))
  expect rows.all(row => not row.surplus.is_below(worst))
  Layout { normal: land.normal, order: rows.map(row => row.share()), lines }
}

// Turns "2.5" into "2.50", and "2/3 ≈ 0.67" or "≈ 0.67" into "0.67".
fn two_places(figure: Str) -> Text {
  if figure.cut_text("≈ ").1 is some(rounded) { return rounded }
  (units, places) = figure.cut('.')
  "{units}.{(places else "").pad_end(2, '0')}"
}

// What `--decimal` should make of a line that isn't in the table.
fn in_decimals(line: Str) -> Text {
  if line.cut_text(": ") is (label, some(figure)) { return "{label}: {two_places(figure)}" }
  if not line.starts_with("  from (") { return line }
  ends = [between(line, "from (", ")"), between(line, "to (", ")")].map(
    end => end.split_text(", ").map(figure => two_places(figure)).join(", ")
  )
  "  from ({ends[0]}) to ({ends[1]})"
}

// Holds what `--decimal` printed to the same report in full. Returns whether the areas' nearest
// hundredths miss the field's area, so that some of them had to be rounded the other way.
pub fn check_printed_decimals(in_full: Str, output: Str) -> Bool {
  (sources, lines) = (in_full.lines(), output.lines())
  table_end = 2 + in_full.split_text("\n\n").list()[1].lines().size
  expect lines.size == sources.size and cells_of(lines[2]) == cells_of(sources[2])
  for at, line in lines {
    if at < 2 or at >= table_end { expect line == in_decimals(sources[at]) }
  }

  var areas = List<Text>(), nearest = List<Text>()
  for at in 3..table_end {
    (source, row) = (cells_of(sources[at]), cells_of(lines[at]))
    (word, amount) = source[4].cut(' ')
    balance = if amount is some(figure) { "{word} {two_places(figure)}" } else { "none" }
    agreed = if amount is none { row[3] } else { two_places(source[2]) }
    expect row.join("|")
      == "{source[0]}|{source[1]}|{agreed}|{row[3]}|{balance}|{two_places(source[5])}"

    for column in [2, 3] {
      error = signed(row[column]).sub(exact(source[column]))
      expect row[column].cut('.').1?.size == 2
      expect Fraction.of(-1, 100).is_below(error) and error.is_below(Fraction.of(1, 100))
    }

    areas.push(row[3])
    nearest.push(two_places(source[3]))
  }

  field_area = exact(between(in_full, "Field area: ", "\n"))
  expect total(areas.map(area => signed(area))).equals(field_area)
  nearest_add_up = total(nearest.map(area => signed(area))).equals(field_area)
  expect (areas == nearest) == nearest_add_up
  not nearest_add_up
}

// The number of divisions on the line of the tally that ends with `ending`, if there's such a line.
pub fn printed_count(output: Str, ending: Str) -> Int {
  line = output.lines().first_where(line => line.starts_with("  ") and line.ends_with(ending))
    else return 0
  line.trim().cut(' ').0.replace(",", "").to_int() else panic("`{line}` has no count")
}
