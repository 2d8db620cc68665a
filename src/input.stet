// Reads the growers' description of their field. README.md gives the format.
import big { Integer }
import unicode
import ./direction { Direction }
import ./division { Share }
import ./field { Field, Flaw, Point }
import ./fraction { Fraction }
import ./group { Shares, max_shares, total_part }
import ./grower_names { grower_key }
import ./search { Request }
import ./sites { Site, Sites }

pub data Mistake { line: Size? = none, message: Text }

pub Mistake is Shown {
  fn text(self) -> Text {
    if @line is some(line) { "line {line}: {@message}" } else { @message }
  }
}

// A road may be listed before its corners, so it's only looked up at the end.
type Road { from: Text, to: Text, line: Size }

// So may a site, and a keep may come before both its site and its grower.
type SiteLine { points: List<Point>, line: Size }
type Keep { grower: Text, line: Size }

type Draft {
  line: Size = 0,
  corners: List<Point> = [],
  corner_numbers: Map<Text, Size> = Map(),
  roads: List<Road> = [],
  directions: List<Direction> = [],
  shares: List<Share> = [],
  least_frontage: Fraction? = none,
  sites: Map<Text, SiteLine> = Map(),
  keeps: Map<Text, Keep> = Map(),  // By the site's name.
  clearance: Fraction? = none,
}

pub fn parse(text: Str) -> Request {
  var draft = Draft {}
  plain = text.trim_prefix("\u{feff}").replace("\r\n", "\n")
  for line in unicode.split_where(plain, ends_a_line) {
    draft.line += 1
    draft.read(line.cut('#').0.words().list())
  }

  draft.finish()
}

// An editor may show any of these as a new line, so a comment or a name mustn't run on past one.
fn ends_a_line(char: Char) -> Bool {
  char is '\n' | '\r' | '\u{b}' | '\u{c}' | '\u{85}' | '\u{2028}' | '\u{2029}'
}

fn Draft.mistake(self, take message: Text) -> Mistake { Mistake { line: @line, message } }

fn Draft.read(edit self, words: [Str]) {
  match words {
    [] => {}
    ["corner", name, x, y] => @add_corner(name, @point(x, y))
    ["corner", ..] => fail @mistake("expected `corner NAME X Y`")
    ["road", from, to] => @roads.push(Road { from, to, line: @line })
    ["road", ..] => fail @mistake("expected `road CORNER CORNER`")
    ["direction", x, y] => @add_direction(@point(x, y))
    ["direction", ..] => fail @mistake("expected `direction X Y`")
    ["share", part, _, ..] => @add_share(@number(part), words[2..].join(" "))
    ["share", ..] => fail @mistake("expected `share FRACTION GROWER`")
    ["frontage", length] => @set_frontage(@number(length))
    ["frontage", ..] => fail @mistake("expected `frontage LENGTH`")
    ["site", name, _, _, ..] if words.size % 2 == 0 => @add_site(name, words[2..])
    ["site", ..] => fail @mistake("expected `site NAME X Y [X Y ...]`")
    ["keep", site, _, ..] => @add_keep(site, words[2..].join(" "))
    ["keep", ..] => fail @mistake("expected `keep SITE GROWER`")
    ["clearance", length] => @set_clearance(@number(length))
    ["clearance", ..] => fail @mistake("expected `clearance LENGTH`")
    [word, ..] => fail @mistake(
      "expected corner, road, direction, share, frontage, site, keep or clearance, not `{word}`"
    )
  }
}

fn Draft.point(self, x: Str, y: Str) -> Point { Point { x: @whole_number(x), y: @whole_number(y) } }

fn Draft.whole_number(self, word: Str) -> Integer {
  Integer.parse_decimal(word, word.size) else fail @mistake("`{word}` isn't a whole number")
}

fn Draft.number(self, word: Str) -> Fraction {
  Fraction.parse(word) else fail @mistake("`{word}` isn't a number such as 12, 1/3 or 0.25")
}

fn Draft.add_corner(edit self, name: Str, take corner: Point) {
  if @corner_numbers.has(name) { fail @mistake("there's already a corner named {name}") }
  @corner_numbers[name] = @corners.size
  @corners.push(corner)
}

fn Draft.add_direction(edit self, vector: Point) {
  direction = Direction.along(vector) else fail @mistake("0 0 isn't a direction")
  @directions.push_unique(direction)
}

fn Draft.add_share(edit self, take part: Fraction, take grower: Text) {
  if part.sign() <= 0 { fail @mistake("a share has to be more than 0") }
  if @shares.size == max_shares { fail @mistake("there can be at most {max_shares} shares") }
  if grower.chars.any(char => char.is_unsafe_to_print()) {
    fail @mistake("a grower's name can't have control characters")
  }

  key = grower_key(grower)
  if key.is_empty() { fail @mistake("expected `share FRACTION GROWER`") }
  if @share_with_key(key) is not none { fail @mistake("{grower} already has a share") }

  @shares.push(Share { grower, part })
}

fn Draft.share_with_key(self, key: Str) -> read Share? {
  @shares.first_where(share => grower_key(share.grower) == key)
}

fn Draft.set_frontage(edit self, take length: Fraction) {
  if @least_frontage is not none { fail @mistake("the frontage has already been given") }
  @least_frontage = length
}

fn Draft.add_site(edit self, name: Str, coordinates: [Str]) {
  points = coordinates.chunks(2).map(pair => @point(pair[0], pair[1]))
  if name.chars.any(char => char.is_unsafe_to_print()) {
    fail @mistake("a site's name can't have control characters")
  }

  if @sites.has(name) { fail @mistake("there's already a site named {name}") }
  @sites[name] = SiteLine { points, line: @line }
}

fn Draft.add_keep(edit self, site: Str, take grower: Text) {
  if @keeps.has(site) { fail @mistake("{site} already has a keeper") }
  @keeps[site] = Keep { grower, line: @line }
}

fn Draft.set_clearance(edit self, take length: Fraction) {
  if @clearance is not none { fail @mistake("the clearance has already been given") }
  @clearance = length
}

fn Draft.finish(self) -> Request {
  roads = @roads.map(road => @edge_of(road))
  field = Field(@corners, Set.of(roads)) catch flaw { fail Mistake { message: @describe(flaw) } }

  if roads.is_empty() { fail Mistake { message: "no edge is marked as a road" } }
  if @directions.is_empty() { fail Mistake { message: "no fence direction is given" } }
  if @shares.is_empty() { fail Mistake { message: "no shares are given" } }
  shares = Shares.of(@shares)
    else fail Mistake { message: "the shares add up to {total_part(@shares)}, not 1" }

  sites = @sites_in(field)
  Request {
    field,
    directions: @directions,
    shares,
    least_frontage: @least_frontage else Fraction.of(0),
    sites,
  }
}

fn Draft.sites_in(self, field: Field) -> Sites {
  for name, keep in @keeps {
    if not @sites.has(name) {
      fail Mistake { line: keep.line, message: "there's no site named {name}" }
    }
  }

  var all = List<Site>()
  for name, site in @sites {
    if site.points.first_where(point => not field.contains(point)) is some(point) {
      fail Mistake { line: site.line, message: "({point.x}, {point.y}) is outside the field" }
    }

    all.push(Site { name, points: site.points, keeper: @keeper_of(name) })
  }

  Sites { all, clearance: @clearance else Fraction.of(0) }
}

// The keeper's name, as their share spells it.
fn Draft.keeper_of(self, site: Str) -> Text? {
  keep = try @keeps.get(site)
  share = @share_with_key(grower_key(keep.grower))
    else fail Mistake { line: keep.line, message: "there's no grower named {keep.grower}" }
  share.grower
}

fn Draft.edge_of(self, road: Road) -> Int {
  (from, to) = (@corner_named(road.from, road.line), @corner_named(road.to, road.line))
  if @corner_after(from) == to { return from }
  if @corner_after(to) == from { return to }
  fail Mistake { line: road.line, message: "no edge joins {road.from} and {road.to}" }
}

fn Draft.corner_named(self, name: Str, line: Size) -> Size {
  @corner_numbers.get(name) else fail Mistake { line, message: "there's no corner named {name}" }
}

fn Draft.corner_after(self, corner: Size) -> Size { (corner + 1) % @corners.size }

fn Draft.describe(self, flaw: Flaw) -> Text {
  names = @corner_numbers.keys()
  match flaw {
    :too_few_corners => "a field needs at least three corners"
    :same_place(one, other) => "corners {names[one]} and {names[other]} are in the same place"
    :edges_meet(one, other) => {
      first = "{names[one]}-{names[@corner_after(one)]}"
      second = "{names[other]}-{names[@corner_after(other)]}"
      "edges {first} and {second} cross or touch"
    }
  }
}
