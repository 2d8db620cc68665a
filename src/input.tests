import random
import ./fixtures { direction_of }

pub const corners = "corner A 0 0\ncorner B 6 0\ncorner C 0 3\n"
const complete = "{corners}road A B\ndirection 0 1\nshare 1 Ann\n"

pub fn mistake_in(text: Str) -> Text {
  _ = parse(text) catch mistake { return "{mistake}" }
  "no mistake"
}

test "lines may come in any order, with comments, blank lines and a Windows editor's marks" {
  request = parse(
    "\u{feff}road A C  # the lane\r\n\r\nshare 0.75\tAnn  Lee\r\n{corners}share 1/4 Bo\r\n"
      + "direction 0 -2\r\nfrontage 2.5\r\ndirection 1 1\r\ndirection 0 1\r\nroad C A"
  )

  expect "{request.field.area} {request.least_frontage}" == "9 5/2"
  expect request.field.edges.map(edge => edge.is_road) == [false, false, true]
  expect request.directions == [direction_of(0, 1), direction_of(1, 1)]
  expect request.shares.map(share => "{share.grower} {share.part}") == ["Ann Lee 3/4", "Bo 1/4"]
}

test "a lone carriage return ends a name or a comment, and the next line still counts" {
  request = parse(complete.replace("Ann\n", each("Ann\r", "Ann # agreed\r")) + "frontage 100\n")
  expect "{request.shares[0].grower} needs {request.least_frontage}" == "Ann needs 100"
}

// The line endings of the Unicode standard.
const endings: List<Text> = ["\n", "\r\n", "\r", "\u{b}", "\u{c}", "\u{85}", "\u{2028}", "\u{2029}"]

test "every line is read and counted, however the one before it ends" (seed: u64) {
  var rng = random.new(seed), text = ""
  var lines = "road A B\nroad B C\ndirection 0 1\nshare 1 Ann Lee\nfrontage 7\n# a note".lines()
  rng.shuffle(edit lines)
  for line in corners.lines() + lines {
    text.add(line + ["", " ", " # a comment"][rng.below(3)] + endings[rng.below(endings.size)])
  }

  request = parse(text)
  expect "{request.field.area} {request.least_frontage}" == "9 7"
  expect request.field.edges.map(edge => edge.is_road) == [true, true, false]
  expect request.shares.map(share => share.grower) == ["Ann Lee"]
  expect mistake_in("{text}road A") == "line 10: expected `road CORNER CORNER`"
}

test "the frontage is optional" { expect "{parse(complete).least_frontage}" == "0" }

test "a mistake on a line is reported with its number" {
  for (line, message) in [
    (
      "fence 1 2",
      "expected corner, road, direction, share, frontage, site, keep or clearance, not `fence`",
    ),
    ("corner 1 2", "expected `corner NAME X Y`"),
    ("corner D 1.5 2", "`1.5` isn't a whole number"),
    ("corner A -1 2", "there's already a corner named A"),
    ("road A", "expected `road CORNER CORNER`"),
    ("road A Z", "there's no corner named Z"),
    ("road A A", "no edge joins A and A"),
    ("road A C\ncorner D -1 1", "no edge joins A and C"),
    ("direction north", "expected `direction X Y`"),
    ("direction 0 0", "0 0 isn't a direction"),
    ("share 1/2", "expected `share FRACTION GROWER`"),
    ("share 1/0 Bo", "`1/0` isn't a number such as 12, 1/3 or 0.25"),
    ("share 0 Bo", "a share has to be more than 0"),
    ("share 1/2 ANN", "ANN already has a share"),
    ("share 1/2 B\u{1b}o", "a grower's name can't have control characters"),
    ("frontage", "expected `frontage LENGTH`"),
    ("frontage -1", "`-1` isn't a number such as 12, 1/3 or 0.25"),
  ] {
    expect mistake_in("{complete}{line}") == "line 7: {message}"
  }

  expect mistake_in("frontage 1\nfrontage 2") == "line 2: the frontage has already been given"
}

test "sites, keeps and the clearance may come anywhere, and the sites stay in order" {
  sites = parse(
    "keep barn ANN\u{a0}\nsite well 0 0\nclearance 5/2\n{complete}site barn 1 1 2 2 3 0\nsite Well 0 0"
  ).sites

  expect sites.all.map(site => "{site.name} {site.points.size} {site.keeper else "-"}")
    == ["well 1 -", "barn 3 Ann", "Well 1 -"]
  expect sites.all[1].points == [Point.of(1, 1), Point.of(2, 2), Point.of(3, 0)]
  expect "{sites.clearance} {parse(complete).sites.clearance}" == "5/2 0"
}

test "a mistake about a site is reported with its line" {
  for (line, message) in [
    ("site", "expected `site NAME X Y [X Y ...]`"),
    ("site barn", "expected `site NAME X Y [X Y ...]`"),
    ("site 1 1", "expected `site NAME X Y [X Y ...]`"),
    ("site barn 1 1 2", "expected `site NAME X Y [X Y ...]`"),
    ("site old barn 1 1", "expected `site NAME X Y [X Y ...]`"),
    ("site barn 1 1 2 0.5", "`0.5` isn't a whole number"),
    ("site b\u{1b}arn 1 1", "a site's name can't have control characters"),
    ("site barn 1 1 3 2", "(3, 2) is outside the field"),
    ("site well 2 1", "there's already a site named well"),
    ("keep well", "expected `keep SITE GROWER`"),
    ("keep Well Ann", "there's no site named Well"),
    ("keep gate Bo", "there's no grower named Bo"),
    ("keep well Ann", "well already has a keeper"),
    ("clearance", "expected `clearance LENGTH`"),
    ("clearance 1 2", "expected `clearance LENGTH`"),
    ("clearance -1", "`-1` isn't a number such as 12, 1/3 or 0.25"),
    ("clearance 0", "the clearance has already been given"),
  ] {
    expect mistake_in("site well 1 1\nkeep well Ann\nclearance 0\n{line}\n{complete}site gate 0 1")
      == "line 4: {message}"
  }
}

test "the names of corners and sites tell i, I, ı and İ apart" {
  sites = "site i 1 1\nsite I 1 1\nsite ı 1 1\nsite İ 1 1\nkeep ı Ann\n"
  request = parse(
    "corner i 0 0\ncorner I 6 0\ncorner ı 6 3\ncorner İ 0 3\nroad ı İ\ndirection 0 1\nshare 1 Ann\n{sites}"
  )

  expect request.field.edges.map(edge => edge.is_road) == [false, false, true, false]
  expect request.sites.all.map(site => site.keeper is not none) == [false, false, true, false]
}

test "there may be six shares, but not seven" {
  six = "{corners}road A B\ndirection 0 1\n" + List.filled_by(6, at => "share 1/6 G{at}\n").join("")
  expect parse(six).shares.size == 6
  expect mistake_in("{six}share 1/6 Zed") == "line 12: there can be at most 6 shares"
}

test "the shares have to add up to exactly one" {
  expect mistake_in("{complete}share 1/2 Bo") == "the shares add up to 3/2, not 1"
  expect mistake_in(complete.replace("share 1", "share 0.333 Bo\nshare 2/3"))
    == "the shares add up to 2999/3000, not 1"
}

test "what's missing is named" {
  expect mistake_in("") == "a field needs at least three corners"
  expect mistake_in(corners) == "no edge is marked as a road"
  expect mistake_in("{corners}road A B") == "no fence direction is given"
  expect mistake_in("{corners}road A B\ndirection 0 1") == "no shares are given"
}

test "a flaw in the boundary is described by its corners' names" {
  expect mistake_in("corner Z 0 3\n{complete}") == "corners Z and C are in the same place"
  expect mistake_in("{complete}corner D 6 3") == "edges B-C and D-A cross or touch"
}

test "no text makes the reader panic" (text: Text) {
  _ = mistake_in(
    each(
      "",
      complete,
      "{complete}corner ",
      "{complete}share ",
      "{complete}site ",
      "{complete}site well 1 1\nkeep well ",
    ) + text
  )
}
