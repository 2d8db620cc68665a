import random
import ./fixtures { direction_of }

const corners = "corner A 0 0\ncorner B 6 0\ncorner C 0 3\n"
const complete = "{corners}road A B\ndirection 0 1\nshare 1 Ann\n"

fn mistake_in(text: Str) -> Text {
  _ = parse(text) catch mistake { return "{mistake}" }
  "no mistake"
}

test "lines may come in any order, with comments, blank lines and a Windows editor's marks" {
  request = parse(
    "\u{feff}road A C  # the lane\r\n\r\nshare 0.75\tAnn  Lee\r\n{corners}share 1/4 Bo\r\n"
      + "direction 0 -2\r\nfrontage 2.5\r\ndirection 1 1\r\ndirection 0 1\r\nroad C A"
  )

  expect "{request.field.area} {request.least_frontage}" == "9 5/2"
  expect request.field.edges.map(edge => edge.is_road) == [false, false, true]
  expect request.directions == [direction_of(0, 1), direction_of(1, 1)]
  expect request.shares.map(share => "{share.grower} {share.part}") == ["Ann Lee 3/4", "Bo 1/4"]
}

test "a lone carriage return ends a name or a comment, and the next line still counts" {
  request = parse(complete.replace("Ann\n", each("Ann\r", "Ann # agreed\r")) + "frontage 100\n")
  expect "{request.shares[0].grower} needs {request.least_frontage}" == "Ann needs 100"
}

// The line endings of the Unicode standard.
const endings: List<Text> = ["\n", "\r\n", "\r", "\u{b}", "\u{c}", "\u{85}", "\u{2028}", "\u{2029}"]

test "every line is read and counted, however the one before it ends" (seed: u64) {
  var rng = random.new(seed), text = ""
  var lines = "road A B\nroad B C\ndirection 0 1\nshare 1 Ann Lee\nfrontage 7\n# a note".lines()
  rng.shuffle(edit lines)
  for line in corners.lines() + lines {
    text.add(line + ["", " ", " # a comment"][rng.below(3)] + endings[rng.below(endings.size)])
  }

  request = parse(text)
  expect "{request.field.area} {request.least_frontage}" == "9 7"
  expect request.field.edges.map(edge => edge.is_road) == [true, true, false]
  expect request.shares.map(share => share.grower) == ["Ann Lee"]
  expect mistake_in("{text}road A") == "line 10: expected `road CORNER CORNER`"
}

test "the frontage is optional" { expect "{parse(complete).least_frontage}" == "0" }

test "a mistake on a line is reported with its number" {
  for (line, message) in [
    (
      "fence 1 2",
      "expected corner, road, direction, share, frontage, site, keep or clearance, not `fence`",
    ),
    ("corner 1 2", "expected `corner NAME X Y`"),
    ("corner D 1.5 2", "`1.5` isn't a whole number"),
    ("corner A -1 2", "there's already a corner named A"),
    ("road A", "expected `road CORNER CORNER`"),
    ("road A Z", "there's no corner named Z"),
    ("road A A", "no edge joins A and A"),
    ("road A C\ncorner D -1 1", "no edge joins A and C"),
    ("direction north", "expected `direction X Y`"),
    ("direction 0 0", "0 0 isn't a direction"),
    ("share 1/2", "expected `share FRACTION GROWER`"),
    ("share 1/0 Bo", "`1/0` isn't a number such as 12, 1/3 or 0.25"),
    ("share 0 Bo", "a share has to be more than 0"),
    ("share 1/2 ANN", "ANN already has a share"),
    ("share 1/2 B\u{1b}o", "a grower's name can't have control characters"),
    ("frontage", "expected `frontage LENGTH`"),
    ("frontage -1", "`-1` isn't a number such as 12, 1/3 or 0.25"),
  ] {
    expect mistake_in("{complete}{line}") == "line 7: {message}"
  }

  expect mistake_in("frontage 1\nfrontage 2") == "line 2: the frontage has already been given"
}

test "sites, keeps and the clearance may come anywhere, and the sites stay in order" {
  sites = parse(
    "keep barn ANN\u{a0}\nsite well 0 0\nclearance 5/2\n{complete}site barn 1 1 2 2 3 0\nsite Well 0 0"
  ).sites

  expect sites.all.map(site => "{site.name} {site.points.size} {site.keeper else "-"}")
    == ["well 1 -", "barn 3 Ann", "Well 1 -"]
  expect sites.all[1].points == [Point.of(1, 1), Point.of(2, 2), Point.of(3, 0)]
  expect "{sites.clearance} {parse(complete).sites.clearance}" == "5/2 0"
}

test "a mistake about a site is reported with its line" {
  for (line, message) in [
    ("site", "expected `site NAME X Y [X Y ...]`"),
    ("site barn", "expected `site NAME X Y [X Y ...]`"),
    ("site 1 1", "expected `site NAME X Y [X Y ...]`"),
    ("site barn 1 1 2", "expected `site NAME X Y [X Y ...]`"),
    ("site old barn 1 1", "expected `site NAME X Y [X Y ...]`"),
    ("site barn 1 1 2 0.5", "`0.5` isn't a whole number"),
    ("site b\u{1b}arn 1 1", "a site's name can't have control characters"),
    ("site barn 1 1 3 2", "(3, 2) is outside the field"),
    ("site well 2 1", "there's already a site named well"),
    ("keep well", "expected `keep SITE GROWER`"),
    ("keep Well Ann", "there's no site named Well"),
    ("keep gate Bo", "there's no grower named Bo"),
    ("keep well Ann", "well already has a keeper"),
    ("clearance", "expected `clearance LENGTH`"),
    ("clearance 1 2", "expected `clearance LENGTH`"),
    ("clearance -1", "`-1` isn't a number such as 12, 1/3 or 0.25"),
    ("clearance 0", "the clearance has already been given"),
  ] {
    expect mistake_in("site well 1 1\nkeep well Ann\nclearance 0\n{line}\n{complete}site gate 0 1")
      == "line 4: {message}"
  }
}

test "a no-break space doesn't make a name, or make one different" {
  start = "{corners}road A B\ndirection 0 1\nshare 1/2 Ann Lee\nshare 1/2 "
  expect mistake_in("{start}Ann\u{a0}Lee") == "line 7: Ann\u{a0}Lee already has a share"
  expect mistake_in("{start}\u{a0}") == "line 7: expected `share FRACTION GROWER`"
}

// Types a name with any kinds of space, and with invisible characters anywhere.
fn disguise(name: Str, edit rng: random.Rng) -> Text {
  spaces = [" ", "\u{a0}", "\u{2009}", "\u{202f}", "\u{3000}", " \u{a0}"]
  hidden = ["", "", "\u{ad}", "\u{200b}", "\u{200d}", "\u{2060}", "\u{feff}"]
  var typed = ""
  for char in " {name} ".chars {
    if char == ' ' { typed.add(spaces[rng.below(spaces.size)]) } else { typed.push_char(char) }
    typed.add(hidden[rng.below(hidden.size)])
  }

  typed
}

test "a grower is accepted just when the name can be seen, and looks new" (seed: u64) {
  var rng = random.new(seed)
  names = ["Ann Lee", "AnnLee", "Ann", "Zoë", "Zoe", "山田 太郎", ""]
  (first, second) = (names[rng.below(names.size - 1)], names[each(0..names.size)])
  mistake = mistake_in(
    "{corners}road A B\ndirection 0 1\n"
      + "share 1/2 {disguise(first, edit rng)}\nshare 1/2 {disguise(second, edit rng)}"
  )

  if second.is_empty() {
    expect mistake == "line 7: expected `share FRACTION GROWER`"
  } else if second == first {
    expect mistake.starts_with("line 7: ") and mistake.ends_with(" already has a share")
  } else {
    expect mistake == "no mistake"
  }
}

// Whether two names are one grower's. If so the second is refused a share, and finds the first in a
// `keep` line. If not it has a share and a site of its own, and never gets the first's.
fn are_one_grower(first: Str, second: Str) -> Bool {
  start = "{corners}road A B\ndirection 0 1\nsite well 1 1\nkeep well {second}\n"
  (alone, both) = ("{start}share 1 {first}", "{start}share 1/2 {first}\nshare 1/2 {second}")
  if mistake_in(both) == "no mistake" {
    expect parse(both).sites.all[0].keeper == some("{second}")
    expect mistake_in(alone) == "line 7: there's no grower named {second}"
    return false
  }

  expect mistake_in(both) == "line 9: {second} already has a share"
  request = parse(alone)
  expect request.shares[0].grower == first and request.sites.all[0].keeper == some("{first}")
  true
}

// A name in each case, by the usual rules and by Turkish ones.
fn cases_of(name: Str) -> List<Text> {
  [
    unicode.upper(name),
    unicode.lower(name),
    unicode.fold_full(name),
    unicode.upper(name.replace("i", "İ")),
    unicode.lower(name.replace("I\u{307}", "i").replace("İ", "i").replace("I", "ı")),
  ]
}

test "no letter of any script makes a new grower by changing its case" {
  for code in 0..0x20000 {
    char = Char.of(u32(code)) else continue
    name = "{char}"
    if cases_of(name).all(other => other == name) { continue }
    for other in cases_of(name) + cases_of(unicode.nfd(name)) { expect are_one_grower(name, other) }
  }
}

// Each entry has ways to type one letter. U+0301 is an acute accent, U+0307 a dot above, U+0323 a
// dot below and U+0328 a hook below.
const letters: List<Text> = [
  "i I ı İ I\u{307} i\u{307} ı\u{307} İ\u{307}",
  "í Í i\u{301} ı\u{301} İ\u{301}",
  "í\u{307} Í\u{307} ı\u{301}\u{307}",
  "ị Ị ı\u{323} İ\u{323} Ị\u{307}",
  "į Į ı\u{328} İ\u{328}",
  "î Î",
  "e E",
  "é É e\u{301}",
  "ė Ė e\u{307}",
  "ẹ Ẹ",
  "ẹ\u{307} Ė\u{323}",
  "j J",
  "j\u{307} J\u{307}",
  "s S ſ",
  "ş Ş",
]

fn spell(word: [Int], edit rng: random.Rng) -> Text {
  var typed = ""
  for letter in word {
    ways = letters[letter].words().list()
    typed.add(ways[rng.below(ways.size)])
  }

  typed
}

test "two names are one grower's just when they have the same letters" (seed: u64) {
  var rng = random.new(seed)
  word = List.filled_by(1 + rng.below(4), _ => rng.below(letters.size))
  name = spell(word, edit rng)
  for other in cases_of(name) { expect are_one_grower(name, other) }

  for letter in 0..letters.size {
    var changed = copy word
    changed[rng.below(word.size)] = letter
    expect are_one_grower(name, spell(changed, edit rng)) == (changed == word)
  }
}

test "the names of corners and sites tell i, I, ı and İ apart" {
  sites = "site i 1 1\nsite I 1 1\nsite ı 1 1\nsite İ 1 1\nkeep ı Ann\n"
  request = parse(
    "corner i 0 0\ncorner I 6 0\ncorner ı 6 3\ncorner İ 0 3\nroad ı İ\ndirection 0 1\nshare 1 Ann\n{sites}"
  )

  expect request.field.edges.map(edge => edge.is_road) == [false, false, true, false]
  expect request.sites.all.map(site => site.keeper is not none) == [false, false, true, false]
}

test "there may be six shares, but not seven" {
  six = "{corners}road A B\ndirection 0 1\n" + List.filled_by(6, at => "share 1/6 G{at}\n").join("")
  expect parse(six).shares.size == 6
  expect mistake_in("{six}share 1/6 Zed") == "line 12: there can be at most 6 shares"
}

test "the shares have to add up to exactly one" {
  expect mistake_in("{complete}share 1/2 Bo") == "the shares add up to 3/2, not 1"
  expect mistake_in(complete.replace("share 1", "share 0.333 Bo\nshare 2/3"))
    == "the shares add up to 2999/3000, not 1"
}

test "what's missing is named" {
  expect mistake_in("") == "a field needs at least three corners"
  expect mistake_in(corners) == "no edge is marked as a road"
  expect mistake_in("{corners}road A B") == "no fence direction is given"
  expect mistake_in("{corners}road A B\ndirection 0 1") == "no shares are given"
}

test "a flaw in the boundary is described by its corners' names" {
  expect mistake_in("corner Z 0 3\n{complete}") == "corners Z and C are in the same place"
  expect mistake_in("{complete}corner D 6 3") == "edges B-C and D-A cross or touch"
}

test "no text makes the reader panic" (text: Text) {
  _ = mistake_in(
    each(
      "",
      complete,
      "{complete}corner ",
      "{complete}share ",
      "{complete}site ",
      "{complete}site well 1 1\nkeep well ",
    ) + text
  )
}
