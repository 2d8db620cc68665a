// These go through the parser, so that they check both a `share` line and a `keep` line.
import random
import ./input { corners, mistake_in, parse }

test "a no-break space doesn't make a name, or make one different" {
  start = "{corners}road A B\ndirection 0 1\nshare 1/2 Ann Lee\nshare 1/2 "
  expect mistake_in("{start}Ann\u{a0}Lee") == "line 7: Ann\u{a0}Lee already has a share"
  expect mistake_in("{start}\u{a0}") == "line 7: expected `share FRACTION GROWER`"
}

// Types a name with any kinds of space, and with invisible characters anywhere.
fn disguise(name: Str, edit rng: random.Rng) -> Text {
  spaces = [" ", "\u{a0}", "\u{2009}", "\u{202f}", "\u{3000}", " \u{a0}"]
  hidden = ["", "", "\u{ad}", "\u{200b}", "\u{200d}", "\u{2060}", "\u{feff}"]
  var typed = ""
  for char in " {name} ".chars {
    if char == ' ' { typed.add(spaces[rng.below(spaces.size)]) } else { typed.push_char(char) }
    typed.add(hidden[rng.below(hidden.size)])
  }

  typed
}

test "a grower is accepted just when the name can be seen, and looks new" (seed: u64) {
  var rng = random.new(seed)
  names = ["Ann Lee", "AnnLee", "Ann", "Zoë", "Zoe", "山田 太郎", ""]
  (first, second) = (names[rng.below(names.size - 1)], names[each(0..names.size)])
  mistake = mistake_in(
    "{corners}road A B\ndirection 0 1\n"
      + "share 1/2 {disguise(first, edit rng)}\nshare 1/2 {disguise(second, edit rng)}"
  )

  if second.is_empty() {
    expect mistake == "line 7: expected `share FRACTION GROWER`"
  } else if second == first {
    expect mistake.starts_with("line 7: ") and mistake.ends_with(" already has a share")
  } else {
    expect mistake == "no mistake"
  }
}

// Whether two names are one grower's. If so the second is refused a share, and finds the first in a
// `keep` line. If not it has a share and a site of its own, and never gets the first's.
fn are_one_grower(first: Str, second: Str) -> Bool {
  start = "{corners}road A B\ndirection 0 1\nsite well 1 1\nkeep well {second}\n"
  (alone, both) = ("{start}share 1 {first}", "{start}share 1/2 {first}\nshare 1/2 {second}")
  if mistake_in(both) == "no mistake" {
    expect parse(both).sites.all[0].keeper == some("{second}")
    expect mistake_in(alone) == "line 7: there's no grower named {second}"
    return false
  }

  expect mistake_in(both) == "line 9: {second} already has a share"
  request = parse(alone)
  expect request.shares[0].grower == first and request.sites.all[0].keeper == some("{first}")
  true
}

// A name in each case, by the usual rules and by Turkish ones.
fn cases_of(name: Str) -> List<Text> {
  [
    unicode.upper(name),
    unicode.lower(name),
    unicode.fold_full(name),
    unicode.upper(name.replace("i", "İ")),
    unicode.lower(name.replace("I\u{307}", "i").replace("İ", "i").replace("I", "ı")),
  ]
}

test "no letter of any script makes a new grower by changing its case" {
  for code in 0..0x20000 {
    char = Char.of(u32(code)) else continue
    name = "{char}"
    if cases_of(name).all(other => other == name) { continue }
    for other in cases_of(name) + cases_of(unicode.nfd(name)) { expect are_one_grower(name, other) }
  }
}

// Each entry has ways to type one letter. U+0301 is an acute accent, U+0307 a dot above, U+0323 a
// dot below and U+0328 a hook below.
const letters: List<Text> = [
  "i I ı İ I\u{307} i\u{307} ı\u{307} İ\u{307}",
  "í Í i\u{301} ı\u{301} İ\u{301}",
  "í\u{307} Í\u{307} ı\u{301}\u{307}",
  "ị Ị ı\u{323} İ\u{323} Ị\u{307}",
  "į Į ı\u{328} İ\u{328}",
  "î Î",
  "e E",
  "é É e\u{301}",
  "ė Ė e\u{307}",
  "ẹ Ẹ",
  "ẹ\u{307} Ė\u{323}",
  "j J",
  "j\u{307} J\u{307}",
  "s S ſ",
  "ş Ş",
]

fn spell(word: [Int], edit rng: random.Rng) -> Text {
  var typed = ""
  for letter in word {
    ways = letters[letter].words().list()
    typed.add(ways[rng.below(ways.size)])
  }

  typed
}

test "two names are one grower's just when they have the same letters" (seed: u64) {
  var rng = random.new(seed)
  word = List.filled_by(1 + rng.below(4), _ => rng.below(letters.size))
  name = spell(word, edit rng)
  for other in cases_of(name) { expect are_one_grower(name, other) }

  for letter in 0..letters.size {
    var changed = copy word
    changed[rng.below(word.size)] = letter
    expect are_one_grower(name, spell(changed, edit rng)) == (changed == word)
  }
}
