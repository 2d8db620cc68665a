// Tells whether two names are one grower's.
import unicode

// Names have the same key if they differ only in case, in their spaces, in invisible characters, or
// in which of i, I, ı and İ they have. A name with nothing to see has an empty key.
pub fn grower_key(name: Str) -> Text {
  visible = unicode.split_where(name, unicode.is_default_ignorable).join("")
  with_plain_i(unicode.name_key(unicode.words(visible).join(" ")))
}

const dot_above: Char = '\u{307}'

// Turkish pairs i with İ and ı with I, and a name's language isn't known, so all four are one
// letter. In a key, I is already an i, and İ is an i with a separate dot above.
fn with_plain_i(key: Str) -> Text {
  var plain = "", is_on_i = false
  for char in unicode.nfd(key).replace("ı", "i").chars {
    if is_on_i and char == dot_above { continue }
    is_on_i = char == 'i' or (is_on_i and goes_before_the_dot(char))
    plain.push_char(char)
  }

  plain
}

// Unicode puts some marks, such as a hook below, between a letter and its dot above.
fn goes_before_the_dot(char: Char) -> Bool {
  dot_first = "{dot_above}{char}"
  unicode.nfd(dot_first) != dot_first
}
