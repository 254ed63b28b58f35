// Says what will do as a name, and when two spellings are the same name.
import unicode

pub type Name = Text where is_name(it), "must not be blank or have control characters"

pub trait Named { own_name(self) -> Text uses nothing }

pub type NamedList<T: Named> = List<T>
  where has_distinct_names(it.map(each => each.own_name())), "two have the same name"

fn is_name(text: Str) -> Bool {
  not as_seen(text).is_empty()
    and not text.chars.any(char => Int(char) < 32 or char.is_unsafe_to_print())
}

fn has_distinct_names(names: [Text]) -> Bool { first_repeat(names) is none }

// Finds the first name that repeats an earlier one, and returns the earlier place and then its own.
pub fn first_repeat(names: [Text]) -> (Size, Size)? {
  var places = Map<Text, Size>()
  for later, name in names {
    key = name_key(name)
    if places.get(key) is some(earlier) { return (earlier, later) }
    places[key] = later
  }

  none
}

// Two spellings are the same name if they have the same key.
pub fn name_key(name: Str) -> Text { with_plain_i(unicode.name_key(as_seen(name))) }

const dot_above: Char = '\u{307}'

// Turkish pairs "ı" with "I" and "i" with "İ", so all four are one letter. Unicode's key keeps "ı",
// and has "İ" as an "i" and a dot, with any marks below the letter between them.
fn with_plain_i(key: Str) -> Text {
  var plain = "", is_on_i = false
  for char in unicode.nfd(key.replace("ı", "i")).chars {
    if is_on_i and char == dot_above { continue }
    plain.push_char(char)
    is_on_i = char == 'i' or is_on_i and is_mark_before_dot(char)
  }

  plain
}

// Whether NFD, which sorts a letter's marks, puts this ahead of a dot above.
fn is_mark_before_dot(char: Char) -> Bool {
  unicode.nfd("{dot_above}{char}") == "{char}{dot_above}"
}

// Returns a name without its invisible characters, and with one plain space between its words. The
// plan gives an area only by name, so one that looked like an exempt area would get that one cut.
fn as_seen(name: Str) -> Text {
  var visible = ""
  for char in name.chars {
    if not unicode.is_default_ignorable(char) { visible.push_char(char) }
  }

  unicode.words(visible).join(" ")
}
