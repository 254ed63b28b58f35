import random

// Returns a character with this Unicode property, of those that a name may have.
fn any_char(edit rng: random.Rng, property: Str) -> Char {
  ends = unicode.property_ranges(property) else panic("Unicode has that property")
  loop {
    at = 2 * rng.below(ends.size / 2)
    char = Char.of(u32(rng.between(ends[at], ends[at + 1]))) else panic("it isn't a surrogate")
    if not char.is_unsafe_to_print() { return char }
  }
}

// Returns another way to type a name, which reads just the same.
pub fn retyped(edit rng: random.Rng, name: Str) -> Text {
  var typed = ""
  for char in unicode.nfd(" {name} ").chars {
    if rng.chance(0.2) {
      typed.push_char(any_char(edit rng, "Default_Ignorable_Code_Point"))
    }

    if char == ' ' {
      for _ in 0..rng.between(1, 2) { typed.push_char(any_char(edit rng, "White_Space")) }
    } else {
      typed.push_char(if rng.chance(0.2) { unicode.upper_char(char) } else { char })
    }
  }

  typed
}

test "every letter of every alphabet matches its other cases" {
  for code in 0..=0x10_ffff {
    char = Char.of(u32(code)) else continue
    if not unicode.is_upper(char) and not unicode.is_lower(char) { continue }
    letter = "{char}"
    for other in [unicode.upper(letter), unicode.lower(letter), unicode.lower_simple(letter)] {
      expect name_key(other) == name_key(letter)
    }
  }
}

// These go above a letter, below it, through it or after it. The second is the dot of "İ".
const marks: List<Text> = [
  "",
  "\u{307}",
  "\u{301}",
  "\u{323}",
  "\u{328}",
  "\u{335}",
  "\u{345}",
  "\u{200b}",
  "z",
]

test "the four forms of i are one letter, whatever marks follow and however they're composed" {
  for first in marks {
    for second in marks {
      for letter in ["I", "i", "İ", "ı"] {
        name = "K{letter}{first}{second}"
        for typed in [name, unicode.nfc(name), unicode.nfd(name), unicode.lower(name)] {
          expect name_key(typed) == name_key("Ki{first}{second}")
        }
      }
    }
  }
}

test "an accent on an i still counts, and so does a dot on anything else" {
  expect has_distinct_names(["i", "í", "î", "ị", "į", "í\u{307}", "iz", "iż", "j", "j\u{307}", "l"])
}

test "spellings that Unicode's default rules match are one name" {
  pieces = marks + ["I", "i", "İ", "ı", "Ị", "į", "Í", "ﬁ", "F", "ι"]
  var keys = Map<Text, Text>()
  for first in pieces {
    for second in pieces {
      for third in pieces {
        name = first + second + third
        key = name_key(name)
        expect keys.get_or_insert(unicode.name_key(as_seen(name)), key) == key
      }
    }
  }
}
