// The names that people type, whether of a person, a village, a crop or a variety.
import unicode

pub type Name = Text
  where not unicode.trim(it).is_empty() and it.char_count() <= 80,
    "Enter a name of up to 80 characters."

// Removes the spaces around a name, and any extra ones inside it.
pub fn tidy(name: Str) -> Text {
  var tidied = "", is_after_space = false
  for letter in unicode.trim(name).chars {
    if not letter.is_space() {
      if is_after_space { tidied.push(' ') }
      tidied.push_char(letter)
    }

    is_after_space = letter.is_space()
  }

  tidied
}

// Two spellings are the same name if they have the same key. Capitals and spacing make no
// difference, but accents do, since in many languages they make another word.
pub fn key_of(name: Str) -> Text { unicode.name_key(tidy(name)) }

expect tidy(" Jetho \u{a0} Budho\n") == "Jetho Budho"
expect key_of("JETHO  budho ") == key_of("Jetho Budho")
expect key_of("Nếp") != key_of("Nep")
