// The names that people type, whether of a person, a village, a crop or a variety.
import text_search
import unicode

pub type Name = Text
  where not unicode.trim(it).is_empty() and it.char_count() <= 80,
    "Enter a name of up to 80 characters."

// Removes the spaces around a name, and any extra ones inside it.
pub fn tidy(name: Str) -> Text {
  var tidied = "", is_after_space = false
  for letter in unicode.trim(name).chars {
    if not letter.is_space() {
      if is_after_space { tidied.push(' ') }
      tidied.push_char(letter)
    }

    is_after_space = letter.is_space()
  }

  tidied
}

// Two spellings are the same name if they have the same key. Capitals, extra spaces and invisible
// marks make no difference, but accents do, since in many languages they make another word.
pub fn key_of(name: Str) -> Text { unicode.name_key(tidy(without_layout_marks(name))) }

// Sorting by this is alphabetical, ignoring capitals and accents. Accents only break a tie, so a
// name and its key have the same place.
pub fn sort_key(name: Str) -> (Text, Text) {
  name_key = key_of(name)
  (text_search.fold(name_key), name_key)
}

pub fn alphabetical(names: [Text]) -> List<Text> { names.sorted_by(name => sort_key(name)) }

fn without_layout_marks(name: Str) -> Text {
  var seen = ""
  for letter in name.chars {
    if not is_layout_mark(letter) { seen.push_char(letter) }
  }

  seen
}

// These only say which way text runs, or where a line may break. The two joiners aren't among them,
// since they change how letters are written.
fn is_layout_mark(letter: Char) -> Bool {
  is_break = letter is '\u{ad}' | '\u{200b}' | '\u{2060}' | '\u{feff}'
  is_direction = letter is '\u{61c}' | '\u{200e}' | '\u{200f}' | '\u{202a}'..='\u{202e}'
    | '\u{2066}'..='\u{2069}'
  is_break or is_direction
}

expect tidy(" Jetho \u{a0} Budho\n") == "Jetho Budho"
expect key_of("JETHO  budho ") == key_of("Jetho Budho")
expect key_of("Nếp") != key_of("Nep")
