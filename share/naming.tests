// Letters, an accent that joins the letter before it, and spaces.
const pieces: List<Text> = ["a", "B", "ស", "\u{301}", " ", "\u{a0}", "\n"]

// Unicode's marks for the direction of text, and for where a line may or may not break.
const marks: List<Text> = [
  "\u{61c}", "\u{200e}", "\u{200f}", "\u{202a}", "\u{202b}", "\u{202c}", "\u{202d}", "\u{202e}",
  "\u{2066}", "\u{2067}", "\u{2068}", "\u{2069}", "\u{ad}", "\u{200b}", "\u{2060}", "\u{feff}",
]

test "invisible marks make no difference, wherever they are in a name" (typed: List<(u8, u8?)>) {
  var plain = "", marked = ""
  for (piece, mark) in typed {
    if mark is some(number) { marked.add(marks[number % marks.size]) }
    plain.add(pieces[piece % pieces.size])
    marked.add(pieces[piece % pieces.size])
  }

  expect key_of(marked) == key_of(plain)

  // The spelling that's shown has to lead back to the name.
  expect key_of(tidy(marked)) == key_of(plain)
}

// These are different words in Marathi, and only a joiner tells them apart.
expect key_of("दर्\u{200d}या") != key_of("दर्या")
