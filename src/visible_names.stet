// A name that shows nothing can't be read or clicked, and one with a hidden character looks like a
// name that it isn't. These aren't in `Name`'s own rule, since one that's already saved has to stay
// readable.
import calls
import unicode

pub fn check(name: Str, field: Str) {
  if has_hidden_character(name) {
    fail calls.invalid("This name has a hidden character. Type it again.", field: field)
  }

  if unicode.trim_where(name, it => it.is_space() or unicode.is_default_ignorable(it)).is_empty() {
    fail calls.invalid("Enter a name that can be seen.", field: field)
  }
}

// A tab or a line break is a control character too, but counts as a space.
pub fn has_hidden_character(name: Str) -> Bool {
  name.chars.any(letter => unicode.category(letter) is :control and not letter.is_space())
}
