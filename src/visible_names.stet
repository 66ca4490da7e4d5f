// A name that shows nothing can't be read or clicked. This isn't in `Name`'s own rule, since one
// that's already saved has to stay readable.
import calls
import unicode

pub fn check(name: Str, field: Str) {
  if unicode.trim_where(name, it => it.is_space() or unicode.is_default_ignorable(it)).is_empty() {
    fail calls.invalid("Enter a name that can be seen.", field: field)
  }
}
