// Which local names are one variety. Names here are keys, from `naming.key_of`, and a variety goes
// by the key of its main name.

// A name that isn't in `main_names` is a variety by itself.
pub type Grouping { main_names: Map<Text, Text> = Map() }
  claim every _, main in @main_names { not @main_names.has(main) }

pub fn Grouping.new() -> Grouping {
  claim every name: Text { result.variety_of(name) == name }

  Grouping {}
}

pub fn Grouping.variety_of(self, name: Str) -> Text { @main_names.get(name) else name }

// Makes one variety of two, which keeps the main name that `same_as` had.
pub fn Grouping.join(edit self, name: Str, same_as: Str) {
  claim @variety_of(name) == @variety_of(same_as)

  // The first variety's names all move together, and no other name moves.
  claim every other: Text {
    was_joined = (old self).variety_of(other) == (old self).variety_of(name)
    @variety_of(other) == (old self).variety_of(if was_joined { same_as } else { other })
  }

  (from, to) = (@variety_of(name), @variety_of(same_as))
  if from == to { return }
  for _, edit main in @main_names {
    if main == from { main = to }
  }

  @main_names[from] = to
}

test "names that are linked through others are one variety" {
  var names = Grouping()
  names.join("a", "b")
  names.join("c", "d")
  names.join("a", "c")
  names.join("d", "a")
  expect ["a", "b", "c", "d", "e"].map(name => names.variety_of(name)) == ["d", "d", "d", "d", "e"]
}
