// Finds names that may be two spellings of one word.
import text_search
import xxh

// In shorter names, one letter too often makes another word.
const least_letters = 4

// This keeps the work for each name small. Names that are alike also begin alike, so none is
// missed.
const most_letters = 30

// Gives the positions of each two names that are equal once accents, spaces and hyphens are left
// out, along with at most one letter of each. That covers a letter that's added, changed or moved.
// Every two names may be alike, so this stops after the first `limit` pairs that are wanted.
pub fn similar_pairs(
  names: [Text],
  limit: Size,
  is_wanted: fn(Int, Int) -> Bool,
) -> List<(Int, Int)> {
  claim result.size <= limit

  var index = List<(u64, Int)>()
  for position, name in names {
    for outline in outlines(name) { index.push((outline, position)) }
  }

  index.sort()
  var pairs = List<(Int, Int)>()
  for position, name in names {
    for later in alike_after(index, name, position) {
      if pairs.size == limit { return pairs }
      if is_wanted(position, later) { pairs.push((position, later)) }
    }
  }

  pairs
}

// `index` has each outline with its name's position, in order.
fn alike_after(index: [(u64, Int)], name: Str, position: Int) -> List<Int> {
  var found = Set<Int>()
  for outline in outlines(name) {
    start = index.partition_point(entry => entry <= (outline, position))
    end = index.partition_point(entry => entry.0 <= outline)
    for (_, later) in index[start..end] { _ = found.add(later) }
  }

  found.keys().sorted()
}

// Outlines are hashed to save memory. If two collide, a curator is only shown one pair too many.
fn outlines(name: Str) -> Set<u64> {
  var letters = List<Char>()
  for letter in text_search.fold(name).chars {
    if letter is not ' ' | '-' | '\'' { letters.push(letter) }
  }

  letters.truncate(most_letters)
  var found = Set.of([hash_of(letters)])
  if letters.size > least_letters {
    for i in 0..letters.size { _ = found.add(hash_of(letters[..i] + letters[i + 1..])) }
  }

  found
}

fn hash_of(letters: [Char]) -> u64 {
  var text = ""
  for letter in letters { text.push_char(letter) }
  xxh.xxh64(text, 0)
}
