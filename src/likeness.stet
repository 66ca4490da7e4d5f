// Finds names that may be two spellings of one word.
import text_search

// In shorter names, one letter too often makes another word.
const least_letters = 4

// Gives the positions of each two names that are equal once accents, spaces and hyphens are left
// out, along with at most one letter of each. That covers a letter that's added, changed or moved.
pub fn similar_pairs(names: [Text]) -> List<(Int, Int)> {
  var earlier = Map<List<Char>, List<Int>>(), pairs = Set<(Int, Int)>()
  for position, name in names {
    for outline in outlines(name) {
      edit sharing = earlier.get_or_insert(outline, [])
      for other in sharing { _ = pairs.add((other, position)) }
      sharing.push(position)
    }
  }

  pairs.keys().sorted()
}

fn outlines(name: Str) -> Set<List<Char>> {
  var letters = List<Char>()
  for letter in text_search.fold(name).chars {
    if letter is not ' ' | '-' | '\'' { letters.push(letter) }
  }

  var found = Set.of([letters])
  if letters.size > least_letters {
    for i in 0..letters.size { _ = found.add(letters[..i] + letters[i + 1..]) }
  }

  found
}

expect similar_pairs(["Anadi", "Ekle", "Aanadi"]) == [(0, 2)]
expect similar_pairs(["Jetho Budho", "jetho-budo", "Jethó Budho"]) == [(0, 1), (0, 2), (1, 2)]
expect similar_pairs(["Bayarni", "Bayerni"]) == [(0, 1)]
expect similar_pairs(["Kalo", "Kato", "Mansuli", "Mansara"]).is_empty()
