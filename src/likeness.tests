fn all_pairs(names: [Text]) -> List<(Int, Int)> { similar_pairs(names, 1_000, (_, _) => true) }

expect all_pairs(["Anadi", "Ekle", "Aanadi"]) == [(0, 2)]
expect all_pairs(["Jetho Budho", "jetho-budo", "Jethó Budho"]) == [(0, 1), (0, 2), (1, 2)]
expect all_pairs(["Bayarni", "Bayerni"]) == [(0, 1)]
expect all_pairs(["Kalo", "Kato", "Mansuli", "Mansara"]).is_empty()

test "a letter that's added, changed or moved is found anywhere in a long name" {
  (name, at) = ("abcdefghijklmnopqrstuvwxyz0123456789", each(0..35))
  start = name[..at]
  slipped = each(
    "{start}!{name[at..]}",
    "{start}!{name[at + 1..]}",
    "{start}{name[at + 1..]}{name[at..at + 1]}",
  )
  expect all_pairs([Text(name), slipped]) == [(0, 1)]
}

// With only two letters, many names are alike.
type Word = List<Bool> where it.size <= 7

fn shortenings(word: Word) -> List<List<Bool>> {
  shorter = List.filled_by(word.size, i => word[..i] + word[i + 1..])
  if word.size > 4 { shorter + [copy word] } else { [copy word] }
}

test "it gives the first pairs that comparing every two names would" (
  words: List<Word>,
  limit: u8,
) {
  var expected = List<(Int, Int)>()
  for i in 0..words.size {
    for j in i + 1..words.size {
      are_alike = shortenings(words[i]).any(it => shortenings(words[j]).has(it))
      if are_alike and (i + j) % 3 > 0 { expected.push((i, j)) }
    }
  }

  expected.truncate(limit)
  names = words.map(word => word.map(is_a => Text(if is_a { "a" } else { "b" })).join(""))
  expect similar_pairs(names, limit, (i, j) => (i + j) % 3 > 0) == expected
}
