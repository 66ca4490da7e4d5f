// Names that are spelled alike, for a curator to look at. Nothing is ever linked by its spelling.
import server/backend { Staff, Tx }
import ../share/naming { key_of }
import ./crop_survey { CropSurvey }
import ./crops
import ./likeness
import ./links { Pair }
import ./local_names { LocalName }
import ./state { State }

// Gives at most `limit` pairs, beginning with those of the rarest names.
pub fn among(db: State, crop_id: Str, names: [LocalName], limit: Size) -> List<Pair> {
  claim result.size <= limit

  // The commoner name comes later, and so is offered as the main one.
  ranked = names.sorted_by(it => it.grown.households)
  found = likeness.similar_pairs(ranked.map(it => it.name), limit, (rarer, commoner) => {
    is_linked = ranked[rarer].counted_as == ranked[commoner].counted_as
    dismissal = dismissal_key(crop_id, ranked[rarer].name, ranked[commoner].name)
    not is_linked and not db.dismissed.has(dismissal)
  })

  found.map(((rarer, commoner)) => Pair {
    crop_id,
    name: ranked[rarer].name,
    same_as: ranked[commoner].name,
  })
}

// Until these crops' names have been looked at, a variety may seem rarer than it is.
export query crops_to_review(curator: Staff, db: State) -> List<crops.Crop> {
  var waiting = List<crops.Crop>()
  for crop in crops.all(db) {
    names = local_names.names_in(CropSurvey(db, curator, crop.id))
    if not among(db, crop.id, names, 1).is_empty() { waiting.push(crop) }
  }

  waiting
}

export mutation dismiss(_: Staff, edit db: State, edit tx: Tx, pair: Pair) {
  _ = crops.find(db, pair.crop_id)
  db.dismissed.put(dismissal_key(pair.crop_id, pair.name, pair.same_as), tx.now)
}

fn dismissal_key(crop_id: Str, name: Str, other: Str) -> (Text, Text, Text) {
  keys = [key_of(name), key_of(other)].sorted()
  (crop_id, keys[0], keys[1])
}
