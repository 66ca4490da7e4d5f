// Names that are spelled alike, for a curator to look at. Nothing is ever linked by its spelling.
import server/backend { Staff, Tx }
import ../share/naming { key_of }
import ./crop_survey { CropSurvey }
import ./crops
import ./likeness
import ./links { Pair }
import ./local_names { LocalName }
import ./state { State }

pub fn among(db: State, crop_id: Str, names: [LocalName]) -> List<Pair> {
  // The commoner name comes later, and so is offered as the main one.
  ranked = names.sorted_by(it => it.grown.households)
  var suggested = List<Pair>()
  for (rarer, commoner) in likeness.similar_pairs(ranked.map(it => it.name)) {
    pair = Pair { crop_id, name: ranked[rarer].name, same_as: ranked[commoner].name }
    is_linked = ranked[rarer].counted_as == ranked[commoner].counted_as
    if not is_linked and not db.dismissed.has(dismissal_key(pair)) { suggested.push(pair) }
  }

  suggested
}

// Until these crops' names have been looked at, a variety may seem rarer than it is.
export query crops_to_review(curator: Staff, db: State) -> List<crops.Crop> {
  var waiting = List<crops.Crop>()
  for crop in crops.all(db) {
    names = local_names.names_in(CropSurvey(db, curator, crop.id))
    if not among(db, crop.id, names).is_empty() { waiting.push(crop) }
  }

  waiting
}

export mutation dismiss(_: Staff, edit db: State, edit tx: Tx, pair: Pair) {
  _ = crops.find(db, pair.crop_id)
  db.dismissed.put(dismissal_key(pair), tx.now)
}

fn dismissal_key(pair: Pair) -> (Text, Text, Text) {
  keys = [key_of(pair.name), key_of(pair.same_as)].sorted()
  (pair.crop_id, keys[0], keys[1])
}
