// The crops that the survey covers, each with the lines between its four boxes.
import calls { Edit, Seen }
import server/backend { Staff, Tx, User }
import ../share/boxes { Lines }
import ../share/naming { Name, key_of, sort_key }
import ./state { State }
import ./visible_names

pub data Details { name: Name, lines: Lines }
pub data Crop { key id: Text, name: Name, lines: Lines }

pub spec fn is_saved(db: State, crop: Crop) -> Bool {
  db.crops.row(crop.id) is some(saved) and crop.name == saved.name and crop.lines == saved.lines
}

pub fn find(db: State, id: Str) -> Crop {
  claim succeeds == (db.crops.row(id) is not none)
  claim if succeeds { result.id == id and is_saved(db, result) }

  saved = db.crops.get(id) else fail calls.not_found("That crop is no longer in the survey.")
  Crop { id, name: saved.name, lines: saved.lines }
}

pub fn all(db: State) -> List<Crop> {
  claim succeeds and every crop in result { is_saved(db, crop) }
  claim succeeds and result.all_distinct(crop => crop.id)
  claim succeeds and every id: Text {
    if db.crops.row(id) is not none { result.any(crop => crop.id == id) }
  }

  listed = db.crops.all().keys().map(id => find(db, id))
  listed.sorted_by(crop => sort_key(crop.name))
}

// For a screen that has a tab for each crop, where none may have been chosen yet.
pub fn chosen_or_first(db: State, id: Str) -> Crop? {
  if db.crops.has(id) { find(db, id) } else { copy all(db).first() }
}

export query list(_: User, db: State) -> List<Crop> { all(db) }

export mutation add(_: Staff, edit db: State, edit tx: Tx, name: Name) -> Text {
  id = tx.new_id()
  check_name(db, id, name)
  db.crops.insert(id, state.Crop { name, lines: Lines {} })
  id
}

export mutation update(_: Staff, edit db: State, id: Text, change: Edit<Details>) -> Details {
  crop = find(db, id)
  details = change.over(Details { name: crop.name, lines: crop.lines })
  check_name(db, id, details.name)
  db.crops.put(id, state.Crop { name: details.name, lines: details.lines })
  details
}

export mutation remove(_: Staff, edit db: State, seen: Seen<Crop>) {
  seen.check_unchanged(find(db, seen.value.id))
  if db.uses_crop(seen.value.id) {
    fail calls.invalid("That crop can't be removed, since the survey has records of it.")
  }

  db.crops.remove(seen.value.id)
}

fn check_name(db: State, id: Str, name: Str) {
  visible_names.check(name, "name")
  if all(db).any(crop => crop.id != id and key_of(crop.name) == key_of(name)) {
    fail calls.invalid("That crop is already in the survey.", field: "name")
  }
}
