// The villages that the survey covers.
import calls { Edit, Seen }
import server/backend { Staff, Tx, User }
import ../share/naming { Name, key_of, sort_key }
import ./state { State }
import ./visible_names

pub data Village { key id: Text, name: Name }

pub fn find(db: State, id: Str) -> Village {
  name = db.villages.get(id) else fail calls.not_found("That village is no longer in the survey.")
  Village { id, name }
}

// It has each saved village once, and no other.
pub spec fn are_all_saved(db: State, listed: [Village]) -> Bool {
  (every village in listed { db.villages.row(village.id) == village.name }) and every id: Text {
    if db.villages.row(id) is not none { listed.count(it => it.id == id) == 1 }
  }
}

pub fn all(db: State) -> List<Village> {
  claim are_all_saved(db, result)

  listed = db.villages.all().to_list().map(((id, name)) => Village { id, name })
  prove listed.all_distinct(it => it.id)
  listed.sorted_by(village => sort_key(village.name))
}

export query list(_: User, db: State) -> List<Village> { all(db) }

export mutation add(_: Staff, edit db: State, edit tx: Tx, name: Name) -> Text {
  id = tx.new_id()
  check_name(db, id, name)
  db.villages.insert(id, name)
  id
}

export mutation rename(_: Staff, edit db: State, id: Text, name: Edit<Name>) -> Name {
  new_name = name.over(find(db, id).name)
  check_name(db, id, new_name)
  db.villages.put(id, new_name)
  new_name
}

export mutation remove(_: Staff, edit db: State, seen: Seen<Village>) {
  seen.check_unchanged(find(db, seen.value.id))
  if db.uses_village(seen.value.id) {
    fail calls.invalid("That village can't be removed, since the survey has records from it.")
  }

  db.villages.remove(seen.value.id)
}

fn check_name(db: State, id: Str, name: Str) {
  visible_names.check(name, "name")
  if all(db).any(village => village.id != id and key_of(village.name) == key_of(name)) {
    fail calls.invalid("That village is already in the survey.", field: "name")
  }
}
