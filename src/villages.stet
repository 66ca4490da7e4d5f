// The villages that the survey covers.
import calls
import server/backend { Staff, Tx, User }
import ../share/naming { Name, key_of }
import ./state { State }

pub data Village { key id: Text, name: Name }

export query list(_: User, db: State) -> List<Village> {
  listed = db.villages.all().map(row => Village { id: row.key(), name: row.value() })
  listed.sorted_by(village => key_of(village.name))
}

export mutation add(_: Staff, edit db: State, edit tx: Tx, name: Name) -> Text {
  id = tx.new_id()
  check_name_is_free(db, id, name)
  db.villages.insert(id, name)
  id
}

fn check_name_is_free(db: State, id: Str, name: Str) {
  for row in db.villages.all() {
    if row.key() != id and key_of(row.value()) == key_of(name) {
      fail calls.invalid("That village is already in the survey.", field: "name")
    }
  }
}
