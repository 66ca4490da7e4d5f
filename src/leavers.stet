// What a curator can do with the interviews of someone who's disabled, which is only to remove
// them.
import calls { Seen }
import server/backend { Staff, Tx }
import ../share/naming { Name }
import ./access
import ./state { database, State }

// For a household that takes back its agreement after its officer has left.
export mutation withdraw_household(
  curator: Staff,
  edit db: State,
  edit tx: Tx,
  officer_id: Text,
  village_id: Text,
  household: Name,
) {
  ids = access.leavers_households_called(db, tx, curator, officer_id, village_id, household)
  if ids.is_empty() {
    fail calls.invalid("They have no household of that name in that village.", field: "household")
  }

  for id in ids { db.households.remove(id) }
}

// All that a curator is shown before they remove everything that this person recorded.
pub data Leaver { id: Text, interviews: Int }

export query find(_: Staff, id: Text) -> Leaver {
  access.check_has_left(database.members(), id)
  Leaver { id, interviews: database.state().households.count_by(it => it.officer, id) }
}

// This opens no interview, so it works even if there are too many for the results to load.
export mutation remove_all(_: Staff, edit db: State, edit tx: Tx, seen: Seen<Leaver>) {
  officer_id = seen.value.id
  access.check_has_left(tx.members, officer_id)
  ids = db.households.all_with_key(it => it.officer, officer_id).keys()
  seen.check_unchanged(Leaver { id: officer_id, interviews: ids.size })
  for id in ids { db.households.remove(id) }
}
