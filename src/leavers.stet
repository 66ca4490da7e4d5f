// What a curator can do with the interviews of someone who's disabled, which is only to remove
// them.
import calls
import server/backend { Staff, Tx }
import ../share/naming { Name }
import ./access
import ./state { State }

// For a household that takes back its agreement after its officer has left.
export mutation withdraw_household(
  curator: Staff,
  edit db: State,
  edit tx: Tx,
  officer_id: Text,
  village_id: Text,
  household: Name,
) {
  ids = access.leavers_households_called(db, tx, curator, officer_id, village_id, household)
  if ids.is_empty() {
    fail calls.invalid("They have no household of that name in that village.", field: "household")
  }

  for id in ids { db.households.remove(id) }
}
