// What a curator can do with the interviews of someone who's disabled, which is only to remove
// them.
import calls { Seen }
import server/backend { Staff, Tx }
import ../share/naming { Name }
import ./access { is_called }
import ./state { database, State }

// For a household that takes back its agreement after its officer has left.
export mutation withdraw_household(
  curator: Staff,
  edit db: State,
  edit tx: Tx,
  officer_id: Text,
  village_id: Text,
  household: Name,
) {
  // Every household of a disabled person's can withdraw, and no other goes with it.
  claim succeeds
    == (has_left(old tx, officer_id)
      and any id: Text { is_called(old db, id, officer_id, village_id, household) })
  claim if succeeds {
    every id: Text {
      is_named = is_called(old db, id, officer_id, village_id, household)
      identical(db.households.row(id), if is_named { none } else { (old db).households.row(id) })
    }
  }

  claim identical(db, State { ..old db, households: db.households })

  ids = access.leavers_households_called(db, tx, curator, officer_id, village_id, household)
  if ids.is_empty() {
    fail calls.invalid("They have no household of that name in that village.", field: "household")
  }

  remove_each(edit db, ids)
}

// All that a curator is shown before they remove everything that this person recorded.
pub data Leaver { id: Text, households: Int }

export query find(_: Staff, id: Text) -> Leaver {
  access.check_has_left(database.members(), id)
  Leaver { id, households: database.state().households.count_by(it => it.officer, id) }
}

// This opens no interview, so it works even if there are too many for the results to load.
export mutation remove_all(_: Staff, edit db: State, edit tx: Tx, seen: Seen<Leaver>) {
  claim if succeeds { has_left(old tx, seen.value.id) }
  claim if succeeds {
    every id: Text {
      was = (old db).households.row(id)
      identical(db.households.row(id), if was?.owner == seen.value.id { none } else { was })
    }
  }

  claim identical(db, State { ..old db, households: db.households })

  officer_id = seen.value.id
  access.check_has_left(tx.members, officer_id)
  ids = db.households.all_with_key(it => it.officer, officer_id).keys()
  seen.check_unchanged(Leaver { id: officer_id, households: ids.size })
  remove_each(edit db, ids)
}

fn remove_each(edit db: State, ids: [Text]) {
  claim are_removed(old db, db, ids)

  for at, id in ids {
    invariant are_removed(old db, db, ids[..at])

    db.households.remove(id)
  }
}

spec fn are_removed(before: State, after: State, ids: [Text]) -> Bool {
  identical(after, State { ..before, households: after.households })
    and after.households.has_same_origin(before.households)
    and every id: Text {
      identical(
        after.households.row(id),
        if ids.has(id) { none } else { before.households.row(id) },
      )
    }
}

spec fn has_left(tx: Tx, id: Str) -> Bool { tx.members.get(id) is some(member) and member.disabled }
