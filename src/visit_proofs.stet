// Nothing calls these functions. They're here so that their claims are proved.
import calls { Seen }
import server/backend { Tx, User }
import ../share/interview { Visit }
import ../share/naming { key_of }
import ./access { history_in, saved_reports }
import ./figures { is_in_any_visit }
import ./grouping { Grouping }
import ./households { Household }
import ./state { State }

// Recording a visit and removing it leaves all that the counts are worked out from as it was.
pub fn revisit_and_remove(
  user: User,
  edit db: State,
  edit tx: Tx,
  visit: Visit,
  seen: Seen<Household>,
) {
  proved require tx.user_id == user.id
  claim if succeeds { identical(db, State { ..old db, households: db.households }) }
  claim if succeeds {
    every id: Text {
      identical(db.households.row(id), (old db).households.row(id))
    }
  }

  households.revisit(user, edit db, edit tx, seen.value.id, visit)
  households.remove_latest_visit(user, edit db, edit tx, seen)
}

// The reports hide no saved visit's variety, and make none up.
pub proof fn every_saved_visit_is_reported(db: State, crop_id: Str, names: Grouping, variety: Str) {
  claim is_in_any_visit(saved_reports(db, crop_id), names, variety) == any id: Text {
    db.households.row(id) is some(stored)
      and history_in(stored) is some(saved)
      and any visit in saved.visits {
        visit.plots.any(
          plot => plot.crop_id == crop_id and names.variety_of(key_of(plot.name)) == variety
        )
      }
  }
}
