// Nothing calls these functions. They're here so that their claims are proved.
import calls { Seen }
import time
import server/backend { Tx, User }
import server/private_rows { Private }
import ../../share/interview { Visit }
import ../../share/naming { key_of }
import ../access { allowed_report, history_in, saved_reports }
import ../figures { grew_on, in_village, is_in_any_visit, is_seen_on }
import ../grouping { Grouping }
import ../history { History }
import ../households { Household }
import ../state { State }

// Recording a visit and removing it leaves all that the counts are worked out from as it was.
pub fn revisit_and_remove(
  user: User,
  edit db: State,
  edit tx: Tx,
  visit: Visit,
  seen: Seen<Household>,
) {
  proved require tx.user_id == user.id
  claim if succeeds { identical(db, State { ..old db, households: db.households }) }
  claim if succeeds {
    every id: Text {
      identical(db.households.row(id), (old db).households.row(id))
    }
  }

  households.revisit(user, edit db, edit tx, seen.value.id, visit)
  households.remove_latest_visit(user, edit db, edit tx, seen)
}

// The reports hide no saved visit's variety, and make none up.
pub proof fn every_saved_visit_is_reported(db: State, crop_id: Str, names: Grouping, variety: Str) {
  claim is_in_any_visit(saved_reports(db, crop_id), names, variety) == any id: Text {
    db.households.row(id) is some(stored)
      and history_in(stored) is some(saved)
      and any visit in saved.visits {
        visit.plots.any(
          plot => plot.crop_id == crop_id and names.variety_of(key_of(plot.name)) == variety
        )
      }
  }
}

// Nor do they change the village or the date of one, so Last seen is about the visits that are
// saved.
pub proof fn each_sighting_is_a_saved_visit(
  db: State,
  crop_id: Str,
  village_id: Str,
  names: Grouping,
  variety: Str,
  day: time.Date,
) {
  claim is_seen_on(in_village(saved_reports(db, crop_id), village_id), names, variety, day)
    == any id: Text {
      db.households.row(id) is some(stored)
        and was_seen(stored, crop_id, village_id, names, variety, day)
    }

  spec rows = db.households.entries()
  spec reports = saved_reports(db, crop_id)
  prove every row in rows {
    was_seen(row.1, crop_id, village_id, names, variety, day)
      == (allowed_report(row.1, crop_id) is some(report)
        and report.village_id == village_id
        and grew_on(report, names, variety, day))
  } by {
    report_has_the_same_visits(row.1, crop_id, village_id, names, variety, day)
  }

  prove is_seen_on(in_village(reports, village_id), names, variety, day)
    == reports.any(it => it.village_id == village_id and grew_on(it, names, variety, day))
}

proof fn report_has_the_same_visits(
  stored: Private<History>,
  crop_id: Str,
  village_id: Str,
  names: Grouping,
  variety: Str,
  day: time.Date,
) {
  claim was_seen(stored, crop_id, village_id, names, variety, day)
    == (allowed_report(stored, crop_id) is some(report)
      and report.village_id == village_id
      and grew_on(report, names, variety, day))
}

spec fn was_seen(
  stored: Private<History>,
  crop_id: Str,
  village_id: Str,
  names: Grouping,
  variety: Str,
  day: time.Date,
) -> Bool {
  opaque
  history_in(stored) is some(saved)
    and saved.village_id == village_id
    and any visit in saved.visits {
      visit.date == day
        and visit.plots.any(
          plot => plot.crop_id == crop_id and names.variety_of(key_of(plot.name)) == variety
        )
    }
}
