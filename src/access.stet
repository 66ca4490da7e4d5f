// Who may see what of a household. Its visits are saved as a private row, so queries and mutations
// can only read them through this file.
part proofs/access

import calls
import time
import server/backend { Staff, Tx, User }
import server/members { Members }
import server/private_rows { Private }
import ../share/interview { Plot }
import ../share/naming { key_of }
import ./figures
import ./history { History }
import ./state { State }

// Returns none if the household is someone else's, even for a curator.
pub fn own(user: User, stored: Private<History>) -> read History? {
  from stored
  claim (result is not none) == (stored.owner == user.id)

  stored.read(private_rows.read_as(user.id))
}

// For claims, which open any row and never run.
pub spec fn history_in(stored: Private<History>) -> History? {
  stored.read(private_rows.read_as(stored.owner))
}

// The saved household that has this id, if it's this user's.
pub spec fn held_by(db: State, user: User, id: Str) -> History? {
  stored = try db.households.row(id)
  if stored.owner == user.id { history_in(stored) } else { none }
}

// The refusal is the same whether the household is someone else's or doesn't exist.
pub fn own_household(db: State, user: User, id: Str) -> History {
  claim fails == (held_by(db, user, id) is none)
  claim if succeeds { identical(some(result), held_by(db, user, id)) }

  if db.households.get(id) is some(stored) and own(user, stored) is some(found) { return found }
  fail calls.not_found("That isn't one of your households. It may have been withdrawn.")
}

// By the household's id.
pub fn own_households(db: State, user: User) -> Map<Text, History> {
  claim succeeds and every id: Text { identical(result.get(id), held_by(db, user, id)) }

  ids = db.households.all_with_key(it => it.officer, user.id).keys()
  Map.of(ids, id => (id, own_household(db, user, id)))
}

pub fn is_disabled(accounts: Members, user_id: Str) -> Bool {
  accounts.get(user_id)?.disabled == true
}

// A curator may only remove someone's interviews while that person is disabled.
pub fn check_has_left(accounts: Members, officer_id: Str) {
  if not is_disabled(accounts, officer_id) {
    fail calls.invalid("That person isn't disabled, so only they can withdraw their households.")
  }
}

// The saved household that has this id is that officer's, with that village and name.
pub spec fn is_called(
  db: State,
  id: Str,
  officer_id: Str,
  village_id: Str,
  household: Str,
) -> Bool {
  db.households.row(id) is some(stored)
    and stored.owner == officer_id
    and history_in(stored) is some(saved)
    and saved.village_id == village_id
    and key_of(saved.household) == key_of(household)
}

// Gives the ids of a disabled person's households that have this name in this village. There may be
// several, since saved names that differ only in invisible marks were once told apart.
//
// This tells a curator whether a name is there, so it takes a Tx, which no query has.
pub fn leavers_households_called(
  db: State,
  tx: Tx,
  _curator: Staff,
  officer_id: Str,
  village_id: Str,
  household: Str,
) -> List<Text> {
  claim succeeds == (tx.members.get(officer_id)?.disabled == true)
  claim if succeeds {
    every id: Text {
      result.has(id) == is_called(db, id, officer_id, village_id, household)
    }
  }

  check_has_left(tx.members, officer_id)
  name_key = key_of(household)

  // They're opened one at a time, since all of them together may not fit in a request's memory.
  db.households.all_with_key(it => it.officer, officer_id).keys().filter(id => {
    stored = db.households.get(id) else panic("the index has just saved rows")
    saved = stored.read(private_rows.read_as(officer_id)) else panic("that's its owner")
    saved.village_id == village_id and key_of(saved.household) == name_key
  })
}

// What a curator may know of a household, for one crop.
pub data Report {
  officer_id: Text,
  village_id: Text,
  seed_donor: Text?,            // The household's name.
  visits: List<ReportedVisit>,  // From the first, with only that crop's plots.
} where visits.size >= 1

pub data ReportedVisit { date: time.Date, plots: List<Plot> }

pub fn Report.latest(self) -> read ReportedVisit { @visits[@visits.size - 1] }

pub fn Report.earlier(self) -> [ReportedVisit] { @visits[..@visits.size - 1] }

pub fn Report.is_revisited(self) -> Bool { @visits.size > 1 }

// Gives the key of each plot's name, from every visit.
pub fn Report.name_keys(self) -> List<Text> {
  claim every name_key: Text { result.has(name_key) == figures.has_name(self, name_key) }

  @visits.flat_map(visit => visit.plots.map(plot => key_of(plot.name)))
}

pub spec fn has_crop(stored: Private<History>, crop_id: Str) -> Bool {
  history_in(stored) is some(saved) and saved.has_crop(crop_id)
}

spec fn saved_with_crop(db: State, crop_id: Str) -> [(Text, Private<History>)] {
  db.households.entries().filter(row => has_crop(row.1, crop_id))
}

// All that a curator may learn of one saved household. It's none if no visit has the crop.
pub spec fn allowed_report(stored: Private<History>, crop_id: Str) -> Report? {
  saved = try history_in(stored)
  if not has_crop(stored, crop_id) { return none }
  latest = saved.visits[saved.visits.size - 1]
  plots = latest.plots.filter(plot => plot.crop_id == crop_id)
  Report {
    officer_id: stored.owner,
    village_id: saved.village_id,
    seed_donor: if latest.offers_seed and plots.size > 0 { saved.household } else { none },
    visits: saved.visits.map(visit => ReportedVisit {
      date: visit.date,
      plots: visit.plots.filter(plot => plot.crop_id == crop_id),
    }),
  }
}

pub spec fn saved_reports(db: State, crop_id: Str) -> [Report] {
  db.households.entries().filter_map(row => allowed_report(row.1, crop_id))
}

// Only the server makes a Staff, and only for a curator.
pub fn reports(db: State, _curator: Staff, crop_id: Str) -> List<Report> {
  claim identical(result, saved_reports(db, crop_id))

  rows = households_with_crop(db, crop_id)
  found = rows.map(((_, stored)) => {
    saved = stored.read(private_rows.read_as(stored.owner)) else panic("that's its owner")
    report_of(stored.owner, saved, crop_id)
  })

  proof reports_line_up(db.households.entries(), crop_id, found)
  found
}

// The index finds just the rows that a search of the whole table would.
fn households_with_crop(db: State, crop_id: Str) -> List<(Text, Private<History>)> {
  claim identical(result, saved_with_crop(db, crop_id))

  rows = db.households.all_with_key(it => it.crop, crop_id).to_list()
  spec wanted = saved_with_crop(db, crop_id)
  prove db.households.entries().strictly_sorted((a, b) => a.0 < b.0)
  prove wanted.strictly_sorted((a, b) => a.0 < b.0)
  prove rows.strictly_sorted((a, b) => a.0 < b.0)
  prove every row in rows { has_crop(row.1, crop_id) }
  prove every row in rows {
    any other in db.households.entries() { identical(row, other) }
  }

  prove every row in rows {
    any other in wanted { identical(row, other) }
  }

  prove every row in wanted { db.households.rows_with(it => it.crop, crop_id).has(row.0) }
  prove every row in wanted {
    any other in rows { identical(row, other) }
  }

  proof same_members_sorted(rows, wanted, (a, b) => a.0 < b.0)
  rows
}

fn report_of(officer_id: Str, saved: History, crop_id: Str) -> Report {
  claim (result.seed_donor is not none)
    == (saved.latest().offers_seed and result.latest().plots.size > 0)

  visits = saved.visits.map(visit => ReportedVisit {
    date: visit.date,
    plots: visit.plots.filter(plot => plot.crop_id == crop_id),
  })

  is_donor = saved.latest().offers_seed and not visits[visits.size - 1].plots.is_empty()
  Report {
    officer_id,
    village_id: saved.village_id,
    seed_donor: if is_donor { saved.household } else { none },
    visits,
  }
}
