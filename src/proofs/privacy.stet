// Proves that a curator can't tell a visit's notes, or the name of a household whose latest visit
// offered no seed. Nothing calls these functions. They're here so that their claims are proved.
import server/backend { Staff, User }
import server/private_rows { Private }
import ../../share/interview { Remark }
import ../../share/naming { Name }
import ../access { Report, allowed_report, history_in, saved_reports }
import ../changes
import ../crop_survey { CropSurvey }
import ../history { History }
import ../links
import ../local_names
import ../results
import ../samples
import ../state { State }
import ../variety_details

// What a curator can ask about one crop, with its arguments. Add a case for each new query. Those
// that go over every crop, which are the two `overview`s, `crops_to_review` and `samples.list`, are
// worked out from each one's reports.
pub type Question =
  | reports(crop_id: Text)
  | survey(crop_id: Text)
  | boxes(crop_id: Text)
  | changes(crop_id: Text)
  | variety(crop_id: Text, name: Text)
  | names(crop_id: Text)
  | preview(links.Pair)
  | village_names(crop_id: Text, village_id: Text)

type Reply =
  | reports(List<Report>)
  | survey(CropSurvey)
  | boxes(results.CropResults?)
  | changes(changes.CropChanges)
  | variety(variety_details.VarietyDetails)
  | names(local_names.NameBook?)
  | preview(links.Preview)
  | village_names(List<Text>)

fn reply_to(db: State, curator: Staff, question: Question) -> Reply {
  match question {
    :reports(crop_id) => :reports(access.reports(db, curator, crop_id))
    :survey(crop_id) => :survey(CropSurvey(db, curator, crop_id))
    :boxes(crop_id) => :boxes(results.of_crop(curator, db, crop_id))
    :changes(crop_id) => :changes(changes.of_crop(db, curator, crop_id))
    :variety(crop_id, name) => :variety(variety_details.by_name(curator, db, crop_id, name))
    :names(crop_id) => :names(local_names.book(curator, db, crop_id))
    :preview(pair) => :preview(links.preview(curator, db, pair))
    :village_names(crop_id, village_id) =>
      :village_names(samples.names_in_village(curator, db, crop_id, village_id))
  }
}

type Outcome<T, E> = replied(T) | refused(E)

fn outcome<T, E>(f: fn() -> T fails E) -> Outcome<T, E> {
  :replied(f() catch failure { return :refused(failure) })
}

// Rewriting any visit's notes changes no reply or refusal, and nor does renaming a household whose
// latest visit offered no seed.
pub fn name_and_notes_change_no_reply(
  edit db: State,
  officer: User,
  id: Str,
  household: Name,
  at: Size,
  notes: Remark,
  curator: Staff,
  question: Question,
) -> ProofOnly<Bool> fails nothing {
  claim result

  stored = db.households.get(id) else return proof_only(true)
  saved = access.own(officer, stored) else return proof_only(true)
  if saved.latest().offers_seed and household != saved.household { return proof_only(true) }
  var visits = copy saved.visits
  if at < visits.size { visits[at].notes = notes }

  before = copy db
  spec rows = db.households.entries()
  changed = History { ..saved, household, visits }
  rewritten = Private(stored.owner, copy changed)
  db.households.put(id, copy rewritten)
  spec new_rows = db.households.entries()

  prove every crop_id: Text {
    identical(allowed_report(stored, crop_id), allowed_report(rewritten, crop_id))
  } by {
    same_report(stored, rewritten, saved, changed, crop_id)
  }

  prove every crop_id: Text {
    identical(saved_reports(before, crop_id), saved_reports(db, crop_id))
  } by {
    same_reports(rows, new_rows, crop_id)
  }

  get_same_reply(before, db, curator, question)
}

fn get_same_reply(a: State, b: State, curator: Staff, question: Question) -> ProofOnly<Bool> {
  proved require identical(b, State { ..a, households: b.households })
  proved require every crop_id: Text {
    identical(saved_reports(a, crop_id), saved_reports(b, crop_id))
  }

  claim result

  first = outcome(() => reply_to(a, curator, question))
  second = outcome(() => reply_to(b, curator, question))
  prove identical(first, second) by { cases question }
  proof_only(identical(first, second))
}

// A report goes by each visit's date and plots, and only by the latest one's offer of seed.
proof fn same_report(
  a: Private<History>,
  b: Private<History>,
  one: History,
  other: History,
  crop_id: Str,
) {
  require identical(history_in(a), some(one)), identical(history_in(b), some(other))
  require a.owner == b.owner,
    one.village_id == other.village_id,
    one.visits.size == other.visits.size
  require every i in 0..one.visits.size {
    one.visits[i].date == other.visits[i].date
      and identical(one.visits[i].plots, other.visits[i].plots)
  }

  require one.latest().offers_seed == other.latest().offers_seed
  require one.household == other.household or not one.latest().offers_seed

  claim identical(allowed_report(a, crop_id), allowed_report(b, crop_id))
}

proof fn same_reports(a: [(Text, Private<History>)], b: [(Text, Private<History>)], crop_id: Str) {
  require a.size == b.size
  require every i in 0..a.size {
    identical(allowed_report(a[i].1, crop_id), allowed_report(b[i].1, crop_id))
  }

  claim identical(
    a.filter_map(row => allowed_report(row.1, crop_id)),
    b.filter_map(row => allowed_report(row.1, crop_id)),
  )

  if a.size > 0 { same_reports(a[..a.size - 1], b[..b.size - 1], crop_id) }
}
