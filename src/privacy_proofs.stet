// Nothing calls these functions. They're here so that their claims are proved.
import server/backend { Staff, User }
import server/private_rows { Private }
import ../share/interview { Interview, Remark }
import ../share/naming { Name }
import ./access { allowed_report }
import ./state { State }

// Rewriting an interview's notes changes nothing in what a curator is given, and nor does renaming
// a household that offers no seed.
pub fn name_and_notes_change_no_report(
  edit db: State,
  officer: User,
  id: Str,
  household: Name,
  notes: Remark,
  curator: Staff,
  crop_id: Str,
) -> ProofOnly<Bool> fails nothing {
  claim result

  stored = db.households.get(id) else return proof_only(true)
  answers = access.own(officer, stored) else return proof_only(true)
  if answers.offers_seed and household != answers.household { return proof_only(true) }

  before = access.reports(db, curator, crop_id)
  spec rows = db.households.entries()
  db.households.put(id, Private(stored.owner, Interview { ..answers, household, notes }))
  after = access.reports(db, curator, crop_id)
  prove db.households.entries().size == rows.size
  prove every i in 0..rows.size { db.households.entries()[i].0 == rows[i].0 }
  proof same_reports(rows, db.households.entries(), crop_id)
  proof_only(identical(before, after))
}

proof fn same_reports(
  a: [(Text, Private<Interview>)],
  b: [(Text, Private<Interview>)],
  crop_id: Str,
) {
  require a.size == b.size
  require every i in 0..a.size {
    identical(allowed_report(a[i].1, crop_id), allowed_report(b[i].1, crop_id))
  }

  claim identical(
    a.filter_map(row => allowed_report(row.1, crop_id)),
    b.filter_map(row => allowed_report(row.1, crop_id)),
  )

  if a.size > 0 { same_reports(a[..a.size - 1], b[..b.size - 1], crop_id) }
}
