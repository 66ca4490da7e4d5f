// An officer's own interviews. No answer or refusal here depends on anyone else's.
import calls { Edit, Seen }
import codec
import server/backend { After, Tx, User }
import server/private_rows { Private }
import ../share/interview { Interview, Plot, max_plots }
import ../share/naming { key_of, tidy }
import ./access { held_by }
import ./dates
import ./history { History }
import ./state { State }
import ./visible_names

// `answers` are from its latest visit.
pub data Household { key id: Text, answers: Interview }

fn Household.new(id: Str, saved: History) -> Household {
  Household { id, answers: saved.interview_at(saved.visits.size - 1) }
}

// It's one of this officer's households, as it's saved.
spec fn is_own(db: State, user: User, shown: Household) -> Bool {
  held_by(db, user, shown.id) is some(saved)
    and shown.answers.household == saved.household
    and shown.answers.village_id == saved.village_id
    and identical(some(shown.answers.visit()), saved.visits.last())
}

// Gives the latest interviews first.
export query mine(user: User, db: State) -> List<Household> {
  // An officer is shown all of their own households, and nobody else's.
  claim succeeds and every shown in result { is_own(db, user, shown) }
  claim succeeds and every id: Text {
    if held_by(db, user, id) is not none { result.any(shown => shown.id == id) }
  }

  var listed = access.own_households(db, user).map((id, saved) => Household(id, saved))
  listed.sort_by(household => (household.answers.date, key_of(household.answers.household)))
  listed.reversed()
}

export query one(user: User, db: State, id: Text) -> Household {
  claim fails == (held_by(db, user, id) is none)
  claim if succeeds { result.id == id and is_own(db, user, result) }

  Household(id, access.own_household(db, user, id))
}

pub data CropName { crop_id: Text, name: Text }

// The local names that this officer has written before, so that they can spell them the same way.
export query earlier_names(user: User, db: State) -> List<CropName> {
  claim succeeds and every shown in result { was_written_by(db, user, shown) }

  var names = Map<(Text, Text), CropName>()
  for _, saved in access.own_households(db, user) {
    invariant every _, shown in names { was_written_by(db, user, shown) }

    for visit in saved.visits {
      for Plot { crop_id, name, .. } in visit.plots {
        names[(crop_id, key_of(name))] = CropName { crop_id, name: tidy(name) }
      }
    }
  }

  names.values().sorted_by(earlier => key_of(earlier.name))
}

spec fn was_written_by(db: State, user: User, shown: CropName) -> Bool {
  any id: Text {
    held_by(db, user, id) is some(saved) and any visit in saved.visits {
      visit.plots.any(plot => plot.crop_id == shown.crop_id and tidy(plot.name) == shown.name)
    }
  }
}

// The id is random, since one from a counter would tell how busy the other officers have been.
// allow(mass-assignment): every answer is the officer's to set.
export mutation record(_: User, answers: Interview) -> After<Household, Text> {
  After(Household { id: codec.hex(Random.bytes(16)), answers })
}

Household is backend.Change {
  fn save(self, user: User, edit db: State, edit tx: Tx) -> Text {
    claim if succeeds { has_saved(old db, db, result, some(History(@answers))) }

    check_fits_survey(db, @answers, tx.now)
    check_is_no_repeat(db, user, self)
    db.households.insert(@id, Private(tx.user_id, History(@answers)))
    @id
  }
}

// allow(mass-assignment): every answer is the officer's to set.
export mutation correct(
  user: User,
  edit db: State,
  edit tx: Tx,
  id: Text,
  change: Edit<Interview>,
) -> Interview {
  claim if succeeds { has_saved(old db, db, id, some(History(result))) }

  answers = change.over(access.own_household(db, user, id).interview_at(0))
  check_fits_survey(db, answers, tx.now)
  check_is_no_repeat(db, user, Household { id, answers })
  db.households.put(id, Private(tx.user_id, History(answers)))
  answers
}

// For a household that takes back its agreement.
// allow(mass-assignment): what's sent is only compared.
export mutation withdraw(user: User, edit db: State, seen: Seen<Household>) {
  claim if succeeds { has_saved(old db, db, seen.value.id, none) }

  id = seen.value.id
  seen.check_unchanged(Household(id, access.own_household(db, user, id)))
  db.households.remove(id)
}

// This household now has just this history, or has gone, and no other has changed.
spec fn has_saved(before: State, after: State, id: Str, saved: History?) -> Bool {
  stored = after.households.row(id)
  after.households.differs_only_at(before.households, id)
    and identical(if stored is some(row) { access.history_in(row) } else { none }, saved)
}

fn check_fits_survey(db: State, answers: Interview, now: Moment) {
  claim if succeeds {
    db.covers(History(answers)) and 1 <= answers.plots.size <= 60
  }

  visible_names.check(answers.household, "household")
  dates.check_has_come(answers.date, now)
  if not db.villages.has(answers.village_id) {
    fail calls.invalid("That village isn't in the survey.", field: "village_id")
  }

  if not (1 <= answers.plots.size <= max_plots) {
    fail calls.invalid("Record from 1 to {max_plots} varieties.")
  }

  var plot_ids = Set<Int>()
  for i, plot in answers.plots {
    if not plot_ids.add(plot.id) { fail calls.invalid("The same plot was sent twice.") }
    visible_names.check(plot.name, "plots[{i}].name")
    if not db.crops.has(plot.crop_id) {
      fail calls.invalid("That crop isn't in the survey.", field: "plots[{i}].crop_id")
    }
  }
}

// A household that's recorded twice would count twice.
fn check_is_no_repeat(db: State, user: User, household: Household) {
  (village_id, name_key) = (household.answers.village_id, key_of(household.answers.household))
  for id, other in access.own_households(db, user) {
    if id != household.id
        and other.village_id == village_id
        and key_of(other.household) == name_key {
      fail calls.invalid(
        "You've already recorded that name in this village. Correct that interview, or add something to tell the two households apart.",
        field: "household",
      )
    }
  }
}
