// An officer's own households, and their visits to them. No answer or refusal here depends on
// anyone else's.
import calls { Edit, Seen }
import codec
import server/backend { After, Tx, User }
import server/private_rows { Private }
import ../share/interview { Interview, Plot, Visit, max_plots, max_visits }
import ../share/naming { key_of, sort_key, tidy }
import ./access { held_by }
import ./crops { Crop }
import ./dates
import ./history { History }
import ./state { State }
import ./villages { Village }
import ./visible_names

// `answers` are from its latest visit.
pub data Household { key id: Text, answers: Interview, visits: Int }

fn Household.new(id: Str, saved: History) -> Household {
  claim result.id == id and result.shows(saved)

  Household { id, answers: saved.interview_at(saved.visits.size - 1), visits: saved.visits.size }
}

spec fn Household.shows(self, saved: History) -> Bool {
  @answers.household == saved.household
    and @answers.village_id == saved.village_id
    and identical(@answers.visit(), saved.visits[saved.visits.size - 1])
    and @visits == saved.visits.size
}

// It's one of this officer's households, as it's saved.
spec fn is_own(db: State, user: User, shown: Household) -> Bool {
  held_by(db, user, shown.id) is some(saved) and shown.shows(saved)
}

// Gives the latest visited first, and then goes alphabetically.
export query mine(user: User, db: State) -> List<Household> {
  // An officer is shown all of their own households, and nobody else's.
  claim succeeds and every shown in result { is_own(db, user, shown) }
  claim succeeds and every id: Text {
    if held_by(db, user, id) is not none { result.any(shown => shown.id == id) }
  }

  var listed = access.own_households(db, user).map((id, saved) => Household(id, saved))
  prove every shown in listed { is_own(db, user, shown) }
  listed.sort_by(it => (-it.answers.date.day_number(), sort_key(it.answers.household)))
  listed
}

export query one(user: User, db: State, id: Text) -> Household {
  claim fails == (held_by(db, user, id) is none)
  claim if succeeds { result.id == id and is_own(db, user, result) }

  Household(id, access.own_household(db, user, id))
}

// Gives the first visit first.
export query visits_to(user: User, db: State, id: Text) -> List<Visit> {
  claim fails == (held_by(db, user, id) is none)
  claim if succeeds {
    held_by(db, user, id) is some(saved) and identical(result, saved.visits)
  }

  access.own_household(db, user, id).visits
}

// A household's first visit is number 1.
export query one_visit(user: User, db: State, id: Text, number: Int) -> Interview {
  claim succeeds == (held_by(db, user, id) is some(saved) and 1 <= number <= saved.visits.size)
  claim if succeeds {
    held_by(db, user, id) is some(saved) and identical(result, saved.interview_at(number - 1))
  }

  find_visit(access.own_household(db, user, id), number)
}

fn find_visit(saved: History, number: Int) -> Interview {
  if not (1 <= number <= saved.visits.size) {
    fail calls.not_found("There's no such visit. It may have been removed.")
  }

  saved.interview_at(number - 1)
}

pub data CropName { crop_id: Text, name: Text }

// The local names that this officer has written before, so that they can spell them the same way.
export query earlier_names(user: User, db: State) -> List<CropName> {
  claim succeeds and every shown in result { was_written_by(db, user, shown) }

  var names = Map<(Text, Text), CropName>()
  for _, saved in access.own_households(db, user) {
    invariant every _, shown in names { was_written_by(db, user, shown) }

    for visit in saved.visits {
      for Plot { crop_id, name, .. } in visit.plots {
        names[(crop_id, key_of(name))] = CropName { crop_id, name: tidy(name) }
      }
    }
  }

  names.values().sorted_by(earlier => sort_key(earlier.name))
}

spec fn was_written_by(db: State, user: User, shown: CropName) -> Bool {
  any id: Text {
    held_by(db, user, id) is some(saved) and any visit in saved.visits {
      visit.plots.any(plot => plot.crop_id == shown.crop_id and tidy(plot.name) == shown.name)
    }
  }
}

// What an interview's form offers to choose from.
pub data Choices { crops: List<Crop>, villages: List<Village>, earlier_names: List<CropName> }

export query choices(user: User, db: State) -> Choices {
  claim succeeds and every shown in result.earlier_names { was_written_by(db, user, shown) }

  Choices {
    crops: crops.all(db),
    villages: villages.all(db),
    earlier_names: earlier_names(user, db),
  }
}

// The id is random, since one from a counter would tell how busy the other officers have been.
// allow(mass-assignment): every answer is the officer's to set.
export mutation record(_: User, answers: Interview) -> After<NewHousehold, Text> {
  After(NewHousehold { id: codec.hex(Random.bytes(16)), answers })
}

data NewHousehold { id: Text, answers: Interview }

NewHousehold is backend.Change {
  fn save(self, user: User, edit db: State, edit tx: Tx) -> Text {
    claim if succeeds { has_saved(old db, db, result, some(History(@answers))) }

    check_name_and_village(db, @answers)
    check_visit(db, @answers.visit(), tx.now, is_first: true)
    check_is_no_repeat(db, user, @id, @answers)
    db.households.insert(@id, Private(tx.user_id, History(@answers)))
    @id
  }
}

// allow(mass-assignment): every answer is the officer's to set.
export mutation revisit(user: User, edit db: State, edit tx: Tx, id: Text, visit: Visit) {
  // The earlier visits stay just as they were.
  claim if succeeds {
    held_by(old db, user, id) is some(was)
      and has_visits(old db, db, id, was.household, was.village_id, was.visits + [visit])
  }

  saved = access.own_household(db, user, id)
  if saved.visits.size == max_visits {
    fail calls.invalid("A household can have at most {max_visits} visits.")
  }

  check_visit(db, visit, tx.now, is_first: false)
  visits = saved.visits + [visit]
  check_are_in_order(visits)
  db.households.put(id, Private(tx.user_id, History { ..saved, visits }))
}

// The name and village are the household's, so a change to those covers all its visits.
// allow(mass-assignment): every answer is the officer's to set.
export mutation correct(
  user: User,
  edit db: State,
  edit tx: Tx,
  id: Text,
  number: Int,
  change: Edit<Interview>,
) -> Interview {
  claim if succeeds {
    held_by(old db, user, id) is some(was)
      and has_visits(
        old db,
        db,
        id,
        result.household,
        result.village_id,
        was.visits[..number - 1] + [result.visit()] + was.visits[number..],
      )
  }

  saved = access.own_household(db, user, id)
  answers = change.over(find_visit(saved, number))
  check_name_and_village(db, answers)
  check_visit(db, answers.visit(), tx.now, is_first: number == 1)
  var visits = saved.visits
  visits[number - 1] = answers.visit()
  check_are_in_order(visits)
  check_is_no_repeat(db, user, id, answers)
  corrected = History { household: answers.household, village_id: answers.village_id, visits }
  db.households.put(id, Private(tx.user_id, corrected))
  answers
}

// allow(mass-assignment): what's sent is only compared.
export mutation remove_latest_visit(
  user: User,
  edit db: State,
  edit tx: Tx,
  seen: Seen<Household>,
) {
  claim if succeeds {
    held_by(old db, user, seen.value.id) is some(was)
      and has_visits(
        old db,
        db,
        seen.value.id,
        was.household,
        was.village_id,
        was.visits[..was.visits.size - 1],
      )
  }

  id = seen.value.id
  saved = access.own_household(db, user, id)
  seen.check_unchanged(Household(id, saved))
  if saved.visits.size == 1 {
    fail calls.invalid("A household's only visit can't be removed. Withdraw the household instead.")
  }

  visits = saved.visits[..saved.visits.size - 1]
  db.households.put(id, Private(tx.user_id, History { ..saved, visits }))
}

// For a household that takes back its agreement. All its visits go with it.
// allow(mass-assignment): what's sent is only compared.
export mutation withdraw(user: User, edit db: State, seen: Seen<Household>) {
  claim if succeeds { has_saved(old db, db, seen.value.id, none) }

  id = seen.value.id
  seen.check_unchanged(Household(id, access.own_household(db, user, id)))
  db.households.remove(id)
}

// This household now has just this history, or has gone, and no other has changed.
spec fn has_saved(before: State, after: State, id: Str, saved: History?) -> Bool {
  stored = after.households.row(id)
  after.households.differs_only_at(before.households, id)
    and identical(if stored is some(row) { access.history_in(row) } else { none }, saved)
}

// The same, for a household that stays.
spec fn has_visits(
  before: State,
  after: State,
  id: Str,
  household: Str,
  village_id: Str,
  visits: [Visit],
) -> Bool {
  after.households.differs_only_at(before.households, id)
    and after.households.row(id) is some(stored)
    and access.history_in(stored) is some(saved)
    and saved.household == household
    and saved.village_id == village_id
    and identical(saved.visits[..], visits)
}

fn check_name_and_village(db: State, answers: Interview) {
  claim if succeeds { db.villages.row(answers.village_id) is not none }

  visible_names.check(answers.household, "household")
  if not db.villages.has(answers.village_id) {
    fail calls.invalid("That village isn't in the survey.", field: "village_id")
  }
}

// A return visit may have no plots, since a household may stop farming.
fn check_visit(db: State, visit: Visit, now: Moment, is_first: Bool) {
  claim if succeeds {
    db.has_crops_of(visit) and Int(is_first) <= visit.plots.size <= 60
  }

  claim if succeeds {
    visit.plots.all(plot => not visible_names.has_hidden_character(plot.name))
  }

  dates.check(visit.date, now)
  fewest = if is_first { 1 } else { 0 }
  if not (fewest <= visit.plots.size <= max_plots) {
    fail calls.invalid("Record from {fewest} to {max_plots} varieties.")
  }

  var plot_ids = Set<Int>()
  for i, plot in visit.plots {
    if not plot_ids.add(plot.id) { fail calls.invalid("The same plot was sent twice.") }
    visible_names.check(plot.name, "plots[{i}].name")
    if not db.crops.has(plot.crop_id) {
      fail calls.invalid("That crop isn't in the survey.", field: "plots[{i}].crop_id")
    }
  }
}

fn check_are_in_order(visits: [Visit]) {
  if not history.are_in_order(visits) {
    fail calls.invalid("Each visit has to be dated later than the one before.", field: "date")
  }
}

// A household that's recorded twice would count twice.
fn check_is_no_repeat(db: State, user: User, id: Str, answers: Interview) {
  (village_id, name_key) = (answers.village_id, key_of(answers.household))
  for other_id, other in access.own_households(db, user) {
    if other_id != id and other.village_id == village_id and key_of(other.household) == name_key {
      fail calls.invalid(
        "You've already recorded that name in this village. Visit that household again, or add something to tell the two households apart.",
        field: "household",
      )
    }
  }
}
