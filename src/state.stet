// What the server saves, and the rules that it follows. Rows are held in memory, and each change is
// synced to a log on disk before the reply is sent.
import time
import server/members
import server/private_rows { Private }
import server/saved_state
import server/store
import ../share/boxes { Lines }
import ../share/interview { Remark, Visit }
import ../share/naming { Name }
import ./access { history_in, has_crop }
import ./history { History }
import ./roles { Role }
import ./visible_names { has_hidden_character }

pub data Crop { name: Name, lines: Lines }

// A curator's finding that `name` is another name for `same_as`.
pub data Link { name: Name, same_as: Name, reason: Remark, curator_id: Text, at: Moment }

// Seed that's in the bank. `label` is how the bank finds it, such as an accession number.
pub data Sample {
  name: Name,
  village_id: Text,
  date: time.Date,
  label: Remark,
  is_confirmed: Bool = false,  // A curator has vouched for its name, so it's never in doubt.
}

pub data HouseholdIndexes {
  officer: store.Index<Text>,
  village: store.Index<Text>,
  crop: store.Index<Text>,   // those of every visit
  visits: store.Index<Int>,  // how many there are
}

pub HouseholdIndexes is store.Indexes<Text, Private<History>> {
  fn add_keys(edit self, _id: Text, stored: Private<History>) {
    // These tell a proof which rows each index finds.
    claim every user_id: Text {
      @officer.has(user_id) == ((old self).officer.has(user_id) or stored.owner == user_id)
    }

    claim every village_id: Text {
      is_home = stored.read_for_index(@village).village_id == village_id
      @village.has(village_id) == ((old self).village.has(village_id) or is_home)
    }

    claim every crop_id: Text {
      is_grown = stored.read_for_index(@crop).has_crop(crop_id)
      @crop.has(crop_id) == ((old self).crop.has(crop_id) or is_grown)
    }

    claim every count: Int {
      has_that_many = stored.read_for_index(@visits).visits.size == count
      @visits.has(count) == ((old self).visits.has(count) or has_that_many)
    }

    @officer.add(stored.owner)
    @visits.add(stored.read_for_index(@visits).visits.size)
    @village.add(stored.read_for_index(@village).village_id)
    for visit in stored.read_for_index(@crop).visits {
      for plot in visit.plots { @crop.add(plot.crop_id) }
    }
  }
}

pub type State {
  // By user id. Show these to others, and not email addresses.
  pub names: store.Table<Text, Name> = store.Table(),
  pub villages: store.Table<Text, Name> = store.Table(),  // by id
  pub crops: store.Table<Text, Crop> = store.Table(),     // by id

  // By id. Each row's owner is the officer who visits that household.
  pub households: store.Table<Text, Private<History>, store.InMemory, HouseholdIndexes> =
    store.Table(),

  // By crop and id, so each crop's are in the order that they were made.
  pub links: store.Table<(Text, Text), Link> = store.Table(),

  // When a curator said that two similar names are different varieties, by crop and their keys.
  pub dismissed: store.Table<(Text, Text, Text), Moment> = store.Table(),
  pub samples: store.Table<(Text, Text), Sample> = store.Table(),  // by crop and id
}

pub State is store.Tables

pub const database = saved_state.Database<State>.new()

// Users sign in with an email address that they've shown is theirs. Their session is in a cookie.
pub const store_options: saved_state.Options = saved_state.Options {
  members: members.Options {
    token_transport: :cookie,
    names: :confirmed_emails,
    // So that a curator who leaves can be removed by another.
    top_role: Role.curator.rank(),
  },
}

pub State is saved_state.Stored {
  keeps_members = true
  keeps_jobs = true
  staff_role = Role.curator.rank()  // The lowest rank for an export that takes `Staff`.

  // This runs after every change, whichever mutation, job or sign-up made it. If a rule is broken,
  // nothing is saved, and `stet prove` shows that no mutation breaks a `keeps_rule`.
  fn rules(before: State, after: State, edit tx: saved_state.Tx) {
    State { names, villages, crops, households, links, dismissed, samples } = after
    is_curator = tx.role >= Role.curator.rank()

    only_own_name = names.all_changes(before.names, (member_id, _, _) => member_id == tx.user_id)
    tx.guard_rule("only a curator can set someone else's name", only_own_name or is_curator)

    same_setup = villages.all_changes(before.villages, (_, _, _) => false)
      and crops.all_changes(before.crops, (_, _, _) => false)
    kept_setup = tx.keeps_rule("only a curator changes the set-up", is_curator or same_setup)
    proved require kept_setup

    only_own_answers = households.all_changes(before.households, (_, was, now) => {
      now is none or (now?.owner == tx.user_id and (was is none or was?.owner == tx.user_id))
    })

    kept_households =
      tx.keeps_rule("only its own officer records or corrects a household", only_own_answers)
    proved require kept_households

    only_own_or_leavers = households.all_old_rows(before.households, row => {
      row.owner == tx.user_id or (is_curator and access.is_disabled(tx.members, row.owner))
    })

    kept_removals = tx.keeps_rule(
      "only a curator removes another's household, and only while they're disabled",
      only_own_or_leavers,
    )
    proved require kept_removals

    same_links = links.all_changes(before.links, (_, _, _) => false)
      and dismissed.all_changes(before.dismissed, (_, _, _) => false)
    kept_links = tx.keeps_rule("only a curator links or separates names", is_curator or same_links)
    proved require kept_links

    same_households = households.all_changes(before.households, (_, _, _) => false)
    kept_answers =
      tx.keeps_rule("linking and separating change no interview", same_links or same_households)
    proved require kept_answers

    same_samples = samples.all_changes(before.samples, (_, _, _) => false)
    kept_samples = tx.keeps_rule("only a curator records seed", is_curator or same_samples)
    proved require kept_samples

    only_names_move = samples.all_changes(before.samples, (_, was, now) => {
      (some(old_sample), some(sample)) = (was, now) else return true
      old_sample.village_id == sample.village_id
        and old_sample.date == sample.date
        and old_sample.label == sample.label
    })

    kept_sources = tx.keeps_rule("a sample keeps its village, date and label", only_names_move)
    proved require kept_sources

    stay_confirmed = samples.all_changes(before.samples, (_, was, now) => {
      was?.is_confirmed != true or now is none or now == was
    })

    kept_confirmations = tx.keeps_rule("a confirmed sample can only be removed", stay_confirmed)
    proved require kept_confirmations

    // `invariants` checks the same on every save, and on the rows that a new release starts with.
    if not tx.skips_proof {
      proved require if before.is_valid() { after.is_valid() }
      proved require adds_no_date_before_1900(before, after)
      proved require adds_no_hidden_character(before, after)
    }
  }

  // These are also tested on all of the rows when a new release starts.
  fn invariants(before: State, after: State, edit checks: saved_state.Checks) {
    fits_survey = after.households.all_changes(before.households, (_, _, row) => {
      after.has_setup_for(row else return true)
    })

    checks.guard_rule("an interview's village and crops exist", fits_survey)

    samples_fit = after.samples.all_changes(before.samples, ((crop_id, _), _, row) => {
      sample = row else return true
      after.crops.has(crop_id) and after.villages.has(sample.village_id)
    })

    checks.guard_rule("a sample's village and crop exist", samples_fit)

    checks.guard_rule(
      "a village that's in use stays",
      after.villages.all_changes(
        before.villages,
        (id, _, row) => row is not none or not after.uses_village(id),
      ),
    )
    checks.guard_rule(
      "a crop that's in use stays",
      after.crops.all_changes(
        before.crops,
        (id, _, row) => row is not none or not after.uses_crop(id),
      ),
    )
  }
}

// No interview or sample refers to a village or a crop that isn't there.
pub spec fn State.is_valid(self) -> Bool {
  interviews_fit = every id: Text {
    if @households.row(id) is some(stored) and history_in(stored) is some(saved) { @covers(saved) }
  }

  samples_fit = every key: (Text, Text) {
    if @samples.row(key) is some(sample) {
      @villages.row(sample.village_id) is not none and @crops.row(key.0) is not none
    }
  }

  interviews_fit and samples_fit
}

pub spec fn State.covers(self, saved: History) -> Bool {
  @villages.row(saved.village_id) is not none
    and every visit in saved.visits { @has_crops_of(visit) }
}

pub spec fn State.has_crops_of(self, visit: Visit) -> Bool {
  every plot in visit.plots { @crops.row(plot.crop_id) is not none }
}

// A visit or a sample that an earlier release saved with such a date may stay as it is.
spec fn adds_no_date_before_1900(before: State, after: State) -> Bool {
  visits_fit = every id: Text {
    every visit in after.visits_to(id) {
      visit.date.year >= 1900 or before.visits_to(id).any(it => identical(it, visit))
    }
  }

  visits_fit and every key: (Text, Text) {
    if after.samples.row(key) is some(sample) {
      sample.date.year >= 1900 or before.samples.row(key)?.date == sample.date
    }
  }
}

// A name that an earlier release saved with one may stay as it is. Links and samples are left out,
// since they only repeat names that are already in the survey.
spec fn adds_no_hidden_character(before: State, after: State) -> Bool {
  every id: Text {
    is_plain_or_kept(after.names.row(id), before.names.row(id))
      and is_plain_or_kept(after.villages.row(id), before.villages.row(id))
      and is_plain_or_kept(after.crops.row(id)?.name, before.crops.row(id)?.name)
      and is_plain_or_kept(after.history_of(id)?.household, before.history_of(id)?.household)
      and every visit in after.visits_to(id) {
        visit.plots.all(plot => not has_hidden_character(plot.name))
          or before.visits_to(id).any(it => identical(it, visit))
      }
  }
}

spec fn is_plain_or_kept(now: Name?, was: Name?) -> Bool {
  if now is some(name) { not has_hidden_character(name) or now == was } else { true }
}

spec fn State.history_of(self, id: Str) -> History? { history_in(try @households.row(id)) }

spec fn State.visits_to(self, id: Str) -> [Visit] {
  if @history_of(id) is some(saved) { saved.visits } else { [] }
}

pub proof fn new_state_is_valid() { claim State {}.is_valid() }

// This looks inside any officer's row, but gives away nothing that's in it.
pub fn State.has_setup_for(self, stored: Private<History>) -> Bool {
  claim result == (history_in(stored) is some(saved) and @covers(saved))

  saved = stored.read(private_rows.read_as(stored.owner)) else return false
  @villages.has(saved.village_id)
    and saved.visits.all(visit => visit.plots.all(plot => @crops.has(plot.crop_id)))
}

pub fn State.uses_village(self, id: Str) -> Bool {
  claim result or every key: Text {
    if @households.row(key) is some(stored) { history_in(stored)?.village_id != id }
  }

  claim result or every key: (Text, Text) { @samples.row(key)?.village_id != id }

  @households.count_by(it => it.village, id) > 0
    or @samples.all().values().any(it => it.village_id == id)
}

pub fn State.uses_crop(self, id: Str) -> Bool {
  claim result or every key: Text {
    if @households.row(key) is some(stored) { not has_crop(stored, id) }
  }

  claim result or every key: (Text, Text) { key.0 != id or @samples.row(key) is none }

  @households.count_by(it => it.crop, id) > 0
    or @links.count_under(id) > 0
    or @samples.count_under(id) > 0
}
