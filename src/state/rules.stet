// The rules that every change has to pass, whichever mutation, job or sign-up made it. If one is
// broken, nothing is saved, and `stet prove` shows that no mutation breaks a `keeps_rule`.
part of state

pub State is saved_state.Stored {
  keeps_members = true
  keeps_jobs = true
  staff_role = Role.curator.rank()  // The lowest rank for an export that takes `Staff`.

  fn rules(before: State, after: State, edit tx: saved_state.Tx) {
    // A new table won't compile until it's listed here, so that it isn't left without rules.
    State { names: _, villages: _, crops: _, households: _, links: _, dismissed: _, samples: _ } =
      after

    people_rules(before, after, edit tx)
    setup_rules(before, after, edit tx)
    household_rules(before, after, edit tx)
    link_rules(before, after, edit tx)
    sample_rules(before, after, edit tx)

    if not tx.skips_proof {
      // `invariants` also checks this one as the program runs.
      proved require if before.is_valid() { after.is_valid() }

      // These two are only proved, from each mutation's own checks. Older rows may break them.
      proved require adds_no_date_before_1900(before, after)
      proved require adds_no_hidden_character(before, after)
    }
  }

  // These are tested on every save, and on all of the rows when a new release starts.
  fn invariants(before: State, after: State, edit checks: saved_state.Checks) {
    fits_survey = after.households.all_changes(before.households, (_, _, row) => {
      after.has_setup_for(row else return true)
    })

    checks.guard_rule("an interview's village and crops exist", fits_survey)

    samples_fit = after.samples.all_changes(before.samples, ((crop_id, _), _, row) => {
      sample = row else return true
      after.crops.has(crop_id) and after.villages.has(sample.village_id)
    })

    checks.guard_rule("a sample's village and crop exist", samples_fit)

    checks.guard_rule(
      "a village that's in use stays",
      after.villages.all_changes(
        before.villages,
        (id, _, row) => row is not none or not after.uses_village(id),
      ),
    )
    checks.guard_rule(
      "a crop that's in use stays",
      after.crops.all_changes(
        before.crops,
        (id, _, row) => row is not none or not after.uses_crop(id),
      ),
    )
  }
}

fn is_curator(tx: saved_state.Tx) -> Bool { tx.role >= Role.curator.rank() }

fn people_rules(before: State, after: State, edit tx: saved_state.Tx) {
  only_own_name =
    after.names.all_changes(before.names, (member_id, _, _) => member_id == tx.user_id)
  tx.guard_rule("only a curator can set someone else's name", only_own_name or is_curator(tx))
}

fn setup_rules(before: State, after: State, edit tx: saved_state.Tx) {
  same_setup = after.villages.all_changes(before.villages, (_, _, _) => false)
    and after.crops.all_changes(before.crops, (_, _, _) => false)
  kept_setup = tx.keeps_rule("only a curator changes the set-up", is_curator(tx) or same_setup)
  proved require kept_setup
}

fn household_rules(before: State, after: State, edit tx: saved_state.Tx) {
  only_own_answers = after.households.all_changes(before.households, (_, was, now) => {
    now is none or (now?.owner == tx.user_id and (was is none or was?.owner == tx.user_id))
  })

  kept_households =
    tx.keeps_rule("only its own officer records or corrects a household", only_own_answers)
  proved require kept_households

  only_own_or_leavers = after.households.all_old_rows(before.households, row => {
    row.owner == tx.user_id or (is_curator(tx) and access.is_disabled(tx.members, row.owner))
  })

  kept_removals = tx.keeps_rule(
    "only a curator removes another's household, and only while they're disabled",
    only_own_or_leavers,
  )
  proved require kept_removals
}

fn link_rules(before: State, after: State, edit tx: saved_state.Tx) {
  same_links = after.links.all_changes(before.links, (_, _, _) => false)
    and after.dismissed.all_changes(before.dismissed, (_, _, _) => false)
  kept_links =
    tx.keeps_rule("only a curator links or separates names", is_curator(tx) or same_links)
  proved require kept_links

  same_households = after.households.all_changes(before.households, (_, _, _) => false)
  kept_answers =
    tx.keeps_rule("linking and separating change no interview", same_links or same_households)
  proved require kept_answers
}

fn sample_rules(before: State, after: State, edit tx: saved_state.Tx) {
  same_samples = after.samples.all_changes(before.samples, (_, _, _) => false)
  kept_samples = tx.keeps_rule("only a curator records seed", is_curator(tx) or same_samples)
  proved require kept_samples

  only_names_move = after.samples.all_changes(before.samples, (_, was, now) => {
    (some(old_sample), some(sample)) = (was, now) else return true
    old_sample.village_id == sample.village_id
      and old_sample.date == sample.date
      and old_sample.label == sample.label
  })

  kept_sources = tx.keeps_rule("a sample keeps its village, date and label", only_names_move)
  proved require kept_sources

  stay_confirmed = after.samples.all_changes(before.samples, (_, was, now) => {
    was?.is_confirmed != true or now is none or now == was
  })

  kept_confirmations = tx.keeps_rule("a confirmed sample can only be removed", stay_confirmed)
  proved require kept_confirmations
}

// A visit or a sample that an earlier release saved with such a date may stay as it is.
spec fn adds_no_date_before_1900(before: State, after: State) -> Bool {
  visits_fit = every id: Text {
    every visit in after.visits_to(id) {
      visit.date.year >= 1900 or before.visits_to(id).any(it => identical(it, visit))
    }
  }

  visits_fit and every key: (Text, Text) {
    if after.samples.row(key) is some(sample) {
      sample.date.year >= 1900 or before.samples.row(key)?.date == sample.date
    }
  }
}

// A name that an earlier release saved with one may stay as it is. Links and samples are left out,
// since they only repeat names that are already in the survey.
spec fn adds_no_hidden_character(before: State, after: State) -> Bool {
  every id: Text {
    is_plain_or_kept(after.names.row(id), before.names.row(id))
      and is_plain_or_kept(after.villages.row(id), before.villages.row(id))
      and is_plain_or_kept(after.crops.row(id)?.name, before.crops.row(id)?.name)
      and is_plain_or_kept(after.history_of(id)?.household, before.history_of(id)?.household)
      and every visit in after.visits_to(id) {
        visit.plots.all(plot => not has_hidden_character(plot.name))
          or before.visits_to(id).any(it => identical(it, visit))
      }
  }
}

spec fn is_plain_or_kept(now: Name?, was: Name?) -> Bool {
  if now is some(name) { not has_hidden_character(name) or now == was } else { true }
}

spec fn State.history_of(self, id: Str) -> History? { history_in(try @households.row(id)) }

spec fn State.visits_to(self, id: Str) -> [Visit] {
  if @history_of(id) is some(saved) { saved.visits } else { [] }
}
