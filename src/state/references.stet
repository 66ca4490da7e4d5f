// Which villages and crops the interviews and samples refer to.
part of state

// No interview or sample refers to a village or a crop that isn't there.
pub spec fn State.is_valid(self) -> Bool {
  interviews_fit = every id: Text {
    if @households.row(id) is some(stored) and history_in(stored) is some(saved) { @covers(saved) }
  }

  samples_fit = every key: (Text, Text) {
    if @samples.row(key) is some(sample) {
      @villages.row(sample.village_id) is not none and @crops.row(key.0) is not none
    }
  }

  interviews_fit and samples_fit
}

pub spec fn State.covers(self, saved: History) -> Bool {
  @villages.row(saved.village_id) is not none
    and every visit in saved.visits { @has_crops_of(visit) }
}

pub spec fn State.has_crops_of(self, visit: Visit) -> Bool {
  every plot in visit.plots { @crops.row(plot.crop_id) is not none }
}

// This looks inside any officer's row, but gives away nothing that's in it.
pub fn State.has_setup_for(self, stored: Private<History>) -> Bool {
  claim result == (history_in(stored) is some(saved) and @covers(saved))

  saved = stored.read(private_rows.read_as(stored.owner)) else return false
  @villages.has(saved.village_id)
    and saved.visits.all(visit => visit.plots.all(plot => @crops.has(plot.crop_id)))
}

pub fn State.uses_village(self, id: Str) -> Bool {
  claim result or every key: Text {
    if @households.row(key) is some(stored) { history_in(stored)?.village_id != id }
  }

  claim result or every key: (Text, Text) { @samples.row(key)?.village_id != id }

  @households.count_by(it => it.village, id) > 0
    or @samples.all().values().any(it => it.village_id == id)
}

pub fn State.uses_crop(self, id: Str) -> Bool {
  claim result or every key: Text {
    if @households.row(key) is some(stored) { not has_crop(stored, id) }
  }

  claim result or every key: (Text, Text) { key.0 != id or @samples.row(key) is none }

  @households.count_by(it => it.crop, id) > 0
    or @links.count_under(id) > 0
    or @samples.count_under(id) > 0
}
