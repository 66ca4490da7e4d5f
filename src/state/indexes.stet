// How households are looked up. Any code can read these keys, though it can't open the rows.
part of state

pub data HouseholdIndexes {
  officer: store.Index<Text>,
  village: store.Index<Text>,
  crop: store.Index<Text>,   // those of every visit
  visits: store.Index<Int>,  // how many there are
}

pub HouseholdIndexes is store.Indexes<Text, Private<History>> {
  fn add_keys(edit self, _id: Text, stored: Private<History>) {
    // These tell a proof which rows each index finds.
    claim every user_id: Text {
      @officer.has(user_id) == ((old self).officer.has(user_id) or stored.owner == user_id)
    }

    claim every village_id: Text {
      is_home = stored.read_for_index(@village).village_id == village_id
      @village.has(village_id) == ((old self).village.has(village_id) or is_home)
    }

    claim every crop_id: Text {
      is_grown = stored.read_for_index(@crop).has_crop(crop_id)
      @crop.has(crop_id) == ((old self).crop.has(crop_id) or is_grown)
    }

    claim every count: Int {
      has_that_many = stored.read_for_index(@visits).visits.size == count
      @visits.has(count) == ((old self).visits.has(count) or has_that_many)
    }

    @officer.add(stored.owner)
    @visits.add(stored.read_for_index(@visits).visits.size)
    @village.add(stored.read_for_index(@village).village_id)
    for visit in stored.read_for_index(@crop).visits {
      for plot in visit.plots { @crop.add(plot.crop_id) }
    }
  }
}
