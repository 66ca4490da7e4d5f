// What the server saves. Rows are held in memory, and each change is synced to a log on disk before
// the reply is sent.
part state/indexes, state/references, state/rules, proofs/state

import time
import server/members
import server/private_rows { Private }
import server/saved_state
import server/store
import ../share/boxes { Lines }
import ../share/interview { Remark, Visit }
import ../share/naming { Name }
import ./access { history_in, has_crop }
import ./history { History }
import ./roles { Role }
import ./visible_names { has_hidden_character }

pub data Crop { name: Name, lines: Lines }

// A curator's finding that `name` is another name for `same_as`.
pub data Link { name: Name, same_as: Name, reason: Remark, curator_id: Text, at: Moment }

// Seed that's in the bank. `label` is how the bank finds it, such as an accession number.
pub data Sample {
  name: Name,
  village_id: Text,
  date: time.Date,
  label: Remark,
  is_confirmed: Bool = false,  // A curator has vouched for its name, so it's never in doubt.
}

pub type State {
  // By user id. Show these to others, and not email addresses.
  pub names: store.Table<Text, Name> = store.Table(),
  pub villages: store.Table<Text, Name> = store.Table(),  // by id
  pub crops: store.Table<Text, Crop> = store.Table(),     // by id

  // By id. Each row's owner is the officer who visits that household.
  pub households: store.Table<Text, Private<History>, store.InMemory, HouseholdIndexes> =
    store.Table(),

  // By crop and id, so each crop's are in the order that they were made.
  pub links: store.Table<(Text, Text), Link> = store.Table(),

  // When a curator said that two similar names are different varieties, by crop and their keys.
  pub dismissed: store.Table<(Text, Text, Text), Moment> = store.Table(),
  pub samples: store.Table<(Text, Text), Sample> = store.Table(),  // by crop and id
}

pub State is store.Tables

pub const database = saved_state.Database<State>.new()
