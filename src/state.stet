// What the server saves, and the rules that it follows. Rows are held in memory, and each change is
// synced to a log on disk before the reply is sent.
import server/members
import server/saved_state
import server/store
import ../share/boxes { Lines }
import ../share/naming { Name }
import ./roles { Role }

pub data Crop { name: Name, lines: Lines }

pub type State {
  // By user id. Show these to others, and not email addresses.
  pub names: store.Table<Text, Name> = store.Table(),
  pub villages: store.Table<Text, Name> = store.Table(),  // by id
  pub crops: store.Table<Text, Crop> = store.Table(),     // by id
}

pub State is store.Tables

pub const database = saved_state.Database<State>.new()

// Users sign in with an email address that they've shown is theirs. Their session is in a cookie.
pub const store_options: saved_state.Options = saved_state.Options {
  members: members.Options {
    token_transport: :cookie,
    names: :confirmed_emails,
    // So that a curator who leaves can be removed by another.
    top_role: Role.curator.rank(),
  },
}

pub State is saved_state.Stored {
  keeps_members = true
  keeps_jobs = true
  staff_role = Role.curator.rank()  // The lowest rank for an export that takes `Staff`.

  // This runs after every change, whichever mutation, job or sign-up made it. If a rule is broken,
  // nothing is saved, and `stet prove` shows that no mutation breaks a `keeps_rule`.
  fn rules(before: State, after: State, edit tx: saved_state.Tx) {
    State { names, villages, crops } = after
    is_curator = tx.role >= Role.curator.rank()

    only_own_name = names.all_changes(before.names, (member_id, _, _) => member_id == tx.user_id)
    tx.guard_rule("only a curator can set someone else's name", only_own_name or is_curator)

    same_setup = villages.all_changes(before.villages, (_, _, _) => false)
      and crops.all_changes(before.crops, (_, _, _) => false)
    kept_setup = tx.keeps_rule("only a curator changes the set-up", is_curator or same_setup)
    proved require kept_setup
  }
}
