// Nothing calls this function. It's here so that its claim is proved.
import calls { Seen }
import server/backend { Staff, Tx }
import ../../share/interview { Remark }
import ../links { Proposal }
import ../state { State }

// Linking two names and separating them leaves all that the counts are worked out from as it was.
pub fn link_and_separate(
  curator: Staff,
  edit db: State,
  edit tx: Tx,
  seen: Seen<Proposal>,
  reason: Remark,
) {
  claim if succeeds { identical(db, State { ..old db, links: db.links }) }
  claim if succeeds {
    every key: (Text, Text) { db.links.row(key) == (old db).links.row(key) }
  }

  id = links.link(curator, edit db, edit tx, seen, reason)
  links.separate(curator, edit db, seen.value.pair.crop_id, id)
}
