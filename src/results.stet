// What the curator's screens show of the survey as a whole.
import server/backend { Staff }
import ./state { State }
import ./varieties { Variety }

pub data Overview { households: Int, varieties: List<Variety> }

export query overview(curator: Staff, db: State) -> Overview {
  Overview { households: db.households.size(), varieties: varieties.of_all_crops(db, curator) }
}
