// All that's saved about one household.
part proofs/history

import server/store
import ../share/interview { Interview, Visit, max_visits }
import ../share/naming { Name }

pub data History { household: Name, village_id: Text, visits: List<Visit> }
  where 1 <= visits.size <= max_visits and are_in_order(visits)

// A household used to be saved as its one interview.
pub History is store.Row {
  version = 2
  fn upgrade(take old: Interview) -> History { History(old) }
}

pub fn are_in_order(visits: [Visit]) -> Bool {
  claim result == every at in 1..visits.size { visits[at - 1].date < visits[at].date }

  for at in 1..visits.size {
    if visits[at].date <= visits[at - 1].date { return false }
  }

  true
}

pub fn History.new(first: Interview) -> History {
  claim result.visits.size == 1 and identical(result.interview_at(0), first)

  History { household: first.household, village_id: first.village_id, visits: [first.visit()] }
}

pub fn History.interview_at(self, at: Int) -> Interview {
  require 0 <= at < @visits.size

  Visit { has_agreed, offers_seed, date, plots, notes } = @visits[at]
  Interview {
    has_agreed,
    offers_seed,
    household: @household,
    village_id: @village_id,
    date,
    plots,
    notes,
  }
}

pub fn History.latest(self) -> read Visit { @visits[@visits.size - 1] }

// Whether any visit has this crop.
pub spec fn History.has_crop(self, crop_id: Str) -> Bool {
  @visits.any(visit => visit.plots.any(plot => plot.crop_id == crop_id))
}
