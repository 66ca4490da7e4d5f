// What's proved about every saved household.
part of history

// This stops being proved if History ever loses its `where`.
pub proof fn visits_are_always_in_order(saved: History) {
  claim 1 <= saved.visits.size <= 30
  claim every at in 1..saved.visits.size { saved.visits[at - 1].date < saved.visits[at].date }
}

// This stops being proved if Agreement ever loses its `where`.
pub proof fn is_always_agreed_to(visit: Visit) { claim visit.has_agreed }
