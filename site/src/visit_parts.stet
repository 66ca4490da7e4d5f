// What an officer's list and one household's screen both show of visits.
import drafts
import ../../share/interview { Plot }

pub fn plots_text(plots: [Plot]) -> Text {
  if plots.is_empty() { return "None" }
  plots.map(plot => "{plot.name} ({plot.area.label()})").join(", ")
}

// Those that this browser is keeping for one household.
pub fn half_done_visits(id: Str) -> List<drafts.Summary> {
  drafts.all.filter(draft => draft.path == "/households/{id}/again")
}
