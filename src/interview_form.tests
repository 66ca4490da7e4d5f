// Fills in the interview form, for the scenes that go through the page.
import test_tabs { BrowserTab }

pub const agreement = "The household agrees to take part"

// Ticks the agreement, and enters a household with one plot of rice. With no `unit`, the form keeps
// the one that it starts with.
pub fn fill_in(
  tab: BrowserTab,
  household: Str,
  village: Str,
  name: Str,
  area: Str,
  unit: Str? = none,
) {
  tab.click(agreement)
  tab.type("Household", household)
  tab.type("Village", village)
  tab.type("Crop", "Rice")
  tab.type("Local name", name)
  tab.type("Area", area)
  if unit is some(label) { tab.type("Unit", label) }
}
