// What the forms for a new interview and a return visit have in common, through the page.
import test_tabs { BrowserTab }
import time
import server/scenarios { wait }
import ./households
import ./main { play }
import ./team { Team, day, first_visits }
import ./variety_details

const agreement = "The household agrees to take part"

table Form      | save_button: Str {
  new_interview | "Save interview"
  return_visit  | "Save visit"
}

fn Form.address(self, gurung: Str) -> Text {
  if self is :new_interview { "/households/new" } else { "/households/{gurung}/again" }
}

// Enters 50 m² of the rice Ekle, once the agreement is ticked.
fn Form.fill_in(self, tab: BrowserTab) {
  if self is :new_interview {
    tab.type("Household", "Thapa")
    tab.type("Village", "Jungu")
    tab.type("Crop", "Rice")
    tab.type("Unit", "Square meters")
  }

  tab.type("Local name", "Ekle")
  tab.type("Area", "50")
}

fn ekle_last_seen(us: Team) -> List<time.Date> {
  us.curator.send(Server.variety_details.by_name(us.rice, "Ekle")).locations.map(it => it.last_seen)
}

test "a form that was opened days ago is dated when the agreement is ticked"
    with scenarios, test_tabs {
  play(() => {
    ((us, gurung, _), form) = (first_visits(), each(Form.all))
    tab = us.ann.open_tab(form.address(gurung))
    wait(72h)
    tab.click(agreement)
    form.fill_in(tab)
    tab.click(form.save_button)
    expect ekle_last_seen(us) == [day("2027-03-04")]
  })
}

test "a visit that's saved days later keeps the day of its agreement, or the date that's typed"
    with scenarios, test_tabs {
  set_time_limit(5m)
  play(() => {
    ((us, gurung, _), form) = (first_visits(), each(Form.all))
    tab = us.ann.open_tab(form.address(gurung))
    tab.click(agreement)
    form.fill_in(tab)
    is_typed = each(false, true)
    if is_typed { tab.type("Date", "2027-02-14") }
    wait(72h)
    tab.reload()
    tab.click(agreement)
    tab.click(agreement)
    tab.click(form.save_button)
    expect ekle_last_seen(us) == [day(if is_typed { "2027-02-14" } else { "2027-03-01" })]
  })
}
