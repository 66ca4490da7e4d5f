// What the forms for a new interview and a return visit have in common, through the page.
import test_tabs { BrowserTab, css, open_blank_tab }
import time
import server/scenarios { move_clock, wait }
import ./account { sign_in_by_form }
import ./interview_form { agreement, fill_in }
import ./main { play }
import ./readings { invalid_field }
import ./team { Team, correct_visit, day, first_visits }
import ./variety_details

table Form      | save_button: Str {
  new_interview | "Save interview"
  return_visit  | "Save visit"
}

fn Form.address(self, gurung: Str) -> Text {
  if self is :new_interview { "/households/new" } else { "/households/{gurung}/again" }
}

// Ticks the agreement, and enters 50 m² of the rice Ekle.
fn Form.enter_ekle(self, tab: BrowserTab) {
  match self {
    :new_interview => fill_in(tab, "Thapa", "Jungu", "Ekle", "50", unit: "Square meters")
    :return_visit => {
      tab.click(agreement)
      tab.type("Local name", "Ekle")
      tab.type("Area", "50")
    }
  }
}

fn ekle_last_seen(us: Team) -> List<time.Date> {
  us.curator.send(Server.variety_details.by_name(us.rice, "Ekle")).locations.map(it => it.last_seen)
}

test "a form that was opened days ago is dated when the agreement is ticked"
    with scenarios, test_tabs {
  play(() => {
    ((us, gurung, _), form) = (first_visits(), each(Form.all))
    tab = us.ann.open_tab(form.address(gurung))
    move_clock(72h)
    form.enter_ekle(tab)
    tab.click(form.save_button)
    expect ekle_last_seen(us) == [day("2027-03-04")]
  })
}

test "a visit that's saved days later keeps the day of its agreement, or the date that's typed"
    with scenarios, test_tabs {
  set_time_limit(5m)
  play(() => {
    ((us, gurung, _), form) = (first_visits(), each(Form.all))
    tab = us.ann.open_tab(form.address(gurung))
    form.enter_ekle(tab)
    is_typed = each(false, true)
    if is_typed { tab.type("Date", "2027-02-14") }
    move_clock(72h)
    tab.reload()
    tab.click(agreement)
    tab.click(agreement)
    tab.click(form.save_button)
    expect ekle_last_seen(us) == [day(if is_typed { "2027-02-14" } else { "2027-03-01" })]
  })
}

test "a mistyped year is refused at the date, and the rest is kept" with scenarios, test_tabs {
  play(() => {
    ((us, gurung, _), form) = (first_visits(), each(Form.all))
    tab = us.ann.open_tab(form.address(gurung))
    form.enter_ekle(tab)
    for mistyped in ["0026-11-01", "1899-12-31"] {
      tab.type("Date", mistyped)
      tab.click(form.save_button)
      expect invalid_field(tab) == "Date" and tab.is_visible("Check the year.")
    }

    tab.type("Date", "2026-11-01")
    tab.click(form.save_button)
    expect ekle_last_seen(us) == [day("2026-11-01")]
  })
}

fn is_asking(tab: BrowserTab) -> Bool { tab.count(css("dialog[open]")) == 1 }

// Ann fills the form in, loses her signal, may try to save, and presses Cancel.
fn cancel_with_no_signal(us: Team, form: Form, gurung: Str) -> BrowserTab {
  tab = us.ann.open_tab(form.address(gurung))
  form.enter_ekle(tab)
  tab.set_network(:offline)
  if each(false, true) {
    tab.click(form.save_button)
    wait(1m)
  }

  tab.click("Cancel")
  expect is_asking(tab)
  tab
}

test "Cancel asks first, and declining keeps everything" with scenarios, test_tabs {
  set_time_limit(5m)
  play(() => {
    ((us, gurung, _), form) = (first_visits(), each(Form.all))
    tab = cancel_with_no_signal(us, form, gurung)
    tab.click("Keep it")
    expect tab.value("Local name") == "Ekle" and tab.value("Area") == "50"
    tab.set_network(:ok)
    tab.click(form.save_button)
    expect ekle_last_seen(us) == [day("2027-03-01")]
  })
}

test "accepting erases the form, and nothing is saved" with scenarios, test_tabs {
  set_time_limit(5m)
  play(() => {
    ((us, gurung, _), form) = (first_visits(), each(Form.all))
    tab = cancel_with_no_signal(us, form, gurung)
    tab.click("Erase it")
    tab.set_network(:ok)
    wait(1m)
    tab.visit(form.address(gurung))
    expect not tab.is_checked(agreement)
    tab.click(agreement)
    expect tab.value("Local name") == if form is :new_interview { "" } else { "Kalo" }
    expect ekle_last_seen(us) fails e and e.kind is :not_found
  })
}

test "an untouched form is left at once" with scenarios, test_tabs {
  play(() => {
    ((us, gurung, _), form) = (first_visits(), each(Form.all))
    tab = us.ann.open_tab(form.address(gurung))
    tab.click("Cancel")
    expect not is_asking(tab)
    expect tab.address()
      == if form is :new_interview { "/households" } else { "/households/{gurung}" }
  })
}

test "Cancel on an untouched form erases nothing that's waiting to be continued"
    with scenarios, test_tabs {
  play(() => {
    (us, gurung, _) = first_visits()
    address = Form.return_visit.address(gurung)
    first = us.ann.open_tab(address)
    Form.return_visit.enter_ekle(first)
    wait(5s)
    second = us.ann.open_tab(address)
    second.click("Cancel")
    first.close()

    // A draft that began with other plots isn't put back until she asks.
    correct_visit(us.ann, gurung, 1, it => { it.plots[0].name = "Seto" })
    second.visit(address)
    second.click("Cancel")
    second.visit(address)
    second.click("Continue here")
    expect second.value("Local name") == "Ekle"
    second.click("Cancel")
    expect is_asking(second)
  })
}

test "Discard erases a restored form without asking, and the next tick dates it afresh"
    with scenarios, test_tabs {
  play(() => {
    (us, _, _) = first_visits()
    tab = us.ann.open_tab("/households/new")
    tab.click(agreement)
    tab.type("Household", "Thapa")
    wait(5s)
    tab.reload()
    tab.click("Discard")
    expect not is_asking(tab) and not tab.is_checked(agreement)
    move_clock(48h)
    tab.click(agreement)
    expect tab.value("Household") == "" and tab.value("Date") == "2027-03-03"
  })
}

// A scene starts at 09:00 UTC, when it's an hour before midnight in the last two.
table Zone | id: Str              | hours_ahead: Int {
  utc      | "UTC"                | 0
  west     | "Pacific/Honolulu"   | -10
  east     | "Pacific/Kiritimati" | 14
}

type Step = tick_or_untick | type_date | clear_date | sleep | reload | leave_and_return | cancel
type Steps = List<Step> where it.size <= 10

// Ann's form, beside what it should hold.
data Sitting {
  tab: BrowserTab,
  address: Text,
  hours_ahead: Int,
  is_ticked: Bool = false,
  date: Text? = none,  // It's none until she first ticks the agreement.
}

fn Sitting.new(address: Str, zone: Zone) -> Sitting {
  tab = open_blank_tab()
  tab.set_time_zone(zone.id)
  tab.visit(address)
  sign_in_by_form(tab, "ann", "a-password")
  Sitting { tab, address, hours_ahead: zone.hours_ahead }
}

fn Sitting.take_step(edit self, step: Step) {
  match step {
    :tick_or_untick => {
      @tab.click(agreement)
      @is_ticked = not @is_ticked
      if @date is none { @date = "{time.date(Clock.now() + 1h * @hours_ahead)}" }
    }
    :type_date | :clear_date => if @is_ticked {
      typed = if step is :type_date { "2027-02-14" } else { "" }
      @tab.type("Date", typed)
      @date = typed
    }
    :sleep => move_clock(20h)
    :reload => @tab.reload()
    :leave_and_return => {
      @tab.click("Your account")
      @tab.visit(@address)
    }
    // Any form that has ever been ticked is half done, even if it looks blank again.
    :cancel => if @date is not none {
      before = @tab.screen()
      @tab.click("Cancel")
      expect is_asking(@tab)
      @tab.click("Keep it")
      expect @tab.screen() == before
    }
  }

  expect @tab.is_checked(agreement) == @is_ticked
  if @is_ticked { expect @tab.value("Date") == @date }
}

// This stops short of saving, since the next screen needs Chromium, which is much slower.
test "a form keeps its date and is never canceled unasked, whatever is done with it" (
  form: Form,
  zone: Zone,
  steps: Steps,
) with scenarios, test_tabs {
  set_time_limit(5m)
  play(() => {
    (_, gurung, _) = first_visits()
    var ann = Sitting(form.address(gurung), zone)
    for step in [Step.sleep] + steps + [:cancel, :sleep] { ann.take_step(step) }
    if not ann.is_ticked { ann.take_step(:tick_or_untick) }
    ann.take_step(:cancel)
  })
}

test "a form that's cleared and unticked still counts as begun" with scenarios, test_tabs {
  play(() => {
    (_, gurung, _) = first_visits()
    var ann = Sitting(each(Form.all).address(gurung), :utc)
    steps: [Step] = [
      :tick_or_untick, :clear_date, :tick_or_untick, :cancel, :sleep, :reload, :cancel,
      :tick_or_untick,
    ]
    for step in steps { ann.take_step(step) }
  })
}
