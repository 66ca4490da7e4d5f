// Officers who take turns at one browser, as on an office laptop.
import test_tabs { BrowserTab, TabStorageArea, open_tab }
import server/scenarios { wait }
import ./account { sign_in_by_form }
import ./households
import ./interview_form { agreement, fill_in }
import ./main { play }
import ./readings { rows_of }
import ./team { Team }

const notes_field = "Notes that only you can see"

// Ann signs in, and gets half way through an interview with the Thapas.
fn anns_half_done_interview() -> BrowserTab {
  tab = open_tab("/")
  sign_in_by_form(tab, "ann", "a-password")
  tab.click("New interview")
  fill_in(tab, "Thapa", "Jungu", "Ekle", "0.25")
  tab.type(notes_field, "By the well")
  wait(5s)
  tab
}

// Back then leads to the form if it was left first, and otherwise to the list of interviews.
fn sign_out(tab: BrowserTab, leaves_form_first: Bool) {
  if leaves_form_first { tab.click("Interviews") }
  tab.click("Sign out")
}

const erase_button = "Erase it and sign out"

// This reads the whole screen, with what's in its fields and its notices, and the tab's title.
fn expect_nothing_of_anns(tab: BrowserTab) {
  wait(5s)
  shown = "{tab.title()} {tab.screen()}"
  expect ["Thapa", "Ekle", "By the well", "Gurung", "Anadi"]
    .filter(it => shown.contains(it))
    .is_empty()
}

test "the next officer sees none of a half-done interview" with scenarios, test_tabs {
  play(() => {
    _ = Team()
    tab = anns_half_done_interview()
    left_open = open_tab("/households/new")
    sign_out(tab, leaves_form_first: each(false, true))
    tab.click(erase_button)
    expect_nothing_of_anns(tab)
    expect_nothing_of_anns(left_open)
    tab.back()
    expect_nothing_of_anns(tab)

    tab.visit("/")
    sign_in_by_form(tab, each("bo", "curator"), "a-password")
    expect_nothing_of_anns(tab)
    tab.visit("/households/new")
    expect not tab.is_checked(agreement)

    // The other fields are only drawn once this is ticked.
    tab.click(agreement)
    expect_nothing_of_anns(tab)
    expect tab.value("Household") == "" and tab.value("Area") == ""
    left_open.reload()
    expect_nothing_of_anns(left_open)
  })
}

test "an officer is warned before signing out erases an interview, and can save it instead"
    with scenarios, test_tabs {
  play(() => {
    us = Team()
    tab = anns_half_done_interview()
    tab.click("Interviews")
    if each(false, true) { tab.reload() }
    tab.click("Sign out")
    tab.click("Cancel")
    tab.click("New interview")
    expect tab.value("Household") == "Thapa" and tab.value(notes_field) == "By the well"
    tab.click("Save interview")
    expect us.ann.send(Server.households.mine()).map(it => it.answers.household) == ["Thapa"]

    // With nothing typed, there's nothing to ask about.
    tab.click("New interview")
    tab.click("Sign out")
    expect tab.is_visible("Sign in")
  })
}

test "an interview is kept if its officer's session ends and they sign in again"
    with scenarios, test_tabs {
  play(() => {
    us = Team()
    tab = anns_half_done_interview()
    us.ann.send(Server.account.change_password("a-password", "another-password"))
    tab.click("Save interview")
    sign_in_by_form(tab, "ann", "another-password")
    tab.click("Save interview")
    expect tab.address() == "/households" and tab.is_visible("Thapa")
  })
}

test "the next officer sees none of a half-done correction" with scenarios, test_tabs {
  play(() => {
    us = Team()
    address = "/households/{us.ann.send(Server.households.record(us.gurungs()))}/visits/1"
    tab = open_tab("/")
    sign_in_by_form(tab, "ann", "a-password")
    tab.click("Gurung")
    tab.click("Correct the visit of Feb 20, 2027")
    tab.type(notes_field, "By the well")
    wait(5s)
    expect tab.title() == "Gurung"
    sign_out(tab, leaves_form_first: each(false, true))
    sign_in_by_form(tab, "bo", "a-password")
    expect_nothing_of_anns(tab)
    tab.back()
    expect_nothing_of_anns(tab)
    tab.visit(address)
    expect tab.is_visible("That isn't one of your households. It may have been withdrawn.")
    expect_nothing_of_anns(tab)
  })
}

test "an interview that couldn't be sent is never saved as the next officer's"
    with scenarios, test_tabs {
  play(() => {
    us = Team()
    tab = anns_half_done_interview()
    tab.set_network(:offline)
    tab.click("Save interview")
    wait(1m)
    tab.set_network(:ok)
    tab.click("Sign out")
    tab.click(erase_button)
    sign_in_by_form(tab, "bo", "a-password")
    tab.click("New interview")
    wait(1m)
    expect_nothing_of_anns(tab)
    expect us.bo.send(Server.households.mine()).is_empty()
  })
}

test "an interview is hidden when its officer's session ends, and from whoever signs in next"
    with scenarios, test_tabs {
  play(() => {
    us = Team()
    tab = anns_half_done_interview()
    us.ann.send(Server.account.change_password("a-password", "another-password"))
    tab.click("Save interview")
    expect tab.is_visible("Your session has ended.")
    expect_nothing_of_anns(tab)

    sign_in_by_form(tab, "bo", "a-password")
    tab.click(agreement)
    expect_nothing_of_anns(tab)
    expect us.bo.send(Server.households.mine()).is_empty()
  })
}

// What the browser's developer tools would show of the account that's signed in. A test can't open
// another account's storage as those tools can, so it looks once Ann is back.
fn stored_text(tab: BrowserTab) -> Text {
  areas = TabStorageArea.all
  areas.flat_map(area => tab.stored_keys(area).filter_map(key => tab.stored(area, key))).join(" ")
}

test "signing out leaves no half-done interview in the browser" with scenarios, test_tabs {
  play(() => {
    _ = Team()
    tab = anns_half_done_interview()
    expect stored_text(tab).contains("Thapa")
    tab.click("Sign out")
    tab.click(erase_button)
    sign_in_by_form(tab, "ann", "a-password")
    expect not stored_text(tab).contains("Thapa")
  })
}

// Ann signs in, gets half way through a return visit to the Gurungs, and goes to her list.
fn anns_half_done_visit(us: Team) -> (BrowserTab, Text) {
  id = us.ann.send(Server.households.record(us.gurungs()))
  tab = open_tab("/")
  sign_in_by_form(tab, "ann", "a-password")
  tab.click("Gurung")
  tab.click("Visit again")
  tab.click(agreement)
  tab.type(notes_field, "By the well")
  wait(5s)
  tab.click("Interviews")
  (tab, "/households/{id}/again")
}

test "an officer is warned before signing out erases a return visit, and can save it instead"
    with scenarios, test_tabs {
  play(() => {
    (tab, _) = anns_half_done_visit(Team())
    if each(false, true) { tab.reload() }
    tab.click("Sign out")
    tab.click("Cancel")
    expect tab.screen().contains("A visit to Gurung in Begnas hasn't been saved.")
    tab.click("Go back to it")
    expect tab.value(notes_field) == "By the well"
    tab.click("Save visit")
    expect rows_of(tab) == ["Gurung | Begnas | Anadi (300 m²) | No | Mar 1, 2027 | 2"]
    tab.click("Sign out")
    expect tab.is_visible("Sign in")
  })
}

test "signing out erases a half-done return visit, and the next officer sees none of it"
    with scenarios, test_tabs {
  play(() => {
    (tab, address) = anns_half_done_visit(Team())
    expect stored_text(tab).contains("By the well")
    tab.click("Sign out")
    tab.click(erase_button)
    if each(false, true) {
      sign_in_by_form(tab, "ann", "a-password")
      expect not stored_text(tab).contains("By the well")
    } else {
      sign_in_by_form(tab, "bo", "a-password")
      expect_nothing_of_anns(tab)
      tab.visit(address)
      expect tab.is_visible("That isn't one of your households. It may have been withdrawn.")
      expect_nothing_of_anns(tab)
    }
  })
}

test "withdrawing a household erases a half-done visit to it" with scenarios, test_tabs {
  play(() => {
    (tab, _) = anns_half_done_visit(Team())
    if each(false, true) { tab.reload() }
    tab.click("Gurung")
    tab.click("Withdraw from the survey")
    tab.click("Withdraw")
    wait(5s)
    expect not stored_text(tab).contains("By the well") and not stored_text(tab).contains("Anadi")
    tab.click("Sign out")
    expect tab.is_visible("Sign in")
  })
}
