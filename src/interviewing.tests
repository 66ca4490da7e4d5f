// An officer's day, through the page.
import test_tabs { css }
import server/scenarios { wait }
import ./households
import ./interview_form { agreement, fill_in }
import ./main { play }
import ./readings { rows_of }
import ./team { Team, answers_of, first_visits }

test "an officer records an interview, and finds it among their own" with scenarios, test_tabs {
  play(() => {
    us = Team()
    _ = us.bo.send(Server.households.record(us.gurungs()))
    tab = us.ann.open_tab("/")
    expect tab.is_visible("The households that you interview will be listed here.")
    for name in ["Rai", "Thapa"] {
      _ = us.ann.send(Server.households.record(answers_of(name, us.jungu, us.rice, [("Ekle", 90)])))
    }

    tab.click("New interview")
    fill_in(tab, "Gurung", "Begnas", "Anadi", "0.25", unit: "Acres")
    tab.click("They offer seed, and the curator may see their name")
    tab.click("Add another variety")
    tab.type(css("[aria-label='Variety 2'] [role=combobox]"), "ek")
    tab.click("Ekle")
    tab.type(css("[aria-label='Variety 2'] [inputmode=decimal]"), "2")
    tab.click("Add another variety")
    tab.click("Remove variety 3")
    tab.click("Save interview")
    expect tab.texts(css(".stats dd")) == ["3", "2", "1"]
    expect rows_of(tab) == [
      "Gurung | Begnas | Anadi (0.25 ac), Ekle (2 ac) | Yes | Mar 1, 2027 | 1",
      "Rai | Jungu | Ekle (90 m²) | No | Feb 20, 2027 | 1",
      "Thapa | Jungu | Ekle (90 m²) | No | Feb 20, 2027 | 1",
    ]
  })
}

test "the form waits for agreement, and explains each mistake" with scenarios, test_tabs {
  play(() => {
    tab = Team().ann.open_tab("/households/new")
    expect not tab.is_visible("Household")
    tab.click("Save interview")
    expect tab.is_visible("A household can only be recorded with its agreement.")

    fill_in(tab, "Gurung", "Begnas", "Anadi", "0.25", unit: "Acres")
    tab.type("Area", "0")
    tab.type("Local name", " ")
    tab.click("Save interview")
    expect tab.is_visible("Enter an area above 0, and up to 100,000.")
    expect tab.is_visible("Enter a name of up to 80 characters.")

    tab.type("Area", "300")
    expect tab.is_visible("300 ac is a very large plot. Is the unit right?")
    tab.type("Area", "1")
    expect tab.count(css(".alert.warning")) == 0
    tab.type("Local name", "Anadi")
    tab.type("Date", "2027-03-09")
    tab.click("Save interview")
    expect tab.is_visible("That day hasn't come yet.") and tab.value("Household") == "Gurung"
  })
}

test "an interview outlasts a lost signal and a reload, and is saved once"
    with scenarios, test_tabs {
  play(() => {
    us = Team()
    tab = us.ann.open_tab("/households/new")
    fill_in(tab, "Gurung", "Begnas", "Anadi", "0.25", unit: "Acres")
    tab.set_network(:offline)
    tab.click("Save interview")
    wait(1m)
    tab.set_network(:ok)
    tab.reload()
    expect tab.value("Local name") == "Anadi"

    tab.set_network(:lost_reply(1))
    tab.click("Save interview")
    wait(45s)
    expect tab.address() == "/households" and us.ann.send(Server.households.mine()).size == 1
  })
}

test "corrections from two devices are both kept, and then the household withdraws"
    with scenarios, test_tabs {
  play(() => {
    us = Team()
    household = "/households/{us.ann.send(Server.households.record(us.gurungs()))}"
    address = "{household}/visits/1"
    for path in [copy household, copy address] {
      expect us.bo.open_tab(path).has_text(css("h1"), "That isn't one of your households.")
    }

    (laptop, phone) = (us.ann.open_tab(address), us.ann.open_tab(address, browser: "phone"))
    laptop.type("Area", "450")
    phone.type("Village", "Jungu")
    laptop.click("Save corrections")
    phone.click("Save corrections")  // The first press shows what has changed.
    phone.click("Save corrections")
    expect rows_of(phone) == ["Gurung | Jungu | Anadi (450 m²) | No | Feb 20, 2027 | 1"]

    phone.click("Gurung")
    phone.click("Withdraw from the survey")
    phone.click("Withdraw")
    expect phone.is_visible("The households that you interview will be listed here.")
  })
}

test "an officer sees every visit, corrects the first and removes the latest"
    with scenarios, test_tabs {
  play(() => {
    (us, gurung, _) = first_visits()
    us.revisit(us.ann, gurung, [("Kalo", 50), ("Seto", 80)], date: "2026-05-01")
    us.revisit(us.ann, gurung, [])
    tab = us.ann.open_tab("/")
    expect rows_of(tab) == ["Gurung | Begnas | None | No | Nov 1, 2026 | 3"]
    expect tab.texts(css(".stats dd")) == ["1", "1", "0"]

    tab.click("Gurung")
    tab.click("Correct the visit of Nov 1, 2025")
    tab.type("Date", "2026-05-01")
    tab.click("Save corrections")
    expect tab.is_visible("Each visit has to be dated later than the one before.")
    tab.type("Date", "2025-11-02")
    tab.type("Household", "Ghale")
    tab.type("Notes that only you can see", "By the well")
    tab.click("Save corrections")
    tab.click("Ghale")
    expect tab.is_visible("Begnas · 3 visits")
    expect rows_of(tab) == [
      "Nov 1, 2026 | None | No |  | Correct",
      "May 1, 2026 | Kalo (50 m²), Seto (80 m²) | No |  | Correct",
      "Nov 2, 2025 | Kalo (200 m²) | Yes | By the well | Correct",
    ]

    for date in ["Nov 1, 2026", "May 1, 2026"] {
      tab.click("Remove the latest visit")
      expect tab.is_visible("Remove the visit of {date}?")
      tab.click("Remove it")
    }

    expect rows_of(tab) == ["Nov 2, 2025 | Kalo (200 m²) | Yes | By the well | Correct"]
    expect not tab.is_visible("Remove the latest visit")
  })
}

test "a return visit starts with the latest plots and the day of its first tick, and no other answer"
    with scenarios, test_tabs {
  play(() => {
    (us, gurung, _) = first_visits()
    var latest = us.return_visit([("Kalo", 50), ("Seto", 80)])
    (latest.offers_seed, latest.notes) = (true, "By the well")
    us.ann.send(Server.households.revisit(gurung, latest))
    tab = us.ann.open_tab("/households/{gurung}")
    tab.click("Visit again")
    tab.click("Save visit")
    expect tab.is_visible("A household can only be recorded with its agreement.")
    expect not tab.is_visible("Variety 1")

    tab.click(agreement)
    expect tab.value("Date") == "2027-03-01" and tab.value("Notes that only you can see") == ""
    expect not tab.is_checked("They offer seed, and the curator may see their name")
    tab.click("Remove variety 1")
    expect tab.value("Local name") == "Seto" and tab.value("Area") == "80.000"
    has_stopped = each(false, true)
    if has_stopped { tab.click("Remove variety 1") } else { tab.type("Area", "90") }

    tab.type("Date", "2026-11-01")
    tab.click("Save visit")
    expect tab.is_visible("Each visit has to be dated later than the one before.")
    tab.type("Date", "2027-03-01")
    tab.click("Save visit")
    grown = if has_stopped { "None" } else { "Seto (90 m²)" }
    expect rows_of(tab) == ["Gurung | Begnas | {grown} | No | Mar 1, 2027 | 3"]
    expect tab.count(css(".alert")) == 0
    expect us.ann.send(Server.households.visits_to(gurung))[1] == latest
  })
}

test "a return visit outlasts a lost signal and a reload, and is saved once"
    with scenarios, test_tabs {
  play(() => {
    (us, gurung, _) = first_visits()
    tab = us.ann.open_tab("/households/{gurung}/again")
    tab.click(agreement)
    tab.type("Area", "50")
    tab.set_network(:offline)
    tab.click("Save visit")
    wait(1m)
    tab.set_network(:ok)
    tab.reload()
    expect tab.value("Local name") == "Kalo" and tab.value("Area") == "50"

    tab.set_network(:lost_reply(1))
    tab.click("Save visit")
    wait(45s)
    expect rows_of(tab) == ["Gurung | Begnas | Kalo (50 m²) | No | Mar 1, 2027 | 2"]
  })
}

test "a household with 30 visits isn't offered another" with scenarios, test_tabs {
  play(() => {
    (us, gurung, _) = first_visits()
    for date in 1..=29 {
      us.revisit(us.ann, gurung, [], date: "2026-11-{date.zero_pad(2)}")
    }

    tab = us.ann.open_tab("/households/{gurung}")
    expect tab.is_visible("A household can have at most 30 visits.")
      and not tab.is_visible("Visit again")
  })
}

test "a correction keeps its date through a new tick, and Cancel leaves it without asking"
    with scenarios, test_tabs {
  play(() => {
    (us, gurung, _) = first_visits()
    tab = us.ann.open_tab("/households/{gurung}/visits/1")
    for _ in 0..2 { tab.click(agreement) }
    expect tab.value("Date") == "2025-11-01"
    tab.type("Area", "250")
    tab.click("Cancel")
    expect tab.count(css("dialog[open]")) == 0 and tab.address() == "/households/{gurung}"
    expect rows_of(tab) == ["Nov 1, 2025 | Kalo (200 m²) | Yes |  | Correct"]
  })
}
