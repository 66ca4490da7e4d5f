// Follows the example in README.md, step by step.
import test_tabs { open_tab }
import server/scenarios
import ./account { sign_in_by_form }
import ./interview_form { fill_in }
import ./main { play }
import ./readings { rows_of }

test "two interviews and a link leave one variety to collect" with scenarios, test_tabs {
  play(() => {
    tab = open_tab("/")
    sign_in_by_form(tab, "curator", "a-password")
    tab.click("Set-up")
    for (kind, name) in [("crop", "Rice"), ("village", "Begnas"), ("village", "Jungu")] {
      tab.type("New {kind}", name)
      tab.click("Add {kind}")
    }

    tab.click("Interviews")
    for (household, village, name, area) in [
      ("Gurung", "Begnas", "Kalo", "200"), ("Rai", "Jungu", "Kaalo", "100"),
    ] {
      tab.click("New interview")
      fill_in(tab, household, village, name, area, unit: "Square meters")
      tab.click("Save interview")
    }

    tab.click("Collect")
    expect rows_of(tab) == [
      "1 | Kaalo | Rice | Collect first | 1 | 100 m² | Jungu (1)",
      "2 | Kalo | Rice | Collect first | 1 | 200 m² | Begnas (1)",
    ]
    tab.click("Review Rice")
    tab.click("Compare Kaalo and Kalo")
    tab.click("Link these names")
    tab.click("Collect")
    expect rows_of(tab)
      == ["1 | Kalo also Kaalo | Rice | Collect first | 2 | 150 m² | Begnas (1), Jungu (1)"]
  })
}
