import test_tabs { css }
import server/scenarios
import ./account { signed_in }
import ./main { play }

test "a curator adds villages, but not the same one twice" with scenarios, test_tabs {
  play(() => {
    tab = signed_in("curator").open_tab("/setup")
    for name in ["Jungu", "Begnas", " jungu"] {
      tab.type("New village", name)
      tab.click("Add village")
    }

    expect tab.is_visible("That village is already in the survey.")
    expect tab.texts(css("#villages li > div")) == ["Begnas", "Jungu"]
  })
}
