import test_tabs { css }
import server/scenarios
import ./account { signed_in }
import ./main { play }

test "a curator adds a crop once, moves its lines and removes it" with scenarios, test_tabs {
  play(() => {
    tab = signed_in("curator").open_tab("/setup")
    for name in ["Rice", "RICE"] {
      tab.type("New crop", name)
      tab.click("Add crop")
    }

    expect tab.is_visible("That crop is already in the survey.")
    expect tab.texts(css("#crops li small")) == ["Many from 5 households, large from 0.1 ha"]

    tab.click("Edit Rice")
    tab.type("Many households is at least", "1")
    tab.type("A large plot is at least", "0.5")
    tab.type("Unit", "Acres")
    tab.click("Save")
    expect tab.is_visible("Enter a number from 2 to 100,000.")
    tab.type("Many households is at least", "8")
    tab.click("Save")
    expect tab.texts(css("#crops li small")) == ["Many from 8 households, large from 0.5 ac"]

    tab.click("Remove Rice")
    tab.click("Remove")
    expect tab.count(css("#crops li")) == 0
  })
}
