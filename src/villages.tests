import test_tabs { css }
import server/scenarios
import ./account { signed_in }
import ./main { play }

test "a curator adds villages, but not the same one twice" with scenarios, test_tabs {
  play(() => {
    tab = signed_in("curator").open_tab("/setup")
    for name in ["Jungu", "Begnas", " jungu"] {
      tab.type("New village", name)
      tab.click("Add village")
    }

    expect tab.is_visible("That village is already in the survey.")
    expect tab.texts(css("#villages li > div")) == ["Begnas", "Jungu"]
  })
}

test "a curator renames a village and removes it" with scenarios, test_tabs {
  play(() => {
    curator = signed_in("curator")
    _ = curator.send(Server.villages.add("Jugu"))
    tab = curator.open_tab("/setup")
    tab.click("Rename Jugu")
    tab.type("Village's name", "Jungu")
    tab.click("Save")
    tab.click("Remove Jungu")
    tab.click("Remove")
    expect tab.is_visible("Add the villages that officers will visit.")
  })
}
