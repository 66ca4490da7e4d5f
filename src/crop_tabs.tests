// Boxes and Names, which each show one crop, while other curators change the crops.
import calls { Edit, Seen }
import test_tabs { BrowserTab, css }
import server/scenarios { wait }
import ./crops { Crop, Details }
import ./main { play }
import ./team { Team, answers_of }
import ./households

const many_field = "Many households is at least"

fn shown_crop(tab: BrowserTab) -> Text { tab.texts(css("[role=tab][aria-selected=true]")).join("") }

// Gives each crop with its line for many, as in "Rice 5".
fn saved_lines(us: Team) -> List<Text> {
  us.curator.send(Server.crops.list()).map(it => "{it.name} {it.lines.many_households}")
}

fn saved_crop(us: Team, id: Str) -> Crop {
  copy (us.curator.send(Server.crops.list()).first_where(it => it.id == id) else panic("it's gone"))
}

// Long enough for an open screen to follow someone else's change.
fn let_it_follow() { wait(15s) }

test "the lines that are moved are those of the crop that the dialog was opened for"
    with scenarios, test_tabs {
  play(() => {
    us = Team()
    tab = us.curator.open_tab("/account")
    tab.click("Boxes")
    tab.click("Move the lines")
    types_first = each(false, true)
    if types_first { tab.type(many_field, "3") }
    _ = us.curator.send(Server.crops.add("Barley"))
    let_it_follow()
    if not types_first { tab.type(many_field, "3") }
    tab.click("Save")
    expect saved_lines(us) == ["Barley 5", "Beans 3", "Rice 5"]
    expect shown_crop(tab) == "Beans"
  })
}

test "Boxes stays on a crop that's renamed" with scenarios, test_tabs {
  play(() => {
    tab = Team().curator.open_tab("/boxes")
    tab.click("Move the lines")
    tab.type("Crop's name", "Runner beans")
    tab.click("Save")
    expect shown_crop(tab) == "Runner beans"
  })
}

test "the dialog closes if its crop is removed" with scenarios, test_tabs {
  play(() => {
    us = Team()
    tab = us.curator.open_tab(each("/boxes", "/boxes?crop={us.beans}"))
    tab.click("Move the lines")
    tab.type(many_field, "3")
    us.curator.send(Server.crops.remove(Seen.of(saved_crop(us, us.beans))))
    let_it_follow()
    expect tab.count(css("dialog[open]")) == 0 and shown_crop(tab) == "Rice"
    expect saved_lines(us) == ["Rice 5"]
  })
}

test "a link dialog stays open, on its crop, when another crop is added or renamed"
    with scenarios, test_tabs {
  play(() => {
    us = Team.with_kalo()
    beans = answers_of("Thapa", us.jungu, us.beans, [("Simi", 10), ("Simmi", 10)])
    _ = us.ann.send(Server.households.record(beans))
    tab = us.curator.open_tab("/names")
    tab.click("Compare Simi and Simmi")
    tab.type("How do you know?", "Same pod")
    _ = us.curator.send(Server.crops.add("Adzuki"))
    let_it_follow()
    rename(us, us.beans, "Runner beans")
    let_it_follow()
    expect tab.value("How do you know?") == "Same pod"
    tab.click("Link these names")
    expect shown_crop(tab) == "Runner beans" and tab.is_visible("Simi is Simmi")
  })
}

fn rename(us: Team, id: Str, name: Str) {
  Crop { name: was, lines, .. } = saved_crop(us, id)
  change = Edit.of(Details { name: was, lines }, Details { name, lines })
  _ = us.curator.send(Server.crops.update(id, change))
}
