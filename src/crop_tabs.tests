// Boxes and Names, which each show one crop, while other curators change the crops.
import calls { Edit, Seen }
import test_tabs { BrowserTab, css, role }
import server/scenarios { wait }
import ./crops { Crop, Details }
import ./main { play }
import ./team { Team, answers_of, first_visits }
import ./households

const many_field = "Many households is at least"

fn shown_crop(tab: BrowserTab) -> Text { tab.texts(css("[role=tab][aria-selected=true]")).join("") }

// Gives each crop with its line for many, as in "Rice 5".
fn saved_lines(us: Team) -> List<Text> {
  us.curator.send(Server.crops.list()).map(it => "{it.name} {it.lines.many_households}")
}

fn saved_crop(us: Team, id: Str) -> Crop {
  copy (us.curator.send(Server.crops.list()).first_where(it => it.id == id) else panic("it's gone"))
}

// Long enough for an open screen to follow someone else's change.
fn let_it_follow() { wait(15s) }

test "the lines that are moved are those of the crop that the dialog was opened for"
    with scenarios, test_tabs {
  play(() => {
    us = Team()
    tab = us.curator.open_tab("/account")
    tab.click("Boxes")
    tab.click("Move the lines")
    types_first = each(false, true)
    if types_first { tab.type(many_field, "3") }
    _ = us.curator.send(Server.crops.add("Barley"))
    let_it_follow()
    if not types_first { tab.type(many_field, "3") }
    tab.click("Save")
    expect saved_lines(us) == ["Barley 5", "Beans 3", "Rice 5"]
    expect shown_crop(tab) == "Beans"
  })
}

test "Boxes stays on a crop that's renamed" with scenarios, test_tabs {
  play(() => {
    tab = Team().curator.open_tab("/boxes")
    tab.click("Move the lines")
    tab.type("Crop's name", "Runner beans")
    tab.click("Save")
    expect shown_crop(tab) == "Runner beans"
  })
}

test "the dialog closes if its crop is removed" with scenarios, test_tabs {
  play(() => {
    us = Team()
    tab = us.curator.open_tab(each("/boxes", "/boxes?crop={us.beans}"))
    tab.click("Move the lines")
    tab.type(many_field, "3")
    us.curator.send(Server.crops.remove(Seen.of(saved_crop(us, us.beans))))
    let_it_follow()
    expect tab.count(css("dialog[open]")) == 0 and shown_crop(tab) == "Rice"
    expect saved_lines(us) == ["Rice 5"]
  })
}

test "a link dialog stays open, on its crop, when another crop is added or renamed"
    with scenarios, test_tabs {
  play(() => {
    (us, _, _) = first_visits(offers_seed: false)
    beans = answers_of("Thapa", us.jungu, us.beans, [("Simi", 10), ("Simmi", 10)])
    _ = us.ann.send(Server.households.record(beans))
    tab = us.curator.open_tab("/names")
    tab.click("Compare Simi and Simmi")
    tab.type("How do you know?", "Same pod")
    _ = us.curator.send(Server.crops.add("Adzuki"))
    let_it_follow()
    rename(us, us.beans, "Runner beans")
    let_it_follow()
    expect tab.value("How do you know?") == "Same pod"
    tab.click("Link these names")
    expect shown_crop(tab) == "Runner beans" and tab.is_visible("Simi is Simmi")
  })
}

fn rename(us: Team, id: Str, name: Str) {
  Crop { name: was, lines, .. } = saved_crop(us, id)
  change = Edit.of(Details { name: was, lines }, Details { name, lines })
  _ = us.curator.send(Server.crops.update(id, change))
}

type CropName = adzuki | barley | maize | wheat

// The first four are another curator's. A u8 picks one of the crops that there are.
type Step =
  | add(CropName)
  | rename(u8, CropName)
  | remove(u8)
  | remove_shown
  | pick_tab(u8)
  | open_from_menu
  | reload
  | open_dialog
  | save_dialog

type Steps = List<Step> where it.size <= 12

// A curator's screen, beside the crop that it should be on.
data Sitting { us: Team, screen: Text, tab: BrowserTab, crop_id: Text, has_dialog: Bool = false }

fn Sitting.new(screen: Str) -> Sitting {
  us = Team()
  Sitting { screen, tab: us.curator.open_tab("/{screen.lower_ascii()}"), crop_id: us.beans, us }
}

fn Sitting.take_step(edit self, step: Step) {
  curator = copy @us.curator
  before = curator.send(Server.crops.list())
  match step {
    :add(name) => if not before.any(it => it.name == name.name) {
      _ = curator.send(Server.crops.add(name.name))
    }
    :rename(n, name) => if not before.any(it => it.name == name.name) {
      rename(@us, before[n % before.size].id, name.name)
    }
    :remove(n) => @remove(before[n % before.size].id)
    :remove_shown => @remove(copy @crop_id)
    :pick_tab(n) => if not @has_dialog {
      @tab.click(role(:tab, name: before[n % before.size].name))
      @crop_id = before[n % before.size].id
    }
    :open_from_menu => if not @has_dialog {
      @tab.click(@screen)
      @crop_id = before[0].id
    }
    :reload => {
      @tab.reload()
      @has_dialog = false
    }
    :open_dialog => if not @has_dialog {
      @tab.click("Move the lines")
      @has_dialog = true
    }
    :save_dialog => if @has_dialog {
      @tab.type(many_field, "{saved_crop(@us, @crop_id).lines.many_households + 1}")
      @tab.click("Save")
      @has_dialog = false
      expect saved_lines(@us)
        == before.map(it => "{it.name} {it.lines.many_households + Int(it.id == @crop_id)}")
    }
  }

  let_it_follow()
  expect shown_crop(@tab) == saved_crop(@us, @crop_id).name
  expect @tab.count(css("dialog[open]")) == Int(@has_dialog)
}

// This leaves the last crop. A screen whose crop has gone shows the first, with no dialog.
fn Sitting.remove(edit self, id: Str) {
  others = @us.curator.send(Server.crops.list()).filter(it => it.id != id)
  first = others.first() else return
  @us.curator.send(Server.crops.remove(Seen.of(saved_crop(@us, id))))
  if id == @crop_id { (@crop_id, @has_dialog) = (copy first.id, false) }
}

test "Boxes and its dialog keep their crop, however the crops change" (steps: Steps)
    with scenarios, test_tabs {
  set_time_limit(5m)
  play(() => {
    var curator = Sitting("Boxes")
    for step in steps + [:open_dialog, :add(:adzuki), :save_dialog] { curator.take_step(step) }
  })
}

// Names needs Chromium, which is too slow for drawn steps.
test "a screen keeps its crop, however it came to be on it" with scenarios, test_tabs {
  set_time_limit(5m)
  play(() => {
    var curator = Sitting(each("Boxes", "Names"))
    steps: [Step] = [
      :open_from_menu, :add(:barley), :reload, :remove_shown, :add(:adzuki), :pick_tab(2),
      :rename(2, :wheat), :open_from_menu, :rename(0, :maize),
    ]
    for step in steps { curator.take_step(step) }
  })
}

const more_crops: List<Text> = [
  "Amaranth", "Barley", "Buckwheat", "Cucumber", "Finger millet", "Foxtail millet", "Maize",
  "Pigeon pea", "Proso millet", "Sponge gourd", "Taro", "Wheat",
]

// The crop's name has to be wholly in the window, and above what's listed for it.
fn expect_named(tab: BrowserTab, screen: Str, crop: Crop, width: Int) {
  tab.resize(width, 640)
  tab.visit("/{screen}?crop={crop.id}")
  listing = tab.bounding_box(css(if screen == "boxes" { ".boxes" } else { "#suggestions" }))
  expect tab.bounding_boxes(css("main *", text: crop.name)).any(it => {
    it.x >= 0
      and it.x + it.width <= F64(width)
      and it.y >= 0
      and it.y + it.height <= min(listing.y, 640)
  })
}

test "with 14 crops, a screen still names its own" with scenarios, test_tabs {
  play(() => {
    (us, _, _) = first_visits(offers_seed: false)
    ids = more_crops.map(name => us.curator.send(Server.crops.add(name)))
    tab = us.curator.open_tab("/account")
    for screen in ["names", "boxes"] {
      expect_named(tab, screen, saved_crop(us, us.rice), 390)
      expect_named(tab, screen, saved_crop(us, ids[11]), 1_280)
    }
  })
}

test "a screen names its crop at any width, wherever its tab is and however long its name"
    with scenarios, test_tabs {
  set_time_limit(5m)
  play(() => {
    (us, _, _) = first_visits(offers_seed: false)
    names = more_crops + ["W".repeat(80)]
    ids = names.map(name => us.curator.send(Server.crops.add(name)))
    (tab, screen) = (us.curator.open_tab("/account"), each("names", "boxes"))
    for width in [320, 390, 800, 1_280, 2_560] {
      for id in [ids[0], ids[6], ids[12]] { expect_named(tab, screen, saved_crop(us, id), width) }
    }
  })
}
