import test_tabs { css }
import server/scenarios
import ./households
import ./main { play }
import ./team { Team, answers_of }

// Ann records this many names of rice, which differ only in their last letter.
fn record_alike_names(us: Team, count: Int) {
  names = List.filled_by(count, i => "Kalo{Char(0x4e00 + i)}")
  for number, some_names in names.chunks(60) {
    grown = some_names.map(name => (name[..], 10))
    _ = us.ann.send(Server.households.record(answers_of("Rai {number}", us.jungu, us.rice, grown)))
  }
}

test "thousands of names that are spelled alike don't keep the curator out" with scenarios {
  set_time_limit(2m)
  play(() => {
    us = Team()
    record_alike_names(us, 2_400)
    expect us.curator.send(Server.suggestions.crops_to_review()).map(it => it.name) == ["Rice"]
    expect us.curator.send(Server.local_names.book(us.rice))?.names.size == 2_400
  })
}

// Fifteen names make 105 pairs.
test "a hundred pairs are suggested at a time, and the rest follow" with scenarios, test_tabs {
  play(() => {
    us = Team()
    record_alike_names(us, 15)
    first = us.curator.send(Server.local_names.book(us.rice)) else panic("it has crops")
    for pair in first.suggested[..4] { us.curator.send(Server.suggestions.dismiss(pair)) }

    tab = us.curator.open_tab("/names?crop={us.rice}")
    expect tab.count(css("#suggestions li")) == 100
    expect tab.is_visible("More will be listed as you decide on these.")
    tab.click(css("#suggestions li:first-child button.ghost"))
    expect tab.count(css("#suggestions li")) == 100
    expect not tab.is_visible("More will be listed as you decide on these.")
  })
}
