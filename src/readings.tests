// Reads results, screens and refusals as text, for the scenes to compare.
import calls { CallError }
import test_tabs { BrowserTab, css }
import ../share/area { whole_square_meters }
import ./changes
import ./results
import ./team { Team }
import ./varieties { Variety }

fn grown_varieties(us: Team) -> List<Variety> {
  us.curator.send(Server.results.overview()).varieties
}

// Has its households, square meters and box, as in "Rice Kalo 2 300 few_small".
fn line_of(variety: Variety) -> Text {
  Variety { crop, name, grown, cell, .. } = variety
  "{crop.name} {name} {grown.households} {whole_square_meters(grown.land)} {cell.name}"
}

pub fn counts(us: Team) -> List<Text> { grown_varieties(us).map(line_of) }

pub fn collected(us: Team) -> List<Text> {
  grown_varieties(us).filter(it => it.is_collected).map(line_of)
}

pub fn uncollected(us: Team) -> List<Text> {
  grown_varieties(us).filter(it => not it.is_collected).map(line_of)
}

// Adds each variety's then and now to its line.
pub fn trends_of(us: Team) -> List<Text> {
  grown_varieties(us).map(it => {
    "{line_of(it)}, {it.trend.then} to {it.trend.now}{if it.is_slipping { ", slipping" } else { "" }}"
  })
}

// Gives the number revisited, and then a line for each variety in either list.
pub fn changes_of(us: Team) -> List<Text> {
  found = us.curator.send(Server.changes.overview())
  var lines: List<Text> = ["{found.revisited} of {found.households}"]
  for it in found.slipping {
    lines.push("{it.crop.name} {it.name} {it.trend.then} to {it.trend.now}")
  }

  for it in found.no_longer_grown {
    places = it.villages.map(village => village.name).join(", ")
    lines.push(
      "{it.crop.name} {it.name} ({places}){if it.is_collected { " collected" } else { "" }}"
    )
  }

  lines
}

// Reads each row of the table that's `within` an element, as in "Anadi | 3 | 250 m²".
pub fn rows_of(tab: BrowserTab, within: Str = "main") -> List<Text> {
  width = tab.count(css("{within} thead th"))
  cells = tab.texts(css("{within} tbody tr > *"))
  cells.chunks(max(1, width)).map(row => row.join(" | "))
}

// Gives the field that a call is refused at, with the reason. It's empty if the call is accepted.
pub fn refusal_of(call: fn() fails CallError) -> Text {
  call() catch e { return "{e.field else "no field"}: {e.message}" }
  ""
}

// Gives the label of the one field that's marked as wrong.
pub fn invalid_field(tab: BrowserTab) -> Text { tab.name_of(css("[aria-invalid=true]")) }
