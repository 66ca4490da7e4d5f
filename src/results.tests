import server/scenarios
import ./main { play }
import ./team { Team }

// Gives a line for each variety, with its households, square meters and box.
pub fn counts(us: Team) -> List<Text> {
  us.curator.send(Server.results.overview()).varieties.map(it => {
    "{it.crop.name} {it.name} {it.grown.households} {it.grown.square_meters} {it.cell.name}"
  })
}

test "each variety is counted across officers, and the rarest come first" with scenarios {
  play(() => {
    expect counts(Team.after_survey()) == [
      "Beans Kalo 1 20 few_small",
      "Rice Kalo 1 150 few_small",
      "Rice Aanadi 3 450 few_small",
      "Rice Anadi 3 1000 few_small",
      "Rice Ekle 1 3000 few_large",
      "Rice Mansuli 5 15000 many_large",
    ]
  })
}
