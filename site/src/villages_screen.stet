// The list to collect, turned around for planning a trip: what each village still has.
import ../../share/naming { sort_key }
import ../../src/crop_survey { VillageShare }
import ../../src/results
import ../../src/varieties { Variety }
import ./layout { CuratorShell }
import ./result_parts { BoxBadges, VarietyLink, households_text, is_wanted }

data Find { variety: Variety, households: Int }
data Stop { key id: Text, village: Text, finds: List<Find> = [] }

// The village with the most varieties to collect first is at the top.
fn stops_for(wanted: [Variety]) -> List<Stop> {
  var stops = Map<Text, Stop>()
  for variety in wanted {
    for VillageShare { id, name, grown } in variety.villages {
      edit stop = stops.get_or_insert(id, Stop { id, village: name })
      stop.finds.push(Find { variety, households: grown.households })
    }
  }

  stops.values().sorted_by(stop => {
    most_urgent = stop.finds.count(find => find.variety.cell is :few_small)
    (-most_urgent, -stop.finds.size, sort_key(stop.village))
  })
}

view VillagesScreen() at "/villages" in CuratorShell {
  live overview = await Server.results.overview()
  live stops = stops_for(@overview.varieties.filter(is_wanted))

  <title>"Where to go"</title>
  <header>
    <hgroup>
      <h1>"Where to go"</h1>
      <p>"The villages that still have varieties to collect, with the most urgent visit first."</p>
    </hgroup>
  </header>
  if @stops.is_empty() {
    <p class="empty">"No village has a rare or slipping variety that's waiting to be collected."</p>
  }
  <div class="stops">
    for stop in @stops { <StopCard stop={stop}/> }
  </div>
}

view StopCard(stop: Stop) {
  <section class="card stack" aria-label={stop.village}>
    <div class="row">
      <h2>{stop.village}</h2>
      <span class="muted end">"{stop.finds.size} to collect"</span>
    </div>
    <ul class="list">
      for find in stop.finds key (find.variety.crop.id, find.variety.name_key) {
        variety = find.variety
        <li>
          <div class="variety-name">
            <VarietyLink crop_id={variety.crop.id} name={variety.name}/>
            <small>
              "{variety.crop.name} · {households_text(find.households)}"
              if variety.villages.size == 1 { " · " <strong>"only here"</strong> }
            </small>
          </div>
          <BoxBadges cell={variety.cell} is_slipping={variety.is_slipping}/>
        </li>
      }
    </ul>
  </section>
}
