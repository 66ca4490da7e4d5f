// The pieces that several of the curator's screens have.
import widgets/tabs
import ../../share/boxes { Cell }
import ../../src/crops { Crop }
import ../../src/varieties { Variety }

pub fn households_text(count: Int) -> Text { count.with_noun("household", "households") }

pub fn is_wanted(variety: Variety) -> Bool {
  claim result
    == ((variety.cell is :few_small | :few_large or variety.is_slipping)
      and not variety.is_collected)

  (variety.cell.is_rare() or variety.is_slipping) and not variety.is_collected
}

pub view VarietyLink(crop_id: Str, name: Str) {
  <a href="/boxes/{crop_id}/variety?name={name}">{name}</a>
}

pub view VarietyName(crop_id: Str, name: Str, other_names: [Text]) {
  <div class="variety-name">
    <VarietyLink crop_id={crop_id} name={name}/>
    if not other_names.is_empty() { <small>" also {other_names.join(", ")}"</small> }
  </div>
}

pub view BoxBadges(cell: Cell, is_slipping: Bool) {
  <span class="badges">
    <span class="badge cell-badge cell-{cell.name}">{cell.advice}</span>
    if is_slipping { " " <SlippingBadge/> }
  </span>
}

pub view NoLongerGrownBadge() { <span class="badge warning">"No longer grown"</span> }

pub view SlippingBadge() { <span class="badge danger">"Slipping"</span> }

// `chosen` is the id that the screen asks the server for, `selected` is the crop that came back,
// and `children` is what's shown for it.
pub view CropTabs(listed: [Crop], edit chosen: Text, selected: Crop, children: view()) {
  // Until a crop that's there has been chosen, the server sends the first, which could be another
  // one at any refresh.
  task stay_on_selected {
    run while not listed.any(crop => crop.id == @chosen)
    restart on selected.id

    @chosen = selected.id
  }

  <tabs.Tabs
    id="crops"
    aria-label="Crops"
    items={listed}
    selected={selected}
    on.select={@chosen = value.id}
  >
    view label(crop) { "{crop.name}" }
  </tabs.Tabs>
  <tabs.Panel id="crops" class="stack">
    // The selected tab may be scrolled out of sight.
    <h2 class="crop-name">{selected.name}</h2>
    children()
  </tabs.Panel>
}

pub view NoCropsYet() {
  <p class="empty">"The survey has no crops yet." <a href="/setup">"Add the first one"</a></p>
}
