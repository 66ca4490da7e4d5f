// The pieces that several of the curator's screens have.
import widgets/tabs
import ../../share/boxes { Cell }
import ../../src/crops { Crop }

pub view CellBadge(cell: Cell) {
  <span class="badge cell-badge cell-{cell.name}">{cell.advice}</span>
}

// `children` is what's shown for the selected crop.
pub view CropTabs(listed: [Crop], selected: Crop, on.select: Crop, children: view()) {
  <tabs.Tabs
    id="crops"
    aria-label="Crops"
    items={listed}
    selected={selected}
    on.select={on.select(value)}
  >
    view label(crop) { "{crop.name}" }
  </tabs.Tabs>
  <tabs.Panel id="crops" class="stack">children()</tabs.Panel>
}

pub view NoCropsYet() {
  <p class="empty">"The survey has no crops yet." <a href="/setup">"Add the first one"</a></p>
}
