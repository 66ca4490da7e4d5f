// One crop's varieties, in their four boxes.
import icons { Icon }
import ../../share/area { land_text }
import ../../share/boxes { Cell }
import ../../src/crops { Crop }
import ../../src/results { CropResults }
import ../../src/varieties { Variety }
import ./crop_setup { CropDialog }
import ./layout { CuratorShell }
import ./result_parts { CropTabs, NoCropsYet, SlippingBadge, VarietyName, households_text }

const max_dots = 20

view BoxesScreen(edit crop: Text = "") at "/boxes" in CuratorShell {
  live crop_list = await Server.crops.list()
  live found = await Server.results.of_crop(@crop)

  <title>"The four boxes"</title>
  <header>
    <hgroup>
      <h1>"The four boxes"</h1>
      <p>"Each variety is placed by how many households grow it, and by their average plot."</p>
    </hgroup>
    <LinesButton crop={@found?.crop} key={@found?.crop.id}/>
  </header>
  if @found is some(found) {
    <CropTabs listed={@crop_list} chosen={edit @crop} selected={found.crop}>
      <Boxes found={found}/>
    </CropTabs>
  } else {
    <NoCropsYet/>
  }
}

// Give this its crop's id as a key, so that its dialog closes rather than become another crop's.
view LinesButton(crop: Crop?) {
  var is_open = false

  <button disabled={crop is none} on.click={@is_open = true}>
    <Icon name={icons.sliders_horizontal}/>"Move the lines"
  </button>
  if @is_open and crop is some(shown) { <CropDialog crop={shown} on.close={@is_open = false}/> }
}

view Boxes(found: CropResults) {
  lines = found.crop.lines
  (many, large) = (lines.many_households, land_text(lines.large_plot.land()))

  <p class="muted">
    "{households_text(found.households)} reported {found.varieties.size.with_noun("variety", "varieties")}."
  </p>
  <div class="boxes">
    <p class="axis across first">"Plots under {large}"</p>
    <p class="axis across">"Plots of {large} or more"</p>
    <p class="axis down">"Under {many} households"</p>
    <OneBox cell={:few_small} found={found}/>
    <OneBox cell={:few_large} found={found}/>
    <p class="axis down">"{many} households or more"</p>
    <OneBox cell={:many_small} found={found}/>
    <OneBox cell={:many_large} found={found}/>
  </div>
}

view OneBox(cell: Cell, found: CropResults) {
  live inside = found.varieties.filter(variety => variety.cell == cell)

  <div class="box cell-{cell.name}" role="group" aria-label={cell.meaning}>
    <header>
      <hgroup><h2>{cell.advice}</h2><p>{cell.meaning}</p></hgroup>
      <span class="box-count">"{@inside.size}"</span>
    </header>
    if @inside.is_empty() { <p class="muted">"No variety is in this box."</p> }
    <ul class="list">
      for variety in @inside key variety.name_key { <BoxRow variety={variety}/> }
    </ul>
  </div>
}

view BoxRow(variety: Variety) {
  grown = variety.grown

  <li>
    <VarietyName crop_id={variety.crop.id} name={variety.name} other_names={variety.other_names}/>
    if variety.is_slipping { <SlippingBadge/> }
    if variety.is_collected { <span class="badge success">"Collected"</span> }
    <span class="figures">
      <span class="dots" aria-hidden="true">
        for dot in 0..min(grown.households, max_dots) key dot { <i></i> }
        if grown.households > max_dots { "+" }
      </span>
      <small>"{households_text(grown.households)} · avg. {land_text(grown.average_plot())}"</small>
    </span>
  </li>
}
