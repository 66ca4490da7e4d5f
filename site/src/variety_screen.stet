// One variety: why it's in its box, where to find it, and what it's called.
import fields
import locale
import time
import extra/data_table { column }
import ../../share/area { land_text, square_meter, whole_square_meters }
import ../../share/naming { alphabetical }
import ../../src/crops { Crop }
import ../../src/local_names { LocalName }
import ../../src/no_longer_grown { NoLongerGrown }
import ../../src/trends { Trend }
import ../../src/varieties { Variety }
import ../../src/variety_details
import ../../src/whereabouts { Location }
import ./layout { CuratorShell, Stat }
import ./link_list { LinkList }
import ./result_parts { BoxBadges, NoLongerGrownBadge, households_text }
import ./sample_parts { SampleDialog, SampleList }

// The name isn't in the path, since it may be any text, even "..".
view VarietyScreen(crop_id: Text, name: Text = "") at "/boxes/{crop_id}/variety" in CuratorShell {
  live details = await Server.variety_details.by_name(crop_id, name)
  var is_recording = false

  <title>{@details.name}</title>
  <header>
    <hgroup>
      <h1>{@details.name}</h1>
      <p class="row">
        match @details.standing {
          :grown(variety) => {
            <BoxBadges cell={variety.cell} is_slipping={variety.is_slipping}/>
            <span>"{variety.cell.meaning} · " <CropLink crop={variety.crop}/></span>
          }
          :no_longer_grown(variety) => {
            <NoLongerGrownBadge/>
            <span>"In nobody's latest visit · " <CropLink crop={variety.crop}/></span>
          }
        }
      </p>
    </hgroup>
    <button class="primary" on.click={@is_recording = true}>"Record collected seed"</button>
  </header>
  if @is_recording {
    <SampleDialog crop_id={crop_id} sources={@details.sources} on.close={@is_recording = false}/>
  }
  match @details.standing {
    :grown(variety) => <Figures variety={variety} crop_households={@details.crop_households}/>
    :no_longer_grown(variety) => <NoLongerGrownFigures variety={variety}/>
  }
  <SampleList listed={@details.samples}/>
  <h2>"Where to find it"</h2>
  <VillageTable rows={@details.locations.map(it => Row(it))}/>
  <div class="columns">
    <section id="names" class="card stack">
      <h2>"What it's called"</h2>
      <ul class="list">
        for local in @details.names { <NameRow local={local}/> }
      </ul>
      if @details.standing is :grown(variety)
          and @details.names.sum(local => local.grown.households) > variety.grown.households {
        <p class="muted">
          "A household that gave several of these names counts once for the variety."
        </p>
      }
    </section>
    <section class="card stack">
      <h2>"Links"</h2>
      <LinkList crop_id={crop_id} listed={@details.links}/>
      <a href="/names?crop={crop_id}">"Link another name"</a>
    </section>
  </div>
}

view CropLink(crop: Crop) { <a href="/boxes?crop={crop.id}">{crop.name}</a> }

view NoLongerGrownFigures(variety: NoLongerGrown) {
  <dl class="stats">
    <TrendStat trend={variety.trend}/>
    <Stat
      label="Villages that reported it"
      value="{variety.villages.size}"
      remark={variety.villages.map(it => it.name).join(", ")}
    />
  </dl>
}

view Figures(variety: Variety, crop_households: Int) {
  (grown, lines) = (variety.grown, variety.crop.lines)

  <dl class="stats">
    <Stat
      label="Households"
      value="{grown.households} of {crop_households}"
      remark="Many is {lines.many_households} or more"
    />
    <Stat
      label="Average plot"
      value={land_text(grown.average_plot())}
      remark="Large is {land_text(lines.large_plot.land())} or more"
    />
    <Stat label="All its land" value={land_text(grown.land)}/>
    <Stat label="Villages" value="{variety.villages.size}"/>
    <TrendStat trend={variety.trend}/>
  </dl>
}

view TrendStat(trend: Trend) {
  <Stat
    label="Then and now"
    value="{trend.then} → {trend.now}"
    remark="Revisited households growing it"
  />
}

data Row {
  village: Text,
  households: Int,
  square_meters: Int,
  last_seen: time.Date,
  seed_donors: Text,
  officers: Text,
}

Row is fields.Fields

fn Row.new(location: Location) -> Row {
  Row {
    village: location.village,
    households: location.grown.households,
    square_meters: whole_square_meters(location.grown.land),
    last_seen: location.last_seen,
    seed_donors: alphabetical(location.seed_donors).join(", "),
    officers: alphabetical(location.officers).join(", "),
  }
}

view VillageTable(rows: List<Row>) {
  live columns = [
    column("village", "Village"),
    column("households", "Households"),
    column("square_meters", "Land"),
    column("last_seen", "Last seen", width: 160),
    column("seed_donors", "Seed offered by", sortable: false, width: 280, cell_class: "wrap"),
    column("officers", "Officer to ask", sortable: false, cell_class: "wrap"),
  ]
  live table = data_table.table(rows, row => row.village, @columns, is_paged: false)

  <data_table.Table table={@table} label="Where to find it" style.max-height="70vh">
    view cell(row, field) {
      match field {
        "village" => <strong>{row.village}</strong>
        "square_meters" => "{land_text(row.square_meters * square_meter)}"
        "last_seen" => "{locale.date(row.last_seen)}"
        // Somebody may have offered, but isn't named for a variety that they've given up.
        "seed_donors" if row.households == 0 => <span class="muted">"Ask the officer"</span>
        "seed_donors" if row.seed_donors.is_empty() => <span class="muted">"Nobody yet"</span>
        else => "{@table.cell_text(row, field)}"
      }
    }
  </data_table.Table>
}

view NameRow(local: LocalName) {
  <li>
    <div>
      <strong>{local.name}</strong>
      for description in local.descriptions { <small>"“{description}”"</small> }
    </div>
    <span class="muted">
      "{households_text(local.grown.households)} on {land_text(local.grown.land)}"
    </span>
  </li>
}
