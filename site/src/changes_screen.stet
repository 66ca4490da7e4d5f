// What the return visits show: the varieties that are slipping, and those no longer grown.
import fields
import locale
import time
import extra/data_table { DataTable, column }
import ../../share/boxes { Cell }
import ../../src/changes
import ../../src/no_longer_grown { NoLongerGrown }
import ../../src/varieties { Variety }
import ./layout { CuratorShell, Stat, YesOrNo }
import ./result_parts { BoxBadges }
import ./variety_rows { NamesCell, RowVariety, crop_column, names_column }

view ChangesScreen() at "/changes" in CuratorShell {
  live found = await Server.changes.overview()

  <title>"Changes"</title>
  <header>
    <hgroup>
      <h1>"Changes"</h1>
      <p>"Only the households that have been visited again can show a change."</p>
    </hgroup>
  </header>
  <dl class="stats">
    <Stat
      label="Households revisited"
      value="{@found.revisited.with_commas()} of {@found.households.with_commas()}"
    />
    <Stat label="Slipping" value={@found.slipping.size.with_commas()}/>
    <Stat label="No longer grown" value={@found.no_longer_grown.size.with_commas()}/>
  </dl>
  <section id="slipping" class="stack">
    <hgroup>
      <h2>"Slipping"</h2>
      <p>
        "Then is how many of those households grew it at their first visit, and now is how many grow it at their latest. These have lost a third or more, with the greatest share first."
      </p>
    </hgroup>
    <SlippingTable listed={@found.slipping}/>
  </section>
  <section id="lost" class="stack">
    <hgroup>
      <h2>"No longer grown"</h2>
      <p>
        "These are in nobody's latest visit. A new spelling can look like a loss, so check the "
        <a href="/names">"local names"</a> "."
      </p>
    </hgroup>
    <NoLongerGrownTable listed={@found.no_longer_grown}/>
  </section>
}

data SlippingRow {
  variety: RowVariety,
  then: Int,
  now: Int,
  households: Int,
  cell: Cell,
  advice: Text,
  is_collected: Bool,
}

SlippingRow is fields.Fields

fn SlippingRow.new(variety: Variety) -> SlippingRow {
  SlippingRow {
    variety: RowVariety(variety.crop, variety.name_key, variety.name, variety.other_names),
    then: variety.trend.then,
    now: variety.trend.now,
    households: variety.grown.households,
    cell: variety.cell,
    advice: variety.cell.advice,
    is_collected: variety.is_collected,
  }
}

view SlippingTable(listed: [Variety]) {
  live columns = [
    names_column(),
    crop_column(),
    column("then", "Then"),
    column("now", "Now"),
    column("households", "All households"),
    column("advice", "Box", filter: true),
    column("is_collected", "Collected"),
  ]
  live rows = listed.map(variety => SlippingRow(variety))
  live table = data_table.table(@rows, row => row.variety.id, @columns)

  <DataTable table={@table} label="Slipping" empty="No variety is slipping.">
    view cell(row, field) {
      match field {
        variety_rows.names_field => <NamesCell variety={row.variety}/>
        "advice" => <BoxBadges cell={row.cell} is_slipping={true}/>
        "is_collected" => <YesOrNo is_yes={row.is_collected}/>
        else => "{@table.cell_text(row, field)}"
      }
    }
  </DataTable>
}

data NoLongerGrownRow {
  variety: RowVariety,
  villages: Text,
  last_seen: time.Date,
  is_collected: Bool,
}

NoLongerGrownRow is fields.Fields

fn NoLongerGrownRow.new(variety: NoLongerGrown) -> NoLongerGrownRow {
  NoLongerGrownRow {
    variety: RowVariety(variety.crop, variety.name_key, variety.name, variety.other_names),
    villages: variety.villages.map(it => it.name).join(", "),
    last_seen: variety.last_seen,
    is_collected: variety.is_collected,
  }
}

view NoLongerGrownTable(listed: [NoLongerGrown]) {
  live columns = [
    names_column(),
    crop_column(),
    column("villages", "Once grown in", sortable: false, cell_class: "wrap"),
    column("last_seen", "Last seen"),
    column("is_collected", "Collected"),
  ]
  live rows = listed.map(variety => NoLongerGrownRow(variety))
  live table = data_table.table(@rows, row => row.variety.id, @columns)

  <DataTable
    table={@table}
    label="No longer grown"
    empty="Every variety in the survey is still grown."
  >
    view cell(row, field) {
      match field {
        variety_rows.names_field => <NamesCell variety={row.variety}/>
        "last_seen" => "{locale.date(row.last_seen)}"
        "is_collected" => <YesOrNo is_yes={row.is_collected}/>
        else => "{@table.cell_text(row, field)}"
      }
    }
  </DataTable>
}
