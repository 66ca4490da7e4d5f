// The curator's first screen: every crop's rare and slipping varieties, in the order to collect.
import browser
import csv
import fields
import icons { Icon }
import extra/data_table { DataTable, column }
import ../../share/area { land_text, square_meter, whole_square_meters }
import ../../share/boxes { Cell }
import ../../src/results
import ../../src/samples
import ../../src/suggestions
import ../../src/varieties { Variety }
import ./doubt_list { DoubtList }
import ./layout { CuratorShell, Stat }
import ./result_parts { BoxBadges, is_wanted }
import ./sample_parts { SampleList }
import ./variety_rows { NamesCell, RowVariety, crop_column, names_column }

view CollectScreen() at "/collect" in CuratorShell {
  live overview = await Server.results.overview()
  live all_samples = await Server.samples.list()
  live to_review = await Server.suggestions.crops_to_review()

  <title>"To collect"</title>
  <header>
    <hgroup>
      <h1>"To collect"</h1>
      <p>
        "The varieties that few households still grow or that are slipping, with the most at risk first."
      </p>
    </hgroup>
  </header>
  <DoubtList listed={@all_samples.filter(sample => sample.is_in_doubt)}/>
  if @overview.households == 0 {
    <FirstSteps/>
  } else {
    wanted = @overview.varieties.filter(is_wanted)
    rare = @overview.varieties.filter(variety => variety.cell.is_rare())
    <dl class="stats">
      <Stat label="To collect first" value="{wanted.count(it => it.cell is :few_small)}"/>
      <Stat label="Rare ones collected" value="{rare.count(it => it.is_collected)} of {rare.size}"/>
      <Stat label="Varieties found" value="{@overview.varieties.size}"/>
      <Stat label="Households interviewed" value={@overview.households.with_commas()}/>
    </dl>
    if not @to_review.is_empty() {
      <p class="alert row">
        "Some names are spelled alike, so a variety may look rarer than it is."
        for crop in @to_review { <a href="/names?crop={crop.id}">"Review {crop.name}"</a> }
      </p>
    }
    <WantedTable wanted={wanted}/>
  }
  <SampleList listed={@all_samples}/>
}

view FirstSteps() {
  <section class="card stack">
    <h2>"Start the survey"</h2>
    <ol class="steps">
      <li><a href="/setup">"Add the crops and villages"</a> " that it covers."</li>
      <li>
        <a href="/people">"Invite your field officers"</a> ", who will interview the households."
      </li>
      <li>
        <a href="/names">"Link the local names"</a> " that mean the same variety, as they come in."
      </li>
    </ol>
    <p class="muted">
      "The rare varieties will then be listed here, with the villages that have them."
    </p>
  </section>
}

data Row {
  rank: Int,
  variety: RowVariety,
  cell: Cell,
  advice: Text,
  households: Int,
  average_plot: Int,
  villages: Text,
  then: Int,
  now: Int,
  is_slipping: Bool,
}

Row is fields.Fields

fn Row.new(rank: Int, variety: Variety) -> Row {
  Row {
    rank,
    variety: RowVariety(variety.crop, variety.name_key, variety.name, variety.other_names),
    cell: variety.cell,
    advice: variety.cell.advice,
    households: variety.grown.households,
    average_plot: whole_square_meters(variety.grown.average_plot()),
    villages: variety.villages.map(it => "{it.name} ({it.grown.households})").join(", "),
    then: variety.trend.then,
    now: variety.trend.now,
    is_slipping: variety.is_slipping,
  }
}

view WantedTable(wanted: [Variety]) {
  live columns = [
    column("rank", "#", cell_class: "wide-only", searchable: false),
    names_column(),
    crop_column(),
    column("advice", "Box", filter: true),
    column("households", "Households"),
    column("average_plot", "Average plot"),
    column("villages", "Still grown in", sortable: false, cell_class: "wrap"),
  ]
  live rows = List.filled_by(wanted.size, i => Row(i + 1, wanted[i]))
  live table = data_table.table(@rows, row => row.variety.id, @columns)

  <DataTable
    table={@table}
    label="To collect"
    empty="No rare or slipping variety is waiting to be collected."
  >
    view cell(row, field) {
      match field {
        variety_rows.names_field => <NamesCell variety={row.variety}/>
        "advice" => <BoxBadges cell={row.cell} is_slipping={row.is_slipping}/>
        "average_plot" => "{land_text(row.average_plot * square_meter)}"
        else => "{@table.cell_text(row, field)}"
      }
    }
    view buttons() {
      <button class="ghost" on.click={download(@table.matching_rows())}>
        <Icon name={icons.download}/>"Download"
      </button>
    }
  </DataTable>
}

fn download(rows: [Row]) {
  var sheet = csv.Writer.for_people(',', [:general, :words, :words])
  sheet.write_row([
    "Rank", "Variety", "Crop", "Box", "Households", "Average plot (m²)", "Villages", "Then", "Now",
    "Slipping",
  ])
  for row in rows {
    sheet.write_row([
      "{row.rank}",
      row.variety.all_names,
      row.variety.crop,
      row.advice,
      "{row.households}",
      "{row.average_plot}",
      row.villages,
      "{row.then}",
      "{row.now}",
      if row.is_slipping { "Yes" } else { "No" },
    ])
  }

  // Without the mark at the start, Excel garbles accents.
  text = "\u{feff}{sheet.take_text()}"
  Files.download(File([text], "to-collect.csv"))
}
