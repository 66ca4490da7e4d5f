// The households that the user has interviewed.
import fields
import icons { Icon }
import locale
import time
import extra/data_table { DataTable, column }
import ../../src/households { Household }
import ../../src/villages { Village }
import ./layout { Shell, Stat, YesOrNo }
import ./visit_parts { half_done_visits, plots_text }

data Row {
  id: Text,
  household: Text,
  village: Text,
  date: time.Date,
  names: Text,
  offers_seed: Bool,
  visits: Int,
}

Row is fields.Fields

fn Row.new(listed: Household, places: [Village]) -> Row {
  answers = listed.answers
  Row {
    id: listed.id,
    household: answers.household,
    village: places.first_where(place => place.id == answers.village_id)?.name else "Unknown",
    date: answers.date,
    names: plots_text(answers.plots),
    offers_seed: answers.offers_seed,
    visits: listed.visits,
  }
}

view OwnHouseholdsScreen() at "/households" in Shell {
  live mine = await Server.households.mine()
  live places = await Server.villages.list()
  live rows = @mine.map(listed => Row(listed, @places))

  <title>"Your households"</title>
  <header>
    <hgroup><h1>"Your households"</h1><p>"No other officer can see these."</p></hgroup>
    <a class="button primary" href="/households/new"><Icon name={icons.plus}/>"New interview"</a>
  </header>
  for row in @rows if not half_done_visits(row.id).is_empty() key row.id {
    <p class="alert row">
      "A visit to {row.household} in {row.village} hasn't been saved."
      <a href="/households/{row.id}/again">"Go back to it"</a>
    </p>
  }
  if @rows.is_empty() {
    <p class="empty">"The households that you interview will be listed here."</p>
  } else {
    <dl class="stats">
      <Stat label="Households" value="{@rows.size}"/>
      <Stat label="Villages" value="{Set.of(@rows.map(row => row.village)).size}"/>
      <Stat label="Offering seed" value="{@rows.count(row => row.offers_seed)}"/>
    </dl>
    <HouseholdTable rows={@rows}/>
  }
}

view HouseholdTable(rows: List<Row>) {
  live columns = [
    column("household", "Household"),
    column("village", "Village", filter: true),
    column("names", "Varieties", sortable: false, cell_class: "wrap"),
    column("offers_seed", "Offers seed"),
    column("date", "Latest visit"),
    column("visits", "Visits"),
  ]
  live table = data_table.table(rows, row => row.id, @columns)

  <DataTable table={@table} label="Your households">
    view cell(row, field) {
      match field {
        "household" => <a class="row-link" href="/households/{row.id}">{row.household}</a>
        "offers_seed" => <YesOrNo is_yes={row.offers_seed}/>
        "date" => "{locale.date(row.date)}"
        else => "{@table.cell_text(row, field)}"
      }
    }
  </DataTable>
}
