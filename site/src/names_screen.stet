// Where a curator links a crop's local names.
import fields
import extra/data_table { DataTable, column }
import ../../src/crops
import ../../src/links { Pair }
import ../../src/local_names { LocalName, NameBook }
import ../../src/suggestions
import ./layout { CuratorShell }
import ./link_dialog { LinkDialog }
import ./link_list { LinkList }
import ./result_parts { CropTabs, NoCropsYet }

view NamesScreen(edit crop: Text = "") at "/names" in CuratorShell {
  live crop_list = await Server.crops.list()
  live book = await Server.local_names.book(@crop)

  <title>"Local names"</title>
  <header>
    <hgroup>
      <h1>"Local names"</h1>
      <p>"Link the names that mean the same variety. You can always separate them again."</p>
    </hgroup>
  </header>
  if @book is some(book) {
    <CropTabs listed={@crop_list} chosen={edit @crop} selected={book.crop}>
      <CropNames book={book} key={book.crop.id}/>
    </CropTabs>
  } else {
    <NoCropsYet/>
  }
}

view CropNames(book: NameBook) {
  // The two names that the dialog opens with. The second may be blank.
  var comparing: (Text, Text)? = none

  <div class="columns">
    <section id="suggestions" class="card stack">
      <h2>"Spelled alike"</h2>
      if book.suggested.is_empty() {
        <p class="muted">"There are no similar spellings to look at."</p>
      }
      <ul class="list scrolling">
        for pair in book.suggested key (pair.name, pair.same_as) {
          <Suggestion pair={pair} on.compare={@comparing = (pair.name, pair.same_as)}/>
        }
      </ul>
      if book.has_more_to_suggest {
        <p class="muted">"More will be listed as you decide on these."</p>
      }
    </section>
    <section id="links" class="card stack">
      <h2>"Linked"</h2>
      <LinkList crop_id={book.crop.id} listed={book.links}/>
    </section>
  </div>
  <h2>"Every name"</h2>
  <NameTable names={book.names} on.link={@comparing = (value, "")}/>
  if @comparing is some((first, second)) {
    <LinkDialog book={book} first={first} second={second} on.close={@comparing = none}/>
  }
}

view Suggestion(pair: Pair, on.compare) {
  both = "{pair.name} and {pair.same_as}"

  <li>
    <div>{both}</div>
    <button
      class="ghost small"
      aria-label="Not the same: {both}"
      on.click={await Server.suggestions.dismiss(pair)}
    >
      "Not the same"
    </button>
    <button class="small" aria-label="Compare {both}" on.click={on.compare()}>"Compare"</button>
  </li>
}

data Row { name: Text, counted_as: Text, households: Int, villages: Text, described: Text }

Row is fields.Fields

fn Row.new(local: LocalName) -> Row {
  Row {
    name: local.name,
    counted_as: if local.counted_as == local.name { "" } else { local.counted_as },
    households: local.grown.households,
    villages: local.villages.join(", "),
    described: local.descriptions.join("; "),
  }
}

view NameTable(names: [LocalName], on.link: Text) {
  live columns = [
    column("name", "Name"),
    column("counted_as", "Counted as"),
    column("households", "Households"),
    column("villages", "Heard in", sortable: false, cell_class: "wrap"),
    column("described", "Described as", sortable: false, cell_class: "wrap"),
    data_table.actions_column("Link", width: 88),
  ]
  live rows = names.map(local => Row(local))
  live table = data_table.table(@rows, row => row.name, @columns)

  <DataTable table={@table} label="Local names" empty="No household has reported this crop yet.">
    view cell(row, field) {
      match field {
        "name" => <strong>{row.name}</strong>
        "actions" => <button
          class="small"
          aria-label="Link {row.name}"
          on.click={on.link(row.name)}
        >
          "Link…"
        </button>
        else => "{@table.cell_text(row, field)}"
      }
    }
  </DataTable>
}
