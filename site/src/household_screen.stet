// One of the user's households, with every visit to it.
import calls
import drafts
import fields
import icons { Icon }
import locale
import router
import time
import extra/data_table { column }
import widgets/dialog
import widgets/toasts
import ../../share/interview { Visit, max_visits }
import ../../src/households
import ../../src/villages
import ./layout { Shell, YesOrNo }
import ./visit_parts { half_done_visits, plots_text }

view HouseholdScreen(id: Text) at "/households/{id}" in Shell {
  live household = await Server.households.one(id)
  live visits = await Server.households.visits_to(id)
  live places = await Server.villages.list()
  live latest = @household.answers
  live decision = calls.deciding_on(@household)

  fn withdraw() {
    is_sure = await dialog.confirm(
      "Withdraw {@latest.household}?",
      detail: "Their answers from every visit will be removed from the survey and from every count. This can't be undone.",
      accept: "Withdraw",
      is_destructive: true,
    )
    if not is_sure { return }
    await Server.households.withdraw(@decision.seen)
    for draft in half_done_visits(id) { drafts.discard(draft) }
    toasts.show("The household has been withdrawn.", kind: :success)
    router.push("/households")
  }

  fn remove_latest() {
    is_sure = await dialog.confirm(
      "Remove the visit of {locale.date(@latest.date)}?",
      detail: "The visit before it will count again, with any offer of seed that it had. This can't be undone.",
      accept: "Remove it",
      is_destructive: true,
    )
    if not is_sure { return }
    await Server.households.remove_latest_visit(@decision.seen)
    toasts.show("The visit has been removed.", kind: :success)
  }

  <title>{@latest.household}</title>
  <header>
    <hgroup>
      <h1>{@latest.household}</h1>
      <p>
        "{@places.first_where(it => it.id == @latest.village_id)?.name else "Unknown"}"
        " · {@household.visits.with_noun("visit", "visits")}"
      </p>
    </hgroup>
    if @household.visits < max_visits {
      <a class="button primary" href="/households/{id}/again">
        <Icon name={icons.calendar_plus}/>"Visit again"
      </a>
    } else {
      <p class="muted">"A household can have at most {max_visits} visits."</p>
    }
  </header>
  <VisitTable id={id} visits={@visits}/>
  <div class="row">
    if @household.visits > 1 {
      <button on.click={await remove_latest()}>"Remove the latest visit"</button>
    }
    <button class="ghost danger end" on.click={await withdraw()}>"Withdraw from the survey"</button>
  </div>
}

data Row { number: Int, date: time.Date, names: Text, offers_seed: Bool, notes: Text }

Row is fields.Fields

fn Row.new(number: Int, visit: Visit) -> Row {
  Visit { date, plots, offers_seed, notes, .. } = visit
  Row { number, date, names: plots_text(plots), offers_seed, notes }
}

view VisitTable(id: Text, visits: [Visit]) {
  live columns = [
    column("date", "Visited", width: 140),
    column("names", "Varieties", sortable: false, cell_class: "wrap"),
    column("offers_seed", "Offers seed", width: 130),
    column("notes", "Notes", sortable: false, cell_class: "wrap"),
    data_table.actions_column("Correct", width: 104),
  ]
  live rows = List.filled_by(visits.size, i => Row(i + 1, visits[i])).reversed()
  live table = data_table.table(@rows, row => "{row.number}", @columns, is_paged: false)

  <data_table.Table table={@table} label="Visits" style.max-height="70vh">
    view cell(row, field) {
      match field {
        "date" => <strong>"{locale.date(row.date)}"</strong>
        "offers_seed" => <YesOrNo is_yes={row.offers_seed}/>
        "actions" => <a
          class="button small"
          href="/households/{id}/visits/{row.number}"
          aria-label="Correct the visit of {locale.date(row.date)}"
        >
          "Correct"
        </a>
        else => "{@table.cell_text(row, field)}"
      }
    }
  </data_table.Table>
}
