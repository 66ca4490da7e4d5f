// The set-up screen's list of villages.
import calls
import editing { Draft }
import icons { Icon }
import ../../src/villages { Village }
import ./form_parts { NewNameForm, RemoveButton }

pub view VillageSetup(listed: [Village]) {
  <section id="villages" class="card stack">
    <h2>"Villages"</h2>
    <NewNameForm kind="village" on.add={_ = await Server.villages.add(value)}/>
    if listed.is_empty() {
      <p class="empty">"Add the villages that officers will visit."</p>
    }
    <ul class="list">
      for village in listed { <VillageRow village={village}/> }
    </ul>
  </section>
}

view VillageRow(village: Village) {
  live decision = calls.deciding_on(village)
  var is_editing = false

  <li tabindex="-1">
    if @is_editing {
      <VillageEditor village={village} on.close={@is_editing = false}/>
    } else {
      <div>{village.name}</div>
      <button class="ghost icon" aria-label="Rename {village.name}" on.click={@is_editing = true}>
        <Icon name={icons.pencil}/>
      </button>
      <RemoveButton name={village.name} on.remove={await Server.villages.remove(@decision.seen)}/>
    }
  </li>
}

view VillageEditor(village: Village, on.close) {
  var draft = Draft.of(village.name)

  <form
    class="row"
    edits={edit @draft}
    key={village.id}
    on.submit={
      await Server.villages.rename(village.id, form)
      on.close()
    }
  >
    <div><input aria-label="Village's name" value={edit @draft} required autofocus/></div>
    <button class="primary">"Save"</button>
    <button type="button" on.click={on.close()}>"Cancel"</button>
  </form>
}
