// The set-up screen's list of crops, and the dialog that moves a crop's lines.
import calls
import editing { Draft }
import icons { Icon }
import widgets/dialog
import ../../src/crops { Crop, Details }
import ./form_parts { AreaFields, Field, NewNameForm, RemoveButton }

pub view CropSetup(listed: [Crop]) {
  <section id="crops" class="card stack">
    <h2>"Crops"</h2>
    <NewNameForm kind="crop" on.add={_ = await Server.crops.add(value)}/>
    if listed.is_empty() {
      <p class="empty">"Add the crops to ask about, such as rice or beans."</p>
    }
    <ul class="list">
      for crop in listed { <CropRow crop={crop}/> }
    </ul>
  </section>
}

view CropRow(crop: Crop) {
  live decision = calls.deciding_on(crop)
  var is_editing = false

  <li tabindex="-1">
    <div>
      {crop.name}
      <small>
        "Many from {crop.lines.many_households} households, large from {crop.lines.large_plot.label()}"
      </small>
    </div>
    <button class="ghost icon" aria-label="Edit {crop.name}" on.click={@is_editing = true}>
      <Icon name={icons.pencil}/>
    </button>
    <RemoveButton name={crop.name} on.remove={await Server.crops.remove(@decision.seen)}/>
    if @is_editing { <CropDialog crop={crop} on.close={@is_editing = false}/> }
  </li>
}

pub view CropDialog(crop: Crop, on.close) {
  var draft = Draft.of(Details { name: crop.name, lines: crop.lines })

  <dialog.Dialog aria-label="The lines for {crop.name}" on.close={on.close()}>
    <form
      edits={edit @draft}
      key={crop.id}
      on.submit={
        await Server.crops.update(crop.id, form)
        on.close()
      }
    >
      <h2>"The lines for {crop.name}"</h2>
      <p class="muted">"Two lines divide a crop's varieties into the four boxes."</p>
      <Field label="Crop's name" value={edit @draft.name} required/>
      <Field
        label="Many households is at least"
        inputmode="numeric"
        value={edit @draft.lines.many_households}
        required
        autofocus
      />
      <AreaFields label="A large plot is at least" land={edit @draft.lines.large_plot}/>
      <footer>
        <button type="button" on.click={on.close()}>"Cancel"</button>
        <button class="primary">"Save"</button>
      </footer>
    </form>
  </dialog.Dialog>
}
