// The samples that are in doubt, for a curator to settle.
import calls
import widgets/dialog
import widgets/toasts
import ../../share/naming { Name }
import ../../src/samples { ShownSample }
import ./sample_parts { SampleRow }

pub view DoubtList(listed: [ShownSample]) {
  if listed.is_empty() { return }
  <section id="doubts" class="card stack">
    <hgroup>
      <h2>"Samples in doubt"</h2>
      <p>
        "No visit in the sample's village reports its name any more, so it marks nothing as collected."
      </p>
    </hgroup>
    <ul class="list scrolling">
      for sample in listed { <DoubtRow sample={sample}/> }
    </ul>
  </section>
}

view DoubtRow(sample: ShownSample) {
  live decision = calls.deciding_on(sample)
  var is_moving = false
  live title = "the {sample.name} sample from {sample.village}"

  fn confirm() {
    is_sure = await dialog.confirm(
      "Confirm {@title}?",
      detail: "It will count as {sample.name} for good, whatever the interviews say.",
      accept: "Confirm it",
    )
    if not is_sure { return }
    await Server.samples.confirm(@decision.seen)
    toasts.show("The sample has been confirmed.", kind: :success)
  }

  fn move(name: Name) {
    await Server.samples.move(@decision.seen, name)
    @is_moving = false
    toasts.show("The sample has been moved to {name}.", kind: :success)
  }

  <SampleRow sample={sample}>
    <button class="small" aria-label="Move {@title}" on.click={@is_moving = true}>"Move"</button>
    if @is_moving {
      <MoveDialog sample={sample} on.move={await move(value)} on.close={@is_moving = false}/>
    }
    <button class="small" aria-label="Confirm {@title}" on.click={await confirm()}>
      "Confirm"
    </button>
  </SampleRow>
}

view MoveDialog(sample: ShownSample, on.move: Name, on.close) {
  live names = Server.samples.names_in_village(sample.crop_id, sample.village_id)

  fn move(name: Name) { await on.move(name) }

  <dialog.Dialog aria-label="Move the sample" on.close={on.close()}>
    <form on.submit={await move(form)}>
      <h2>"Move the {sample.name} sample"</h2>
      if @names is some(names) {
        if names.is_empty() {
          <p>"{sample.village} reports no {sample.crop} now, so there's no name to move it to."</p>
        } else {
          <label>
            "Its name in {sample.village}"
            <select name="name" required>
              <option value="">"Choose…"</option>
              for name in names { <option value={name}>{name}</option> }
            </select>
            <small>"It keeps its village, date and label."</small>
          </label>
        }
      }
      <footer>
        <button type="button" on.click={on.close()}>"Cancel"</button>
        <button class="primary" disabled={@names?.is_empty() != false}>"Move it"</button>
      </footer>
    </form>
  </dialog.Dialog>
}
