// Recording collected seed, and listing it.
import locale
import widgets/dialog
import ../../src/samples { ShownSample }
import ../../src/variety_details { SeedSource }
import ./form_parts { DateField, Field, RemoveButton }

pub view SampleList(listed: [ShownSample]) {
  if listed.is_empty() { return }
  <section id="samples" class="card stack">
    <h2>"In the seed bank"</h2>
    <ul class="list scrolling">
      for sample in listed { <SampleRow sample={sample}/> }
    </ul>
  </section>
}

// `children` is any other buttons.
pub view SampleRow(sample: ShownSample, children: view()) {
  <li>
    <div>
      <strong>{sample.name}</strong>
      <small>"{sample.crop} from {sample.village}, {locale.date(sample.date)}"</small>
    </div>
    <span class="muted">{sample.label}</span>
    if sample.is_in_doubt { <span class="badge warning">"In doubt"</span> }
    <span class="row end">
      children()
      <RemoveButton
        name="the {sample.name} sample from {sample.village}"
        detail={
          if sample.is_in_doubt {
            "It's in doubt, so the list to collect won't change."
          } else {
            "A rare or slipping variety goes back on the list to collect, unless it has another sample that isn't in doubt."
          }
        }
        on.remove={await Server.samples.remove(sample.crop_id, sample.id)}
      />
    </span>
  </li>
}

pub view SampleDialog(crop_id: Text, sources: [SeedSource], on.close) {
  var village_id = sources.first()?.id else ""
  live names = sources.first_where(it => it.id == @village_id)?.names else []
  var today = locale.local_date(Clock.now())

  <dialog.Dialog aria-label="Collected seed" on.close={on.close()}>
    <form
      on.submit={
        // allow(unchecked-edit): this adds a sample, and replaces nothing.
        _ = await Server.samples.record(crop_id, form)
        on.close()
      }
    >
      <h2>"Collected seed"</h2>
      <label>
        "Collected in"
        <select name="village_id" on.change={@village_id = value}>
          for source in sources { <option value={source.id}>{source.village}</option> }
        </select>
      </label>
      <label>
        "Its name there"
        <select name="name" key={@village_id}>
          for name in @names { <option value={name}>{name}</option> }
        </select>
      </label>
      <DateField label="Collected on" name="date" value={@today}/>
      <Field label="Accession number" name="label" placeholder="Optional"/>
      <footer>
        <button type="button" on.click={on.close()}>"Cancel"</button>
        <button class="primary">"Save"</button>
      </footer>
    </form>
  </dialog.Dialog>
}
