// The samples that are in doubt, for a curator to settle.
import calls
import widgets/dialog
import widgets/toasts
import ../../src/samples { ShownSample }
import ./sample_parts { SampleRow }

pub view DoubtList(listed: [ShownSample]) {
  if listed.is_empty() { return }
  <section id="doubts" class="card stack">
    <hgroup>
      <h2>"Samples in doubt"</h2>
      <p>
        "No interview in the sample's village reports its name any more, so it marks nothing as collected."
      </p>
    </hgroup>
    <ul class="list scrolling">
      for sample in listed { <DoubtRow sample={sample}/> }
    </ul>
  </section>
}

view DoubtRow(sample: ShownSample) {
  live decision = calls.deciding_on(sample)
  live title = "the {sample.name} sample from {sample.village}"

  fn confirm() {
    is_sure = await dialog.confirm(
      "Confirm {@title}?",
      detail: "It will count as {sample.name} for good, whatever the interviews say.",
      accept: "Confirm it",
    )
    if not is_sure { return }
    await Server.samples.confirm(@decision.seen)
    toasts.show("The sample has been confirmed.", kind: :success)
  }

  <SampleRow sample={sample}>
    <button class="small" aria-label="Confirm {@title}" on.click={await confirm()}>
      "Confirm"
    </button>
  </SampleRow>
}
