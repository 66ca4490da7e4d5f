// The samples that are in doubt, for a curator to settle.
import ../../src/samples { ShownSample }
import ./sample_parts { SampleRow }

pub view DoubtList(listed: [ShownSample]) {
  if listed.is_empty() { return }
  <section id="doubts" class="card stack">
    <hgroup>
      <h2>"Samples in doubt"</h2>
      <p>
        "No interview in the sample's village reports its name any more, so it marks nothing as collected."
      </p>
    </hgroup>
    <ul class="list scrolling">
      for sample in listed { <SampleRow sample={sample}/> }
    </ul>
  </section>
}
