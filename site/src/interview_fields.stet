// An interview's questions, in the order that they're asked.
import editing { Draft }
import icons { Icon }
import text_search
import time
import widgets/combobox
import ../../share/area { square_meter }
import ../../share/interview { Agreement, Interview, Plot, Remark, Visit, max_plots }
import ../../src/households { Choices }
import ./form_parts { AreaFields, DateField, Field }
import ./visit_date

// Square meters that are entered as hectares would hide a rare variety among the large plots.
const surprising_land = 100_000 * square_meter

pub view InterviewFields(edit answers: Draft<Interview>, choices: Choices) {
  <AgreementFields has_agreed={edit @answers.has_agreed} date={edit @answers.date}/>

  // Nothing about a household can be typed until it has agreed.
  if @answers.has_agreed.value() == true {
    <HouseholdFields answers={edit @answers} choices={choices}/>
    <PlotList plots={edit @answers.plots} choices={choices}/>
  }
}

// The same, for a household whose name and village are known.
pub view ReturnVisitFields(edit visit: Draft<Visit>, choices: Choices) {
  <AgreementFields has_agreed={edit @visit.has_agreed} date={edit @visit.date}/>
  if @visit.has_agreed.value() == true {
    <div class="card stack">
      <h2>"2. This visit"</h2>
      <div class="field-grid">
        <DateField label="Date" value={edit @visit.date}/>
      </div>
      <NotesAndOffer notes={edit @visit.notes} offers_seed={edit @visit.offers_seed}/>
    </div>
    <PlotList plots={edit @visit.plots} choices={choices}>
      " These are from the latest visit. Remove any that they've given up, even if that's all of them."
    </PlotList>
  }
}

view AgreementFields(edit has_agreed: Draft<Agreement>, edit date: Draft<time.Date>) {
  <div class="card stack">
    <h2>"1. Ask for their agreement"</h2>
    <blockquote>
      "We're asking which varieties you grow and on how much land, so that the seed bank can save the rare ones. The seed bank sees your answers and your village, but not your name unless you offer seed. You may say no, or withdraw later."
    </blockquote>
    <div>
      <label>
        <input
          type="checkbox"
          checked={edit @has_agreed}
          on.change={visit_date.start_if_waiting(edit @date)}
        />
        "The household agrees to take part"
      </label>
    </div>
  </div>
}

// `children` is any more advice.
view PlotList(edit plots: Draft<List<Plot>>, choices: Choices, children: view()) {
  <div class="card stack">
    <h2>"3. What do they grow?"</h2>
    <p class="muted">
      "Write each name as the farmer says it. The curator links the names later." children()
    </p>
    for i, plot in @plots {
      // allow(old-index): both handlers find the plot by its id.
      <PlotFields
        plot={edit @plots[i]}
        number={i + 1}
        choices={choices}
        on.name={set_name(edit @plots, plot.id.value(), value)}
        on.remove={@plots.retain(other => other.id.value() != plot.id.value())}
      />
    }
    <button type="button" disabled={@plots.size >= max_plots} on.click={add_plot(edit @plots)}>
      <Icon name={icons.plus}/>"Add another variety"
    </button>
  </div>
}

// The next plot is usually of the same crop, and measured in the same unit.
fn add_plot(edit plots: Draft<List<Plot>>) {
  var plot = Draft<Plot>.blank()
  plot.id.set(Random.below(1 << 50))
  if plots.last() is some(previous) {
    if previous.crop_id.value() is some(crop_id) { plot.crop_id.set(crop_id) }
    if previous.area.unit.value() is some(unit) { plot.area.unit.set(unit) }
  }

  plots.push(plot)
}

fn set_name(edit plots: Draft<List<Plot>>, plot_id: Int?, name: Str) {
  for edit plot in plots {
    if plot.id.value() == plot_id { editing.enter(edit plot.name, name) }
  }
}

view HouseholdFields(edit answers: Draft<Interview>, choices: Choices) {
  <div class="card stack">
    <h2>"2. Who are they?"</h2>
    <div class="field-grid">
      <Field label="Household" value={edit @answers.household} required autocomplete="off"/>
      <div>
        <label>
          "Village"
          <select value={edit @answers.village_id} required>
            <option value="">"Choose…"</option>
            for village in choices.villages { <option value={village.id}>{village.name}</option> }
          </select>
        </label>
      </div>
      <DateField label="Date" value={edit @answers.date}/>
    </div>
    <NotesAndOffer notes={edit @answers.notes} offers_seed={edit @answers.offers_seed}/>
  </div>
}

view NotesAndOffer(edit notes: Draft<Remark>, edit offers_seed: Draft<Bool>) {
  <div>
    <label>"Notes that only you can see" <textarea value={edit @notes}></textarea></label>
  </div>
  <label>
    <input type="checkbox" checked={edit @offers_seed}/>
    "They offer seed, and the curator may see their name"
  </label>
}

view PlotFields(edit plot: Draft<Plot>, number: Int, choices: Choices, on.name: Text, on.remove) {
  live typed = @plot.name.text()
  live earlier_names = choices.earlier_names
    .filter(it => it.crop_id == @plot.crop_id.text() and text_search.contains(it.name, @typed))
    .map(it => it.name)

  <div class="plot stack" role="group" aria-label="Variety {number}">
    <div class="row">
      <h3>"Variety {number}"</h3>
      <button
        type="button"
        class="ghost icon end"
        aria-label="Remove variety {number}"
        on.click={on.remove()}
      >
        <Icon name={icons.x}/>
      </button>
    </div>
    <div class="field-grid">
      <div>
        <label>
          "Crop"
          <select value={edit @plot.crop_id} required>
            <option value="">"Choose…"</option>
            for crop in choices.crops { <option value={crop.id}>{crop.name}</option> }
          </select>
        </label>
      </div>
      <div>
        <label>
          "Local name"
          <combobox.Combobox
            aria-label="Local name"
            text={@typed}
            options={@earlier_names[..min(8, @earlier_names.size)]}
            no_options=""
            form-part={edit @plot.name}
            on.input={on.name(value)}
            on.pick={on.name(value)}
          >
            view row(name) { {name} }
          </combobox.Combobox>
        </label>
      </div>
      <AreaFields label="Area" land={edit @plot.area}/>
    </div>
    if @plot.area.value() is some(size) and size.land() > surprising_land {
      <p class="alert warning">"{size.label()} is a very large plot. Is the unit right?"</p>
    }
    <Field
      label="How they describe it, for the curator"
      placeholder="Grain, height, taste, uses. No people's names."
      value={edit @plot.description}
    />
  </div>
}
