// An interview's questions, in the order that they're asked.
import editing { Draft }
import icons { Icon }
import text_search
import widgets/combobox
import ../../share/area { square_meter }
import ../../share/interview { Interview, Plot, max_plots }
import ../../src/crops { Crop }
import ../../src/households { CropName }
import ../../src/villages { Village }
import ./form_parts { AreaFields }
import ./layout { Field }

// Square meters that are entered as hectares would hide a rare variety among the large plots.
const surprising_land = 100_000 * square_meter

pub data Choices { crops: List<Crop>, villages: List<Village>, earlier_names: List<CropName> }

pub view InterviewFields(edit answers: Draft<Interview>, choices: Choices) {
  <div class="card stack">
    <h2>"1. Ask for their agreement"</h2>
    <blockquote>
      "We're asking which varieties you grow and on how much land, so that the seed bank can save the rare ones. The seed bank sees your answers and your village, but not your name unless you offer seed. You may say no, or withdraw later."
    </blockquote>
    <div>
      <label>
        <input type="checkbox" checked={edit @answers.has_agreed}/>
        "The household agrees to take part"
      </label>
    </div>
  </div>

  // Nothing about a household can be typed until it has agreed.
  if @answers.has_agreed.value() == true {
    <HouseholdFields answers={edit @answers} choices={choices}/>
    <div class="card stack">
      <h2>"3. What do they grow?"</h2>
      <p class="muted">
        "Write each name as the farmer says it. The curator links the names later."
      </p>
      for i, plot in @answers.plots {
        // allow(old-index): both handlers find the plot by its id.
        <PlotFields
          plot={edit @answers.plots[i]}
          number={i + 1}
          choices={choices}
          on.name={set_name(edit @answers, plot.id.value(), value)}
          on.remove={@answers.plots.retain(other => other.id.value() != plot.id.value())}
        />
      }
      <button
        type="button"
        disabled={@answers.plots.size >= max_plots}
        on.click={add_plot(edit @answers)}
      >
        <Icon name={icons.plus}/>"Add another variety"
      </button>
    </div>
  }
}

// The next plot is usually of the same crop, and measured in the same unit.
fn add_plot(edit answers: Draft<Interview>) {
  var plot = Draft<Plot>.blank()
  plot.id.set(Random.below(1 << 50))
  if answers.plots.last() is some(previous) {
    if previous.crop_id.value() is some(crop_id) { plot.crop_id.set(crop_id) }
    if previous.area.unit.value() is some(unit) { plot.area.unit.set(unit) }
  }

  answers.plots.push(plot)
}

fn set_name(edit answers: Draft<Interview>, plot_id: Int?, name: Str) {
  for edit plot in answers.plots {
    if plot.id.value() == plot_id { editing.enter(edit plot.name, name) }
  }
}

view HouseholdFields(edit answers: Draft<Interview>, choices: Choices) {
  <div class="card stack">
    <h2>"2. Who are they?"</h2>
    <div class="field-grid">
      <Field label="Household" value={edit @answers.household} required autocomplete="off"/>
      <div>
        <label>
          "Village"
          <select value={edit @answers.village_id} required>
            <option value="">"Choose…"</option>
            for village in choices.villages { <option value={village.id}>{village.name}</option> }
          </select>
        </label>
      </div>
      <Field label="Date" type="date" value={edit @answers.date} required/>
    </div>
    <div>
      <label>"Notes that only you can see" <textarea value={edit @answers.notes}></textarea></label>
    </div>
    <label>
      <input type="checkbox" checked={edit @answers.offers_seed}/>
      "They offer seed, and the curator may see their name"
    </label>
  </div>
}

view PlotFields(edit plot: Draft<Plot>, number: Int, choices: Choices, on.name: Text, on.remove) {
  live typed = @plot.name.text()
  live earlier_names = choices.earlier_names
    .filter(it => it.crop_id == @plot.crop_id.text() and text_search.contains(it.name, @typed))
    .map(it => it.name)

  <div class="plot stack" role="group" aria-label="Variety {number}">
    <div class="row">
      <h3>"Variety {number}"</h3>
      <button
        type="button"
        class="ghost icon end"
        aria-label="Remove variety {number}"
        on.click={on.remove()}
      >
        <Icon name={icons.x}/>
      </button>
    </div>
    <div class="field-grid">
      <div>
        <label>
          "Crop"
          <select value={edit @plot.crop_id} required>
            <option value="">"Choose…"</option>
            for crop in choices.crops { <option value={crop.id}>{crop.name}</option> }
          </select>
        </label>
      </div>
      <div>
        <label>
          "Local name"
          <combobox.Combobox
            aria-label="Local name"
            text={@typed}
            options={@earlier_names[..min(8, @earlier_names.size)]}
            no_options=""
            form-part={edit @plot.name}
            on.input={on.name(value)}
            on.pick={on.name(value)}
          >
            view row(name) { {name} }
          </combobox.Combobox>
        </label>
      </div>
      <AreaFields label="Area" land={edit @plot.area}/>
    </div>
    if @plot.area.value() is some(size) and size.land() > surprising_land {
      <p class="alert warning">"{size.label()} is a very large plot. Is the unit right?"</p>
    }
    <Field
      label="How they describe it, for the curator"
      placeholder="Grain, height, taste, uses. No people's names."
      value={edit @plot.description}
    />
  </div>
}
