// The pieces that several forms have.
import editing { Draft }
import icons { Icon }
import widgets/dialog
import ../../share/area { Area, Unit }
import ../../share/naming { Name }

// An input and its label. If what's typed is refused, Stet puts the reason after the label, inside
// the div.
pub view Field(label: Str, hint: Str = "", ...input) {
  <div>
    <label>
      {label}
      <input .../>
      if not hint.is_empty() { <small>{hint}</small> }
    </label>
  </div>
}

// The server says what's wrong with a year. With no `min`, the page would stop one such as 0026
// itself, with a different message.
const earliest_typed_date = "0001-01-01"

pub view DateField(label: Str, ...input) {
  <Field label={label} type="date" min={earliest_typed_date} required .../>
}

pub view AreaFields(label: Str, edit land: Draft<Area>) {
  <div class="pair">
    <Field label={label} inputmode="decimal" value={edit @land.amount} required/>
    <label>
      "Unit"
      <select value={edit @land.unit}>
        for unit in Unit.all { <option value={unit.name}>{unit.label}</option> }
      </select>
    </label>
  </div>
}

// Adds something that needs only a name.
pub view NewNameForm(kind: Str, on.add: Name) {
  fn add(name: Name) { await on.add(name) }

  <form
    class="row"
    on.submit={
      await add(form)
      form.reset()
    }
  >
    <div><input name="name" aria-label="New {kind}" placeholder="New {kind}" required/></div>
    <button>"Add {kind}"</button>
  </form>
}

// Asks first, and then sends `on.remove`.
pub view RemoveButton(name: Str, detail: Str = "", on.remove) {
  <button
    class="ghost icon"
    aria-label="Remove {name}"
    on.click={
      if await dialog.confirm(
        "Remove {name}?",
        detail: detail,
        accept: "Remove",
        is_destructive: true,
      ) {
        await on.remove()
      }
    }
  >
    <Icon name={icons.trash_2}/>
  </button>
}
