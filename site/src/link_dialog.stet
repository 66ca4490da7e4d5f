// Compares two names, and shows what linking them would do before it's done.
import calls
import icons { Icon }
import text_search
import widgets/combobox
import widgets/dialog
import widgets/toasts
import ../../share/area { land_text }
import ../../share/naming { Name, key_of }
import ../../src/links { Pair, Preview }
import ../../src/local_names { NameBook }
import ../../src/no_longer_grown { NoLongerGrown }
import ../../src/varieties { Variety }
import ./form_parts { Field }
import ./result_parts { BoxBadges, NoLongerGrownBadge, households_text }

pub view LinkDialog(book: NameBook, first: Text, second: Text, on.close) {
  var name = first
  var same_as = second
  live variety = variety_called(book, @name)
  live other_variety = variety_called(book, @same_as)
  live may_link = @variety is not none and @other_variety is not none and @variety != @other_variety
  live others = book.names.filter(it => it.counted_as != @variety).map(it => it.name)
  live matches = @others.filter(other => text_search.contains(other, @same_as))

  <dialog.Dialog aria-label="Link two names" class="link-dialog" on.close={on.close()}>
    <div class="stack">
      <div class="row one-line">
        <h2>"{@name} is another name for…"</h2>
        <button class="ghost icon end" aria-label="Close" on.click={on.close()}>
          <Icon name={icons.x}/>
        </button>
      </div>
      <div class="row one-line">
        <combobox.Combobox
          aria-label="The other name"
          placeholder="Type to find a name"
          autofocus
          text={@same_as}
          options={@matches[..min(50, @matches.size)]}
          on.input={@same_as = value}
          on.pick={@same_as = value}
        >
          view row(other) { {other} }
        </combobox.Combobox>
        <button disabled={not @may_link} on.click={(@name, @same_as) = (@same_as, @name)}>
          <Icon name={icons.arrow_left_right}/>"Swap"
        </button>
      </div>
      if @may_link and Name.of(@name) is some(one) and Name.of(@same_as) is some(other) {
        pair = Pair { crop_id: book.crop.id, name: one, same_as: other }
        <Comparison book={book} pair={pair} key={(@name, @same_as)} on.linked={on.close()}/>
      } else if @variety is not none and @variety == @other_variety {
        <p class="alert">"{@name} and {@same_as} are already counted as one variety."</p>
      }
    </div>
  </dialog.Dialog>
}

// This goes by the name's key, since its commonest spelling can change while the dialog is open.
fn variety_called(book: NameBook, name: Str) -> Text? {
  name_key = key_of(name)
  book.names.first_where(it => key_of(it.name) == name_key)?.counted_as
}

view Comparison(book: NameBook, pair: Pair, on.linked) {
  live preview = Server.links.preview(pair)

  if @preview is some(preview) {
    <div class="field-grid">
      for variety in preview.apart key variety.name_key {
        <Summary title={variety.name} variety={variety} remark={described(book, variety.name)}/>
      }
      for variety in preview.no_longer_grown key variety.name_key {
        <NoLongerGrownSummary variety={variety} remark={described(book, variety.name)}/>
      }
    </div>
    if preview.together is some(together) {
      <Summary
        title="Together, as {together.name}"
        variety={together}
        remark={overlap_text(preview.apart, together)}
      />
    } else if preview.no_longer_grown.is_empty() {
      <p class="alert">"No household reports either name any more."</p>
    } else {
      <p class="alert">"Together, they're still no longer grown."</p>
    }
    <LinkForm preview={preview} on.linked={await on.linked()}/>
  }
}

fn described(book: NameBook, variety: Str) -> Text {
  book.names.filter(it => it.counted_as == variety).flat_map(it => it.descriptions).join("; ")
}

fn overlap_text(apart: [Variety], together: Variety) -> Text {
  overlap = apart.sum(it => it.grown.households) - together.grown.households
  match overlap {
    0 => "No household grows both now."
    1 => "1 household reported both. It counts once, with its areas added."
    else => "{overlap} households reported both. Each counts once, with its areas added."
  }
}

view Summary(title: Str, variety: Variety, remark: Str) {
  <div class="summary cell-{variety.cell.name}">
    <div class="row">
      <h3>{title}</h3><BoxBadges cell={variety.cell} is_slipping={variety.is_slipping}/>
    </div>
    if not variety.other_names.is_empty() { <p>"Also called {variety.other_names.join(", ")}"</p> }
    <p>
      "{households_text(variety.grown.households)} on {land_text(variety.grown.land)}"
      " in {variety.villages.map(it => it.name).join(", ")}"
    </p>
    if not remark.is_empty() { <p class="muted">{remark}</p> }
  </div>
}

view NoLongerGrownSummary(variety: NoLongerGrown, remark: Str) {
  <div class="summary cell-no_longer_grown">
    <div class="row"><h3>{variety.name}</h3><NoLongerGrownBadge/></div>
    if not variety.other_names.is_empty() { <p>"Also called {variety.other_names.join(", ")}"</p> }
    <p>"Once grown in {variety.villages.map(it => it.name).join(", ")}"</p>
    if not remark.is_empty() { <p class="muted">{remark}</p> }
  </div>
}

view LinkForm(preview: Preview, on.linked) {
  live decision = calls.deciding_on(preview.proposal)

  <form
    on.submit={
      _ = await Server.links.link(@decision.seen, form)
      toasts.show("The names have been linked.", kind: :success)
      await on.linked()
    }
  >
    <Field
      label="How do you know?"
      name="reason"
      placeholder="Optional, as in: grown side by side"
    />
    <footer><button class="primary">"Link these names"</button></footer>
  </form>
}
