// Removing the interviews of someone who's disabled, without showing any of them.
import calls { Seen }
import widgets/dialog
import widgets/toasts
import ../../src/leavers
import ../../src/people { Person }
import ../../src/villages { Village }
import ./form_parts { Field }

pub view LeaverButtons(person: Person, village_list: [Village]) {
  var is_withdrawing = false

  if person.is_disabled {
    <span class="row leaver">
      <button
        class="small"
        aria-label="Withdraw a household of {person.email}"
        on.click={@is_withdrawing = true}
      >
        "Withdraw a household"
      </button>
      <button
        class="small"
        aria-label="Remove all the interviews of {person.email}"
        on.click={await remove_all(person)}
      >
        "Remove all their interviews"
      </button>
    </span>
  }

  // This stays open if someone enables them meanwhile, so that the refusal can say why.
  if @is_withdrawing {
    <WithdrawDialog person={person} village_list={village_list} on.close={@is_withdrawing = false}/>
  }
}

fn remove_all(person: Person) {
  leaver = await Server.leavers.find(person.id)
  if leaver.households == 0 {
    toasts.show("{person.name} has no interviews.")
    return
  }

  is_sure = await dialog.confirm(
    "Remove {person.name}'s {leaver.households.with_noun("household", "households")}?",
    detail: "Every visit to them will be removed from the survey and from every count. Links and samples stay. This can't be undone, even by enabling {person.name} again.",
    accept: "Remove them all",
    is_destructive: true,
  )
  if not is_sure { return }

  // allow(unchecked-edit): no refresh changes `leaver`, so it's just what the question showed.
  await Server.leavers.remove_all(Seen.of(leaver))
  toasts.show("{person.name}'s interviews have been removed.", kind: :success)
}

view WithdrawDialog(person: Person, village_list: [Village], on.close) {
  <dialog.Dialog aria-label="Withdraw a household" on.close={on.close()}>
    // A name that's typed here mustn't stay on the device, or be offered to the next person.
    <form
      data-never-store=""
      on.submit={
        await Server.leavers.withdraw_household(person.id, form)
        toasts.show("The household has been withdrawn.", kind: :success)
        await on.close()
      }
    >
      <h2>"Withdraw a household"</h2>
      <p>
        "If {person.name} interviewed them, their answers from every visit will be removed from the survey and from every count. This can't be undone."
      </p>
      <label>
        "Village"
        <select name="village_id" required>
          <option value="">"Choose…"</option>
          for village in village_list { <option value={village.id}>{village.name}</option> }
        </select>
      </label>
      <Field label="The household's name" name="household" required autocomplete="off"/>
      <footer>
        <button type="button" on.click={on.close()}>"Cancel"</button>
        <button class="danger">"Withdraw"</button>
      </footer>
    </form>
  </dialog.Dialog>
}
