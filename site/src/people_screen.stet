// The curators' list of accounts.
import avatar { Avatar }
import widgets/toasts
import ../../src/people { Person }
import ../../src/roles { Role }
import ../../src/villages { Village }
import ./form_parts { Field }
import ./layout { CuratorShell }
import ./leaver_parts { LeaverButtons }

view PeopleScreen() at "/people" in CuratorShell {
  live everyone = await Server.people.list()
  live village_list = await Server.villages.list()

  <title>"People"</title>
  <header>
    <hgroup><h1>"People"</h1><p>"Nobody joins the survey without an invitation."</p></hgroup>
  </header>
  <div class="columns">
    <section class="card stack wide">
      <h2>"The team"</h2>
      <ul class="list">
        for person in @everyone {
          <PersonRow person={person} village_list={@village_list}/>
        }
      </ul>
    </section>
    <InvitationForm/>
  </div>
}

view InvitationForm() {
  <form
    class="card"
    on.submit={
      await Server.people.invite(form)
      form.reset()
      toasts.show("The invitation is on its way.", kind: :success)
    }
  >
    <h2>"Invite someone"</h2>
    <Field label="Their name" name="name" required autocomplete="off"/>
    <Field label="Their email" name="email" type="email" required autocomplete="off"/>
    <label>
      "Their role"
      <select name="role">
        for role in Role.all { <option value={role}>{role.label}</option> }
      </select>
    </label>
    <p class="muted">"A curator can demote or disable any other curator, including you."</p>
    <button class="primary">"Invite"</button>
  </form>
}

view PersonRow(person: Person, village_list: [Village]) {
  <li tabindex="-1">
    <Avatar name={person.name}/>
    <div class="person">{person.name}<small>"{person.role.label} · {person.email}"</small></div>
    if person.is_invited { <span class="badge">"Invited"</span> }
    if person.is_disabled { <span class="badge warning">"Disabled"</span> }
    if person.may_change {
      <span class="row end"><PersonButtons person={person}/></span>
    }
    <LeaverButtons person={person} village_list={village_list}/>
  </li>
}

view PersonButtons(person: Person) {
  other_role: Role = if person.role is :officer { :curator } else { :officer }
  verb = if person.is_disabled { "Enable" } else { "Disable" }

  <button
    class="small"
    aria-label="Make {person.email} {other_role.name}"
    on.click={await Server.people.set_role(person.id, other_role)}
  >
    "Make {other_role.name}"
  </button>
  <button
    class="small"
    aria-label="{verb} {person.email}"
    on.click={await Server.people.set_disabled(person.id, not person.is_disabled)}
  >
    {verb}
  </button>
  if person.is_invited {
    <button
      class="small"
      aria-label="Delete {person.email}"
      on.click={await Server.people.withdraw(person.id)}
    >
      "Delete"
    </button>
  }
}
