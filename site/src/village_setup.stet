// The set-up screen's list of villages.
import ../../src/villages { Village }

pub view VillageSetup(listed: [Village]) {
  <section id="villages" class="card stack">
    <h2>"Villages"</h2>
    <form
      class="row"
      on.submit={
        _ = await Server.villages.add(form)
        form.reset()
      }
    >
      <div><input name="name" aria-label="New village" placeholder="Name" required/></div>
      <button>"Add village"</button>
    </form>
    if listed.is_empty() {
      <p class="empty">"Add the villages that officers will visit."</p>
    }
    <ul class="list">
      for village in listed { <li><div>{village.name}</div></li> }
    </ul>
  </section>
}
