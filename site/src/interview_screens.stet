// Recording an interview or a return visit, and correcting any visit.
import drafts
import editing { Draft }
import form_state
import locale
import router
import widgets/dialog
import widgets/toasts
import ../../share/interview { Interview, Visit }
import ../../src/households { Choices }
import ./interview_fields { InterviewFields, ReturnVisitFields }
import ./layout { Shell }
import ./visit_date

// The forms that the browser keeps while they're half done.
table KeptForm | id: Literal     | noun: Str {
  interview    | "new-interview" | "interview"
  visit        | "return-visit"  | "visit"
}

view NewInterviewScreen() at "/households/new" in Shell {
  live choices = await Server.households.choices()

  <title>"New interview"</title>
  <h1>"New interview"</h1>
  if @choices.crops.is_empty() or @choices.villages.is_empty() {
    <p class="empty">"A curator has to add the survey's crops and villages first."</p>
  } else {
    <NewInterviewForm choices={@choices}/>
  }
}

view NewInterviewForm(choices: Choices) {
  var draft = Draft<Interview>.blank().preset((edit new) => {
    visit_date.wait_for_agreement(edit new.date)
    new.plots.add().id.set(0)
  })

  <form
    id={KeptForm.interview.id}
    class="interview"
    edits={edit @draft}
    key={1}
    on.submit={
      _ = await Server.households.record(form)
      form.reset()
      finish("The interview has been saved.")
    }
  >
    <InterviewFields answers={edit @draft} choices={choices}/>
    <drafts.Autosave name="new interview"/>
    <footer>
      <CancelButton kind={:interview} back_to="/households"/>
      <button class="primary">"Save interview"</button>
    </footer>
  </form>
}

view ReturnVisitScreen(id: Text) at "/households/{id}/again" in Shell {
  live household = await Server.households.one(id)
  live choices = await Server.households.choices()
  live latest = @household.answers
  var draft = Draft<Visit>.blank().preset((edit new) => {
    visit_date.wait_for_agreement(edit new.date)
    new.plots.set(@latest.plots)
  })

  <title>"Visit {@latest.household} again"</title>
  <header class="interview">
    <hgroup>
      <h1>"Visit {@latest.household} again"</h1>
      <p>"The latest visit was on {locale.date(@latest.date)}."</p>
    </hgroup>
  </header>
  <form
    id={KeptForm.visit.id}
    class="interview"
    edits={edit @draft}
    key={id}
    on.submit={
      await Server.households.revisit(id, form)
      form.reset()
      finish("The visit has been saved.")
    }
  >
    <ReturnVisitFields visit={edit @draft} choices={@choices}/>
    <drafts.Autosave name="return visit"/>
    <footer>
      <CancelButton kind={:visit} back_to="/households/{id}"/>
      <button class="primary">"Save visit"</button>
    </footer>
  </form>
}

view CorrectionScreen(id: Text, number: Int) at "/households/{id}/visits/{number}" in Shell {
  live answers = await Server.households.one_visit(id, number)
  live choices = await Server.households.choices()
  var draft = Draft.of(@answers)

  <title>{@answers.household}</title>
  <header class="interview">
    <hgroup>
      <h1>{@answers.household}</h1>
      <p>
        "Correcting the visit of {locale.date(@answers.date)}. A change to the name or village covers all their visits."
      </p>
    </hgroup>
  </header>
  <form
    class="interview"
    edits={edit @draft}
    key={(id, number)}
    on.submit={
      await Server.households.correct(id, number, form)
      finish("Your corrections have been saved.")
    }
  >
    <InterviewFields answers={edit @draft} choices={@choices}/>
    <footer>
      <button type="button" on.click={router.push("/households/{id}")}>"Cancel"</button>
      <button class="primary">"Save corrections"</button>
    </footer>
  </form>
}

// Erases the form that it's in, and leaves.
view CancelButton(kind: KeptForm, back_to: Href) {
  <button
    type="button"
    on.click={
      if await may_erase(kind) {
        form.reset()
        router.push(back_to)
      }
    }
  >
    "Cancel"
  </button>
}

// Asks, unless the form is untouched.
fn may_erase(kind: KeptForm) -> Bool {
  if not form_state.is_dirty(kind.id) { return true }
  await dialog.confirm(
    "Erase this {kind.noun}?",
    detail: "All that you've entered in this form will be lost.",
    accept: "Erase it",
    decline: "Keep it",
    is_destructive: true,
  )
}

fn finish(message: Str) {
  toasts.show(message, kind: :success)
  router.push("/households")
}
