// All that a liaison needs while talking to one neighbor about one job.
import calls
import editing { Draft }
import form_state
import icons { Icon }
import widgets/dialog
import ../../share/stance { Stance }
import ../../src/answers
import ../../src/jobs { Affected, JobPage }
import ./contact { ContactLinks }
import ./dates_panel { DatesList, new_dates_form }
import ./exception_fields { ExceptionFields }

const answer_form = "answer"

pub view AnswerSheet(job: JobPage, neighbor: Affected, on.close) {
  live contact = neighbor.contact

  // A stray click outside the sheet comes here too.
  action close() {
    skip if running

    if form_state.is_dirty(answer_form) or form_state.is_dirty(new_dates_form) {
      is_sure = await dialog.confirm(
        "Close without saving?",
        "What you’ve entered will be lost.",
        accept: "Discard it",
        decline: "Go back",
        is_destructive: true,
      )
      if not is_sure { return }
    }

    await on.close()
  }

  <dialog.Sheet
    side={:right}
    class="answer-sheet"
    aria-label="{@contact.name}’s answer"
    on.close={close()}
  >
    <div class="stack sheet-body">
      <header class="row">
        <hgroup>
          <h2><a href="/neighbors/{neighbor.id}">{@contact.name}</a></h2>
          <p>{@contact.place}</p>
        </hgroup>
        <button class="ghost icon end" aria-label="Close" autofocus on.click={close()}>
          <Icon name={icons.x}/>
        </button>
      </header>
      <ContactLinks contact={@contact}/>
      if not @contact.notes.is_blank() { <p class="typed muted">{@contact.notes}</p> }
      <p class="question">
        <strong>{job.plan.title}</strong>
        "{job.plan.terms.work()}. {job.plan.terms.summary()}."
        if not job.plan.description.is_blank() {
          <span class="typed muted">{job.plan.description}</span>
        }
      </p>
      <h3>"Dates to avoid"</h3>
      <DatesList neighbor_id={neighbor.id} listed={neighbor.dates} job_id={job.id}/>
      <h3>"Their answer"</h3>
      <AnswerForm job={job} neighbor={neighbor} on.close={on.close()}/>
    </div>
  </dialog.Sheet>
}

view AnswerForm(job: JobPage, neighbor: Affected, on.close) {
  live proposal = calls.deciding_on(job.proposal)
  var draft = Draft.of(neighbor.answer)

  <form
    id={answer_form}
    edits={edit @draft}
    key={neighbor.id}
    on.submit={
      // A yes without the dates that came with it would make those days look clear.
      if form_state.is_dirty(new_dates_form) {
        fail calls.invalid("Save or cancel the new dates first.")
      }

      await Server.answers.record(job.id, neighbor.id, @proposal.seen, form)
      await on.close()
    }
  >
    <fieldset class="stances" aria-label="Answer">
      for stance in Stance.all {
        <label>
          <input type="radio" value={stance} checked={edit @draft.stance}/>{stance.label}
        </label>
      }
    </fieldset>
    <label>
      "Conditions, or their own words" <textarea value={edit @draft.conditions}></textarea>
    </label>
    <ExceptionFields answer={edit @draft} neighbor={neighbor} terms={job.plan.terms}/>
    if job.status is :booked(_) {
      <p class="alert warning">"Changing this answer marks the booking as contested."</p>
    }
    <footer><button class="primary">"Save answer"</button></footer>
  </form>
}
