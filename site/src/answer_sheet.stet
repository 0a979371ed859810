// All that a liaison needs while talking to one neighbor about one job.
import calls { Seen }
import editing { Draft }
import form_state
import icons { Icon }
import page
import router
import widgets/dialog
import ../../share/stance { Stance }
import ../../src/answers { Answer }
import ../../src/asks { Ask }
import ../../src/jobs { Affected, JobPage }
import ./answer_guards { answer_guards }
import ./contact { ContactLinks }
import ./dates_panel { DatesForm, DatesList }
import ./exception_fields { ExceptionFields }

const answer_form = "answer"
const question = "Close without saving?"

pub view AnswerSheet(job: JobPage, neighbor: Affected, ask: Ask?, on.close) {
  live contact = neighbor.contact

  // A mistyped or unfinished date reads as blank, so any open form for dates counts as unsaved.
  var dates_form: DatesForm? = none
  live is_unsaved = form_state.is_dirty(answer_form) or @dates_form is not none
  live leaving = router.hold_before_leaving(@is_unsaved, question)

  // A stray click outside the sheet comes here too.
  action close() {
    skip if running

    if not @is_unsaved or await may_discard() { await on.close() }
  }

  task ask_at_link_or_back {
    run while @leaving.is_held

    if await may_discard() { @leaving.go_on() } else { @leaving.cancel() }
  }

  <dialog.Sheet
    side={:right}
    class="answer-sheet"
    aria-label="{@contact.name}’s answer"
    on.close={close()}
  >
    <div class="stack sheet-body">
      <header class="row">
        <hgroup>
          <h2><a href="/neighbors/{neighbor.id}">{@contact.name}</a></h2>
          <p>{@contact.place}</p>
        </hgroup>
        <button class="ghost icon end" aria-label="Close" autofocus on.click={close()}>
          <Icon name={icons.x}/>
        </button>
      </header>
      <ContactLinks contact={@contact}/>
      <AnswerForm
        job={job}
        neighbor={neighbor}
        ask={ask}
        dates_form={@dates_form}
        on.saved={
          // Dates may have been begun while the answer was on its way.
          if @dates_form is none { await on.close() }
        }
      >
        if not @contact.notes.is_blank() { <p class="typed muted">{@contact.notes}</p> }
        <p class="question">
          <strong>{job.plan.title}</strong>
          "{job.plan.terms.work()}. {job.plan.terms.summary()}."
          if not job.plan.description.is_blank() {
            <span class="typed muted">{job.plan.description}</span>
          }
        </p>
        <h3>"Dates to avoid"</h3>
        <DatesList
          neighbor_id={neighbor.id}
          listed={neighbor.dates}
          open={edit @dates_form}
          job_id={job.id}
        />
        <h3>"Their answer"</h3>
      </AnswerForm>
    </div>
  </dialog.Sheet>
}

fn may_discard() -> Bool {
  await dialog.confirm(
    question,
    "What you’ve entered will be lost.",
    accept: "Discard it",
    decline: "Go back",
    is_destructive: true,
  )
}

// The ask comes first, so that it needs no scrolling. `children` go between it and the form.
view AnswerForm(
  job: JobPage,
  neighbor: Affected,
  ask: Ask?,
  dates_form: DatesForm?,
  children: view(),
  on.saved,
) {
  var draft = Draft.of(neighbor.answer)
  live guards = answer_guards(job.proposal, neighbor, @draft, dates_form)

  // The page puts typing back after a reload or Back, if its form has the same key. An answer would
  // then come back without the dates beside it, and perhaps to other work, so no key is used twice.
  var opening = page.uuid()

  if ask is some(needed) { <AskBox ask={needed} answer={edit @draft}/> }
  children()
  <form
    id={answer_form}
    edits={edit @draft}
    key={@opening}
    on.submit={
      @guards.check()

      // allow(unchecked-edit): the line above has stopped any change that has reached the sheet.
      seen = Seen.of(job.proposal)
      _ = await Server.answers.record(
        job.id,
        neighbor.id,
        seen,
        form,
        entered_for: @guards.entered_for,
      ) catch e {
        @guards.note_refusal(e)
        fail e
      }

      await on.saved()
    }
  >
    <fieldset class="stances" aria-label="Answer">
      for stance in Stance.all {
        <label>
          <input type="radio" value={stance} checked={edit @draft.stance}/>{stance.label}
        </label>
      }
    </fieldset>
    <label>
      "Conditions, or their own words" <textarea value={edit @draft.conditions}></textarea>
    </label>
    <ExceptionFields answer={edit @draft} neighbor={neighbor} terms={job.plan.terms}/>
    if job.status is :booked(_) {
      <p class="alert warning">"Changing this answer marks the booking as contested."</p>
    }
    <footer><button id="save-answer" class="primary">"Save answer"</button></footer>
  </form>
}

view AskBox(ask: Ask, edit answer: Draft<Answer>) {
  fn fill_in() {
    // A row that was added and left blank would only stop the form.
    @answer.ranges.retain(row => row.days.first.text() != "" or row.days.last.text() != "")
    for range in ask.ranges {
      if not @answer.ranges.any(row => row.value() == range) { @answer.ranges.add().set(range) }
    }

    Window.scroll_into_view("save-answer")
  }

  <div class="stack ask-box">
    <p><strong>"Ask for "</strong> "{ask.words}."</p>
    if not ask.ranges.is_empty() {
      <div><button on.click={fill_in()}>"Fill in these days"</button></div>
    }
  </div>
}
