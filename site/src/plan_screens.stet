// The manager's form for a job, whether it's new or being changed.
import editing { Draft }
import locale
import router
import text_search
import widgets/combobox { MultiSelect, Option }
import ../../share/terms { Kind, Windows, max_windows }
import ../../src/job { Rewording }
import ../../src/jobs
import ../../src/planning { Choice, Plan }
import ./layout { Field, Shell }
import ./period_row { PeriodRow }

view NewJobScreen() at "/jobs/new" in Shell {
  live choices = await Server.planning.choices()
  var draft = Draft<Plan>.blank().preset((edit new) => { _ = new.terms.windows.add() })

  <title>"New job"</title>
  <form
    class="plan"
    edits={edit @draft}
    key={1}
    on.submit={
      id = await Server.planning.create(form)
      form.reset()
      router.push("/jobs/{id}")
    }
  >
    <h1>"New job"</h1>
    <PlanFields plan={edit @draft} choices={@choices}/>
    <footer>
      <button type="button" on.click={router.push("/jobs")}>"Cancel"</button>
      <button class="primary">"Set up the job"</button>
    </footer>
  </form>
}

view EditJobScreen(id: Text) at "/jobs/{id}/edit" in Shell {
  live choices = await Server.planning.choices()
  live job = await Server.jobs.one(id)
  var draft = Draft.of(@job.plan)
  live asks_more = @draft.terms.value()?.asks_more_than(@job.plan.terms) == true
  live is_reworded =
    @draft.title.text() != @job.plan.title or @draft.description.text() != @job.plan.description
  live agreed = @job.affected.filter(it => it.answer.stance is :agreed).map(it => it.contact.name)

  <title>"Edit {@job.plan.title}"</title>
  <form
    class="plan"
    edits={edit @draft}
    key={id}
    on.submit={
      await Server.planning.update(id, form)
      router.push("/jobs/{id}")
    }
  >
    <h1>"Edit {@job.plan.title}"</h1>
    <PlanFields plan={edit @draft} choices={@choices} is_booked={@job.status is :booked(_)}/>
    if @asks_more and not @agreed.is_empty() {
      <p class="alert warning" role="status">
        "This asks for more than before, so {locale.list(@agreed)} will have to be asked again."
      </p>
    }
    if @is_reworded and @job.has_any_consent and not @asks_more {
      <RewordingChoice is_booked={@job.status is :booked(_)}/>
    }
    <footer>
      <button type="button" on.click={router.push("/jobs/{id}")}>"Cancel"</button>
      <button class="primary">"Save"</button>
    </footer>
  </form>
}

// Neither is chosen to begin with, so that nobody keeps a yes just by pressing Save.
view RewordingChoice(is_booked: Bool) {
  <fieldset name="rewording">
    <legend>"The neighbors answered the old words. What do the new ones mean?"</legend>
    for rewording in Rewording.all {
      <label><input type="radio" name="rewording" value={rewording}/>{rewording.label}</label>
    }
    <small class="muted">
      "A correction keeps the answers. If the work has changed, each yes becomes “Ask again”, and every exception ends."
      if is_booked {
        " The booking then keeps its days, and is marked as contested."
      }
    </small>
  </fieldset>
}

view PlanFields(edit plan: Draft<Plan>, choices: List<Choice>, is_booked: Bool = false) {
  <label>
    "Title"
    <input
      value={edit @plan.title}
      placeholder="Thin the larch"
      required
      autofocus
      aria-label="Title"
    />
    <small>"Once the job is booked, the crew see its title and where it is."</small>
  </label>
  <label>
    "What the neighbors should know"
    <textarea
      value={edit @plan.description}
      placeholder="Chainsaws from 8 to 4, and two timber trucks a day."
    ></textarea>
  </label>
  if is_booked {
    <p class="alert">"This job is booked. To change the rest, release its dates first."</p>
  }
  <fieldset class="terms" disabled={is_booked}>
    <div class="pair">
      <label>
        "Kind of work"
        <select value={edit @plan.terms.kind}>
          for kind in Kind.all { <option value={kind}>{kind.label}</option> }
        </select>
      </label>
      <Field label="Where" value={edit @plan.terms.place} placeholder="Compartment 14"/>
    </div>
    <h2>"When"</h2>
    <div class="pair">
      <Field label="Days in a row" type="number" min="1" value={edit @plan.terms.length} required/>
      <label class="weekdays">
        <input type="checkbox" checked={edit @plan.terms.weekdays_only}/>"Weekdays only"
      </label>
    </div>
    <WindowFields windows={edit @plan.terms.windows}/>
    <h2>"Who"</h2>
    <NeighborPicker
      choices={choices}
      chosen={@plan.neighbor_ids.value() else []}
      on.change={@plan.neighbor_ids.set(value)}
    />
  </fieldset>
}

view WindowFields(edit windows: Draft<Windows>) {
  <div class="stack windows" role="group" aria-label="Possible dates" tabindex="-1">
    <strong>"Possible dates"</strong>
    for i, _ in @windows key i {
      <PeriodRow
        days={edit @windows[i]}
        label="Range {i + 1}"
        remove_label={if @windows.size > 1 { "Remove range {i + 1}" } else { none }}
        row_count={@windows.size}
        on.remove={_ = @windows.remove(i)}
      />
    }
    if @windows.size < max_windows {
      <div>
        <button type="button" class="link" on.click={_ = @windows.add()}>
          "Add another range"
        </button>
      </div>
    }
  </div>
}

view NeighborPicker(choices: List<Choice>, chosen: List<Text>, on.change: List<Text>) {
  var search = ""
  live chips = chosen.filter_map(id => choices.first_where(it => it.id == id).map(as_option))

  <div class="stack windows">
    <label for="affected">"Affected neighbors"</label>
    <MultiSelect
      id="affected"
      placeholder="Add…"
      chosen={@chips}
      options={matching(choices, @search)}
      on.search={@search = value}
      on.change={on.change(value.map(option => option.value))}
    />
    <small class="muted">
      "Someone missing? " <a href="/neighbors" target="_blank">"Add them to the book"</a>
      ", and they’ll appear here."
    </small>
  </div>
}

fn matching(choices: [Choice], search: Str) -> List<Option> {
  var found = choices.filter(it => not it.has_left).map(as_option)
  found.retain(option => text_search.contains(option.label, search))
  locale.sort_by(edit found, option => option.label)
  found
}

fn as_option(choice: Choice) -> Option {
  label: Text = if choice.place.is_blank() { choice.name } else { "{choice.name}, {choice.place}" }
  Option { value: choice.id, label }
}
