// One job: who has said what, and which days would work.
import icons { Icon }
import time { Date }
import ../../src/account
import ../../src/asks { Ask }
import ../../src/chart { Chart }
import ../../src/good_days { Choice }
import ../../src/history
import ../../src/jobs { JobPage }
import ./answer_sheet { AnswerSheet }
import ./answers_panel { AnswersPanel }
import ./choice_bar { ChoiceBar }
import ./day_chart { DayChart }
import ./decisions { StatusBanner, decisions }
import ./history_panel { HistoryPanel }
import ./layout { Shell }
import ./runs_panel { RunsPanel }

// `start` is the first day of the chosen run, and `ask` is the id of the neighbor whose answer is
// being recorded.
view JobScreen(
  id: Text,
  edit start: Date? = none,
  edit ask: Text? = none,
) at "/jobs/{id}" in Shell {
  live me = await Server.account.me()
  live job = await Server.jobs.one(id)
  live found = await Server.good_days.of_job(id)
  live choice = await Server.good_days.choice(id, @start)
  live day_chart = await Server.chart.of_job(id)
  live entries = await Server.history.entries(id)
  live decide = decisions(@job, @me.is_manager)

  <title>{@job.plan.title}</title>
  <JobHeader job={@job} decide={@decide}/>
  <StatusBanner job={@job} decide={@decide}/>
  if @job.status.is_open() {
    <RunPicker
      job={@job}
      chart={@day_chart}
      choice={@choice}
      start={edit @start}
      decide={@decide}
      on.ask={@ask = value}
    />
    <RunsPanel found={@found} on.choose={@start = value} on.ask={@ask = value}/>
    if @job.affected.first_where(it => it.id == @ask) is some(neighbor) {
      <AnswerSheet
        job={@job}
        neighbor={neighbor}
        ask={ask_of(neighbor.id, @job, @start, @choice)}
        key={neighbor.id}
        on.close={@ask = none}
      />
    }
  }
  <div class="columns">
    <AnswersPanel job={@job} on.ask={@ask = value}/>
    <HistoryPanel subject_id={id} entries={@entries} hint="The contractor prefers May"/>
  </div>
}

// What the chosen run asks of the only one in its way, or else what the booked run asks of them.
fn ask_of(neighbor_id: Str, job: JobPage, start: Date?, choice: Choice?) -> Ask? {
  // Until the server replies, `choice` is still about the run that was chosen before.
  if choice is some(:possible(possible))
      and possible.run.first == start
      and possible.objectors is [only]
      and only.neighbor_id == neighbor_id {
    return only.ask
  }

  job.objectors.first_where(it => it.neighbor_id == neighbor_id)?.ask
}

view JobHeader(job: JobPage, decide: decisions) {
  <header>
    <hgroup>
      <h1>{job.plan.title}</h1>
      <p>"{job.plan.terms.work()} · {job.plan.terms.summary()}"</p>
    </hgroup>
    if decide.is_allowed and job.status.is_open() {
      <button class="ghost" on.click={await decide.cancel()}>"Cancel the job"</button>
      <a class="button" href="/jobs/{job.id}/edit"><Icon name={icons.pencil}/>"Edit"</a>
    }
  </header>
  if not job.plan.description.is_blank() { <p class="typed">{job.plan.description}</p> }
}

view RunPicker(
  job: JobPage,
  chart: Chart,
  choice: Choice?,
  edit start: Date?,
  decide: decisions,
  on.ask: Text,
) {
  live booked = job.status.booked_run()
  live possible = if choice is some(:possible(possible)) { some(possible) } else { none }

  <div class="stack">
    <DayChart
      chart={chart}
      booked={@booked}
      chosen={@possible?.run}
      on.choose={@start = value}
      on.ask={on.ask(value)}
    />
    if @start is some(start) and choice is some(made) {
      <ChoiceBar start={start} choice={made} on.choose={@start = value}>
        if decide.is_allowed
            and @possible is some(possible)
            and possible.objectors.is_empty()
            and possible.run != @booked {
          <button
            class="primary"
            on.click={
              await decide.book(possible.run.first)
              @start = none
            }
          >
            if @booked is none { "Book these days" } else { "Move the booking here" }
          </button>
        }
        if @possible is some(possible) and possible.objectors is [only] {
          <button on.click={on.ask(only.neighbor_id)}>"Ask {only.name}"</button>
        }
      </ChoiceBar>
    } else {
      <p class="muted">
        "Pick a day in the “Everyone” row to see who a run would suit. A long chart scrolls sideways."
      </p>
    }
  </div>
}
