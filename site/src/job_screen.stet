// One job: who has said what, and which days would work.
import icons { Icon }
import time { Date }
import ../../src/account
import ../../src/chart
import ../../src/good_days
import ../../src/history
import ../../src/jobs
import ./answer_sheet { AnswerSheet }
import ./answers_panel { AnswersPanel }
import ./choice_bar { ChoiceBar }
import ./runs_panel { RunsPanel }
import ./day_chart { DayChart }
import ./history_panel { HistoryPanel }
import ./layout { Shell }

// `start` is the first day of the chosen run, and `ask` is the id of the neighbor whose answer is
// being recorded.
view JobScreen(
  id: Text,
  edit start: Date? = none,
  edit ask: Text? = none,
) at "/jobs/{id}" in Shell {
  live me = await Server.account.me()
  live job = await Server.jobs.one(id)
  live found = await Server.good_days.of_job(id)
  live choice = await Server.good_days.choice(id, @start)
  live day_chart = await Server.chart.of_job(id)
  live entries = await Server.history.entries(id)
  live chosen = if @choice is some(:possible(possible)) { some(possible.run) } else { none }
  live plan = @job.plan

  <title>{@plan.title}</title>
  <header>
    <hgroup>
      <h1>{@plan.title}</h1>
      <p>"{@plan.terms.work()} · {@plan.terms.summary()}"</p>
    </hgroup>
    if @me.is_manager {
      <a class="button" href="/jobs/{id}/edit"><Icon name={icons.pencil}/>"Edit"</a>
    }
  </header>
  if not @plan.description.is_blank() { <p class="typed">{@plan.description}</p> }
  <div class="stack">
    <DayChart chart={@day_chart} chosen={@chosen} on.choose={@start = value} on.ask={@ask = value}/>
    if @start is some(start) and @choice is some(choice) {
      <ChoiceBar start={start} choice={choice} on.choose={@start = value}/>
    }
  </div>
  <RunsPanel found={@found} on.choose={@start = value} on.ask={@ask = value}/>
  <div class="columns">
    <AnswersPanel job={@job} on.ask={@ask = value}/>
    <HistoryPanel subject_id={id} entries={@entries} hint="The contractor prefers May"/>
  </div>
  if @job.affected.first_where(it => it.id == @ask) is some(neighbor) {
    <AnswerSheet job={@job} neighbor={neighbor} key={neighbor.id} on.close={@ask = none}/>
  }
}
