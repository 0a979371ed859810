// One job: who has said what, and which days would work.
import icons { Icon }
import ../../src/account
import ../../src/history
import ../../src/jobs
import ./history_panel { HistoryPanel }
import ./layout { Shell }

view JobScreen(id: Text) at "/jobs/{id}" in Shell {
  live me = await Server.account.me()
  live job = await Server.jobs.one(id)
  live entries = await Server.history.entries(id)
  live plan = @job.plan

  <title>{@plan.title}</title>
  <header>
    <hgroup>
      <h1>{@plan.title}</h1>
      <p>"{@plan.terms.work()} · {@plan.terms.summary()}"</p>
    </hgroup>
    if @me.is_manager {
      <a class="button" href="/jobs/{id}/edit"><Icon name={icons.pencil}/>"Edit"</a>
    }
  </header>
  if not @plan.description.is_blank() { <p class="typed">{@plan.description}</p> }
  <HistoryPanel subject_id={id} entries={@entries} hint="The contractor prefers May"/>
}
