// Every job, grouped by what it's waiting for.
import icons { Icon }
import ../../src/account
import ../../src/overview { Summary }
import ./job_card { JobCard }
import ./layout { Shell }

table Stage | title: Str            | hint: Str {
  contested | "Contested"           | "Something has changed since these were booked."
  ready     | "Ready to book"       | "These have days that suit everyone."
  gathering | "Gathering agreement" | "No run is clear yet."
  booked    | "Booked"              | "These are on the calendar."
  closed    | "Done or canceled"    | ""
}

fn stage_of(job: Summary) -> Stage {
  match job.status {
    :planning => if job.found.clear.is_empty() { :gathering } else { :ready }
    :booked(_) => if job.status.is_contested() { :contested } else { :booked }
    :done(_) | :canceled => :closed
  }
}

view JobsScreen() at "/jobs" in Shell {
  live me = await Server.account.me()
  live all = await Server.overview.all()

  <title>"Jobs"</title>
  <header>
    <hgroup><h1>"Jobs"</h1><p>"Fieldwork that needs the neighbors’ agreement."</p></hgroup>
    if @me.is_manager {
      <a class="button primary" href="/jobs/new"><Icon name={icons.plus}/>"New job"</a>
    }
  </header>
  if @all.is_empty() { <FirstSteps/> }
  for stage in Stage.all {
    <StageSection stage={stage} jobs={@all.filter(job => stage_of(job) == stage)}/>
  }
}

view StageSection(stage: Stage, jobs: List<Summary>) {
  if jobs.is_empty() { return }
  if stage is :closed {
    <details class="stage-closed">
      <summary>"{stage.title} ({jobs.size})"</summary>
      <ul class="cards">
        for job in jobs.reversed() { <JobCard job={job}/> }
      </ul>
    </details>
  } else {
    <div class="stage stage-{stage.name}">
      <hgroup><h2>{stage.title}</h2><p>{stage.hint}</p></hgroup>
      <ul class="cards">
        for job in jobs { <JobCard job={job}/> }
      </ul>
    </div>
  }
}

view FirstSteps() {
  <div class="card stack first-steps">
    <h2>"No jobs yet"</h2>
    <ol>
      <li>
        <a href="/neighbors">"Fill in the neighbor book"</a>
        ", with dates to avoid such as lambing time."
      </li>
      <li>"The manager sets up a job, with its length, its possible dates and who it affects."</li>
      <li>"Liaison staff ask each neighbor, and record what they say."</li>
      <li>"The manager books a run of days that suits everyone."</li>
    </ol>
  </div>
}
