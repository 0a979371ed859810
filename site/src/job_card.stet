// One job on the list of jobs.
import locale
import ../../share/period { Period, date_label, day_label }
import ../../src/good_days { GoodDays }
import ../../src/overview { Summary }
import ./decisions { StatusBadge }

pub view JobCard(job: Summary) {
  live agreed = job.voices.count(voice => voice.stance is :agreed)
  live objecting =
    job.voices.filter(voice => job.status.is_contested_by(voice.id)).map(it => it.name)

  <li class="card job" class.contested={job.status.is_contested()}>
    <div class="row heading">
      <h3><a href="/jobs/{job.id}">{job.title}</a></h3>
      if job.status is not :planning { <StatusBadge status={job.status}/> }
    </div>
    <small class="muted">"{job.terms.work()} · {job.terms.length.with_noun("day", "days")}"</small>
    <p class="news">{news(job)}</p>
    if not @objecting.is_empty() { <p class="by">"Contested by {locale.list(@objecting)}."</p> }
    if job.status is :planning { <Strip span={job.terms.span()} found={job.found}/> }
    <div class="row voices">
      for voice in job.voices {
        <i class={voice.stance.name} data-tip="{voice.name} {voice.stance.phrase}"></i>
      }
      <small class="muted">"{@agreed} of {job.voices.size} agreed"</small>
    </div>
  </li>
}

// The one thing that's most worth knowing about the job.
fn news(job: Summary) -> Text {
  match job.status {
    :planning if job.is_overdue => "Its possible dates have run out."
    :planning => prospects(job)
    :booked(booking) if job.is_overdue => "{booking.run.label()} has passed. Is it done?"
    :booked(booking) => booking.run.long_label()
    :done(run) => run.long_label()
    :canceled => job.terms.summary()
  }
}

fn prospects(job: Summary) -> Text {
  if job.found.clear.first() is some(first) {
    count = job.found.clear.sum(stretch => stretch.run_count)
    return "{count.with_noun("clear run", "clear runs")}, from {day_label(first.days.first)}."
  }

  names = job.voices
    .filter(voice => job.found.near_misses.any(miss => miss.neighbor_id == voice.id))
    .map(voice => voice.name)
  if not names.is_empty() {
    return "One person away: {locale.list(names, :disjunction)}."
  }

  waiting = job.voices.count(voice => voice.stance is not :agreed | :declined)
  if waiting > 0 {
    "Waiting for {waiting.with_noun("answer", "answers")}."
  } else {
    "Every run is blocked by two or more people."
  }
}

// The possible dates in miniature, with each day one unit wide. The clear days are drawn on top.
view Strip(span: Period, found: GoodDays) {
  <div class="strip" aria-hidden="true">
    <svg viewBox="0 0 {span.length()} 1" preserveAspectRatio="none">
      for i, miss in found.near_misses key i {
        <rect
          class="near"
          x={miss.stretch.days.start() - span.start()}
          width={miss.stretch.days.length()}
          height="1"
        />
      }
      for i, stretch in found.clear key i {
        <rect
          class="clear"
          x={stretch.days.start() - span.start()}
          width={stretch.days.length()}
          height="1"
        />
      }
    </svg>
    <small class="muted">{date_label(span.first)}</small>
    <small class="muted">{date_label(span.last)}</small>
  </div>
}
