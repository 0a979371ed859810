// What the manager can decide about a job, and the banner that shows what has been decided.
import calls
import icons { Icon }
import locale
import time { Date }
import widgets/dialog
import ../../share/status { Booking, Status }
import ../../src/booking
import ../../src/jobs { JobPage }
import ./choice_bar { DaysUsed, Objections }

// One of these serves a whole screen, so that each button knows if the job has changed under it.
pub helper decisions(job: JobPage, is_manager: Bool) {
  pub live is_allowed = is_manager
  live decision = calls.deciding_on(job.standing)

  pub fn book(start: Date) { await Server.booking.book(@decision.seen, start) }
  pub fn keep() { await Server.booking.keep(@decision.seen) }
  pub fn reopen() { await Server.booking.reopen(@decision.seen) }

  pub fn release() {
    detail = "The job comes off the calendar, and everyone’s answers are kept."
    if await dialog.confirm("Release these dates?", detail, accept: "Release") {
      await Server.booking.release(@decision.seen)
    }
  }

  pub fn finish() {
    detail = "The job and its answers can’t be changed afterward."
    if await dialog.confirm("Is the work finished?", detail, accept: "It’s done") {
      await Server.booking.finish(@decision.seen)
    }
  }

  pub fn cancel() {
    detail = "Any booking is released. You can reopen the job later, but each yes then becomes “Ask again”, and every exception ends."
    if await dialog.confirm(
      "Cancel this job?",
      detail,
      accept: "Cancel it",
      decline: "Keep it",
      is_destructive: true,
    ) {
      await Server.booking.cancel(@decision.seen)
    }
  }
}

pub view StatusBanner(job: JobPage, decide: decisions) {
  match job.status {
    :planning => {}
    :booked(booking) => <BookedBanner job={job} booking={booking} decide={decide}/>
    :done(run) => {
      <div class="banner">
        <Icon name={icons.check}/><div><h2>"Done"</h2><p>{run.long_label()}</p></div>
      </div>
    }
    :canceled => {
      <div class="banner">
        <Icon name={icons.ban}/>
        <div><h2>"Canceled"</h2></div>
        if decide.is_allowed { <button on.click={await decide.reopen()}>"Reopen"</button> }
      </div>
    }
  }
}

view BookedBanner(job: JobPage, booking: Booking, decide: decisions) {
  live is_contested = job.status.is_contested()

  <div
    class="banner"
    class.booked={not @is_contested}
    class.contested={@is_contested}
    role="status"
  >
    if @is_contested {
      <Icon name={icons.triangle_alert}/>
      <div>
        <h2>"Contested: {booking.run.long_label()}"</h2>
        <p>"Since it was booked, {locale.list(changes(job, booking))}."</p>
        if job.objectors.is_empty() {
          <p>"These days are clear as things stand, so the manager can keep them."</p>
        }
        <Objections objectors={job.objectors}/>
        <DaysUsed owed={job.thanks}/>
      </div>
    } else {
      <Icon name={icons.calendar_check}/>
      <div>
        <h2>"Booked for {booking.run.long_label()}"</h2>
        <p>"Everyone has agreed, and nobody avoids these days."</p>
        <DaysUsed owed={job.thanks}/>
      </div>
    }
    if decide.is_allowed {
      if @is_contested and job.objectors.is_empty() {
        <button class="primary" on.click={await decide.keep()}>"Keep these dates"</button>
      }
      if booking.run.first <= job.today {
        <button on.click={await decide.finish()}>"Mark as done"</button>
      }
      <button on.click={await decide.release()}>"Release the dates"</button>
    }
  </div>
}

fn changes(job: JobPage, booking: Booking) -> List<Text> {
  booking.objections.filter_map(objection => {
    name = job.affected.first_where(it => it.id == objection.neighbor_id)?.contact.name
    match objection.cause {
      :answer_changed => some("{try name}’s answer has changed")
      :dates_added => some("{try name} has added dates to avoid")
      :dates_changed => some("{try name}’s dates to avoid have changed")
      :moved_away => some("{try name} has moved away")
      :work_changed => some("the work has changed")
    }
  })
}

pub view StatusBadge(status: Status) {
  live tone: Literal = if status.is_contested() {
    "danger"
  } else if status is :booked(_) {
    "success"
  } else {
    "muted"
  }

  <span class="badge {@tone}">{status.label()}</span>
}
