// The only ways to the jobs, the dates to avoid and what was given up, which hold what the
// neighbors have said. Those tables are private to this module, so keep exports and searches out of
// it.
//
// Whatever reads them here has to take a `Staff`, which the server gives only to an export that a
// liaison or a manager has called. The one exception is `booked_work`.
part of state

// ## For the office

pub fn State.job(self, _: Staff, id: Str) -> Job? { @jobs.get(id) }
pub fn State.all_jobs(self, _: Staff) -> List<Job> { @jobs.all().values() }
pub fn State.job_ids(self, _: Staff) -> List<Text> { @jobs.all().keys() }

pub fn State.avoided_by(self, _: Staff, neighbor_id: Str) -> List<Avoided> {
  @avoided.get(neighbor_id) else []
}

// A finished job keeps the sentences that it had when it was marked as done.
pub fn State.given_up_for(self, _: Staff, job: Job) -> GivenUp {
  @given_up.get(job.id) else @describe_given_up(job)
}

pub fn State.blockers(self, _: Staff, job: Job, run: Period) -> List<Text> {
  claim result == @in_the_way(job, run)

  job.plan.neighbor_ids.filter(id => @party_of(job, id).blocks(run))
}

pub fn State.openings(self, _: Staff, job: Job, today: Day) -> List<Opening> {
  claim @are_the_openings(job, today, result)

  runs.openings(job.plan.terms, @parties_of(job), today)
}

pub fn State.is_clear_for(self, _: Staff, job: Job, run: Period) -> Bool { @is_clear(job, run) }

// As with a table's `insert`, a proof can't know that a new id is unlike all the others.
pub fn State.new_dates_id(self, _: Staff, edit tx: Tx, neighbor_id: Str) -> Text {
  claim @has_no_use_for(neighbor_id, result)

  id = tx.new_id()
  if not @is_unused(neighbor_id, id) { panic("a new id can't have been used or guessed") }
  id
}

pub fn State.add_job(edit self, _: Staff, job: Job) {
  proved require job.status is :planning

  @jobs.insert(job.id, job)
}

// What the manager said of any new words isn't saved with the job, so `State.rules` can't see it.
pub fn State.put_job(edit self, id: Str, job: Job, rewording: Rewording? = none) {
  proved require job_rules.new_run(@jobs.row(id), job) is none
  proved require job.status is not :done(_)
  proved require job_rules.consent_fits_words(@jobs.row(id), job, rewording)
  proved require job_rules.adds_no_consent(@jobs.row(id), job)

  @jobs.put(id, job)
}

// The only way to save a yes or an exception. main.stet says who may call it.
pub fn State.put_answer(edit self, id: Str, take job: Job, neighbor_id: Str, answer: Answer) {
  proved require @jobs.row(id) == job

  job.change_answer(neighbor_id, answer, :answer_changed)
  @jobs.put(id, job)
}

// The only way to give a job new days. `State.rules` can't know the forest's time zone, so the rule
// that nothing is booked in the past is here.
pub fn State.put_booking(edit self, job: Job, run: Period, zone: ServerZone, tx: Tx) {
  proved require @jobs.row(job.id) == job
  proved require run.start() >= forest_time.today(zone, tx.now)

  @jobs.put(job.id, Job { ..job, status: :booked(Booking { run }) })
}

// The only way to mark a job as done, which takes off any contested mark. Its rule needs the time
// zone too.
pub fn State.put_done(edit self, job: Job, run: Period, zone: ServerZone, tx: Tx) {
  proved require @jobs.row(job.id) == job
  proved require job.status is :booked(booking)
    and (booking.objections.is_empty() or booking.run.end() < forest_time.today(zone, tx.now))

  @given_up.insert(job.id, @describe_given_up(job))
  @jobs.put(job.id, Job { ..job, status: :done(run) })
}

pub fn State.put_avoided(edit self, neighbor_id: Str, all: List<Avoided>) {
  @avoided.put(neighbor_id, all)
}

// ## As the server starts

// Earlier releases didn't save what a finished job says was given up, so it keeps what it says now.
pub fn State.save_missing_given_up(edit self) {
  for id in @jobs.all().keys() {
    job = @jobs.get(id) else continue
    if job.status is :done(_) and not @given_up.has(id) {
      @given_up.insert(id, @describe_given_up(job))
    }
  }
}

// ## For everyone who is signed in

// All that the crew may know about the jobs. privacy.stet proves what that leaves out.
pub fn State.booked_work(self, _: User) -> List<Work> {
  claim identical(result, @jobs.entries().map(((_, job)) => job).filter_map(work_of))

  @jobs.all().values().filter_map(work_of)
}

fn work_of(job: Job) -> Work? {
  run = try job.status.days()
  firmness: Firmness = if job.status is :done(_) {
    :done
  } else if job.status.is_contested() {
    :contested
  } else {
    :booked
  }

  Work { id: job.id, title: job.plan.title, what: job.plan.terms.work(), run, firmness }
}

// ## For claims, which never run

pub spec fn State.saved_job(self, id: Text) -> Job? { @jobs.row(id) }

pub spec fn State.saved_given_up(self, job_id: Text) -> GivenUp? { @given_up.row(job_id) }

pub spec fn State.saved_jobs(self) -> List<(Text, Job)> { @jobs.entries() }

pub spec fn State.saved_dates(self, neighbor_id: Text) -> List<Avoided> {
  @avoided.row(neighbor_id) else []
}
