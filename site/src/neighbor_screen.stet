// One neighbor's page of the book.
import avatar { Avatar }
import icons { Icon }
import widgets/dialog
import ../../src/dates
import ../../src/history
import ../../src/neighbors { AffectingJob }
import ./answers_panel { StanceBadge }
import ./contact { ContactLinks, EditContactDialog }
import ./dates_panel { DatesForm, DatesList, YearStrip }
import ./history_panel { HistoryPanel }
import ./layout { Shell }

view NeighborScreen(id: Text) at "/neighbors/{id}" in Shell {
  live neighbor = await Server.neighbors.one(id)
  live diary = await Server.dates.diary(id)
  live entries = await Server.history.entries(id)
  live contact = @neighbor.contact
  var is_editing = false
  var dates_form: DatesForm? = none

  fn mark_as_moved_away() {
    if await dialog.confirm(
      "Has {@contact.name} moved away?",
      "This ends their yeses and exceptions on every job that’s booked or finding dates, and contests any booking that had one. Marking them as back won’t restore those.",
      accept: "They’ve moved away",
      is_destructive: true,
    ) {
      await Server.neighbors.set_left(id, true)
    }
  }

  <title>{@contact.name}</title>
  <header>
    <Avatar name={@contact.name} class="large"/>
    <hgroup>
      <h1>{@contact.name}</h1>
      <p>
        "{@contact.place} "
        if @neighbor.has_left { <span class="badge">"Moved away"</span> }
      </p>
    </hgroup>
    <button
      class="ghost"
      on.click={
        if @neighbor.has_left {
          await Server.neighbors.set_left(id, false)
        } else {
          await mark_as_moved_away()
        }
      }
    >
      if @neighbor.has_left { "Mark as back" } else { "Mark as moved away" }
    </button>
    <button on.click={@is_editing = true}><Icon name={icons.pencil}/>"Edit details"</button>
  </header>
  <div class="stack">
    <ContactLinks contact={@contact}/>
    if not @contact.notes.is_blank() { <p class="typed">{@contact.notes}</p> }
  </div>
  <div class="columns">
    <section>
      <h2>"Dates to avoid"</h2>
      <YearStrip year={@diary.year} taken={@diary.taken}/>
      <DatesList neighbor_id={id} listed={@diary.listed} open={edit @dates_form}/>
      <h2 class="second">"Jobs that affect them"</h2>
      <AffectingJobs neighbor_id={id} jobs={@neighbor.jobs}/>
    </section>
    <HistoryPanel subject_id={id} entries={@entries} hint="Rang, and left a message"/>
  </div>
  if @is_editing {
    <EditContactDialog id={id} contact={@contact} on.close={@is_editing = false}/>
  }
}

view AffectingJobs(neighbor_id: Text, jobs: List<AffectingJob>) {
  if jobs.is_empty() { <p class="muted">"None so far."</p> }
  <ul class="list affecting">
    for job in jobs {
      <li>
        <div>
          <a href="/jobs/{job.id}">{job.title}</a>
          <small>"{job.status.label()} · {job.when}"</small>
        </div>
        <StanceBadge stance={job.stance}/>
        if job.status.is_open() {
          <a
            class="button small"
            href="/jobs/{job.id}?ask={neighbor_id}"
            aria-label="Record their answer to {job.title}"
          >
            "Record"
          </a>
        }
      </li>
    }
  </ul>
}
