// A neighbor's dates to avoid, with the forms that add and edit them.
import calls
import editing { Draft }
import icons { Icon }
import widgets/dialog
import ../../share/period { Period, month_name }
import ../../src/avoided { Repeat }
import ../../src/dates { Details, ListedDates }
import ./layout { Field }

// Edited dates are as they were when their form was opened, so a save is refused if a colleague has
// changed or removed them since.
pub type DatesForm = new | edited(ListedDates)

// With a `job_id`, new dates can be for just that job.
pub view DatesList(
  neighbor_id: Text,
  listed: List<ListedDates>,
  edit open: DatesForm?,
  job_id: Text? = none,
) {
  if listed.is_empty() {
    <p class="muted">"No dates to avoid."</p>
  } else {
    <ul class="list dates" tabindex="-1">
      for dates in listed {
        <DatesRow
          neighbor_id={neighbor_id}
          dates={dates}
          may_edit={@open is none}
          on.edit={@open = :edited(dates)}
        />
      }
    </ul>
  }
  if @open is some(:new) {
    <NewDatesForm neighbor_id={neighbor_id} job_id={job_id} on.close={@open = none}/>
  } else if @open is some(:edited(dates)) {
    <EditDatesForm neighbor_id={neighbor_id} dates={dates} on.close={@open = none}/>
  } else {
    <div><button on.click={@open = :new}><Icon name={icons.plus}/>"Add dates"</button></div>
  }
}

view DatesRow(neighbor_id: Text, dates: ListedDates, may_edit: Bool, on.edit) {
  live decision = calls.deciding_on(dates.details)

  action remove() {
    skip if running

    detail = "Work could then be booked on these days."
    if await dialog.confirm(
      "Stop avoiding {dates.when}?",
      detail,
      accept: "Remove",
      is_destructive: true,
    ) {
      await Server.dates.remove(neighbor_id, dates.id, @decision.seen)
    }
  }

  <li>
    <div>
      <strong>"{dates.when} "</strong>
      if dates.only_for is some(title) { <span class="badge">"Only for {title}"</span> }
      <small>{dates.reason}</small>
    </div>
    <button
      class="ghost small"
      aria-label="Edit {dates.when}"
      disabled={not may_edit}
      on.click={on.edit()}
    >
      "Edit"
    </button>
    <button class="ghost icon" aria-label="Remove {dates.when}" on.click={remove()}>
      <Icon name={icons.x}/>
    </button>
  </li>
}

view NewDatesForm(neighbor_id: Text, job_id: Text?, on.close) {
  // This only holds what the fields show. `form` reads them by name, along with "Applies to".
  var draft = Draft<Details>.blank()

  <form
    class="card"
    on.submit={
      await Server.dates.add(neighbor_id, form)
      form.reset()
      await on.close()
    }
  >
    <DatesFields details={edit @draft} example="Lambing" on.cancel={on.close()}>
      if job_id is some(id) {
        <label>
          "Applies to"
          <select name="only_for">
            <option value="">"Every job"</option>
            <option value={id}>"Only this job"</option>
          </select>
        </label>
      }
    </DatesFields>
  </form>
}

view EditDatesForm(neighbor_id: Text, dates: ListedDates, on.close) {
  var draft = Draft.of(dates.details)

  <form
    class="card"
    edits={edit @draft}
    key={dates.id}
    on.submit={
      await Server.dates.update(neighbor_id, dates.id, form)
      await on.close()
    }
  >
    <div>
      <strong>"Editing {dates.when} "</strong>
      if dates.only_for is some(title) { <span class="badge">"Only for {title}"</span> }
    </div>
    <DatesFields details={edit @draft} on.cancel={on.close()}/>
  </form>
}

// What both forms have. `children` go above the buttons.
view DatesFields(edit details: Draft<Details>, example: Text? = none, children: view(), on.cancel) {
  <Field
    label="Reason"
    name="reason"
    value={edit @details.reason}
    placeholder={example}
    autocomplete="off"
    autofocus
  />
  <div class="pair">
    <Field label="First day" type="date" name="first" value={edit @details.first} required/>
    <Field
      label="Last day, if it’s more than one"
      type="date"
      name="last"
      value={edit @details.last}
    />
  </div>
  <label>
    "How often"
    <select name="repeat" value={edit @details.repeat}>
      for choice in Repeat.all { <option value={choice}>{choice.label}</option> }
    </select>
  </label>
  children()
  <footer>
    <button type="button" on.click={on.cancel()}>"Cancel"</button>
    <button class="primary">"Save dates"</button>
  </footer>
}

// The year as a strip, in which each day is one unit wide.
pub view YearStrip(year: Period, taken: List<Period>) {
  live months = year.first.year_month().through(year.last.year_month())

  <div class="year" aria-hidden="true">
    <svg viewBox="0 0 {year.length()} 1" preserveAspectRatio="none">
      for stretch in taken key stretch.start() {
        <rect
          x={stretch.start() - year.start()}
          width={stretch.length()}
          height="1"
          data-tip={stretch.label()}
        />
      }
    </svg>
    <div class="months">
      for i, month in @months key i {
        <small style.flex-grow="{month.last_day().day}">
          {month_name(month.first_day()).first_bytes(3)}
        </small>
      }
    </div>
  </div>
}
