// The part of an answer that says which dates to avoid, or which days of them, are given up.
import editing { Draft }
import ../../share/terms { Terms }
import ../../src/answers { Answer }
import ../../src/dates { ListedDates }
import ../../src/jobs { Affected }
import ../../src/ranges { Range }
import ./period_row { PeriodRow }

pub view ExceptionFields(edit answer: Draft<Answer>, neighbor: Affected, terms: Terms) {
  // A new range stays in sight even if an edit takes its dates out of the job's.
  live begun = new_rows(@answer, neighbor.answer).map(row => Text(row.dates_id.text()))
  live offered = (neighbor.passed_dates + neighbor.dates).filter(
    dates => neighbor.clashing_ids.has(dates.id) or @begun.has(dates.id)
  )
  live whole = @answer.exceptions.value() else []
  live unticked =
    @offered.filter(dates => not @whole.has(box_of(dates, neighbor.answer))).map(dates => dates.id)
  live saved = neighbor.answer.ranges
  live spent = @saved.filter(range => is_spent(range, terms))

  // A row that can't be seen mustn't stop the form, since nobody could mend it.
  task drop_hidden_rows {
    restart on @unticked

    @answer.ranges.retain(row => {
      if @unticked.has(row.dates_id.text()) { return true }
      range = row.value() else return false
      @saved.has(range) or @offered.any(it => it.id == range.dates_id and @whole.has(it.version))
    })
  }

  if not @offered.is_empty() {
    <fieldset>
      <legend>"For this job, they’ll make an exception for"</legend>
      for dates in @offered {
        box = box_of(dates, neighbor.answer)
        <label>
          <input key={box} type="checkbox" value={box} checked={edit @answer.exceptions}/>
          {label_of(dates.reason, dates.when)}
        </label>
        if @unticked.has(dates.id) {
          <RangeFields rows={edit @answer.ranges} dates={dates} spent={@spent}/>
        }
        for was in dates.earlier
            if was.id != box and (neighbor.answer.exceptions.has(was.id) or @whole.has(was.id)) {
          <label>
            <input type="checkbox" value={was.id} checked={edit @answer.exceptions}/>
            "{label_of(dates.reason, was.when)}, before the dates were edited"
          </label>
        }
      }
      <small class="muted">"Ticking a box gives up all of those dates."</small>
    </fieldset>
  }
}

// The rows of ranges that aren't as they're saved, including those that are unfinished.
pub fn new_rows(answer: Draft<Answer>, saved: Answer) -> List<Draft<Range>> {
  answer.ranges.filter(row => not (row.value() is some(range) and saved.ranges.has(range)))
}

fn label_of(reason: Str, when: Str) -> Text {
  if reason.is_blank() { when } else { "{reason} ({when})" }
}

// The id that the dates' own box stands for. An exception from before they were shortened is still
// for all of them, so it keeps that box.
fn box_of(dates: ListedDates, saved: Answer) -> Text {
  if saved.exceptions.has(dates.version) { return dates.version }
  dates.earlier.first_where(was => was.has_all and saved.exceptions.has(was.id))?.id
    else dates.version
}

// Whether a saved range gives up nothing now, because the possible dates have shrunk.
fn is_spent(range: Range, terms: Terms) -> Bool { not range.days.has_any(day => terms.allows(day)) }

// `rows` has the ranges of all the dates.
view RangeFields(edit rows: Draft<List<Range>>, dates: ListedDates, spent: List<Range>) {
  live name: Text = if dates.reason.is_blank() { dates.when } else { dates.reason }
  live own = List.filled_by(@rows.size, i => i).filter(i => @rows[i].dates_id.text() == dates.id)

  <div class="stack ranges" role="group" aria-label="Days of {@name}" tabindex="-1">
    for number, i in @own key i {
      if @rows[i].value() is some(range) and spent.has(range) {
        <small class="muted">"{range.days.label()}: no longer possible for this job."</small>
        continue
      }
      label = "{@name}, range {number + 1}"
      <PeriodRow
        days={edit @rows[i].days}
        label={label}
        remove_label="Remove {label}"
        row_count={@rows.size}
        on.remove={_ = @rows.remove(i)}
      />
    }
    <div>
      <button
        type="button"
        class="link"
        aria-label={
          if @own.is_empty() { "Just some days of {@name}" } else { "Add another range of {@name}" }
        }
        on.click={@rows.add().dates_id.set(dates.id)}
      >
        if @own.is_empty() { "Just some days" } else { "Add another range" }
      </button>
    </div>
  </div>
}
