// The part of an answer that says which dates to avoid, or which days of them, are given up.
import editing { Draft }
import ../../share/terms { Terms }
import ../../src/answers { Answer }
import ../../src/dates { EarlierDates, ListedDates }
import ../../src/jobs { Affected }
import ../../src/ranges { Range }
import ./period_row { PeriodRow }

pub view ExceptionFields(edit answer: Draft<Answer>, neighbor: Affected, terms: Terms) {
  live offers = offers_for(@answer, neighbor)
  live ids_showing_ranges = @offers.filter(offer => offer.shows_ranges).map(offer => offer.dates.id)

  // A row that can't be seen mustn't stop the form, since nobody could mend it.
  task drop_hidden_rows {
    restart on @ids_showing_ranges

    @answer.ranges.retain(row => is_shown_or_harmless(row, @offers, neighbor.answer))
  }

  if not @offers.is_empty() {
    <fieldset>
      <legend>"For this job, they’ll make an exception for"</legend>
      for offer in @offers key offer.dates.id {
        <label>
          <input
            key={offer.box}
            type="checkbox"
            value={offer.box}
            checked={edit @answer.exceptions}
          />
          {label_of(offer.dates.reason, offer.dates.when)}
        </label>
        if offer.shows_ranges {
          <RangeFields
            rows={edit @answer.ranges}
            dates={offer.dates}
            saved={neighbor.answer.ranges}
            terms={terms}
          />
        }
        for was in offer.earlier_boxes {
          <label>
            <input type="checkbox" value={was.id} checked={edit @answer.exceptions}/>
            "{label_of(offer.dates.reason, was.when)}, before the dates were edited"
          </label>
        }
      }
      <small class="muted">"Ticking a box gives up all of those dates."</small>
    </fieldset>
  }
}

// Some dates for which the form offers an exception.
data Offer {
  dates: ListedDates,
  box: Text,                          // the id of the version that their own box stands for
  shows_ranges: Bool,                 // whether that box is unticked
  gives_up_all: Bool,                 // whether the dates as they are now are ticked
  earlier_boxes: List<EarlierDates>,  // other versions that have an exception, saved or in the form
}

fn offers_for(answer: Draft<Answer>, neighbor: Affected) -> List<Offer> {
  saved = neighbor.answer
  ticked = answer.exceptions.value() else []

  // A new range stays in sight even if an edit takes its dates out of the job's.
  with_new_rows = new_rows(answer, saved).map(row => Text(row.dates_id.text()))
  (neighbor.passed_dates + neighbor.dates)
    .filter(dates => neighbor.clashing_ids.has(dates.id) or with_new_rows.has(dates.id))
    .map(dates => {
      box = box_of(dates, saved)
      Offer {
        dates,
        box,
        shows_ranges: not ticked.has(box),
        gives_up_all: ticked.has(dates.version),
        earlier_boxes: dates.earlier.filter(
          was => was.id != box and (saved.exceptions.has(was.id) or ticked.has(was.id))
        ),
      }
    })
}

// An exception from before the dates were shortened is still for all of them, so it keeps their
// box.
fn box_of(dates: ListedDates, saved: Answer) -> Text {
  if saved.exceptions.has(dates.version) { return dates.version }
  dates.earlier.first_where(was => was.has_all and saved.exceptions.has(was.id))?.id
    else dates.version
}

// The rows of ranges that aren't as they're saved, including those that are unfinished.
pub fn new_rows(answer: Draft<Answer>, saved: Answer) -> List<Draft<Range>> {
  answer.ranges.filter(row => not (row.value() is some(range) and saved.ranges.has(range)))
}

// The server never refuses a range that's already saved, or whose dates are given up altogether.
fn is_shown_or_harmless(row: Draft<Range>, offers: [Offer], saved: Answer) -> Bool {
  offer: read Offer? = offers.first_where(it => it.dates.id == row.dates_id.text())
  if offer?.shows_ranges == true { return true }
  range = row.value() else return false
  saved.ranges.has(range) or offer?.gives_up_all == true
}

fn label_of(reason: Str, when: Str) -> Text {
  if reason.is_blank() { when } else { "{reason} ({when})" }
}

fn has_possible_day(range: Range, terms: Terms) -> Bool {
  range.days.has_any(day => terms.allows(day))
}

// `rows` and `saved` have the ranges of all the dates.
view RangeFields(
  edit rows: Draft<List<Range>>,
  dates: ListedDates,
  saved: List<Range>,
  terms: Terms,
) {
  live name: Text = if dates.reason.is_blank() { dates.when } else { dates.reason }
  live own = List.filled_by(@rows.size, i => i).filter(i => @rows[i].dates_id.text() == dates.id)
  live no_longer_possible =
    saved.filter(range => range.dates_id == dates.id and not has_possible_day(range, terms))

  <div class="stack ranges" role="group" aria-label="Days of {@name}" tabindex="-1">
    for number, i in @own key i {
      if @rows[i].value() is some(range) and @no_longer_possible.has(range) {
        <small class="muted">"{range.days.label()}: no longer possible for this job."</small>
        continue
      }
      label = "{@name}, range {number + 1}"
      <PeriodRow
        days={edit @rows[i].days}
        label={label}
        remove_label="Remove {label}"
        row_count={@rows.size}
        on.remove={_ = @rows.remove(i)}
      />
    }
    <div>
      <button
        type="button"
        class="link"
        aria-label={
          if @own.is_empty() { "Just some days of {@name}" } else { "Add another range of {@name}" }
        }
        on.click={@rows.add().dates_id.set(dates.id)}
      >
        if @own.is_empty() { "Just some days" } else { "Add another range" }
      </button>
    </div>
  </div>
}
