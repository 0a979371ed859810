// What stops an answer from being saved for something other than what the neighbor was asked.
import calls { CallError }
import editing { Draft }
import ../../share/warnings { job_has_changed }
import ../../src/answers { Answer }
import ../../src/jobs { Affected, Proposal }
import ./dates_panel { DatesForm }
import ./exception_fields { new_rows }

// The sheet follows other people's changes, so it may no longer show what an answer was entered
// for. This remembers what it did show, of the job and of the dates to avoid.
//
// Once the liaison has been warned of a change, that part is forgotten, and its task fills it in
// again from what the sheet then shows. So each change stops one save, and not the next.
pub helper answer_guards(
  proposal: Proposal,
  neighbor: Affected,
  answer: Draft<Answer>,
  dates_form: DatesForm?,
) {
  var shown = Shown {}
  live ends = ends_of_new_ranges(answer, neighbor.answer)

  // The server refuses a new range whose dates have been edited since these versions of them.
  pub live entered_for = Set.of(@shown.versions.values()).into_list()

  // `calls.deciding_on` would miss a change that came with the reply to a save of dates.
  task follow_job {
    restart on proposal, @shown.proposals

    if not @shown.proposals.has(proposal) { @shown.proposals.push(proposal) }
  }

  task follow_dates {
    restart on @ends, @shown.versions

    current = Map.of(neighbor.passed_dates + neighbor.dates, dates => (dates.id, dates.version))
    @shown.versions.retain((end, _) => @ends.has(end))
    for end in @ends {
      if not @shown.versions.has(end) and current.get(end.dates_id) is some(version) {
        @shown.versions[end] = version
      }
    }
  }

  // Fails if the answer shouldn't be sent.
  pub fn check() {
    // A yes without the dates that came with it would make those days look clear.
    match dates_form {
      some(:new) => fail calls.invalid("Save or cancel the new dates first.")
      some(:edited(_)) => fail calls.invalid("Save or cancel the edited dates first.")
      none => {}
    }

    if @shown.proposals.any(it => it != proposal) {
      @shown.proposals.clear()
      fail calls.invalid(job_has_changed)
    }
  }

  // The server's refusal is a warning too.
  pub fn note_refusal(refusal: CallError) {
    if refusal.code == "changed_elsewhere" { @shown.proposals.clear() }
    if refusal.code == "dates_edited" { @shown.versions.clear() }
  }
}

// `proposals` has each way that the job has been put. `versions` has the id of the version of its
// dates that was showing as each end of a new range was typed.
data Shown { proposals: List<Proposal> = [], versions: Map<RangeEnd, Text> = Map() }

// The first or the last day of a range, as it is in its field. Each is followed by itself, since
// an edit can arrive between the two, and a range is only for the edited dates once both have been
// typed for those.
data RangeEnd { dates_id: Text, day: Text }

fn ends_of_new_ranges(answer: Draft<Answer>, saved: Answer) -> List<RangeEnd> {
  new_rows(answer, saved).flat_map(row => {
    [row.days.first.text(), row.days.last.text()]
      .filter(day => day != "")
      .map(day => RangeEnd { dates_id: row.dates_id.text(), day })
  })
}
