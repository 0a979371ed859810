// The history of a neighbor or a job, with a field for adding a note to it.
import widgets/relative_time { RelativeTime }
import ../../src/history { Entry }

const recent_count = 6

pub view HistoryPanel(subject_id: Text, entries: List<Entry>, hint: Str) {
  var shows_all = false

  <section>
    <h2>"History"</h2>
    <form
      class="note-form"
      on.submit={
        await Server.history.add_note(subject_id, form)
        form.reset()
      }
    >
      <div>
        <input name="text" aria-label="Note" placeholder={hint} required autocomplete="off"/>
      </div>
      <button>"Add note"</button>
    </form>
    <ol class="history">
      for position, entry in entries if @shows_all or position < recent_count {
        <li class.note={entry.is_note}>
          <p>{entry.text}</p>
          <small class="muted">
            "{entry.author}, " <RelativeTime at={entry.at} is_past={true}/>
          </small>
        </li>
      }
    </ol>
    if entries.size > recent_count and not @shows_all {
      <button class="link more" on.click={@shows_all = true}>"Show all {entries.size}"</button>
    }
  </section>
}
