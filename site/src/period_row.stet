// One range of days, in a list of them.
import editing { Draft }
import icons { Icon }
import ../../share/period { Period }

// `row_count` is how many rows the list has. With no `remove_label`, this one can't be removed.
pub view PeriodRow(
  edit days: Draft<Period>,
  label: Text,
  remove_label: Text?,
  row_count: Int,
  on.remove,
) {
  <div class="row">
    <input type="date" aria-label="{label}, first day" value={edit @days.first} required/>
    "to"
    <input type="date" aria-label="{label}, last day" value={edit @days.last} required/>
    if remove_label is some(text) {
      // The page drops the rest of a double click only if it would land on another button, so the
      // key makes this a new one whenever a row has gone.
      <button
        key={row_count}
        type="button"
        class="ghost icon"
        aria-label={text}
        on.click={on.remove()}
      >
        <Icon name={icons.x}/>
      </button>
    }
  </div>
}
