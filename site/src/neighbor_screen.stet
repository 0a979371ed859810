// One neighbor's page of the book.
import avatar { Avatar }
import icons { Icon }
import ../../src/dates
import ../../src/history
import ../../src/neighbors
import ./contact { ContactLinks, EditContactDialog }
import ./dates_panel { DatesList, YearStrip }
import ./history_panel { HistoryPanel }
import ./layout { Shell }

view NeighborScreen(id: Text) at "/neighbors/{id}" in Shell {
  live neighbor = await Server.neighbors.one(id)
  live diary = await Server.dates.diary(id)
  live entries = await Server.history.entries(id)
  live contact = @neighbor.contact
  var is_editing = false

  <title>{@contact.name}</title>
  <header>
    <Avatar name={@contact.name} class="large"/>
    <hgroup>
      <h1>{@contact.name}</h1>
      <p>
        "{@contact.place} "
        if @neighbor.has_left { <span class="badge">"Moved away"</span> }
      </p>
    </hgroup>
    <button class="ghost" on.click={await Server.neighbors.set_left(id, not @neighbor.has_left)}>
      if @neighbor.has_left { "Mark as back" } else { "Mark as moved away" }
    </button>
    <button on.click={@is_editing = true}><Icon name={icons.pencil}/>"Edit details"</button>
  </header>
  <div class="stack">
    <ContactLinks contact={@contact}/>
    if not @contact.notes.is_blank() { <p class="typed">{@contact.notes}</p> }
  </div>
  <div class="columns">
    <section class="wide">
      <h2>"Dates to avoid"</h2>
      <YearStrip year={@diary.year} taken={@diary.taken}/>
      <DatesList neighbor_id={id} listed={@diary.listed}/>
    </section>
    <HistoryPanel subject_id={id} entries={@entries} hint="Rang, and left a message"/>
  </div>
  if @is_editing {
    <EditContactDialog id={id} contact={@contact} on.close={@is_editing = false}/>
  }
}
