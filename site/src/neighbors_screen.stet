// The neighbor book, as a table to search.
import editing { Draft }
import icons { Icon }
import extra/data_table
import widgets/dialog
import ../../src/neighbors { Contact, ListedNeighbor }
import ./layout { Field, Shell }

view NeighborsScreen() at "/neighbors" in Shell {
  live everyone = await Server.neighbors.list()
  var is_adding = false

  <title>"Neighbors"</title>
  <header>
    <hgroup>
      <h1>"Neighbors"</h1>
      <p>"Everyone who lives or works around the forest."</p>
    </hgroup>
    <button class="primary" on.click={@is_adding = true}>
      <Icon name={icons.plus}/>"Add a neighbor"
    </button>
  </header>
  if @everyone.is_empty() {
    <div class="empty">
      <Icon name={icons.book_user}/>
      <h2>"The book is empty"</h2>
      <p>"Add the people whom felling or a closed track could disturb."</p>
    </div>
  } else {
    <NeighborTable neighbors={@everyone}/>
  }
  if @is_adding { <NewNeighborDialog on.close={@is_adding = false}/> }
}

view NeighborTable(neighbors: List<ListedNeighbor>) {
  live columns = [
    data_table.column("name", "Name"),
    data_table.column("place", "Place"),
    data_table.column("phone", "Phone", sortable: false),
    data_table.column("email", "Email", sortable: false),
  ]

  live table = data_table.table(neighbors, neighbor => neighbor.id, @columns, default_sort: "name")

  <data_table.DataTable table={@table} label="Neighbors">
    view cell(neighbor, field) {
      match field {
        "name" => <strong class="neighbor-name">{neighbor.name}</strong>
        else => "{@table.cell_text(neighbor, field)}"
      }
    }
  </data_table.DataTable>
}

view NewNeighborDialog(on.close) {
  var draft = Draft<Contact>.blank()

  <dialog.AlertDialog aria-label="New neighbor" on.close={on.close()}>
    <h2>"New neighbor"</h2>
    <form
      edits={edit @draft}
      key={1}
      on.submit={
        _ = await Server.neighbors.add(form)
        form.reset()
        await on.close()
      }
    >
      <ContactFields contact={edit @draft}/>
      <footer>
        <button type="button" on.click={on.close()}>"Cancel"</button>
        <button class="primary">"Add to the book"</button>
      </footer>
    </form>
  </dialog.AlertDialog>
}

pub view ContactFields(edit contact: Draft<Contact>) {
  <Field label="Name" value={edit @contact.name} required autofocus autocomplete="off"/>
  <Field label="House, farm or business" value={edit @contact.place} autocomplete="off"/>
  <div class="pair">
    <Field label="Phone" type="tel" value={edit @contact.phone} autocomplete="off"/>
    <Field label="Email" type="email" value={edit @contact.email} autocomplete="off"/>
  </div>
  <label>
    "Good to know"
    <textarea
      value={edit @contact.notes}
      placeholder="Best after six. Two dogs, both friendly."
    ></textarea>
  </label>
}
