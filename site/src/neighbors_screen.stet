// The neighbor book, as a table to search.
import icons { Icon }
import extra/data_table
import ../../src/neighbors { ListedNeighbor }
import ./contact { NewNeighborDialog }
import ./layout { Shell }

view NeighborsScreen() at "/neighbors" in Shell {
  live everyone = await Server.neighbors.list()
  var is_adding = false

  <title>"Neighbors"</title>
  <header>
    <hgroup>
      <h1>"Neighbors"</h1>
      <p>"Everyone who lives or works around the forest."</p>
    </hgroup>
    <button class="primary" on.click={@is_adding = true}>
      <Icon name={icons.plus}/>"Add a neighbor"
    </button>
  </header>
  if @everyone.is_empty() {
    <div class="empty">
      <Icon name={icons.book_user}/>
      <h2>"The book is empty"</h2>
      <p>"Add the people whom felling or a closed track could disturb."</p>
    </div>
  } else {
    <NeighborTable neighbors={@everyone}/>
  }
  if @is_adding { <NewNeighborDialog on.close={@is_adding = false}/> }
}

view NeighborTable(neighbors: List<ListedNeighbor>) {
  live columns = [
    data_table.column("name", "Name"),
    data_table.column("place", "Place"),
    data_table.column("phone", "Phone", sortable: false),
    data_table.column("email", "Email", sortable: false),
  ]

  live table = data_table.table(neighbors, neighbor => neighbor.id, @columns, default_sort: "name")

  <data_table.DataTable table={@table} label="Neighbors">
    view cell(neighbor, field) {
      match field {
        "name" => {
          <a class="row-link neighbor-name" href="/neighbors/{neighbor.id}">{neighbor.name}</a>
          if neighbor.has_left { " " <span class="badge">"Moved away"</span> }
        }
        else => "{@table.cell_text(neighbor, field)}"
      }
    }
  </data_table.DataTable>
}
