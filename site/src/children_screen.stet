// The whole roster, in a table.
import icons { Icon }
import extra/data_table { DataTable }
import ../../src/houses
import ../../src/progress { Progress }
import ./child_forms { NewChildren }
import ./house_tag { HouseTag }
import ./layout { Shell }

view ChildrenScreen() at "/children" in Shell {
  live roster = await Server.progress.everyone()
  live all_houses = await Server.houses.list()
  var is_adding = false

  <title>"Children"</title>
  <header>
    <hgroup><h1>"Children"</h1><p>"Only staff can see these names."</p></hgroup>
    <button class="primary" disabled={@all_houses.is_empty()} on.click={@is_adding = true}>
      <Icon name={icons.plus}/>"Add children"
    </button>
  </header>
  if @all_houses.is_empty() {
    <p class="empty">"Children can be added once the head judge has set up the houses."</p>
  } else if @roster.is_empty() {
    <p class="empty">"There are no children yet. You can paste in a list of them."</p>
  } else {
    <RosterTable rows={@roster}/>
  }
  if @is_adding {
    <NewChildren all_houses={@all_houses} on.close={@is_adding = false}/>
  }
}

view RosterTable(rows: List<Progress>) {
  live columns = [
    data_table.column("child.name", "Name"),
    data_table.column("child.class_name", "Class", filter: true),
    data_table.column("child.house.name", "House", filter: true),
    data_table.column("turns", "Turns", cell_class: "turn-count", searchable: false),
    data_table.column("earned", "Points", cell_class: "earned", searchable: false),
  ]
  live table = data_table.table(rows, row => row.child.id, @columns, default_sort: "child.name")

  <DataTable table={@table} label="Children">
    view cell(row, field) {
      match field {
        "child.name" => {
          <a class="row-link" href="/children/{row.child.id}">{row.child.name}</a>
          if row.child.is_away { " " <span class="badge">"Away"</span> }
        }
        "child.house.name" => <HouseTag house={row.child.house}/>
        else => "{@table.cell_text(row, field)}"
      }
    }
  </DataTable>
}
