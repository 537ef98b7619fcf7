// The whole roster, in a table.
import icons { Icon }
import extra/data_table { DataTable }
import ../../src/children { Child }
import ../../src/houses
import ./child_forms { NewChildren }
import ./house_tag { HouseTag }
import ./layout { Shell }

view ChildrenScreen() at "/children" in Shell {
  live roster = await Server.children.list()
  live all_houses = await Server.houses.list()
  var is_adding = false

  <title>"Children"</title>
  <header>
    <hgroup><h1>"Children"</h1><p>"Only staff can see these names."</p></hgroup>
    <button class="primary" disabled={@all_houses.is_empty()} on.click={@is_adding = true}>
      <Icon name={icons.plus}/>"Add children"
    </button>
  </header>
  if @all_houses.is_empty() {
    <p class="empty">"Children can be added once the head judge has set up the houses."</p>
  } else if @roster.is_empty() {
    <p class="empty">"There are no children yet. You can paste in a list of them."</p>
  } else {
    <RosterTable rows={@roster}/>
  }
  if @is_adding {
    <NewChildren all_houses={@all_houses} on.close={@is_adding = false}/>
  }
}

view RosterTable(rows: List<Child>) {
  live columns = [
    data_table.column("name", "Name"),
    data_table.column("class_name", "Class", filter: true),
    data_table.column("house.name", "House", filter: true),
  ]
  live table = data_table.table(rows, child => child.id, @columns, default_sort: "name")

  <DataTable table={@table} label="Children">
    view cell(child, field) {
      match field {
        "name" => <a class="row-link" href="/children/{child.id}">{child.name}</a>
        "house.name" => <HouseTag house={child.house}/>
        else => "{@table.cell_text(child, field)}"
      }
    }
  </DataTable>
}
