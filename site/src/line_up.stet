// An event's line-up, to read and change.
import icons { Icon }
import widgets/combobox
import ../../src/children { Child }
import ../../src/line_ups
import ../../src/progress
import ./house_tag { HouseAndClass }
import ./searching

pub view LineUp(event_id: Text, members: List<Child>, may_change: Bool) {
  var is_adding = false

  <section>
    <header>
      <h2>"Line-up ({members.size})"</h2>
      if may_change and not @is_adding {
        <button class="small" on.click={@is_adding = true}>
          <Icon name={icons.plus}/>"Add a child"
        </button>
      }
    </header>
    if may_change and @is_adding { <ChildFinder event_id={event_id} members={members}/> }
    if members.is_empty() { <p class="empty">"Nobody is lined up."</p> }
    <ul class="list line-up">
      for child in members {
        <li>
          <div>
            <b>{child.name}</b><small><HouseAndClass child={child}/></small>
          </div>
          if child.is_away { <span class="badge">"Away"</span> }
          if may_change {
            <button
              class="ghost icon"
              aria-label="Remove {child.name} from the line-up"
              on.click={await Server.line_ups.remove(event_id, child.id)}
            >
              <Icon name={icons.x}/>
            </button>
          }
        </li>
      }
    </ul>
  </section>
}

// This is a view of its own so that the roster is only fetched once someone wants it.
view ChildFinder(event_id: Text, members: List<Child>) {
  var search = ""
  live roster = Server.progress.everyone()
  live matches = (@roster else [])
    .map(row => row.child)
    .filter(child => searching.finds(@search, child.name) and not members.has(child))

  action add(child: Child) {
    queue if running

    await Server.line_ups.add(event_id, child.id)
  }

  <combobox.Combobox
    aria-label="Child to line up"
    placeholder="Find a child"
    data-never-store=""
    autofocus
    mode={:auto_highlight}
    text={@search}
    options={searching.first_options(@matches)}
    on.input={@search = value}
    on.pick={
      @search = ""
      add(value)
    }
  >
    view row(child) { "{child.name}, {child.class_name}" }
  </combobox.Combobox>
}
