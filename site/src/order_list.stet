// The order that's being entered, whose rows can be dragged, tied and taken out.
import icons { Icon }
import extra/sortable { Sortable }
import ../../share/finishing { Finisher, place_at }
import ../../src/children { Child }
import ../../src/progress { Progress }
import ./house_tag { HouseTag }
import ./place_badge { PlaceBadge, ordinal }

// `child` is none if the head judge has removed them since they were tapped.
data Entry { finisher: Finisher, position: Size, place: Int, child: Child? }

fn Entry.name(self) -> Text { @child?.name else "No longer on the roster" }

fn entries_of(order: [Finisher], roster: [Progress]) -> List<Entry> {
  List.filled_by(order.size, i => Entry {
    finisher: order[i],
    position: i,
    place: place_at(order, i),
    child: roster.first_where(row => row.child.id == order[i].child_id)?.child,
  })
}

// What a save would replace, which may be an order that someone else has only just sent.
pub view SavedOrder(roster: List<Progress>, order: List<Finisher>) {
  live places = entries_of(order, roster).map(entry => "{ordinal(entry.place)} {entry.name()}")

  <small class="muted">"The saved order is {@places.join(", ")}."</small>
}

pub view OrderList(roster: List<Progress>, order: List<Finisher>, on.change: List<Finisher>) {
  live entries = entries_of(order, roster)

  fn toggle_tie(position: Size) {
    var changed = order
    changed[position].is_tied = not changed[position].is_tied
    on.change(changed)
  }

  if order.is_empty() { <p class="empty">"Nobody yet. Start with the winner."</p> }
  <Sortable
    items={@entries}
    id={entry => entry.finisher.child_id}
    name={entry => entry.name()}
    label="Finishers"
    on.move={on.change(finishing.placed(order, value.id, ahead_of: value.before))}
  >
    view row(entry) {
      <EntryRow
        entry={entry}
        on.tie={toggle_tie(entry.position)}
        on.remove={on.change(finishing.without(order, entry.finisher.child_id))}
      />
    }
  </Sortable>
}

view EntryRow(entry: Entry, on.tie, on.remove) {
  <div class="entry">
    <PlaceBadge place={entry.place}/>
    <div class="who">
      <b>{entry.name()}</b>
      if entry.child is some(child) { <small><HouseTag house={child.house}/></small> }
    </div>
    if entry.position > 0 {
      <button
        type="button"
        class="small"
        aria-label="Tie {entry.name()} with the child above"
        aria-pressed={entry.finisher.is_tied}
        on.click={on.tie()}
      >
        if entry.finisher.is_tied { "Tied" } else { "Tie" }
      </button>
    }
    <button
      type="button"
      class="ghost icon"
      aria-label="Take out {entry.name()}"
      on.click={on.remove()}
    >
      <Icon name={icons.x}/>
    </button>
  </div>
}
