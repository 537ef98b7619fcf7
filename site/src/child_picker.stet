// A tile for each child, to tap as they finish. A tile stays where it is once it's tapped, so that
// the next one doesn't move from under a finger.
import text_search
import ../../share/finishing { Finisher, place_of }
import ../../src/progress { Progress }
import ./classes { ClassSelect, in_chosen_class }
import ./place_badge { PlaceBadge }

pub view ChildPicker(roster: List<Progress>, order: List<Finisher>, on.change: List<Finisher>) {
  var search = ""
  live offered =
    in_chosen_class(roster).filter(row => text_search.contains(row.child.name, @search.trim()))

  // Someone who is copying from paper can type a few letters and press Enter.
  fn add_only_match() {
    [only] = @offered else return
    if @search.is_blank() or place_of(order, only.child.id) is not none { return }
    on.change(finishing.placed(order, only.child.id))
    @search = ""
  }

  <div class="stack">
    <div class="filters">
      <ClassSelect roster={roster}/>
      <input
        type="search"
        aria-label="Find a child"
        placeholder="Find a child"
        autocomplete="off"
        data-never-store=""
        value={edit @search}
        on.keydown.enter={add_only_match()}
      />
    </div>
    if @offered.is_empty() {
      <p class="empty">
        <span>
          "Nobody matches. Try another class, or "
          <a href="/children">"add them to the roster"</a>"."
        </span>
      </p>
    }
    <div class="tiles">
      for row in @offered key row.child.id {
        place = place_of(order, row.child.id)
        <Tile
          row={row}
          place={place}
          on.click={on.change(
            if place is none {
              finishing.placed(order, row.child.id)
            } else {
              finishing.without(order, row.child.id)
            }
          )}
        />
      }
    </div>
  </div>
}

view Tile(row: Progress, place: Int?, on.click) {
  live child = row.child

  <button
    type="button"
    class="plain tile house-{@child.house.color.name}"
    aria-label="{@child.name}, {@child.class_name}"
    aria-pressed={place is not none}
    on.click={on.click()}
  >
    <span class="who">
      <b>{@child.name}</b>
      <small><span>{@child.house.name}</span><span class="muted">{@child.class_name}</span></small>
    </span>
    <span class="mark">
      if place is some(number) {
        <PlaceBadge place={number}/>
      } else if @child.is_away {
        <span class="note muted">"Away"</span>
      } else if row.participation is :waiting {
        <span class="note warning">"Needs a turn"</span>
      }
    </span>
  </button>
}
