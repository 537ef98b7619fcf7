// A tile for each child, to tap as they finish. A tile stays where it is once it's tapped, so that
// the next one doesn't move from under a finger.
import ../../share/finishing { Finisher, place_of }
import ../../share/heats { most_lanes }
import ../../src/progress { Progress }
import ./classes { ClassSelect, in_chosen_class }
import ./place_badge { PlaceBadge }
import ./searching

pub view ChildPicker(
  roster: List<Progress>,
  lined_up: Set<Text>,
  order: List<Finisher>,
  on.change: List<Finisher>,
) {
  var search = ""

  // This isn't live, or lining up one child in mid-race would take away every other tile.
  var wants_line_up = lined_up.size > 0
  live shows_line_up = @wants_line_up and lined_up.size > 0

  // A search from the line-up covers the whole roster, since no choice of class is showing.
  live candidates = if @shows_line_up {
    roster.filter(row => lined_up.has(row.child.id) or not @search.is_blank())
  } else {
    in_chosen_class(roster)
  }

  live offered = @candidates.filter(row => searching.finds(@search, row.child.name))

  // Someone who is copying from paper can type a few letters and press Enter.
  fn add_only_match() {
    [only] = @offered else return
    if @search.is_blank() or place_of(order, only.child.id) is not none { return }
    on.change(finishing.placed(order, only.child.id))
    @search = ""
  }

  <div class="stack">
    <div class="filters">
      if @shows_line_up {
        <button type="button" on.click={@wants_line_up = false}>"Show all"</button>
      } else {
        <ClassSelect roster={roster}/>
      }
      <input
        type="search"
        aria-label="Find a child"
        placeholder="Find a child"
        autocomplete="off"
        data-never-store=""
        value={edit @search}
        on.keydown.enter={add_only_match()}
      />
    </div>
    if @offered.is_empty() {
      <p class="empty">
        <span>
          "Nobody matches. Try another class, or "
          <a href="/children">"add them to the roster"</a>"."
        </span>
      </p>
    }
    <div class="tiles" class.one-heat={@shows_line_up and @offered.size <= most_lanes}>
      for row in @offered key row.child.id {
        place = place_of(order, row.child.id)
        <Tile
          row={row}
          place={place}
          on.click={
            on.change(
              if place is none {
                finishing.placed(order, row.child.id)
              } else {
                finishing.without(order, row.child.id)
              }
            )

            // The next finisher is most likely in the line-up.
            if @shows_line_up { @search = "" }
          }
        />
      }
    </div>
    if lined_up.size > 0 and not @shows_line_up {
      <button
        type="button"
        class="ghost"
        on.click={
          @wants_line_up = true
          @search = ""
        }
      >
        "Show just the line-up"
      </button>
    }
  </div>
}

view Tile(row: Progress, place: Int?, on.click) {
  live child = row.child

  <button
    type="button"
    class="plain tile house-{@child.house.color.name}"
    aria-label="{@child.name}, {@child.class_name}"
    aria-pressed={place is not none}
    on.click={on.click()}
  >
    <span class="who">
      <b>{@child.name}</b>
      <small><span>{@child.house.name}</span><span class="muted">{@child.class_name}</span></small>
    </span>
    <span class="mark">
      if place is some(number) {
        <PlaceBadge place={number}/>
      } else if @child.is_away {
        <span class="note muted">"Away"</span>
      } else if row.participation is :waiting {
        <span class="note warning">"Needs a turn"</span>
      }
    </span>
  </button>
}
