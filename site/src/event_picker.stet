// The dialog that finds an event for a child who has none to come.
import widgets/combobox
import widgets/dialog
import widgets/toasts
import ../../src/children { Child }
import ../../src/line_ups { Opening }
import ./event_parts { when_and_where }
import ./searching

// Each class may have a "Sack race, heat 1", so this tells them apart.
fn who_is_in(opening: Opening) -> Text {
  if opening.size == 0 { "no line-up" } else { "{opening.size} from {opening.classes.join(", ")}" }
}

pub view EventPicker(child: Child, on.close) {
  var search = ""
  live openings = Server.line_ups.openings(child.id)
  live offered = (@openings else []).filter(it => it.may_join)
  live matches = @offered
    .filter(it => searching.finds(@search, "{it.details.name} {who_is_in(it)}"))
    .sorted_by(it => not it.classes.has(child.class_name))

  action add(opening: Opening) {
    skip if running

    await Server.line_ups.add(opening.id, child.id)
    toasts.show("Lined up in {opening.details.name}.", kind: :success)
    await on.close()
  }

  <dialog.Dialog aria-label="Line up" on.close={on.close()}>
    <div class="stack">
      <h2>"Line up {child.name}"</h2>
      <combobox.Combobox
        aria-label="Find an event"
        placeholder="Find an event"
        data-never-store=""
        autofocus
        mode={:always_open}
        text={@search}
        options={searching.first_options(@matches)}
        on.input={@search = value}
        on.pick={add(value)}
      >
        view row(opening) {
          <span style.display="grid" style.padding-block=".25rem">
            <b>{opening.details.name}</b>
            <small class="muted">"{when_and_where(opening.details)} · {who_is_in(opening)}"</small>
          </span>
        }
      </combobox.Combobox>
      if @openings?.is_empty() == true {
        <p class="empty">"No events are waiting to be run."</p>
      } else if @openings is not none and @offered.is_empty() {
        <p class="empty">
          "You can't move {child.name} into any of the heats that are still to run."
        </p>
      }
      <button type="button" on.click={on.close()}>"Cancel"</button>
    </div>
  </dialog.Dialog>
}
