// One event.
import calls
import icons { Icon }
import router
import widgets/dialog
import widgets/menus
import ../../src/events { Event }
import ./event_forms { EventEditor }
import ./event_parts { when_and_where }
import ./layout { Shell }

view EventScreen(id: Text) at "/events/{id}" in Shell {
  live saved = await Server.events.one(id)

  <title>{@saved.details.name}</title>
  <header>
    <hgroup><h1>{@saved.details.name}</h1><p>{when_and_where(@saved.details)}</p></hgroup>
    <EventMenu saved={@saved}/>
  </header>
}

view EventMenu(saved: Event) {
  live decision = calls.deciding_on(saved)
  var is_editing = false

  action delete() {
    skip if running

    if await dialog.confirm(
      "Delete {saved.details.name}?",
      accept: "Delete",
      is_destructive: true,
    ) {
      await Server.events.remove(@decision.seen)
      router.push("/events")
    }
  }

  <menus.Menu class="icon" aria-label="More">
    view label() { <Icon name={icons.ellipsis}/> }
    <menus.MenuItem on.click={@is_editing = true}>"Edit details"</menus.MenuItem>
    <menus.MenuItem on.click={delete()}>"Delete event"</menus.MenuItem>
  </menus.Menu>
  if @is_editing {
    <EventEditor saved={saved} on.close={@is_editing = false}/>
  }
}
