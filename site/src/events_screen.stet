// The program.
import icons { Icon }
import ../../src/events { Event }
import ./event_forms { NewEvent }
import ./event_parts { KindIcon, when_and_where }
import ./layout { Shell }

view EventsScreen() at "/events" in Shell {
  live program = await Server.events.list()
  var is_adding = false

  <title>"Events"</title>
  <header>
    <h1>"Events"</h1>
    <button class="primary" on.click={@is_adding = true}>
      <Icon name={icons.plus}/>"Add an event"
    </button>
  </header>
  if @program.is_empty() {
    <p class="empty">"There are no events yet. Add each race or heat as its own event."</p>
  }
  <ul class="list">
    for listed in @program { <EventRow listed={listed}/> }
  </ul>
  if @is_adding { <NewEvent on.close={@is_adding = false}/> }
}

view EventRow(listed: Event) {
  <li>
    <KindIcon kind={listed.details.kind}/>
    <div>
      <a class="event-link" href="/events/{listed.id}">{listed.details.name}</a>
      <small>{when_and_where(listed.details)}</small>
    </div>
    <Icon name={icons.chevron_right}/>
  </li>
}
