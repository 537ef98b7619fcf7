// The program, with the events that need the head judge first.
import icons { Icon }
import ../../src/events { Event, Stage }
import ./event_forms { NewDraw, NewEvent }
import ./event_parts { KindIcon, stage_label, when_and_where }
import ./layout { Shell }
import ./unsaved_orders { UnsavedOrders }

view EventsScreen() at "/events" in Shell {
  live program = await Server.events.list()
  var is_adding = false
  var is_drawing = false

  <title>"Events"</title>
  <header>
    <h1>"Events"</h1>
    <button on.click={@is_drawing = true}><Icon name={icons.shuffle}/>"Draw heats"</button>
    <button class="primary" on.click={@is_adding = true}>
      <Icon name={icons.plus}/>"Add an event"
    </button>
  </header>
  <UnsavedOrders program={@program}/>
  if @program.is_empty() {
    <p class="empty">"There are no events yet. Add one, or draw the heats of a race."</p>
  }
  for stage in [Stage.to_confirm, Stage.to_run, Stage.confirmed] key stage {
    group = @program.filter(it => it.stage == stage)
    if group.is_empty() { continue }
    <section>
      <h2>"{stage_label(stage)} ({group.size})"</h2>
      <ul class="events">
        for listed in group { <EventCard listed={listed}/> }
      </ul>
    </section>
  }
  if @is_adding { <NewEvent on.close={@is_adding = false}/> }
  if @is_drawing { <NewDraw on.close={@is_drawing = false}/> }
}

view EventCard(listed: Event) {
  <li class="card" class.needs-judge={listed.stage is :to_confirm}>
    <KindIcon kind={listed.details.kind}/>
    <div>
      <a class="event-link" href="/events/{listed.id}">{listed.details.name}</a>
      <small>{when_and_where(listed.details)}</small>
    </div>
    if listed.stage is :confirmed {
      <Icon class="success" name={icons.circle_check}/>
    } else {
      <Icon name={icons.chevron_right}/>
    }
  </li>
}
