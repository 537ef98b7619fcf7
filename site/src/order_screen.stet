// Entering a finishing order, or correcting one.
import ../../src/events { Details }
import ../../src/line_ups
import ../../src/progress
import ./layout { Shell }
import ./order_editor { OrderEditor }

view OrderScreen(id: Text) at "/events/{id}/order" in Shell {
  live found = await Server.events.find(id)
  live roster = await Server.progress.everyone()
  live line_up = await Server.line_ups.of_event(id)

  if @found is some(found) {
    <Heading details={found.event.details} is_locked={found.allowed.is_empty()}/>
  } else {
    <title>"Deleted event"</title>
    <h1>"Deleted event"</h1>
    <p class="alert warning" role="alert">
      "This event has been deleted. If you need this order, note it down before you leave."
    </p>
  }
  <OrderEditor
    id={id}
    saved={@found?.event.order else []}
    roster={@roster}
    lined_up={Set.of(@line_up.map(child => child.id))}
    is_correction={@found?.allowed.has(:correct) == true}
  />
}

view Heading(details: Details, is_locked: Bool) {
  <title>"Finishing order · {details.name}"</title>
  <hgroup>
    <h1>{details.name}</h1>
    match details.kind {
      :race => <p>"Tap the children in the order that they cross the line."</p>
      :throw => <p>"Tap the children in order, starting with the best throw."</p>
    }
  </hgroup>
  if is_locked {
    <p class="alert warning" role="alert">
      "This event has been confirmed. Ask the head judge if it needs correcting."
    </p>
  }
}
