// Warns of the orders that this person has left on this device, and leads back to each.
import drafts { Status }
import ../../src/events { Event }

table outcome(status: Status) -> Str {
  :not_saved or :restored                => "wasn't saved"
  :elsewhere                             => "is open in another tab, and isn't saved yet"
  :sending or :sending_elsewhere         => "is still being sent, and isn't saved yet"
  :editing or :checking or :may_be_saved => "may not have been saved"
}

// By event. It takes in orders that were never sent, since Submit does nothing while a save waits.
fn unsaved() -> Map<Text, Status> {
  var found = Map<Text, Status>()
  for draft in drafts.on_other_screens() {
    if draft.path.split('/').list() is ["", "events", id, "order"] { found[id] = draft.status }
  }

  found
}

pub view UnsavedOrders(program: List<Event>) {
  for id, status in unsaved() key id {
    name = program.first_where(it => it.id == id)?.details.name else "a deleted event"
    <Warning id={id} name={name} status={status}/>
  }
}

pub view UnsavedOrder(of: Event) {
  if unsaved().get(of.id) is some(status) {
    <Warning id={of.id} name={of.details.name} status={status}/>
  }
}

view Warning(id: Text, name: Text, status: Status) {
  <p class="alert warning" role="alert">
    <span>
      "An order for {name} {outcome(status)}. "<a href="/events/{id}/order">"Open the order"</a>
    </span>
  </p>
}
