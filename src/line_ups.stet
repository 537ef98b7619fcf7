// Who is meant to take part in each event. Being lined up isn't a turn, and earns nothing.
import server/backend { Staff }
import ./access
import ./children { Child }
import ./state { State }

// A deleted event's is empty, since a refusal would take away an order that's being entered.
export query of_event(staff: Staff, db: State, id: Text) -> List<Child> {
  children.by_name(child_ids(db, id).map(child_id => children.find(staff, db, child_id)))
}

fn child_ids(db: State, event_id: Str) -> List<Text> {
  db.line_ups.all_with_key(it => it.event, event_id).keys().map(((child_id, _)) => child_id)
}

export mutation add(staff: Staff, edit db: State, id: Text, child_id: Text) {
  event = access.event_for(staff, db, id, :line_up)
  _ = children.find(staff, db, child_id)
  db.line_ups.put((child_id, state.draw_of(id, event)), id)
}

// A child who has since been moved to another heat stays there.
export mutation remove(staff: Staff, edit db: State, id: Text, child_id: Text) {
  spot = (child_id, state.draw_of(id, access.event_for(staff, db, id, :line_up)))
  if db.line_ups.get(spot) == id { db.line_ups.remove(spot) }
}
