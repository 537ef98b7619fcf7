// Who is meant to take part in each event. Being lined up isn't a turn, and earns nothing.
import server/backend { Staff }
import ./access
import ./children { Child }
import ./draws
import ./state { State }

// A deleted event's is empty, since a refusal would take away an order that's being entered.
export query of_event(staff: Staff, db: State, id: Text) -> List<Child> {
  children.by_name(child_ids(db, id).map(child_id => children.find(staff, db, child_id)))
}

fn child_ids(db: State, event_id: Str) -> List<Text> {
  db.line_ups.all_with_key(it => it.event, event_id).keys().map(((child_id, _)) => child_id)
}

// This moves the child out of their other line-up in the same draw.
export mutation add(staff: Staff, edit db: State, id: Text, child_id: Text) {
  event = access.event_for(staff, db, id, :line_up)
  child = children.find(staff, db, child_id)
  draws.check_no_other_finish(staff, db, id, event, [child_id])
  spot = (child_id, state.draw_of(id, event))
  if db.line_ups.get(spot) is some(former_id) {
    access.check_may_move(staff, child.name, access.event(db, former_id))
  }

  db.line_ups.put(spot, id)
}

// A child who has since been moved to another heat stays there.
export mutation remove(staff: Staff, edit db: State, id: Text, child_id: Text) {
  spot = (child_id, state.draw_of(id, access.event_for(staff, db, id, :line_up)))
  if db.line_ups.get(spot) == id { db.line_ups.remove(spot) }
}
