// Who is meant to take part in each event. Being lined up isn't a turn, and earns nothing.
import server/backend { Staff }
import ./access
import ./children { Child }
import ./events { Details }
import ./rules/one_finish_per_draw { check_no_other_finish }
import ./state { EventName, State }

// A deleted event's is empty, since a refusal would take away an order that's being entered.
export query of_event(staff: Staff, db: State, id: Text) -> List<Child> {
  children.by_name(child_ids(db, id).map(child_id => children.find(staff, db, child_id)))
}

fn child_ids(db: State, event_id: Str) -> List<Text> {
  db.line_ups.all_with_key(it => it.event, event_id).keys().map(((child_id, _)) => child_id)
}

// This moves the child out of their other line-up in the same draw.
export mutation add(staff: Staff, edit db: State, id: Text, child_id: Text) {
  claim identical(db, State { ..old db, line_ups: db.line_ups })

  event = access.event_for(staff, db, id, :line_up)
  child = children.find(staff, db, child_id)
  check_no_other_finish(staff, db, id, event, [child_id])
  spot = (child_id, state.draw_of(id, event))
  if db.line_ups.get(spot) is some(former_id) {
    access.check_may_move(staff, child.name, access.event(db, former_id))
  }

  db.line_ups.put(spot, id)
}

// A child who has since been moved to another heat stays there.
export mutation remove(staff: Staff, edit db: State, id: Text, child_id: Text) {
  claim identical(db, State { ..old db, line_ups: db.line_ups })

  spot = (child_id, state.draw_of(id, access.event_for(staff, db, id, :line_up)))
  if db.line_ups.get(spot) == id { db.line_ups.remove(spot) }
}

// ## For those who still need a turn

// By child, the first event in the program that has them lined up and has no order yet.
export query next_events(_staff: Staff, db: State) -> Map<Text, EventName> { next_by_child(db) }

fn next_by_child(db: State) -> Map<Text, EventName> {
  var next = Map<Text, EventName>()
  for (id, event) in still_to_run(db) {
    for child_id in child_ids(db, id) {
      if not next.has(child_id) { next[child_id] = event.details.name }
    }
  }

  next
}

// An event that has no order yet, with the size of its line-up and the classes in it.
pub data Opening { key id: Text, details: Details, size: Int, classes: List<Text>, may_join: Bool }

export query openings(staff: Staff, db: State, for_child_id: Text) -> List<Opening> {
  closed = closed_draws(staff, db, for_child_id)
  still_to_run(db).map(((id, event)) => {
    members = child_ids(db, id)
      .map(child_id => db.children.get(child_id) else panic("they're all on the roster"))
    classes = Map.of(members, child => (Text(child.class_name), true)).keys().sorted()
    may_join = not closed.has(state.draw_of(id, event))
    Opening { id, details: event.details, size: members.size, classes, may_join }
  })
}

// The draws in which `add` would refuse to move this child. Asking as it does, a heat at a time,
// would read the whole program for each one.
fn closed_draws(staff: Staff, db: State, child_id: Text) -> List<Text> {
  db.events.all().to_list().filter_map(((id, heat)) => {
    draw_id = try heat.draw_id
    is_held = db.line_ups.get((child_id, draw_id)) == id and not access.may_move(staff, heat)
    if is_held or heat.has_finisher(child_id) { some(draw_id) } else { none }
  })
}

fn still_to_run(db: State) -> List<(Text, state.Event)> {
  events.in_program_order(db).filter(((_, event)) => event.stage() is :to_run)
}
