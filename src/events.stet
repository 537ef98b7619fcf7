// The program of races and throwing events.
import calls { Edit, Seen }
import server/backend { Staff, Tx }
import ../share/finishing { Order }
import ./access
import ./publishing
import ./state { State }

pub type Action = access.EventAction
pub type Details = state.EventDetails
pub type Kind = state.EventKind
pub type Stage = state.Stage

// `revision` tells an event that has been confirmed and reopened from the same one beforehand.
pub data Event { key id: Text, details: Details, stage: Stage, order: Order, revision: Int }

pub fn shown(id: Str, saved: state.Event) -> Event {
  Event {
    id,
    details: saved.details,
    stage: saved.stage(),
    order: saved.order,
    revision: saved.history.size,
  }
}

// The events and their ids, by start time. Those that have none come last.
pub fn in_program_order(db: State) -> List<(Text, state.Event)> {
  claim is_permutation(result, db.events.entries())

  db.events.all()
    .to_list()
    .sorted_by(((_, event)) => event.details.starts?.ms_since_midnight() else Int.max_value())
}

// A scorecard takes its results in this order, so that a new one never displaces its equal.
pub fn in_confirmed_order(db: State) -> List<(Text, state.Event)> {
  claim is_permutation(result, db.events.entries())

  db.events.all().to_list().sorted_by(((_, event)) => confirmed_at(event))
}

fn confirmed_at(event: state.Event) -> Moment {
  event.history.last_where(step => step.what is :confirmed)?.at else Moment.epoch()
}

export query list(_staff: Staff, db: State) -> List<Event> {
  in_program_order(db).map(((id, event)) => shown(id, event))
}

pub data Found { event: Event, allowed: List<Action> }

// A refusal would take away the screen, along with an order that's being entered on it. So for an
// event that has been deleted, this gives none.
export query find(staff: Staff, db: State, id: Text) -> Found? {
  saved = try db.events.get(id)
  Found { event: shown(id, saved), allowed: access.allowed_actions(staff, saved) }
}

export mutation add(staff: Staff, edit db: State, edit tx: Tx, details: Details) -> Text {
  publishing.check_events(staff, db, [details])
  id = tx.new_id()
  db.events.insert(id, state.Event { details })
  id
}

export mutation update(staff: Staff, edit db: State, id: Text, change: Edit<Details>) -> Details {
  var event = access.event_for(staff, db, id, :edit_details)
  event.details = change.over(event.details)
  publishing.check_events(staff, db, [event.details])
  db.events.put(id, event)
  event.details
}

export mutation remove(staff: Staff, edit db: State, seen: Seen<Event>) {
  id = seen.value.id
  seen.check_unchanged(shown(id, access.event_for(staff, db, id, :delete)))
  take_off_program(edit db, id)
}

// The event's line-up goes with it.
pub fn take_off_program(edit db: State, id: Text) {
  claim every spot: (Text, Text) {
    db.line_ups.row(spot)
      == if (old db).line_ups.row(spot) == id { none } else { (old db).line_ups.row(spot) }
  }

  db.events.remove(id)
  spots = db.line_ups.all_with_key(it => it.event, id).keys()
  for at, spot in spots {
    invariant every other: (Text, Text) {
      if db.line_ups.row(other) == id { spots[at..].has(other) }
    }

    invariant every other: (Text, Text) {
      db.line_ups.row(other) == (old db).line_ups.row(other)
        or ((old db).line_ups.row(other) == id and db.line_ups.row(other) is none)
    }

    db.line_ups.remove(spot)
  }
}
