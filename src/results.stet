// An event's finishing order, which a teacher enters and the head judge confirms.
import calls { Edit, Seen }
import server/backend { Staff, Tx }
import ../share/finishing { Order }
import ./access
import ./events { Event }
import ./rules/one_finish_per_draw { check_no_other_finish }
import ./state { Happening, Reason, State, Step }

// An empty order takes back one that was entered by mistake.
export mutation enter(
  staff: Staff,
  edit db: State,
  edit tx: Tx,
  id: Text,
  change: Edit<Order>,
) -> Order {
  event = access.event_for(staff, db, id, :enter)
  save_order(staff, edit db, tx, id, event, change, :entered)
}

// `seen` makes sure that the head judge confirms the order that they were looking at.
export mutation confirm(staff: Staff, edit db: State, edit tx: Tx, seen: Seen<Event>) {
  id = seen.value.id
  var event = access.event_for(staff, db, id, :confirm)
  seen.check_unchanged(events.shown(id, event))
  event.is_confirmed = true
  event.history.push(step(tx, :confirmed))
  db.events.put(id, event)
}

// The event stays confirmed, so the scoreboard goes straight from the old order to the new.
export mutation correct(
  staff: Staff,
  edit db: State,
  edit tx: Tx,
  id: Text,
  change: Edit<Order>,
  reason: Reason,
) -> Order {
  event = access.event_for(staff, db, id, :correct)
  save_order(staff, edit db, tx, id, event, change, :corrected(reason))
}

// Takes the event's points off the scoreboard, and lets teachers amend it again.
export mutation reopen(staff: Staff, edit db: State, edit tx: Tx, seen: Seen<Event>) {
  id = seen.value.id
  var event = access.event_for(staff, db, id, :reopen)
  seen.check_unchanged(events.shown(id, event))
  event.is_confirmed = false
  event.history.push(step(tx, :reopened))
  db.events.put(id, event)
}

// Every order and correction is checked and saved here, once the caller is known to be allowed.
fn save_order(
  staff: Staff,
  edit db: State,
  tx: Tx,
  id: Text,
  take event: state.Event,
  change: Edit<Order>,
  what: Happening,
) -> Order {
  order = change.over(event.order)
  if order == event.order { return order }
  if order.is_empty() and event.is_confirmed {
    fail calls.invalid(
      "A confirmed event needs a finisher. To take it off the scoreboard, reopen it."
    )
  }

  check_on_roster(db, order)
  event.order = order
  check_no_other_finish(staff, db, id, event, event.finisher_ids())
  event.history.push(step(tx, if order.is_empty() { :cleared } else { what }))
  db.events.put(id, event)
  order
}

fn check_on_roster(db: State, order: Order) {
  if not order.all(finisher => db.children.has(finisher.child_id)) {
    fail calls.invalid(
      "One of these children is no longer on the roster. Take them out of the order."
    )
  }
}

fn step(tx: Tx, what: Happening) -> Step { Step { what, staff_id: tx.user_id, at: tx.now } }
