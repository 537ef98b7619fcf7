// Nobody finishes two heats of one draw. One search serves both the refusal that staff see and the
// guard on every save, and the proof covers all the saved rows.
import calls
import server/backend { Staff }
import server/saved_state { Checks }
import server/store
import ../access
import ../state { Event, EventName, State, share_a_draw }

// Refuses any of these children who is in the order of another heat of this event's draw.
pub fn check_no_other_finish(staff: Staff, db: State, id: Str, event: Event, child_ids: [Text]) {
  found = finish_in_another_heat(db.events, id, event, child_ids) else return
  name = access.child_name(staff, db, found.child_id)
  fail calls.invalid(
    "{name} has already finished “{found.heat_name}”, so can't be in this heat too."
  )
}

pub fn guard(before: State, after: State, edit checks: Checks) {
  one_heat_each = after.events.all_changes(before.events, (id, old_event, new_event) => {
    event = new_event else return true
    if old_event is some(was) and was.order == event.order and was.draw_id == event.draw_id {
      return true
    }

    finish_in_another_heat(after.events, id, event, event.finisher_ids()) is none
  })

  kept_heats = checks.keeps_rule("nobody finishes two heats of one draw", one_heat_each)
  proved require kept_heats
}

data Finish { child_id: Text, heat_name: EventName }

// Finds one of these children in the order of another heat of this event's draw.
fn finish_in_another_heat(
  events: store.Table<Text, Event>,
  id: Str,
  event: Event,
  child_ids: [Text],
) -> Finish? {
  claim (result is none) == every other_id: Text {
    if other_id != id and events.row(other_id) is some(other) and share_a_draw(event, other) {
      every child_id in child_ids { not other.has_finisher(child_id) }
    }
  }

  if event.draw_id is none or child_ids.is_empty() { return none }
  program = events.all().to_list()
  for at, (other_id, other) in program {
    invariant every done in program[..at] {
      if done.0 != id and share_a_draw(event, done.1) {
        every it in child_ids { not done.1.has_finisher(it) }
      }
    }

    if other_id == id or other.draw_id != event.draw_id { continue }
    child_id = child_ids.first_where(it => other.has_finisher(it)) else continue
    prove events.row(other_id) == other and share_a_draw(event, other)
    return Finish { child_id, heat_name: other.details.name }
  }

  none
}

// ## For claims

// The guard only looks at what changed. This says the same of all the rows.
pub spec fn is_kept(before: State, after: State) -> Bool {
  if finishes_one_heat_each(before) { finishes_one_heat_each(after) }
}

spec fn finishes_one_heat_each(db: State) -> Bool {
  every id: Text {
    if db.events.row(id) is some(event) { shares_no_finisher(db, id, event) }
  }
}

spec fn shares_no_finisher(db: State, id: Text, event: Event) -> Bool {
  every other_id: Text {
    if other_id != id and db.events.row(other_id) is some(other) and share_a_draw(event, other) {
      every finisher in event.order { not other.has_finisher(finisher.child_id) }
    }
  }
}

// It holds to begin with, in a new store or one from before there were draws.
pub proof fn holds_without_draws(db: State) {
  require every id: Text {
    if db.events.row(id) is some(event) { event.draw_id is none }
  }

  claim finishes_one_heat_each(db)
}
