// Nobody is lined up in two heats of one draw. A line-up's key is a child and a draw, so it's
// enough that each one is saved under its own event's draw.
import server/saved_state { Checks }
import ../state { State, draw_of, share_a_draw }

pub fn guard(before: State, after: State, edit checks: Checks) {
  State { events, line_ups, .. } = after
  under_own_draw = line_ups.all_changes(before.line_ups, (spot, _, event_id) => {
    id = event_id else return true
    events.get(id) is some(event) and draw_of(id, event) == spot.1
  })
    and events.all_changes(before.events, (id, old_event, new_event) => {
      was = old_event else return true
      (new_event is some(now) and now.draw_id == was.draw_id)
        or line_ups.count_by(it => it.event, id) == 0
    })

  kept_draws =
    checks.keeps_rule("a line-up's event exists, in the draw that it's saved under", under_own_draw)
  proved require kept_draws
}

// ## For claims

// The guard only looks at what changed. This says the same of all the rows.
pub spec fn is_kept(before: State, after: State) -> Bool {
  if are_under_own_draws(before) { are_under_own_draws(after) }
}

spec fn are_under_own_draws(db: State) -> Bool {
  every spot: (Text, Text) {
    if db.line_ups.row(spot) is some(id) {
      db.events.row(id) is some(event) and (event.draw_id else id) == spot.1
    }
  }
}

// It holds to begin with, in a new store or one from before there were line-ups.
pub proof fn holds_without_line_ups(db: State) {
  require every spot: (Text, Text) { db.line_ups.row(spot) is none }
  claim are_under_own_draws(db)
}

// If a child is lined up in two events, they aren't heats of one draw.
pub proof fn nobody_is_lined_up_twice(db: State, one: (Text, Text), other: (Text, Text)) {
  require are_under_own_draws(db) and one.0 == other.0
  claim if db.line_ups.row(one) is some(id)
      and db.line_ups.row(other) is some(other_id)
      and db.events.row(id) is some(heat)
      and db.events.row(other_id) is some(other_heat) {
    id == other_id or not share_a_draw(heat, other_heat)
  }
}
