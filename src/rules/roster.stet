// Every child on the roster is in a house, and whoever finishes or is lined up is on it.
import server/saved_state { Checks }
import server/store
import ../state { Event, State }

pub fn guard_houses(before: State, after: State, edit checks: Checks) {
  State { houses, children, .. } = after
  in_a_house = children.all_new_values(
    before.children,
    child => child.house_id,
    id => houses.has(id),
  )
    and houses.all_changes(before.houses, (id, _, _) => {
      houses.has(id) or children.count_by(it => it.house, id) == 0
    })

  kept_in_a_house = checks.keeps_rule("every child is in a house that exists", in_a_house)
  proved require kept_in_a_house
}

pub fn guard_finishers(before: State, after: State, edit checks: Checks) {
  State { children, events, .. } = after
  on_the_roster = events.all_new_values(
    before.events,
    event => event.order,
    order => order.all(finisher => children.has(finisher.child_id)),
  )
    and children.all_changes(
      before.children,
      (id, _, _) => children.has(id) or not is_a_finisher(events, id),
    )
  kept_finishers = checks.keeps_rule("every finisher is on the roster", on_the_roster)
  proved require kept_finishers
}

pub fn is_a_finisher(events: store.Table<Text, Event>, child_id: Str) -> Bool {
  events.all().values().any(event => event.has_finisher(child_id))
}

pub fn guard_line_ups(before: State, after: State, edit checks: Checks) {
  State { children, line_ups, .. } = after
  lined_up_from_roster = line_ups.all_changes(
    before.line_ups,
    (spot, _, event_id) => event_id is none or children.has(spot.0),
  )
    and children.all_changes(
      before.children,
      (id, _, _) => children.has(id) or line_ups.count_under(id) == 0,
    )
  kept_lined_up =
    checks.keeps_rule("everyone who is lined up is on the roster", lined_up_from_roster)
  proved require kept_lined_up
}
