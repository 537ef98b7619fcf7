// Who may change each table. src/access.stet refuses people first and tells them why, so these only
// stop a mutation that forgot to ask it.
import server/saved_state { Tx }
import ../roles { Role }
import ../state { State }

fn is_staff(tx: Tx) -> Bool { tx.role >= Role.teacher.rank() }
fn is_head_judge(tx: Tx) -> Bool { tx.role >= Role.head_judge.rank() }

pub fn guard_set_up(before: State, after: State, edit tx: Tx) {
  State { names, houses, .. } = after
  names_stay = names.all_changes(before.names, (_, _, _) => false)
  kept_names = tx.keeps_rule("only the head judge names the staff", is_head_judge(tx) or names_stay)
  proved require kept_names

  houses_stay = houses.all_changes(before.houses, (_, _, _) => false)
  kept_houses =
    tx.keeps_rule("only the head judge sets up the houses", is_head_judge(tx) or houses_stay)
  proved require kept_houses
}

pub fn guard_roster(before: State, after: State, edit tx: Tx) {
  State { children, child_names, .. } = after
  roster_stays = children.all_changes(before.children, (_, _, _) => false)
    and child_names.all_changes(before.child_names, (_, _, _) => false)
  kept_roster = tx.keeps_rule("only staff change the roster", is_staff(tx) or roster_stays)
  proved require kept_roster

  // Otherwise a teacher could change who won a confirmed event, or which house its points go to.
  stay_who_they_are = child_names.all_old_rows(before.child_names, _ => false)
    and children.all_changes(before.children, (_, old_child, new_child) => {
      was = old_child else return true
      new_child is some(now) and now.house_id == was.house_id and now.class_name == was.class_name
    })

  kept_children = tx.keeps_rule(
    "only the head judge renames, moves or removes a child",
    is_head_judge(tx) or stay_who_they_are,
  )
  proved require kept_children
}

pub fn guard_events(before: State, after: State, edit tx: Tx) {
  State { events, .. } = after
  events_stay = events.all_changes(before.events, (_, _, _) => false)
  kept_events = tx.keeps_rule("only staff change events", is_staff(tx) or events_stay)
  proved require kept_events

  none_confirmed = events.all_new_values(
    before.events,
    event => event.is_confirmed,
    is_confirmed => not is_confirmed,
  )
  kept_confirming =
    tx.keeps_rule("only the head judge confirms an event", is_head_judge(tx) or none_confirmed)
  proved require kept_confirming

  confirmed_stay = events.all_old_rows(before.events, event => not event.is_confirmed)
  kept_confirmed = tx.keeps_rule(
    "only the head judge changes a confirmed event",
    is_head_judge(tx) or confirmed_stay,
  )
  proved require kept_confirmed
}

pub fn guard_histories(before: State, after: State, edit tx: Tx) {
  histories_only_grow = after.events.all_changes(before.events, (_, old_event, new_event) => {
    was = old_event else return true
    not was.has_been_confirmed()
      or (new_event is some(now) and now.history.starts_with(was.history))
  })

  kept_histories = tx.keeps_rule(
    "only the head judge removes or rewrites the history of an event that has been confirmed",
    is_head_judge(tx) or histories_only_grow,
  )
  proved require kept_histories
}

pub fn guard_line_ups(before: State, after: State, edit tx: Tx) {
  State { events, line_ups, .. } = after
  line_ups_stay = line_ups.all_changes(before.line_ups, (_, _, _) => false)
  kept_line_ups = tx.keeps_rule("only staff change line-ups", is_staff(tx) or line_ups_stay)
  proved require kept_line_ups

  confirmed_line_ups_stay = line_ups.all_old_rows(
    before.line_ups,
    id => events.get(id)?.is_confirmed != true,
  )
    and line_ups.all_new_values(
      before.line_ups,
      id => id,
      id => events.get(id)?.is_confirmed != true,
    )
  kept_confirmed_line_ups = tx.keeps_rule(
    "only the head judge changes a confirmed event's line-up",
    is_head_judge(tx) or confirmed_line_ups_stay,
  )
  proved require kept_confirmed_line_ups
}
