// Who may see and do what. An export that takes `Staff` has already turned visitors away, and asks
// here about the rest.
import calls
import server/backend { Staff }
import server/private_rows { Private }
import ./roles
import ./state { ChildName, Event, Stage, State }

pub fn is_head_judge(staff: Staff) -> Bool { roles.with_rank(staff.role) is :head_judge }

// `doing` finishes the sentence "Only the head judge can…".
pub fn check_head_judge(staff: Staff, doing: Str) {
  if not is_head_judge(staff) { fail calls.forbidden("Only the head judge can {doing}.") }
}

// ## Events

pub fn event(db: State, id: Str) -> Event {
  db.events.get(id) else fail calls.not_found("That event has been deleted.")
}

pub type EventAction = edit_details | delete | enter | confirm | correct | reopen | line_up

// Says why an action is refused, or none if it isn't. The first row that matches wins.
table refusal(action: EventAction, stage: Stage, was_confirmed: Bool, by_head_judge: Bool) -> Str? {
  :confirm            | _                      | _    | false => "Only the head judge can confirm an event."
  _                   | :confirmed             | _    | false => "This event has been confirmed, so only the head judge can change it."
  :confirm            | :to_run                | _    | _     => "There's no finishing order to confirm."
  :confirm or :enter  | :confirmed             | _    | _     => "This event has already been confirmed."
  :correct or :reopen | :to_run or :to_confirm | _    | _     => "This event is no longer confirmed."
  :delete             | :to_confirm            | _    | false => "Only the head judge can delete an event that has been run."
  :delete             | :to_run                | true | false => "Only the head judge can delete an event that has been confirmed."
  _                   | _                      | _    | _     => none
}

fn refusal_for(staff: Staff, saved: Event, action: EventAction) -> Str? {
  refusal(action, saved.stage(), saved.has_been_confirmed(), is_head_judge(staff))
}

// The page asks this, so that it offers only what the server would allow.
pub fn allowed_actions(staff: Staff, saved: Event) -> List<EventAction> {
  EventAction.all.filter(action => refusal_for(staff, saved, action) is none)
}

// Returns the event if `staff` may do `action` to it, and otherwise tells them why not.
pub fn event_for(staff: Staff, db: State, id: Str, action: EventAction) -> Event {
  saved = event(db, id)
  if refusal_for(staff, saved, action) is some(reason) { fail calls.forbidden(reason) }

  saved
}

// Moving a child to another heat also changes the one that they leave.
pub fn may_move(staff: Staff, former: Event) -> Bool {
  refusal_for(staff, former, :line_up) is none
}

pub fn check_may_move(staff: Staff, name: ChildName, former: Event) {
  if may_move(staff, former) { return }
  fail calls.forbidden(
    "{name} is lined up in “{former.details.name}”, which has been confirmed, so only the head judge can move them."
  )
}

// A teacher may delete a draw's orders along with it, but nothing that the head judge has
// confirmed.
pub fn check_may_delete_draw(staff: Staff, heats: [(Text, Event)]) {
  (_, heat) = heats.first_where(((_, it)) => bars_deleting_draw(staff, it)) else return
  fail calls.forbidden(
    "“{heat.details.name}” has been confirmed, so only the head judge can delete the whole draw."
  )
}

pub fn bars_deleting_draw(staff: Staff, heat: Event) -> Bool {
  not is_head_judge(staff) and (heat.is_confirmed or heat.has_been_confirmed())
}

// ## Children's names

const owner_of_names = "staff"

pub fn for_staff_only(name: ChildName) -> Private<ChildName> { Private(owner_of_names, name) }

// This is the only way to read a child's name, as main.stet claims. It takes a `Staff`, which only
// the server can make, and only for someone who has signed in.
pub fn child_name(_staff: Staff, db: State, id: Str) -> ChildName {
  claim saved_name(db, id) == result

  stored = db.child_names.get(id) else panic("every child has a name")
  stored.read(private_rows.read_as(owner_of_names)) else panic("the staff own every name")
}

// This lets a claim speak of a saved name. Code can't call it.
pub spec fn saved_name(db: State, id: Str) -> ChildName? {
  if id.size > Size.max_items() { return none }  // Only a proof's text can be this long.
  stored = db.child_names.row(id) else return none
  stored.read(private_rows.read_as(owner_of_names))
}
