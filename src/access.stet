// Who may see and do what. An export that takes `Staff` has already turned visitors away, and asks
// here about the rest.
import calls
import server/backend { Staff }
import server/private_rows { Private }
import ./roles
import ./state { ChildName, Event, State }

pub fn is_head_judge(staff: Staff) -> Bool { roles.with_rank(staff.role) is :head_judge }

// `doing` finishes the sentence "Only the head judge can…".
pub fn check_head_judge(staff: Staff, doing: Str) {
  if not is_head_judge(staff) { fail calls.forbidden("Only the head judge can {doing}.") }
}

// ## Events

pub fn event(db: State, id: Str) -> Event {
  db.events.get(id) else fail calls.not_found("That event has been deleted.")
}

// ## Children's names

const owner_of_names = "staff"

pub fn for_staff_only(name: ChildName) -> Private<ChildName> { Private(owner_of_names, name) }

// This is the only way to read a child's name, as main.stet claims. It takes a `Staff`, which only
// the server can make, and only for someone who has signed in.
pub fn child_name(_staff: Staff, db: State, id: Str) -> ChildName {
  stored = db.child_names.get(id) else panic("every child has a name")
  stored.read(private_rows.read_as(owner_of_names)) else panic("the staff own every name")
}
