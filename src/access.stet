// Who may see and do what. An export that takes `Staff` has already turned visitors away, and asks
// here about the rest.
import calls
import server/backend { Staff }
import ./roles

pub fn is_head_judge(staff: Staff) -> Bool { roles.with_rank(staff.role) is :head_judge }

// `doing` finishes the sentence "Only the head judge can…".
pub fn check_head_judge(staff: Staff, doing: Str) {
  if not is_head_judge(staff) { fail calls.forbidden("Only the head judge can {doing}.") }
}
