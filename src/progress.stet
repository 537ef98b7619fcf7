// How each child's day is going.
import server/backend { Staff }
import ./access
import ./children { Child }
import ./state { State }

pub data ChildPage { child: Child, may_edit: Bool }

export query of_child(staff: Staff, db: State, id: Text) -> ChildPage {
  ChildPage { child: children.find(staff, db, id), may_edit: access.is_head_judge(staff) }
}
