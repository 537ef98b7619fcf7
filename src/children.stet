// The roster.
import calls { Edit, Seen }
import fields
import unicode
import extra/text_order
import server/backend { Staff, Tx }
import ./access
import ./houses { House }
import ./publishing
import ./spelling
import ./state { ChildName, ClassName, State }

pub data Child { key id: Text, name: ChildName, class_name: ClassName, house: House, is_away: Bool }
pub data Details { name: ChildName, class_name: ClassName, house_id: Text }

pub Child is fields.Fields

// Names as they're pasted from a class list, one on each line.
pub type NameList = Text
  where not it.is_blank() and it.lines().size <= 200, "Enter up to 200 names, one on each line."

fn shown(staff: Staff, db: State, id: Str, saved: state.Child) -> Child {
  Child {
    id,
    name: access.child_name(staff, db, id),
    class_name: saved.class_name,
    house: houses.of_child(db, saved),
    is_away: saved.is_away,
  }
}

fn saved_child(db: State, id: Str) -> state.Child {
  db.children.get(id) else fail calls.not_found("That child is no longer on the roster.")
}

pub fn all(staff: Staff, db: State) -> List<Child> {
  claim is_permutation(result.map(child => child.id), db.children.entries().map(entry => entry.0))
  claim every child in result { db.children.row(child.id)?.is_away == child.is_away }

  roster = db.children.all().to_list().map(((id, child)) => shown(staff, db, id, child))
  prove roster.map(child => child.id) == db.children.entries().map(entry => entry.0)
  sorted = by_name(roster)
  proof permutation_map(sorted, roster, child => child.id)
  sorted
}

// text_order.sort_by gives the same order, but isn't proved to keep everyone.
fn by_name(roster: [Child]) -> List<Child> {
  claim is_permutation(result, roster)

  var keyed = roster.map(child => (text_order.sort_key(child.name), copy child))
  spec unsorted = keyed
  prove unsorted.map(pair => pair.1) == roster
  keyed.sort_by(pair => pair.0[..])
  proof permutation_map(keyed, unsorted, pair => pair.1)
  keyed.map(pair => pair.1)
}

pub fn find(staff: Staff, db: State, id: Str) -> Child { shown(staff, db, id, saved_child(db, id)) }

// If any of the names is refused, none is added.
export mutation add(
  staff: Staff,
  edit db: State,
  edit tx: Tx,
  names: NameList,
  class_name: ClassName,
  house_id: Text,
) {
  published = publishing.all(db)
  for line in names.lines() {
    trimmed = unicode.trim(line)
    if trimmed.is_empty() { continue }
    name = ChildName.of(trimmed) else fail calls.invalid(
      "Put each name on its own line, in up to 60 characters.",
      field: "names",
    )

    publishing.check_child(published, name)
    id = tx.new_id()
    details = checked(staff, db, id, Details { name, class_name, house_id })
    db.children.insert(id, state.Child { class_name: details.class_name, house_id })
    db.child_names.insert(id, access.for_staff_only(name))
  }
}

export mutation update(staff: Staff, edit db: State, id: Text, change: Edit<Details>) -> Details {
  access.check_head_judge(staff, "change a child's name, class or house")
  child = find(staff, db, id)
  current = Details { name: child.name, class_name: child.class_name, house_id: child.house.id }
  new = checked(staff, db, id, change.over(current))
  publishing.check_child(publishing.all(db), new.name)
  db.children.put(id, state.Child {
    class_name: new.class_name,
    house_id: new.house_id,
    is_away: child.is_away,
  })

  db.child_names.put(id, access.for_staff_only(new.name))
  new
}

// This takes a child off the list of those who need a turn. It doesn't affect any points.
export mutation set_away(staff: Staff, edit db: State, id: Text, is_away: Bool) {
  child = find(staff, db, id)
  db.children.put(id, state.Child {
    class_name: child.class_name,
    house_id: child.house.id,
    is_away,
  })
}

export mutation remove(staff: Staff, edit db: State, seen: Seen<Child>) {
  access.check_head_judge(staff, "remove a child")
  child = find(staff, db, seen.value.id)
  seen.check_unchanged(child)
  take_off_roster(edit db, child)
}

pub fn take_off_roster(edit db: State, child: Child) {
  if state.is_a_finisher(db.events, child.id) {
    fail calls.invalid("{child.name} has finished an event. Take them out of its order first.")
  }

  db.children.remove(child.id)
  db.child_names.remove(child.id)
}

// Returns the details to save for the child who has this id, or refuses them.
fn checked(staff: Staff, db: State, id: Str, typed: Details) -> Details {
  _ = houses.find(db, typed.house_id)
  class_name = usual_spelling(db, id, typed.class_name)

  // A child who was on the roster twice could earn the bonus twice, and score six times.
  name_key = spelling.key(typed.name)
  for other in classmates(db, id, class_name) {
    if spelling.key(access.child_name(staff, db, other)) == name_key {
      fail calls.invalid(
        "{typed.name} is already in {class_name}. If that's another child, add an initial."
      )
    }
  }

  Details { ..typed, class_name }
}

// The ids of the other children in a class, however its name is capitalized or spaced.
fn classmates(db: State, id: Str, class_name: Str) -> List<Text> {
  in_class = db.children.all_with_key(it => it.class_key, spelling.key(class_name))
  in_class.keys().filter(other => other != id)
}

// This keeps "3b" from starting a second class beside "3B".
fn usual_spelling(db: State, id: Str, typed: ClassName) -> ClassName {
  others = classmates(db, id, typed)
  saved_child(db, others.first() else return typed).class_name
}
