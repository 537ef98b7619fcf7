// The roster.
import calls { Edit, Seen }
import fields
import unicode
import extra/text_order
import server/backend { Staff, Tx }
import ./access
import ./houses { House }
import ./publishing
import ./rules/roster { is_a_finisher }
import ./spelling
import ./state { ChildName, ClassName, State }

pub data Child { key id: Text, name: ChildName, class_name: ClassName, house: House, is_away: Bool }
pub data Details { name: ChildName, class_name: ClassName, house_id: Text }

pub Child is fields.Fields

// Names as they're pasted from a class list, one on each line.
pub type NameList = Text
  where not it.is_blank() and it.lines().size <= 200, "Enter up to 200 names, one on each line."

fn shown(staff: Staff, db: State, id: Str, saved: state.Child) -> Child {
  Child {
    id,
    name: access.child_name(staff, db, id),
    class_name: saved.class_name,
    house: houses.of_child(db, saved),
    is_away: saved.is_away,
  }
}

fn saved_child(db: State, id: Str) -> state.Child {
  db.children.get(id) else fail calls.not_found("That child is no longer on the roster.")
}

pub fn all(staff: Staff, db: State) -> List<Child> {
  claim is_permutation(result.map(child => child.id), db.children.entries().map(entry => entry.0))
  claim every child in result { db.children.row(child.id)?.is_away == child.is_away }

  roster = db.children.all().to_list().map(((id, child)) => shown(staff, db, id, child))
  prove roster.map(child => child.id) == db.children.entries().map(entry => entry.0)
  sorted = by_name(roster)
  proof permutation_map(sorted, roster, child => child.id)
  sorted
}

// text_order.sort_by gives the same order, but isn't proved to keep everyone.
pub fn by_name(roster: [Child]) -> List<Child> {
  claim is_permutation(result, roster)

  var keyed = roster.map(child => (text_order.sort_key(child.name), copy child))
  spec unsorted = keyed
  prove unsorted.map(pair => pair.1) == roster
  keyed.sort_by(pair => pair.0[..])
  proof permutation_map(keyed, unsorted, pair => pair.1)
  keyed.map(pair => pair.1)
}

pub fn find(staff: Staff, db: State, id: Str) -> Child { shown(staff, db, id, saved_child(db, id)) }

// If any of the names is refused, none is added.
export mutation add(
  staff: Staff,
  edit db: State,
  edit tx: Tx,
  names: NameList,
  class_name: ClassName,
  house_id: Text,
) {
  published = publishing.all(db)
  for line in names.lines() {
    invariant adds_no_namesakes(old db, db)
    invariant publishing.reveals_nobody(old db, db)

    if spelling.child_key(line).is_empty() { continue }
    name = ChildName.of(unicode.trim(line)) else fail calls.invalid(
      "Put each name on its own line, in up to 60 characters.",
      field: "names",
    )

    publishing.check_child(published, name)
    prove every row: Text { not publishing.shows(db, row, name) }
    id = tx.new_id()
    details = checked(staff, db, id, Details { name, class_name, house_id })
    spec before = db
    db.children.insert(id, state.Child { class_name: copy details.class_name, house_id })
    db.child_names.insert(id, access.for_staff_only(name))
    proof a_free_name_is_safe(before, db, id, details)
  }
}

export mutation update(staff: Staff, edit db: State, id: Text, change: Edit<Details>) -> Details {
  access.check_head_judge(staff, "change a child's name, class or house")
  child = find(staff, db, id)
  current = Details { name: child.name, class_name: child.class_name, house_id: child.house.id }
  new = checked(staff, db, id, change.over(current))
  publishing.check_child(publishing.all(db), new.name)
  prove every row: Text { not publishing.shows(db, row, new.name) }
  db.children.put(id, state.Child {
    class_name: new.class_name,
    house_id: new.house_id,
    is_away: child.is_away,
  })

  db.child_names.put(id, access.for_staff_only(new.name))
  proof a_free_name_is_safe(old db, db, id, new)
  new
}

// This takes a child off the list of those who need a turn. It doesn't affect any points.
export mutation set_away(staff: Staff, edit db: State, id: Text, is_away: Bool) {
  child = find(staff, db, id)
  db.children.put(id, state.Child {
    class_name: child.class_name,
    house_id: child.house.id,
    is_away,
  })
}

export mutation remove(staff: Staff, edit db: State, seen: Seen<Child>) {
  access.check_head_judge(staff, "remove a child")
  child = find(staff, db, seen.value.id)
  seen.check_unchanged(child)
  take_off_roster(edit db, child)
}

pub fn take_off_roster(edit db: State, child: Child) {
  if is_a_finisher(db.events, child.id) {
    fail calls.invalid("{child.name} has finished an event. Take them out of its order first.")
  }

  db.children.remove(child.id)
  db.child_names.remove(child.id)
  _ = db.line_ups.remove_range(:under(child.id))
}

// Returns the details to save for the child who has this id, or refuses them.
fn checked(staff: Staff, db: State, id: Str, typed: Details) -> Details {
  _ = houses.find(db, typed.house_id)
  class_name = usual_spelling(db, id, typed.class_name)

  // A child who was on the roster twice could earn the bonus twice, and score six times.
  if is_taken(staff, db, id, typed.name, class_name) {
    fail calls.invalid(
      "{typed.name} is already in {class_name}. If that's another child, add an initial."
    )
  }

  Details { ..typed, class_name }
}

fn is_taken(staff: Staff, db: State, id: Str, name: ChildName, class_name: ClassName) -> Bool {
  claim result or is_free(db, id, name, class_name)

  name_key = spelling.child_key(name)
  for other in classmates(db, id, class_name) {
    if spelling.child_key(access.child_name(staff, db, other)) == name_key { return true }
  }

  false
}

// The ids of the other children in a class, however its name is capitalized or spaced.
fn classmates(db: State, id: Str, class_name: Str) -> List<Text> {
  claim every other: Text {
    if other != id
        and db.children.row(other) is some(child)
        and spelling.are_one_class(child.class_name, class_name) {
      result.has(other)
    }
  }

  in_class = db.children.all_with_key(it => it.class_key, spelling.class_or_house_key(class_name))
  in_class.keys().filter(other => other != id)
}

// This keeps "3b" from starting a second class beside "3B".
fn usual_spelling(db: State, id: Str, typed: ClassName) -> ClassName {
  others = classmates(db, id, typed)
  saved_child(db, others.first() else return typed).class_name
}

// ## For claims

// No change gives a class the same name twice.
pub spec fn adds_no_namesakes(before: State, after: State) -> Bool {
  every one: Text {
    every other: Text {
      if are_namesakes(after, one, other) { are_namesakes(before, one, other) }
    }
  }
}

spec fn are_namesakes(db: State, one: Str, other: Str) -> Bool {
  name = access.saved_name(db, one) else return false
  one != other
    and db.children.row(one) is some(child)
    and goes_by(db, other, name, child.class_name)
}

spec fn is_free(db: State, id: Str, name: ChildName, class_name: ClassName) -> Bool {
  every other: Text { other == id or not goes_by(db, other, name, class_name) }
}

spec fn goes_by(db: State, id: Str, name: ChildName, class_name: ClassName) -> Bool {
  saved = access.saved_name(db, id) else return false
  child = db.children.row(id) else return false
  spelling.are_one_child(saved, name) and spelling.are_one_class(child.class_name, class_name)
}

proof fn a_free_name_is_safe(before: State, after: State, id: Text, details: Details) {
  require is_free(before, id, details.name, details.class_name)
  require after.children.differs_only_at(before.children, id)
  require after.child_names.differs_only_at(before.child_names, id)
  require access.saved_name(after, id) == details.name
  require after.children.row(id)?.class_name == details.class_name
  claim adds_no_namesakes(before, after)

  prove every other: Text {
    other == id or access.saved_name(after, other) == access.saved_name(before, other)
  }

  prove every other: Text { not are_namesakes(after, id, other) }
  prove every other: Text { not are_namesakes(after, other, id) }
}
