// These tests break each rule on purpose. The mutations never do, so nothing else would notice if a
// rule were weakened or removed.
import ./access { for_staff_only }

type Caller = visitor | teacher | head_judge

const only_staff: List<Caller> = [:teacher, :head_judge]
const only_head_judge: List<Caller> = [:head_judge]

table rank_of(caller: Caller) -> Int {
  :visitor    => 0
  :teacher    => 1
  :head_judge => 5
}

fn small_school() -> State {
  var school = State {}
  school.houses.insert("foxes", House { name: "Foxes", color: :red })
  school.houses.insert("owls", House { name: "Owls", color: :blue })
  put_child(edit school, "ada", "foxes")
  school
}

fn put_child(edit db: State, id: ChildName, house_id: Str) {
  db.children.put(id, Child { class_name: "3A", house_id })
  db.child_names.put(id, for_staff_only(id))
}

// Returns those whom the rules let make this edit to the small school.
fn who_may(make_edit: fn(edit State)) -> List<Caller> {
  before = small_school()
  var after = copy before
  make_edit(edit after)
  Caller.all.filter(caller => {
    var tx = saved_state.fake_tx(caller.name, Moment.epoch(), rank_of(caller))
    saved_state.run_rules(before, after, edit tx)
    tx.broken_rule is none
  })
}

test "only the head judge names the staff" {
  expect who_may(db => db.names.put("teacher", "Ann")) == only_head_judge
}

test "only the head judge sets up the houses" {
  expect who_may(db => db.houses.remove("owls")) == only_head_judge
  hares = House { name: "Hares", color: :green }
  expect who_may(db => db.houses.put(each("foxes", "hares"), hares)) == only_head_judge
}

test "only staff add a child, or mark one as away" {
  expect who_may(db => put_child(edit db, "gus", "owls")) == only_staff
  expect who_may(db => {
    _ = db.children.update("ada", ada => { ada.is_away = true })
  }) == only_staff
}

test "only the head judge renames or moves a child" {
  expect who_may(db => db.child_names.put("ada", for_staff_only("Zoe"))) == only_head_judge
  expect who_may(db => put_child(edit db, "ada", "owls")) == only_head_judge
}

test "nobody can leave a child without a house or a name" {
  expect who_may(db => put_child(edit db, "gus", "nowhere")).is_empty()
  expect who_may(db => db.houses.remove("foxes")).is_empty()
  expect who_may(db => db.child_names.remove("ada")).is_empty()
  expect who_may(db => db.child_names.put("gus", for_staff_only("Gus"))).is_empty()
}

test "only staff add an event" {
  expect who_may(db => db.events.put("new", Event { details: EventDetails { name: "Dash" } }))
    == only_staff
}
