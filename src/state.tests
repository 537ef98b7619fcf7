// These tests break each rule on purpose. The mutations never do, so nothing else would notice if a
// rule were weakened or removed.
import ../share/finishing { Finisher }
import ./access { for_staff_only }

type Caller = visitor | teacher | head_judge

const only_staff: List<Caller> = [:teacher, :head_judge]
const only_head_judge: List<Caller> = [:head_judge]

table rank_of(caller: Caller) -> Int {
  :visitor    => 0
  :teacher    => 1
  :head_judge => 5
}

fn small_school() -> State {
  var school = State {}
  school.houses.insert("foxes", House { name: "Foxes", color: :red })
  school.houses.insert("owls", House { name: "Owls", color: :blue })
  put_child(edit school, "ada", "foxes")
  put_child(edit school, "ben", "foxes")
  school.events.insert("entered", won_by("ada", is_confirmed: false))
  school.events.insert("confirmed", won_by("ada", is_confirmed: true))
  school.events.insert("reopened", with_history([:entered, :confirmed, :reopened, :cleared]))
  school.events.insert("cleared", with_history([:entered, :cleared]))
  put_child(edit school, "cleo", "foxes")
  for id in ["entered", "confirmed"] { school.line_ups.insert(("cleo", id), id) }
  school
}

fn with_history(happenings: [Happening], staff_id: Str = "ann") -> Event {
  Event {
    details: EventDetails { name: "Dash" },
    history: happenings.map(what => Step { what, staff_id, at: Moment.epoch() }),
  }
}

fn won_by(child_id: Str, is_confirmed: Bool) -> Event {
  Event { details: EventDetails { name: "Dash" }, order: [Finisher { child_id }], is_confirmed }
}

fn put_child(edit db: State, id: ChildName, house_id: Str) {
  db.children.put(id, Child { class_name: "3A", house_id })
  db.child_names.put(id, for_staff_only(id))
}

// Returns those whom the rules let make this edit to the small school.
fn who_may(make_edit: fn(edit State)) -> List<Caller> {
  before = small_school()
  var after = copy before
  make_edit(edit after)
  Caller.all.filter(caller => {
    var tx = saved_state.fake_tx(caller.name, Moment.epoch(), rank_of(caller))
    saved_state.run_rules(before, after, edit tx)
    tx.broken_rule is none
  })
}

test "only the head judge names the staff" {
  expect who_may(db => db.names.put("teacher", "Ann")) == only_head_judge
}

test "only the head judge sets up the houses" {
  expect who_may(db => db.houses.remove("owls")) == only_head_judge
  hares = House { name: "Hares", color: :green }
  expect who_may(db => db.houses.put(each("foxes", "hares"), hares)) == only_head_judge
}

test "only staff add a child, or mark one as away" {
  expect who_may(db => put_child(edit db, "gus", "owls")) == only_staff
  expect who_may(db => {
    _ = db.children.update("ada", ada => { ada.is_away = true })
  }) == only_staff
}

test "only the head judge renames or moves a child" {
  expect who_may(db => db.child_names.put("ada", for_staff_only("Zoe"))) == only_head_judge
  expect who_may(db => put_child(edit db, "ada", "owls")) == only_head_judge
}

test "nobody can leave a child without a house or a name" {
  expect who_may(db => put_child(edit db, "gus", "nowhere")).is_empty()
  expect who_may(db => db.houses.remove("foxes")).is_empty()
  expect who_may(db => db.child_names.remove("ada")).is_empty()
  expect who_may(db => db.child_names.put("gus", for_staff_only("Gus"))).is_empty()
}

test "only staff add an event" {
  expect who_may(db => db.events.put("new", Event { details: EventDetails { name: "Dash" } }))
    == only_staff
}

test "a teacher can amend an event, but only the head judge confirms one" {
  expect who_may(db => db.events.put("entered", won_by("ben", is_confirmed: false))) == only_staff
  confirmed = won_by("ada", is_confirmed: true)
  expect who_may(db => db.events.put(each("entered", "new"), confirmed)) == only_head_judge
}

test "only the head judge changes a confirmed event" {
  changed = each(won_by("ben", is_confirmed: true), won_by("ada", is_confirmed: false))
  expect who_may(db => db.events.put("confirmed", changed)) == only_head_judge
  expect who_may(db => {
    db.events.remove("confirmed")
    db.line_ups.remove(("cleo", "confirmed"))
  }) == only_head_judge
}

test "only the head judge removes or rewrites the history of an event that has been confirmed" {
  expect who_may(db => db.events.remove("reopened")) == only_head_judge
  rewritten = each(
    with_history([]),
    with_history([:entered, :confirmed, :reopened]),
    with_history([:entered, :cleared, :entered, :cleared, :entered]),
    with_history([:entered, :confirmed, :reopened, :cleared], staff_id: "bo"),
  )
  expect who_may(db => db.events.put("reopened", rewritten)) == only_head_judge
}

test "a teacher can add to a reopened event's history, or remove one that was never confirmed" {
  longer = with_history([:entered, :confirmed, :reopened, :cleared, :entered])
  expect who_may(db => db.events.put("reopened", longer)) == only_staff
  expect who_may(db => db.events.remove("cleared")) == only_staff
}

fn remove_child(edit db: State, id: Str) {
  db.children.remove(id)
  db.child_names.remove(id)
}

test "every finisher is on the roster" {
  expect who_may(db => db.events.put("new", won_by("gus", is_confirmed: false))).is_empty()
  expect who_may(db => remove_child(edit db, "ada")).is_empty()
  expect who_may(db => remove_child(edit db, "ben")) == only_head_judge
}

test "only staff change a line-up, and only the head judge changes a confirmed one" {
  (id, allowed) = each(("entered", only_staff), ("confirmed", only_head_judge))
  expect who_may(db => db.line_ups.put(("ben", id), id)) == allowed
  expect who_may(db => db.line_ups.remove(("cleo", id))) == allowed
}

test "everyone who is lined up is on the roster" {
  expect who_may(db => db.line_ups.put(("gus", "entered"), "entered")).is_empty()
  expect who_may(db => remove_child(edit db, "cleo")).is_empty()
}

test "a line-up's event exists, in the draw that it's saved under" {
  expect who_may(db => db.line_ups.put(("ben", "gone"), "gone")).is_empty()
  expect who_may(db => db.line_ups.put(("cleo", "another"), "entered")).is_empty()
  expect who_may(db => db.events.remove("entered")).is_empty()
  expect who_may(db => {
    _ = db.events.update("entered", event => { event.draw_id = "another" })
  }).is_empty()
}

test "nobody finishes two heats of one draw" {
  (draw_id, winner, allowed) = each(
    ("sacks", "ada", List<Caller>()),
    ("sacks", "ben", only_staff),
    ("spoons", "ada", only_staff),
  )
  expect who_may(db => {
    db.events.put("one", Event { ..won_by("ada", is_confirmed: false), draw_id: "sacks" })
    db.events.put("two", Event { ..won_by(winner, is_confirmed: false), draw_id })
  }) == allowed
}
