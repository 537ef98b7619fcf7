// These tests break each rule on purpose. The mutations never do, so nothing else would notice if a
// rule were weakened or removed.

type Caller = visitor | teacher | head_judge

const only_head_judge: List<Caller> = [:head_judge]

table rank_of(caller: Caller) -> Int {
  :visitor    => 0
  :teacher    => 1
  :head_judge => 5
}

fn small_school() -> State {
  var school = State {}
  school.houses.insert("foxes", House { name: "Foxes", color: :red })
  school.houses.insert("owls", House { name: "Owls", color: :blue })
  school
}

// Returns those whom the rules let make this edit to the small school.
fn who_may(make_edit: fn(edit State)) -> List<Caller> {
  before = small_school()
  var after = copy before
  make_edit(edit after)
  Caller.all.filter(caller => {
    var tx = saved_state.fake_tx(caller.name, Moment.epoch(), rank_of(caller))
    saved_state.run_rules(before, after, edit tx)
    tx.broken_rule is none
  })
}

test "only the head judge names the staff" {
  expect who_may(db => db.names.put("teacher", "Ann")) == only_head_judge
}

test "only the head judge sets up the houses" {
  expect who_may(db => db.houses.remove("owls")) == only_head_judge
  hares = House { name: "Hares", color: :green }
  expect who_may(db => db.houses.put(each("foxes", "hares"), hares)) == only_head_judge
}
