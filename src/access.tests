import calls { Seen }
import server/access_test { Customer }
import server/scenarios { TestClient, anonymous }
import server/two_worlds
import ./account { head_judge }
import ./children
import ./houses
import ./main { play }
import ./people { invited, teacher }
import ./school { School }
import ./line_ups

// The staff all work on the same data, so this is a test of roles. It finds each export by itself.
test "each route refuses those whom it isn't for" with scenarios {
  set_time_limit(5m)
  access_test.run(play, set_up_staff, [:shared("/*"), :shared_reply("/_calls/board/current")])
}

// These list what's allowed after `except`, so that a route that's added later is tested too.
const not_for_visitors = """
  /_calls/* except /_calls/account/me /_calls/account/sign_in /_calls/reset/*
  /_calls/session /_calls/sign_out /_calls/board/current
  """

const not_for_teachers = """
  /_calls/* except /_calls/account/* /_calls/reset/* /_calls/session /_calls/sign_out
  /_calls/houses/list /_calls/children/add /_calls/children/set_away /_calls/progress/*
  /_calls/events/* /_calls/results/enter /_calls/sheet/of_event /_calls/board/current
  /_calls/line_ups/* /_calls/draws/*
  """

fn set_up_staff(name: Str) -> Customer {
  (judge, colleague, signed_out) = (head_judge(), teacher(name), teacher("old-{name}"))
  expect signed_out.post("/_calls/sign_out", "").status() == 204
  (leaver, leaver_id) = invited("left-{name}", :head_judge)
  judge.send(Server.people.set_disabled(leaver_id, true))
  hold_events(judge, colleague, name)
  Customer {
    people: [judge, copy colleague],
    refused: [
      (signed_out, not_for_visitors),
      (leaver, not_for_visitors),
      (colleague, not_for_teachers),
    ],
  }
}

// The test can't make up a draw or a finishing order, so this leaves it an event at each stage.
fn hold_events(judge: TestClient, colleague: TestClient, name: Str) {
  color: houses.Color = if name == access_test.names[0] { :red } else { :blue }
  school = School { judge, teacher: colleague }
  school.add_house(name, color)
  judge.send(Server.children.add("{name}1\n{name}2\n{name}3", "3A", school.house_id(name)))
  _ = (school.planned("{name} walk", "09:30"), school.entered("{name} hop", "{name}2"))
  _ = school.drawn("{name} skip", ["3A"], 3)
  id = school.confirmed("{name} dash", "{name}2")
  school.line_up(id, "{name}1 {name}2")
  school.correct(id, "{name}3 {name}2")
  school.reopen(id)
  school.confirm(id)
}

// This plays a scene twice, changing only a secret, and fails if any route then sends an outsider
// something different.
test "only the head judge can tell what a teacher's email address is" with scenarios {
  set_time_limit(5m)
  two_worlds.run(play, worlds => {
    (judge, bo) = (head_judge(), teacher("bo"))
    _ = worlds.secretly_either(
      owner: judge,
      outsiders: [bo, anonymous()],
      () => judge.post_call(Server.people.invite("Ann", "ann@example.com", :teacher)),
      () => judge.post_call(Server.people.invite("Ann", "amy@example.com", :teacher)),
    )
    hold_events(judge, bo, "bo")
  })
}

test "a visitor can't tell what a winner's name or class is" with scenarios {
  set_time_limit(5m)
  two_worlds.run(play, worlds => {
    school = School()
    owls = school.house_id("Owls")
    _ = worlds.secretly_either(
      owner: school.teacher,
      outsiders: [anonymous()],
      () => school.teacher.post_call(Server.children.add("Abe", "3A", owls)),
      () => school.teacher.post_call(Server.children.add("Zuleika", "5C", owls)),
    )
    winner = if school.roster()[0].name == "Abe" { "Abe" } else { "Zuleika" }
    _ = (school.confirmed("Dash", "{winner} =Ada Ben"), school.entered("Toss", winner))
  })
}

test "a visitor can't tell who is lined up" with scenarios {
  set_time_limit(5m)
  two_worlds.run(play, worlds => {
    school = School()
    (id, ada, finn) = (school.planned("Dash"), school.child("Ada"), school.child("Finn"))
    _ = worlds.secretly_either(
      owner: school.teacher,
      outsiders: [anonymous()],
      () => school.teacher.post_call(Server.line_ups.add(id, ada.id)),
      () => school.teacher.post_call(Server.line_ups.add(id, finn.id)),
    )
  })
}
