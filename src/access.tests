import server/access_test { Customer }
import server/scenarios { anonymous }
import server/two_worlds
import ./account { head_judge }
import ./main { play }
import ./people { invited, teacher }

// The staff all work on the same data, so this is a test of roles. It finds each export by itself.
test "each route refuses those whom it isn't for" with scenarios {
  set_time_limit(5m)
  access_test.run(play, set_up_staff, [:shared("/*")])
}

// These list what's allowed after `except`, so that a route that's added later is tested too.
const not_for_visitors = """
  /_calls/* except /_calls/account/me /_calls/account/sign_in /_calls/reset/*
  /_calls/session /_calls/sign_out
  """

const not_for_teachers = """
  /_calls/* except /_calls/account/* /_calls/reset/* /_calls/session /_calls/sign_out
  /_calls/houses/list /_calls/children/list /_calls/children/add /_calls/progress/*
  /_calls/events/*
  """

fn set_up_staff(name: Str) -> Customer {
  (judge, colleague, signed_out) = (head_judge(), teacher(name), teacher("old-{name}"))
  expect signed_out.post("/_calls/sign_out", "").status() == 204
  (leaver, leaver_id) = invited("left-{name}", :head_judge)
  judge.send(Server.people.set_disabled(leaver_id, true))
  Customer {
    people: [judge, copy colleague],
    refused: [
      (signed_out, not_for_visitors),
      (leaver, not_for_visitors),
      (colleague, not_for_teachers),
    ],
  }
}

// This plays a scene twice, changing only a secret, and fails if any route then sends an outsider
// something different.
test "only the head judge can tell what a teacher's email address is" with scenarios {
  set_time_limit(5m)
  two_worlds.run(play, worlds => {
    (judge, bo) = (head_judge(), teacher("bo"))
    _ = worlds.secretly_either(
      owner: judge,
      outsiders: [bo, anonymous()],
      () => judge.post_call(Server.people.invite("Ann", "ann@example.com", :teacher)),
      () => judge.post_call(Server.people.invite("Ann", "amy@example.com", :teacher)),
    )
  })
}
