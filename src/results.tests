import tasks
import server/scenarios { power_loss, start }
import ../share/finishing { Finisher }
import ./main { play }
import ./school { School }

const is_locked = "This event has been confirmed, so only the head judge can change it."

test "a teacher enters and amends an order, but can't confirm or delete it" with scenarios {
  play(() => {
    school = School()
    id = school.entered("Dash", "Ada Cleo")
    school.enter(id, "Cleo Ada")
    confirming = Server.results.confirm(Seen.of(school.event(id)))
    expect school.teacher.send(confirming) fails e
      and e.message == "Only the head judge can confirm an event."
    expect school.delete(id, by: :teacher) fails e
      and e.message == "Only the head judge can delete an event that has been run."
    school.judge.send(confirming)
    expect school.event(id).stage is :confirmed
      and school.event(id).order == school.order("Cleo Ada")
  })
}

test "a teacher can't change a confirmed event in any way" with scenarios {
  play(() => {
    school = School()
    id = school.confirmed("Dash", "Ada Cleo")
    before = school.event(id)
    expect school.enter(id, "Cleo Ada", by: :teacher) fails e and e.message == is_locked
    expect school.correct(id, "Cleo Ada", by: :teacher) fails e and e.message == is_locked
    expect school.reopen(id, by: :teacher) fails e and e.message == is_locked
    expect school.rename(id, "Walk", by: :teacher) fails e and e.message == is_locked
    expect school.delete(id, by: :teacher) fails e and e.message == is_locked
    expect school.event(id) == before
  })
}

test "the head judge corrects a confirmed event, but not to nobody" with scenarios {
  play(() => {
    school = School()
    id = school.confirmed("Dash", "Ada Cleo")
    school.correct(id, "Cleo Ada")
    expect school.event(id).stage is :confirmed
      and school.event(id).order == school.order("Cleo Ada")
    expect school.correct(id, "", reason: "Rain") fails e
      and e.message.starts_with("A confirmed event needs a finisher.")
  })
}

test "a late Confirm doesn't undo a Reopen, and a cleared order can't be confirmed" with scenarios {
  play(() => {
    school = School()
    id = school.entered("Dash", "Ada Cleo")
    confirming = Server.results.confirm(Seen.of(school.event(id)))
    school.judge.send(confirming)
    school.reopen(id)
    expect school.judge.send(confirming) fails e and e.message.contains("changed since you saw it")
    school.enter(id, "")
    expect school.confirm(id) fails e and e.message == "There's no finishing order to confirm."
  })
}

test "of an amendment and a confirmation at the same moment, just one is saved" with scenarios {
  set_time_limit(5m)
  simulate(only: [], () => play(() => {
    school = School()
    id = school.entered("Dash", "Ada Cleo")
    amending = Server.results.enter(id, school.change(id, "Cleo Ada"))
    confirming = Server.results.confirm(Seen.of(school.event(id)))
    _ = tasks.all(
      () => school.teacher.post_call(amending),
      () => school.judge.post_call(confirming),
    )
    outcome = (school.event(id).stage, school.event(id).order)
    expect outcome == (:confirmed, school.order("Ada Cleo"))
      or outcome == (:to_confirm, school.order("Cleo Ada"))
  }))
}

test "a finisher has to be on the roster, and then can't be taken off it" with scenarios {
  play(() => {
    school = School()
    id = school.entered("Dash", "Ada")
    stranger = Edit<Order>.of(school.order("Ada"), [Finisher { child_id: "nobody" }])
    expect school.teacher.send(Server.results.enter(id, stranger)) fails e
      and e.message.contains("no longer on the roster")
    expect school.remove_child("Ada") fails e
      and e.message == "Ada has finished an event. Take them out of its order first."
  })
}

test "a forged call can't put a child in an order twice" with scenarios {
  play(() => {
    school = School()
    id = school.planned("Dash")
    honest = school.teacher.new_call(Server.results.enter(id, school.change(id, "Ada Ben")))
    forged = honest.body.replace(school.child("Ben").id, school.child("Ada").id)
    expect school.teacher.post("/_calls/results/enter", forged)
      .contains("A child can only finish an event once.")
    expect school.event(id).stage is :to_run
  })
}

test "a confirmation outlasts a power cut" with scenarios {
  play(() => {
    school = School()
    id = school.confirmed("Dash", "Ada =Cleo Ben")
    before = school.event(id)
    power_loss()
    start([])
    expect school.event(id) == before
  })
}
