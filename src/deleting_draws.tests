// Deleting a whole draw. Most scenes start with "Sack race" drawn for 3A, in three heats.
import calls { Edit, Seen }
import tasks
import server/scenarios { TestClient, anonymous, kill, start }
import ./board { totals }
import ./children
import ./draws { Deletion }
import ./events { Details }
import ./main { play }
import ./progress
import ./results
import ./school { School }
import ./set_up
import ./state

fn three_heats() -> (School, List<Text>) {
  school = School.red_and_blue()
  (school, school.drawn("Sack race", ["3A"], 3))
}

fn ask(person: TestClient, heat_id: Str) -> Seen<Deletion> {
  Seen.of(person.send(Server.draws.deletion(heat_id)))
}

fn delete_draw(person: TestClient, heat_id: Str) {
  person.send(Server.draws.remove(ask(person, heat_id)))
}

fn rename(school: School, id: Str, name: state.EventName) {
  renaming = Edit.of(school.event(id).details, Details { name })
  _ = school.teacher.send(Server.events.update(id, renaming))
}

fn delete_singly(school: School, id: Str) {
  school.judge.send(Server.events.remove(Seen.of(school.event(id))))
}

// The first names of the children who need a turn.
fn waiting(school: School) -> Text {
  school.teacher.send(Server.progress.everyone())
    .filter(row => row.participation is :waiting)
    .map(row => Text(row.child.name.cut(' ').0))
    .join(" ")
}

test "a renamed heat goes with its draw, and events with the same name stay" with scenarios {
  restarts = each(false, true)
  play(() => {
    (school, heats) = three_heats()
    rename(school, heats[0], "First sacks")
    others = school.drawn("Sack race", ["3A", "3B"], 4) + [school.planned("Sack race, heat 4")]
    school.line_up(others[2], "Hana")
    before = others.map(id => (school.event(id), school.lined_up(id)))
    delete_draw(school.teacher, heats[2])
    if restarts {
      kill()
      start([])
    }

    expect school.program().map(event => (event, school.lined_up(event.id))) == before
    expect heats.all(id => school.lined_up(id) == "")
  })
}

test "another event keeps its points and turns when a draw is deleted" with scenarios {
  play(() => {
    (school, heats) = three_heats()
    _ = school.confirmed("Beanbag throw", "Ada Esme")
    expect totals() == ["1 Red 15", "2 Blue 12"]
    delete_draw(school.teacher, heats[0])
    expect totals() == ["1 Red 15", "2 Blue 12"]
    expect waiting(school) == "Ben Cleo Dev Finn Gus Hana"
  })
}

test "49 heats go in one deletion, and can be drawn again from 1" with scenarios {
  play(() => {
    school = School.red_only()
    for child in school.roster() { school.judge.send(Server.children.remove(Seen.of(child))) }
    classes: List<state.ClassName> = List.filled_by(14, n => state.ClassName("Room {n}"))
    for class_name in classes {
      names = List.filled_by(28, n => "Pupil{n}").join("\n")
      school.judge.send(Server.children.add(names, class_name, school.foxes))
    }

    (roster, heats) = (school.roster(), school.drawn("Dash", classes, 8))
    expect roster.size == 392 and heats.size == 49
    delete_draw(school.teacher, heats[20])
    expect school.program().is_empty() and school.roster() == roster
    _ = school.drawn("Dash", classes, 8)
    expect school.program().map(it => Text(it.details.name))
      == List.filled_by(49, at => "Dash, heat {at + 1}")
  })
}

// ## Who may

test "a visitor can't delete a draw" with scenarios {
  play(() => {
    (school, heats) = three_heats()
    expect anonymous().send(Server.draws.remove(ask(school.teacher, heats[0]))) fails e
      and e.kind is :signed_out
    expect school.program().size == 3
  })
}

const was_judged =
  "“Sack race, heat 3” has been confirmed, so only the head judge can delete the whole draw."

test "only the head judge deletes a draw once one of its heats has been confirmed" with scenarios {
  (is_reopened, is_cleared) = each((false, false), (true, false), (true, true))
  play(() => {
    (school, heats) = three_heats()
    school.enter(heats[2], "Ada Esme")
    school.confirm(heats[2])
    if is_reopened {
      school.judge.send(Server.results.reopen(Seen.of(school.event(heats[2]))))
    }

    if is_cleared { school.enter(heats[2], "") }
    before = school.program()
    expect ask(school.teacher, heats[0]) fails e and e.message == was_judged
    expect school.teacher.send(Server.draws.remove(ask(school.judge, heats[0]))) fails e
      and e.kind is :forbidden
      and e.message == was_judged
    expect school.program() == before

    delete_draw(school.judge, heats[0])
    expect school.program().is_empty() and totals() == ["1 Red 0", "1 Blue 0"]
  })
}

test "a teacher deletes a draw that was confirmed on an earlier field day" with scenarios {
  play(() => {
    (school, heats) = three_heats()
    school.enter(heats[2], "Ada Esme")
    school.confirm(heats[2])
    contents = school.judge.send(Server.set_up.overview()).contents
    school.judge.send(Server.set_up.start_over(Seen.of(contents), :results))
    delete_draw(school.teacher, heats[0])
    expect school.program().is_empty()
  })
}

test "a teacher can't delete a lone event that has been run by calling it a draw" with scenarios {
  play(() => {
    (school, heats) = three_heats()
    draw_id = ask(school.teacher, heats[2]).value.draw_id
    for id in heats[..2] { delete_singly(school, id) }
    school.enter(heats[2], "Ada")
    by_hand = school.entered("Toss", "Ada")
    for (id, its_draw, why) in [
      (heats[2], draw_id, "This event has no other heats to delete with it."),
      (by_hand, by_hand, "That draw has already been deleted."),
    ] {
      expect ask(school.teacher, id) fails e and e.message.contains("no other heats")
      forged = Seen.of(Deletion { draw_id: its_draw, heats: [school.event(id)] })
      expect school.teacher.send(Server.draws.remove(forged)) fails e and e.message == why
    }

    expect school.program().size == 2
  })
}

// ## Changes since the question

const has_changed = "This draw has changed since you were asked, so nothing was deleted."

type Meanwhile = renamed | amended | cleared | entered_and_cleared | one_gone | two_gone | confirmed

test "nothing is deleted if a heat has changed or gone since the question" with scenarios {
  meanwhile = each(Meanwhile.all)
  play(() => {
    (school, heats) = three_heats()
    school.enter(heats[2], "Ada Esme")
    seen = ask(school.judge, heats[0])
    match meanwhile {
      :renamed => rename(school, heats[2], "Last sacks")
      :amended => school.enter(heats[2], "Esme Ada")
      :cleared => school.enter(heats[2], "")
      :entered_and_cleared => for names in ["Ben", ""] { school.enter(heats[1], names) }
      :one_gone => delete_singly(school, heats[0])
      :two_gone => for id in heats[1..] { delete_singly(school, id) }
      :confirmed => school.confirm(heats[2])
    }

    before = school.program().map(event => (event, school.lined_up(event.id)))
    expect school.judge.send(Server.draws.remove(seen)) fails e and e.message == has_changed
    expect school.program().map(event => (event, school.lined_up(event.id))) == before
  })
}

test "a change to a line-up, or to another event, doesn't stop the deletion" with scenarios {
  play(() => {
    (school, heats) = three_heats()
    seen = ask(school.teacher, heats[0])
    school.line_up(heats[1], "Ada Ben Esme Hana")
    school.judge.send(Server.children.remove(Seen.of(school.child("Gus"))))
    toss = school.confirmed("Toss", "Ada")
    school.teacher.send(Server.draws.remove(seen))
    expect school.program().map(it => it.id) == [toss] and school.lined_up(heats[1]) == ""
  })
}

test "of a deletion and an order that are sent at the same moment, just one is saved"
    with scenarios {
  set_time_limit(5m)
  simulate(only: [], () => play(() => {
    school = School()
    heats = school.drawn("Dash", ["3A"], 3)
    (seen, order) = (ask(school.teacher, heats[0]), school.change(heats[1], "Ada"))
    (deleting, entering) = tasks.all(
      () => school.teacher.post_call(Server.draws.remove(seen)),
      () => school.judge.post_call(Server.results.enter(heats[1], order)),
    )
    is_deleted = deleting.status() < 300
    expect is_deleted != (entering.status() < 300)
    expect school.program().map(it => it.order.size) == if is_deleted { [] } else { [0, 1] }
  }))
}
