// Deleting a whole draw. Most scenes start with "Sack race" drawn for 3A, in three heats.
import calls { Edit, Seen }
import tasks
import test_tabs { BrowserTab, css, open_tab }
import server/scenarios { TestClient, anonymous, kill, start, wait }
import ./draws { Deletion }
import ./main { play }
import ./progress
import ./results
import ./school { School, totals }
import ./state

fn three_heats() -> (School, List<Text>) {
  school = School.red_and_blue()
  (school, school.drawn("Sack race", ["3A"], 3))
}

fn ask(person: TestClient, heat_id: Str) -> Seen<Deletion> {
  Seen.of(person.send(Server.draws.deletion(heat_id)))
}

fn delete_draw(person: TestClient, heat_id: Str) {
  person.send(Server.draws.remove(ask(person, heat_id)))
}

// The first names of the children who need a turn.
fn waiting(school: School) -> Text {
  school.teacher.send(Server.progress.everyone())
    .filter(row => row.participation is :waiting)
    .map(row => Text(row.child.name.cut(' ').0))
    .join(" ")
}

test "a renamed heat goes with its draw, and events with the same name stay" with scenarios {
  restarts = each(false, true)
  play(() => {
    (school, heats) = three_heats()
    school.rename(heats[0], "First sacks")
    others = school.drawn("Sack race", ["3A", "3B"], 4) + [school.planned("Sack race, heat 4")]
    school.line_up(others[2], "Hana")
    before = others.map(id => (school.event(id), school.lined_up(id)))
    delete_draw(school.teacher, heats[2])
    if restarts {
      kill()
      start([])
    }

    expect school.program().map(event => (event, school.lined_up(event.id))) == before
    expect heats.all(id => school.lined_up(id) == "")
  })
}

test "another event keeps its points and turns when a draw is deleted" with scenarios {
  play(() => {
    (school, heats) = three_heats()
    _ = school.confirmed("Beanbag throw", "Ada Esme")
    expect totals() == ["1 Red 15", "2 Blue 12"]
    delete_draw(school.teacher, heats[0])
    expect totals() == ["1 Red 15", "2 Blue 12"]
    expect waiting(school) == "Ben Cleo Dev Finn Gus Hana"
  })
}

test "49 heats go in one deletion, and can be drawn again from 1" with scenarios {
  play(() => {
    school = School.red_only()
    for child in school.roster() { school.remove_child(child.name) }
    classes: List<state.ClassName> = List.filled_by(14, n => state.ClassName("Room {n}"))
    for class_name in classes {
      names = List.filled_by(28, n => "Pupil{n}").join("\n")
      school.add_children(names, class_name, "Red")
    }

    (roster, heats) = (school.roster(), school.drawn("Dash", classes, 8))
    expect roster.size == 392 and heats.size == 49
    delete_draw(school.teacher, heats[20])
    expect school.program().is_empty() and school.roster() == roster
    _ = school.drawn("Dash", classes, 8)
    expect school.program().map(it => Text(it.details.name))
      == List.filled_by(49, at => "Dash, heat {at + 1}")
  })
}

// ## Who may

test "a visitor can't delete a draw" with scenarios {
  play(() => {
    (school, heats) = three_heats()
    expect anonymous().send(Server.draws.remove(ask(school.teacher, heats[0]))) fails e
      and e.kind is :signed_out
    expect school.program().size == 3
  })
}

const was_judged =
  "“Sack race, heat 3” has been confirmed, so only the head judge can delete the whole draw."

test "only the head judge deletes a draw once one of its heats has been confirmed" with scenarios {
  (is_reopened, is_cleared) = each((false, false), (true, false), (true, true))
  play(() => {
    (school, heats) = three_heats()
    school.enter(heats[2], "Ada Esme")
    school.confirm(heats[2])
    if is_reopened { school.reopen(heats[2]) }
    if is_cleared { school.enter(heats[2], "") }
    before = school.program()
    expect ask(school.teacher, heats[0]) fails e and e.message == was_judged
    expect school.teacher.send(Server.draws.remove(ask(school.judge, heats[0]))) fails e
      and e.kind is :forbidden
      and e.message == was_judged
    expect school.program() == before

    delete_draw(school.judge, heats[0])
    expect school.program().is_empty() and totals() == ["1 Red 0", "1 Blue 0"]
  })
}

test "a teacher deletes a draw that was confirmed on an earlier field day" with scenarios {
  play(() => {
    (school, heats) = three_heats()
    school.enter(heats[2], "Ada Esme")
    school.confirm(heats[2])
    school.start_over(:results)
    delete_draw(school.teacher, heats[0])
    expect school.program().is_empty()
  })
}

test "a teacher can't delete a lone event that has been run by calling it a draw" with scenarios {
  play(() => {
    (school, heats) = three_heats()
    draw_id = ask(school.teacher, heats[2]).value.draw_id
    for id in heats[..2] { school.delete(id) }
    school.enter(heats[2], "Ada")
    by_hand = school.entered("Toss", "Ada")
    for (id, its_draw, why) in [
      (heats[2], draw_id, "This event has no other heats to delete with it."),
      (by_hand, by_hand, "That draw has already been deleted."),
    ] {
      expect ask(school.teacher, id) fails e and e.message.contains("no other heats")
      forged = Seen.of(Deletion { draw_id: its_draw, heats: [school.event(id)] })
      expect school.teacher.send(Server.draws.remove(forged)) fails e and e.message == why
    }

    expect school.program().size == 2
  })
}

// ## Changes since the question

const has_changed = "This draw has changed since you were asked, so nothing was deleted."

type Meanwhile = renamed | amended | cleared | entered_and_cleared | one_gone | two_gone | confirmed

test "nothing is deleted if a heat has changed or gone since the question" with scenarios {
  meanwhile = each(Meanwhile.all)
  play(() => {
    (school, heats) = three_heats()
    school.enter(heats[2], "Ada Esme")
    seen = ask(school.judge, heats[0])
    match meanwhile {
      :renamed => school.rename(heats[2], "Last sacks")
      :amended => school.enter(heats[2], "Esme Ada")
      :cleared => school.enter(heats[2], "")
      :entered_and_cleared => for names in ["Ben", ""] { school.enter(heats[1], names) }
      :one_gone => school.delete(heats[0])
      :two_gone => for id in heats[1..] { school.delete(id) }
      :confirmed => school.confirm(heats[2])
    }

    before = school.program().map(event => (event, school.lined_up(event.id)))
    expect school.judge.send(Server.draws.remove(seen)) fails e and e.message == has_changed
    expect school.program().map(event => (event, school.lined_up(event.id))) == before
  })
}

test "a change to a line-up, or to another event, doesn't stop the deletion" with scenarios {
  play(() => {
    (school, heats) = three_heats()
    seen = ask(school.teacher, heats[0])
    school.line_up(heats[1], "Ada Ben Esme Hana")
    school.remove_child("Gus")
    toss = school.confirmed("Toss", "Ada")
    school.teacher.send(Server.draws.remove(seen))
    expect school.program().map(it => it.id) == [toss] and school.lined_up(heats[1]) == ""
  })
}

test "of a deletion and an order that are sent at the same moment, just one is saved"
    with scenarios {
  set_time_limit(5m)
  simulate(only: [], () => play(() => {
    school = School()
    heats = school.drawn("Dash", ["3A"], 3)
    (seen, order) = (ask(school.teacher, heats[0]), school.change(heats[1], "Ada"))
    (deleting, entering) = tasks.all(
      () => school.teacher.post_call(Server.draws.remove(seen)),
      () => school.judge.post_call(Server.results.enter(heats[1], order)),
    )
    is_deleted = deleting.status() < 300
    expect is_deleted != (entering.status() < 300)
    expect school.program().map(it => it.order.size) == if is_deleted { [] } else { [0, 1] }
  }))
}

// ## Through the page

const whole_draw = "Delete the whole draw"

fn choose_it(tab: BrowserTab) {
  tab.click("More")
  tab.click(whole_draw)
}

fn being_asked(person: TestClient, heat_id: Str) -> BrowserTab {
  tab = person.open_tab("/events/{heat_id}")
  choose_it(tab)
  tab
}

fn question(tab: BrowserTab) -> Text { tab.texts(css("dialog p")).join(" ") }

fn menu_of(person: TestClient, id: Str) -> List<Text> {
  tab = person.open_tab("/events/{id}")
  tab.click("More")
  tab.texts(css("main [role=menuitem]"))
}

fn expect_no_events(tab: BrowserTab) {
  expect tab.address() == "/events" and tab.has_text(css(".empty"), "There are no events yet.")
}

const with_no_order = "3 heats will go, with their line-ups. None has a finishing order."

const with_one_order =
  "3 heats will go, with their line-ups. 1 heat has a finishing order, which goes too."

test "a teacher is asked first, and then it's as if the heats had never been drawn"
    with scenarios, test_tabs {
  play(() => {
    (school, heats) = three_heats()
    tab = being_asked(school.teacher, heats[1])
    expect question(tab) == with_no_order
    tab.click("Cancel")
    expect school.program().size == 3

    choose_it(tab)
    tab.set_network(each(:ok, :lost_reply(1)))
    tab.click("Delete")
    wait(1m)
    expect_no_events(tab)
    expect tab.texts(css("[role=alert]")).join("") == ""
    expect open_tab("/", browser: "family").count(css(".upcoming b")) == 0
    tab.visit("/turns")
    expect tab.texts(css(".waiting .next")) == List.filled(8, Text("No event to come"))
  })
}

test "a teacher is told of a finishing order, whose children then need a turn again"
    with scenarios, test_tabs {
  play(() => {
    (school, heats) = three_heats()
    pages = ["Ada", "Esme"].map(name => "/children/{school.child(name).id}")
    fresh = pages.map(page => school.teacher.open_tab(page).screen())
    tab = school.teacher.open_tab("/events/{heats[0]}")
    school.enter(heats[0], "Ada Esme")
    expect waiting(school) == "Ben Cleo Dev Finn Gus Hana"
    wait(5s)  // The screen changes, but that's before the question.
    choose_it(tab)
    expect question(tab) == with_one_order
    tab.click("Delete")
    expect_no_events(tab)
    expect waiting(school) == "Ada Ben Cleo Dev Esme Finn Gus Hana"
    expect pages.map(page => school.teacher.open_tab(page).screen()) == fresh
  })
}

test "the head judge is told that points will go too" with scenarios, test_tabs {
  play(() => {
    (school, heats) = three_heats()
    school.enter(heats[0], "Ada Esme")
    school.enter(heats[1], "Ben")
    school.confirm(heats[0])
    expect menu_of(school.teacher, heats[2]) == ["Edit details", "Delete event"]
    tab = being_asked(school.judge, heats[0])
    expect question(tab)
      == "3 heats will go, with their line-ups. 2 heats have a finishing order, and those go too. Confirmed points come off the scoreboard."
    tab.click("Delete")
    expect_no_events(tab)
    expect totals() == ["1 Red 0", "1 Blue 0"]
  })
}

test "a teacher is told if an order comes in during the question, and can then delete it all"
    with scenarios, test_tabs {
  pause = each(0s, 5s)
  play(() => {
    (school, heats) = three_heats()
    tab = being_asked(school.teacher, heats[1])
    school.enter(heats[2], "Cleo Gus")
    wait(pause)
    tab.click("Delete")
    expect tab.is_visible(has_changed) and school.program().size == 3
    choose_it(tab)
    expect question(tab) == with_one_order
    tab.click("Delete")
    expect_no_events(tab)
  })
}

test "a teacher is told why, even if the heat on their screen is confirmed or deleted meanwhile"
    with scenarios, test_tabs {
  (is_deleted, why) = each((false, was_judged), (true, has_changed))
  play(() => {
    (school, heats) = three_heats()
    tab = being_asked(school.teacher, heats[2])
    school.enter(heats[2], "Cleo Gus")
    if is_deleted { school.delete(heats[2]) } else { school.confirm(heats[2]) }
    before = school.program()
    wait(5s)
    tab.click("Delete")
    expect tab.is_visible(why) and school.program() == before
  })
}

test "it's offered only while a draw has two or more heats" with scenarios, test_tabs {
  play(() => {
    (school, heats) = three_heats()
    by_hand = [school.planned("Toss"), school.planned("Hop")]
    for id in heats[..2] {
      expect menu_of(school.teacher, heats[2]) == ["Edit details", "Delete event", whole_draw]
      school.delete(id, by: :teacher)
    }

    for id in [heats[2], by_hand[0]] {
      expect menu_of(school.teacher, id) == ["Edit details", "Delete event"]
    }
  })
}
