import calls { Seen }
import test_tabs { css }
import server/scenarios { wait }
import ./board { totals }
import ./events
import ./main { play }
import ./progress
import ./results
import ./school { School }

test "any child can be lined up, once, and it's no turn and earns nothing" with scenarios {
  play(() => {
    school = School()
    (dash, hop) = (school.confirmed("Dash", "Ada"), school.planned("Hop"))
    before = school.judge.send(Server.progress.everyone())
    school.line_up(dash, "Finn Ben Finn")
    school.line_up(hop, "Finn Cleo")
    school.teacher.send(Server.line_ups.remove(hop, school.child("Finn").id))
    expect school.lined_up(dash) == "Ben Finn" and school.lined_up(hop) == "Cleo"
    expect school.judge.send(Server.progress.everyone()) == before
    expect totals() == ["1 Foxes 15", "2 Owls 0"]
  })
}

test "only the head judge changes a line-up while its event is confirmed" with scenarios {
  play(() => {
    school = School()
    id = school.confirmed("Dash", "Ada")
    school.line_up(id, "Ada")
    adding = Server.line_ups.add(id, school.child("Ben").id)
    removing = Server.line_ups.remove(id, school.child("Ada").id)
    expect school.teacher.send(adding) fails e and e.kind is :forbidden
    expect school.teacher.send(removing) fails e and e.kind is :forbidden
    school.judge.send(Server.results.reopen(Seen.of(school.event(id))))
    school.teacher.send(adding)
    school.teacher.send(removing)
    expect school.lined_up(id) == "Ben" and school.event(id).order == school.order("Ada")
  })
}

test "a line-up loses a child who is removed, and goes with its event" with scenarios {
  play(() => {
    school = School()
    (dash, hop, ben) = (school.confirmed("Dash", "Ada"), school.planned("Hop"), school.child("Ben"))
    for id in [dash, hop] { school.line_up(id, "Ben Cleo") }
    school.judge.send(Server.children.remove(Seen.of(ben)))
    expect school.lined_up(dash) == "Cleo" and school.lined_up(hop) == "Cleo"
    expect school.teacher.send(Server.line_ups.add(hop, ben.id)) fails e
      and e.message == "That child is no longer on the roster."
    school.teacher.send(Server.events.remove(Seen.of(school.event(hop))))
    expect school.lined_up(dash) == "Cleo" and school.lined_up(hop) == ""
  })
}

test "a teacher changes a line-up on its event's screen, until it's confirmed"
    with scenarios, test_tabs {
  play(() => {
    school = School()
    id = school.entered("Dash", "Dev")
    tab = school.teacher.open_tab("/events/{id}")
    expect tab.is_visible("Nobody is lined up.")
    tab.click("Add a child")
    for typed in ["fin", "ada", "ben"] {
      tab.type("Child to line up", typed)
      tab.press("enter")
    }

    tab.click("Remove Ben from the line-up")
    school.set_away("Finn", true)
    school.confirm(id)
    wait(2s)
    expect tab.texts(css(".line-up b, .line-up .badge")) == ["Ada", "Finn", "Away"]
    expect tab.count(css(".line-up button")) == 0 and not tab.is_visible("Child to line up")
  })
}
