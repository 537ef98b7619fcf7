import calls { Seen }
import test_tabs { BrowserTab, css }
import server/scenarios { wait }
import ./main { play }
import ./model { Day, id_of }
import ./progress
import ./school { School, totals }

test "any child can be lined up, once, and it's no turn and earns nothing" with scenarios {
  play(() => {
    school = School()
    (dash, hop) = (school.confirmed("Dash", "Ada"), school.planned("Hop"))
    before = school.judge.send(Server.progress.everyone())
    school.line_up(dash, "Finn Ben Finn")
    school.line_up(hop, "Finn Cleo")
    school.teacher.send(Server.line_ups.remove(hop, school.child("Finn").id))
    expect school.lined_up(dash) == "Ben Finn" and school.lined_up(hop) == "Cleo"
    expect school.judge.send(Server.progress.everyone()) == before
    expect totals() == ["1 Foxes 15", "2 Owls 0"]
  })
}

test "only the head judge changes a line-up while its event is confirmed" with scenarios {
  play(() => {
    school = School()
    id = school.confirmed("Dash", "Ada")
    school.line_up(id, "Ada")
    adding = Server.line_ups.add(id, school.child("Ben").id)
    removing = Server.line_ups.remove(id, school.child("Ada").id)
    expect school.teacher.send(adding) fails e and e.kind is :forbidden
    expect school.teacher.send(removing) fails e and e.kind is :forbidden
    school.reopen(id)
    school.teacher.send(adding)
    school.teacher.send(removing)
    expect school.lined_up(id) == "Ben" and school.event(id).order == school.order("Ada")
  })
}

test "a line-up loses a child who is removed, and goes with its event" with scenarios {
  play(() => {
    school = School()
    (dash, hop, ben) = (school.confirmed("Dash", "Ada"), school.planned("Hop"), school.child("Ben"))
    for id in [dash, hop] { school.line_up(id, "Ben Cleo") }
    school.remove_child("Ben")
    expect school.lined_up(dash) == "Cleo" and school.lined_up(hop) == "Cleo"
    expect school.teacher.send(Server.line_ups.add(hop, ben.id)) fails e
      and e.message == "That child is no longer on the roster."
    school.delete(hop, by: :teacher)
    expect school.lined_up(dash) == "Cleo" and school.lined_up(hop) == ""
  })
}

test "a teacher changes a line-up on its event's screen, until it's confirmed"
    with scenarios, test_tabs {
  play(() => {
    school = School()
    id = school.entered("Dash", "Dev")
    tab = school.teacher.open_tab("/events/{id}")
    expect tab.is_visible("Nobody is lined up.")
    tab.click("Add a child")
    for typed in ["fin", "ada", "ben"] {
      tab.type("Child to line up", typed)
      tab.press("enter")
    }

    tab.click("Remove Ben from the line-up")
    school.set_away("Finn", true)
    school.confirm(id)
    wait(2s)
    expect tab.texts(css(".line-up b, .line-up .badge")) == ["Ada", "Finn", "Away"]
    expect tab.count(css(".line-up button")) == 0 and not tab.is_visible("Child to line up")
  })
}

// ## On Turns

const no_event = "No event to come"
const heat_1 = "Sack race, heat 1"
const heat_2 = "Sack race, heat 2"

// The first names of the waiting children who are shown with this event.
fn waiting_for(tab: BrowserTab, event: Str) -> Text {
  var names = List<Text>()
  next = tab.texts(css(".waiting .next"))
  for at, name in tab.texts(css(".waiting a")) {
    if next[at] == event { names.push(name.cut(' ').0) }
  }

  names.join(" ")
}

test "each waiting child is shown with their heat, and those with none are first"
    with scenarios, test_tabs {
  play(() => {
    school = School.red_and_blue()
    (first, second) = school.sack_race()
    tab = school.teacher.open_tab("/turns")
    expect tab.texts(css(".stats dd")) == ["8", "0", "0"] and waiting_for(tab, no_event) == "Hana"
    expect waiting_for(tab, heat_1) == "Ada Ben Esme Finn"
      and waiting_for(tab, heat_2) == "Cleo Dev Gus"

    school.enter(first, "Ada Esme Ben")
    school.confirm(first)
    wait(5s)  // After a burst of saves, Stet takes a few seconds to update a page.
    expect waiting_for(tab, no_event) == "Finn Hana"
    expect tab.texts(css(".waiting a"))
      == ["Finn Wood", "Cleo Diaz", "Dev Rao", "Gus Hart", "Hana Ito"]
    tab.click("Line up Finn Wood")
    expect tab.count(css("[role=option]")) == 0
    expect tab.is_visible("You can't move Finn Wood into any of the heats that are still to run.")
    expect school.lined_up(second) == "Cleo Dev Gus"
  })
}

test "a child who missed a confirmed heat is offered other events, and its draw by the head judge"
    with scenarios, test_tabs {
  play(() => {
    school = School.red_and_blue()
    (first, second) = school.sack_race()
    _ = school.planned("Toss")
    dash = school.drawn("Dash", ["3A"], 7)[0]
    school.teacher.send(Server.line_ups.remove(dash, school.child("Finn").id))
    school.enter(first, "Ada Esme Ben")
    school.confirm(first)
    (tab, judge) = (school.teacher.open_tab("/turns"), school.judge.open_tab("/turns"))
    tab.click("Line up Finn Wood")
    expect tab.texts(css("[role=option] b")) == ["Dash", "Toss"]
    judge.click("Line up Finn Wood")
    expect judge.texts(css("[role=option] b")) == [heat_2, "Dash", "Toss"]
    judge.press("enter")
    expect school.lined_up(second) == "Cleo Dev Finn Gus"
  })
}

test "a heat is offered just when the child can be lined up in it" with scenarios {
  (stage, by_head_judge) = (each("to run", "entered", "confirmed", "reopened"), each(false, true))
  play(() => {
    school = School.red_and_blue()
    (first, second) = school.sack_race()
    if stage != "to run" { school.enter(first, "Ada Cleo") }
    if stage is "confirmed" | "reopened" { school.confirm(first) }
    if stage == "reopened" { school.reopen(first) }
    person = if by_head_judge { school.judge } else { school.teacher }

    // Ada ran in her own heat, Cleo ran in another's, Finn missed his, and Hana has none.
    for name in ["Ada", "Cleo", "Finn", "Dev", "Hana"] {
      child_id = school.child(name).id
      is_offered =
        person.send(Server.line_ups.openings(child_id)).any(it => it.id == second and it.may_join)
      expect is_offered == (person.post_call(Server.line_ups.add(second, child_id)).status() < 300)
    }
  })
}

test "line-ups follow a move, a latecomer, an absence, a leaver and a deleted heat"
    with scenarios, test_tabs {
  play(() => {
    school = School.red_and_blue()
    (first, second) = school.sack_race()
    (heat, turns) = (school.teacher.open_tab("/events/{second}"), school.teacher.open_tab("/turns"))
    heat.click("Add a child")
    heat.type("Child to line up", "ben")
    heat.click("Ben Shaw, 3A")
    turns.click("Line up Hana Ito")
    turns.type("Find an event", "heat 2")
    turns.press("enter")
    turns.click("Mark Dev Rao away")
    school.remove_child("Finn")
    expect school.lined_up(first) == "Ada Esme"

    school.delete(first, by: :teacher)
    wait(2s)
    expect heat.texts(css("h1, .line-up b, .line-up .badge")).join("; ")
      == "{heat_2}; Ben Shaw; Cleo Diaz; Dev Rao; Away; Gus Hart; Hana Ito"
    expect waiting_for(turns, no_event) == "Ada Esme"
      and waiting_for(turns, heat_2) == "Ben Cleo Gus Hana"
  })
}

test "a child is offered the events that have no order, with their classmates' first"
    with scenarios, test_tabs {
  play(() => {
    school = School()
    _ = school.entered("Toss", "Ada")
    tab = school.teacher.open_tab("/turns")
    tab.click("Line up Finn")
    expect tab.is_visible("No events are waiting to be run.")
    for names in ["Ada Ben", "", "Esme Cleo"] { school.line_up(school.planned("Dash"), names) }
    wait(2s)
    expect tab.texts(css("[role=option] small"))
      == ["Race · 2 from 3A, 4B", "Race · 2 from 3A", "Race · no line-up"]
  })
}

test "each child's next event matches the model" (seed: u64) {
  day = Day.drawn(seed)
  next = next_by_child(day.saved())
  for child in day.children() {
    expect next.get(id_of(child)) == day.next_heat(child).map(heat => "Heat {heat}")
  }
}
