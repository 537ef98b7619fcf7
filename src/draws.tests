import calls { Edit, Seen }
import tasks
import test_tabs { BrowserTab, css, open_tab, role }
import time
import server/scenarios { anonymous, kill, start, wait }
import ./line_ups
import ./main { play }
import ./results
import ./school { School, totals }

// Each heat's houses by their initials, as in "BBRR".
fn houses_in(school: School, ids: [Text]) -> List<Text> {
  ids
    .map(id => {
      members = school.teacher.send(Server.line_ups.of_event(id))
      members.map(child => Text(child.house.name.first_bytes(1))).sorted().join("")
    })
    .sorted()
}

fn event_names(school: School) -> List<Text> { school.program().map(it => Text(it.details.name)) }

test "a draw takes each chosen class once, and leaves out a child who is away" with scenarios {
  play(() => {
    school = School.red_and_blue()
    school.set_away("Gus", true)
    drawn = school.drawn("Sack race", ["3A", "3B", "3A"], 3)
    expect houses_in(school, drawn) == ["BR", "BR", "BRR"]
    expect drawn.all(id => not school.lined_up(id).contains("Gus"))
    lone = school.drawn("Sack race", ["3A", "3B"], 7)
    expect lone.map(id => school.lined_up(id)) == ["Ada Ben Cleo Dev Esme Finn Hana"]
    expect event_names(school)
      == ["Sack race, heat 1", "Sack race, heat 2", "Sack race, heat 3", "Sack race"]
  })
}

test "heats share their event's details" with scenarios {
  play(() => {
    school = School.red_and_blue()
    details = Details {
      name: "Toss ",
      kind: :throw,
      starts: time.TimeOfDay.of(9, 30, 0),
      location: "Top field",
    }

    school.teacher.send(Server.draws.add(details, ["3A"], 4))
    expect school.program().map(it => it.details)
      == [Details { ..details, name: "Toss, heat 1" }, Details { ..details, name: "Toss, heat 2" }]
  })
}

test "a draw that's refused adds no event" with scenarios {
  play(() => {
    school = School.red_and_blue()
    drawing = Server.draws.add(Details { name: "Sack race" }, ["3A"], 4)
    for lanes in ["2", "13"] {
      forged = school.teacher.new_call(drawing).body.replace("4", lanes)
      expect school.teacher.post("/_calls/draws/add", forged).contains("Choose from 3 to 12 lanes.")
    }

    expect anonymous().send(drawing) fails e and e.kind is :signed_out
    expect school.drawn("Sack race", ["3B"], 4) fails e and e.message.contains("at least two")
    expect school.drawn("Sack race", [], 4) fails e and e.message.contains("at least two")
    expect school.drawn("Ada King dash", ["3A"], 4) fails e and e.message.contains("child's name")
    expect school.drawn("é".repeat(53), ["3A"], 4) fails e and e.message.contains("“, heat 2”")
    expect school.program().is_empty()
    expect school.drawn("é".repeat(52), ["3A"], 4).size == 2
    expect school.drawn("é".repeat(60), ["3A"], 12).size == 1
  })
}

test "a draw is refused if only one heat's name has a child's in it" with scenarios {
  play(() => {
    school = School.red_and_blue()
    school.add_children("Heat 3", "3B", "Blue")
    expect school.drawn("Dash", ["3A"], 3) fails e and e.message.contains("child's name")
    expect school.program().is_empty() and school.drawn("Dash", ["3A"], 4).size == 2
  })
}

test "four houses of 30 make 15 even heats, which differ from draw to draw" with scenarios {
  play(() => {
    school = School()
    school.add_house("Hares", :green)
    school.add_house("Wrens", :pink)
    for at, house in "Hares Wrens Foxes Owls".words().list() {
      names = List.filled_by(30, n => "Pupil{at * 30 + n}").join("\n")
      school.add_children(names, "5C", house)
    }

    expect school.drawn("x".repeat(52), ["5C"], 8) fails e and e.message.contains("“, heat 15”")
    first = school.drawn("Dash", ["5C"], 8)
    expect houses_in(school, first) == List.filled(15, Text("FFHHOOWW"))
    expect event_names(school) == List.filled_by(15, at => "Dash, heat {at + 1}")
    groups = first.map(id => school.lined_up(id))
    expect school.drawn("Dash", ["5C"], 8).all(id => not groups.has(school.lined_up(id)))
  })
}

// ## Through the page

fn begun(school: School, classes: [Str]) -> BrowserTab {
  tab = school.teacher.open_tab("/events")
  tab.click("Draw heats")
  tab.type("Name", "Sack race")
  for name in classes {
    tab.type("Classes", name)
    tab.click(role(:option, name))
  }

  tab
}

test "a teacher is told what a draw makes, and visitors aren't sent who is in it"
    with scenarios, test_tabs {
  play(() => {
    school = School.red_and_blue()
    tab = begun(school, ["3A"])
    tab.type("Lanes", "4")
    expect tab.is_visible("7 children in 2 heats.")
    tab.set_network(each(:ok, :lost_reply(1)))
    tab.click("Save")
    wait(1m)
    expect tab.texts(css(".event-link")) == ["Sack race, heat 1", "Sack race, heat 2"]
    expect houses_in(school, school.program().map(it => it.id)) == ["BBRR", "BRR"]
    expect totals() == ["1 Red 0", "1 Blue 0"]
    family = open_tab("/", browser: "family")
    expect family.texts(css(".upcoming b")) == ["Sack race, heat 1", "Sack race, heat 2"]
    sent = family.received_text()
    expect school.roster()
      .all(child => not sent.contains(child.id) and not sent.contains(child.name))
  })
}

test "the numbers follow the lanes, and who is away" with scenarios, test_tabs {
  play(() => {
    school = School.red_and_blue()
    tab = begun(school, ["3A", "3B"])
    tab.type("Lanes", "7")
    expect tab.is_visible("8 children in 2 heats.")
    school.set_away("Gus", true)
    wait(2s)
    expect tab.is_visible("7 children in 1 heat, leaving out 1 away.")
  })
}

test "a class of one is too few, even once its child is back" with scenarios, test_tabs {
  play(() => {
    school = School.red_and_blue()
    for is_away in [true, false] { school.set_away("Hana", is_away) }
    expect begun(school, ["3B"]).is_visible("1 child is here, which is too few.")
  })
}

test "the form says why a draw is refused" with scenarios, test_tabs {
  (name, class_name, lanes, why) = each(
    ("Dash", "3A", "2", "Choose from 3 to 12 lanes."),
    ("Dash", "3A", "13", "Choose from 3 to 12 lanes."),
    ("Dash", "3B", "4", "A draw needs at least two children"),
    ("Ada King dash", "3A", "4", "This has a child's name in it"),
  )
  play(() => {
    school = School.red_and_blue()
    tab = begun(school, [class_name])
    tab.type("Name", name)
    tab.type("Lanes", lanes)
    tab.click("Save")
    expect tab.has_text(css(".field-error"), why) and school.program().is_empty()
  })
}

// ## One heat each

test "a child who missed a confirmed heat can finish another, but no finisher can" with scenarios {
  play(() => {
    school = School.red_and_blue()
    (first, second) = school.sack_race()
    school.enter(first, "Ada Esme Ben")
    school.confirm(first)
    expect totals() == ["1 Red 25", "2 Blue 12"]
    moving_finn = Server.line_ups.add(second, school.child("Finn").id)
    expect school.teacher.send(moving_finn) fails e
      and e.kind is :forbidden
      and e.message.starts_with("Finn Wood is lined up in “Sack race, heat 1”")

    school.enter(second, "Finn Cleo Gus Dev")
    school.confirm(second)
    expect totals() == ["1 Red 45", "2 Blue 37"]
    expect school.lined_up(first) == "Ada Ben Esme Finn"
      and school.lined_up(second) == "Cleo Dev Gus"
    expect school.correct(second, "Finn Cleo Gus Dev Ada") fails e
      and e.message.starts_with("Ada King has already finished “Sack race, heat 1”")

    school.judge.send(moving_finn)
    expect school.lined_up(first) == "Ada Ben Esme"
      and school.lined_up(second) == "Cleo Dev Finn Gus"
  })
}

test "a renamed heat that isn't confirmed still keeps its finishers out of the others"
    with scenarios, test_tabs {
  restarts = each(false, true)
  play(() => {
    school = School.red_and_blue()
    (first, second) = school.sack_race()
    school.enter(first, "Ada Esme Ben")
    school.rename(first, "First sacks")
    if restarts {
      kill()
      start([])
    }

    tab = school.teacher.open_tab("/events/{second}/order")
    tab.click("Cleo Diaz, 3A")
    tab.type("Find a child", "ada")
    tab.click("Ada King, 3A")
    tab.click("Submit result")
    expect tab.has_text(css("form"), "Ada King has already finished “First sacks”")
    expect tab.texts(css(".entry b")) == ["Cleo Diaz", "Ada King"]
      and school.event(second).stage is :to_run

    school.enter(school.drawn("Sack race", ["3A"], 4)[1], "Ada")
    school.enter(first, "Esme Ben")
    tab.click("Submit result")
    expect school.event(second).order == school.order("Cleo Ada")
  })
}

test "a finisher can't be lined up in another heat, even if they were in no line-up"
    with scenarios {
  play(() => {
    school = School.red_and_blue()
    (first, second) = school.sack_race()
    school.enter(first, "Ada Hana")
    for name in ["Ada", "Hana"] {
      expect school.line_up(second, name) fails e and e.message.contains("has already finished")
    }

    expect school.lined_up(first) == "Ada Ben Esme Finn"
      and school.lined_up(second) == "Cleo Dev Gus"
  })
}

test "removing a child from a heat that they've left changes nothing" with scenarios {
  play(() => {
    school = School.red_and_blue()
    (first, second) = school.sack_race()
    school.line_up(second, "Ben")
    school.teacher.send(Server.line_ups.remove(first, school.child("Ben").id))
    expect school.lined_up(second) == "Ben Cleo Dev Gus"
  })
}

test "of two heats that are given a child at the same moment, just one has them" with scenarios {
  set_time_limit(5m)
  simulate(only: [], () => play(() => {
    school = School()
    (ids, esme) = (school.drawn("Dash", ["3A"], 3), school.child("Esme"))
    order = school.change(ids[0], "Esme")
    _ = tasks.all(
      () => school.teacher.post_call(Server.line_ups.add(ids[0], esme.id)),
      () => school.judge.post_call(Server.line_ups.add(ids[1], esme.id)),
    )
    _ = tasks.all(
      () => school.teacher.post_call(Server.results.enter(ids[0], order)),
      () => school.judge.post_call(Server.results.enter(ids[1], order)),
    )
    expect ids.count(id => school.lined_up(id).contains("Esme")) == 1
    expect school.program().count(heat => heat.stage is :to_confirm) == 1
  }))
}

test "a new field day keeps the draws, and their line-ups if it keeps the roster"
    with scenarios, test_tabs {
  play(() => {
    school = School.red_and_blue()
    (first, second) = school.sack_race()
    school.enter(first, "Ada Esme")
    school.confirm(first)
    school.reopen(first)
    school.enter(first, "")
    tab = school.judge.open_tab("/set-up")
    tab.click("Clear the results")
    tab.click("Delete")
    expect school.event(first).revision == 0
    expect school.lined_up(first) == "Ada Ben Esme Finn"
      and school.lined_up(second) == "Cleo Dev Gus"
    expect school.teacher.open_tab("/turns").texts(css(".stats dd")) == ["8", "0", "0"]
    school.enter(first, "Ada")
    expect school.enter(second, "Ada") fails e and e.message.contains("has already finished")

    tab.reload()
    tab.click("Clear results and roster")
    tab.click("Delete")
    expect event_names(school) == ["Sack race, heat 1", "Sack race, heat 2"]
    expect school.lined_up(first) == "" and school.lined_up(second) == ""
  })
}
