import calls { Edit }
import tasks
import test_tabs
import server/scenarios { anonymous }
import ./board
import ./children
import ./events
import ./houses
import ./main { play }
import ./school { School }

const refusal = "This has a child's name in it, and families would see it."

fn school_with_zoe() -> School {
  school = School()
  school.add_children("Zoë Hall", "3A", "Owls")
  school
}

test "an event can't be given a child's name, when it's added or later" with scenarios {
  play(() => {
    school = school_with_zoe()
    harmless = EventDetails { name: "Rerun", location: "Sports hall" }
    id = school.teacher.send(Server.events.add(harmless))
    for details in [
      EventDetails { name: "Zoë Hall's rerun" },
      EventDetails { name: "Zoë's rerun" },
      EventDetails { name: "Rerun", location: "Next to zoe hall" },
    ] {
      expect school.teacher.send(Server.events.add(details)) fails e and e.message == refusal
      expect school.judge.send(Server.events.update(id, Edit.of(harmless, details))) fails e
        and e.message == refusal
    }

    expect anonymous().send(Server.board.current()).upcoming.map(it => it.details) == [harmless]
  })
}

test "a house can't be given a child's name, when it's added or later" with scenarios {
  play(() => {
    school = school_with_zoe()
    named = houses.Details { name: "Team Zoë Hall", color: :green }
    renaming = Edit.of(houses.Details { name: "Owls", color: :blue }, named)
    expect school.judge.send(Server.houses.add(named)) fails e and e.message == refusal
    expect school.judge.send(Server.houses.update(school.house_id("Owls"), renaming)) fails e
      and e.message == refusal
  })
}

test "a child can't be given a name that's already on the board" with scenarios {
  play(() => {
    school = School()
    details = EventDetails { name: "Zoë Hall's rerun", location: "Ivy Lane" }
    _ = school.teacher.send(Server.events.add(details))
    was = school.details_of("Ada")
    clashes: List<(state.ChildName, Text)> = [
      ("Zoë Hall", "Zoë Hall's rerun"), ("Ivy", "Ivy Lane"), ("Owls", "Owls"),
    ]
    for (name, text) in clashes {
      expect school.add_children("Gus\n{name}", "3A", "Owls") fails e
        and e.message.starts_with("Families can see “{text}”")
      renaming = Edit.of(was, children.Details { ..was, name })
      expect school.judge.send(Server.children.update(school.child("Ada").id, renaming)) fails e
        and e.message.starts_with("Families can see “{text}”")
    }

    school.add_children("Ivy Cohen", "3A", "Owls")
    expect school.roster().size == 7
  })
}

test "a name is refused even if the roster has it written another way" with scenarios {
  play(() => {
    school = School()
    names = "12. Zoë Hall\nJosé García López\nLind, Mary-Jo"
    school.add_children(names, "3A", "Owls")
    titles: List<state.EventName> = ["Zoë Hall's rerun", "Rerun for José García", "Mary-Jo's rerun"]
    for name in titles {
      expect school.teacher.send(Server.events.add(EventDetails { name })) fails e
        and e.message == refusal
    }
  })
}

test "Tim E can join a day that has a time trial" with scenarios {
  play(() => {
    school = School()
    _ = school.planned("Time trial")
    school.add_children("Tim E", "3A", "Owls")
    _ = school.planned("Second time trial")
    expect school.child("Tim E").house.name == "Owls"
  })
}

test "of a child and an event that names them, sent at once, just one is saved" with scenarios {
  play(() => {
    school = School()
    adding = Server.children.add("Zoë Hall", "3A", school.house_id("Owls"))
    _ = tasks.all(
      () => school.teacher.post_call(adding),
      () => school.judge.post_call(Server.events.add(EventDetails { name: "Zoë Hall's rerun" })),
    )
    added = (school.roster().size - 6, anonymous().send(Server.board.current()).upcoming.size)
    expect added == (1, 0) or added == (0, 1)
  })
}

test "the event form says what's wrong, and takes another name" with scenarios, test_tabs {
  play(() => {
    tab = school_with_zoe().teacher.open_tab("/events")
    tab.click("Add an event")
    tab.type("Name", "Zoë Hall's rerun")
    tab.click("Save")
    expect tab.is_visible(refusal) and tab.attribute("Name", "aria-invalid") == "true"
    tab.type("Name", "Dash, rerun")
    tab.click("Save")
    expect tab.texts(test_tabs.css(".event-link")) == ["Dash, rerun"]
  })
}

test "initials are a child's name with or without their dots, whichever came first" with scenarios {
  play(() => {
    school = School()
    school.add_children("A.J. Smith\nTim E", "3A", "Owls")
    for details in [
      EventDetails { name: "AJ Smith rerun" },
      EventDetails { name: "Smith, AJ rerun" },
      EventDetails { name: "A.J.'s rerun" },
      EventDetails { name: "AJ's rerun" },
      EventDetails { name: "Rerun", location: "With AJ Smith" },
    ] {
      expect school.teacher.send(Server.events.add(details)) fails e and e.message == refusal
    }

    team = houses.Details { name: "Team AJ Smith", color: :green }
    expect school.judge.send(Server.houses.add(team)) fails e and e.message == refusal
    _ = school.planned("Time trial")
    _ = school.planned("CJ Lowe cup")
    expect school.add_children("C.J. Lowe", "3A", "Owls") fails e
      and e.message.starts_with("Families can see “CJ Lowe cup”")
  })
}

test "the name after a child's initials is taken for a first name, but only in an event's name"
    with scenarios {
  play(() => {
    school = School.red_and_blue()
    school.add_children("AJ Smith", "3A", "Red")
    expect school.planned("Smith's cup") fails e and e.message == refusal
    accepted = EventDetails { name: "Smith cup", location: "Smith's field" }
    _ = school.teacher.send(Server.events.add(accepted))
    expect school.program().map(it => it.details) == [accepted]
  })
}
