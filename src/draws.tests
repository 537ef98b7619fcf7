import time
import server/scenarios { anonymous }
import ./children
import ./houses
import ./line_ups
import ./main { play }
import ./school { School }

// Each heat's houses by their initials, as in "BBRR".
fn houses_in(school: School, ids: [Text]) -> List<Text> {
  ids
    .map(id => {
      members = school.teacher.send(Server.line_ups.of_event(id))
      members.map(child => Text(child.house.name.first_bytes(1))).sorted().join("")
    })
    .sorted()
}

fn event_names(school: School) -> List<Text> { school.program().map(it => Text(it.details.name)) }

test "a draw takes each chosen class once, and leaves out a child who is away" with scenarios {
  play(() => {
    school = School.red_and_blue()
    school.set_away("Gus", true)
    drawn = school.drawn("Sack race", ["3A", "3B", "3 a"], 3)
    expect houses_in(school, drawn) == ["BR", "BR", "BRR"]
    expect drawn.all(id => not school.lined_up(id).contains("Gus"))
    lone = school.drawn("Sack race", ["3A", "3B"], 7)
    expect lone.map(id => school.lined_up(id)) == ["Ada Ben Cleo Dev Esme Finn Hana"]
    expect event_names(school)
      == ["Sack race, heat 1", "Sack race, heat 2", "Sack race, heat 3", "Sack race"]
  })
}

test "heats share their event's details" with scenarios {
  play(() => {
    school = School.red_and_blue()
    details = Details {
      name: "Toss ",
      kind: :throw,
      starts: time.TimeOfDay.of(9, 30, 0),
      location: "Top field",
    }

    school.teacher.send(Server.draws.add(details, ["3A"], 4))
    expect school.program().map(it => it.details)
      == [Details { ..details, name: "Toss, heat 1" }, Details { ..details, name: "Toss, heat 2" }]
  })
}

test "a draw that's refused adds no event" with scenarios {
  play(() => {
    school = School.red_and_blue()
    drawing = Server.draws.add(Details { name: "Sack race" }, ["3A"], 4)
    for lanes in ["2", "13"] {
      forged = school.teacher.new_call(drawing).body.replace("4", lanes)
      expect school.teacher.post("/_calls/draws/add", forged).contains("Choose from 3 to 12 lanes.")
    }

    expect anonymous().send(drawing) fails e and e.kind is :signed_out
    expect school.drawn("Sack race", ["3B"], 4) fails e and e.message.contains("at least two")
    expect school.drawn("Sack race", [], 4) fails e and e.message.contains("at least two")
    expect school.drawn("Ada King dash", ["3A"], 4) fails e and e.message.contains("child's name")
    expect school.drawn("é".repeat(53), ["3A"], 4) fails e and e.message.contains("“, heat 2”")
    expect school.program().is_empty()
    expect school.drawn("é".repeat(52), ["3A"], 4).size == 2
    expect school.drawn("é".repeat(60), ["3A"], 12).size == 1
  })
}

test "a draw is refused if only one heat's name has a child's in it" with scenarios {
  play(() => {
    school = School.red_and_blue()
    school.teacher.send(Server.children.add("Heat 3", "3B", school.owls))
    expect school.drawn("Dash", ["3A"], 3) fails e and e.message.contains("child's name")
    expect school.program().is_empty() and school.drawn("Dash", ["3A"], 4).size == 2
  })
}

test "four houses of 30 make 15 even heats, which differ from draw to draw" with scenarios {
  play(() => {
    school = School()
    teams: List<houses.Details> = [
      houses.Details { name: "Hares", color: :green },
      houses.Details { name: "Wrens", color: :pink },
    ]
    house_ids =
      teams.map(it => school.judge.send(Server.houses.add(it))) + [school.foxes, school.owls]
    for at, house_id in house_ids {
      names = List.filled_by(30, n => "Pupil{at * 30 + n}").join("\n")
      school.judge.send(Server.children.add(names, "5C", house_id))
    }

    expect school.drawn("x".repeat(52), ["5C"], 8) fails e and e.message.contains("“, heat 15”")
    first = school.drawn("Dash", ["5C"], 8)
    expect houses_in(school, first) == List.filled(15, Text("FFHHOOWW"))
    expect event_names(school) == List.filled_by(15, at => "Dash, heat {at + 1}")
    groups = first.map(id => school.lined_up(id))
    expect school.drawn("Dash", ["5C"], 8).all(id => not groups.has(school.lined_up(id)))
  })
}
