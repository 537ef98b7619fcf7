import calls { Edit, Seen }
import test_tabs { css, open_tab }
import server/scenarios { anonymous, becomes_true }
import ../share/finishing { Finisher }
import ./children
import ./main { play }
import ./model { Day, numbers, position_of }
import ./school { School, totals }

test "an event earns points only while it's confirmed" with scenarios {
  play(() => {
    school = School()
    id = school.entered("Dash", "Cleo Ada")
    expect totals() == ["1 Foxes 0", "1 Owls 0"]
    school.confirm(id)
    expect totals() == ["1 Owls 15", "2 Foxes 12"]
    school.correct(id, "Cleo =Ada Ben", reason: "A tie")
    expect totals() == ["1 Foxes 25", "2 Owls 15"]
    school.reopen(id)
    expect totals() == ["1 Foxes 0", "1 Owls 0"]
  })
}

test "three children who come second once beat a star who wins five times" with scenarios {
  play(() => {
    school = School()
    for order in ["Ada Cleo", "Ada Dev", "Ada Finn", "Ada", "Ada"] {
      _ = school.confirmed("Dash", order)
    }

    expect totals() == ["1 Owls 36", "2 Foxes 35"]
  })
}

test "a displaced result counts again if the better one is deleted" with scenarios {
  play(() => {
    school = School()
    for _ in 0..3 { _ = school.confirmed("Dash", "Cleo Ada") }
    expect totals() == ["1 Owls 35", "2 Foxes 26"]
    win = school.confirmed("Toss", "Ada Cleo")
    expect totals() == ["1 Owls 35", "2 Foxes 29"]
    school.delete(win)
    expect totals() == ["1 Owls 35", "2 Foxes 26"]
  })
}

test "a child who changes house takes their points and their one bonus along" with scenarios {
  play(() => {
    school = School()
    _ = school.confirmed("Dash", "Ada")
    was = school.details_of("Ada")
    moving = Edit.of(was, children.Details { ..was, house_id: school.house_id("Owls") })
    _ = school.judge.send(Server.children.update(school.child("Ada").id, moving))
    _ = school.confirmed("Toss", "Ada")
    expect totals() == ["1 Owls 25", "2 Foxes 0"]
  })
}

// ## Through the page

test "a family sees the totals change, and is never sent a child" with scenarios, test_tabs {
  play(() => {
    school = School()
    toss = school.entered("Toss", "Cleo =Dev Finn Ada")
    _ = (school.confirmed("Dash", "Ada Cleo Ben"), school.planned("Hop"))
    tab = open_tab("/")
    expect tab.texts(css("h1")) == ["Foxes in the lead"]
      and tab.texts(css(".total")) == ["25", "12"]
    expect tab.texts(css(".with-judge h2, .with-judge b")) == ["With the head judge", "Toss"]
    expect tab.texts(css(".upcoming h2, .upcoming b")) == ["Still to come", "Hop"]

    school.confirm(toss)
    expect becomes_true(2s, () => tab.is_visible("Owls in the lead"))
    expect tab.is_visible("2 of 3 events confirmed") and not tab.is_visible("With the head judge")
    expect tab.texts(css(".lane h2")) == ["Owls", "Foxes"]
      and tab.texts(css(".total")) == ["47", "28"]
    expect tab.texts(css(".sum")) == ["32 for places + 15 bonus", "18 for places + 10 bonus"]
    expect tab.texts(css(".turnout")) == ["3 of 3 children scored", "2 of 3 children scored"]
    expect tab.attribute(css(".house-red .places"), "style")?.contains("38.2%") == true
    expect tab.attribute(css(".house-red .bonus"), "style")?.contains("21.2%") == true
    expect tab.texts(css(".outcomes b")) == ["Toss", "Dash"]
    expect tab.texts(css(".medal")).join(", ")
      == "1st Owls, 1st Owls, 3rd Owls, 1st Foxes, 2nd Owls, 3rd Foxes"
    for child in school.roster() {
      expect not tab.screen().contains(child.name) and not tab.received_text().contains(child.id)
    }
  })
}

test "the board makes sense before anything has happened, and in a tie" with scenarios, test_tabs {
  play(() => {
    tab = open_tab(each("/", "/big-screen"))
    expect tab.is_visible("Field day is being set up")
    school = School()
    expect becomes_true(2s, () => tab.is_visible("On your marks…"))
    _ = school.confirmed("Dash", "Ada =Cleo")
    expect becomes_true(2s, () => tab.is_visible("Foxes and Owls neck and neck"))
    expect tab.texts(css(".place")) == ["1st", "1st"]
  })
}

test "three houses are neck and neck once a correction leaves them level"
    with scenarios, test_tabs {
  play(() => {
    school = School.red_and_blue()
    school.add_house("Green", :green)
    school.add_children("Ivo Marsh", "3B", "Green")
    id = school.confirmed("Dash", "Ada =Esme =Ivo Ben")
    expect totals() == ["1 Red 23", "2 Blue 15", "2 Green 15"]
    school.correct(id, "Ada =Esme =Ivo")
    expect totals() == ["1 Red 15", "1 Blue 15", "1 Green 15"]
    expect open_tab("/").texts(css("h1")) == ["3 houses neck and neck"]
  })
}

test "a family sees five of each list, until they ask for the rest" with scenarios, test_tabs {
  play(() => {
    school = School()
    for n in 1..=6 {
      _ = (school.confirmed("{n}", "Ada"), school.planned("{n}", "1{7 - n}:00"))
    }

    tab = open_tab("/")
    expect tab.texts(css(".outcomes b")).join("") == "65432"
    expect tab.texts(css(".upcoming b")).join("") == "65432"
    tab.click("Show all 6 results")
    tab.click("Show all 6 events")
    expect tab.texts(css(".outcomes b")).join("") == "654321"
    expect tab.texts(css(".upcoming b")).join("") == "654321"
  })
}

// ## Against a plain model

data Entry { child: u8, is_tied: Bool }

// There are nine children, and child n is in house n % 3.
fn day_of(heats: [(Bool, List<Entry>)]) -> State {
  var db = State {}
  for n in 0..3 {
    db.houses.put("{n}", state.House { name: "{n}", color: :red })
  }

  for n in 0..9 {
    db.children.put("{n}", state.Child { class_name: "3A", house_id: "{n % 3}", is_away: n == 4 })
  }

  for i, (is_confirmed, entries) in heats {
    var order = List<Finisher>()
    for entry in entries {
      finisher = Finisher { child_id: "{entry.child % 9}", is_tied: entry.is_tied }
      if order.all(it => it.child_id != finisher.child_id) { order.push(finisher) }
    }

    db.events.put("{i}", Event { details: events.Details { name: "Heat" }, order, is_confirmed })
  }

  db
}

fn plain_score(db: State, child: Int) -> Int {
  var earned = List<Int>()
  for event in db.events.all().values().filter(it => it.is_confirmed) {
    var ahead = 0
    for i, finisher in event.order {
      if not finisher.is_tied { ahead = i }
      if finisher.child_id == "{child}" { earned.push([10, 7, 5, 3, 2, 1, 1, 1, 1][ahead]) }
    }
  }

  if earned.is_empty() { return 0 }
  5 + earned.sorted().reversed()[..min(3, earned.size)].sum()
}

test "the totals match a plain model of the rules" (heats: List<(Bool, List<Entry>)>) {
  db = day_of(heats)
  for row in current(db).standings {
    first = row.house.id.to_int() else panic("the houses are numbered")
    expect row.total == [first, first + 3, first + 6].sum(child => plain_score(db, child))
  }
}

test "each house's figures and place match the model, and the leader is first" (seed: u64) {
  day = Day.drawn(seed)
  best_first = numbers(day.house_count).sorted_by(house => -day.total(house))
  rows = current(day.saved()).standings
  expect rows.map(row => position_of(row.house.id)) == best_first

  var place = 1
  for at, house in best_first {
    if at > 0 and day.total(house) != day.total(best_first[at - 1]) { place = at + 1 }
    members = day.members(house)
    missing = members.count(child => day.pupils[child].is_away and day.earned(child) == 0)
    expect (rows[at].place, rows[at].total) == (place, day.total(house))
    expect rows[at].taking_part == members.size - missing
    expect rows[at].score == HouseScore {
      place_points: members.sum(child => day.place_points(child)),
      bonus: members.sum(child => day.bonus(child)),
      finishers: members.count(child => day.earned(child) > 0),
    }
  }
}

test "the medals and what's still to come match the model" (seed: u64) {
  day = Day.drawn(seed)
  shown = current(day.saved())
  confirmed = day.program().filter(heat => day.heats[heat].is_confirmed)
  expect shown.outcomes.map(it => position_of(it.id)) == confirmed.sorted_by(
    heat => -(day.heats[heat].corrected_at else day.heats[heat].confirmed_at)
  )

  for listed in shown.outcomes {
    var medals = List<(Int, Int)>()
    for group in day.heats[position_of(listed.id)].groups {
      place = medals.size + 1
      if place <= 3 {
        medals += group.map(child => (Int(place), day.pupils[child].house))
      }
    }

    expect listed.medals.map(it => (it.place, position_of(it.house.id))) == medals
  }

  expect shown.upcoming.map(it => (position_of(it.id), it.is_with_judge))
    == day.program()
      .filter(heat => not confirmed.has(heat))
      .map(heat => (heat, not day.heats[heat].groups.is_empty()))
}
