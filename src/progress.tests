import test_tabs { css }
import server/scenarios { anonymous, becomes_true }
import ./board
import ./main { play }
import ./model { Day, id_of }
import ./school { School }

// Ada gets 7, 3, 5, 10 and 5 points, and then a win that isn't confirmed.
fn busy_day() -> School {
  school = School()
  _ = school.confirmed("Dash", "Cleo Ada")
  _ = school.confirmed("Toss", "Cleo Dev Ben Ada")
  _ = school.confirmed("Hop", "Cleo =Dev Ada")
  _ = school.confirmed("Skip", "Ada")
  _ = school.confirmed("Jump", "Dev Cleo Ada")
  _ = school.entered("Crawl", "Ada Esme")
  school
}

test "a scorecard shows which three results count, and one bonus" with scenarios, test_tabs {
  play(() => {
    tab = busy_day().teacher.open_tab("/children")
    tab.click("Ada")
    expect tab.texts(css(".stats dd")) == ["22", "5", "27"]
    expect tab.texts(css(".turns a")) == ["Dash", "Toss", "Hop", "Skip", "Jump", "Crawl"]
    expect tab.texts(css(".place")) == ["2nd", "4th", "3rd", "1st", "3rd", "1st"]
    expect tab.texts(css(".points"))
      == ["7 points", "3 points", "5 points", "10 points", "5 points", "10 points"]
    (counts, spare) = ("Counts", "Not in their best three")
    expect tab.texts(css(".turns small"))
      == [counts, spare, counts, counts, spare, "Not confirmed yet"]
    tab.back()
    tab.click("Finn")
    expect tab.texts(css(".stats dd")) == ["0", "0", "0"]
      and tab.is_visible("Finn hasn't had a turn yet.")
  })
}

test "the roster shows each child's turns and points" with scenarios, test_tabs {
  play(() => {
    tab = busy_day().teacher.open_tab("/children")
    expect tab.texts(css("tbody a")) == ["Ada", "Ben", "Cleo", "Dev", "Esme", "Finn"]
    expect tab.texts(css("td.turn-count")) == ["6", "1", "4", "3", "1", "0"]
    expect tab.texts(css("td.earned")) == ["27", "10", "35", "32", "0", "0"]
  })
}

test "a child stops waiting as soon as someone enters them in an order" with scenarios, test_tabs {
  play(() => {
    school = School()
    _ = (school.confirmed("Dash", "Ada Esme"), school.confirmed("Hop", "Ada"))
    tab = school.teacher.open_tab("/turns")
    expect tab.texts(css(".waiting a")) == ["Ben", "Cleo", "Dev", "Finn"]
    expect tab.texts(css(".stats dd")) == ["4", "2", "0"]
    _ = school.entered("Toss", "Finn")
    expect becomes_true(2s, () => tab.is_visible("Everyone has had a turn!"))
    expect tab.texts(css(".tally")) == ["1 of 4 had a turn", "2 of 2 had a turn"]
    tab.type("Class", "4B")
    expect tab.texts(css(".stats dd")) == ["0", "2", "0"] and tab.count(css(".waiting a")) == 0
  })
}

test "on a laptop, the figures don't head the columns of classes" with scenarios, test_tabs {
  play(() => {
    tab = School().teacher.open_tab("/turns")
    tab.resize(1280, 800)
    figures = tab.bounding_box(css(".stats"))
    heading = tab.bounding_box(css("h2", text: "Still waiting, by class"))
    second_class = tab.bounding_box(css(".classes .card:nth-child(2)"))
    expect figures.y + figures.height < heading.y < second_class.y
    had_a_turn = tab.bounding_box(css("dt", text: "Had a turn"))
    expect had_a_turn.x + had_a_turn.width < second_class.x
  })
}

test "a child who is away isn't waiting, until they're back" with scenarios, test_tabs {
  play(() => {
    tab = School().teacher.open_tab("/turns")
    tab.click("Mark Ben away")
    expect tab.texts(css(".waiting a")) == ["Ada", "Cleo", "Dev", "Esme", "Finn"]
    expect tab.texts(css(".absent b")) == ["Ben"] and tab.texts(css(".stats dd")) == ["5", "0", "1"]
    expect tab.texts(css(".tally")) == ["0 of 3 had a turn", "0 of 2 had a turn"]
    tab.click("Mark Ben here")
    expect tab.texts(css(".stats dd")) == ["6", "0", "0"]
  })
}

test "a class whose only child is away says so, until she's back" with scenarios, test_tabs {
  play(() => {
    tab = School.red_and_blue().teacher.open_tab("/turns")
    tab.click("Mark Hana Ito away")
    expect tab.texts(css(".card:nth-child(2) h3, .card p")) == ["3B", "The whole class is away."]
    tab.click("Mark Hana Ito here")
    expect tab.count(css(".card p")) == 0
  })
}

test "a latecomer who goes straight into a race can be marked here" with scenarios, test_tabs {
  play(() => {
    school = School()
    tab = school.teacher.open_tab("/turns")
    tab.click("Mark Ben away")
    _ = school.entered("Dash", "Ben")
    tab.reload()
    tab.click("Mark Ben here")
    expect not school.child("Ben").is_away
  })
}

test "just those who are away can be marked here, whatever they've done" with scenarios, test_tabs {
  play(() => {
    school = School()
    _ = (school.confirmed("Dash", "Ada Ben"), school.entered("Toss", "Cleo Dev"))
    away = each("Ada Cleo Esme", "Ben Dev Finn", "Ada Ben Cleo Dev Esme Finn")
    for name in away.words() { school.set_away(name, true) }
    tab = school.teacher.open_tab("/turns")
    expect tab.texts(css(".absent b")).join(" ") == away
    for name in away.words() { tab.click("Mark {name} here") }
    expect school.roster().all(child => not child.is_away)
  })
}

test "marking a winner as away takes nothing from their house" with scenarios {
  play(() => {
    school = School()
    _ = school.confirmed("Dash", "Ada")
    for name in ["Ada", "Ben"] { school.set_away(name, true) }
    foxes = copy anonymous().send(Server.board.current()).standings[0]
    expect (foxes.total, foxes.score.finishers, foxes.taking_part) == (15, 1, 2)
  })
}

test "a child who leaves after their turn is counted once" with scenarios, test_tabs {
  play(() => {
    school = School()
    _ = school.entered("Dash", "Ada")
    school.set_away("Ada", true)
    expect school.teacher.open_tab("/turns").texts(css(".stats dd")) == ["5", "1", "0"]
  })
}

// ## Against the plain model

test "who is waiting matches the model, and so do everyone's turns and points" (seed: u64) {
  day = Day.drawn(seed)
  roster = day.children().map(child => day.shown(child))
  rows = progress_of(day.saved(), roster)
  expect rows.map(row => row.child) == roster
  for child, row in rows {
    expect (row.turns, row.earned) == (day.turns(child).size, day.earned(child))
    expect (row.participation is :waiting) == day.waiting().has(child)
    expect (row.participation is :had_turn) == (day.turns(child).size > 0)
  }
}

test "each turn on a scorecard matches the model, and so does whether it counts" (seed: u64) {
  day = Day.drawn(seed)
  db = day.saved()
  for child in day.children() {
    expected = day.turns(child).map(heat => Turn {
      event_id: id_of(heat),
      event_name: "Heat {heat}",
      place: day.place(heat, child) else panic("they had this turn"),
      points: day.points(heat, child),
      status: match (day.heats[heat].is_confirmed, day.counted(child).has(heat)) {
        (_, true) => :counted
        (true, false) => :spare
        (false, false) => :unconfirmed
      },
    })

    page = page_of(db, day.shown(child), may_edit: false)
    expect page.turns == expected
    expect (page.place_points, page.bonus) == (day.place_points(child), day.bonus(child))
  }
}
