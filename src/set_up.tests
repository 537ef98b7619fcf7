import test_tabs { css, open_tab }
import server/scenarios { becomes_true, wait }
import ./main { play }
import ./school { School, totals }

test "the head judge clears a rehearsal's results, and later the roster" with scenarios, test_tabs {
  play(() => {
    school = School()
    school.add_children("Gus", "4B", "Owls")
    id = school.confirmed("Dash", "Ada Cleo")
    tab = school.judge.open_tab("/set-up")
    tab.click("Clear the results")
    expect tab.is_visible("Delete the results of 1 event?")
    tab.click("Delete")
    expect totals() == ["1 Foxes 0", "1 Owls 0"] and school.event(id).stage is :to_run
    expect tab.texts(css(".house-size")) == ["3 children", "4 children"]

    _ = school.confirmed("Toss", "Ada")
    expect totals() == ["1 Foxes 15", "2 Owls 0"]
    tab.reload()
    tab.click("Clear results and roster")
    tab.click("Delete")
    expect totals() == ["1 Foxes 0", "1 Owls 0"] and school.roster().is_empty()
  })
}

test "a history alone is something to clear" with scenarios, test_tabs {
  play(() => {
    school = School()
    id = school.entered("Dash", "Ada")
    school.enter(id, "")
    tab = school.judge.open_tab("/set-up")
    tab.click("Clear the results")
    expect tab.is_visible("Delete every event's history?")
    tab.click("Delete")
    expect school.event(id).revision == 0 and tab.is_disabled("Clear the results")
  })
}

test "nothing is cleared for a teacher, or by a request that's out of date" with scenarios {
  play(() => {
    school = School()
    _ = school.confirmed("Dash", "Ada")
    clearing = Server.set_up.start_over(school.seen_contents(), :results)
    expect school.teacher.send(clearing) fails e and e.kind is :forbidden
    _ = school.confirmed("Toss", "Cleo")
    expect school.judge.send(clearing) fails e and e.message.contains("changed since you saw it")
    expect totals() == ["1 Foxes 15", "1 Owls 15"]
  })
}

test "a result that's confirmed while the head judge is being asked isn't cleared"
    with scenarios, test_tabs {
  play(() => {
    school = School()
    rehearsal = school.confirmed("Rehearsal", "Ada")
    tab = school.judge.open_tab("/set-up")
    tab.click("Clear the results")
    school.delete(rehearsal)
    _ = school.confirmed("Dash", "Cleo")
    tab.click("Delete")
    expect totals() == ["1 Owls 15", "2 Foxes 0"]
  })
}

type Meanwhile = hold_event | delete_event | add_child | remove_child | clear_results

test "starting over never takes a result or a child that came after the judge looked"
    with scenarios {
  set_time_limit(2m)
  (addition, other) = (each(Meanwhile.hold_event, Meanwhile.add_child), each(Meanwhile.all))
  steps = each([addition, other], [other, addition])
  play(() => {
    school = School()
    _ = (school.confirmed("Dash", "Ada"), school.planned("Hop"))
    seen = school.seen_contents()
    for at, step in steps { act(school, step, "Gus {at}") }

    expect school.judge.send(Server.set_up.start_over(seen, :results_and_roster)) fails e
      and e.message.contains("changed since you saw it")
    school.start_over(:results_and_roster)
    expect school.roster().is_empty()
  })
}

fn act(school: School, step: Meanwhile, new_name: Text) {
  program = school.program()
  match step {
    :hold_event => {
      next = program.first_where(it => it.stage is :to_run)?.id else school.planned("Skip")
      school.enter(next, "Ada", by: :judge)
      school.confirm(next)
    }
    :delete_event => school.delete(program[0].id)
    :add_child => school.add_children(new_name, "3A", "Owls")
    :remove_child => school.remove_child(school.roster()[1].name)
    :clear_results => school.start_over(:results)
  }
}

// ## Away marks

test "a child who missed the rehearsal needs a turn on the day" with scenarios, test_tabs {
  play(() => {
    school = rehearsed_without_cleo()
    expect totals() == ["1 Red 27"] and turnout() == ["2 of 2 children scored"]
    tab = school.judge.open_tab("/set-up")
    tab.click("Clear the results")
    expect tab.is_visible(
      "1 child is marked away. A new field day clears every away mark. This can't be undone."
    )
    tab.click("Delete")
    expect_a_fresh_day(school)
  })
}

test "an away mark can be cleared though nothing has been run" with scenarios, test_tabs {
  play(() => {
    school = School.red_only()
    _ = school.planned("Sack race")
    school.set_away("Cleo", true)
    tab = school.judge.open_tab("/set-up")
    tab.click("Clear the results")
    expect tab.is_visible("Delete the away marks and any event history?")
    tab.click("Delete")
    expect tab.is_disabled("Clear the results")
    expect_a_fresh_day(school)
  })
}

test "a latecomer who won the rehearsal isn't away on the day" with scenarios, test_tabs {
  play(() => {
    school = School.red_only()
    school.set_away("Cleo", true)
    _ = school.confirmed("Sack race", "Cleo")
    tab = school.judge.open_tab("/set-up")
    tab.click("Clear the results")
    expect tab.has_text(css("dialog"), "1 child is marked away.")
    tab.click("Delete")
    expect_a_fresh_day(school)
  })
}

test "either question says how many are away, if any are" with scenarios, test_tabs {
  button = each("Clear the results", "Clear results and roster")
  play(() => {
    school = School.red_only()
    _ = school.confirmed("Sack race", "Ada Ben")
    tab = school.judge.open_tab("/set-up")
    tab.click(button)
    expect tab.is_visible("This can't be undone.") and not tab.has_text(css("dialog"), "away")
    for name in ["Ben", "Cleo"] { school.set_away(name, true) }
    tab.reload()
    tab.click(button)
    expect tab.has_text(css("dialog"), "2 children are marked away.")
  })
}

test "starting over is refused if the number away changes during the question"
    with scenarios, test_tabs {
  (name, is_away, still_away) = each(("Ben", true, "Ben Shaw, Cleo Diaz"), ("Cleo", false, ""))
  page_hears = each(true, false)
  play(() => {
    school = rehearsed_without_cleo()
    tab = school.judge.open_tab("/set-up")
    tab.click("Clear the results")
    if not page_hears { tab.set_network(:offline) }
    school.set_away(name, is_away)
    wait(2s)
    tab.click("Delete")
    tab.set_network(:ok)
    expect becomes_true(20s, () => tab.has_text(css("body"), "changed since"))
    expect totals() == ["1 Red 27"]
    expect school.roster().filter(it => it.is_away).map(it => it.name).join(", ") == still_away
  })
}

test "the number that counts is the question's, and not the one that the screen opened with"
    with scenarios, test_tabs {
  play(() => {
    school = rehearsed_without_cleo()
    tab = school.judge.open_tab("/set-up")
    school.set_away("Cleo", false)
    wait(2s)
    tab.click("Clear the results")
    school.set_away("Ben", true)
    wait(2s)
    tab.click("Delete")
    expect tab.has_text(css("body"), "changed since")
    expect totals() == ["1 Red 27"] and school.child("Ben").is_away
  })
}

fn rehearsed_without_cleo() -> School {
  school = School.red_only()
  school.set_away("Cleo", true)
  _ = school.confirmed("Sack race", "Ada Ben")
  school
}

fn turnout() -> List<Text> { open_tab("/", browser: "family").texts(css(".turnout")) }

fn expect_a_fresh_day(school: School) {
  expect totals() == ["1 Red 0"]
  expect turnout() == ["0 of 3 children scored"]
  tab = school.teacher.open_tab("/turns")
  expect tab.texts(css(".waiting a")) == ["Ada King", "Ben Shaw", "Cleo Diaz"]
  expect not tab.is_visible("Away today")
}
