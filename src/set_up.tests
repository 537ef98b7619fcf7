import test_tabs { css }
import server/scenarios
import ./board { totals }
import ./children
import ./events
import ./main { play }
import ./school { School }

test "the head judge clears a rehearsal's results, and later the roster" with scenarios, test_tabs {
  play(() => {
    school = School()
    school.teacher.send(Server.children.add("Gus", "4B", school.owls))
    id = school.confirmed("Dash", "Ada Cleo")
    tab = school.judge.open_tab("/set-up")
    tab.click("Clear the results")
    expect tab.is_visible("Delete the results of 1 event?")
    tab.click("Delete")
    expect totals() == ["1 Foxes 0", "1 Owls 0"] and school.event(id).stage is :to_run
    expect tab.texts(css(".house-size")) == ["3 children", "4 children"]

    _ = school.confirmed("Toss", "Ada")
    expect totals() == ["1 Foxes 15", "2 Owls 0"]
    tab.reload()
    tab.click("Clear results and roster")
    tab.click("Delete")
    expect totals() == ["1 Foxes 0", "1 Owls 0"] and school.roster().is_empty()
  })
}

test "nothing is cleared for a teacher, or by a request that's out of date" with scenarios {
  play(() => {
    school = School()
    _ = school.confirmed("Dash", "Ada")
    clearing = Server.set_up.start_over(
      Seen.of(school.judge.send(Server.set_up.overview()).contents),
      :results,
    )
    expect school.teacher.send(clearing) fails e and e.kind is :forbidden
    _ = school.confirmed("Toss", "Cleo")
    expect school.judge.send(clearing) fails e and e.message.contains("changed since you saw it")
    expect totals() == ["1 Foxes 15", "1 Owls 15"]
  })
}

test "a result that's confirmed while the head judge is being asked isn't cleared"
    with scenarios, test_tabs {
  play(() => {
    school = School()
    rehearsal = school.confirmed("Rehearsal", "Ada")
    tab = school.judge.open_tab("/set-up")
    tab.click("Clear the results")
    school.judge.send(Server.events.remove(Seen.of(school.event(rehearsal))))
    _ = school.confirmed("Dash", "Cleo")
    tab.click("Delete")
    expect totals() == ["1 Owls 15", "2 Foxes 0"]
  })
}
