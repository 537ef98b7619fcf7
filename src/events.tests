import test_tabs { css }
import server/scenarios { kill, start }
import ./main { play }
import ./people { teacher }
import ./results
import ./school { School }

test "a teacher adds, edits and deletes events, which are listed by time"
    with scenarios, test_tabs {
  play(() => {
    tab = teacher("Tess").open_tab("/events")
    expect tab.has_text(css(".empty"), "There are no events yet.")
    for (name, starts) in [("Extra heat", ""), ("Sprint", "13:00"), ("Sack race", "09:30")] {
      tab.click("Add an event")
      tab.type("Name", name)
      tab.type("Start time (optional)", starts)
      tab.click("Save")
    }

    expect tab.texts(css(".event-link")) == ["Sack race", "Sprint", "Extra heat"]
    tab.click("Sprint")
    tab.click("More")
    tab.click("Edit details")
    tab.type("Name", "Dash")
    tab.type("Location (optional)", "Track")
    tab.click("Save")
    expect tab.texts(css("h1")) == ["Dash"]
    expect tab.has_text(css("hgroup p"), "1:00") and tab.has_text(css("hgroup p"), "PM · Track")
    tab.click("More")
    tab.click("Delete event")
    tab.click("Delete")
    expect tab.texts(css(".event-link")) == ["Sack race", "Extra heat"]
  })
}

// ## Who may delete an event

const was_judged = "Only the head judge can delete an event that has been confirmed."

test "only the head judge deletes an event that was confirmed, reopened and cleared"
    with scenarios, test_tabs {
  restarts = each(false, true)
  play(() => {
    school = School.red_only()
    id = school.entered("Sack race", "Ada Ben")
    confirm_reopen_and_clear(school, id)
    if restarts {
      kill()
      start([])
    }

    expect school.teacher.send(Server.events.remove(Seen.of(school.event(id)))) fails e
      and e.message == was_judged
    tab = school.teacher.open_tab("/events/{id}")
    expect tab.texts(css(".history b"))
      == ["Cleared by Tess", "Reopened by Head judge", "Confirmed by Head judge", "Entered by Tess"]
    tab.click("More")
    expect tab.is_visible("Edit details") and not tab.is_visible("Delete event")
    expect_to_delete(school.judge, id)
  })
}

fn confirm_reopen_and_clear(school: School, id: Text) {
  school.confirm(id)
  school.judge.send(Server.results.reopen(Seen.of(school.event(id))))
  _ = school.teacher.send(Server.results.enter(id, school.change(id, "")))
}

fn expect_to_delete(person: scenarios.TestClient, id: Str) {
  tab = person.open_tab("/events/{id}")
  tab.click("More")
  tab.click("Delete event")
  tab.click("Delete")
  expect tab.has_text(css(".empty"), "There are no events yet.")
}
