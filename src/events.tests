import test_tabs { css }
import server/scenarios { TestClient, becomes_true, kill, start, wait }
import ./main { play }
import ./people { teacher }
import ./school { School }

test "a teacher adds, edits and deletes events, which are listed by time"
    with scenarios, test_tabs {
  play(() => {
    tab = teacher("Tess").open_tab("/events")
    expect tab.has_text(css(".empty"), "There are no events yet.")
    for (name, starts) in [("Extra heat", ""), ("Sprint", "13:00"), ("Sack race", "09:30")] {
      tab.click("Add an event")
      tab.type("Name", name)
      tab.type("Start time (optional)", starts)
      tab.click("Save")
    }

    expect tab.texts(css(".event-link")) == ["Sack race", "Sprint", "Extra heat"]
    tab.click("Sprint")
    tab.click("More")
    tab.click("Edit details")
    tab.type("Name", "Dash")
    tab.type("Location (optional)", "Track")
    tab.click("Save")
    expect tab.texts(css("h1")) == ["Dash"]
    expect tab.has_text(css("hgroup p"), "1:00") and tab.has_text(css("hgroup p"), "PM · Track")
    tab.click("More")
    tab.click("Delete event")
    tab.click("Delete")
    expect tab.texts(css(".event-link")) == ["Sack race", "Extra heat"]
  })
}

// ## Who may delete an event

const was_judged = "Only the head judge can delete an event that has been confirmed."

test "only the head judge deletes an event that was confirmed, reopened and cleared"
    with scenarios, test_tabs {
  restarts = each(false, true)
  play(() => {
    school = School.red_only()
    id = school.entered("Sack race", "Ada Ben")
    confirm_reopen_and_clear(school, id)
    if restarts {
      kill()
      start([])
    }

    expect school.delete(id, by: :teacher) fails e and e.message == was_judged
    tab = school.teacher.open_tab("/events/{id}")
    expect tab.texts(css(".history b"))
      == ["Cleared by Tess", "Reopened by Head judge", "Confirmed by Head judge", "Entered by Tess"]
    tab.click("More")
    expect tab.is_visible("Edit details") and not tab.is_visible("Delete event")
    expect_to_delete(school.judge, id)
  })
}

test "a teacher who deletes from a stale screen is told that only the head judge can"
    with scenarios, test_tabs {
  (page_catches_up, told) =
    each((false, was_judged), (true, "Only the head judge can delete this event now."))
  play(() => {
    school = School.red_only()
    id = school.planned("Sack race")
    tab = school.teacher.open_tab("/events/{id}")
    tab.click("More")
    tab.click("Delete event")
    tab.set_network(:offline)
    school.enter(id, "Ada Ben", by: :judge)
    confirm_reopen_and_clear(school, id)
    before = school.event(id)
    if page_catches_up {
      tab.set_network(:ok)
      wait(1m)
    }

    tab.click("Delete")
    tab.set_network(:ok)
    expect becomes_true(20s, () => tab.is_visible(told))
    expect school.event(id) == before
  })
}

test "the head judge is told if an event changes during the question, and can still delete it"
    with scenarios, test_tabs {
  play(() => {
    school = School.red_only()
    id = school.entered("Sack race", "Ada Ben")
    tab = school.judge.open_tab("/events/{id}")
    tab.click("More")
    tab.click("Delete event")
    confirm_reopen_and_clear(school, id)
    wait(2s)
    tab.click("Delete")
    expect tab.has_text(css("body"), "has changed since")
    expect_to_delete(school.judge, id)
  })
}

test "a teacher deletes an event that was cleared before anyone confirmed it"
    with scenarios, test_tabs {
  play(() => {
    school = School.red_only()
    id = school.entered("Sack race", "Ada Ben")
    school.enter(id, "")
    expect_to_delete(school.teacher, id)
  })
}

test "a teacher deletes an event that was confirmed on an earlier field day"
    with scenarios, test_tabs {
  play(() => {
    school = School.red_only()
    id = school.confirmed("Sack race", "Ada Ben")
    school.start_over(:results)
    expect_to_delete(school.teacher, id)
  })
}

fn confirm_reopen_and_clear(school: School, id: Text) {
  school.confirm(id)
  school.reopen(id)
  school.enter(id, "")
}

fn expect_to_delete(person: TestClient, id: Str) {
  tab = person.open_tab("/events/{id}")
  tab.click("More")
  tab.click("Delete event")
  tab.click("Delete")
  expect tab.has_text(css(".empty"), "There are no events yet.")
}
