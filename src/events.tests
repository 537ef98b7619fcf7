import test_tabs { css }
import server/scenarios
import ./main { play }
import ./people { teacher }

test "a teacher adds, edits and deletes events, which are listed by time"
    with scenarios, test_tabs {
  play(() => {
    tab = teacher("Tess").open_tab("/events")
    expect tab.has_text(css(".empty"), "There are no events yet.")
    for (name, starts) in [("Extra heat", ""), ("Sprint", "13:00"), ("Sack race", "09:30")] {
      tab.click("Add an event")
      tab.type("Name", name)
      tab.type("Start time (optional)", starts)
      tab.click("Save")
    }

    expect tab.texts(css(".event-link")) == ["Sack race", "Sprint", "Extra heat"]
    tab.click("Sprint")
    tab.click("More")
    tab.click("Edit details")
    tab.type("Name", "Dash")
    tab.type("Location (optional)", "Track")
    tab.click("Save")
    expect tab.texts(css("h1")) == ["Dash"]
    expect tab.has_text(css("hgroup p"), "1:00") and tab.has_text(css("hgroup p"), "PM · Track")
    tab.click("More")
    tab.click("Delete event")
    tab.click("Delete")
    expect tab.texts(css(".event-link")) == ["Sack race", "Extra heat"]
  })
}
