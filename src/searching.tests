// Finding a child, a class or an event by the name that's shown.
import test_tabs { BrowserTab, css }
import server/scenarios { wait }
import ./main { play }
import ./school { School }

// How many children the order screen, a line-up's "Add a child" and Children each find.
fn found_on_each_screen(tab: BrowserTab, id: Str, typed: Str) -> List<Int> {
  tab.visit("/events/{id}/order")
  tab.paste("Find a child", typed)
  tiles = tab.count(css(".tile"))

  tab.visit("/events/{id}")
  tab.click("Add a child")
  tab.paste("Child to line up", typed)
  options = tab.count(css("[role=option]"))

  tab.visit("/children")
  tab.paste("Search", typed)
  wait(1s)
  [tiles, options, tab.count(css("tbody a"))]
}

test "a name that was pasted with a tab or two spaces is found" with scenarios, test_tabs {
  set_time_limit(2m)
  play(() => {
    school = School()
    school.add_children("Mia\tPark\nLeo  Fox", "3A", "Owls")
    id = school.planned("Dash")
    tab = school.teacher.open_tab("/events")
    for typed in ["Mia Park", "Mia P", "leo fox", "Mia\tPark", " Mia  Park "] {
      expect found_on_each_screen(tab, id, typed) == [1, 1, 1]
    }

    expect found_on_each_screen(tab, id, "Mia Fox") == [0, 0, 0]
    tab.visit("/events/{id}/order")
    tab.type("Find a child", "Mia Park")
    tab.press("enter")
    tab.click("Submit result")
    expect school.event(id).order.map(it => it.child_id) == [school.child("Mia\tPark").id]
  })
}

test "every search takes any spacing in a saved name for one space" with scenarios, test_tabs {
  set_time_limit(2m)
  saved = each("\t", "   ", "\u{a0}", " \u{2009}", "\u{3000}", "\u{200b} ", " \u{200e}")
  play(() => {
    school = School()
    school.add_children("Mia{saved}Park", "Year{saved}5", "Owls")
    id = school.planned("Sack{saved}race")
    tab = school.teacher.open_tab("/events")
    expect found_on_each_screen(tab, id, "Mia Park") == [1, 1, 1]

    tab.visit("/events")
    tab.click("Draw heats")
    tab.paste("Classes", "Year 5")
    expect tab.count(css("[role=option]")) == 1

    tab.visit("/turns")
    tab.click("Line up Ada")
    tab.paste("Find an event", "Sack race")
    expect tab.count(css("[role=option]")) == 1
  })
}
