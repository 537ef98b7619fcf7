// Finding a child, a class or an event by the name that's shown.
import test_tabs { BrowserTab, css }
import server/scenarios { wait }
import ./children
import ./main { play }
import ./school { School }

// How many children the order screen, a line-up's "Add a child" and Children each find.
fn found_on_each_screen(tab: BrowserTab, id: Str, typed: Str) -> List<Int> {
  tab.visit("/events/{id}/order")
  tab.paste("Find a child", typed)
  tiles = tab.count(css(".tile"))

  tab.visit("/events/{id}")
  tab.click("Add a child")
  tab.paste("Child to line up", typed)
  options = tab.count(test_tabs.role(:option))

  tab.visit("/children")
  tab.paste("Search", typed)
  wait(1s)
  [tiles, options, tab.count(css("tbody a"))]
}

test "a name that was pasted with a tab or two spaces is found" with scenarios, test_tabs {
  play(() => {
    school = School()
    school.teacher.send(Server.children.add("Mia\tPark\nLeo  Fox", "3A", school.owls))
    id = school.planned("Dash")
    tab = school.teacher.open_tab("/events")
    for typed in ["Mia Park", "Mia P", "leo fox"] {
      expect found_on_each_screen(tab, id, typed) == [1, 1, 1]
    }

    tab.visit("/events/{id}/order")
    tab.type("Find a child", "Mia Park")
    tab.press("enter")
    tab.click("Submit result")
    expect school.event(id).order.map(it => it.child_id) == [school.child("Mia\tPark").id]
  })
}
