import test_tabs { css }
import server/scenarios { wait }
import ./account { head_judge }
import ./main { play }
import ./people { teacher }
import ./school { School }

test "the head judge adds, edits and removes houses" with scenarios, test_tabs {
  play(() => {
    judge = head_judge()
    tab = judge.open_tab("/set-up")
    expect tab.is_visible("There are no houses yet.")
    for name in ["Foxes", "Owls"] {
      tab.click("Add a house")
      tab.type("Name", name)
      tab.click("Save")
    }

    expect judge.send(Server.houses.list()).map(house => house.color) == [:red, :orange]
    tab.click("Edit Owls")
    tab.type("Name", "Herons")
    tab.click("blue")
    tab.click("Save")
    tab.click("Remove Foxes")
    tab.click("Remove house")
    expect tab.texts(css("li .house-tag")) == ["Herons"] and tab.count(css(".house-blue")) == 1
  })
}

test "an edit asks before it replaces someone else's, and Cancel drops it"
    with scenarios, test_tabs {
  play(() => {
    judge = School().judge
    (mine, theirs) = (judge.open_tab("/set-up"), judge.open_tab("/set-up"))
    for (tab, name) in [(mine, "Herons"), (theirs, "Wrens")] {
      tab.click("Edit Owls")
      tab.type("Name", name)
    }

    theirs.click("Save")
    wait(5s)
    mine.click("Save")
    expect mine.is_visible("Keep mine") and mine.is_visible("Use theirs")
    mine.click("Cancel")
    expect mine.count(css("dialog")) == 0 and mine.texts(css("li .house-tag")) == ["Foxes", "Wrens"]
  })
}

test "no two houses share a name or a color" with scenarios, test_tabs {
  play(() => {
    judge = head_judge()
    _ = judge.send(Server.houses.add(Details { name: "Foxes", color: :red }))
    tab = judge.open_tab("/set-up")
    tab.click("Add a house")
    tab.type("Name", each(" FOXES ", "Fox\u{200b}es"))
    tab.click("Save")
    expect tab.is_visible("There's already a house called Foxes.")
    tab.type("Name", "Owls")
    tab.click("red")
    tab.click("Save")
    expect tab.is_visible("That color is taken by Foxes.")
  })
}

test "a teacher isn't offered the set-up, and is told why at its address"
    with scenarios, test_tabs {
  play(() => {
    tab = teacher("ann").open_tab("/")
    expect not tab.is_visible("Set up")
    tab.visit("/set-up")
    expect tab.is_visible("Only the head judge can set up the day.")
  })
}
