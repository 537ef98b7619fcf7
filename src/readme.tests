import test_tabs { css, open_tab }
import server/scenarios { wait }
import ./account { sign_in_by_form }
import ./main { play }

test "the first race in README.md gives Red 25 and Blue 12" with scenarios, test_tabs {
  play(() => {
    tab = open_tab("/")
    tab.click("Staff sign-in")
    sign_in_by_form(tab, "judge", "a-password")

    tab.click("Set up")
    for house in ["Red", "Blue"] {
      tab.click("Add a house")
      tab.type("Name", house)
      if house == "Blue" { tab.click("blue") }
      tab.click("Save")
    }

    tab.click("Children")
    for (house, names) in [("Red", "Ada King\nBen Shaw"), ("Blue", "Esme Cole\nFinn Wood")] {
      tab.click("Add children")
      tab.type("Their class", "3A")
      tab.type("Their house", house)
      tab.type("Names, one on each line", names)
      tab.click("Add to the roster")
    }

    for target in ["Events", "Add an event"] { tab.click(target) }
    tab.type("Name", "Dash")
    for target in ["Save", "Dash", "Enter the order"] { tab.click(target) }
    for name in ["Ada King", "Esme Cole", "Ben Shaw"] { tab.click("{name}, 3A") }
    for target in ["Submit result", "Confirm result", "Scoreboard"] { tab.click(target) }
    expect tab.texts(css(".lane h2, .total")) == ["Red", "25", "Blue", "12"]

    tab.click("Turns")
    expect tab.texts(css(".waiting a")) == ["Finn Wood"]
  })
}
