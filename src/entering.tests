// Making an order on the order screen, with its tiles, search and list. Whatever can go wrong with
// saving it is in src/saving_orders.tests.
import test_tabs { css, open_blank_tab }
import server/scenarios { wait }
import ./account { sign_in_by_form }
import ./dash { Dash }
import ./main { play }
import ./school { School, totals }

test "a teacher taps, types, ties and takes out finishers" with scenarios, test_tabs {
  play(() => {
    school = School()
    _ = school.entered("Toss", "Ben Dev")
    dash = Dash.to_enter(school)
    dash.tap("Ada Cleo")
    expect dash.tab.texts(css(".tile:has(.warning) b")) == ["Esme", "Finn"]
    dash.tap("Dev Ben Esme Dev")
    dash.tab.type("Find a child", "fin")
    dash.tab.press("enter")
    dash.tab.click("Take out Esme")
    dash.tab.click("Tie Ben with the child above")
    expect dash.listed() == "Ada Cleo Ben Finn"
    expect dash.tab.texts(css(".entry .place")) == ["1st", "2nd", "2nd", "4th"]
    dash.tab.click("Submit result")
    expect dash.tab.is_visible("With the head judge") and dash.has_saved("Ada Cleo =Ben Finn")
  })
}

test "Enter adds nobody if the search also matches a finisher" with scenarios, test_tabs {
  play(() => {
    school = School()
    school.add_children("Adam", "3A", "Owls")
    dash = Dash.to_enter(school)
    dash.tap("Ada Cleo")
    for typed in ["Ada", "Cleo"] {
      dash.tab.type("Find a child", typed)
      dash.tab.press("enter")
    }

    expect dash.listed() == "Ada Cleo"
  })
}

test "a finisher can be moved up" with scenarios, test_tabs {
  play(() => {
    dash = Dash.to_enter(School())
    dash.tap("Ada Cleo")
    dash.tab.focus("Move Cleo")
    for key in ["space", "arrowup", "space"] { dash.tab.press(key) }
    dash.submit()
    expect dash.has_saved("Cleo Ada")
  })
}

test "Cancel throws the draft away" with scenarios, test_tabs {
  play(() => {
    dash = Dash.to_enter(School())

    // The screen was opened by its address at first, and then by its link.
    for _ in 0..2 {
      dash.tap("Ada Cleo")
      dash.tab.click("Cancel")
      dash.tab.click("Enter the order")
      expect dash.listed() == "" and dash.tab.is_disabled("Submit result")
    }
  })
}

test "the head judge's correction needs a reason, which is kept" with scenarios, test_tabs {
  play(() => {
    tab = Dash.to_correct(School(), "Ada Cleo").tab
    tab.click("Take out Ada")
    tab.click("Save correction")
    expect totals() == ["1 Foxes 15", "2 Owls 12"]
    tab.type("Reason for the correction", "False start")
    tab.click("Save correction")
    expect totals() == ["1 Owls 15", "2 Foxes 0"] and tab.is_visible("“False start”")
  })
}

test "the tiles are the chosen class's, until that class is empty" with scenarios, test_tabs {
  play(() => {
    dash = Dash.to_enter(School.red_and_blue())
    dash.tab.click("Turns")
    dash.tab.type("Class", "3B")
    for link in ["Events", "Dash", "Enter the order"] { dash.tab.click(link) }
    expect dash.tab.texts(css(".tile b")) == ["Hana Ito"]
    dash.tab.type("Find a child", "Ada")
    expect dash.tab.has_text(css(".empty:has(a)"), "Nobody matches.")
    dash.tab.type("Find a child", "")
    dash.school.remove_child("Hana")
    dash.catch_up()
    expect dash.tab.texts(css(".tile b")).join(", ")
      == "Ada King, Ben Shaw, Cleo Diaz, Dev Rao, Esme Cole, Finn Wood, Gus Hart"
  })
}

// ## With a line-up

test "the tiles start as the line-up, whatever class was chosen, and others can be found"
    with scenarios, test_tabs {
  play(() => {
    school = School()
    id = school.planned("Dash")
    school.line_up(id, "Finn Ada Cleo")
    school.set_away("Cleo", true)
    tab = school.teacher.open_tab("/turns")
    tab.type("Class", "4B")
    for link in ["Events", "Dash", "Enter the order"] { tab.click(link) }
    expect tab.texts(css(".tile b")) == ["Ada", "Cleo", "Finn"] and tab.has_text("Cleo, 3A", "Away")

    tab.type("Find a child", "dev")
    tab.click("Dev, 3A")
    tab.click("Ada, 3A")
    tab.click("Show all")
    tab.click("Esme, 4B")
    tab.click("Show just the line-up")
    expect tab.texts(css(".tile b")) == ["Ada", "Cleo", "Finn"]
    tab.click("Submit result")
    expect school.event(id).order == school.order("Dev Ada Esme")
      and school.lined_up(id) == "Ada Cleo Finn"
  })
}

test "a line-up that's begun during a race takes no tile away" with scenarios, test_tabs {
  play(() => {
    dash = Dash.to_enter(School())
    dash.tap("Ada Cleo")
    dash.school.line_up(dash.id, "Finn")
    dash.catch_up()
    expect dash.tab.count(css(".tile")) == 6
  })
}

test "eight tiles fit on a phone without scrolling" with scenarios, test_tabs {
  set_time_limit(2m)
  (width, height) = each((360, 640), (390, 664))
  play(() => {
    school = School()
    names = "ABCDEFGH".chars.map(initial => "Maximilian {initial}. Fitzgerald-Moore").join("\n")
    school.add_children(names, "Grade 5", "Owls")
    id = school.drawn("Grade 5 egg and spoon race, heat 12", ["Grade 5"], 8)[0]
    tab = open_blank_tab(browser: "phone")
    tab.add_touch_screen()
    tab.resize(width, height)
    tab.visit("/events/{id}/order")
    sign_in_by_form(tab, "judge", "a-password")
    (tiles, bottom_bar) = (tab.bounding_boxes(css(".tile")), tab.bounding_box(css("nav")))
    frame = tab.bounding_box(css(".tiles"))
    expect tiles.size == 8 and not tab.overflows_horizontally(css("main"))
    expect tiles.all(tile => tile.y + tile.height <= min(bottom_bar.y, frame.y + frame.height))
  })
}
