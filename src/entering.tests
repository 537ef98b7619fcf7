// Entering a finishing order through the page, with what can go wrong on a field.
import test_tabs { BrowserTab, css, open_blank_tab }
import server/scenarios { wait }
import ./access { EventAction }
import ./account { sign_in_by_form }
import ./main { play }
import ./school { School, totals }

// Returns a teacher's tab in which Ada and then Cleo have been tapped, and the event's id.
fn begun(school: School) -> (BrowserTab, Text) {
  id = school.planned("Dash")
  tab = school.teacher.open_tab("/events/{id}")
  tab.click("Enter the order")
  tab.click("Ada, 3A")
  tab.click("Cleo, 3A")
  (tab, id)
}

test "a teacher taps, types, ties and takes out finishers" with scenarios, test_tabs {
  play(() => {
    school = School()
    _ = school.entered("Toss", "Ben Dev")
    (tab, id) = begun(school)
    expect tab.texts(css(".tile:has(.warning) b")) == ["Esme", "Finn"]
    for child in ["Dev, 3A", "Ben, 3A", "Esme, 4B", "Dev, 3A"] { tab.click(child) }
    tab.type("Find a child", "fin")
    tab.press("enter")
    tab.click("Take out Esme")
    tab.click("Tie Ben with the child above")
    expect tab.texts(css(".entry b")) == ["Ada", "Cleo", "Ben", "Finn"]
    expect tab.texts(css(".entry .place")) == ["1st", "2nd", "2nd", "4th"]
    tab.click("Submit result")
    expect tab.is_visible("With the head judge")
    expect school.event(id).order == school.order("Ada Cleo =Ben Finn")
  })
}

test "Enter adds nobody if the search also matches a finisher" with scenarios, test_tabs {
  play(() => {
    school = School()
    school.add_children("Adam", "3A", "Owls")
    (tab, _) = begun(school)
    for typed in ["Ada", "Cleo"] {
      tab.type("Find a child", typed)
      tab.press("enter")
    }

    expect tab.texts(css(".entry b")) == ["Ada", "Cleo"]
  })
}

test "a finisher can be moved up" with scenarios, test_tabs {
  play(() => {
    school = School()
    (tab, id) = begun(school)
    tab.focus("Move Cleo")
    for key in ["space", "arrowup", "space"] { tab.press(key) }
    tab.click("Submit result")
    expect school.event(id).order == school.order("Cleo Ada")
  })
}

test "Cancel throws the draft away" with scenarios, test_tabs {
  play(() => {
    (tab, _) = begun(School())
    tab.click("Cancel")
    tab.click("Enter the order")
    expect tab.count(css(".entry")) == 0 and tab.is_disabled("Submit result")
  })
}

test "a child who leaves the roster meanwhile can be taken out" with scenarios, test_tabs {
  play(() => {
    school = School()
    (tab, id) = begun(school)
    school.remove_child("Ada")
    wait(2s)
    tab.click("Submit result")
    expect tab.has_text(css("form"), "One of these children is no longer on the roster.")
    tab.click("Take out No longer on the roster")
    tab.click("Submit result")
    expect school.event(id).order == school.order("Cleo")
  })
}

test "an order outlasts a lost signal and a reload" with scenarios, test_tabs {
  play(() => {
    school = School()
    (tab, id) = begun(school)
    tab.set_network(:offline)
    tab.click("Submit result")
    wait(1m)
    tab.set_network(:ok)
    wait(1m)
    tab.reload()
    expect tab.texts(css(".entry b")) == ["Ada", "Cleo"] and school.event(id).stage is :to_run
    tab.click("Submit result")
    expect school.event(id).order == school.order("Ada Cleo")
  })
}

test "an order whose reply is lost is entered once" with scenarios, test_tabs {
  play(() => {
    (tab, _) = begun(School())
    tab.set_network(:lost_reply(1))
    tab.click("Submit result")
    wait(1m)
    expect tab.texts(css(".history b")) == ["Entered by Tess"]
  })
}

test "two people's orders are neither mixed nor silently replaced" with scenarios, test_tabs {
  play(() => {
    school = School()
    (tab, id) = begun(school)
    school.enter(id, "Dev Cleo", by: :judge)
    wait(2s)
    tab.click("Submit result")
    expect school.event(id).order == school.order("Dev Cleo")
    expect tab.texts(css(".entry b")) == ["Ada", "Cleo"]
    expect tab.is_visible("The saved order is 1st Dev, 2nd Cleo.")
    tab.click("Keep mine")
    tab.click("Submit result")
    expect school.event(id).order == school.order("Ada Cleo")
  })
}

test "a teacher who is still amending when it's confirmed is told so" with scenarios, test_tabs {
  play(() => {
    school = School()
    id = school.entered("Dash", "Ada")
    tab = school.teacher.open_tab("/events/{id}/order")
    tab.click("Cleo, 3A")
    school.confirm(id)
    wait(2s)
    tab.click("Submit result")
    expect tab.is_visible("This event has been confirmed, so only the head judge can change it.")
    expect totals() == ["1 Foxes 15", "2 Owls 0"]
  })
}

test "a teacher can still read their order if the event is deleted" with scenarios, test_tabs {
  play(() => {
    school = School()
    (tab, id) = begun(school)
    school.delete(id)
    wait(2s)
    expect tab.texts(css(".entry b")) == ["Ada", "Cleo"]
    expect tab.has_text(css(".alert"), "This event has been deleted.")
    tab.click("Submit result")
    expect tab.has_text(css("form"), "That event has been deleted.")
  })
}

test "an unsent order outlasts anything that's done to its event" with scenarios, test_tabs {
  set_time_limit(2m)
  action = each(EventAction.all)
  play(() => {
    school = School()
    id = school.entered("Dash", "Ada")
    tab = school.teacher.open_tab("/events/{id}/order")
    tab.click("Cleo, 3A")
    interfere(school, id, action)
    wait(2s)
    expect tab.texts(css(".entry b")) == ["Ada", "Cleo"]
    tab.reload()
    expect tab.texts(css(".entry b")) == ["Ada", "Cleo"]
  })
}

fn interfere(school: School, id: Text, action: EventAction) {
  if action is :correct | :reopen { school.confirm(id) }
  match action {
    :edit_details => school.rename(id, "Walk", by: :judge)
    :delete => school.delete(id)
    :enter => school.enter(id, "Dev", by: :judge)
    :confirm => school.confirm(id)
    :correct => school.correct(id, "Dev")
    :reopen => school.reopen(id)
    :line_up => school.line_up(id, "Dev")
  }
}

test "the head judge's correction needs a reason, which is kept" with scenarios, test_tabs {
  play(() => {
    school = School()
    tab = school.judge.open_tab("/events/{school.confirmed("Dash", "Ada Cleo")}")
    tab.click("Correct")
    tab.click("Take out Ada")
    tab.click("Save correction")
    expect totals() == ["1 Foxes 15", "2 Owls 12"]
    tab.type("Reason for the correction", "False start")
    tab.click("Save correction")
    expect totals() == ["1 Owls 15", "2 Foxes 0"] and tab.is_visible("“False start”")
  })
}

// ## With a line-up

test "the tiles start as the line-up, whatever class was chosen, and others can be found"
    with scenarios, test_tabs {
  play(() => {
    school = School()
    id = school.planned("Dash")
    school.line_up(id, "Finn Ada Cleo")
    school.set_away("Cleo", true)
    tab = school.teacher.open_tab("/turns")
    tab.type("Class", "4B")
    for link in ["Events", "Dash", "Enter the order"] { tab.click(link) }
    expect tab.texts(css(".tile b")) == ["Ada", "Cleo", "Finn"] and tab.has_text("Cleo, 3A", "Away")

    tab.type("Find a child", "dev")
    tab.click("Dev, 3A")
    tab.click("Ada, 3A")
    tab.click("Show all")
    tab.click("Esme, 4B")
    tab.click("Show just the line-up")
    expect tab.texts(css(".tile b")) == ["Ada", "Cleo", "Finn"]
    tab.click("Submit result")
    expect school.event(id).order == school.order("Dev Ada Esme")
      and school.lined_up(id) == "Ada Cleo Finn"
  })
}

test "a line-up that's begun during a race takes no tile away" with scenarios, test_tabs {
  play(() => {
    school = School()
    (tab, id) = begun(school)
    school.line_up(id, "Finn")
    wait(2s)
    expect tab.count(css(".tile")) == 6
  })
}

test "eight tiles fit on a phone without scrolling" with scenarios, test_tabs {
  set_time_limit(2m)
  (width, height) = each((360, 640), (390, 664))
  play(() => {
    school = School()
    names = "ABCDEFGH".chars.map(initial => "Maximilian {initial}. Fitzgerald-Moore").join("\n")
    school.add_children(names, "Grade 5", "Owls")
    id = school.drawn("Grade 5 egg and spoon race, heat 12", ["Grade 5"], 8)[0]
    tab = open_blank_tab(browser: "phone")
    tab.add_touch_screen()
    tab.resize(width, height)
    tab.visit("/events/{id}/order")
    sign_in_by_form(tab, "judge", "a-password")
    (tiles, bottom_bar) = (tab.bounding_boxes(css(".tile")), tab.bounding_box(css("nav")))
    frame = tab.bounding_box(css(".tiles"))
    expect tiles.size == 8 and not tab.overflows_horizontally(css("main"))
    expect tiles.all(tile => tile.y + tile.height <= min(bottom_bar.y, frame.y + frame.height))
  })
}
