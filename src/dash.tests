// Drives the order screen of an event called "Dash". src/entering.tests has the tests of making an
// order there, and src/saving_orders.tests has those of what then becomes of it.
import test_tabs { BrowserTab, css }
import server/scenarios { wait }
import ./school { School, totals }

pub data Dash { school: School, id: Text, tab: BrowserTab, is_correction: Bool = false }

// This and the next two add the event to the school, and open its order screen.
pub fn Dash.to_enter(school: School) -> Dash {
  id = school.planned("Dash")
  Dash { school, id, tab: school.teacher.open_tab("/events/{id}/order") }
}

pub fn Dash.to_amend(school: School, names: Str) -> Dash {
  id = school.entered("Dash", names)
  Dash { school, id, tab: school.teacher.open_tab("/events/{id}/order") }
}

pub fn Dash.to_correct(school: School, names: Str) -> Dash {
  id = school.confirmed("Dash", names)
  Dash { school, id, tab: school.judge.open_tab("/events/{id}/order"), is_correction: true }
}

pub fn Dash.tap(self, names: Str) {
  for name in names.words() {
    child = @school.child(name)
    @tab.click("{child.name}, {child.class_name}")
  }
}

pub fn Dash.submit(self) {
  wait(1s)  // or it could be taken for half of a double press
  if @is_correction { @tab.type("Reason for the correction", "Photo") }
  @tab.click(css("form .primary"))
}

pub fn Dash.someone_else_saves(self, names: Str) {
  if @is_correction {
    @school.correct(@id, names, reason: "Video")
  } else {
    @school.enter(@id, names, by: :judge)
  }

  @catch_up()
}

// Lets the screen hear of other people's changes, which takes seconds after a burst of saves.
pub fn Dash.catch_up(self) { wait(5s) }

// The first names on the screen, as in "Ada Esme".
pub fn Dash.listed(self) -> Text {
  @tab.texts(css(".entry b")).map(name => Text(name.cut(' ').0)).join(" ")
}

pub fn Dash.has_saved(self, names: Str) -> Bool { @school.event(@id).order == @school.order(names) }

pub fn Dash.is_asking(self) -> Bool {
  @tab.is_visible("Keep mine") and @tab.is_visible("Use theirs")
}

pub fn Dash.is_finished(self) -> Bool { @tab.address() == "/events/{@id}" }

pub fn Dash.confirmed_totals(self) -> List<Text> {
  if not @is_correction { @school.confirm(@id) }
  totals()
}
