// What's saved is the order that somebody tapped, or else they're told.
import test_server { NetworkMode }
import test_tabs { BrowserTab, css }
import server/scenarios { wait }
import ./account { sign_in_by_form }
import ./main { play }
import ./school { School, totals }

// The event "Dash", and an open order screen for it.
data Dash { school: School, id: Text, tab: BrowserTab, is_correction: Bool = false }

fn Dash.to_enter() -> Dash {
  school = School.red_and_blue()
  id = school.planned("Dash")
  Dash { school, id, tab: school.teacher.open_tab("/events/{id}/order") }
}

fn Dash.to_correct(names: Str) -> Dash {
  school = School.red_and_blue()
  id = school.confirmed("Dash", names)
  Dash { school, id, tab: school.judge.open_tab("/events/{id}/order"), is_correction: true }
}

fn Dash.tap(self, names: Str) {
  for name in names.words() { @tab.click("{@school.child(name).name}, 3A") }
}

fn Dash.submit(self) {
  wait(1s)  // or it could be taken for half of a double press
  if @is_correction { @tab.type("Reason for the correction", "Photo") }
  @tab.click(css("form .primary"))
}

fn Dash.someone_else_saves(self, names: Str) {
  if @is_correction {
    @school.correct(@id, names, reason: "Video")
  } else {
    @school.enter(@id, names, by: :judge)
  }

  wait(5s)
}

// The first names on the screen, as in "Ada Esme".
fn Dash.listed(self) -> Text {
  @tab.texts(css(".entry b")).map(name => Text(name.cut(' ').0)).join(" ")
}

fn Dash.has_saved(self, names: Str) -> Bool { @school.event(@id).order == @school.order(names) }

fn Dash.is_asking(self) -> Bool {
  @tab.is_visible("Keep mine") and @tab.is_visible("Use theirs")
}

fn Dash.is_finished(self) -> Bool { @tab.address() == "/events/{@id}" }

fn Dash.confirmed_totals(self) -> List<Text> {
  if not @is_correction { @school.confirm(@id) }
  totals()
}

// ## Two people

test "a teacher who taps after someone else has submitted is asked which order to keep"
    with scenarios, test_tabs {
  (taps, answer, expected) = each(
    ("Ada Esme Ben", "Keep mine", "1 Red 25, 2 Blue 12"),
    ("Ada Esme Ben", "Use theirs", "1 Red 15, 2 Blue 12"),
    ("Ben Finn", "Keep mine", "1 Red 15, 2 Blue 12"),
    ("Ben Finn", "Use theirs", "1 Red 15, 2 Blue 12"),
  )
  play(() => {
    dash = Dash.to_enter()
    dash.someone_else_saves("Ada Esme")
    dash.tap(taps)
    expect dash.listed() == taps
    dash.submit()
    expect dash.is_asking() and dash.has_saved("Ada Esme")
    dash.tab.click(answer)
    dash.submit()
    expect dash.is_finished()
      and dash.has_saved(if answer == "Keep mine" { taps } else { "Ada Esme" })
    expect dash.confirmed_totals().join(", ") == expected
  })
}

test "a teacher who opens Amend afterward builds on the saved order" with scenarios, test_tabs {
  play(() => {
    dash = Dash.to_enter()
    dash.tab.click("Cancel")
    dash.someone_else_saves("Ada Esme")
    dash.tab.click("Amend")
    dash.tap("Ben")
    dash.submit()
    expect dash.is_finished() and dash.has_saved("Ada Esme Ben")
  })
}

test "two head judges who add the same child leave them in the order" with scenarios, test_tabs {
  play(() => {
    dash = Dash.to_correct("Ada Esme")
    dash.someone_else_saves("Ada Esme Ben")
    dash.tap("Ben")
    dash.submit()
    expect dash.is_finished() and dash.confirmed_totals() == ["1 Red 25", "2 Blue 12"]
  })
}

type Runner = ada | ben | esme
type Rival = ada_alone | ada_esme | ben_ada
type Step = tap(Runner) | someone_else_saves(Rival) | submit(reloads_first: Bool, keeps_mine: Bool)
type Steps = List<Step> where it.size <= 10

table name_of(runner: Runner) -> Str {
  :ada  => "Ada"
  :ben  => "Ben"
  :esme => "Esme"
}

table names_of(rival: Rival) -> Str {
  :ada_alone => "Ada"
  :ada_esme  => "Ada Esme"
  :ben_ada   => "Ben Ada"
}

// What a tap on a tile should do to a list such as "Ada Esme".
fn toggled(names: Str, runner: Runner) -> Text {
  name = name_of(runner)
  listed = names.words().list()
  if listed.has(name) { listed.filter(it => it != name).join(" ") } else { "{names} {name}".trim() }
}

test "the list is only ever what was tapped, and replaces a later order only by choice" (
  is_correction: Bool,
  steps: Steps,
) with scenarios, test_tabs {
  set_time_limit(5m)
  play(() => {
    dash = if is_correction { Dash.to_correct("Ada") } else { Dash.to_enter() }
    var saved = dash.listed(), began_from = dash.listed(), tapped = dash.listed()
    for step in steps + [:submit(false, true)] {
      match step {
        :tap(runner) => {
          dash.tap(name_of(runner))
          tapped = toggled(tapped, runner)
        }
        :someone_else_saves(rival) => {
          saved = names_of(rival)
          dash.someone_else_saves(saved)
        }
        :submit(reloads_first, keeps_mine) => {
          if tapped.is_empty() { continue }
          if reloads_first {
            dash.tab.reload()
            if tapped == began_from { (began_from, tapped) = (saved, saved) }
          }

          dash.submit()

          // A form that has been restored is stopped once by any change, even to the same order.
          if reloads_first and saved != began_from and saved == tapped {
            expect dash.tab.has_text(css("form"), "That wasn't saved")
            dash.submit()
          }

          if saved != began_from and saved != tapped {
            expect dash.is_asking() and dash.has_saved(saved)
            dash.tab.click(if keeps_mine { "Keep mine" } else { "Use theirs" })
            if not keeps_mine { tapped = saved }
          } else {
            expect dash.is_finished()
            saved = tapped
            dash.tab.click(if is_correction { "Correct" } else { "Amend" })
          }

          began_from = saved
        }
      }

      expect dash.listed() == tapped and dash.has_saved(saved)
    }
  })
}

// ## Changes while a save is waiting

const not_all_saved =
  "The changes that you made while that was being sent aren't saved yet. Send the order again."

// Submits Ada, Esme over a poor connection, and returns while the page is still waiting.
fn Dash.waiting(is_correction: Bool, network: NetworkMode) -> Dash {
  dash = if is_correction { Dash.to_correct("Ada") } else { Dash.to_enter() }
  dash.tap(if is_correction { "Esme" } else { "Ada Esme" })
  dash.tab.set_network(network)
  dash.submit()
  wait(600ms)
  dash
}

fn Dash.get_signal_back(self) {
  @tab.set_network(:ok)
  wait(20s)
}

test "a finisher who is tapped during the wait is kept, and saved by one more press"
    with scenarios, test_tabs {
  (is_correction, network) = (each(false, true), each(NetworkMode.offline, :late_reply(3s)))
  play(() => {
    dash = Dash.waiting(is_correction, network)
    dash.tap("Ben")
    dash.tab.click(css("form .primary"))
    dash.get_signal_back()
    expect dash.listed() == "Ada Esme Ben" and dash.tab.is_visible(not_all_saved)
    dash.tab.click(css("form .primary"))
    expect dash.is_finished() and dash.confirmed_totals() == ["1 Red 25", "2 Blue 12"]
  })
}

test "so is a tie that's made during the wait" with scenarios, test_tabs {
  play(() => {
    dash = Dash.waiting(false, :offline)
    dash.tab.click("Tie Esme Cole with the child above")
    dash.submit()
    dash.get_signal_back()
    expect dash.tab.is_visible(not_all_saved)
    dash.submit()
    expect dash.is_finished() and dash.confirmed_totals().sorted() == ["1 Blue 15", "1 Red 15"]
  })
}

// Each way of changing the order Ada, Esme, and what it should leave.
table Change   | leaves: Str {
  nothing      | "Ada Esme"
  tap_and_undo | "Ada Esme"
  type_a_name  | "Ada Esme Finn"
  tap_again    | "Ada"
  take_out     | "Esme"
  tie          | "Ada =Esme"
  move_up      | "Esme Ada"
}

fn Dash.make(self, change: Change) {
  match change {
    :nothing => {}
    :tap_and_undo => @tap("Ben Ben")
    :type_a_name => {
      @tab.type("Find a child", "finn")
      @tab.press("enter")
    }
    :tap_again => @tap("Esme")
    :take_out => @tab.click("Take out Ada King")
    :tie => @tab.click("Tie Esme Cole with the child above")
    :move_up => {
      @tab.focus("Move Esme Cole")
      for key in ["space", "arrowup", "space"] { @tab.press(key) }
    }
  }
}

test "whatever is done during any wait, the screen only moves on once that's saved"
    with scenarios, test_tabs {
  set_time_limit(5m)
  (is_correction, change) = (each(false, true), each(Change.all))
  network = each(NetworkMode.offline, :lost_reply(3), :late_request(3s), :late_reply(3s))
  play(() => {
    dash = Dash.waiting(is_correction, network)
    dash.make(change)
    dash.tab.click(css("form .primary"))
    dash.get_signal_back()
    if change.leaves != "Ada Esme" {
      expect dash.tab.is_visible(not_all_saved) and dash.has_saved("Ada Esme")
      dash.tab.click(css("form .primary"))
    }

    expect dash.is_finished() and dash.has_saved(change.leaves)
  })
}

// ## An order that's left on the device

const never_arrived = "An order for Dash wasn't saved. Open the order"

// Closes the tab, and opens Events in another on the same device once there's a signal.
fn Dash.reopened(self) -> Dash {
  @tab.close()
  tab = (if @is_correction { @school.judge } else { @school.teacher }).open_tab("/")
  tab.set_network(:ok)
  tab.visit("/events")
  wait(15s)
  Dash { ..self, tab }
}

// What Events warns of, which the event's own screen has to say too. It ends on that screen.
fn Dash.warnings(self) -> List<Text> {
  @tab.click("Events")
  on_events = @tab.texts(css("main .alert"))
  @tab.click("Dash")
  expect @tab.texts(css("main .alert")) == on_events
  on_events
}

test "an order that never arrived is reported until it's saved or discarded"
    with scenarios, test_tabs {
  (screen, ending) = (each("Events", "Dash"), each("Submit result", "Discard", "Cancel"))
  play(() => {
    sending = Dash.waiting(false, :offline)
    wait(1900ms)
    dash = sending.reopened()
    expect dash.warnings() == [never_arrived]
    if screen == "Events" { dash.tab.click("Events") }
    dash.tab.click("Open the order")
    expect dash.listed() == "Ada Esme"
    dash.tab.click(ending)
    expect dash.warnings().is_empty() and dash.reopened().warnings().is_empty()
    if ending == "Submit result" {
      expect dash.confirmed_totals() == ["1 Red 15", "2 Blue 12"]
    } else {
      expect dash.has_saved("")
    }
  })
}

test "an order that arrived isn't reported, though its reply was lost" with scenarios, test_tabs {
  play(() => {
    dash = Dash.waiting(false, :lost_reply(9)).reopened()
    expect dash.warnings().is_empty() and dash.has_saved("Ada Esme")
    expect dash.tab.texts(css(".history b")) == ["Entered by Tess"]
  })
}

type Leaving = closes_at_once | closes_after_an_outage | follows_a_link

test "however a teacher leaves, what they submitted is saved or else they're led back to it"
    with scenarios, test_tabs {
  set_time_limit(5m)
  (is_correction, adds_ben, leaving) = (each(false, true), each(false, true), each(Leaving.all))
  network = each(NetworkMode.offline, :lost_request(99), :lost_reply(99), :late_reply(3s))
  play(() => {
    var dash = Dash.waiting(is_correction, network)
    if adds_ben {
      dash.tap("Ben")
      dash.tab.click(css("form .primary"))
    }

    if leaving is :follows_a_link {
      dash.tab.click("Events")
      dash.get_signal_back()
    } else {
      if leaving is :closes_after_an_outage { wait(1m) }
      dash = dash.reopened()
    }

    submitted = if adds_ben { "Ada Esme Ben" } else { "Ada Esme" }
    expect dash.warnings().size == if dash.has_saved(submitted) { 0 } else { 1 }
    if dash.has_saved(submitted) { return }
    dash.tab.click("Open the order")
    if dash.tab.is_visible("It wasn't saved") {
      expect dash.tab.has_text(css("form"), "choose “It wasn't saved”")
      dash.tab.click("It wasn't saved")
    }

    expect dash.listed() == submitted
  })
}

test "only the teacher who left an order is told, and only of its own event, even once that has gone"
    with scenarios, test_tabs {
  play(() => {
    dash = Dash.waiting(false, :offline).reopened()
    dash.tab.visit("/events/{dash.school.planned("Toss")}")
    expect dash.tab.count(css("main .alert")) == 0

    for (name, warnings) in [("judge", 0), ("Tess", 1)] {
      dash.tab.click("Account menu")
      dash.tab.click("Sign out")
      dash.tab.visit("/events")
      sign_in_by_form(dash.tab, name, "a-password")
      expect dash.tab.is_visible("Dash") and dash.tab.count(css("main .alert")) == warnings
    }

    dash.school.delete(dash.id)
    wait(5s)
    expect dash.tab.has_text(css("main .alert"), "An order for a deleted event wasn't saved.")
    dash.tab.click("Open the order")
    expect dash.listed() == "Ada Esme"
    dash.tab.click("Discard")
    dash.tab.click("Events")
    expect dash.tab.count(css("main .alert")) == 0
  })
}
