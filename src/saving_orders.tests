// What becomes of an order that's made on the order screen. What's saved is the order that somebody
// tapped, or else they're told.
import test_server { NetworkMode }
import test_tabs { BrowserTab, css }
import server/scenarios { wait }
import ./access { EventAction }
import ./account { sign_in_by_form }
import ./dash { Dash }
import ./main { play }
import ./school { School, totals }

// A correction starts from Ada alone, and a first order from nobody.
fn opened(is_correction: Bool) -> Dash {
  school = School.red_and_blue()
  if is_correction { Dash.to_correct(school, "Ada") } else { Dash.to_enter(school) }
}

test "an order or a correction that changes nothing adds no step" with scenarios, test_tabs {
  play(() => {
    dash = Dash.to_enter(School.red_and_blue())
    dash.tap("Ada Esme")
    dash.submit()
    dash.tab.click("Amend")
    dash.submit()
    expect dash.is_finished()

    tab = dash.school.judge.open_tab("/events/{dash.id}")
    tab.click("Confirm result")
    tab.click("Correct")
    tab.type("Reason for the correction", "Photo")
    tab.click("Save correction")
    expect tab.texts(css(".history b")) == ["Confirmed by Head judge", "Entered by Tess"]
    expect totals() == ["1 Red 15", "2 Blue 12"]
  })
}

// ## Two people

test "two people's orders are neither mixed nor silently replaced" with scenarios, test_tabs {
  play(() => {
    dash = Dash.to_enter(School())
    dash.tap("Ada Cleo")
    dash.someone_else_saves("Dev Cleo")
    dash.submit()
    expect dash.has_saved("Dev Cleo") and dash.listed() == "Ada Cleo"
    expect dash.tab.is_visible("The saved order is 1st Dev, 2nd Cleo.")
    dash.tab.click("Keep mine")
    dash.submit()
    expect dash.has_saved("Ada Cleo")
  })
}

test "a teacher who taps after someone else has submitted is asked which order to keep"
    with scenarios, test_tabs {
  (taps, answer, expected) = each(
    ("Ada Esme Ben", "Keep mine", "1 Red 25, 2 Blue 12"),
    ("Ada Esme Ben", "Use theirs", "1 Red 15, 2 Blue 12"),
    ("Ben Finn", "Keep mine", "1 Red 15, 2 Blue 12"),
    ("Ben Finn", "Use theirs", "1 Red 15, 2 Blue 12"),
  )
  play(() => {
    dash = Dash.to_enter(School.red_and_blue())
    dash.someone_else_saves("Ada Esme")
    dash.tap(taps)
    expect dash.listed() == taps
    dash.submit()
    expect dash.is_asking() and dash.has_saved("Ada Esme")
    dash.tab.click(answer)
    dash.submit()
    expect dash.is_finished()
      and dash.has_saved(if answer == "Keep mine" { taps } else { "Ada Esme" })
    expect dash.confirmed_totals().join(", ") == expected
  })
}

test "so is one who submits the order that they began with" with scenarios, test_tabs {
  (answer, kept) = each(("Keep mine", "Ada"), ("Use theirs", "Ben"))
  play(() => {
    dash = Dash.to_amend(School(), "Ada")
    dash.someone_else_saves("Ben")
    dash.submit()
    expect dash.is_asking() and dash.has_saved("Ben")
    dash.tab.click(answer)
    dash.submit()
    expect dash.is_finished() and dash.has_saved(kept)
  })
}

test "a teacher who opens Amend afterward builds on the saved order" with scenarios, test_tabs {
  play(() => {
    dash = Dash.to_enter(School.red_and_blue())
    dash.tab.click("Cancel")
    dash.someone_else_saves("Ada Esme")
    dash.tab.click("Amend")
    dash.tap("Ben")
    dash.submit()
    expect dash.is_finished() and dash.has_saved("Ada Esme Ben")
  })
}

test "two head judges who add the same child leave them in the order" with scenarios, test_tabs {
  play(() => {
    dash = Dash.to_correct(School.red_and_blue(), "Ada Esme")
    dash.someone_else_saves("Ada Esme Ben")
    dash.tap("Ben")
    dash.submit()
    expect dash.is_finished() and dash.confirmed_totals() == ["1 Red 25", "2 Blue 12"]
  })
}

type Runner = ada | ben | esme
type Rival = ada_alone | ada_esme | ben_ada
type Step = tap(Runner) | someone_else_saves(Rival) | submit(reloads_first: Bool, keeps_mine: Bool)
type Steps = List<Step> where it.size <= 10

table name_of(runner: Runner) -> Str {
  :ada  => "Ada"
  :ben  => "Ben"
  :esme => "Esme"
}

table names_of(rival: Rival) -> Str {
  :ada_alone => "Ada"
  :ada_esme  => "Ada Esme"
  :ben_ada   => "Ben Ada"
}

// What a tap on a tile should do to a list such as "Ada Esme".
fn toggled(names: Str, runner: Runner) -> Text {
  name = name_of(runner)
  listed = names.words().list()
  if listed.has(name) { listed.filter(it => it != name).join(" ") } else { "{names} {name}".trim() }
}

test "the list is only ever what was tapped, and replaces a later order only by choice" (
  is_correction: Bool,
  steps: Steps,
) with scenarios, test_tabs {
  set_time_limit(5m)
  play(() => {
    dash = opened(is_correction)
    var saved = dash.listed(), began_from = dash.listed(), tapped = dash.listed()
    for step in steps + [:submit(false, true)] {
      match step {
        :tap(runner) => {
          dash.tap(name_of(runner))
          tapped = toggled(tapped, runner)
        }
        :someone_else_saves(rival) => {
          saved = names_of(rival)
          dash.someone_else_saves(saved)
        }
        :submit(reloads_first, keeps_mine) => {
          if tapped.is_empty() { continue }
          if reloads_first {
            dash.tab.reload()
            if tapped == began_from { (began_from, tapped) = (saved, saved) }
          }

          dash.submit()

          // A form that has been restored is stopped once by any change, even to the same order.
          if reloads_first and saved != began_from and saved == tapped {
            expect dash.tab.has_text(css("form"), "That wasn't saved")
            dash.submit()
          }

          if saved != began_from and saved != tapped {
            expect dash.is_asking() and dash.has_saved(saved)
            dash.tab.click(if keeps_mine { "Keep mine" } else { "Use theirs" })
            if not keeps_mine { tapped = saved }
          } else {
            expect dash.is_finished()
            saved = tapped
            dash.tab.click(if is_correction { "Correct" } else { "Amend" })
          }

          began_from = saved
        }
      }

      expect dash.listed() == tapped and dash.has_saved(saved)
    }
  })
}

// ## Changes to the event or the roster meanwhile

test "a child who leaves the roster meanwhile can be taken out" with scenarios, test_tabs {
  play(() => {
    dash = Dash.to_enter(School())
    dash.tap("Ada Cleo")
    dash.school.remove_child("Ada")
    dash.catch_up()
    dash.submit()
    expect dash.tab.has_text(css("form"), "One of these children is no longer on the roster.")
    dash.tab.click("Take out No longer on the roster")
    dash.submit()
    expect dash.has_saved("Cleo")
  })
}

test "a teacher who is still amending when it's confirmed is told so" with scenarios, test_tabs {
  play(() => {
    dash = Dash.to_amend(School(), "Ada")
    dash.tap("Cleo")
    dash.school.confirm(dash.id)
    dash.catch_up()
    dash.submit()
    expect dash.tab.is_visible(is_locked) and totals() == ["1 Foxes 15", "2 Owls 0"]
  })
}

const is_locked = "This event has been confirmed, so only the head judge can change it."

test "a teacher can still read their order if the event is deleted" with scenarios, test_tabs {
  play(() => {
    dash = Dash.to_enter(School())
    dash.tap("Ada Cleo")
    dash.school.delete(dash.id)
    dash.catch_up()
    expect dash.listed() == "Ada Cleo"
    expect dash.tab.has_text(css(".alert"), "This event has been deleted.")
    dash.submit()
    expect dash.tab.has_text(css("form"), "That event has been deleted.")
  })
}

test "an unsent order outlasts anything that's done to its event" with scenarios, test_tabs {
  set_time_limit(2m)
  action = each(EventAction.all)
  play(() => {
    dash = Dash.to_amend(School(), "Ada")
    dash.tap("Cleo")
    interfere(dash.school, dash.id, action)
    dash.catch_up()
    expect dash.listed() == "Ada Cleo"
    dash.tab.reload()
    expect dash.listed() == "Ada Cleo"
  })
}

fn interfere(school: School, id: Text, action: EventAction) {
  if action is :correct | :reopen { school.confirm(id) }
  match action {
    :edit_details => school.rename(id, "Walk", by: :judge)
    :delete => school.delete(id)
    :enter => school.enter(id, "Dev", by: :judge)
    :confirm => school.confirm(id)
    :correct => school.correct(id, "Dev")
    :reopen => school.reopen(id)
    :line_up => school.line_up(id, "Dev")
  }
}

// ## A poor signal

test "an order outlasts a lost signal and a reload" with scenarios, test_tabs {
  play(() => {
    dash = Dash.to_enter(School())
    dash.tap("Ada Cleo")
    dash.tab.set_network(:offline)
    dash.submit()
    wait(1m)
    dash.tab.set_network(:ok)
    wait(1m)
    dash.tab.reload()
    expect dash.listed() == "Ada Cleo" and dash.has_saved("")
    dash.submit()
    expect dash.has_saved("Ada Cleo")
  })
}

test "an order whose reply is lost is entered once" with scenarios, test_tabs {
  play(() => {
    dash = Dash.to_enter(School())
    dash.tap("Ada Cleo")
    dash.tab.set_network(:lost_reply(1))
    dash.submit()
    wait(1m)
    expect dash.tab.texts(css(".history b")) == ["Entered by Tess"]
  })
}

test "a teacher whose order arrives after another is confirmed is told, and still has it"
    with scenarios, test_tabs {
  play(() => {
    dash = waiting(false, :offline)
    dash.someone_else_saves("Finn Gus")
    dash.school.confirm(dash.id)
    dash.get_signal_back()
    expect dash.tab.is_visible(is_locked) and dash.listed() == "Ada Esme"
    expect totals() == ["1 Blue 27", "2 Red 0"]
  })
}

// ## Changes while a save is waiting

const not_all_saved =
  "The changes that you made while that was being sent aren't saved yet. Send the order again."

// Submits Ada, Esme over a poor connection, and returns while the page is still waiting.
fn waiting(is_correction: Bool, network: NetworkMode) -> Dash {
  dash = opened(is_correction)
  dash.tap(if is_correction { "Esme" } else { "Ada Esme" })
  dash.tab.set_network(network)
  dash.submit()
  wait(600ms)
  dash
}

fn Dash.get_signal_back(self) {
  @tab.set_network(:ok)
  wait(20s)
}

test "a finisher who is tapped during the wait is kept, and saved by one more press"
    with scenarios, test_tabs {
  (is_correction, network) = (each(false, true), each(NetworkMode.offline, :late_reply(3s)))
  play(() => {
    dash = waiting(is_correction, network)
    dash.tap("Ben")
    dash.tab.click(css("form .primary"))
    dash.get_signal_back()
    expect dash.listed() == "Ada Esme Ben" and dash.tab.is_visible(not_all_saved)
    dash.tab.click(css("form .primary"))
    expect dash.is_finished() and dash.confirmed_totals() == ["1 Red 25", "2 Blue 12"]
  })
}

test "so is a tie that's made during the wait" with scenarios, test_tabs {
  play(() => {
    dash = waiting(false, :offline)
    dash.tab.click("Tie Esme Cole with the child above")
    dash.submit()
    dash.get_signal_back()
    expect dash.tab.is_visible(not_all_saved)
    dash.submit()
    expect dash.is_finished() and dash.confirmed_totals().sorted() == ["1 Blue 15", "1 Red 15"]
  })
}

// Each way of changing the order Ada, Esme, and what it should leave.
table Change   | leaves: Str {
  nothing      | "Ada Esme"
  tap_and_undo | "Ada Esme"
  type_a_name  | "Ada Esme Finn"
  tap_again    | "Ada"
  take_out     | "Esme"
  tie          | "Ada =Esme"
  move_up      | "Esme Ada"
}

fn Dash.make(self, change: Change) {
  match change {
    :nothing => {}
    :tap_and_undo => @tap("Ben Ben")
    :type_a_name => {
      @tab.type("Find a child", "finn")
      @tab.press("enter")
    }
    :tap_again => @tap("Esme")
    :take_out => @tab.click("Take out Ada King")
    :tie => @tab.click("Tie Esme Cole with the child above")
    :move_up => {
      @tab.focus("Move Esme Cole")
      for key in ["space", "arrowup", "space"] { @tab.press(key) }
    }
  }
}

test "whatever is done during any wait, the screen only moves on once that's saved"
    with scenarios, test_tabs {
  set_time_limit(5m)
  (is_correction, change) = (each(false, true), each(Change.all))
  network = each(NetworkMode.offline, :lost_reply(3), :late_request(3s), :late_reply(3s))
  play(() => {
    dash = waiting(is_correction, network)
    dash.make(change)
    dash.tab.click(css("form .primary"))
    dash.get_signal_back()
    if change.leaves != "Ada Esme" {
      expect dash.tab.is_visible(not_all_saved) and dash.has_saved("Ada Esme")
      dash.tab.click(css("form .primary"))
    }

    expect dash.is_finished() and dash.has_saved(change.leaves)
  })
}

// ## An order that's left on the device

const never_arrived = "An order for Dash wasn't saved. Open the order"

// Closes the tab, and opens Events in another on the same device once there's a signal.
fn Dash.reopened(self) -> Dash {
  @tab.close()
  tab = (if @is_correction { @school.judge } else { @school.teacher }).open_tab("/")
  tab.set_network(:ok)
  tab.visit("/events")
  wait(15s)
  Dash { ..self, tab }
}

// What Events warns of, which the event's own screen has to say too. It ends on that screen.
fn Dash.warnings(self) -> List<Text> {
  @tab.click("Events")
  on_events = @tab.texts(css("main .alert"))
  @tab.click("Dash")
  expect @tab.texts(css("main .alert")) == on_events
  on_events
}

test "an order that never arrived is reported until it's saved or discarded"
    with scenarios, test_tabs {
  (screen, ending) = (each("Events", "Dash"), each("Submit result", "Discard", "Cancel"))
  play(() => {
    sending = waiting(false, :offline)
    wait(1900ms)
    dash = sending.reopened()
    expect dash.warnings() == [never_arrived]
    if screen == "Events" { dash.tab.click("Events") }
    dash.tab.click("Open the order")
    expect dash.listed() == "Ada Esme"
    dash.tab.click(ending)
    expect dash.warnings().is_empty() and dash.reopened().warnings().is_empty()
    if ending == "Submit result" {
      expect dash.confirmed_totals() == ["1 Red 15", "2 Blue 12"]
    } else {
      expect dash.has_saved("")
    }
  })
}

test "an order that arrived isn't reported, though its reply was lost" with scenarios, test_tabs {
  play(() => {
    dash = waiting(false, :lost_reply(9)).reopened()
    expect dash.warnings().is_empty() and dash.has_saved("Ada Esme")
    expect dash.tab.texts(css(".history b")) == ["Entered by Tess"]
  })
}

type Leaving = closes_at_once | closes_after_an_outage | follows_a_link

test "however a teacher leaves, what they submitted is saved or else they're led back to it"
    with scenarios, test_tabs {
  set_time_limit(5m)
  (is_correction, adds_ben, leaving) = (each(false, true), each(false, true), each(Leaving.all))
  network = each(NetworkMode.offline, :lost_request(99), :lost_reply(99), :late_reply(3s))
  play(() => {
    var dash = waiting(is_correction, network)
    if adds_ben {
      dash.tap("Ben")
      dash.tab.click(css("form .primary"))
    }

    if leaving is :follows_a_link {
      dash.tab.click("Events")
      dash.get_signal_back()
    } else {
      if leaving is :closes_after_an_outage { wait(1m) }
      dash = dash.reopened()
    }

    submitted = if adds_ben { "Ada Esme Ben" } else { "Ada Esme" }
    expect dash.warnings().size == if dash.has_saved(submitted) { 0 } else { 1 }
    if dash.has_saved(submitted) { return }
    dash.tab.click("Open the order")
    if dash.tab.is_visible("It wasn't saved") {
      expect dash.tab.has_text(css("form"), "choose “It wasn't saved”")
      dash.tab.click("It wasn't saved")
    }

    expect dash.listed() == submitted
  })
}

test "only the teacher who left an order is told, and only of its own event, even once that has gone"
    with scenarios, test_tabs {
  play(() => {
    dash = waiting(false, :offline).reopened()
    dash.tab.visit("/events/{dash.school.planned("Toss")}")
    expect dash.tab.count(css("main .alert")) == 0

    for (name, warnings) in [("judge", 0), ("Tess", 1)] {
      dash.tab.click("Account menu")
      dash.tab.click("Sign out")
      dash.tab.visit("/events")
      sign_in_by_form(dash.tab, name, "a-password")
      expect dash.tab.is_visible("Dash") and dash.tab.count(css("main .alert")) == warnings
    }

    dash.school.delete(dash.id)
    dash.catch_up()
    expect dash.tab.has_text(css("main .alert"), "An order for a deleted event wasn't saved.")
    dash.tab.click("Open the order")
    expect dash.listed() == "Ada Esme"
    dash.tab.click("Discard")
    dash.tab.click("Events")
    expect dash.tab.count(css("main .alert")) == 0
  })
}
