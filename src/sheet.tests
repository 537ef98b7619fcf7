import calls { Seen }
import test_tabs { css }
import server/scenarios { becomes_true, wait }
import ./main { play }
import ./model { Day, id_of }
import ./school { School, totals }

test "the head judge sees what each result would do, and confirms it" with scenarios, test_tabs {
  play(() => {
    school = School()
    for order in ["Cleo Ada", "Cleo Ada", "Cleo Dev Ada"] { _ = school.confirmed("Dash", order) }
    _ = (school.entered("Toss", "Ada Cleo =Dev Ben"), school.planned("Hop"))
    expect totals() == ["1 Owls 47", "2 Foxes 24"]

    tab = school.judge.open_tab("/events")
    expect tab.texts(css("h2")) == ["With the head judge (1)", "Still to run (1)", "Confirmed (3)"]
    tab.click("Toss")
    expect tab.texts(css(".finishers a")) == ["Ada", "Cleo", "Dev", "Ben"]
    expect tab.texts(css(".place")) == ["1st", "2nd", "2nd", "4th"]
    expect tab.texts(css(".points")) == ["10 points", "7 points", "7 points", "3 points"]
    expect tab.texts(css(".worth small")) == ["Replaces a 5", "Not in best three", "+5 bonus"]
    tab.click("Confirm result")
    expect totals() == ["1 Owls 54", "2 Foxes 37"]
    expect tab.texts(css(".spare")) == ["7 points"]

    tab.click("More")
    tab.click("Reopen event")
    tab.click("Reopen")
    expect totals() == ["1 Owls 47", "2 Foxes 24"]
    expect tab.texts(css(".history b"))
      == ["Reopened by Head judge", "Confirmed by Head judge", "Entered by Tess"]
  })
}

test "an equal fourth result displaces nothing, even if it's early in the program" with scenarios {
  play(() => {
    school = School()
    early = school.entered("Toss", "Ada")
    first = school.confirmed("Dash", "Ada")
    for _ in 0..2 { _ = school.confirmed("Dash", "Ada") }
    expect effect_shown(school, early) is :spare
    wait(1m)
    school.confirm(early)
    expect effect_shown(school, early) is :spare

    // Once it's reopened, the first has to earn its way back like any other.
    school.reopen(first)
    expect effect_shown(school, first) is :spare
    wait(1m)
    school.confirm(first)
    expect effect_shown(school, first) is :spare and effect_shown(school, early) is :counts
  })
}

fn effect_shown(school: School, id: Str) -> Effect {
  school.judge.send(Server.sheet.of_event(id)).lines[0].effect
}

test "Confirm is stopped once if the order has changed on the screen" with scenarios, test_tabs {
  play(() => {
    school = School()
    id = school.entered("Dash", "Ada Cleo")
    tab = school.judge.open_tab("/events/{id}")
    school.enter(id, "Cleo Ada")
    wait(2s)
    tab.click("Confirm result")
    expect tab.has_text(css("body"), "has changed since") and school.event(id).stage is :to_confirm
    tab.click("Confirm result")
    expect totals() == ["1 Owls 15", "2 Foxes 12"]
  })
}

test "a teacher's buttons go when the event is confirmed" with scenarios, test_tabs {
  play(() => {
    school = School()
    id = school.entered("Dash", "Ada Cleo")
    tab = school.teacher.open_tab("/events/{id}")
    expect tab.is_visible("Amend") and not tab.is_visible("Confirm result")
    school.confirm(id)
    expect becomes_true(2s, () => tab.is_visible("Only the head judge can change this now."))
    expect tab.count(css("main button, main .button")) == 0
  })
}

// ## Against the plain model

// This finds out what confirming would do by doing it.
fn real_effect(day: Day, heat: Int, child: Int) -> Effect {
  var after = copy day
  if not day.heats[heat].is_confirmed { after.heats[heat].confirmed_at = 1000 }
  after.heats[heat].is_confirmed = true
  if not after.counted(child).has(heat) { return :spare }
  if after.bonus(child) > day.bonus(child) { return :brings_bonus }
  lost = day.counted(child).filter(other => not after.counted(child).has(other))
  :displaces(day.points(lost.first() else return :counts, child))
}

test "what the head judge is told is what confirming does in the model" (seed: u64) {
  day = Day.drawn(seed)
  db = day.saved()
  for heat in day.program() {
    runners = day.heats[heat].groups.flat_map(group => group)
    expected = runners.map(child => Line {
      child: day.shown(child),
      place: day.place(heat, child) else panic("they ran in this heat"),
      points: day.points(heat, child),
      effect: real_effect(day, heat, child),
    })

    event = access.event(db, id_of(heat))
    expect lines_of(db, id_of(heat), event, runners.map(child => day.shown(child))) == expected
  }
}
