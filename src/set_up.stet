// The head judge's overview, and clearing the board for another field day.
import calls { Seen }
import server/backend { Staff }
import ./access
import ./children
import ./houses { House }
import ./rulebook
import ./rules/roster { is_a_finisher }
import ./state { Event, State }

pub data Team { house: House, size: Int }

// What starting over could throw away. `steps` goes up whenever a result is entered or decided.
// A deletion can bring a count back down, so this also says what was added last.
pub data Contents {
  results: Int,
  children: Int,
  away: Int,
  steps: Int,
  latest_step: Moment?,
  newest_child_id: Text?,
}

pub data Overview { teams: List<Team>, contents: Contents }
pub type Clearing = results | results_and_roster

fn contents(db: State) -> Contents {
  program = db.events.all().values()
  Contents {
    results: program.count(event => not event.order.is_empty()),
    children: db.children.size(),
    away: db.children.all().values().count(child => child.is_away),
    steps: program.sum(event => event.history.size),
    latest_step: program.filter_map(event => event.history.last()?.at).max(),
    newest_child_id: db.children.all().keys().last(),
  }
}

export query overview(staff: Staff, db: State) -> Overview {
  access.check_head_judge(staff, "set up the day")
  Overview {
    teams: houses.all(db)
      .map(house => Team { house, size: db.children.count_by(it => it.house, house.id) }),
    contents: contents(db),
  }
}

// The houses, the program, its draws and the staff all stay. Line-ups go only with the roster.
export mutation start_over(staff: Staff, edit db: State, seen: Seen<Contents>, clearing: Clearing) {
  // When a new field day starts, every child on the roster needs a turn.
  claim if succeeds {
    every id: Text {
      if db.children.row(id) is some(child) {
        not child.is_away and rulebook.turns(db.events.entries(), id) == 0
      }
    }
  }

  // A roster that's kept has the same children, in the same classes and houses.
  claim if succeeds and clearing is :results {
    every id: Text {
      db.children.row(id)?.class_name == (old db).children.row(id)?.class_name
        and db.children.row(id)?.house_id == (old db).children.row(id)?.house_id
    }
  }

  // Every event stays in its draw, and a roster that's kept keeps its line-ups.
  claim has_same_draws(db, old db)
  claim if clearing is :results { identical(db.line_ups, (old db).line_ups) }

  access.check_head_judge(staff, "start a new field day")
  seen.check_unchanged(contents(db))
  program = db.events.all().to_list()
  for at, (id, event) in program {
    invariant has_same_draws(db, old db)
    invariant every other: Text {
      has_no_order(db, other) or any i in at..program.size { program[i].0 == other }
    }

    db.events.put(id, Event { details: event.details, draw_id: event.draw_id })
  }

  // So no finisher can be left off the roster.
  prove every id: Text { has_no_order(db, id) }
  prove every id: Text { not is_a_finisher(db.events, id) }

  roster = db.children.all().keys()
  for at, id in roster {
    invariant every other: Text {
      if db.children.row(other)?.is_away == true { roster[at..].has(other) }
    }

    match clearing {
      :results => children.set_away(staff, edit db, id, false)
      :results_and_roster => children.take_off_roster(edit db, children.find(staff, db, id))
    }
  }
}

spec fn has_no_order(db: State, id: Text) -> Bool {
  if db.events.row(id) is some(event) { event.order.is_empty() }
}

spec fn has_same_draws(db: State, before: State) -> Bool {
  every id: Text {
    if before.events.row(id) is some(was) {
      db.events.row(id) is some(now) and now.draw_id == was.draw_id
    }
  }
}
