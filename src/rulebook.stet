// The scoring rules of NOTES.md, for claims to compare the code with. None of this is ever run, and
// it calls none of the code that it judges.
import ../share/finishing { due_place }
import ./state { Child, Event, State }

part lemmas/rulebook

pub spec fn worth(place: Int) -> Int {
  match place {
    1 => 10
    2 => 7
    3 => 5
    4 => 3
    5 => 2
    else => 1
  }
}

// This is 0 for a child who didn't finish, and for everyone until the event is confirmed.
pub spec fn points_in(event: Event, child_id: Str) -> Int {
  claim 0 <= result <= 10

  position = event.order.find_where(finisher => finisher.child_id == child_id) else return 0
  if event.is_confirmed { worth(due_place(event.order, position)) } else { 0 }
}

// Each result earns a point at every level from 1 to 10 that it reaches, and a level pays three
// times at most. Put that way, the order of the results plainly doesn't matter.
pub spec fn best_three(points: [Int]) -> Int {
  range_list(1, 11).sum(level => min(3, reaching(points, level)))
}

pub spec fn reaching(points: [Int], level: Int) -> Int { points.count(it => it >= level) }

pub proof fn best_three_adds_up_the_top_three(best_first: [Int]) {
  require every it in best_first { 0 <= it <= 10 }
  require every j in 0..best_first.size {
    every i in 0..j { best_first[i] >= best_first[j] }
  }

  claim best_three(best_first) == best_first[..min(3, best_first.size)].sum()

  cut = min(3, best_first.size)
  prove best_first[..cut] + best_first[cut..] == best_first
  only_the_top_counts(best_first[..cut], best_first[cut..])
}

pub spec fn place_points(events: [(Text, Event)], child_id: Str) -> Int {
  best_three(events.map(entry => points_in(entry.1, child_id)))
}

pub spec fn has_finished(events: [(Text, Event)], child_id: Str) -> Bool {
  events.any(entry => points_in(entry.1, child_id) >= 1)
}

pub spec fn earned(events: [(Text, Event)], child_id: Str) -> Int {
  place_points(events, child_id) + if has_finished(events, child_id) { 5 } else { 0 }
}

// Nobody has a reason to hold a child back, and no star can bring in more than three wins and a
// bonus.
pub proof fn another_event_never_costs_anything(
  events: [(Text, Event)],
  another: (Text, Event),
  child_id: Str,
) {
  claim 0 <= earned(events, child_id) <= earned(events + [another], child_id) <= 35
}

// An event is a turn whether or not it's confirmed.
pub spec fn turns(events: [(Text, Event)], child_id: Str) -> Int {
  events.count(entry => entry.1.order.any(finisher => finisher.child_id == child_id))
}

// ## Houses

pub spec fn members(db: State, house_id: Str) -> [Text] {
  db.children.entries()
    .map(entry => entry.0)
    .filter(id => db.children.row(id)?.house_id == house_id)
}

pub spec fn total(db: State, house_id: Str) -> Int {
  members(db, house_id).sum(id => earned(db.events.entries(), id))
}

pub spec fn house_place(db: State, house_id: Str) -> Int {
  1 + db.houses.entries().count(rival => total(db, rival.0) > total(db, house_id))
}

pub spec fn finishers(db: State, house_id: Str) -> Int {
  members(db, house_id).count(id => has_finished(db.events.entries(), id))
}

pub spec fn taking_part(db: State, house_id: Str) -> Int {
  members(db, house_id)
    .count(id => db.children.row(id)?.is_away == false or has_finished(db.events.entries(), id))
}
