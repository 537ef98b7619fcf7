// Each level of points is reached by as many of a child's results as of the events.
part of scores

spec fn results_reaching(results: [Result], id: Str, level: Int) -> Int {
  results.count(it => it.child_id == id and it.points >= level)
}

spec fn events_reaching(events: [(Text, Event)], id: Str, level: Int) -> Int {
  events.count(entry => rulebook.points_in(entry.1, id) >= level)
}

spec fn are_results_of(results: [Result], events: [(Text, Event)]) -> Bool {
  every id: Text {
    every level in 1..11 {
      results_reaching(results, id, level) == events_reaching(events, id, level)
    }
  }
}

spec fn come_from(results: [Result], event: Event) -> Bool {
  results.size == (if event.is_confirmed { event.order.size } else { 0 })
    and every i in 0..results.size {
      results[i].child_id == event.order[i].child_id
        and results[i].points == rulebook.worth(due_place(event.order, i))
    }
}

spec fn agrees(own: [Result], events: [(Text, Event)], id: Str) -> Bool {
  rulebook.best_three(points_of(own)) == rulebook.place_points(events, id)
    and (own.size > 0) == rulebook.has_finished(events, id)
    and every level in 1..11 {
      rulebook.reaching(points_of(own), level) == events_reaching(events, id, level)
    }
}

proof fn one_result_each(results: [Result], event: Event, id: Str, level: Int) {
  require come_from(results, event) and level >= 1
  claim results_reaching(results, id, level)
    == if rulebook.points_in(event, id) >= level { 1 } else { 0 }

  if event.is_confirmed
      and event.order.find_where(finisher => finisher.child_id == id) is some(at) {
    prove every i in 0..results.size { (results[i].child_id == id) == (i == at) }
    prove results_reaching(results[..at], id, level) == 0
    prove results_reaching(results[at + 1..], id, level) == 0
    prove results == results[..at] + [results[at]] + results[at + 1..]
  }
}

proof fn one_more_event(results: [Result], more: [Result], events: [(Text, Event)]) {
  require events.size > 0 and are_results_of(results, events[..events.size - 1])
  require come_from(more, events[events.size - 1].1)
  claim are_results_of(results + more, events)

  prove every id: Text {
    every level in 1..11 {
      results_reaching(results + more, id, level) == events_reaching(events, id, level)
    }
  } by {
    one_result_each(more, events[events.size - 1].1, id, level)
  }
}

proof fn own_results_agree(results: [Result], events: [(Text, Event)], id: Text) {
  require are_results_of(results, events)
  claim agrees(results.filter(it => it.child_id == id), events, id)

  own = points_of(results.filter(it => it.child_id == id))
  due = events.map(entry => rulebook.points_in(entry.1, id))
  prove every level in 1..11 {
    rulebook.reaching(own, level) == results_reaching(results, id, level)
  }

  prove every level in 1..11 {
    rulebook.reaching(due, level) == events_reaching(events, id, level)
  }

  rulebook.only_levels_matter(own, due)
  prove own.size == results_reaching(results, id, 1)
  prove own.size == events_reaching(events, id, 1)
}

pub proof fn follow_in_any_order(
  all_scores: Scores,
  these: [(Text, Event)],
  those: [(Text, Event)],
) {
  require all_scores.follow(these) and is_permutation(these, those)
  claim all_scores.follow(those)

  prove every id: Text { agrees(all_scores.own(id), those, id) } by {
    rulebook.order_is_ignored(these, those, id)
  }
}

pub proof fn members_add_up(all_scores: Scores, events: [(Text, Event)], members: [Text]) {
  require all_scores.follow(events)

  spec finishers = members.count(id => all_scores.own(id).size > 0)
  spec for_places = members.sum(id => rulebook.best_three(points_of(all_scores.own(id))))
  claim finishers == members.count(id => rulebook.has_finished(events, id))
  claim for_places + 5 * finishers == members.sum(id => rulebook.earned(events, id))

  if members.size > 0 {
    members_add_up(all_scores, events, members[..members.size - 1])
  }
}

pub proof fn one_more_result(
  all_scores: Scores,
  events: [(Text, Event)],
  another: (Text, Event),
  new: Result,
) {
  require all_scores.follow(events) and rulebook.points_in(another.1, new.child_id) == new.points
  claim rulebook.earned(events + [another], new.child_id)
    == 5 + rulebook.best_three(points_of(all_scores.own(new.child_id) + [new]))

  id = new.child_id
  own = points_of(all_scores.own(id) + [new])
  due = (events + [another]).map(entry => rulebook.points_in(entry.1, id))
  prove agrees(all_scores.own(id), events, id)
  prove every level in 1..11 {
    rulebook.reaching(due, level) == events_reaching(events + [another], id, level)
  }

  prove every level in 1..11 {
    rulebook.reaching(own, level) == events_reaching(events + [another], id, level)
  }

  rulebook.only_levels_matter(own, due)
}
