// An event as the staff see it: who finished where, what that's worth, and who has done what to it.
import server/backend { Staff }
import ../share/finishing { Finisher, due_place, place_at }
import ../share/points { points_for }
import ./access
import ./account
import ./children { Child }
import ./draws
import ./events { Action, Event }
import ./rulebook
import ./scorecard { Result, Scorecard, points_of }
import ./scores
import ./state { State }

pub type Happening = state.Happening

// What a result does for the child's house, or would do once it's confirmed.
pub type Effect = counts | brings_bonus | displaces(points: Int) | spare

pub data Line { child: Child, place: Int, points: Int, effect: Effect }
pub data Step { what: Happening, staff_name: Text, at: Moment }

pub data Sheet {
  event: Event,
  lines: List<Line>,
  history: List<Step>,
  allowed: List<Action>,
  may_delete_draw: Bool,
}

export query of_event(staff: Staff, db: State, id: Text) -> Sheet {
  // The head judge is shown the very order that they would confirm.
  claim if succeeds {
    db.events.row(id)?.order == result.event.order and spell_out(result.lines, result.event.order)
  }

  // Confirming an event does what the head judge is told that it would.
  claim if succeeds and db.events.row(id) is some(saved) and not saved.is_confirmed {
    every line in result.lines { comes_true(line, db.events.entries(), confirmed(id, saved)) }
  }

  event = access.event(db, id)
  Sheet {
    event: events.shown(id, event),
    lines: lines_of(db, id, event, finishers_of(staff, db, event)),
    history: event.history.reversed().map(step => Step {
      what: step.what,
      staff_name: account.name_of(db, step.staff_id),
      at: step.at,
    }),
    allowed: access.allowed_actions(staff, event),
    may_delete_draw: draws.may_delete(staff, db, event),
  }
}

fn finishers_of(staff: Staff, db: State, event: state.Event) -> List<Child> {
  claim if succeeds {
    result.map(child => child.id) == event.order.map(it => it.child_id)
  }

  var found = List<Child>()
  for finisher in event.order { found.push(children.find(staff, db, finisher.child_id)) }
  found
}

fn lines_of(db: State, event_id: Str, event: state.Event, finishers: [Child]) -> List<Line> {
  proved require finishers.map(child => child.id) == event.order.map(it => it.child_id)
  claim spell_out(result, event.order)
  claim if not event.is_confirmed {
    every line in result {
      comes_true(line, db.events.entries(), confirmed(event_id, event))
    }
  }

  all_scores = scores.so_far(db)
  var found = List<Line>()
  for i, child in finishers {
    place = place_at(event.order, i)
    earned = Result { child_id: child.id, event_id, place, points: points_for(place) }
    proof scores.one_more_result(
      all_scores,
      db.events.entries(),
      confirmed(event_id, event),
      earned,
    )
    effect = effect_of(earned, all_scores.results(child.id), event.is_confirmed)
    found.push(Line { child, place, points: earned.points, effect })
  }

  found
}

// A result is already among the child's own if its event is confirmed.
fn effect_of(earned: Result, own: [Result], is_confirmed: Bool) -> Effect {
  spec gain = rulebook.best_three(points_of(own + [earned])) - rulebook.best_three(points_of(own))
  claim if not is_confirmed {
    promised(result, earned.points) == gain + (if own.is_empty() { 5 } else { 0 })
      and (result is :brings_bonus) == own.is_empty()
  }

  claim if result is :displaces(lower) {
    lower < earned.points and own.any(it => it.points == lower)
  }

  var card = Scorecard.of(own)
  if is_confirmed {
    return if card.counts(earned.event_id) { :counts } else { :spare }
  }

  card.add(earned)
  proof scorecard.counts_the_best(card, own + [earned])
  if own.is_empty() { return :brings_bonus }
  left_out = card.spare.last() else return :counts
  if left_out == earned { :spare } else { :displaces(left_out.points) }
}

// ## What a line promises

spec fn spell_out(lines: [Line], order: [Finisher]) -> Bool {
  lines.size == order.size and every i in 0..order.size {
    lines[i].child.id == order[i].child_id
      and lines[i].place == due_place(order, i)
      and lines[i].points == rulebook.worth(lines[i].place)
  }
}

spec fn promised(effect: Effect, points: Int) -> Int {
  match effect {
    :counts => points
    :brings_bonus => points + 5
    :displaces(lower) => points - lower
    :spare => 0
  }
}

spec fn confirmed(id: Str, event: state.Event) -> (Text, state.Event) {
  (id, state.Event { ..event, is_confirmed: true })
}

// `saved` still has the event unconfirmed, where it earns nothing, so `newly` isn't counted twice.
spec fn comes_true(line: Line, saved: [(Text, state.Event)], newly: (Text, state.Event)) -> Bool {
  gain = rulebook.earned(saved + [newly], line.child.id) - rulebook.earned(saved, line.child.id)
  promised(line.effect, line.points) == gain
    and (line.effect is :brings_bonus) != rulebook.has_finished(saved, line.child.id)
    and (line.effect is :spare) == (gain == 0)
}
