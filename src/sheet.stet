// An event as the staff see it: who finished where, what that's worth, and who has done what to it.
import server/backend { Staff }
import ../share/finishing { place_at }
import ../share/points { points_for }
import ./access
import ./account
import ./children { Child }
import ./events { Event }
import ./scorecard { Result, Scorecard }
import ./scores
import ./state { State }

pub type Action = access.EventAction
pub type Happening = state.Happening

// What a result does for the child's house, or would do once it's confirmed.
pub type Effect = counts | brings_bonus | displaces(points: Int) | spare

pub data Line { child: Child, place: Int, points: Int, effect: Effect }
pub data Step { what: Happening, staff_name: Text, at: Moment }
pub data Sheet { event: Event, lines: List<Line>, history: List<Step>, allowed: List<Action> }

export query of_event(staff: Staff, db: State, id: Text) -> Sheet {
  event = access.event(db, id)
  Sheet {
    event: events.shown(id, event),
    lines: lines(staff, db, id, event),
    history: event.history.reversed().map(step => Step {
      what: step.what,
      staff_name: account.name_of(db, step.staff_id),
      at: step.at,
    }),
    allowed: access.allowed_actions(staff, event),
  }
}

fn lines(staff: Staff, db: State, event_id: Str, event: state.Event) -> List<Line> {
  finishers = event.order.map(finisher => children.find(staff, db, finisher.child_id))
  lines_of(db, event_id, event, finishers)
}

fn lines_of(db: State, event_id: Str, event: state.Event, finishers: [Child]) -> List<Line> {
  all_scores = scores.so_far(db)
  var found = List<Line>()
  for i, child in finishers {
    place = place_at(event.order, i)
    earned = Result { child_id: child.id, event_id, place, points: points_for(place) }
    effect = effect_of(earned, all_scores.card(child.id), event.is_confirmed)
    found.push(Line { child, place, points: earned.points, effect })
  }

  found
}

// A result is already on the card if its event is confirmed.
fn effect_of(earned: Result, take card: Scorecard, is_confirmed: Bool) -> Effect {
  if is_confirmed {
    return if card.counts(earned.event_id) { :counts } else { :spare }
  }

  if not card.has_finished() { return :brings_bonus }
  card.add(earned)
  left_out = card.spare.last() else return :counts
  if left_out == earned { :spare } else { :displaces(left_out.points) }
}
