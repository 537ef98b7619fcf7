// How each child's day is going: their turns, and what they've earned.
import fields
import server/backend { Staff }
import ../share/finishing { place_of }
import ../share/points { points_for }
import ./access
import ./children { Child }
import ./events
import ./scorecard { Scorecard }
import ./scores { Scores }
import ./state { State }

// A child who leaves after a turn has still had one.
pub type Participation = waiting | had_turn | absent

// A turn counts as soon as it's entered, so that nobody is called up again while the head judge
// catches up. `earned` is from confirmed events only, and includes the bonus.
pub data Progress { child: Child, turns: Int, participation: Participation, earned: Int }

pub Progress is fields.Fields

export query everyone(staff: Staff, db: State) -> List<Progress> {
  progress_of(db, children.all(staff, db))
}

fn progress_of(db: State, roster: [Child]) -> List<Progress> {
  (all_scores, all_turns) = (Scores.of(events.in_program_order(db)), turns_by_child(db))
  roster.map(child => {
    turns = all_turns.get(child.id) else 0
    Progress {
      child,
      turns,
      participation: if turns > 0 { :had_turn } else if child.is_away { :absent } else { :waiting },
      earned: all_scores.card(child.id).total(),
    }
  })
}

fn turns_by_child(db: State) -> Map<Text, Int> {
  var turns = Map<Text, Int>()
  for event in db.events.all().values() {
    for finisher in event.order { turns.get_or_insert(finisher.child_id, 0) += 1 }
  }

  turns
}

pub type TurnStatus = counted | spare | unconfirmed
pub data Turn { key event_id: Text, event_name: Text, place: Int, points: Int, status: TurnStatus }

pub data ChildPage {
  child: Child,
  turns: List<Turn>,
  place_points: Int,
  bonus: Int,
  may_edit: Bool,
}

export query of_child(staff: Staff, db: State, id: Text) -> ChildPage {
  page_of(db, children.find(staff, db, id), access.is_head_judge(staff))
}

fn page_of(db: State, child: Child, may_edit: Bool) -> ChildPage {
  program = events.in_program_order(db)
  card = Scores.of(events.in_confirmed_order(db)).card(child.id)
  ChildPage {
    child,
    turns: program.filter_map(((event_id, event)) => turn_in(event_id, event, child.id, card)),
    place_points: card.place_points(),
    bonus: card.bonus(),
    may_edit,
  }
}

fn turn_in(event_id: Str, event: state.Event, child_id: Str, card: Scorecard) -> Turn? {
  place = try place_of(event.order, child_id)
  status: TurnStatus = if not event.is_confirmed {
    :unconfirmed
  } else if card.counts(event_id) {
    :counted
  } else {
    :spare
  }

  Turn { event_id, event_name: event.details.name, place, points: points_for(place), status }
}
