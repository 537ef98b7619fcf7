// How each child's day is going: their turns, and what they've earned.
import fields
import server/backend { Staff }
import ../share/finishing { Order, place_of }
import ../share/points { points_for }
import ./access
import ./children { Child }
import ./events
import ./rulebook
import ./scorecard { Scorecard }
import ./scores
import ./state { State }

// A child who leaves after a turn has still had one.
pub type Participation = waiting | had_turn | absent

// A turn counts as soon as it's entered, so that nobody is called up again while the head judge
// catches up. `earned` is from confirmed events only, and includes the bonus.
pub data Progress { child: Child, turns: Int, participation: Participation, earned: Int }

pub Progress is fields.Fields

export query everyone(staff: Staff, db: State) -> List<Progress> {
  // Nobody is overlooked, or listed twice.
  claim succeeds
    and is_permutation(result.map(row => row.child.id), db.children.entries().map(entry => entry.0))
  claim succeeds and every row in result {
    is_true(row, db) and db.children.row(row.child.id)?.is_away == row.child.is_away
  }

  progress_of(db, children.all(staff, db))
}

spec fn is_true(row: Progress, db: State) -> Bool {
  row.turns == rulebook.turns(db.events.entries(), row.child.id)
    and (row.participation is :waiting) == (row.turns == 0 and not row.child.is_away)
    and (row.participation is :had_turn) == (row.turns > 0)
    and row.earned == rulebook.earned(db.events.entries(), row.child.id)
}

fn progress_of(db: State, roster: [Child]) -> List<Progress> {
  claim result.map(row => row.child) == roster
  claim every row in result { is_true(row, db) }

  (all_scores, all_turns) = (scores.so_far(db), turns_by_child(db))
  roster.map(child => {
    turns = all_turns.get(child.id) else 0
    Progress {
      child,
      turns,
      participation: if turns > 0 { :had_turn } else if child.is_away { :absent } else { :waiting },
      earned: all_scores.card(child.id).total(),
    }
  })
}

fn turns_by_child(db: State) -> Map<Text, Int> {
  claim every id: Text {
    (result.get(id) else 0) == rulebook.turns(db.events.entries(), id)
  }

  var turns = Map<Text, Int>()
  for at, (_, event) in db.events.all().to_list() {
    invariant every id: Text {
      (turns.get(id) else 0) == rulebook.turns(db.events.entries()[..at], id)
    }

    add_turns(edit turns, event.order)
  }

  turns
}

fn add_turns(edit turns: Map<Text, Int>, order: Order) {
  claim every id: Text {
    (turns.get(id) else 0)
      == ((old turns).get(id) else 0)
        + if order.any(finisher => finisher.child_id == id) { 1 } else { 0 }
  }

  for finisher in order { turns.get_or_insert(finisher.child_id, 0) += 1 }
}

pub type TurnStatus = counted | spare | unconfirmed
pub data Turn { key event_id: Text, event_name: Text, place: Int, points: Int, status: TurnStatus }

pub data ChildPage {
  child: Child,
  turns: List<Turn>,
  place_points: Int,
  bonus: Int,
  may_edit: Bool,
}

export query of_child(staff: Staff, db: State, id: Text) -> ChildPage {
  page_of(db, children.find(staff, db, id), access.is_head_judge(staff))
}

fn page_of(db: State, child: Child, may_edit: Bool) -> ChildPage {
  program = events.in_program_order(db)
  card = scores.so_far(db).card(child.id)
  ChildPage {
    child,
    turns: program.filter_map(((event_id, event)) => turn_in(event_id, event, child.id, card)),
    place_points: card.place_points(),
    bonus: card.bonus(),
    may_edit,
  }
}

fn turn_in(event_id: Str, event: state.Event, child_id: Str, card: Scorecard) -> Turn? {
  place = try place_of(event.order, child_id)
  status: TurnStatus = if not event.is_confirmed {
    :unconfirmed
  } else if card.counts(event_id) {
    :counted
  } else {
    :spare
  }

  Turn { event_id, event_name: event.details.name, place, points: points_for(place), status }
}
