// The public scoreboard. Anyone may read it, so it has no child's name, class or id.
import server/private_rows { Private }
import server/store
import ./events
import ./houses { House }
import ./scores { HouseScore, Scores }
import ./state { ChildName, Event, State }

// `taking_part` leaves out a child who is away, unless they finished something before they left.
pub data Standing { house: House, place: Int, total: Int, score: HouseScore, taking_part: Int }

pub data Medal { place: Int, house: House }
pub data Outcome { key id: Text, details: events.Details, medals: List<Medal> }
pub data Upcoming { key id: Text, details: events.Details, is_with_judge: Bool }

// The standings have the leader first, and the outcomes have the latest first.
pub data Board { standings: List<Standing>, outcomes: List<Outcome>, upcoming: List<Upcoming> }

export query current(db: State) -> Board by anyone { board_of(db) }

fn board_of(db: State) -> Board {
  program = events.in_program_order(db)
  Board {
    standings: standings(db, Scores.of(program)),
    outcomes: program
      .filter(((_, event)) => event.is_confirmed)
      .sorted_by(((_, event)) => event.history.last()?.at else Moment.epoch())
      .reversed()
      .map(((id, event)) => outcome(db, id, event)),
    upcoming: program
      .filter(((_, event)) => not event.is_confirmed)
      .map(((id, event)) => upcoming(id, event)),
  }
}

fn standings(db: State, all_scores: Scores) -> List<Standing> {
  var rows = houses.all(db).map(house => unranked(db, all_scores, house))
  totals = rows.map(row => row.total)
  for edit row in rows { row.place += totals.count(total => total > row.total) }
  rows.sorted_by(row => row.place)
}

fn unranked(db: State, all_scores: Scores, house: House) -> Standing {
  members = db.children.all_with_key(it => it.house, house.id).keys()
  score = all_scores.of_house(members)
  taking_part =
    members.count(id => db.children.get(id)?.is_away == false or all_scores.card(id).has_finished())
  Standing { house, place: 1, total: score.total(), score, taking_part }
}

fn outcome(db: State, id: Str, event: Event) -> Outcome {
  medals = scores.results_of(id, event).filter(it => it.place <= 3).map(it => {
    child = db.children.get(it.child_id) else panic("every finisher is on the roster")
    Medal { place: it.place, house: houses.of_child(db, child) }
  })

  Outcome { id, details: event.details, medals }
}

fn upcoming(id: Str, event: Event) -> Upcoming {
  Upcoming { id, details: event.details, is_with_judge: event.stage() is :to_confirm }
}

// Whatever the children are called, the board is the same. Only the prover uses this.
pub fn ignores_names(
  edit db: State,
  take other_names: store.Table<Text, Private<ChildName>>,
) -> Bool fails nothing {
  claim result

  before = board_of(db)
  db.child_names = other_names
  before == board_of(db)
}
