// The public scoreboard. Anyone may read it, so it has no child's name, class or id.
import server/private_rows { Private }
import server/store
import ../share/finishing { Finisher, due_place, place_at }
import ./events
import ./houses { House }
import ./rulebook
import ./scores { HouseScore, Scores }
import ./state { ChildName, Event, State }

// `taking_part` leaves out a child who is away, unless they finished something before they left.
pub data Standing { house: House, place: Int, total: Int, score: HouseScore, taking_part: Int }

pub data Medal { place: Int, house: House }
pub data Outcome { key id: Text, details: events.Details, medals: List<Medal> }
pub data Upcoming { key id: Text, details: events.Details, is_with_judge: Bool }

// The standings have the leader first, and the outcomes have the latest first.
pub data Board { standings: List<Standing>, outcomes: List<Outcome>, upcoming: List<Upcoming> }

export query current(db: State) -> Board by anyone {
  claim succeeds and are_the_standings(result.standings, db)

  board_of(db)
}

// Each house is there once, with the rulebook's figures and place, and none is above a better one.
spec fn are_the_standings(rows: [Standing], db: State) -> Bool {
  is_permutation(rows.map(row => row.house.id), db.houses.entries().map(entry => entry.0))
    and every row in rows {
      has_true_figures(row, db) and row.place == rulebook.house_place(db, row.house.id)
    }
    and every i in 1..rows.size { rows[i - 1].place <= rows[i].place }
}

spec fn has_true_figures(row: Standing, db: State) -> Bool {
  db.houses.row(row.house.id)?.name == row.house.name
    and row.total == rulebook.total(db, row.house.id)
    and row.taking_part == rulebook.taking_part(db, row.house.id)
    and row.score.finishers == rulebook.finishers(db, row.house.id)
    and row.score.bonus == 5 * row.score.finishers
    and row.score.place_points == row.total - row.score.bonus
}

fn board_of(db: State) -> Board {
  program = events.in_program_order(db)
  all_scores = Scores.of(program)
  proof scores.follow_in_any_order(all_scores, program, db.events.entries())
  Board {
    standings: standings(db, all_scores),
    outcomes: program
      .filter(((_, event)) => event.is_confirmed)
      .sorted_by(((_, event)) => event.history.last()?.at else Moment.epoch())
      .reversed()
      .map(((id, event)) => outcome(db, id, event)),
    upcoming: program
      .filter(((_, event)) => not event.is_confirmed)
      .map(((id, event)) => upcoming(id, event)),
  }
}

fn standings(db: State, all_scores: Scores) -> List<Standing> {
  proved require all_scores.follow(db.events.entries())
  claim are_the_standings(result, db)

  rows = houses.all(db).map(house => unranked(db, all_scores, house))
  prove rows.map(row => row.house.id) == db.houses.entries().map(entry => entry.0)
  prove every row in rows { has_true_figures(row, db) }
  prove rows.map(row => row.total) == db.houses.entries().map(entry => rulebook.total(db, entry.0))
  totals = rows.map(row => row.total)
  placed = rows.map(row => Standing { ..row, place: 1 + totals.count(total => total > row.total) })
  prove placed.map(row => row.house.id) == rows.map(row => row.house.id)
  prove every row in placed { has_true_figures(row, db) }
  prove every row in placed { row.place == rulebook.house_place(db, row.house.id) }
  spec unsorted = placed
  ranked = placed.sorted_by(row => row.place)
  proof permutation_map(ranked, unsorted, row => row.house.id)
  ranked
}

fn unranked(db: State, all_scores: Scores, house: House) -> Standing {
  proved require all_scores.follow(db.events.entries())
  claim result.house == house and result.place == 1
  claim if db.houses.row(house.id)?.name == house.name { has_true_figures(result, db) }

  members = members_of(db, house.id)
  score = all_scores.of_house(members)
  proof scores.members_add_up(all_scores, db.events.entries(), members)
  taking_part =
    members.count(id => db.children.get(id)?.is_away == false or all_scores.has_finished(id))
  Standing { house, place: 1, total: score.total(), score, taking_part }
}

fn members_of(db: State, house_id: Str) -> List<Text> {
  claim result == rulebook.members(db, house_id)

  members = db.children.all_with_key(it => it.house, house_id).keys()
  proof same_members_sorted(members, rulebook.members(db, house_id), (a, b) => a < b)
  members
}

fn outcome(db: State, id: Str, event: Event) -> Outcome {
  proved require event.is_confirmed

  Outcome { id, details: event.details, medals: medals_for(db, event.order) }
}

fn medals_for(db: State, order: [Finisher]) -> List<Medal> {
  // Each child in the top three places brings one for their own house, and nobody else does.
  claim result.size <= order.size
  claim every i in result.size..order.size { due_place(order, i) > 3 }
  claim every i in 0..result.size {
    result[i].place == due_place(order, i)
      and result[i].place <= 3
      and db.children.row(order[i].child_id)?.house_id == result[i].house.id
  }

  var medals = List<Medal>()
  for at, finisher in order {
    place = place_at(order, at)
    if place > 3 {
      prove every i in at + 1..order.size { due_place(order, i) > 3 } by {
        finishing.places_follow_the_order(order, at, i)
      }

      break
    }

    child = db.children.get(finisher.child_id) else panic("every finisher is on the roster")
    medals.push(Medal { place, house: houses.of_child(db, child) })
  }

  medals
}

fn upcoming(id: Str, event: Event) -> Upcoming {
  Upcoming { id, details: event.details, is_with_judge: event.stage() is :to_confirm }
}

// Whatever the children are called, and whoever is lined up, the board is the same. Only the prover
// uses this.
pub fn ignores_names_and_line_ups(
  edit db: State,
  take other_names: store.Table<Text, Private<ChildName>>,
  take other_line_ups: store.Table<(Text, Text), Text, store.InMemory, state.LineUpIndexes>,
) -> Bool fails nothing {
  claim result

  before = current(db) catch _ { return false }
  db.child_names = other_names
  db.line_ups = other_line_ups
  after = current(db) catch _ { return false }
  before == after
}
