// From confirmed events to each child's scorecard, and from those to each house's total. Nothing
// here is given a child's name.
import ../share/finishing { due_place, place_at }
import ../share/points { points_for }
import ./events { in_confirmed_order }
import ./rulebook
import ./scorecard { Result, Scorecard, points_of }
import ./state { Event, State }

part lemmas/scores

// What each finisher earns, in their order. An event earns nothing until it's confirmed.
pub fn results_of(event_id: Str, event: Event) -> List<Result> {
  claim result.size == if event.is_confirmed { event.order.size } else { 0 }
  claim every i in 0..result.size {
    result[i].child_id == event.order[i].child_id
      and result[i].place == due_place(event.order, i)
      and result[i].points == points_for(place_at(event.order, i))
  }

  if not event.is_confirmed { return [] }
  var results = List<Result>()
  for i, finisher in event.order {
    place = place_at(event.order, i)
    results.push(Result { child_id: finisher.child_id, event_id, place, points: points_for(place) })
  }

  results
}

pub type Scores { by_child: Map<Text, List<Result>> }

// Each child's results come to what the rulebook gives them for these events.
pub spec fn Scores.follow(self, events: [(Text, Event)]) -> Bool {
  every id: Text { agrees(@own(id), events, id) }
}

pub fn so_far(db: State) -> Scores {
  claim result.follow(db.events.entries())

  ordered = in_confirmed_order(db)
  all_scores = Scores.of(ordered)
  proof follow_in_any_order(all_scores, ordered, db.events.entries())
  all_scores
}

pub fn Scores.of(events: [(Text, Event)]) -> Scores {
  claim result.follow(events)

  var results = List<Result>()
  for at, (event_id, event) in events {
    invariant are_results_of(results, events[..at])

    more = results_of(event_id, event)
    proof one_more_event(results, more, events[..at + 1])
    results.append(more)
  }

  prove every id: Text { agrees(results.filter(it => it.child_id == id), events, id) } by {
    own_results_agree(results, events, id)
  }

  Scores.from_results(results)
}

fn Scores.from_results(results: [Result]) -> Scores {
  // Each child gets all of their own results, and nobody else's.
  claim every id: Text { result.own(id) == results.filter(it => it.child_id == id) }

  var by_child = Map<Text, List<Result>>()
  for next in results { by_child.get_or_insert(next.child_id, []).push(next) }
  Scores { by_child }
}

// A claim about a sum needs this in place of `results`, whose copy isn't known to fit in memory.
pub spec fn Scores.own(self, child_id: Str) -> [Result] { @by_child.get(child_id) else [] }

pub fn Scores.results(self, child_id: Str) -> List<Result> {
  claim result == @own(child_id)

  @by_child.get(child_id) else []
}

pub fn Scores.card(self, child_id: Str) -> Scorecard {
  claim result.place_points() == rulebook.best_three(points_of(@own(child_id)))
  claim result.has_finished() == (@own(child_id).size > 0)

  Scorecard.of(@results(child_id))
}

pub fn Scores.has_finished(self, child_id: Str) -> Bool {
  @by_child.get(child_id) is some(found) and found.size > 0
}

pub data HouseScore { place_points: Int, bonus: Int, finishers: Int }

pub fn HouseScore.total(self) -> Int { @place_points + @bonus }

pub fn Scores.of_house(self, members: [Text]) -> HouseScore {
  // A house earns one bonus for each different child who has finished something.
  claim result.finishers == members.count(id => @own(id).size > 0)
  claim result.bonus == 5 * result.finishers
  claim result.place_points == members.sum(id => rulebook.best_three(points_of(@own(id))))

  // One star can't carry a house, since no child brings in more than three wins and a bonus.
  claim result.place_points + result.bonus <= 35 * result.finishers

  var score = HouseScore { place_points: 0, bonus: 0, finishers: 0 }
  for id in members {
    card = @card(id)
    score.place_points += card.place_points()
    score.bonus += card.bonus()
    if card.has_finished() { score.finishers += 1 }
  }

  score
}
