// From confirmed events to each child's scorecard, and from those to each house's total. Nothing
// here is given a child's name.
import ../share/finishing { due_place, place_at }
import ../share/points { points_for }
import ./rulebook
import ./scorecard { Result, Scorecard, points_of }
import ./state { Event }

part lemmas/scores

// What each finisher earns, in their order. An event earns nothing until it's confirmed.
pub fn results_of(event_id: Str, event: Event) -> List<Result> {
  claim result.size == if event.is_confirmed { event.order.size } else { 0 }
  claim every i in 0..result.size {
    result[i].child_id == event.order[i].child_id
      and result[i].points == points_for(place_at(event.order, i))
  }

  if not event.is_confirmed { return [] }
  var results = List<Result>()
  for i, finisher in event.order {
    place = place_at(event.order, i)
    results.push(Result { child_id: finisher.child_id, event_id, place, points: points_for(place) })
  }

  results
}

pub type Scores { by_child: Map<Text, List<Result>> }

pub fn Scores.of(events: [(Text, Event)]) -> Scores {
  claim every id: Text {
    result.card(id).place_points() == rulebook.place_points(events, id)
      and result.card(id).has_finished() == rulebook.has_finished(events, id)
  }

  var results = List<Result>()
  for at, (event_id, event) in events {
    invariant are_results_of(results, events[..at])

    more = results_of(event_id, event)
    proof one_more_event(results, more, events[..at + 1])
    results.append(more)
  }

  prove every id: Text { agrees(results.filter(it => it.child_id == id), events, id) } by {
    own_results_agree(results, events, id)
  }

  Scores.from_results(results)
}

fn Scores.from_results(results: [Result]) -> Scores {
  // Each child gets all of their own results, and nobody else's.
  claim every id: Text {
    result.results(id) == results.filter(it => it.child_id == id)
  }

  var by_child = Map<Text, List<Result>>()
  for next in results { by_child.get_or_insert(next.child_id, []).push(next) }
  Scores { by_child }
}

pub fn Scores.results(self, child_id: Str) -> List<Result> { @by_child.get(child_id) else [] }

pub fn Scores.card(self, child_id: Str) -> Scorecard { Scorecard.of(@results(child_id)) }

pub data HouseScore { place_points: Int, bonus: Int, finishers: Int }

pub fn HouseScore.total(self) -> Int { @place_points + @bonus }

pub fn Scores.of_house(self, members: [Text]) -> HouseScore {
  // A house earns one bonus for each different child who has finished something.
  claim result.finishers == members.count(id => not @results(id).is_empty())
  claim result.bonus == 5 * result.finishers
  claim result.place_points == members.sum(id => @card(id).place_points())

  // One star can't carry a house, since no child brings in more than three wins and a bonus.
  claim result.place_points + result.bonus <= 35 * result.finishers

  var score = HouseScore { place_points: 0, bonus: 0, finishers: 0 }
  for id in members {
    card = @card(id)
    score.place_points += card.place_points()
    score.bonus += card.bonus()
    if card.has_finished() { score.finishers += 1 }
  }

  score
}
