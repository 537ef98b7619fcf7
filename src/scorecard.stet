// What one child has earned for their house. The claims spell out the numbers 3 and 5, so that they
// don't take their limits from the code that they judge.
import ../share/points { Points, participation_bonus, results_that_count }
import ./rulebook

pub data Result { child_id: Text, event_id: Text, place: Int, points: Points }

pub spec fn points_of(results: [Result]) -> [Int] { results.map(it => Int(it.points)) }

// `counted` keeps the order in which its results were added. `spare` has those that were displaced,
// or were never good enough to count.
pub type Scorecard {
  pub readonly counted: List<Result> = [],
  pub readonly spare: List<Result> = [],
}
  // Only three results count, and none is left out while there's room for it.
  claim @counted.size == min(3, @counted.size + @spare.size)
  // The ones that count are the best.
  claim every left_out in @spare {
    every kept in @counted { left_out.points <= kept.points }
  }

pub fn Scorecard.new() -> Scorecard { Scorecard {} }

// Of two equal results, the one that comes first counts.
pub fn Scorecard.of(results: [Result]) -> Scorecard {
  claim is_permutation(result.counted + result.spare, results)
  claim result.place_points() == rulebook.best_three(points_of(results))

  var card = Scorecard()
  for next in results { card.add(next) }
  proof counts_the_best(card, results)
  card
}

pub proof fn counts_the_best(card: Scorecard, results: [Result]) {
  require is_permutation(card.counted + card.spare, results)
  claim card.counted.sum(kept => Int(kept.points)) == rulebook.best_three(points_of(results))

  (top, rest) = (points_of(card.counted), points_of(card.spare))
  permutation_map(card.counted + card.spare, results, it => Int(it.points))
  prove is_permutation(top + rest, points_of(results))
  rulebook.only_the_top_counts(top, rest)
  rulebook.only_levels_matter(top + rest, points_of(results))
}

pub fn Scorecard.add(edit self, new: Result) {
  // No result is lost, and none is made up.
  claim is_permutation(@counted + @spare, old @counted + old @spare + [new])

  // A fourth result counts only by displacing a lower one.
  claim if (old @counted).size == 3 {
    @counted == old @counted
      or any lower in old @counted { lower.points < new.points and @spare == old @spare + [lower] }
  }

  // Nobody has a reason to hold a child back, since another turn never costs their house anything.
  claim @total() >= old @total()

  if @counted.size < results_that_count {
    @counted.push(new)
    return
  }

  lowest = position_of_lowest(@counted)
  if new.points > @counted[lowest].points {
    @spare.push(@counted.remove(lowest))
    @counted.push(new)
  } else {
    @spare.push(new)
  }
}

// Of several that are equally low, this finds the last.
fn position_of_lowest(results: [Result]) -> Size {
  require not results.is_empty()
  claim result < results.size
  claim every other in results { results[result].points <= other.points }

  var lowest: Size = 0
  for i, candidate in results {
    if candidate.points <= results[lowest].points { lowest = i }
  }

  lowest
}

pub fn Scorecard.counts(self, event_id: Str) -> Bool {
  @counted.any(kept => kept.event_id == event_id)
}

pub fn Scorecard.has_finished(self) -> Bool { not @counted.is_empty() }

pub fn Scorecard.place_points(self) -> Int {
  // However many events a child wins, they bring in no more than three wins' worth.
  claim 0 <= result <= 30

  @counted.sum(kept => Int(kept.points))
}

pub fn Scorecard.bonus(self) -> Int {
  // The bonus is the same for one finish as for twenty.
  claim result == if @counted.size + @spare.size == 0 { 0 } else { 5 }

  if @has_finished() { participation_bonus } else { 0 }
}

pub fn Scorecard.total(self) -> Int { @place_points() + @bonus() }
