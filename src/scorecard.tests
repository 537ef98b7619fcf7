fn card_of(all_points: [Points]) -> Scorecard {
  Scorecard.of(List.filled_by(all_points.size, i => {
    Result { child_id: "ada", event_id: "{i}", place: 1, points: all_points[i] }
  }))
}

test "a child with no results earns nothing" { expect card_of([]).total() == 0 }

test "the bonus comes with the first finish, and never again" {
  expect card_of([1]).total() == 6 and card_of([1, 1]).total() == 7
  expect card_of([1, 1, 1, 1, 1]).total() == 8
}

test "a fourth result displaces the lowest, if it's better" {
  card = card_of([10, 3, 5, 7])
  expect card.place_points() == 22 and card.spare.map(it => it.event_id) == ["1"]
}

test "a fourth result that only equals the lowest doesn't count" {
  card = card_of([10, 3, 5, 3])
  expect card.place_points() == 18 and card.spare.map(it => it.event_id) == ["3"]
}

test "of two equal results the later is displaced, even if it displaced one itself" {
  expect card_of([3, 5, 10, 5, 7]).spare.map(it => it.event_id) == ["0", "3"]
}

test "it agrees with sorting the points and adding up the top three" (all_points: List<Points>) {
  best_first = all_points.sorted().reversed()
  top_three = best_first[..min(3, best_first.size)]
  expect card_of(all_points).place_points() == top_three.sum(it => Int(it))
}
