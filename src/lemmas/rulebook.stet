// How `best_three` relates to picking out the three best.
part of rulebook

pub proof fn only_the_top_counts(top: [Int], rest: [Int]) {
  require top.size == min(3, top.size + rest.size)
  require every it in top { 0 <= it <= 10 }
  require every low in rest {
    every high in top { low <= high }
  }

  claim best_three(top + rest) == top.sum()

  prove every level: Int { min(3, reaching(top + rest, level)) == reaching(top, level) } by {
    the_top_fills_a_level(top, rest, level)
  }

  sum_same(
    range_list(1, 11),
    level => min(3, reaching(top + rest, level)),
    level => reaching(top, level),
  )
  levels_add_up(top)
}

proof fn the_top_fills_a_level(top: [Int], rest: [Int], level: Int) {
  require top.size == min(3, top.size + rest.size)
  require every low in rest {
    every high in top { low <= high }
  }

  claim min(3, reaching(top + rest, level)) == reaching(top, level)

  count_join(top, rest, it => it >= level)
  if rest.first_where(it => it >= level) is some(low) {
    prove every high in top { high >= low }
    prove reaching(top, level) == 3
  }
}

proof fn levels_add_up(points: [Int]) {
  require every it in points { 0 <= it <= 10 }
  claim range_list(1, 11).sum(level => reaching(points, level)) == points.sum()

  prove range_list(1, 11) == [1, 2, 3, 4, 5, 6, 7, 8, 9, 10]

  if points.size > 0 { levels_add_up(points[..points.size - 1]) }
}

pub proof fn only_levels_matter(these: [Int], those: [Int]) {
  require every level in 1..11 { reaching(these, level) == reaching(those, level) }
  claim best_three(these) == best_three(those)
}

pub proof fn order_is_ignored(these: [(Text, Event)], those: [(Text, Event)], id: Text) {
  require is_permutation(these, those)
  claim place_points(these, id) == place_points(those, id)
  claim has_finished(these, id) == has_finished(those, id)

  permutation_map(these, those, entry => points_in(entry.1, id))
  only_levels_matter(
    these.map(entry => points_in(entry.1, id)),
    those.map(entry => points_in(entry.1, id)),
  )
}
