// What things are worth. The server scores with these numbers, and the page explains them.

pub type Points = Int where 1 <= it <= 10

// Only this many of a child's results count.
pub const results_that_count = 3

// A house earns this for each of its children who finishes something.
pub const participation_bonus = 5

pub table points_for(place: Int) -> Points {
  1    => 10
  2    => 7
  3    => 5
  4    => 3
  5    => 2
  else => 1
}

pub proof fn a_better_place_never_earns_less(better: Int, worse: Int) {
  claim if 1 <= better <= worse { points_for(better) >= points_for(worse) }
}

expect [1, 2, 3, 4, 5, 6, 30].map(place => Int(points_for(place))) == [10, 7, 5, 3, 2, 1, 1]
