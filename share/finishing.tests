// Reads an order such as "a b =c", in which c is tied with b.
fn order_of(text: Str) -> List<Finisher> {
  text.words()
    .list()
    .map(word => Finisher { child_id: word.replace("=", ""), is_tied: word.starts_with("=") })
}

fn places(order: [Finisher]) -> List<Int> { List.filled_by(order.size, i => place_at(order, i)) }

test "children who tie share a place, and the next is skipped" {
  expect places(order_of("a b =c d")) == [1, 2, 2, 4]
  expect places(order_of("a =b =c d =e")) == [1, 1, 1, 4, 4]
  expect places(order_of("=a b")) == [1, 2]
}

test "an order can't have a child twice" {
  expect Order.of(order_of("a b a")) is none and Order.of(order_of("a b")) is not none
}

test "taking a child out of a tie leaves the rest of it as it was" {
  expect without(order_of("a b =c =d"), "b") == order_of("a c =d")
  expect without(order_of("a b =c =d"), "c") == order_of("a b =d")
}

test "a child who is moved gets a place of their own" {
  expect placed(order_of("a b =c"), "c", ahead_of: "a") == order_of("c a b")
  expect placed(order_of("a =b c"), "c", ahead_of: "b") == order_of("a c b")
  expect placed(order_of("a =b c"), "a") == order_of("b c a")
}

fn are_tied(order: [Finisher], first: Str, second: Str) -> Bool {
  i = order.find_where(it => it.child_id == first) else return false
  j = order.find_where(it => it.child_id == second) else return false
  i != j and place_at(order, i) == place_at(order, j)
}

test "a move keeps every child, and makes no new tie" (ties: List<Bool>, from: u8, to: u8) {
  size = min(ties.size, 8)
  if size == 0 { return }
  before = List.filled_by(size, i => Finisher { child_id: "{i}", is_tied: ties[i] })
  after = placed(before, "{Int(from) % size}", ahead_of: "{to % 9}")
  expect after.map(it => it.child_id).sorted() == before.map(it => it.child_id)
  for a in before {
    for b in before {
      expect are_tied(before, a.child_id, b.child_id) or not are_tied(after, a.child_id, b.child_id)
    }
  }
}
