// The order in which children finished an event, and the ways to edit one.

// `is_tied` means tied with the finisher just before. For the first, it means nothing.
// `child_id` isn't a `key`, or a form would merge two people's orders into one that neither saw.
pub data Finisher { child_id: Text, is_tied: Bool = false }

pub type Order = List<Finisher> where has_no_repeats(it), "A child can only finish an event once."

pub fn has_no_repeats(order: [Finisher]) -> Bool {
  claim result == every j in 0..order.size {
    every i in 0..j { order[i].child_id != order[j].child_id }
  }

  var seen = Set<Text>()
  for at, finisher in order {
    invariant every id in seen {
      any i in 0..at { order[i].child_id == id }
    }

    if seen.has(finisher.child_id) { return false }
    seen.add(finisher.child_id)
  }

  true
}

// Children who tie share a place, and the next is skipped, as in 1, 2, 2, 4.
pub spec fn due_place(order: [Finisher], position: Int) -> Int {
  if 0 < position < order.size and order[position].is_tied {
    due_place(order, position - 1)
  } else {
    position + 1
  }
}

// Nobody is placed above a child who beat them, or level with one unless they tied.
pub proof fn places_follow_the_order(order: [Finisher], ahead: Int, behind: Int) {
  require 0 <= ahead < behind < order.size

  spec are_tied = every i in ahead + 1..=behind { order[i].is_tied }
  claim due_place(order, ahead) <= due_place(order, behind)
  claim (due_place(order, ahead) == due_place(order, behind)) == are_tied
}

pub fn place_at(order: [Finisher], position: Size) -> Int {
  require position < order.size
  claim result == due_place(order, position)
  claim 1 <= result <= position + 1

  (order[..position + 1].find_last_where(finisher => not finisher.is_tied) else 0) + 1
}

pub fn place_of(order: [Finisher], child_id: Str) -> Int? {
  claim (result is none) == order.all(finisher => finisher.child_id != child_id)
  claim if result is some(place) {
    any i in 0..order.size {
      order[i].child_id == child_id and place == due_place(order, i)
    }
  }

  place_at(order, try order.find_where(finisher => finisher.child_id == child_id))
}

// ## Edits
// None of these ties two children who weren't tied before.

pub fn without(take order: List<Finisher>, child_id: Str) -> List<Finisher> {
  position = order.find_where(finisher => finisher.child_id == child_id) else return order
  removed = order.remove(position)
  if position < order.size and (position == 0 or not removed.is_tied) {
    order[position].is_tied = false
  }

  order
}

// Puts the child just ahead of another, or else last, in a place of their own.
pub fn placed(take order: List<Finisher>, child_id: Str, ahead_of: Text? = none) -> List<Finisher> {
  var others = without(order, child_id)
  position = others.find_where(finisher => finisher.child_id == ahead_of) else others.size
  if position < others.size { others[position].is_tied = false }
  others.insert(position, Finisher { child_id })
  others
}
