// A slow, plain model of a field day, written from NOTES.md. It calls none of the code that scores.
import random
import time
import ../share/finishing { Finisher, Order }
import ./children { Child }
import ./houses { House }
import ./state { Event, EventDetails, State, Step }

// A child, a house or a heat is known by its position, which is also its id in `saved`.
pub data Pupil { house: Int, is_away: Bool }

// Each group crossed the line together. A heat with no `hour` has no start time. The other times
// are in minutes, and only mean something once it's confirmed.
pub data Heat {
  line_up: List<Int>,
  groups: List<List<Int>>,
  hour: Int?,
  is_confirmed: Bool,
  confirmed_at: Int,
  corrected_at: Int?,
}

pub data Day { house_count: Int, pupils: List<Pupil>, heats: List<Heat> }

// Few children run many heats, so that fourth results and equal ones are common.
pub fn Day.drawn(seed: u64) -> Day {
  var chance = random.new(seed)
  var day = Day { house_count: 1 + chance.below(4), pupils: [], heats: [] }
  for _ in 0..chance.below(10) {
    day.pupils.push(Pupil { house: chance.below(day.house_count), is_away: chance.below(3) == 0 })
  }

  var moments = numbers(chance.below(16))
  chance.shuffle(edit moments)
  for confirmed_at in moments {
    var runners = day.children(), groups = List<List<Int>>()
    chance.shuffle(edit runners)
    for child in runners[..chance.below(runners.size + 1)] {
      if groups.is_empty() or chance.below(4) > 0 { groups.push([]) }
      groups[groups.size - 1].push(child)
    }

    hour: Int? = if chance.below(4) == 0 { none } else { 9 + chance.below(4) }
    day.heats.push(Heat {
      line_up: chance.sample(runners, 3),
      groups,
      hour,
      is_confirmed: not groups.is_empty() and chance.below(4) > 0,
      confirmed_at,
      corrected_at: if chance.below(4) == 0 { 100 - confirmed_at } else { none },
    })
  }

  day
}

pub fn numbers(count: Int) -> List<Int> { List.filled_by(count, n => Int(n)) }

pub fn Day.children(self) -> List<Int> { numbers(@pupils.size) }

pub fn Day.members(self, house: Int) -> List<Int> {
  @children().filter(child => @pupils[child].house == house)
}

pub fn Day.program(self) -> List<Int> {
  numbers(@heats.size).sorted_by(heat => (@heats[heat].hour else 24, heat))
}

// ## The rules

pub fn Day.place(self, heat: Int, child: Int) -> Int? {
  groups = @heats[heat].groups
  own = try groups.find_where(group => group.has(child))
  1 + groups[..own].sum(group => group.size)
}

pub fn Day.points(self, heat: Int, child: Int) -> Int {
  place = @place(heat, child) else return 0
  [10, 7, 5, 3, 2].get(place - 1) else 1
}

pub fn Day.turns(self, child: Int) -> List<Int> {
  @program().filter(heat => @place(heat, child) is not none)
}

pub fn Day.waiting(self) -> List<Int> {
  @children().filter(child => @turns(child).is_empty() and not @pupils[child].is_away)
}

pub fn Day.next_heat(self, child: Int) -> Int? {
  @program().first_where(heat => @heats[heat].line_up.has(child) and @heats[heat].groups.is_empty())
}

// The heats that count for a child.
pub fn Day.counted(self, child: Int) -> List<Int> {
  var best_first = @turns(child).filter(heat => @heats[heat].is_confirmed)
  best_first.sort_by(heat => (-@points(heat, child), @heats[heat].confirmed_at))
  best_first.truncate(3)
  best_first
}

pub fn Day.place_points(self, child: Int) -> Int {
  @counted(child).sum(heat => @points(heat, child))
}

pub fn Day.bonus(self, child: Int) -> Int {
  if @counted(child).is_empty() { 0 } else { 5 }
}

pub fn Day.earned(self, child: Int) -> Int { @place_points(child) + @bonus(child) }
pub fn Day.total(self, house: Int) -> Int { @members(house).sum(child => @earned(child)) }

// ## In the server's own types

pub fn id_of(position: Int) -> Text { position.zero_pad(2) }
pub fn position_of(id: Str) -> Int { id.to_int() else panic("the model's ids are numbers") }

pub fn Heat.order(self) -> Order {
  @groups.flat_map(group => group.map(child => Finisher {
    child_id: id_of(child),
    is_tied: child != group[0],
  }))
}

fn Heat.history(self) -> List<Step> {
  var steps: List<(state.Happening, Int)> = [(:entered, 0)]
  if @is_confirmed { steps.push((:confirmed, @confirmed_at)) }
  if @is_confirmed and @corrected_at is some(minute) { steps.push((:corrected("Photo"), minute)) }
  steps.map(((what, minute)) => Step { what, staff_id: "", at: Moment.epoch() + 1m * minute })
}

pub fn Day.shown(self, child: Int) -> Child {
  house = House { id: id_of(@pupils[child].house), name: "Foxes", color: :red }
  Child { id: id_of(child), name: "Ada", class_name: "3A", house, is_away: @pupils[child].is_away }
}

pub fn Day.saved(self) -> State {
  var db = State {}
  for house in 0..@house_count {
    db.houses.put(id_of(house), state.House {
      name: "House {house}",
      color: state.Color.all[house],
    })
  }

  for child, pupil in @pupils {
    db.children.put(id_of(child), state.Child {
      class_name: "3A",
      house_id: id_of(pupil.house),
      is_away: pupil.is_away,
    })
  }

  for at, heat in @heats {
    starts = if heat.hour is some(hour) { time.TimeOfDay.of(hour, 0, 0) } else { none }
    db.events.put(id_of(at), Event {
      details: EventDetails { name: "Heat {at}", starts },
      order: heat.order(),
      is_confirmed: heat.is_confirmed,
      history: heat.history(),
    })

    for child in heat.line_up { db.line_ups.put((id_of(child), id_of(at)), id_of(at)) }
  }

  db
}
