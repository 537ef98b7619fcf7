// Sharing children out among heats. They're dealt like cards, a house at a time, and each house
// begins at the heat where the last one stopped. That evens out both the houses and the sizes.
import random
import ../share/heats { Lanes, heat_count }

pub data Entrant { child_id: Text, house_id: Text }

pub fn into_heats(entrants: [Entrant], lanes: Lanes, seed: u64) -> List<List<Entrant>> {
  require not entrants.is_empty()

  var chance = random.new(seed)
  var pack: List<Entrant> = copy entrants
  var house_ids = Map.of(entrants, it => (copy it.house_id, true)).keys()
  chance.shuffle(edit pack)
  chance.shuffle(edit house_ids)

  var dealer = Dealer { hands: List.filled(heat_count(entrants.size, lanes), List<Entrant>()) }
  for house_id in house_ids { dealer.deal(pack.filter(it => it.house_id == house_id)) }

  // Otherwise the only child of a house might always be in the first heat.
  var hands = dealer.hands
  chance.shuffle(edit hands)
  hands
}

type Dealer { hands: List<List<Entrant>>, next: Size = 0 }

fn Dealer.deal(edit self, housemates: [Entrant]) {
  for entrant in housemates {
    @hands[@next].push(entrant)
    @next = if @next + 1 == @hands.size { 0 } else { @next + 1 }
  }
}
