// Sharing children out among heats. They're dealt like cards, a house at a time, and each house
// begins at the heat where the last one stopped. That evens out both the houses and the sizes.
import random
import ../share/heats { Lanes, heat_count }

pub data Entrant { child_id: Text, house_id: Text }

pub fn into_heats(entrants: [Entrant], lanes: Lanes, seed: u64) -> List<List<Entrant>> {
  require not entrants.is_empty()

  // Everyone is dealt just once, and nobody else is.
  claim every one: Entrant { times_in(result, one) == entrants.count(it => it == one) }

  // No heat is overfilled, and one heat fewer wouldn't do.
  claim every heat in result { heat.size <= lanes }
  claim (result.size - 1) * lanes < entrants.size

  // The heats are even in size, and in each house, to within one.
  claim every one in result {
    every other in result { one.size <= other.size + 1 }
  }

  claim every house_id: Text { is_spread(result, house_id) }

  var chance = random.new(seed)
  var pack: List<Entrant> = copy entrants
  chance.shuffle(edit pack)
  house_ids = shuffled_houses(pack, edit chance)

  var dealer = Dealer { hands: List.filled(heat_count(entrants.size, lanes), List<Entrant>()) }
  for at, house_id in house_ids {
    invariant dealer.hands.size == heat_count(entrants.size, lanes)
    invariant dealer.dealt() == pack.count(it => house_ids[..at].has(it.house_id))
    invariant every one: Entrant {
      times_in(dealer.hands, one)
        == if house_ids[..at].has(one.house_id) { pack.count(it => it == one) } else { 0 }
    }

    invariant every id: Text { is_spread(dealer.hands, id) }
    invariant every id: Text {
      house_ids[..at].has(id) or every hand in dealer.hands { from_house(hand, id) == 0 }
    }

    prove not house_ids[..at].has(house_id)
    prove every id: Text {
      house_ids[..at + 1].has(id) == (house_ids[..at].has(id) or id == house_id)
    }

    dealer.deal(pack, house_id)
  }

  // Otherwise the only child of a house might always be in the first heat.
  var hands = dealer.hands
  spec in_order = hands
  chance.shuffle(edit hands)
  prove every one: Entrant { times_in(hands, one) == times_in(in_order, one) } by {
    permutation_sum(hands, in_order, hand => hand.count(it => it == one))
  }

  hands
}

fn shuffled_houses(pack: [Entrant], edit chance: random.Rng) -> List<Text> {
  claim every entrant in pack { result.has(entrant.house_id) }
  claim every j in 0..result.size {
    every i in 0..j { result[i] != result[j] }
  }

  var house_ids = Map.of(pack, it => (copy it.house_id, true)).keys()
  chance.shuffle(edit house_ids)
  house_ids
}

type Dealer { hands: List<List<Entrant>>, next: Size = 0, rounds: Int = 0 }
  claim @next < @hands.size
  // The hands before `next` have one more than the rest.
  claim every i in 0..@hands.size { @hands[i].size == @rounds + Int(i < @next) }

fn Dealer.deal(edit self, pack: [Entrant], house_id: Text) {
  claim if (old @hands).all(hand => from_house(hand, house_id) == 0) { is_spread(@hands, house_id) }
  claim @hands.size == (old @hands).size
  claim @dealt() == old @dealt() + from_house(pack, house_id)
  claim every one: Entrant {
    times_in(@hands, one)
      == times_in(old @hands, one)
        + if one.house_id == house_id { pack.count(it => it == one) } else { 0 }
  }

  claim every i in 0..@hands.size {
    every id: Text {
      from_house(@hands[i], id)
        == from_house((old @hands)[i], id)
          + if id == house_id { @hands[i].size - (old @hands)[i].size } else { 0 }
    }
  }

  for entrant in pack {
    if entrant.house_id != house_id { continue }
    @hands[@next].push(entrant)
    @next += 1
    if @next == @hands.size {
      @next = 0
      @rounds += 1
    }
  }
}

// ## For claims

spec fn Dealer.dealt(self) -> Int { @rounds * @hands.size + @next }

spec fn times_in(hands: [List<Entrant>], one: Entrant) -> Int {
  hands.sum(hand => hand.count(it => it == one))
}

spec fn from_house(hand: [Entrant], house_id: Text) -> Int {
  hand.count(it => it.house_id == house_id)
}

spec fn is_spread(hands: [List<Entrant>], house_id: Text) -> Bool {
  every one in hands {
    every other in hands { from_house(one, house_id) <= from_house(other, house_id) + 1 }
  }
}
