fn entrants_of(house_sizes: [Int]) -> List<Entrant> {
  var entrants = List<Entrant>()
  for house, size in house_sizes {
    for n in 0..size {
      entrants.push(Entrant { child_id: "{house}-{n}", house_id: "{house}" })
    }
  }

  entrants
}

fn is_even(counts: [Int]) -> Bool { counts.all(one => counts.all(other => one <= other + 1)) }

test "everyone is dealt once, into the fewest heats, evenly by size and house" (
  lanes: Lanes,
  seed: u64,
) {
  var chance = random.new(seed)
  house_sizes = List.filled_by(1 + chance.below(8), _ => 1 + chance.below(12))
  entrants = entrants_of(house_sizes)
  dealt = into_heats(entrants, lanes, seed)
  expect dealt.flat_map(heat => heat.map(it => it.child_id)).sorted()
    == entrants.map(it => it.child_id).sorted()
  expect dealt.all(heat => heat.size <= lanes) and (dealt.size - 1) * lanes < entrants.size
  expect is_even(dealt.map(heat => Int(heat.size)))
  for house in 0..house_sizes.size {
    expect is_even(dealt.map(heat => Int(heat.count(it => it.house_id == "{house}"))))
  }
}

test "over many draws, a child meets every rival and runs in every heat" {
  house_sizes: List<Int> = each([6], [1, 6], [1, 1, 1, 1], [4, 4, 4])
  entrants = entrants_of(house_sizes)
  var met = Set<Text>(), ran_in = Set<Int>()
  for seed in 0..200 {
    for number, heat in into_heats(entrants, 4, u64(seed)) {
      if not heat.has(entrants[0]) { continue }
      ran_in.add(number)
      for rival in heat { met.add(rival.child_id) }
    }
  }

  expect met.size == entrants.size and ran_in.size == (entrants.size + 3) / 4
}
