test "a team may be any place of its group, but no place of another" {
  var draw = Draw(6)
  a = draw.add_contest([:team(0), :team(1), :team(2)])
  b = draw.add_contest([:team(3), :team(4), :team(5)])
  rank = each(0..3)
  expect draw.may_be_same(:team(1), :place(a, rank))
  expect not draw.may_be_same(:team(1), :place(b, rank))
  expect draw.may_be_same(:place(a, 0), :place(a, rank)) == (rank == 0)
}

test "the two sides of a double elimination stay apart, though they draw on the same teams" {
  var draw = Draw(4)
  first = draw.add_contest([:team(0), :team(3)])
  second = draw.add_contest([:team(1), :team(2)])
  upper = draw.add_contest([winner_of(first), winner_of(second)])
  lower = draw.add_contest([loser_of(first), loser_of(second)])
  last_chance = draw.add_contest([loser_of(upper), winner_of(lower)])
  expect draw.find_repeat([winner_of(upper), winner_of(last_chance), loser_of(lower)]) is none
  expect draw.find_repeat([winner_of(first), loser_of(lower), winner_of(last_chance)])
    == (winner_of(first), winner_of(last_chance))
}

type Picks = List<(u8, u8)> where it.size <= 7

test "two slots may be the same exactly when some results make them so" (picks: Picks) {
  var draw = Draw(4)
  for (x, y) in picks {
    pair = [draw.slots[Int(x) % draw.slots.size], draw.slots[Int(y) % draw.slots.size]]
    if draw.find_repeat(pair) is none { _ = draw.add_contest(pair) }
  }

  var seen_together = Set<(Slot, Slot)>()
  for upsets in 0..(1 << draw.contests.size) {
    var holders = Map<Slot, Int>()
    for seed in 0..4 { holders[:team(seed)] = seed }
    for id, game in draw.contests {
      upset = (upsets >> id) & 1
      holders[winner_of(id)] = holders[game.entrants[upset]]
      holders[loser_of(id)] = holders[game.entrants[1 - upset]]
    }

    for a, one in holders {
      for b, other in holders {
        if one == other { seen_together.add((a, b)) }
      }
    }
  }

  for a in draw.slots {
    for b in draw.slots { expect draw.may_be_same(a, b) == seen_together.has((a, b)) }
  }
}
