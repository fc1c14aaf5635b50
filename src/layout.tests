fn laid_out(kind: Kind, teams: Size) -> Layout {
  var draw = Draw(teams)
  entrants = copy draw.slots
  lay_out(edit draw, kind, "Cup", entrants)
}

// The seed, counted from 1, that fills a slot if the better seed wins every game.
fn favorite(layout: Layout, slot: Slot) -> Int {
  match slot {
    :team(seed) => seed + 1
    :place(contest, rank) => {
      game = layout.games.first_where(each => each.contest == contest) else panic("no such game")
      sides = [favorite(layout, game.home), favorite(layout, game.away)].sorted()
      sides[rank]
    }
  }
}

fn outline(layout: Layout) -> List<Text> {
  layout.games.map(
    game => "{game.round} {game.label}: {favorite(layout, game.home)} v {favorite(layout, game.away)}"
  )
}

test "the best seeds of a knockout have its byes" {
  layout = laid_out(:knockout, 6)
  expect outline(layout) == [
    "0 Cup quarterfinal 1: 3 v 6",
    "0 Cup quarterfinal 2: 4 v 5",
    "1 Cup semifinal 1: 1 v 4",
    "1 Cup semifinal 2: 2 v 3",
    "2 Cup final: 1 v 2",
  ]
  expect layout.finish.map(tier => tier.size) == [1, 1, 2, 2]
}

test "the losers of a placement play on" {
  expect outline(laid_out(:placement, 7)) == [
    "0 Cup quarterfinal 1: 2 v 7",
    "0 Cup quarterfinal 2: 3 v 6",
    "0 Cup quarterfinal 3: 4 v 5",
    "1 Cup 5th-7th game: 6 v 7",
    "2 Cup 5th place game: 5 v 6",
    "1 Cup semifinal 1: 1 v 4",
    "1 Cup semifinal 2: 2 v 3",
    "2 Cup 3rd place game: 3 v 4",
    "2 Cup final: 1 v 2",
  ]
}

test "a playoff is one round" {
  expect outline(laid_out(:playoff, 5)) == ["0 Cup game 1: 2 v 5", "0 Cup game 2: 3 v 4"]
  expect outline(laid_out(:game, 2)) == ["0 Cup: 1 v 2"]
}

test "with no upsets, everyone finishes in seed order" {
  teams = each(0..20)
  layout = laid_out(each(Kind.knockout, :placement, :playoff), teams)
  expect layout.finish.flat_map(tier => tier.map(slot => favorite(layout, slot)))
    == List.filled_by(teams, seed => seed + 1)
}

test "a stage uses each of its rounds, and no others" {
  layout = laid_out(each(Kind.all), each(0..12))
  expect Set.of(layout.games.map(game => game.round)).keys().sorted()
    == List.filled_by(layout.round_count, round => round)
}

test "a pair meets once in a round robin, and once each way in a double one" {
  teams = each(2..8)
  single = laid_out(:round_robin, teams).games.map(game => (game.home, game.away))
  double = laid_out(:double_round_robin, teams).games.map(game => (game.home, game.away))
  for home in 0..teams {
    for away in 0..teams {
      (a, b) = (Slot.team(home), Slot.team(away))
      expect single.count(sides => sides == (a, b) or sides == (b, a)) == Int(a != b)
      expect double.count(sides => sides == (a, b)) == Int(a != b)
    }
  }
}
