// Pairs everyone with everyone else, in as few rounds as possible. Teams and rounds count from 0.

pub data Pairing { round: Int, home: Int, away: Int }

pub fn round_count(teams: Size) -> Size {
  if teams < 2 { 0 } else if teams % 2 == 0 { teams - 1 } else { teams }
}

// The circle method. An odd number of teams stand in a circle, and pairs whose positions have the
// same sum share a round. That leaves one team out of each round, to rest or to play the extra
// team.
fn round_of(teams: Size, low: Size, high: Size) -> Int {
  require low < high < teams
  claim 0 <= result < round_count(teams)

  circle = round_count(teams)
  sum = if high == circle { low + low } else { low + high }

  // Counting down saves the game between the top two seeds for the last round.
  if sum == 0 { 0 } else if sum <= circle { circle - sum } else { 2 * circle - sum }
}

fn pairing_of(teams: Size, low: Size, high: Size) -> Pairing {
  require low < high < teams

  round = round_of(teams, low, high)
  if (low + high) % 2 == 1 {
    Pairing { round, home: low, away: high }
  } else {
    Pairing { round, home: high, away: low }
  }
}

pub spec fn is_between(game: Pairing, a: Int, b: Int) -> Bool {
  (game.home == a and game.away == b) or (game.home == b and game.away == a)
}

spec fn has_team(game: Pairing, team: Int) -> Bool { game.home == team or game.away == team }

spec fn is_planned(teams: Size, game: Pairing) -> Bool {
  low = min(game.home, game.away)
  high = max(game.home, game.away)
  0 <= low < high < teams and game == pairing_of(teams, low, high)
}

proof fn one_game_a_round(teams: Size, game: Pairing, other: Pairing) {
  require is_planned(teams, game), is_planned(teams, other)
  claim if game.round == other.round and game != other {
    not has_team(other, game.home) and not has_team(other, game.away)
  }
}

pub fn pairings(teams: Size) -> List<Pairing> {
  // Every pair meets exactly once.
  claim every a in 0..teams {
    every b in 0..a { result.count(game => is_between(game, a, b)) == 1 }
  }

  // There are no other games, and no extra rounds.
  claim every game in result {
    0 <= game.home < teams
      and 0 <= game.away < teams
      and game.home != game.away
      and 0 <= game.round < round_count(teams)
  }

  // Nobody has two different games in a round.
  claim every game in result {
    every other in result {
      if game.round == other.round and game != other {
        not has_team(other, game.home) and not has_team(other, game.away)
      }
    }
  } by {
    one_game_a_round(teams, game, other)
  }

  var games = List<Pairing>()
  for high in 0..teams {
    invariant every game in games { is_planned(teams, game) }

    for low in 0..high {
      invariant every a in 0..teams {
        every b in 0..a {
          games.count(game => is_between(game, a, b)) == Int(a < high or (a == high and b < low))
        }
      }

      games.push(pairing_of(teams, low, high))
    }
  }

  games
}
