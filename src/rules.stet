// The terms in which a Tournament states the rules of NOTES.md about its games. None of this runs.
import ./draw { Draw }
import ./layout { Game }

// The game is between entrants of its contest. A knockout game's contest has no others, so its
// winner and its loser are two teams that played it.
pub spec fn fits(draw: Draw, game: Game) -> Bool {
  if game.contest >= draw.contests.size { return false }
  entrants = draw.contests[game.contest].entrants
  entrants.has(game.home)
    and entrants.has(game.away)
    and (not game.needs_winner or entrants == [game.home, game.away])
}

// These are the games of the draw's contests from `first` on. None of those contests goes without
// a game, as a bye would, and a knockout game has its contest to itself.
pub spec fn are_games_of(draw: Draw, first: Int, games: [Game]) -> Bool {
  (every game in games { first <= game.contest and fits(draw, game) })
    and (every id in first..draw.contests.size { is_played(games, id) })
    and every game in games {
      every other in games {
        if game.needs_winner and other.contest == game.contest { other == game }
      }
    }
}

pub spec fn is_played(games: [Game], contest: Int) -> Bool {
  any game in games { game.contest == contest }
}

pub proof fn games_join(before: Draw, after: Draw, first: Int, games: [Game], more: [Game]) {
  require after.extends(before), first <= before.contests.size
  require are_games_of(before, first, games), are_games_of(after, before.contests.size, more)
  claim are_games_of(after, first, games + more)
}

pub proof fn games_reorder(draw: Draw, games: [Game], reordered: [Game]) {
  require are_games_of(draw, 0, games), is_permutation(reordered, games)
  claim are_games_of(draw, 0, reordered)
}

// `moved` has the same games, `rounds` later.
pub spec fn is_delay(games: [Game], rounds: Int, moved: [Game]) -> Bool {
  moved.size == games.size and every at, game in games {
    moved[at].round == game.round + rounds and moved[at] == Game { ..game, round: moved[at].round }
  }
}

pub proof fn games_delay(draw: Draw, first: Int, games: [Game], rounds: Int, moved: [Game]) {
  require are_games_of(draw, first, games), is_delay(games, rounds, moved)
  claim are_games_of(draw, first, moved)
}
