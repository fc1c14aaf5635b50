// The terms in which a Tournament states the rules of NOTES.md about its games. None of this runs.
import ./compiler { Origin }
import ./draw { Draw, Slot, source }
import ./layout { Game }
import ./timetable { Booking, Timetable }

part lemmas/rules

// Every pair meets once in a round robin, and twice in a double one.
pub spec fn pairs_meet(stages: [Origin], games: [Game]) -> Bool {
  every id, stage in stages {
    every a in 0..stage.entrants.size {
      every b in 0..a {
        match stage.kind {
          :round_robin => meetings(games, id, stage.entrants[a], stage.entrants[b]) == 1
          :double_round_robin => meetings(games, id, stage.entrants[a], stage.entrants[b]) == 2
          else => true
        }
      }
    }
  }
}

pub spec fn meetings(games: [Game], stage: Int, a: Slot, b: Slot) -> Int {
  games.count(game => game.stage == stage and is_between(game, a, b))
}

pub spec fn is_between(game: Game, a: Slot, b: Slot) -> Bool {
  (game.home == a and game.away == b) or (game.home == b and game.away == a)
}

// These are the games of the draw's contests from `first` on. Only a band goes without a game,
// so none of them is a bye, and a knockout game has its contest to itself.
pub spec fn are_games_of(draw: Draw, first: Int, games: [Game]) -> Bool {
  (every game in games { first <= game.contest and fits(draw, game) })
    and (every id in first..draw.contests.size {
      draw.is_band(id) or (is_played(games, id) and is_complete(draw, games, id))
    })
    and every game in games {
      every other in games {
        if game.needs_winner and other.contest == game.contest { other == game }
      }
    }
}

// The game is between entrants of its contest. A knockout game's contest has no others, so its
// winner and its loser are two teams that played it.
pub spec fn fits(draw: Draw, game: Game) -> Bool {
  if game.contest >= draw.contests.size or draw.is_band(game.contest) { return false }
  entrants = draw.contests[game.contest].entrants
  entrants.has(game.home)
    and entrants.has(game.away)
    and (not game.needs_winner or entrants == [game.home, game.away])
}

pub spec fn is_played(games: [Game], contest: Int) -> Bool {
  any game in games { game.contest == contest }
}

// Every two of the contest's entrants have a game in it.
pub spec fn is_complete(draw: Draw, games: [Game], contest: Int) -> Bool {
  entrants = draw.contests.get(contest)?.entrants else []
  every a in 0..entrants.size {
    every b in 0..a {
      any game in games {
        game.contest == contest and is_between(game, entrants[a], entrants[b])
      }
    }
  }
}

// If a place could feed two stages, all of the first one's games come before any of the second's.
pub spec fn no_slot_is_shared(draw: Draw, stages: [Origin], games: [Game]) -> Bool {
  every early in games {
    every late in games {
      every one: Slot {
        every other: Slot {
          if early.stage < late.stage
              and feeds(one, early.stage, stages, games)
              and feeds(other, late.stage, stages, games)
              and (one == other or share_a_place(draw, one, other)) {
            early.round < late.round
          }
        }
      }
    }
  }
}

// Whether rankings could send one finishing place to both slots.
pub spec fn share_a_place(draw: Draw, one: Slot, other: Slot) -> Bool {
  source(one) != source(other)
    and any place: Slot { draw.could_be(one, place) and draw.could_be(other, place) }
}

pub spec fn feeds(slot: Slot, stage: Size, stages: [Origin], games: [Game]) -> Bool {
  (stage < stages.size and stages[stage].entrants.has(slot)) or any game in games {
    game.stage == stage and (game.home == slot or game.away == slot)
  }
}

// No game is played before the games that decide who is in it.
pub spec fn are_decided_in_time(draw: Draw, games: [Game]) -> Bool {
  every game in games {
    is_decided(draw, games, game.home, game.round)
      and is_decided(draw, games, game.away, game.round)
  }
}

// A ranking's place is decided when every group place that it could be is ready.
pub spec fn is_decided(draw: Draw, games: [Game], slot: Slot, round: Int) -> Bool {
  if not draw.is_band(source(slot)) { return is_ready([], games, slot, round) }
  every place in draw.contests[source(slot)].entrants { is_ready([], games, place, round) }
}

// No game of a stage is played before its teams are known, `given` the stage's entrants.
pub spec fn are_in_order(given: [Slot], games: [Game]) -> Bool {
  every game in games {
    is_ready(given, games, game.home, game.round) and is_ready(given, games, game.away, game.round)
  }
}

// Whether the slot's team is known when `round` starts. It's one of those that were `given`, or it
// comes from a contest whose games are all in earlier rounds.
pub spec fn is_ready(given: [Slot], games: [Game], slot: Slot, round: Int) -> Bool {
  slot is :team(_)
    or given.has(slot)
    or (is_played(games, source(slot)) and every game in games {
      if game.contest == source(slot) { game.round < round }
    })
}

pub spec fn fit_on(fields: Int, games: [Game]) -> Bool {
  every round: Int { games.count(game => game.round == round) <= fields }
}

// The first game is in the first round, and each of the others is in the same round as the one
// before it, or in the next.
pub spec fn has_no_empty_round(games: [Game]) -> Bool {
  every at, game in games {
    if at == 0 { game.round == 0 } else { 0 <= game.round - games[at - 1].round <= 1 }
  }
}

// `moved` has the same games in the same order, but perhaps in other rounds.
pub spec fn is_retiming(games: [Game], moved: [Game]) -> Bool {
  moved.size == games.size
    and every at, game in games { moved[at] == Game { ..game, round: moved[at].round } }
}
