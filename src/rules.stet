// The terms in which the claims state the rules of NOTES.md about games. None of this runs. What a
// slot could be is defined in draw.stet, and the terms that only proofs need are in lemmas/.
import ./compiler { Origin }
import ./draw { Draw, Slot, loser_of, rank_of, source }
import ./layout { Game, Tier }
import ./schedule { Schedule }
import ./timetable { Booking, Timetable }

part lemmas/rules

// Every pair meets once in a round robin, and twice in a double one.
pub spec fn pairs_meet(stages: [Origin], games: [Game]) -> Bool {
  every id, stage in stages {
    every a in 0..stage.entrants.size {
      every b in 0..a {
        match stage.kind {
          :round_robin => meetings(games, id, stage.entrants[a], stage.entrants[b]) == 1
          :double_round_robin => meetings(games, id, stage.entrants[a], stage.entrants[b]) == 2
          else => true
        }
      }
    }
  }
}

pub spec fn meetings(games: [Game], stage: Int, a: Slot, b: Slot) -> Int {
  games.count(game => game.stage == stage and is_between(game, a, b))
}

pub spec fn is_between(game: Game, a: Slot, b: Slot) -> Bool {
  (game.home == a and game.away == b) or (game.home == b and game.away == a)
}

// No game has one team on both sides, and no two games of a round could share a team.
pub spec fn is_safe(draw: Draw, games: [Game]) -> Bool {
  every at, game in games {
    not draw.may_be_same(game.home, game.away) and every earlier in 0..at {
      if games[earlier].round == game.round { are_apart(draw, game, games[earlier]) }
    }
  }
}

pub spec fn are_apart(draw: Draw, a: Game, b: Game) -> Bool {
  not draw.may_be_same(a.home, b.home)
    and not draw.may_be_same(a.home, b.away)
    and not draw.may_be_same(a.away, b.home)
    and not draw.may_be_same(a.away, b.away)
}

// These are the games of the draw's contests from `first` on. Only a band goes without a game,
// so none of them is a bye, and a knockout game has its contest to itself.
pub spec fn are_games_of(draw: Draw, first: Int, games: [Game]) -> Bool {
  (every game in games { first <= game.contest and belongs_to_contest(draw, game) })
    and (every id in first..draw.contests.size {
      draw.is_band(id) or (is_played(games, id) and is_complete(draw, games, id))
    })
    and every game in games {
      every other in games {
        if game.needs_winner and other.contest == game.contest { other == game }
      }
    }
}

// The game is between entrants of its contest. A knockout game's contest has no others, so its
// winner and its loser are two teams that played it.
pub spec fn belongs_to_contest(draw: Draw, game: Game) -> Bool {
  if game.contest >= draw.contests.size or draw.is_band(game.contest) { return false }
  entrants = draw.contests[game.contest].entrants
  entrants.has(game.home)
    and entrants.has(game.away)
    and (not game.needs_winner or entrants == [game.home, game.away])
}

pub spec fn is_played(games: [Game], contest: Int) -> Bool {
  any game in games { game.contest == contest }
}

// Every two of the contest's entrants have a game in it.
pub spec fn is_complete(draw: Draw, games: [Game], contest: Int) -> Bool {
  entrants = draw.contests.get(contest)?.entrants else []
  every a in 0..entrants.size {
    every b in 0..a {
      any game in games {
        game.contest == contest and is_between(game, entrants[a], entrants[b])
      }
    }
  }
}

// The slot is the loser of a game that's really played in that round.
pub spec fn is_loser_in(games: [Game], round: Int, slot: Slot) -> Bool {
  any game in games {
    game.needs_winner and game.round == round and slot == loser_of(game.contest)
  }
}

// If a place could feed two stages, all of the first one's games come before any of the second's.
pub spec fn no_slot_is_shared(draw: Draw, stages: [Origin], games: [Game]) -> Bool {
  every early in games {
    every late in games {
      every one: Slot {
        every other: Slot {
          if early.stage < late.stage
              and feeds(one, early.stage, stages, games)
              and feeds(other, late.stage, stages, games)
              and (one == other or share_a_place(draw, one, other)) {
            early.round < late.round
          }
        }
      }
    }
  }
}

// Whether rankings could send one finishing place to both slots.
pub spec fn share_a_place(draw: Draw, one: Slot, other: Slot) -> Bool {
  source(one) != source(other)
    and any place: Slot { draw.could_be(one, place) and draw.could_be(other, place) }
}

pub spec fn feeds(slot: Slot, stage: Size, stages: [Origin], games: [Game]) -> Bool {
  (stage < stages.size and stages[stage].entrants.has(slot)) or any game in games {
    game.stage == stage and (game.home == slot or game.away == slot)
  }
}

// No game is played before the games that decide who is in it.
pub spec fn are_decided_in_time(draw: Draw, games: [Game]) -> Bool {
  every game in games {
    is_decided(draw, games, game.home, game.round)
      and is_decided(draw, games, game.away, game.round)
  }
}

// A ranking's place is decided when every group place that it could be is ready.
pub spec fn is_decided(draw: Draw, games: [Game], slot: Slot, round: Int) -> Bool {
  if not draw.is_band(source(slot)) { return is_ready([], games, slot, round) }
  every place in draw.contests[source(slot)].entrants { is_ready([], games, place, round) }
}

// No game of a stage is played before its teams are known, `given` the stage's entrants.
pub spec fn are_in_order(given: [Slot], games: [Game]) -> Bool {
  every game in games {
    is_ready(given, games, game.home, game.round) and is_ready(given, games, game.away, game.round)
  }
}

// Whether the slot's team is known when `round` starts. It's one of those that were `given`, or it
// comes from a contest whose games are all in earlier rounds.
pub spec fn is_ready(given: [Slot], games: [Game], slot: Slot, round: Int) -> Bool {
  slot is :team(_)
    or given.has(slot)
    or (is_played(games, source(slot)) and every game in games {
      if game.contest == source(slot) { game.round < round }
    })
}

// Nobody who could take one of these places has a better group place than anyone above, and
// those with the same group place are in one band.
pub spec fn goes_by_group_place(draw: Draw, finish: [Tier]) -> Bool {
  every at, tier in finish {
    tier.size == 1 and every above in 0..at {
      every high in finish[above] {
        every one: Slot {
          every other: Slot {
            if draw.ranks(high, one) and draw.ranks(tier[0], other) {
              rank_of(one) <= rank_of(other)
                and (rank_of(one) == rank_of(other)) == (source(high) == source(tier[0]))
            }
          }
        }
      }
    }
  }
}

// No round has more games than there are fields.
pub spec fn fit_on(fields: Int, games: [Game]) -> Bool {
  every round: Int { games.count(game => game.round == round) <= fields }
}

// The first game is in the first round, and each of the others is in the same round as the one
// before it, or in the next.
pub spec fn has_no_empty_round(games: [Game]) -> Bool {
  every at, game in games {
    if at == 0 { game.round == 0 } else { 0 <= game.round - games[at - 1].round <= 1 }
  }
}

// `moved` has the same games in the same order, but perhaps in other rounds.
pub spec fn is_retiming(games: [Game], moved: [Game]) -> Bool {
  moved.size == games.size
    and every at, game in games { moved[at] == Game { ..game, round: moved[at].round } }
}

// Whether the two games have to be in different rounds, however many fields there are.
pub spec fn has_to_wait(draw: Draw, timetable: Timetable, game: Game, earlier: Game) -> Bool {
  (timetable.bookings.get(game.stage) is some(booking) and booking.never_beside.has(earlier.stage))
    or not are_apart(draw, game, earlier)
}

// Each game of `moved` is in a later round than the earlier games that it has to wait for.
pub spec fn keeps_waits(plan: Schedule, timetable: Timetable, moved: [Game]) -> Bool {
  moved.size <= plan.games.size and every at in 0..moved.size {
    every earlier in 0..at {
      if has_to_wait(plan.draw, timetable, plan.games[at], plan.games[earlier]) {
        moved[earlier].round < moved[at].round
      }
    }
  }
}

// No game of `moved` is later than it has to be.
pub spec fn is_prompt(plan: Schedule, fields: Int, timetable: Timetable, moved: [Game]) -> Bool {
  moved.size <= plan.games.size and every at in 0..moved.size {
    not could_play(plan, fields, timetable, moved, at, moved[at].round - 1)
  }
}

// Whether the game at `at` could be in `round`. It's due by then, it would overtake no game, and
// those that are in that round leave it a field, and include none that it has to wait for.
pub spec fn could_play(
  plan: Schedule,
  fields: Int,
  timetable: Timetable,
  moved: [Game],
  at: Int,
  round: Int,
) -> Bool {
  0 <= at < plan.games.size
    and at <= moved.size
    and round >= max(0, plan.games[at].round)
    and every earlier in 0..at {
      moved[earlier].round <= round
        and if moved[earlier].round == round {
          at - earlier < fields
            and not has_to_wait(plan.draw, timetable, plan.games[at], plan.games[earlier])
        }
    }
}
