// Merges the stages' games into one list in playing order, and refuses a round that could ask a
// team to play twice. Then fits the rounds to the fields.
import ./compiler { Origin }
import ./draw { Draw, Slot, is_outcome, same_team_is_foreseen }
import ./layout { Game }
import ./rules {
  are_apart, belongs_to_contest, could_play, fit_on, has_no_empty_round, has_to_wait, is_prompt,
  is_retiming, is_safe, keeps_waits,
}
import ./timetable { Timetable }

part lemmas/fields

pub const max_fields = 99

pub type FieldCount = Int where 1 <= it <= max_fields

// `one` and `other` could be the same team, and are due in the same round.
pub data Clash { game: Game, one: Slot, other_game: Game, other: Slot }

// A game's number, as it's printed, is one more than its position in `games`.
pub type Schedule { pub readonly draw: Draw, pub readonly games: List<Game> }
  claim is_safe(@draw, @games)
  claim every at in 1..@games.size { @games[at - 1].round <= @games[at].round }

// Games in the same round keep their order.
pub fn arrange(take draw: Draw, games: [Game]) -> Schedule {
  claim if succeeds {
    is_permutation(result.games, games) and identical(result.draw, old draw)
  }

  ordered = games.sorted_by(game => game.round)
  for at, game in ordered {
    invariant is_safe(draw, ordered[..at])

    keep_apart(draw, game, game.home, game, game.away)
    for earlier in reverse 0..at {
      invariant every seen in earlier..at { are_apart(draw, game, ordered[seen]) }

      other = ordered[earlier]
      if other.round < game.round { break }
      keep_apart(draw, game, game.home, other, other.home)
      keep_apart(draw, game, game.home, other, other.away)
      keep_apart(draw, game, game.away, other, other.home)
      keep_apart(draw, game, game.away, other, other.away)
    }
  }

  Schedule { draw, games: ordered }
}

fn keep_apart(draw: Draw, game: Game, one: Slot, other_game: Game, other: Slot) {
  if draw.may_be_same(one, other) { fail Clash { game, one, other_game, other } }
}

// Takes the games in order. Each joins the round of the one before if it can, or starts the next.
pub fn Schedule.fitted(take self, fields: FieldCount, timetable: Timetable) -> Schedule {
  proved require every game in @games { belongs_to_contest(@draw, game) }

  // Rule 13.
  claim fit_on(fields, result.games) and has_no_empty_round(result.games)

  // Rule 14, of the games.
  claim identical(result.draw, old @draw) and is_retiming(old @games, result.games)

  claim keeps_waits(old self, timetable, result.games)

  // No game moves earlier.
  claim if has_no_empty_round(old @games) {
    every at, game in result.games { game.round >= (old @games)[at].round }
  }

  claim is_prompt(old self, fields, timetable, result.games)

  var games = List<Game>(), round = 0, first_in_round = 0
  for at, game in @games {
    invariant games.size == at and is_retiming(@games[..at], games)
    invariant 0 <= first_in_round <= at <= first_in_round + fields and round >= 0
    invariant first_in_round < at or (at == 0 and round == 0)
    invariant every done in 0..first_in_round { games[done].round < round }
    invariant every done in first_in_round..at { games[done].round == round }
    invariant games.count(each => each.round == round) == at - first_in_round
    invariant every done in 1..at { games[done - 1].round <= games[done].round }
    invariant fit_on(fields, games) and has_no_empty_round(games)
    invariant keeps_waits(self, timetable, games)
    invariant is_prompt(self, fields, timetable, games)
    invariant if has_no_empty_round(@games) {
      every done in 0..at { games[done].round >= @games[done].round }
    }

    playing = @games[first_in_round..at]

    // A spare field never brings a game forward. But the first game always opens the first round,
    // which would otherwise be empty.
    is_too_early = at > 0 and round < game.round
    if playing.size == fields
        or is_too_early
        or playing.any(other => needs_later_round(@draw, timetable, game, other)) {
      prove games[first_in_round].round == round
      prove not could_play(self, fields, timetable, games, at, round)
      round += 1
      first_in_round = at
    }

    prove not could_play(self, fields, timetable, games, at, round - 1)
    games.push(Game { ..game, round })
  }

  Schedule { draw: @draw, games }
}

// Whether `game` has to be in a later round than `earlier`. This covers a game that decides who is
// in it too, since the two could share a team.
fn needs_later_round(draw: Draw, timetable: Timetable, game: Game, earlier: Game) -> Bool {
  claim result == has_to_wait(draw, timetable, game, earlier)

  timetable.bookings[game.stage].never_beside.has(earlier.stage)
    or [game.home, game.away].any(
      side => draw.may_be_same(side, earlier.home) or draw.may_be_same(side, earlier.away)
    )
}

spec fn plays(holders: Map<Slot, Size>, team: Size, game: Game) -> Bool {
  holders.get(game.home) == team or holders.get(game.away) == team
}

// `holders` is any way at all that the games could go.
pub proof fn nobody_plays_twice_in_a_round(
  schedule: Schedule,
  holders: Map<Slot, Size>,
  team: Size,
  first: Size,
  second: Size,
) {
  require is_outcome(schedule.draw, holders), first < second < schedule.games.size
  claim if plays(holders, team, schedule.games[first])
      and plays(holders, team, schedule.games[second]) {
    schedule.games[first].round != schedule.games[second].round
  }

  // The team could be on either side of either game.
  (a, b) = (schedule.games[second], schedule.games[first])
  same_team_is_foreseen(schedule.draw, holders, a.home, b.home)
  same_team_is_foreseen(schedule.draw, holders, a.home, b.away)
  same_team_is_foreseen(schedule.draw, holders, a.away, b.home)
  same_team_is_foreseen(schedule.draw, holders, a.away, b.away)
}

pub proof fn nobody_plays_itself(schedule: Schedule, holders: Map<Slot, Size>, game: Game) {
  require is_outcome(schedule.draw, holders), schedule.games.has(game)
  claim if holders.has(game.home) { holders.get(game.home) != holders.get(game.away) }

  same_team_is_foreseen(schedule.draw, holders, game.home, game.away)
}
