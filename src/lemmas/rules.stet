// How the rules carry over as games are joined, delayed and sorted, and the terms that this needs.
part of rules

// `moved` has the same games, `rounds` later, as part of `stage`.
pub spec fn is_delay(games: [Game], rounds: Int, stage: Int, moved: [Game]) -> Bool {
  moved.size == games.size and every at, game in games {
    moved[at].round == game.round + rounds
      and moved[at].stage == stage
      and moved[at] == Game { ..game, round: moved[at].round, stage: moved[at].stage }
  }
}

pub spec fn are_within(games: [Game], round_count: Int) -> Bool {
  every game in games { 0 <= game.round < round_count }
}

// Each stage's booking lists all that feeds it, and covers all of its rounds. A ranking isn't fed.
pub spec fn are_booked(bookings: [Booking], stages: [Origin], games: [Game]) -> Bool {
  bookings.size == stages.size
    and (every id, stage in stages {
      stage.kind is :ranking or every slot in stage.entrants { bookings[id].fed_by.has(slot) }
    })
    and every game in games {
      game.stage < bookings.size
        and stages[game.stage].kind != :ranking
        and is_booked(bookings[game.stage], game)
    }
}

pub spec fn is_booked(booking: Booking, game: Game) -> Bool {
  booking.start <= game.round < booking.end
    and booking.fed_by.has(game.home)
    and booking.fed_by.has(game.away)
}

// If rankings could send one place to two stages, one is over before the other starts.
pub spec fn take_turns(draw: Draw, bookings: [Booking]) -> Bool {
  opaque

  every at, later in bookings {
    (every slot in later.fed_by { source(slot) < draw.contests.size }) and every earlier in 0..at {
      later.comes_after(bookings, earlier)
        or share_nothing(draw, bookings[earlier].fed_by, later.fed_by)
    }
  }
}

pub spec fn share_nothing(draw: Draw, ones: Set<Slot>, others: Set<Slot>) -> Bool {
  every one in ones {
    every other in others { not share_a_place(draw, one, other) }
  }
}

pub proof fn turns_extend(before: Draw, after: Draw, bookings: [Booking]) {
  require after.extends(before), take_turns(before, bookings)
  claim take_turns(after, bookings)

  prove every slot: Slot {
    every place: Slot {
      if source(slot) < before.contests.size {
        after.could_be(slot, place) == before.could_be(slot, place)
      }
    }
  }
}

pub spec fn are_distinct(slots: [Slot]) -> Bool {
  every at in 0..slots.size {
    every earlier in 0..at { slots[earlier] != slots[at] }
  }
}

pub spec fn all_meet(entrants: [Slot], games: [Game], times: Int) -> Bool {
  every a in 0..entrants.size {
    every b in 0..a {
      games.count(game => is_between(game, entrants[a], entrants[b])) == times
    }
  }
}

pub spec fn are_ready(given: [Slot], games: [Game], slots: [Slot], round: Int) -> Bool {
  every slot in slots { is_ready(given, games, slot, round) }
}

pub proof fn games_join(before: Draw, after: Draw, first: Int, games: [Game], more: [Game]) {
  require after.extends(before), first <= before.contests.size
  require are_games_of(before, first, games), are_games_of(after, before.contests.size, more)
  claim are_games_of(after, first, games + more)
}

pub proof fn games_reorder(draw: Draw, games: [Game], reordered: [Game]) {
  require are_games_of(draw, 0, games), is_permutation(reordered, games)
  claim are_games_of(draw, 0, reordered)
}

pub proof fn games_delay(
  draw: Draw,
  first: Int,
  games: [Game],
  rounds: Int,
  stage: Size,
  moved: [Game],
) {
  require are_games_of(draw, first, games), is_delay(games, rounds, stage, moved)
  claim are_games_of(draw, first, moved)
}

pub proof fn bookings_are_enough(
  draw: Draw,
  timetable: Timetable,
  stages: [Origin],
  games: [Game],
) {
  require are_booked(timetable.bookings, stages, games), take_turns(draw, timetable.bookings)
  claim no_slot_is_shared(draw, stages, games)
}

pub proof fn pairs_join(
  stages: [Origin],
  games: [Game],
  stage: Origin,
  laid_out: [Game],
  start: Int,
  more: [Game],
) {
  require pairs_meet(stages, games), is_delay(laid_out, start, stages.size, more)
  require every game in games { game.stage < stages.size }
  require if stage.kind is :round_robin { all_meet(stage.entrants, laid_out, 1) }
  require if stage.kind is :double_round_robin { all_meet(stage.entrants, laid_out, 2) }
  claim pairs_meet(stages + [stage], games + more)

  prove every a: Slot {
    every b: Slot {
      meetings(games + more, stages.size, a, b) == laid_out.count(game => is_between(game, a, b))
        and every id in 0..stages.size {
          meetings(games + more, id, a, b) == meetings(games, id, a, b)
        }
    }
  }
}

pub proof fn pairs_reorder(stages: [Origin], games: [Game], reordered: [Game]) {
  require pairs_meet(stages, games), is_permutation(reordered, games)
  claim pairs_meet(stages, reordered)
}

// Adding games for new contests makes nothing later.
pub proof fn stays_ready(given: [Slot], games: [Game], more: [Game]) {
  require every game in games {
    every other in more { game.contest < other.contest }
  }

  claim every slot: Slot {
    every round: Int {
      if is_ready(given, games, slot, round) { is_ready(given, games + more, slot, round) }
    }
  }
}

// `inner` are some games among `entrants`, and `moved` are the same games once those are ready.
pub proof fn order_join(
  given: [Slot],
  games: [Game],
  entrants: [Slot],
  inner: [Game],
  start: Int,
  stage: Size,
  moved: [Game],
) {
  require are_in_order(given, games),
    are_in_order(entrants, inner),
    is_delay(inner, start, stage, moved)
  require are_ready(given, games, entrants, start)
  require every game in inner {
    game.round >= 0 and every other in games { other.contest < game.contest }
  }

  claim are_in_order(given, games + moved)
  claim every slot: Slot {
    every round: Int {
      if is_ready(given, games, slot, round) { is_ready(given, games + moved, slot, round) }
    }
  }

  claim every slot: Slot {
    every round: Int {
      if round >= 0 and is_ready(entrants, inner, slot, round) {
        is_ready(given, games + moved, slot, start + round)
      }
    }
  }
}

// The same, for a whole stage that joins the tournament.
pub proof fn stage_join(
  before: Draw,
  after: Draw,
  games: [Game],
  entrants: [Slot],
  inner: [Game],
  start: Int,
  stage: Size,
  moved: [Game],
) {
  require after.extends(before), are_decided_in_time(before, games)
  require are_in_order(entrants, inner), is_delay(inner, start, stage, moved)
  require every slot in entrants { is_decided(before, games, slot, start) }
  require every game in games { game.contest < before.contests.size }
  require every game in inner {
    game.round >= 0 and game.contest >= before.contests.size and not after.is_band(game.contest)
  }

  claim are_decided_in_time(after, games + moved)
  claim every slot: Slot {
    every round: Int {
      if is_decided(before, games, slot, round) { is_decided(after, games + moved, slot, round) }
    }
  }

  claim every slot: Slot {
    every round: Int {
      if round >= 0 and is_ready(entrants, inner, slot, round) {
        is_decided(after, games + moved, slot, start + round)
      }
    }
  }

  stays_ready([], games, moved)

  prove every slot: Slot {
    every round: Int {
      if round >= 0 and is_ready(entrants, inner, slot, round) {
        is_decided(after, games + moved, slot, start + round)
      }
    }
  }
}

pub proof fn order_reorder(draw: Draw, games: [Game], reordered: [Game]) {
  require are_decided_in_time(draw, games), is_permutation(reordered, games)
  claim are_decided_in_time(draw, reordered)
}

pub proof fn pairs_retime(stages: [Origin], games: [Game], moved: [Game]) {
  require pairs_meet(stages, games), is_retiming(games, moved)
  claim pairs_meet(stages, moved)
}
