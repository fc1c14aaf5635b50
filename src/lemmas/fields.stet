// How the rules carry over as the rounds are fitted to the fields.
part of schedule

pub proof fn order_retime(plan: Schedule, timetable: Timetable, moved: [Game]) {
  require is_retiming(plan.games, moved), keeps_waits(plan, timetable, moved)
  require rules.are_games_of(plan.draw, 0, plan.games),
    rules.are_decided_in_time(plan.draw, plan.games)
  claim rules.are_decided_in_time(plan.draw, moved)

  prove every at, game in moved {
    rules.is_decided(plan.draw, moved, game.home, game.round)
      and rules.is_decided(plan.draw, moved, game.away, game.round)
  } by {
    // The same argument goes for each side.
    side_retime(plan, timetable, moved, at, game.home)
    side_retime(plan, timetable, moved, at, game.away)
  }
}

proof fn side_retime(plan: Schedule, timetable: Timetable, moved: [Game], at: Int, side: Slot) {
  require is_retiming(plan.games, moved), keeps_waits(plan, timetable, moved)
  require every game in plan.games { rules.belongs_to_contest(plan.draw, game) }
  require 0 <= at < moved.size, side == plan.games[at].home or side == plan.games[at].away
  require rules.is_decided(plan.draw, plan.games, side, plan.games[at].round)
  claim rules.is_decided(plan.draw, moved, side, moved[at].round)

  // Whoever plays in a game that decides the side could turn out to be that side.
  prove every other, game in plan.games {
    every place: Slot {
      if plan.draw.could_be(side, place) and game.contest == draw.source(place) {
        other < at
          and plan.draw.may_be_same(side, game.home)
          and moved[other].round < moved[at].round
      }
    }
  } by {
    draw.entrant_may_go_through(plan.draw, game.home, place, side)
  }
}

pub proof fn turns_retime(plan: Schedule, timetable: Timetable, stages: [Origin], moved: [Game]) {
  require is_retiming(plan.games, moved), keeps_waits(plan, timetable, moved)
  require rules.are_booked(timetable.bookings, stages, plan.games),
    rules.take_turns(plan.draw, timetable.bookings)
  claim rules.no_slot_is_shared(plan.draw, stages, moved)

  prove every early in moved {
    every late in moved {
      if timetable.bookings[late.stage].comes_after(timetable.bookings, early.stage) {
        early.round < late.round
      }
    }
  }

  prove every game in moved {
    every slot: Slot {
      if rules.feeds(slot, game.stage, stages, moved) {
        timetable.bookings[game.stage].fed_by.has(slot)
      }
    }
  }
}

pub proof fn games_retime(plan: Schedule, moved: [Game]) {
  require rules.are_games_of(plan.draw, 0, plan.games), is_retiming(plan.games, moved)
  claim rules.are_games_of(plan.draw, 0, moved)

  // A game that was listed twice would clash with itself.
  prove every at, game in plan.games {
    every earlier in 0..at { plan.games[earlier] != game }
  }
}
