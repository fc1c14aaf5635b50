// Decides when each stage starts, and stops a slot from feeding two stages that run together.
// Stages are numbered from 0, in the order in which they're booked.
import ./draw { Draw, Slot, source }
import ./rules { share_nothing, take_turns }

// A stage can't start until this many rounds of an earlier one have been played.
pub data Need { stage: Size, rounds: Size }

pub data Booking {
  fed_by: Set<Slot>,
  follows: Set<Size>,  // the stages that it waits for to the end, directly or through others
  start: Int,
  end: Int,  // the round after its last
}

// The slot already feeds `stage`, or could through a ranking, and the new stage doesn't wait for
// it.
pub data DoubleFeed { slot: Slot, stage: Size }

pub type Timetable { pub readonly bookings: List<Booking> }
  claim every booking in @bookings {
    every stage in booking.follows {
      stage < @bookings.size and @bookings[stage].end <= booking.start
    }
  }

  // If a slot feeds two stages, one is over before the other starts.
  claim every at, later in @bookings {
    every earlier in 0..at {
      every slot in later.fed_by {
        if @bookings[earlier].fed_by.has(slot) { @bookings[earlier].end <= later.start }
      }
    }
  }

pub fn Timetable.new() -> Timetable { Timetable { bookings: [] } }

// Returns the stage's first round, which is the earliest that its needs allow.
pub fn Timetable.book(
  edit self,
  draw: Draw,
  fed_by: Set<Slot>,
  needs: [Need],
  round_count: Size,
) -> Int {
  claim if succeeds
      and take_turns(draw, old @bookings)
      and (every slot in fed_by { source(slot) < draw.contests.size }) {
    take_turns(draw, @bookings)
  }

  claim if succeeds {
    @bookings.last() is some(booking)
      and booking.fed_by == fed_by
      and booking.start == result
      and booking.end == result + round_count
      and identical(@bookings, old @bookings + [booking])
  }

  claim if succeeds {
    every need in needs { (old @bookings)[need.stage].start + need.rounds <= result }
  }

  var start = 0, follows = Set<Size>()
  for need in needs {
    invariant every stage in follows { stage < @bookings.size and @bookings[stage].end <= start }

    needed = @bookings[need.stage]
    ready = needed.start + need.rounds
    start = max(start, ready)
    follows.add_all(needed.follows)
    if ready == needed.end { follows.add(need.stage) }
  }

  for stage, booking in @bookings {
    invariant every earlier in 0..stage {
      every slot in fed_by {
        follows.has(earlier) or not @bookings[earlier].fed_by.has(slot)
      }
    }

    invariant every earlier in 0..stage {
      follows.has(earlier) or share_nothing(draw, @bookings[earlier].fed_by, fed_by)
    }

    if follows.has(stage) { continue }
    for slot in fed_by {
      if booking.fed_by.has(slot) { fail DoubleFeed { slot, stage } }
    }

    ranked = draw.find_ranked_share(fed_by, booking.fed_by)
      else draw.find_ranked_share(booking.fed_by, fed_by)
    if ranked is some(slot) { fail DoubleFeed { slot, stage } }
  }

  @bookings.push(Booking { fed_by, follows, start, end: start + round_count })
  start
}
