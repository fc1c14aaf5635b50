// Decides when each stage starts, and stops a slot from feeding two stages that run together.
// Stages are numbered from 0, in the order in which they're booked.
import ./draw { Draw, Slot, source }
import ./rules { share_nothing, take_turns }

// A stage can't start until this many rounds of an earlier one have been played.
pub data Need {
  stage: Size,
  rounds: Size,
  // It takes just one game of the last of those rounds. This matters only with `fields:`, which may
  // split that round, so that the stage can start beside its other games.
  is_for_one_game: Bool = false,
}

// A stage's rounds, as they are without a `fields:` line.
pub data Booking {
  fed_by: Set<Slot>,
  // The stages whose last round it waits for, directly or through others. Only these may be fed by
  // the same slots as it is.
  follows: Set<Size>,
  // Those of them that can't share a round with it, even if `fields:` moves their games later. That
  // leaves out a stage that it takes just one game from, unless a slot feeds both.
  never_beside: Set<Size>,
  start: Int,
  end: Int,  // the round after its last
}

// The stage is over before this one starts, and will be however the rounds are split.
pub spec fn Booking.comes_after(self, bookings: [Booking], stage: Int) -> Bool {
  0 <= stage < bookings.size and bookings[stage].end <= @start and @never_beside.has(stage)
}

// The slot already feeds `stage`, or could through a ranking, and the new stage doesn't wait for
// it.
pub data DoubleFeed { slot: Slot, stage: Size }

pub type Timetable { pub readonly bookings: List<Booking> }
  claim every booking in @bookings {
    every stage in booking.follows {
      stage < @bookings.size and @bookings[stage].end <= booking.start
    }
  }

  claim every booking in @bookings {
    every stage in booking.never_beside { booking.follows.has(stage) }
  }

  // If a slot feeds two stages, one is over before the other starts.
  claim every at, later in @bookings {
    every earlier in 0..at {
      every slot in later.fed_by {
        if @bookings[earlier].fed_by.has(slot) { later.comes_after(@bookings, earlier) }
      }
    }
  }

pub fn Timetable.new() -> Timetable { Timetable { bookings: [] } }

// Returns the stage's first round, which is the earliest that its needs allow.
pub fn Timetable.book(
  edit self,
  draw: Draw,
  fed_by: Set<Slot>,
  needs: [Need],
  round_count: Size,
) -> Int {
  claim if succeeds
      and take_turns(draw, old @bookings)
      and (every slot in fed_by { source(slot) < draw.contests.size }) {
    take_turns(draw, @bookings)
  }

  claim if succeeds {
    @bookings.last() is some(booking)
      and booking.fed_by == fed_by
      and booking.start == result
      and booking.end == result + round_count
      and identical(@bookings, old @bookings + [booking])
  }

  claim if succeeds {
    every need in needs { (old @bookings)[need.stage].start + need.rounds <= result }
  }

  // The needs say when it starts, and which stages it was asked to wait for.
  var start = 0, follows = Set<Size>(), never_beside = Set<Size>()
  for need in needs {
    invariant every stage in follows { stage < @bookings.size and @bookings[stage].end <= start }
    invariant every stage in never_beside { follows.has(stage) }

    needed = @bookings[need.stage]
    ready = needed.start + need.rounds
    start = max(start, ready)
    follows.add_all(needed.follows)
    never_beside.add_all(needed.never_beside)
    if ready == needed.end {
      follows.add(need.stage)
      if not need.is_for_one_game { never_beside.add(need.stage) }
    }
  }

  // It also has to stay clear of any stage that one of its slots feeds. It may have asked for just
  // one game of that stage, in which case the loop above didn't add it to `never_beside`.
  for stage, booking in @bookings {
    invariant every earlier in never_beside { follows.has(earlier) }
    invariant every earlier in 0..stage {
      every slot in fed_by {
        never_beside.has(earlier) or not @bookings[earlier].fed_by.has(slot)
      }
    }

    invariant every earlier in 0..stage {
      never_beside.has(earlier) or share_nothing(draw, @bookings[earlier].fed_by, fed_by)
    }

    if never_beside.has(stage) { continue }
    slot = find_shared(draw, fed_by, booking.fed_by) else continue
    if not follows.has(stage) { fail DoubleFeed { slot, stage } }
    never_beside.add(stage)
  }

  @bookings.push(Booking { fed_by, follows, never_beside, start, end: start + round_count })
  start
}

// Finds a slot that's in both sets, or a group place that rankings could send to both.
fn find_shared(draw: Draw, ones: Set<Slot>, others: Set<Slot>) -> Slot? {
  claim if result is none {
    share_nothing(draw, others, ones) and every slot in ones { not others.has(slot) }
  }

  for slot in ones {
    if others.has(slot) { return slot }
  }

  draw.find_ranked_share(ones, others) else draw.find_ranked_share(others, ones)
}
