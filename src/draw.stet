// How teams flow through a tournament, before anyone knows who will win.
//
// A contest takes in some teams and puts them in order. It's a knockout game, whose ranks are its
// winner and its loser, a whole round robin, or a band. A band is the part of a ranking that has
// one group place, such as the runners-up, and has no games. A slot stands for one team: either a
// team by its seed, or whoever takes a rank in a contest. There is no slot for a bye. Everything
// counts from 0.
import ./rules { are_distinct }

pub type Slot = team(Size) | place(contest: Size, rank: Size)

pub fn winner_of(contest: Size) -> Slot { :place(contest, 0) }
pub fn loser_of(contest: Size) -> Slot { :place(contest, 1) }

// The contest that fills a slot. The teams themselves come before every contest.
pub fn source(slot: Slot) -> Int {
  match slot {
    :team(_) => -1
    :place(contest, _) => contest
  }
}

// A slot's position among those that have the same source.
pub fn rank_of(slot: Slot) -> Size {
  match slot {
    :team(seed) => seed
    :place(_, rank) => rank
  }
}

pub type Contest {
  pub readonly entrants: List<Slot>,
  pub readonly is_band: Bool,
  may_include: Set<Slot>,  // the earlier slots whose team could be one of the entrants
}

pub type Draw {
  pub readonly team_count: Size,
  pub readonly contests: List<Contest>,
  pub readonly slots: List<Slot>,
}
  // There's a slot for each team, and one for each entrant of a contest to finish in.
  claim every slot: Slot { @slots.has(slot) == is_slot(@team_count, @contests, slot) }
  claim every slot in @slots { source(slot) < @contests.size }
  claim every id, contest in @contests {
    every entrant in contest.entrants { @slots.has(entrant) and source(entrant) < id }
  }
  claim every id, contest in @contests {
    every entrant in contest.entrants {
      every slot in @slots {
        if source(slot) < id and overlap(@contests, entrant, slot) { contest.may_include.has(slot) }
      }
    }
  }
  // A band has no games to show that its entrants are different teams.
  claim every contest in @contests {
    if contest.is_band { are_apart(@contests, contest.entrants) }
  }

spec fn are_apart(contests: [Contest], slots: [Slot]) -> Bool {
  every at in 0..slots.size {
    every earlier in 0..at { not overlap(contests, slots[earlier], slots[at]) }
  }
}

spec fn is_slot(team_count: Int, contests: [Contest], slot: Slot) -> Bool {
  match slot {
    :team(seed) => seed < team_count
    :place(id, rank) => id < contests.size and rank < contests[id].entrants.size
  }
}

// Whether this draw is `earlier`, with perhaps some more contests.
pub spec fn Draw.extends(self, earlier: Draw) -> Bool {
  @team_count == earlier.team_count
    and @contests.size >= earlier.contests.size
    and every id, contest in earlier.contests {
      @contests[id].entrants == contest.entrants and @contests[id].is_band == contest.is_band
    }
}

pub spec fn Draw.is_band(self, contest: Int) -> Bool {
  0 <= contest < @contests.size and @contests[contest].is_band
}

// Whether `slot` is a ranking's place that could go to the group place `place`.
pub spec fn Draw.ranks(self, slot: Slot, place: Slot) -> Bool {
  @is_band(source(slot)) and @contests[source(slot)].entrants.has(place)
}

// Whether some results would fill `slot` from the finishing place `place`.
pub spec fn Draw.could_be(self, slot: Slot, place: Slot) -> Bool {
  if @is_band(source(slot)) { @ranks(slot, place) } else { slot == place }
}

pub fn Draw.new(teams: Size) -> Draw {
  Draw { team_count: teams, contests: [], slots: List.filled_by(teams, seed => Slot.team(seed)) }
}

fn overlap(contests: [Contest], a: Slot, b: Slot) -> Bool {
  if source(a) == source(b) { return a == b }
  if source(a) > source(b) {
    contests[source(a)].may_include.has(b)
  } else {
    contests[source(b)].may_include.has(a)
  }
}

// Whether some results could put the same team in both slots.
pub fn Draw.may_be_same(self, a: Slot, b: Slot) -> Bool { overlap(@contests, a, b) }

// Returns the new contest's id.
pub fn Draw.add_contest(edit self, entrants: [Slot], is_band: Bool = false) -> Size {
  require entrants.all(entrant => @slots.has(entrant))
  require not is_band or @find_repeat(entrants) is none
  claim result == (old @contests).size and @contests.size == result + 1
  claim @contests[result].entrants == entrants and @contests[result].is_band == is_band
  claim @extends(old self)

  id = @contests.size
  may_include = Set.of(@slots.filter(slot => entrants.any(entrant => @may_be_same(entrant, slot))))
  @contests.push(Contest { entrants, is_band, may_include })
  places = List.filled_by(entrants.size, rank => Slot.place(id, rank))
  prove every slot: Slot {
    if slot is :place(contest, rank) and contest == id and rank < entrants.size {
      places[rank] == slot
    }
  }

  @slots += places
  id
}

// Finds two slots of a list that could be the same team.
pub fn Draw.find_repeat(self, slots: [Slot]) -> (Slot, Slot)? {
  claim if result is none { are_distinct(slots) and are_apart(@contests, slots) }

  for at, slot in slots {
    for earlier in slots[..at] {
      if @may_be_same(earlier, slot) { return (earlier, slot) }
    }
  }

  none
}

// The band that fills a slot, if it's a ranking's place.
pub fn Draw.band_of(self, slot: Slot) -> Size? {
  :place(id, _) = slot else return none
  if (try @contests.get(id)).is_band { id } else { none }
}

// The group places that a ranking's place could be. Any other slot is just itself.
pub fn Draw.behind(self, slot: Slot) -> List<Slot> {
  claim every place: Slot { result.has(place) == @could_be(slot, place) }

  if @band_of(slot) is some(band) { @contests[band].entrants } else { [slot] }
}

// Finds a group place that could reach `ones` through a ranking, and `others` by another way. Two
// places of one band never hold the same team, but two rankings may settle a tie differently.
pub fn Draw.find_ranked_share(self, ones: Set<Slot>, others: Set<Slot>) -> Slot? {
  claim if result is none {
    every one in ones {
      every other in others {
        every place: Slot {
          if @ranks(one, place) and source(one) != source(other) { not @could_be(other, place) }
        }
      }
    }
  }

  bands = Set.of(ones.filter_map(slot => @band_of(slot)))
  prove every one in ones {
    if one is :place(id, _) and @is_band(id) { @band_of(one) == id and bands.has(id) }
  }

  for band in bands {
    if @find_entrant_elsewhere(band, others) is some(place) { return place }
  }

  none
}

// Finds an entrant of a band that could reach one of `slots` without going through that band.
fn Draw.find_entrant_elsewhere(self, band: Size, slots: Set<Slot>) -> Slot? {
  claim if result is none {
    every slot in slots {
      source(slot) == band or every place in @contests[band].entrants { not @could_be(slot, place) }
    }
  }

  ranked = Set.of(@contests[band].entrants)
  for slot in slots {
    if source(slot) == band { continue }
    if @behind(slot).first_where(place => ranked.has(place)) is some(place) { return place }
  }

  none
}

// Whether a tournament could have gone this way so far: each place that's filled went to one of its
// contest's entrants, and no team took two places in one contest.
pub spec fn is_outcome(draw: Draw, holders: Map<Slot, Size>) -> Bool {
  every slot, team in holders {
    draw.slots.has(slot) and match slot {
      :team(seed) => team == seed
      :place(id, _) => id < draw.contests.size
        and (any entrant in draw.contests[id].entrants { holders.get(entrant) == team })
        and every other, holder in holders {
          if source(other) == id and holder == team { other == slot }
        }
    }
  }
}

// However the games go, `may_be_same` never misses two slots that end up with the same team.
pub proof fn same_team_is_foreseen(draw: Draw, holders: Map<Slot, Size>, a: Slot, b: Slot) {
  require is_outcome(draw, holders)
  claim if holders.has(a) and holders.get(a) == holders.get(b) { draw.may_be_same(a, b) }
  decreases source(a) + source(b) + 2

  if holders.has(a) and holders.get(a) == holders.get(b) and source(a) != source(b) {
    (later, earlier) = if source(a) > source(b) { (a, b) } else { (b, a) }
    entrants = draw.contests[source(later)].entrants
    if entrants.first_where(each => holders.get(each) == holders.get(later)) is some(entrant) {
      same_team_is_foreseen(draw, holders, entrant, earlier)
    }
  }
}

// Any entrant of a contest could take one of its places, and so a ranking's place that it leads to.
pub proof fn entrant_may_go_through(draw: Draw, entrant: Slot, place: Slot, slot: Slot) {
  claim if draw.contests.get(source(place)) is some(contest)
      and contest.entrants.has(entrant)
      and draw.could_be(slot, place) {
    draw.may_be_same(place, entrant) and draw.may_be_same(slot, entrant)
  }
}
