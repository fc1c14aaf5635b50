// What teams and contests are called, and so what a slot is called until a team fills it.
import ./draw { Slot }
import ./layout { Layout }
import ./words { ordinal }

pub data ContestName {
  text: Text,
  has_table: Bool,
  places_above: Size = 0,  // for a band, how many of its ranking's places come before its own
}

pub type Names { pub readonly teams: List<Text>, pub readonly contests: Map<Size, ContestName> }

pub fn Names.new(teams: [Text]) -> Names { Names { teams, contests: Map() } }

pub fn Names.learn(edit self, stage: Str, layout: Layout) {
  for game in layout.games {
    @contests[game.contest] = ContestName { text: game.label, has_table: not game.needs_winner }
  }

  if layout.shape != :ranking { return }
  for places_above, tier in layout.finish {
    if tier is [:place(band, 0)] {
      @contests[band] = ContestName { text: stage, has_table: true, places_above }
    }
  }
}

// A format can use this text as an entry, and gets the same slot.
pub fn Names.placeholder(self, slot: Slot) -> Text {
  match slot {
    :team(seed) => @teams[seed]
    :place(contest, rank) => {
      name = @contests[contest]
      if name.has_table {
        return "{ordinal(name.places_above + rank + 1)} in {name.text}"
      }

      if rank == 0 { "winner of {name.text}" } else { "loser of {name.text}" }
    }
  }
}

// The name of the group or ranking that a place is in.
pub fn Names.table_of(self, place: Slot) -> Str { @contests[draw.source(place)].text }
