// What teams and contests are called, and so what a slot is called until a team fills it.
import ./draw { Slot }
import ./layout { Game }
import ./words { ordinal }

pub data ContestName { text: Text, is_group: Bool }

pub type Names { pub readonly teams: List<Text>, pub readonly contests: Map<Size, ContestName> }

pub fn Names.new(teams: [Text]) -> Names { Names { teams, contests: Map() } }

pub fn Names.learn(edit self, games: [Game]) {
  for game in games {
    @contests[game.contest] = ContestName { text: game.label, is_group: not game.needs_winner }
  }
}

// A format can use this text as an entry, and gets the same slot.
pub fn Names.placeholder(self, slot: Slot) -> Text {
  match slot {
    :team(seed) => @teams[seed]
    :place(contest, rank) => {
      name = @contests[contest]
      if name.is_group { return "{ordinal(rank + 1)} in {name.text}" }
      if rank == 0 { "winner of {name.text}" } else { "loser of {name.text}" }
    }
  }
}
