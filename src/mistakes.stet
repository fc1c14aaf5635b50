// The words for a line of the results that doesn't fit the fixtures.
import ./draw { Slot }
import ./names { Names }
import ./results { ScoreLine, TieLine }
import ./source { Message }

// Why a game's result can't be taken.
pub type Objection =
  | no_such_game
  | open_tie(place: Slot)
  | unknown_side(Slot)
  | other_teams(home: Text, away: Text)
  | missing_penalties
  | needless_penalties
  | level_penalties

pub fn refused_result(names: Names, number: Size, score: ScoreLine, why: Objection) -> Message {
  text = match why {
    :no_such_game => "there's no game {number}"
    :open_tie(place) =>
      "game {number} can't have a result yet: {names.placeholder(place)} is tied, "
        + "and needs a \"tie in {names.table_of(place)}:\" line"
    :unknown_side(side) => "game {number} can't have a result yet: "
      + "the results don't yet say who is {names.placeholder(side)}"
    :other_teams(home, away) => "game {number} is {home} v {away}, but this line names other teams"
    :missing_penalties =>
      "game {number} needs a winner. Add the shoot-out, like \", 4-3 on penalties\""
    :needless_penalties =>
      "game {number} can't go to penalties, since it isn't a drawn knockout game"
    :level_penalties => "game {number} needs a winner, but its penalties are level too"
  }

  Message { line: score.line, text }
}

pub fn settles_nothing(tie: TieLine, names_ranking: Bool) -> Message {
  text = if names_ranking {
    "the ranking \"{tie.group}\" has no tie between just these teams, "
      + "or still waits for a group's result or \"tie in\" line"
  } else {
    "no finished group called \"{tie.group}\" has a tie between just these teams"
  }

  Message { line: tie.line, text }
}
