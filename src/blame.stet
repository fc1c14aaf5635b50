// Picks the line to report when a result comes too early, or a `tie in` line settles nothing.
import ./compiler { Tournament }
import ./draw { Slot }
import ./layout { Game, Kind }
import ./mistakes { Objection }
import ./progress { Progress }
import ./results { ScoreLine, TieLine }
import ./source { Message, key }

// A line that has settled nothing so far. `kind` is that of the stage that it names, if any.
data SpareTie { tie: read TieLine, kind: Kind? }

fn SpareTie.names_ranking(self) -> Bool { @kind is some(:ranking) }

fn SpareTie.names_table(self) -> Bool {
  @kind is some(:round_robin | :double_round_robin | :ranking)
}

fn SpareTie.mistake(self) -> Message { mistakes.settles_nothing(@tie, @names_ranking()) }

fn spare_ties(tournament: Tournament, progress: Progress, ties: [TieLine]) -> List<SpareTie> {
  kinds = Map.of(tournament.origins, stage => (key(stage.name), stage.kind))
  var spare = List<SpareTie>()
  for at, tie in ties {
    if not progress.used_ties.has(at) {
      spare.push(SpareTie { tie, kind: kinds.get(key(tie.group)) })
    }
  }

  spare
}

// The mistake once every result has been taken, if there is one. A ranking's lines come last, since
// one of those may be right, and only waiting for a group whose own line is wrong.
pub fn for_spare_tie(tournament: Tournament, progress: Progress, ties: [TieLine]) -> Message? {
  spare = spare_ties(tournament, progress, ties)
  blamed = spare.first_where(line => not line.names_ranking()) else try spare.first()
  blamed.mistake()
}

// The mistake when a game has a result, though one of its teams isn't known.
pub fn for_early_result(
  tournament: Tournament,
  progress: Progress,
  number: Size,
  score: ScoreLine,
  ties: [TieLine],
) -> Message {
  game = tournament.schedule.games[number - 1]
  if mistyped_tie(tournament, progress, game, ties) is some(line) { return line.mistake() }

  side = if progress.holders.has(game.home) { game.away } else { game.home }
  why: Objection = match tied_places(tournament, progress, side).first() {
    some(place) => :open_tie(place)
    none => :unknown_side(side)
  }

  mistakes.refused_result(tournament.names, number, score, why)
}

// If an open tie holds up the game, finds the first line that may have been meant to settle it. A
// line for another group is left alone, since that group's results may not have been applied yet.
fn mistyped_tie(
  tournament: Tournament,
  progress: Progress,
  game: Game,
  ties: [TieLine],
) -> SpareTie? {
  tied = [game.home, game.away]
    .flat_map(side => tied_places(tournament, progress, side))
    .map(place => key(tournament.names.table_of(place)))
  if tied.is_empty() { return none }

  spare_ties(tournament, progress, ties)
    .first_where(line => tied.has(key(line.tie.group)) or not line.names_table())
}

// The places whose open ties keep a slot from being filled: itself, or group places that it ranks.
fn tied_places(tournament: Tournament, progress: Progress, slot: Slot) -> List<Slot> {
  if progress.is_tied(slot) { return [slot] }
  tournament.schedule.draw.behind(slot).filter(place => progress.is_tied(place))
}
