// Turns one stage's entrants, best seed first, into its games and its finishing order.
import ./draw { Draw, Slot, loser_of, rank_of, source, winner_of }
import ./round_robin
import ./rules {
  all_meet, are_distinct, are_games_of, are_in_order, are_ready, are_within, goes_by_group_place,
  is_between, is_delay, is_loser_in, is_played, is_ready,
}
import ./words { ordinal }

pub table Kind       | keyword: Str {
  round_robin        | "round robin"
  double_round_robin | "double round robin"
  knockout           | "knockout"
  placement          | "placement"
  playoff            | "playoff"
  game               | "game"
  ranking            | "ranking"
}

pub data Game {
  round: Int,
  label: Text,
  contest: Size,
  home: Slot,
  away: Slot,
  needs_winner: Bool,
  stage: Size = 0,  // set when its stage is added to the tournament
}

// Teams that finish level, such as the losers of two semifinals.
pub type Tier = List<Slot>

// Who goes through a knockout round and who goes out, with the best seed first.
pub data Cut { winners: List<Slot>, losers: List<Slot> }

// How a stage orders its teams. One that isn't played is a knockout in which everyone has a bye,
// whatever its kind, unless it's a ranking.
pub type Shape = knockout | group | ranking

pub data Layout {
  games: List<Game> = [],  // with rounds that count from the stage's own start
  round_count: Size = 0,
  cuts: List<Cut> = [],  // one for each round on the way to first place
  finish: List<Tier> = [],
  shape: Shape = :knockout,
}

// The slots that the stage uses up, so that no stage that runs beside it can have them.
pub fn Layout.fed_by(self, entrants: [Slot]) -> Set<Slot> {
  match @shape {
    // A bracket is fed by its own early rounds too, so their winners aren't free to play elsewhere.
    :knockout | :group => Set.of(entrants).union(sides(@games))
    :ranking => Set()  // Being ranked doesn't use a place up.
  }
}

pub fn sides(games: [Game]) -> Set<Slot> {
  claim every game in games { result.has(game.home) and result.has(game.away) }
  claim every slot in result {
    any game in games { slot == game.home or slot == game.away }
  }

  var slots = Set<Slot>()
  for game in games { slots.extend([game.home, game.away]) }
  slots
}

// Whether a later stage can take the slot from this one, after this many of its rounds.
pub spec fn Layout.hands_on(self, slot: Slot, rounds: Int) -> Bool {
  (rounds == @round_count and any tier in @finish { tier.has(slot) })
    or (0 < rounds <= @cuts.size
      and (@cuts[rounds - 1].winners.has(slot) or @cuts[rounds - 1].losers.has(slot)))
    or any game in @games {
      game.needs_winner and game.contest == source(slot) and rounds == game.round + 1
    }
}

// Whoever goes out in a round lost one of that round's games.
pub spec fn Layout.has_real_losers(self) -> Bool {
  every round, cut in @cuts {
    every slot in cut.losers { is_loser_in(@games, round, slot) }
  }
}

spec fn Layout.cuts_are_ready(self, entrants: [Slot]) -> Bool {
  every round, cut in @cuts {
    are_ready(entrants, @games, cut.winners, round + 1)
      and are_ready(entrants, @games, cut.losers, round + 1)
  }
}

spec fn Layout.finish_is_ready(self, entrants: [Slot], round: Int) -> Bool {
  every tier in @finish { are_ready(entrants, @games, tier, round) }
}

// No game, cut or place comes before the games that decide it.
spec fn Layout.is_timely(self, entrants: [Slot]) -> Bool {
  are_in_order(entrants, @games)
    and @cuts_are_ready(entrants)
    and @finish_is_ready(entrants, @round_count)
}

// The slot is a ranking's place that only `entrants` could take.
pub spec fn is_ranked_from(draw: Draw, entrants: [Slot], slot: Slot) -> Bool {
  draw.is_band(source(slot))
    and every place in draw.contests[source(slot)].entrants { entrants.has(place) }
}

// `byes` counts the entrants that were listed but don't exist. Only a playoff needs to know, since
// a bracket or a group works out its byes from its size.
pub fn lay_out(edit draw: Draw, kind: Kind, name: Str, entrants: [Slot], byes: Size = 0) -> Layout {
  claim draw.extends(old draw) and are_games_of(draw, (old draw).contests.size, result.games)

  claim are_within(result.games, result.round_count)
  claim result.has_real_losers()
  claim are_in_order(entrants, result.games)
  claim every slot: Slot {
    every rounds: Size {
      if result.hands_on(slot, rounds) {
        if kind is :ranking {
          is_ranked_from(draw, entrants, slot)
        } else {
          is_ready(entrants, result.games, slot, rounds)
        }
      }
    }
  }

  claim (result.shape is :ranking) == (kind is :ranking)
  claim if kind is :ranking { result.games.is_empty() }
  claim if kind is :round_robin and are_distinct(entrants) { all_meet(entrants, result.games, 1) }
  claim if kind is :double_round_robin and are_distinct(entrants) {
    all_meet(entrants, result.games, 2)
  }

  if entrants.size < 2 and kind != :ranking {
    return Layout { finish: entrants.map(slot => alone(slot)) }
  }

  match kind {
    :round_robin => group(edit draw, name, entrants, legs: 1)
    :double_round_robin => group(edit draw, name, entrants, legs: 2)
    :knockout => bracket(edit draw, name, entrants, losers_play_on: false)
    :placement => bracket(edit draw, name, entrants, losers_play_on: true)
    :playoff => playoff(edit draw, name, entrants, survivors: (entrants.size + byes).ceil_div(2))
    :game => playoff(edit draw, name, entrants, survivors: entrants.size.ceil_div(2))
    :ranking => ranking(edit draw, entrants)
  }
}

pub fn alone(slot: Slot) -> Tier { [slot] }

fn group(edit draw: Draw, name: Str, entrants: [Slot], legs: Size) -> Layout {
  proved require entrants.size >= 2, 1 <= legs <= 2
  claim result.is_timely(entrants)
  claim are_within(result.games, result.round_count)
  claim if are_distinct(entrants) { all_meet(entrants, result.games, legs) }
  claim draw.extends(old draw) and are_games_of(draw, (old draw).contests.size, result.games)

  // allow(slow-guard): adding a contest visits every slot anyway
  contest = draw.add_contest(entrants)
  leg_length = round_robin.round_count(entrants.size)
  pairings = round_robin.pairings(entrants.size)
  var games = pairings.map(pairing => Game {
    round: pairing.round,
    label: name,
    contest,
    home: entrants[pairing.home],
    away: entrants[pairing.away],
    needs_winner: false,
  })

  prove if are_distinct(entrants) { all_meet(entrants, games, 1) } by {
    prove every a in 0..entrants.size {
      every b in 0..a {
        games.count(game => is_between(game, entrants[a], entrants[b]))
          == pairings.count(pairing => round_robin.is_between(pairing, a, b))
      }
    }
  }

  prove every a in 0..entrants.size {
    every b in 0..a {
      (any pairing in pairings { round_robin.is_between(pairing, a, b) })
        and any game in games { is_between(game, entrants[a], entrants[b]) }
    }
  }

  if legs == 2 {
    games += games.map(game => Game {
      ..game,
      round: game.round + leg_length,
      home: game.away,
      away: game.home,
    })
  }

  finish = List.filled_by(entrants.size, rank => alone(:place(contest, rank)))
  Layout { games, round_count: legs * leg_length, finish, shape: :group }
}

// Group place comes first, so the format alone says which of the places each band has.
fn ranking(edit draw: Draw, entrants: [Slot]) -> Layout {
  spec first = (old draw).contests.size
  claim draw.extends(old draw) and are_games_of(draw, first, result.games)
  claim result.games.is_empty() and result.cuts.is_empty()
  claim every tier in result.finish {
    every slot in tier { is_ranked_from(draw, entrants, slot) }
  }

  // Rule 11, among teams with different group places.
  claim goes_by_group_place(draw, result.finish)

  var finish = List<Tier>()
  worst = entrants.map(rank_of).max() else 0
  for group_place in 0..worst + 1 {
    invariant every tier in finish {
      every slot in tier { is_ranked_from(draw, entrants, slot) }
    }

    invariant goes_by_group_place(draw, finish)
    invariant every tier in finish {
      every slot in tier {
        every place: Slot {
          if draw.ranks(slot, place) { rank_of(place) < group_place }
        }
      }
    }

    band = entrants.filter(entrant => rank_of(entrant) == group_place)
    if band.is_empty() { continue }

    // allow(slow-guard): adding a contest visits every slot anyway
    contest = draw.add_contest(band, is_band: true)
    finish += List.filled_by(band.size, rank => alone(:place(contest, rank)))
  }

  Layout { finish, shape: :ranking }
}

// Plays just enough games to leave `survivors` teams. The best seeds have the byes, and the best of
// the rest plays the worst. The games become the draw's last contests.
fn cut_to(edit draw: Draw, entrants: [Slot], survivors: Size) -> Cut {
  require survivors <= entrants.size <= 2 * survivors

  claim draw.extends(old draw)
  claim every id in (old draw).contests.size..draw.contests.size {
    draw.contests[id].entrants.size == 2 and not draw.is_band(id)
  }

  // There's one game, and one loser, for each team that has to go out. A bye adds neither.
  claim draw.contests.size - (old draw).contests.size == entrants.size - survivors
  claim result.losers.size == entrants.size - survivors and result.winners.size == survivors

  // Each loser lost a game of its own, between two of the entrants.
  claim every at, loser in result.losers {
    loser is :place(id, 1)
      and id == draw.contests.size - 1 - at
      and draw.contests[id].entrants == [entrants[survivors - 1 - at], entrants[survivors + at]]
  }

  // The others who go through are those games' winners.
  claim every seed in 2 * survivors - entrants.size..survivors {
    result.winners[seed] is :place(id, 0) and id == draw.contests.size - survivors + seed
  }

  claim every id in (old draw).contests.size..draw.contests.size {
    every side in draw.contests[id].entrants { entrants.has(side) }
  }

  // A team with a bye goes through as itself.
  claim every seed in 0..2 * survivors - entrants.size { result.winners[seed] == entrants[seed] }

  game_count = entrants.size - survivors
  byes = survivors - game_count
  first = draw.contests.size
  for at in 0..game_count {
    invariant draw.contests.size == first + at and draw.extends(old draw)
    invariant every id in first..first + at {
      draw.contests[id].entrants
        == [entrants[byes + id - first], entrants[entrants.size - 1 - (id - first)]]
    }

    // allow(slow-guard): adding a contest visits every slot anyway
    _ = draw.add_contest([entrants[byes + at], entrants[entrants.size - 1 - at]])
  }

  Cut {
    winners: entrants[..byes] + List.filled_by(game_count, at => winner_of(first + at)),
    losers: List.filled_by(game_count, at => loser_of(first + game_count - 1 - at)),
  }
}

// A game for each contest from `first` on. If there are several, their labels are numbered.
fn knockout_games(draw: Draw, first: Size, round: Int, label: Str) -> List<Game> {
  proved require first <= draw.contests.size
  proved require every id in first..draw.contests.size {
    draw.contests[id].entrants.size == 2 and not draw.is_band(id)
  }

  claim are_games_of(draw, first, result) and every game in result { game.round == round }

  count = draw.contests.size - first
  games = List.filled_by(count, at => Game {
    round,
    label: if count == 1 { "{label}" } else { "{label} {at + 1}" },
    contest: first + at,
    home: draw.contests[first + at].entrants[0],
    away: draw.contests[first + at].entrants[1],
    needs_winner: true,
  })

  games
}

fn Layout.add_round(
  edit self,
  edit draw: Draw,
  label: Str,
  entrants: [Slot],
  survivors: Size,
) -> Cut {
  spec size = (old self).games.size
  claim draw.extends(old draw)
    and @games.size >= size
    and @games == (old self).games + @games[size..]
  claim are_games_of(draw, (old draw).contests.size, @games[size..])
  claim @round_count == old @round_count + 1
    and @cuts == old @cuts + [result]
    and @finish == old @finish
  claim every game in @games[size..] { entrants.has(game.home) and entrants.has(game.away) }
  claim every slot in result.winners + result.losers {
    entrants.has(slot) or is_played(@games[size..], source(slot))
  }

  claim every game in @games[size..] { game.round == old @round_count }
  claim every slot in result.losers { is_loser_in(@games, old @round_count, slot) }
  claim result.winners.size == survivors and result.losers.size == entrants.size - survivors

  first = draw.contests.size
  cut = cut_to(edit draw, entrants, survivors)
  @games += knockout_games(draw, first, @round_count, label)
  @round_count += 1
  @cuts.push(cut)
  cut
}

fn playoff(edit draw: Draw, name: Str, entrants: [Slot], survivors: Size) -> Layout {
  claim draw.extends(old draw) and are_games_of(draw, (old draw).contests.size, result.games)
  claim are_within(result.games, result.round_count)
  claim result.is_timely(entrants)

  if entrants.size <= survivors { return Layout { finish: [entrants] } }

  var layout = Layout {}
  label = if entrants.size == 2 { "{name}" } else { "{name} game" }
  cut = layout.add_round(edit draw, label, entrants, survivors)
  layout.finish = [cut.winners, cut.losers]
  layout
}

// `top_place` is the place in the stage that this bracket's winner takes.
fn bracket(
  edit draw: Draw,
  name: Str,
  entrants: [Slot],
  losers_play_on: Bool,
  top_place: Int = 1,
) -> Layout {
  spec first = (old draw).contests.size
  claim draw.extends(old draw) and are_games_of(draw, first, result.games)
  claim result.is_timely(entrants) and result.has_real_losers() and result.shape is :knockout
  claim result.round_count == depth(entrants.size) and are_within(result.games, result.round_count)

  var layout = Layout {}, left = copy entrants
  while left.size > 1 {
    invariant draw.extends(old draw) and are_games_of(draw, first, layout.games)
    invariant layout.round_count + depth(left.size) == depth(entrants.size)
    invariant are_within(layout.games, depth(entrants.size))
    invariant layout.cuts.size == layout.round_count and layout.has_real_losers()
    invariant are_in_order(entrants, layout.games) and layout.cuts_are_ready(entrants)
    invariant layout.finish_is_ready(entrants, depth(entrants.size))
    invariant are_ready(entrants, layout.games, left, layout.round_count)

    spec earlier = layout.games
    title = round_title(layout.round_count, left.size, top_place)
    cut = layout.add_round(edit draw, "{name} {title}", left, power_of_two_below(left.size))
    proof rules.stays_ready(entrants, earlier, layout.games[earlier.size..])
    prove are_ready(entrants, layout.games, cut.losers, layout.round_count)
    prove layout.cuts_are_ready(entrants)
    if losers_play_on {
      spec upper = draw

      // The losers are no more than the winners, so they finish no later.
      proof depth_grows(cut.losers.size, cut.winners.size)
      lower = bracket(edit draw, name, cut.losers, true, top_place + cut.winners.size)
      lower_games = delayed(lower.games, layout.round_count)
      proof rules.games_delay(
        draw,
        upper.contests.size,
        lower.games,
        layout.round_count,
        0,
        lower_games,
      )
      proof rules.games_join(upper, draw, first, layout.games, lower_games)
      proof rules.order_join(
        entrants,
        layout.games,
        cut.losers,
        lower.games,
        layout.round_count,
        0,
        lower_games,
      )
      layout.games += lower_games
      layout.finish = lower.finish + layout.finish
    } else {
      layout.finish.insert(0, cut.losers)
    }

    left = cut.winners
  }

  layout.finish.insert(0, left)
  layout
}

pub fn delayed(games: [Game], rounds: Int, stage: Size = 0) -> List<Game> {
  claim is_delay(games, rounds, stage, result)

  games.map(game => Game { ..game, round: game.round + rounds, stage })
}

// The number of rounds that a bracket needs.
spec fn depth(teams: Int) -> Int {
  claim result >= 0
  decreases teams

  if teams <= 1 { 0 } else { 1 + depth((teams + 1) / 2) }
}

proof fn depth_grows(fewer: Int, more: Int) {
  require fewer <= more
  claim depth(fewer) <= depth(more)
  decreases more

  if fewer > 1 { depth_grows((fewer + 1) / 2, (more + 1) / 2) }
}

fn power_of_two_below(limit: Size) -> Size {
  claim if limit > 1 {
    result < limit <= 2 * result and depth(limit) == depth(result) + 1
  }

  var power = 1
  while power * 2 < limit {
    invariant every teams in power + 1..=2 * power { depth(teams) == depth(power) + 1 }

    power *= 2
  }

  power
}

fn round_title(round: Int, teams: Size, top_place: Int) -> Text {
  if top_place > 1 {
    top = ordinal(top_place)
    return if teams == 2 {
      "{top} place game"
    } else {
      "{top}-{ordinal(top_place + teams - 1)} game"
    }
  }

  match teams {
    2 => "final"
    3..=4 => "semifinal"
    5..=8 => "quarterfinal"
    else => "round {round + 1} game"
  }
}
