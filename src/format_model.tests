// A slow, plain version of the format language, written from README.md. It works on the printed
// placeholders, and shares only the proved round robin pairings with the compiler.
import ./round_robin

pub data Fixture { round: Int, stage: Text, label: Text, home: Text, away: Text }

// A group, a knockout game, or a ranking's entrants with one group place. `places` has the
// placeholder for each of its ranks.
pub data Contest {
  label: Text,
  is_group: Bool,
  entrants: List<Text>,
  places: List<Text>,
  is_ranking: Bool = false,
}

pub data Round { winners: List<Text>, losers: List<Text> }

pub data Stage {
  name: Text,
  entrants: List<Text>,
  start: Int,
  follows: Set<Text>,               // the stages whose last round it waits for
  never_beside: Set<Text> = Set(),  // those that it waits for even if `fields:` moves their games
  byes: Int = 0,
  length: Int = 0,
  is_group: Bool = false,
  is_ranking: Bool = false,
  rounds: List<Round> = [],
  finish: List<List<Text>> = [],
}

pub data Wait { stage: Text, rounds: Int, is_for_one_game: Bool = false }

// An entry's text, and what it should mean. `mistake` is part of the message that refuses it.
pub data Pick {
  text: Text,
  entrants: List<Text> = [],
  byes: Int = 0,  // the entrants that it names, but that don't exist
  wait: Wait? = none,
  mistake: Text? = none,
}

pub data Line { names: List<Text>, kind: Text, after: List<Text>, picks: List<Pick> }

pub data Refused { phrase: Text }

pub data Format {
  text: Text,
  teams: List<Text>,
  stages: List<Stage> = [],
  contests: List<Contest> = [],
  fixtures: List<Fixture> = [],  // in playing order
  has_fields: Bool = false,
}

pub fn Format.new(team_count: Size) -> Format {
  teams = List.filled_by(team_count, seed => "T{seed + 1}")
  Format { text: "teams: {teams.join(", ")}\n", teams }
}

pub fn nth(place: Int) -> Text {
  endings = ["th", "st", "nd", "rd"]
  "{place}{endings[if place % 10 > 3 or place % 100 / 10 == 1 { 0 } else { place % 10 }]}"
}

pub fn Line.text(self) -> Text {
  after = if @after.is_empty() { "" } else { " after {@after.join(", ")}" }
  "{@names.join(", ")} = {@kind}{after}: {@picks.map(pick => pick.text).join(", ")}\n"
}

pub fn Format.stage(self, name: Str) -> Stage {
  @stages.first_where(stage => stage.name == name) else panic("no such stage")
}

pub fn Format.games_of(self, stage: Str) -> List<Fixture> {
  @fixtures.filter(game => game.stage == stage)
}

pub fn Format.with_line(self, line: Line) -> Format {
  for pick in line.picks {
    if pick.mistake is some(phrase) { fail Refused { phrase } }
  }

  entrants = line.picks.flat_map(pick => pick.entrants)
  for entrant in entrants {
    has_record = @contests.any(contest => contest.is_group and contest.places.has(entrant))
    if line.kind == "ranking" and not has_record {
      fail Refused { phrase: "{entrant} has no group record" }
    }
  }

  for at, entrant in entrants {
    for earlier in entrants[..at] {
      if earlier == entrant { fail Refused { phrase: "{entrant} is listed twice" } }
      if @could_be_same(earlier, entrant) {
        fail Refused { phrase: "{earlier} and {entrant} could be the same team" }
      }
    }
  }

  waits = line.after.map(name => Wait { stage: name, rounds: @stage(name).length })
    + line.picks.filter_map(pick => pick.wait)
  var longer = Format { ..self, text: @text + line.text() }, start = 0, follows = Set<Text>()
  var never_beside = Set<Text>()
  for wait in waits {
    earlier = @stage(wait.stage)
    start = max(start, earlier.start + wait.rounds)
    follows.add_all(earlier.follows)
    if wait.rounds == earlier.length { follows.add(earlier.name) }
    never_beside.add_all(earlier.never_beside)
    if wait.rounds == earlier.length and not wait.is_for_one_game { never_beside.add(earlier.name) }
  }

  there_and_back = line.names + line.names.reversed()
  for name in line.names {
    var stage = Stage { name, entrants: [], start, follows, never_beside }
    for at in 0..entrants.size + line.picks.sum(pick => pick.byes) {
      if there_and_back[at % there_and_back.size] != name { continue }
      if at < entrants.size { stage.entrants.push(entrants[at]) } else { stage.byes += 1 }
    }

    longer.add_stage(stage, line.kind)
  }

  longer.fixtures.sort_by(game => game.round)
  for round in longer.fixtures.chunks_by(game => game.round) {
    newcomers = sides(round.filter(game => line.names.has(game.stage)))
    others = sides(round.filter(game => not line.names.has(game.stage)))
    if newcomers.any(one => others.any(other => longer.could_be_same(one, other))) {
      fail Refused { phrase: "and both play in round {round[0].round + 1}" }
    }
  }

  longer
}

// Round by round, the last games move to the start of the next, until the rest can be played.
pub fn Format.with_fields(self, count: Int) -> Format {
  var fixtures = List<Fixture>(), moved = List<Fixture>(), round = 0
  while fixtures.size < @fixtures.size {
    due = moved + @fixtures.filter(game => game.round == round)
    var kept = min(count, due.size)
    while not @can_share_a_round(due[..kept]) { kept -= 1 }
    fixtures += due[..kept].map(game => Fixture { ..game, round })
    moved = copy due[kept..]
    round += 1
  }

  Format { ..self, text: "{@text}fields: {count}\n", fixtures, has_fields: true }
}

fn Format.can_share_a_round(self, games: [Fixture]) -> Bool {
  for at, game in games {
    for other in games[..at] {
      if @stage(game.stage).never_beside.has(other.stage) { return false }
      for side in [game.home, game.away] {
        if @decides(other, side) { return false }
        if @could_be_same(side, other.home) or @could_be_same(side, other.away) { return false }
      }
    }
  }

  true
}

fn Format.decides(self, game: Fixture, side: Text) -> Bool {
  @unranked(side)
    .any(place => @contests.any(each => each.label == game.label and each.places.has(place)))
}

fn sides(games: [Fixture]) -> List<Text> {
  games.map(game => game.home) + games.map(game => game.away)
}

// Undoes the contests from the last. Whoever took a place could be any of its contest's entrants,
// but can't have taken another of its places.
fn Format.could_be_same(self, one: Text, other: Text) -> Bool {
  var pairs = Set.of([(one, other)])
  for contest in reverse @contests {
    for (a, b) in pairs.keys() {
      (has_a, has_b) = (contest.places.has(a), contest.places.has(b))
      if a == b or not (has_a or has_b) { continue }
      _ = pairs.swap_remove((a, b))
      if has_a and has_b { continue }
      for entrant in contest.entrants {
        pairs.add((entrant, if has_a { b } else { a }))
      }
    }
  }

  pairs.any(((a, b)) => a == b)
}

// The group places that a ranking's place could be. Any other placeholder is just itself.
pub fn Format.unranked(self, place: Text) -> List<Text> {
  @contests.first_where(each => each.is_ranking and each.places.has(place))?.entrants else [place]
}

fn Format.could_be_one_place(self, one: Text, other: Text) -> Bool {
  Set.of(@unranked(one)).has_any(Set.of(@unranked(other))) and @could_be_same(one, other)
}

fn Format.add_stage(edit self, take stage: Stage, kind: Str) {
  entrants = copy stage.entrants
  if kind == "game" and entrants.size > 2 { fail Refused { phrase: "is one game" } }

  if kind == "ranking" {
    @add_ranking(edit stage)
  } else if entrants.size < 2 {
    stage.finish = entrants.map(entrant => [copy entrant])
  } else if kind.ends_with("round robin") {
    @add_group(edit stage, if kind == "round robin" { 1 } else { 2 })
  } else if kind == "playoff" or kind == "game" {
    label = if entrants.size == 2 { copy stage.name } else { "{stage.name} game" }
    lines = if kind == "game" { 2 } else { (entrants.size + stage.byes).round_up(2) }
    round = @add_round(edit stage, label, 0, entrants, lines)
    stage.finish = [round.winners]
    if not round.losers.is_empty() {
      stage.rounds = [round]
      stage.finish.push(round.losers)
    }
  } else {
    stage.finish = @add_bracket(edit stage, kind == "placement", entrants, 0, 1)
  }

  feeding = Set.of(stage.entrants + sides(@games_of(stage.name)))
  for other in @stages {
    if stage.is_ranking or other.is_ranking { continue }
    taken = Set.of(other.entrants + sides(@games_of(other.name)))
    if taken.any(place => feeding.any(each => @could_be_one_place(place, each))) {
      if not stage.follows.has(other.name) {
        fail Refused { phrase: "can't feed both {other.name} and {stage.name}" }
      }

      stage.never_beside.add(other.name)
    }
  }

  @stages.push(stage)
}

fn Format.add_game(edit self, edit stage: Stage, round: Int, label: Str, home: Str, away: Str) {
  @fixtures.push(Fixture { round: stage.start + round, stage: stage.name, label, home, away })
  stage.length = max(stage.length, round + 1)
}

fn Format.add_group(edit self, edit stage: Stage, legs: Int) {
  Stage { name, entrants, .. } = copy stage
  places = List.filled_by(entrants.size, rank => "{nth(rank + 1)} in {name}")
  @contests.push(Contest { label: name, is_group: true, entrants, places })
  for leg in 0..legs {
    first_round = stage.length
    for game in round_robin.pairings(entrants.size) {
      (home, away) = if leg == 0 { (game.home, game.away) } else { (game.away, game.home) }
      @add_game(edit stage, first_round + game.round, name, entrants[home], entrants[away])
    }
  }

  stage.is_group = true
  stage.finish = places.map(place => [copy place])
}

fn Format.add_ranking(edit self, edit stage: Stage) {
  for group_place in 1..=@teams.size {
    entrants = stage.entrants.filter(entrant => entrant.starts_with("{nth(group_place)} in "))
    if entrants.is_empty() { continue }
    places =
      List.filled_by(entrants.size, at => "{nth(stage.finish.size + at + 1)} in {stage.name}")
    @contests.push(Contest {
      label: stage.name,
      is_group: false,
      entrants,
      places,
      is_ranking: true,
    })

    stage.finish += places.map(place => List.filled(1, place))
  }

  stage.is_ranking = true
}

// Draws up a sheet of `lines` seeds, and crosses out each game whose worse seed doesn't exist.
fn Format.add_round(
  edit self,
  edit stage: Stage,
  title: Str,
  round: Int,
  seeds: [Text],
  lines: Int,
) -> Round {
  var result = Round { winners: [], losers: [] }
  for at, home in seeds.first_items(lines / 2) {
    away = seeds.get(lines - 1 - at) else {
      result.winners.push(home)
      continue
    }

    is_only_game = seeds.size == lines / 2 + 1
    label = if is_only_game { "{title}" } else { "{title} {result.losers.size + 1}" }
    places: List<Text> = ["winner of {label}", "loser of {label}"]
    @contests.push(Contest { label, is_group: false, entrants: [home, away], places })
    @add_game(edit stage, round, label, home, away)
    result.winners.push(places[0])
    result.losers.insert(0, places[1])
  }

  result
}

// Returns the finishing order of `seeds`, who are playing for the places from `top` down.
fn Format.add_bracket(
  edit self,
  edit stage: Stage,
  losers_play_on: Bool,
  seeds: [Text],
  round: Int,
  top: Int,
) -> List<List<Text>> {
  if seeds.size == 1 { return [seeds] }

  var lines = 2
  while lines < seeds.size { lines *= 2 }
  title = match (top, lines) {
    (1, 2) => "final"
    (1, 4) => "semifinal"
    (1, 8) => "quarterfinal"
    (1, _) => "round {round + 1} game"
    (_, 2) => "{nth(top)} place game"
    else => "{nth(top)}-{nth(top + seeds.size - 1)} game"
  }

  played = @add_round(edit stage, "{stage.name} {title}", round, seeds, lines)
  if top == 1 { stage.rounds.push(played) }
  lower: List<List<Text>> = if losers_play_on {
    @add_bracket(edit stage, true, played.losers, round + 1, top + lines / 2)
  } else {
    [played.losers]
  }

  @add_bracket(edit stage, losers_play_on, played.winners, round + 1, top) + lower
}
