// Invents formats, and has the plain model say which of them are good.
import random
import ./format_model { Format, Line, Pick, Stage, Wait, nth }

const kinds: List<Text> = [
  "round robin", "double round robin", "knockout", "placement", "playoff", "game",
]

fn side_name(wants_winners: Bool) -> Str {
  if wants_winners { "winner" } else { "loser" }
}

fn whole(stage: Stage) -> Wait { Wait { stage: stage.name, rounds: stage.length } }

fn seeds(format: Format, first: Size, last: Size) -> Pick {
  entrants = between(format.teams, first, last)
  Pick { text: "seeds {first} to {last}", entrants, byes: last - first + 1 - entrants.size }
}

fn between(order: [Text], first: Size, last: Size) -> List<Text> {
  copy order.first_items(last)[min(first - 1, order.size)..]
}

fn places(stage: Stage, first: Size, last: Size?) -> Pick {
  order = stage.finish.flat_map(level => level)
  entrants = between(order, first, last else max(first, order.size))
  is_split = stage.finish.any(
    level => level.any(team => entrants.has(team)) and not level.all(team => entrants.has(team))
  )
  span = match last {
    none => "{nth(first)} to last"
    some(place) if place == first => nth(first)
    some(place) => "{nth(first)} to {nth(place)}"
  }

  Pick {
    text: "{span} in {stage.name}",
    entrants,
    byes: if last is some(place) { place - first + 1 - entrants.size } else { 0 },
    wait: whole(stage),
    mistake: if is_split { "{stage.name} doesn't put" } else { none },
  }
}

fn finishers(stage: Stage, wants_winners: Bool, is_singular: Bool) -> Pick {
  order = stage.finish.flat_map(level => level)
  on_top = stage.finish.first()?.size else 0
  entrants = if wants_winners { order[..on_top] } else { order[on_top..] }
  Pick {
    text: "{side_name(wants_winners)}{if is_singular { "" } else { "s" }} of {stage.name}",
    entrants,
    byes: Int(is_singular and entrants.is_empty()),
    wait: whole(stage),
    mistake: if is_singular and entrants.size > 1 { "For all of them" } else { none },
  }
}

fn of_round(stage: Stage, wants_winners: Bool, title: Str, number: Int) -> Pick {
  text = "{title} {side_name(wants_winners)}s of {stage.name}"
  if stage.is_group {
    return Pick { text, mistake: "{stage.name} is a round robin" }
  }

  if stage.is_ranking { return Pick { text, mistake: "{stage.name} is a ranking" } }
  if wants_winners and title == "round 1" and stage.length == 0 {
    return Pick { text, entrants: stage.entrants, wait: whole(stage) }
  }

  round = stage.rounds.get(number - 1) else return Pick { text }
  Pick {
    text,
    entrants: if wants_winners { round.winners } else { round.losers },
    wait: Wait { stage: stage.name, rounds: number },
  }
}

pub fn random_pick(edit rng: random.Rng, format: Format) -> Pick {
  first = 1 + rng.below(4)
  last = first + rng.below(4)
  stage = rng.choice(format.stages) else {
    if rng.below(3) == 0 { return seeds(format, 1, 4 + rng.below(4)) }
    return Pick { text: "all teams", entrants: format.teams }
  }

  wants_winners = rng.below(3) == 0
  match rng.below(11) {
    0 => seeds(format, first + 3, last + 3)
    1 => {
      team = format.teams[rng.below(format.teams.size)]
      Pick { text: team, entrants: [team] }
    }
    2 => places(stage, first, none)
    3 => places(stage, 1, last)
    4 => places(stage, first, first)
    5 => finishers(stage, wants_winners, rng.below(3) == 0)
    6 => of_round(stage, wants_winners, "round {first}", first)
    7 => of_round(stage, wants_winners, "round 1", 1)
    8 => of_round(stage, wants_winners, "semifinal", stage.rounds.size - 1)
    9 => of_round(stage, wants_winners, "quarterfinal", stage.rounds.size - 2)
    else => {
      game = rng.choice(format.games_of(stage.name).filter(each => each.label != stage.name))
        else return places(stage, first, last)
      text = "{side_name(wants_winners)} of {game.label}"
      Pick {
        text,
        entrants: [text],
        wait: Wait {
          stage: stage.name,
          rounds: game.round - stage.start + 1,
          is_for_one_game: true,
        },
      }
    }
  }
}

// A line to add to a format, which may well have a mistake. Each stage's name begins with its kind.
pub fn random_line(edit rng: random.Rng, format: Format) -> Line {
  count = format.stages.size
  kind = kinds[rng.below(kinds.size)]
  Line {
    names: List.filled_by(1 + rng.below(3) / 2, at => "{kind} #{count}.{at}"),
    kind,
    after: rng.sample(format.stages, min(count, rng.below(6) / 2 * rng.below(2)))
      .map(each => each.name),
    picks: List.filled_by(1 + rng.below(min(3, count + 1)), _ => random_pick(edit rng, format)),
  }
}

// Tries lines at random, and keeps whichever the model accepts.
fn random_plain_format(edit rng: random.Rng) -> Format {
  var format = Format(2 + rng.below(11)), attempts = 0
  while attempts < 16 or format.stages.is_empty() {
    format = format.with_line(random_line(edit rng, format)) catch _ { format }
    attempts += 1
  }

  format
}

// Two to four groups, which often differ in size.
pub fn random_groups(edit rng: random.Rng) -> Format {
  format = Format(4 + rng.below(9))
  kind = kinds[rng.below(2)]
  format.with_line(Line {
    names: List.filled_by(2 + rng.below(3), at => "{kind} #0.{at}"),
    kind,
    after: [],
    picks: [Pick { text: "all teams", entrants: format.teams }],
  })
}

// Like `random_line`, but it's often a ranking, or a stage that takes a few places of tables.
pub fn random_ranked_line(edit rng: random.Rng, format: Format) -> Line {
  var line = random_line(edit rng, format)
  groups = format.stages.filter(stage => stage.is_group)
  rankings = format.stages.filter(stage => stage.is_ranking)
  if rng.below(1 + 3 * rankings.size) == 0 {
    line.kind = "ranking"
    line.names = List.filled_by(1 + rng.below(6) / 5, at => "ranking #{format.stages.size}.{at}")
    if groups.is_empty() or rng.below(5) == 0 { return line }
    line.picks = rng.sample(groups, min(groups.size, 2 + rng.below(3))).map(group => {
      first = 1 + rng.below(3) / 2
      places(group, first, if rng.below(3) == 0 { first + rng.below(2) } else { none })
    })
  } else if rng.below(4) > 0 {
    tables = groups + rankings + rankings + rankings
    for edit pick in line.picks {
      first = 1 + rng.below(4)
      pick = places(tables[rng.below(tables.size)], first, first + rng.below(3))
    }
  }

  line
}

fn random_ranked_format(edit rng: random.Rng) -> Format {
  var format = random_groups(edit rng)
  for _ in 0..10 {
    format = format.with_line(random_ranked_line(edit rng, format)) catch _ { format }
  }

  format
}

pub fn random_format(edit rng: random.Rng, with_rankings: Bool = false) -> Format {
  if with_rankings { random_ranked_format(edit rng) } else { random_plain_format(edit rng) }
}

// Values for `with_rankings`. A slow test is given only a few hundred seeds, so one that covers
// both kinds of format tries several of each from every seed.
pub fn several_of_each_kind(count: Size) -> List<Bool> {
  List.filled(count, false) + List.filled(count, true)
}
