// The teams and stages that a format has named so far, and the slots that an entry picks from them.
import ./draw { Slot, loser_of, winner_of }
import ./entry { Entry, RoundName, Side, Span }
import ./layout { Game, Layout, Tier, alone }
import ./rules { is_loser_in }
import ./source { key }
import ./timetable { Need }
import ./words { ordinal }

// A mistake, before its line is known.
pub data Refusal { text: Text }

pub data Selection {
  tiers: List<Tier>,
  byes: Size = 0,  // how many of the entrants that it names don't exist
  need: Need? = none,
  note: Text? = none,  // says why, if the entry asked for a place that nobody can fill
}

type Stage { name: Text, layout: Layout }
type Named = stage(Size) | game(stage: Size, Game)

pub type Stages {
  seeds: Map<Text, Size>,
  stages: List<Stage> = [],
  named: Map<Text, Named> = Map(),
}
  claim every _, meaning in @named { is_defined(@stages, meaning) }
  claim every stage in @stages { stage.layout.has_real_losers() }

spec fn is_defined(stages: [Stage], meaning: Named) -> Bool {
  match meaning {
    :stage(stage) => stage < stages.size
    :game(stage, game) =>
      stage < stages.size and game.needs_winner and stages[stage].layout.games.has(game)
  }
}

pub spec fn Stages.count(self) -> Int { @stages.size }

// Whether a stage that waits for `need` can take the slot.
pub spec fn Stages.hands_on(self, slot: Slot, need: Need) -> Bool {
  need.stage < @stages.size and @stages[need.stage].layout.hands_on(slot, need.rounds)
}

// A selection's need covers each of its slots.
pub spec fn Stages.covers(self, selection: Selection) -> Bool {
  every tier in selection.tiers {
    every slot in tier {
      slot is :team(_) or (selection.need is some(need) and @hands_on(slot, need))
    }
  }
}

pub fn Stages.new(teams: [Text]) -> Stages {
  var seeds = Map<Text, Size>()
  for seed, team in teams { seeds[key(team)] = seed }
  Stages { seeds }
}

pub fn Stages.name(self, stage: Size) -> Str { @stages[stage].name }

pub fn Stages.add(edit self, name: Str, layout: Layout) {
  proved require layout.has_real_losers()
  claim @stages == old @stages + [Stage { name, layout }]

  stage = @stages.size
  @stages.push(Stage { name, layout })
  @define(name, :stage(stage))
  for game in layout.games {
    if game.needs_winner and game.label != name { @define(game.label, :game(stage, game)) }
  }
}

fn Stages.define(edit self, name: Str, meaning: Named) {
  proved require is_defined(@stages, meaning)

  if @named.has(key(name)) {
    fail Refusal { text: "there's already a stage or a game called \"{name}\"" }
  }

  @named[key(name)] = meaning
}

fn Stages.find(self, name: Str) -> Size {
  some(:stage(stage)) = @named.get(key(name))
    else fail Refusal { text: "no stage above this line is called \"{name}\"" }

  stage
}

// What it takes to wait for the whole of a stage.
pub fn Stages.all_of(self, name: Str) -> Need {
  stage = @find(name)
  Need { stage, rounds: @stages[stage].layout.round_count }
}

pub fn Stages.select(self, entry: Entry) -> Selection {
  claim if succeeds { @covers(result) }

  // Rule 3. A round's losers each lost a game in the round that's waited for, so none had a bye.
  claim if succeeds and entry is :round(:losers, _, _) {
    every tier in result.tiers {
      every slot in tier {
        result.need is some(need)
          and need.stage < @stages.size
          and is_loser_in(@stages[need.stage].layout.games, need.rounds - 1, slot)
      }
    }
  }

  match entry {
    :team(name) => @team(name)
    :seeds(span) =>
      within(List.filled_by(@seeds.size, seed => alone(:team(seed))), span, "the tournament")
    :places(span, name) => {
      stage = @stages[@find(name)]
      Selection { ..within(stage.layout.finish, span, stage.name), need: @all_of(name) }
    }
    :result(side, name, is_singular) => @result(side, name, is_singular)
    :round(side, round, name) => @round(side, round, @find(name))
  }
}

fn Stages.team(self, name: Str) -> Selection {
  if @seeds.get(key(name)) is some(seed) { return Selection { tiers: [alone(:team(seed))] } }
  stage = if @named.has(key(name)) { name } else { "Group A" }
  fail Refusal { text: "\"{name}\" isn't a team, or a place like \"winner of {stage}\"" }
}

// The part of a finishing order that a span covers. Places past its end are byes.
fn within(finish: [Tier], span: Span, name: Str) -> Selection {
  claim if succeeds {
    every tier in result.tiers { finish.has(tier) }
  }

  teams = finish.sum(tier => tier.size)
  last = span.last else teams
  var tiers = List<Tier>(), bottom = 0
  for tier in finish {
    top = bottom + 1
    bottom += tier.size
    if bottom < span.first or top > last { continue }
    if top < span.first or bottom > last {
      level = "{ordinal(top)} to {ordinal(bottom)}"
      fail Refusal {
        text: "{name} doesn't put {level} in order. Take them together, as \"{level} in {name}\"",
      }
    }

    tiers.push(tier)
  }

  furthest = span.last else span.first
  if furthest <= teams { return Selection { tiers } }
  Selection {
    tiers,
    byes: max(last - max(span.first - 1, teams), 0),
    note: "{name} has {teams.with_noun("team", "teams")}, so nobody is {ordinal(furthest)}",
  }
}

fn Stages.result(self, side: Side, name: Str, is_singular: Bool) -> Selection {
  claim if succeeds { @covers(result) }

  if @named.get(key(name)) is some(:game(stage, game)) {
    slot = if side == :winners { winner_of(game.contest) } else { loser_of(game.contest) }
    need = Need { stage, rounds: game.round + 1, is_for_one_game: true }
    return Selection { tiers: [alone(slot)], need }
  }

  need = @all_of(name)
  finish = @stages[need.stage].layout.finish
  top = finish.first_items(1)
  tiers = if side == :winners { top } else { finish[top.size..] }
  count = tiers.sum(tier => tier.size)
  if is_singular and count > 1 {
    fail Refusal {
      text: "{name} has {count} {side.name}. For all of them, write \"{side.name} of {name}\"",
    }
  }

  if count > 0 { return Selection { tiers, need } }
  Selection { tiers, byes: Int(is_singular), need, note: "{name} has no {side.name}" }
}

fn Stages.round(self, side: Side, round: RoundName, stage: Size) -> Selection {
  claim if succeeds { @covers(result) }

  Stage { name, layout } = @stages[stage]
  advice = "Use a place, like \"1st in {name}\""
  match layout.shape {
    :knockout => {}
    :group => fail Refusal {
      text: "{name} is a round robin, so its rounds knock nobody out. {advice}",
    }
    :ranking => fail Refusal { text: "{name} is a ranking, so it has no rounds. {advice}" }
  }

  // In a stage that isn't played, everyone has a bye.
  if layout.games.is_empty() and side == :winners and round == :numbered(1) {
    return Selection { tiers: layout.finish, need: Need { stage, rounds: layout.round_count } }
  }

  (number, title) = match round {
    :numbered(given) => (Int(given), "round {given}")
    :semifinal => (layout.cuts.size - 1, "semifinal")
    :quarterfinal => (layout.cuts.size - 2, "quarterfinal")
  }

  cut = layout.cuts.get(number - 1)
    else return Selection { tiers: [], note: "{name} has no {title}" }
  Selection {
    tiers: [if side == :winners { cut.winners } else { cut.losers }],
    need: Need { stage, rounds: number },
  }
}
