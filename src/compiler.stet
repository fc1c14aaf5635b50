// Expands a format into a flat list of games.
import ./draw { Draw, Slot }
import ./entry { Entry }
import ./layout { Game, Kind, Tier, delayed, lay_out }
import ./names { Names }
import ./rules { are_games_of, games_delay, games_join, games_reorder }
import ./schedule { Clash, Schedule, arrange }
import ./source { Message }
import ./stages { Refusal, Stages }
import ./syntax { StageLine }
import ./timetable { Need, Timetable }

pub type Tournament {
  pub readonly title: Text?,
  pub readonly names: Names,
  pub readonly schedule: Schedule,
  pub readonly places: List<Tier>,
  pub readonly notes: List<Message>,
}
  // Rule 3. Each side of a game is a listed team, or a place in a contest that's really played.
  claim @schedule.draw.team_count == @names.teams.size
  claim are_games_of(@schedule.draw, 0, @schedule.games)

type Origin { stage: Text, line: Int }

type Compiler {
  draw: Draw,
  names: Names,
  stages: Stages,
  timetable: Timetable,  // numbers the stages in the same order as `stages`
  games: List<Game> = [],
  origins: List<Origin> = [],  // for each contest
  notes: List<Message> = [],
}

spec fn Compiler.is_sound(self) -> Bool {
  @draw.team_count == @names.teams.size and are_games_of(@draw, 0, @games)
}

pub fn compile(file: Str) -> Tournament {
  format = syntax.parse(file)
  teams = format.teams
  var compiler = Compiler {
    draw: Draw(teams.size),
    names: Names(teams),
    stages: Stages(teams),
    timetable: Timetable(),
  }

  for stage in format.stages {
    invariant compiler.is_sound()

    compiler.add_line(stage) catch e { fail Message { line: stage.line, text: e.text } }
  }

  arranged = arrange(compiler.draw, compiler.games) catch e { fail compiler.explain(e) }
  proof games_reorder(compiler.draw, compiler.games, arranged.games)
  var ignored_needs = List<Need>()
  places = compiler.select(format.places, format.places_line, edit ignored_needs) catch e {
    fail Message { line: format.places_line, text: e.text }
  }

  compiler.note_idle_teams(format.teams_line)
  Tournament {
    title: format.title,
    names: compiler.names,
    schedule: arranged,
    places,
    notes: compiler.notes,
  }
}

fn Compiler.add_line(edit self, stage: StageLine) {
  proved require @is_sound()
  claim if succeeds { @is_sound() }

  var needs = stage.after.map(name => @stages.all_of(name))
  entrants = @select(stage.entries, stage.line, edit needs).flat_map(tier => tier)
  for at, share in deal(entrants, stage.names.size) {
    invariant @is_sound()

    name = stage.names[at]
    @add_stage(name, stage.kind, share, needs)
    @origins.grow_to(@draw.contests.size, Origin { stage: name, line: stage.line })
    if share.size < 2 {
      why = if share is [only] { "{@names.placeholder(only)} has a bye" } else { "nobody is in it" }
      @notes.push(Message { line: stage.line, text: "{name} isn't played: {why}" })
    }
  }
}

// Returns the slots that the entries stand for, and adds what they have to wait for to `needs`.
fn Compiler.select(edit self, entries: [Entry], line: Int, edit needs: List<Need>) -> List<Tier> {
  var tiers = List<Tier>()
  for item in entries {
    selection = @stages.select(item)
    tiers += selection.tiers
    if selection.need is some(need) { needs.push(need) }
    if selection.note is some(text) { @notes.push(Message { line, text }) }
  }

  if @draw.find_repeat(tiers.flat_map(tier => tier)) is some((one, other)) {
    first = @names.placeholder(one)
    if one == other { fail Refusal { text: "{first} is listed twice" } }
    fail Refusal { text: "{first} and {@names.placeholder(other)} could be the same team" }
  }

  tiers
}

// Deals the seeds out and back, as in A B B A A B, so that the hands are about equally strong.
fn deal(entrants: [Slot], hand_count: Size) -> List<List<Slot>> {
  var hands = List.filled(hand_count, List<Slot>())
  for at, entrant in entrants {
    step = at % (2 * hand_count)
    hands[min(step, 2 * hand_count - 1 - step)].push(entrant)
  }

  hands
}

fn Compiler.add_stage(edit self, name: Str, kind: Kind, entrants: [Slot], needs: [Need]) {
  proved require @is_sound()
  claim if succeeds { @is_sound() }

  if kind == :game and entrants.size > 2 {
    fail Refusal {
      text: "{name} is one game, but has {entrants.size} teams. Make it a playoff or a knockout",
    }
  }

  laid_out = lay_out(edit @draw, kind, name, entrants)
  @stages.add(name, laid_out)
  @names.learn(laid_out.games)

  // A bracket is fed by its own early rounds too, so their winners aren't free to play elsewhere.
  fed_by = Set.of(entrants).union(sides(laid_out.games))
  start = @timetable.book(fed_by, needs, laid_out.round_count) catch e {
    other = @stages.name(e.stage)
    fail Refusal {
      text: "{@names.placeholder(e.slot)} can't feed both {other} and {name}, which run together. "
        + "If you mean it to, write \"{kind.keyword} after {other}:\"",
    }
  }

  games = delayed(laid_out.games, start)
  proof games_delay(@draw, (old @draw).contests.size, laid_out.games, start, games)
  proof games_join(old @draw, @draw, 0, @games, games)
  @games += games
}

fn sides(games: [Game]) -> Set<Slot> {
  var slots = Set<Slot>()
  for game in games { slots.extend([game.home, game.away]) }
  slots
}

fn Compiler.explain(self, clash: Clash) -> Message {
  Origin { stage, line } = @origins[clash.game.contest]
  other_stage = @origins[clash.other_game.contest].stage
  one = "{@names.placeholder(clash.one)} ({stage})"
  other = "{@names.placeholder(clash.other)} ({other_stage})"
  Message {
    line,
    text: "{one} and {other} could be the same team, and both play in round {clash.game.round + 1}. "
      + "Add \"after {other_stage}\" before the colon",
  }
}

fn Compiler.note_idle_teams(edit self, line: Int) {
  playing = sides(@games)
  for seed, team in @names.teams {
    if not playing.has(:team(seed)) {
      @notes.push(Message { line, text: "there are no games for {team}" })
    }
  }
}
