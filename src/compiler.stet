// Expands a format into a flat list of games.
import ./draw { Draw, Slot }
import ./entry { Entry }
import ./layout { Game, Kind, Tier, delayed, lay_out, sides }
import ./names { Names }
import ./rules {
  are_booked, are_decided_in_time, are_distinct, are_games_of, fit_on, has_no_empty_round,
  is_decided, is_played, no_slot_is_shared, pairs_meet, take_turns,
}
import ./schedule { Clash, FieldCount, Schedule, arrange }
import ./source { Message }
import ./stages { Refusal, Stages }
import ./syntax { Format, StageLine }
import ./timetable { Need, Timetable }

pub type Tournament {
  pub readonly title: Text?,
  pub readonly names: Names,
  pub readonly origins: List<Origin>,  // for each stage
  pub readonly fields: FieldCount?,
  pub readonly schedule: Schedule,
  pub readonly places: List<Tier>,
  pub readonly notes: List<Message>,
}
  // Rule 1.
  claim pairs_meet(@origins, @schedule.games)

  // Rule 3. Each side of a game is a listed team, a place in a contest that's really played,
  // or a ranking's place. The claim for rule 5 says that the places behind that are played too.
  claim @schedule.draw.team_count == @names.teams.size
  claim are_games_of(@schedule.draw, 0, @schedule.games)

  // Rule 4.
  claim no_slot_is_shared(@schedule.draw, @origins, @schedule.games)

  // Rule 5.
  claim are_decided_in_time(@schedule.draw, @schedule.games)

  // Rule 13.
  claim if @fields is some(count) {
    fit_on(count, @schedule.games) and has_no_empty_round(@schedule.games)
  }

// What the format asked of a stage.
pub data Origin {
  name: Text,
  line: Int,
  kind: Kind,
  after: List<Text>,
  entrants: List<Slot>,
  byes: Size,
}

fn Origin.advice_to_wait(self, other: Text) -> Text {
  "If you mean it to, write \"{@kind.keyword} after {(@after + [other]).join(", ")}:\""
}

// What a line's entries stand for, and what they have to wait for. `listed` counts the entrants,
// including those that don't exist.
data Lineup { tiers: List<Tier>, listed: Size, needs: List<Need> }

fn Lineup.entrants(self) -> List<Slot> { @tiers.flat_map(tier => tier) }

type Compiler {
  draw: Draw,
  names: Names,
  stages: Stages,
  timetable: Timetable,  // numbers the stages in the same order as `stages`
  games: List<Game> = [],
  origins: List<Origin> = [],  // for each stage
  notes: List<Message> = [],
}

spec fn Compiler.is_sound(self) -> Bool {
  @draw.team_count == @names.teams.size
    and are_games_of(@draw, 0, @games)
    and are_booked(@timetable.bookings, @origins, @games)
    and pairs_meet(@origins, @games)
    and take_turns(@draw, @timetable.bookings)
    and are_decided_in_time(@draw, @games)
    and @stages.count() == @origins.size
    and @needs_are_enough()
}

// Whatever a stage hands on is ready once the rounds that are asked for have been played.
spec fn Compiler.needs_are_enough(self) -> Bool {
  every slot: Slot {
    every need: Need {
      if @stages.hands_on(slot, need) {
        need.stage < @timetable.bookings.size
          and is_decided(@draw, @games, slot, @timetable.bookings[need.stage].start + need.rounds)
      }
    }
  }
}

// A stage with these needs can take each of the slots.
spec fn Compiler.needs_cover(self, slots: [Slot], needs: [Need]) -> Bool {
  every slot in slots {
    slot is :team(_) or any need in needs { @stages.hands_on(slot, need) }
  }
}

spec fn Compiler.have_played(self, slots: [Slot]) -> Bool {
  every slot in slots { is_played(@games, draw.source(slot)) }
}

pub fn compile(format: Format) -> Tournament {
  teams = format.teams
  var compiler = Compiler {
    draw: Draw(teams.size),
    names: Names(teams),
    stages: Stages(teams),
    timetable: Timetable(),
  }

  for stage in format.stages {
    // Each line keeps the rules, so the whole tournament does.
    invariant compiler.is_sound()

    compiler.add_line(stage) catch e { fail Message { line: stage.line, text: e.text } }
  }

  var arranged = arrange(compiler.draw, compiler.games) catch e { fail compiler.explain(e) }
  proof rules.games_reorder(compiler.draw, compiler.games, arranged.games)
  proof rules.pairs_reorder(compiler.origins, compiler.games, arranged.games)
  proof rules.bookings_are_enough(
    compiler.draw, compiler.timetable, compiler.origins, arranged.games,
  )
  proof rules.order_reorder(compiler.draw, compiler.games, arranged.games)

  // Clashes are looked for first, so that the fields don't change which formats are accepted.
  if format.fields is some(fields) {
    spec plan = arranged
    arranged = arranged.fitted(fields, compiler.timetable)
    proof rules.pairs_retime(compiler.origins, plan.games, arranged.games)
    proof schedule.games_retime(plan, arranged.games)
    proof schedule.turns_retime(plan, compiler.timetable, compiler.origins, arranged.games)
    proof schedule.order_retime(plan, compiler.timetable, arranged.games)
  }

  places = compiler.final_places(format.places, format.places_line) catch e {
    fail Message { line: format.places_line, text: e.text }
  }

  compiler.note_idle_teams(format.teams_line)
  Tournament {
    title: format.title,
    names: compiler.names,
    origins: compiler.origins,
    fields: format.fields,
    schedule: arranged,
    places,
    notes: compiler.notes,
  }
}

fn Compiler.add_line(edit self, stage: StageLine) {
  proved require @is_sound()
  claim if succeeds { @is_sound() }

  StageLine { line, kind, after, entries, .. } = stage
  var needs = after.map(name => @stages.all_of(name))
  lineup = @select(entries, line)
  needs += lineup.needs
  entrants = lineup.entrants()
  if kind == :ranking { @check_group_records(entrants) }
  @check_no_repeats(entrants)

  for at, share in deal(entrants, stage.names.size) {
    invariant @is_sound() and @needs_cover(entrants, needs)

    name = stage.names[at]

    // The byes are dealt last, as the worst seeds.
    byes = hand_size(lineup.listed, stage.names.size, at) - share.size
    earlier_contests = @draw.contests.size
    @add_stage(Origin { name, line, kind, after: copy after, entrants: share, byes }, needs)

    // A stage that adds no contest decides nothing.
    if @draw.contests.size == earlier_contests {
      why = match share {
        [] => "nobody is in it"
        [only] => "{@names.placeholder(only)} has a bye"
        else => "all of its teams have byes"
      }

      @notes.push(Message { line, text: "{name} isn't played: {why}" })
    }
  }
}

fn Compiler.select(edit self, entries: [Entry], line: Int) -> Lineup {
  claim if succeeds {
    every tier in result.tiers { @needs_cover(tier, result.needs) }
  }

  var tiers = List<Tier>(), listed: Size = 0, needs = List<Need>()
  for item in entries {
    selection = @stages.select(item)
    tiers += selection.tiers
    listed = Size.of(listed + selection.tiers.sum(tier => tier.size) + selection.byes)
      else fail Refusal { text: "this line has too many entrants to count" }
    if selection.need is some(need) { needs.push(need) }
    if selection.note is some(text) { @notes.push(Message { line, text }) }
  }

  Lineup { tiers, listed, needs }
}

fn Compiler.check_no_repeats(self, entrants: [Slot]) {
  claim if succeeds { are_distinct(entrants) }

  (one, other) = @draw.find_repeat(entrants) else return
  first = @names.placeholder(one)
  if one == other { fail Refusal { text: "{first} is listed twice" } }
  fail Refusal { text: "{first} and {@names.placeholder(other)} could be the same team" }
}

// Only a place in a round robin that's played has a record that a ranking can compare.
fn Compiler.check_group_records(self, entrants: [Slot]) {
  claim if succeeds { @have_played(entrants) }

  var groups = Set<Int>()
  for game in @games {
    invariant every group in groups { is_played(@games, group) }

    if not game.needs_winner { groups.add(game.contest) }
  }

  if entrants.first_where(entrant => not groups.has(draw.source(entrant))) is some(entrant) {
    fail Refusal { text: "{@names.placeholder(entrant)} has no group record" }
  }
}

// Deals the seeds out and back, as in A B B A A B, so that the hands are about equally strong.
fn deal(entrants: [Slot], hand_count: Size) -> List<List<Slot>> {
  claim every hand in result {
    every slot in hand { entrants.has(slot) }
  }

  claim if are_distinct(entrants) {
    every hand in result { are_distinct(hand) }
  }

  var hands = List.filled(hand_count, List<Slot>())
  for at, entrant in entrants {
    invariant every hand in hands {
      every slot in hand { entrants[..at].has(slot) }
    }

    step = at % (2 * hand_count)
    hands[min(step, 2 * hand_count - 1 - step)].push(entrant)
  }

  hands
}

// How many of `count` entrants `deal` would put in one hand.
fn hand_size(count: Size, hand_count: Size, hand: Size) -> Int {
  lap = 2 * hand_count
  2 * (count / lap) + Int(count % lap > hand) + Int(count % lap > lap - 1 - hand)
}

fn Compiler.add_stage(edit self, origin: Origin, needs: [Need]) {
  proved require @is_sound(), are_distinct(origin.entrants), @needs_cover(origin.entrants, needs)
  proved require if origin.kind is :ranking { @have_played(origin.entrants) }
  claim if origin.kind is :ranking { @games == old @games }
  claim every slot: Slot {
    every need: Need {
      if (old @stages).hands_on(slot, need) { @stages.hands_on(slot, need) }
    }
  }

  claim if succeeds { @is_sound() }

  Origin { name, kind, entrants, byes, .. } = origin
  if kind == :game and entrants.size > 2 {
    fail Refusal {
      text: "{name} is one game, but has {entrants.size} teams. Make it a playoff or a knockout",
    }
  }

  laid_out = lay_out(edit @draw, kind, name, entrants, byes)
  @stages.add(name, laid_out)
  @names.learn(name, laid_out)

  fed_by = laid_out.fed_by(entrants)
  proof rules.turns_extend(old @draw, @draw, @timetable.bookings)
  prove every slot in entrants { draw.source(slot) < (old @draw).contests.size }
  prove every slot in fed_by { draw.source(slot) < @draw.contests.size }
  start = @timetable.book(@draw, fed_by, needs, laid_out.round_count) catch e {
    other = @stages.name(e.stage)
    fail Refusal {
      text: "{@names.placeholder(e.slot)} can't feed both {other} and {name}, which run together. "
        + origin.advice_to_wait(other),
    }
  }

  games = delayed(laid_out.games, start, stage: @origins.size)
  proof rules.games_delay(
    @draw,
    (old @draw).contests.size,
    laid_out.games,
    start,
    @origins.size,
    games,
  )
  proof rules.games_join(old @draw, @draw, 0, @games, games)
  proof rules.pairs_join(@origins, @games, origin, laid_out.games, start, games)
  prove every slot in entrants { is_decided(old @draw, @games, slot, start) }
  proof rules.stage_join(
    old @draw,
    @draw,
    @games,
    entrants,
    laid_out.games,
    start,
    @origins.size,
    games,
  )
  @games += games
  @origins.push(origin)
}

fn Compiler.explain(self, clash: Clash) -> Message {
  origin = @origins[clash.game.stage]
  other_stage = @origins[clash.other_game.stage].name
  one = "{@names.placeholder(clash.one)} ({origin.name})"
  other = "{@names.placeholder(clash.other)} ({other_stage})"
  Message {
    line: origin.line,
    text: "{one} and {other} could be the same team, and both play in round {clash.game.round + 1}. "
      + origin.advice_to_wait(other_stage),
  }
}

// Nothing is played after the final places, so they needn't wait for anything.
fn Compiler.final_places(edit self, entries: [Entry], line: Int) -> List<Tier> {
  if entries.is_empty() { return [] }
  lineup = @select(entries, line)
  entrants = lineup.entrants()
  @check_no_repeats(entrants)

  (placed, teams) = (entrants.size, @names.teams.size)
  if placed < teams {
    @notes.push(Message { line, text: "final places are given to {placed} of the {teams} teams" })
  }

  lineup.tiers
}

fn Compiler.note_idle_teams(edit self, line: Int) {
  playing = sides(@games)
  for seed, team in @names.teams {
    if not playing.has(:team(seed)) {
      @notes.push(Message { line, text: "there are no games for {team}" })
    }
  }
}
