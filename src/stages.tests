import ./draw { Draw }
import ./layout { Kind, lay_out }
import ./names { Names }

// Five teams in a knockout, whose contests are 4 v 5, two semifinals and the final, and then three
// others in a group.
fn select(text: Str) -> Selection {
  var draw = Draw(8), stages = Stages(["a", "b", "c", "d", "e", "f", "g", "h"])
  teams = copy draw.slots
  stages.add("Cup", lay_out(edit draw, :knockout, "Cup", teams[..5]))
  stages.add("Group", lay_out(edit draw, :round_robin, "Group", teams[5..]))
  stages.select(entry.parse(text))
}

fn slots(text: Str) -> List<Slot> { select(text).tiers.flat_map(tier => tier) }

fn refusal(text: Str) -> Text {
  _ = select(text) catch e { return e.text }
  "none"
}

test "each kind of entry" {
  expect slots("B") == [:team(1)]
  expect slots("seeds 7 to last") == [:team(6), :team(7)]
  expect slots("2nd to 3rd in group") == [:place(4, 1), :place(4, 2)]
  expect slots("winner of Cup") == [winner_of(3)]
  expect slots("losers of Cup") == [loser_of(3), loser_of(2), loser_of(1), loser_of(0)]
  expect slots("loser of Cup semifinal 1") == [loser_of(1)]
  expect slots("semifinal losers of Cup") == slots("3rd to 4th in Cup")
  expect slots("5th in Cup") == [loser_of(0)]
}

test "a round with three byes has four winners and one loser" {
  expect slots("round 1 winners of Cup") == [:team(0), :team(1), :team(2), winner_of(0)]
  expect slots("round 1 losers of Cup") == [loser_of(0)]
}

test "a round's losers are ready before the stage ends" {
  expect select("semifinal losers of Cup").need == Need { stage: 0, rounds: 2 }
  expect select("loser of Cup quarterfinal").need
    == Need { stage: 0, rounds: 1, is_for_one_game: true }
  expect select("5th in Cup").need == Need { stage: 0, rounds: 3 }
}

test "a place that nobody can fill is left out, with a note" {
  expect slots("3rd to 4th in Group") == [:place(4, 2)]
  expect select("4th in Group").note == "Group has 3 teams, so nobody is 4th"
  expect select("round 4 losers of Cup") == Selection { tiers: [], note: "Cup has no round 4" }
}

test "a printed placeholder can be used as an entry" {
  teams = List.filled_by(each(2..10), seed => "T{seed + 1}")
  var draw = Draw(teams.size), stages = Stages(teams), called = Names(teams)
  entrants = copy draw.slots
  cup = lay_out(edit draw, each(Kind.all), "Cup", entrants)
  stages.add("Cup", cup)
  called.learn("Cup", cup)
  for slot in draw.slots {
    expect stages.select(entry.parse(called.placeholder(slot))).tiers == [alone(slot)]
  }
}

test "entries that make no sense" {
  expect refusal("Cup") == "\"Cup\" isn't a team, or a place like \"winner of Cup\""
  expect refusal("1st in Plate") == "no stage above this line is called \"Plate\""
  expect refusal("3rd in Cup").starts_with("Cup doesn't put 3rd to 4th in order")
  expect refusal("loser of Cup").starts_with("Cup has 4 losers")
  expect refusal("round 1 losers of Group").starts_with("Group is a round robin")
}
