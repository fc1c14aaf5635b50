import ./draw { winner_of }
import ./helpers { located, mistake, pool }
import ./source { Message }

// Games 1 to 3 are Bears v Cats, Cats v Ants and Ants v Bears, and game 4 is the final.
const format = "teams: Ants, Bears, Cats\nA = round robin: all teams\nFinal = game: 1st to 2nd in A"
const clear_group = "1: Bears 0-1 Cats\n2: Cats 2-0 Ants\n3: Ants 0-1 Bears\n"
const tied_group = "1: Bears 0-1 Cats\n2: Cats 1-0 Ants\n3: Ants 0-0 Bears\n"

// The group's three places, and the final's winner.
fn settled(file: Str) -> Text {
  progress = apply(compiler.compile(format), results.parse(file)) catch e { return located(e) }

  slots = [Slot.place(0, 0), :place(0, 1), :place(0, 2), winner_of(1)]
  slots.map(slot => progress.name(slot)).join(", ")
}

test "a group's places fill in when its last result arrives" {
  expect settled("1: Bears 0-1 Cats\n2: Cats 2-0 Ants")
    == "1st in A, 2nd in A, 3rd in A, winner of Final"
  expect settled(clear_group) == "Cats, Bears, Ants, winner of Final"
}

test "lines, and the teams in a line, can be in any order" {
  final = each(
    "Cats 0-1 Bears",
    "bears 1-0 CATS",
    "Cats 2-2 Bears, 3-4 on penalties",
    "Bears 2-2 Cats, 4-3 on penalties",
  )
  expect settled("4: {final}\n{clear_group}") == "Cats, Bears, Ants, Bears"
}

test "a tie keeps its places open until a line decides it" {
  expect settled(tied_group) == "Cats, 2nd in A, 3rd in A, winner of Final"
  expect settled(tied_group + "tie in a: bears, Ants") == "Cats, Bears, Ants, winner of Final"
  expect settled(tied_group + "4: Cats 1-0 Ants")
    == "4: game 4 can't have a result yet: 2nd in A is tied, and needs a \"tie in A:\" line"
}

test "a tie line can't overrule the table, or another tie line" {
  file = each(
    clear_group + "tie in A: Ants, Bears",
    clear_group + "tie in A: Ants",
    "tie in A: Ants, Bears, Cats",
    tied_group + "tie in A: Ants, Bears, Cats",
    tied_group + "tie in A: Ants, Ants",
    tied_group + "tie in B: Ants, Bears",
    tied_group + "tie in A: Ants, Bears\ntie in A: Bears, Ants",
  )
  expect settled(file).ends_with("has a tie between just these teams")
}

test "results that don't fit the fixtures" {
  expect settled("5: Ants 1-0 Bears") == "1: there's no game 5"
  expect settled("4: Ants 1-0 Bears")
    == "1: game 4 can't have a result yet: the results don't yet say who is 1st in A"
  expect settled(clear_group + "4: Cats 1-0 Ants")
    == "4: game 4 is Cats v Bears, but this line names other teams"
  expect settled(clear_group + "4: Cats 1-1 Bears").starts_with("4: game 4 needs a winner. Add")
  expect settled(clear_group + "4: Cats 1-1 Bears, 3-3 on penalties").ends_with("level too")
  expect settled(clear_group + "4: Cats 2-1 Bears, 3-4 on penalties").contains("can't go to")
  expect settled("1: Bears 1-1 Cats, 4-3 on penalties").contains("can't go to penalties")
}

const pool_and_final = pool + "Final = game: 1st in Pool, Bears\n"

test "a mistyped tie line is the mistake, and not the result that depends on it" {
  expect mistake(
    pool_and_final,
    "1: Lions 1-1 Tigers\ntie in Pool: Lions, Tigres\n2: Lions 1-0 Bears",
  ) == "2: no finished group called \"Pool\" has a tie between just these teams"
  expect mistake(
    pool_and_final,
    "2: Lions 1-0 Bears\n1: Lions 1-1 Tigers\ntie in Pol: Lions, Tigers",
  ) == "3: no finished group called \"Pol\" has a tie between just these teams"
}

test "a later group's tie line isn't blamed for an earlier group's open tie" {
  expect mistake(
    pool + "Gold = round robin: 1st in Pool, Bears",
    "1: Lions 1-1 Tigers\ntie in Gold: Bears, Lions\n2: Lions 0-0 Bears",
  ) == "3: game 2 can't have a result yet: 1st in Pool is tied, and needs a \"tie in Pool:\" line"
}

test "a game isn't a group, but a round robin that's too small to play is" {
  file = "1: Lions 1-1 Tigers\n2: Lions 1-0 Bears\n"
  expect mistake(pool_and_final, file + "tie in Final: Lions, Tigers").starts_with("3: no finished")
  solo = pool + "Solo = round robin: Bears\nFinal = game: 1st in Pool, 1st in Solo"
  expect mistake(solo, file + "tie in Solo: Lions, Tigers").starts_with("2: game 2 can't")
}

test "a line that settles one of a group's ties isn't blamed for the other" {
  four = """
    teams: Lions, Tigers, Bears, Wolves
    Pool = round robin: all teams
    Final = game: 1st to 2nd in Pool
    Bronze = game: 3rd to 4th in Pool
    """
  file = """
    tie in Pool: Lions, Tigers
    1: Tigers 1-0 Bears
    2: Lions 1-0 Wolves
    3: Lions 1-0 Bears
    4: Tigers 1-0 Wolves
    5: Lions 0-0 Tigers
    6: Bears 0-0 Wolves
    7: Lions 2-0 Tigers
    8: Bears 2-1 Wolves
    """
  expect mistake(four, file)
    == "9: game 8 can't have a result yet: 3rd in Pool is tied, and needs a \"tie in Pool:\" line"

  // A second line for the same tie settles nothing.
  expect mistake(four, file + "\ntie in Pool: Lions, Tigers").starts_with("10: no finished group")
}

const awkward_names: List<Text> = [
  "Lions", "Lions 11-12", "11-12 Lions", "1-0", "Lions #2", "#1", "Étoile", "Etoile", "tie in A",
  "v",
]

test "a score goes to the team that it's written beside, whatever the two are called" {
  (first, second) = (each(awkward_names), each(awkward_names))
  if first == second { return }
  tournament = compiler.compile("teams: {first}, {second}\nFinal = game: all teams")
  line = each("1: {first} 0-2 {second}", "1: {second} 2-0 {first}")
  expect apply(tournament, results.parse(line)).name(winner_of(0)) == second
  for other in awkward_names {
    if other == second { continue }
    expect apply(tournament, results.parse("1: {first} 0-2 {other}")) fails Message { line: 1, .. }
  }
}

const ranked = """
  teams: Lions, Tigers, Bears, Wolves, Hawks, Otters, Owls
  A, B, C = round robin: all teams
  Overall = ranking: all in A, all in B, all in C
  Cup = knockout: 1st to 4th in Overall
  places: all in Overall

  """

// Otters and Owls are level for 2nd in A. With game 2, Lions and Tigers are level in Overall.
const all_but_b =
  "1: Otters 1-1 Owls\n3: Bears 0-3 Wolves\n4: Owls 0-1 Lions\n5: Lions 1-0 Otters\n"

const all_groups = all_but_b + "2: Tigers 1-0 Hawks\n"

fn overall(file: Str) -> Text {
  tournament = compiler.compile(ranked)
  progress = apply(tournament, results.parse(file))
  tournament.places.map(tier => progress.name(tier[0]).replace(" in Overall", "")).join(" ")
}

test "a ranking fills in one group place at a time, and its level teams wait for a tie line" {
  expect overall(all_but_b) == "1st 2nd 3rd 4th 5th 6th 7th"
  expect overall(all_but_b + "tie in A: Owls, Otters") == "1st 2nd 3rd 4th 5th 6th Otters"
  expect overall(all_groups) == "Wolves 2nd 3rd 4th 5th 6th 7th"
  expect overall("tie in overall: Tigers, Lions\n" + all_groups)
    == "Wolves Tigers Lions 4th 5th 6th 7th"
  expect overall(all_groups + "tie in A: Owls, Otters") == "Wolves 2nd 3rd Owls Hawks Bears Otters"
}

test "a ranking's tie line has to list just the teams that are level in it" {
  file = each(
    all_but_b + "tie in Overall: Lions, Tigers",
    all_groups + "tie in Overall: Lions, Tigers, Wolves",
    all_groups + "tie in Overall: Wolves",
    all_groups + "tie in Overall: Otters, Owls",
    all_groups + "tie in Overall: Lions, Tigers\ntie in Overall: Tigers, Lions",
  )
  expect mistake(ranked, file)
    .starts_with("{file.lines().size}: the ranking \"Overall\" has no tie")
  expect mistake(ranked, all_groups + "tie in A: Lions, Tigers")
    .starts_with("6: no finished group called")
}

test "a ranking's open tie is reported as a group's is" {
  early = all_groups + "7: Lions 2-0 Tigers\n"
  expect mistake(ranked, early + each("", "tie in A: Otters, Owl"))
    == "6: game 7 can't have a result yet: "
      + "2nd in Overall is tied, and needs a \"tie in Overall:\" line"
  expect mistake(ranked, early + "tie in OVERALL: Lions, Tigres\ntie in All: Lions, Tigers")
    .starts_with("7: the ranking \"OVERALL\" has no tie")
  expect mistake(ranked, early + "tie in Overall: Lions, Tigres")
    .starts_with("7: the ranking \"Overall\" has no tie")
  expect mistake(ranked, early + "tie in All: Lions, Tigers")
    .starts_with("7: no finished group called")
}

test "a group's tie that holds up a result through a ranking is reported as that group's" {
  early = all_groups + "6: Wolves 2-0 Otters\n"
  for_overall = each("\n", "tie in Overall: Tigers, Lions\n", "tie in Overall: Otters, Owls\n")
  expect mistake(ranked, early + for_overall)
    == "6: game 6 can't have a result yet: 2nd in A is tied, and needs a \"tie in A:\" line"
  expect mistake(ranked, early + for_overall + "tie in A: Otters, Owl")
    == "8: no finished group called \"A\" has a tie between just these teams"
}

test "a tie for a group place that a result doesn't wait for isn't blamed" {
  expect mistake(ranked, all_but_b + "7: Lions 2-0 Tigers\ntie in A: Otters, Owl")
    == "5: game 7 can't have a result yet: the results don't yet say who is 2nd in Overall"
}
