import ./draw { winner_of }
import ./helpers { compiled, located }
import ./source { Message }

// Games 1 to 3 are Bears v Cats, Cats v Ants and Ants v Bears, and game 4 is the final.
const format = "teams: Ants, Bears, Cats\nA = round robin: all teams\nFinal = game: 1st to 2nd in A"
const clear_group = "1: Bears 0-1 Cats\n2: Cats 2-0 Ants\n3: Ants 0-1 Bears\n"
const tied_group = "1: Bears 0-1 Cats\n2: Cats 1-0 Ants\n3: Ants 0-0 Bears\n"

// The group's three places, and the final's winner.
fn settled(file: Str) -> Text {
  progress = apply(compiled(format), results.parse(file)) catch e { return located(e) }

  slots = [Slot.place(0, 0), :place(0, 1), :place(0, 2), winner_of(1)]
  slots.map(slot => progress.name(slot)).join(", ")
}

test "a group's places fill in when its last result arrives" {
  expect settled("1: Bears 0-1 Cats\n2: Cats 2-0 Ants")
    == "1st in A, 2nd in A, 3rd in A, winner of Final"
  expect settled(clear_group) == "Cats, Bears, Ants, winner of Final"
}

test "lines, and the teams in a line, can be in any order" {
  final = each(
    "Cats 0-1 Bears",
    "bears 1-0 CATS",
    "Cats 2-2 Bears, 3-4 on penalties",
    "Bears 2-2 Cats, 4-3 on penalties",
  )
  expect settled("4: {final}\n{clear_group}") == "Cats, Bears, Ants, Bears"
}

test "a tie keeps its places open until a line decides it" {
  expect settled(tied_group) == "Cats, 2nd in A, 3rd in A, winner of Final"
  expect settled(tied_group + "tie in a: bears, Ants") == "Cats, Bears, Ants, winner of Final"
  expect settled(tied_group + "4: Cats 1-0 Ants")
    == "4: game 4 can't have a result yet: 2nd in A is tied, and needs a \"tie in A:\" line"
}

test "a tie line can't overrule the table, or another tie line" {
  file = each(
    clear_group + "tie in A: Ants, Bears",
    clear_group + "tie in A: Ants",
    "tie in A: Ants, Bears, Cats",
    tied_group + "tie in A: Ants, Bears, Cats",
    tied_group + "tie in A: Ants, Ants",
    tied_group + "tie in B: Ants, Bears",
    tied_group + "tie in A: Ants, Bears\ntie in A: Bears, Ants",
  )
  expect settled(file).ends_with("has a tie between just these teams")
}

test "results that don't fit the fixtures" {
  expect settled("5: Ants 1-0 Bears") == "1: there's no game 5"
  expect settled("4: Ants 1-0 Bears")
    == "1: game 4 can't have a result yet: the results don't yet say who is 1st in A"
  expect settled(clear_group + "4: Cats 1-0 Ants")
    == "4: game 4 is Cats v Bears, but this line names other teams"
  expect settled(clear_group + "4: Cats 1-1 Bears").starts_with("4: game 4 needs a winner. Add")
  expect settled(clear_group + "4: Cats 1-1 Bears, 3-3 on penalties").ends_with("level too")
  expect settled(clear_group + "4: Cats 2-1 Bears, 3-4 on penalties").contains("can't go to")
  expect settled("1: Bears 1-1 Cats, 4-3 on penalties").contains("can't go to penalties")
}

const awkward_names: List<Text> = [
  "Lions", "Lions 11-12", "11-12 Lions", "1-0", "Lions #2", "#1", "Étoile", "Etoile", "tie in A",
  "v",
]

test "a score goes to the team that it's written beside, whatever the two are called" {
  (first, second) = (each(awkward_names), each(awkward_names))
  if first == second { return }
  tournament = compiled("teams: {first}, {second}\nFinal = game: all teams")
  line = each("1: {first} 0-2 {second}", "1: {second} 2-0 {first}")
  expect apply(tournament, results.parse(line)).name(winner_of(0)) == second
  for other in awkward_names {
    if other == second { continue }
    expect apply(tournament, results.parse("1: {first} 0-2 {other}")) fails Message { line: 1, .. }
  }
}
