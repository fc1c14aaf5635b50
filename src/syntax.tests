import server/scenarios { CommandResult }
import ./helpers { mistake, parsed }
import ./main { run_with, with_tool }

test "a whole format" {
  format =
    parsed("Title: Cup: 2027\nteams: Lions,\n  Red Kites\nE, W = Round Robin after A, B C: Lions")
  expect format.title == "Cup: 2027" and format.teams == ["Lions", "Red Kites"]
  expect format.stages == [
    StageLine {
      line: 4,
      names: ["E", "W"],
      kind: :round_robin,
      after: ["A", "B C"],
      entries: [:team("Lions")],
    },
  ]
}

test "a title is its own line, and changes nothing else, whatever it says and wherever it is" {
  var title = ""
  for _ in 0..2 { title += each("", "Cup", ",", ": ", " = ") }

  // The other lines carry on, even those that look like titles.
  others: List<Text> = [
    "teams: a,\ntitle,\nb",
    "Title = game: a,\nb",
    "Title,\nTitle race = game: a,\nb",
    "places: a,\nb",
  ]
  at = each(0..=others.size)
  (above, below) = (others[..at].join("\n"), others[at..].join("\n"))
  line = "{each("title:", " TITLE\t : ")}{title}{each("", " # draft,")}"
  untitled = parsed("{above}\n\n{below}")
  expect untitled.stages.size == 2
  expect parsed("{above}\n{line}\n{below}")
    == Format { ..untitled, title: title.words().list().join(" ") }
}

test "a comma at the end of a title is printed, and doesn't carry on" with scenarios {
  two_games = """
    teams: Lions, Tigers, Bears, Wolves
    title: Spring Cup,
    Gold = game: seeds 1 to 2
    Blue = game: seeds 3 to 4
    """
  one_game = """
    Title: Spring Cup, Under 10s,  # draft
    teams: Lions,
      Tigers
    Gold = game: Lions,
      Tigers
    """
  with_tool(() => {
    expect run_with(two_games) == CommandResult {
      stdout: "Spring Cup,\n\nRound 1\n  1  Gold  Lions  v  Tigers\n  2  Blue  Bears  v  Wolves\n",
    }

    expect run_with(one_game) == CommandResult {
      stdout: "Spring Cup, Under 10s,\n\nRound 1\n  1  Gold  Lions  v  Tigers\n",
    }
  })
}

test "mistakes say where and what" {
  expect mistake("").starts_with("1: a format needs a line like")
  expect mistake("teams: a").starts_with("1: a format needs a stage")
  expect mistake("teams: a\nCup knockout").starts_with("2: expected \"title:\"")
  expect mistake("teams: a\nCup: a").starts_with("2: expected \"title:\"")
  expect mistake("teams: a\nTeams: b") == "2: there's already a \"teams:\" line"
  expect mistake("teams: Étoile, éTOILE") == "1: two teams are called \"éTOILE\""
  expect mistake("teams: a,, b") == "1: a name is missing, or there's a spare comma"
  expect mistake("teams: a,\nCup = game: a").ends_with("Is there a spare comma before it?")
  expect mistake("teams: Seed 1").ends_with("it reads as a placeholder")
  expect mistake("teams: Tigers #, Tigers").ends_with("its # would start a comment")
  expect mistake("teams: a\nPool #, Pool = game: a").ends_with("its # would start a comment")
  expect mistake("Cup = ladder: a").starts_with("1: \"ladder\" isn't a kind of stage")
  expect mistake("Cup = game after: a") == "1: a name is missing, or there's a spare comma"
}

test "a line that isn't recognized gets the list of headings" {
  expect mistake("fields 3")
    == "1: expected \"title:\", \"teams:\", \"places:\", \"fields:\" or a stage, "
      + "like \"Cup = knockout: all teams\""
}
