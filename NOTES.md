# Notes

## Rules that must always hold
1. Every pair in a single round robin meets exactly once.
2. No team plays twice in a round, or plays itself, whatever the results are.
3. A bye never creates a loser for a consolation game, and is never printed as a game.
4. A finishing place can't feed two stages that run together, directly or through rankings. Being ranked isn't feeding a stage.
5. No game is played before the games that decide who is in it.
6. A team's name replaces a placeholder only when the results have settled it.
7. A score is never credited to a team that the results file didn't name for it.
8. A `tie in` line that settles a tie is never reported as the mistake. If the only slip in the results is a misspelt team in a `tie in` line, that line is reported, wherever it stands.
9. No line of a format is ever read as part of the title above it.
10. If there's a `places:` line, either every team has a final place or a note says how many do.
11. A ranking never puts a team above one with a better group place, or with the same place and a better record per game.
12. A ranking's place gets a name only when no result or `tie in` line still to come could change it.
13. With a `fields:` line, no round has more games than there are fields, and none is empty.
14. A valid `fields:` line changes only when and where games are played. The same formats and results are accepted, with the same games, numbers, tables and final places.
15. A comment never changes the page or the exit status, even one that gets a note.
16. Writing a team's name in capitals or small letters, the English way or the Turkish, never changes which team it means.

## Other rules
### Names
- A name can't have a comma, a colon or a `#` that stands alone, and a team's can't read as a placeholder, even in other capitals, as `wınner of A` would. No two teams can share a name, and nor can two stages or games.
- İ and ı count as i only in names. The language's own words, such as `tie in` and `winner of`, need I or i.

### Entrants
- Only an entry that names a number of entrants can add byes, as `4th in X`, `seeds 1 to 8` and `loser of X` do. `losers of X` and `3rd to last in X` are just whoever there is.
- A team that has a bye and then loses is a round 2 loser, and not one of the `round 1 losers`.
- A bracket with no quarterfinals has no `quarterfinal winners`, and a note says so. Asking for a round of a group or a ranking is refused.
- `loser of X` and `winner of X` are refused if X has several.
- A format is refused if two entrants of one line could turn out to be the same team, as Lions and the winner of Lions' group could. In a ranking, an entrant with no group record is reported first.
- Each ranking has its own `tie in` lines, so two rankings of the same places may differ. `1st in X` and `2nd in Y` could then be the same team.

### Games and rounds
- Two stages run together unless one waits for the whole of the other, even if their rounds happen not to overlap. A place that feeds a stage which isn't played still counts as feeding it.
- Games are numbered by round, and then in the order of the format's stages, so editing a format can renumber them.
- A bracket is seeded only by the order of its entrants, and doesn't try to avoid rematches.
- In a round robin, each team's home and away games differ by at most one. The top two seeds meet in its last round, but `fields:` may move that round's other games after theirs.
- `fields: 03` is three fields.

### Results
- A result is refused if its game already has one, if its game's teams aren't settled yet, or if it names other teams. There's no forfeit, so enter the score that the league awards.
- A `tie in` line has to list exactly the teams that are level in a finished group, or in a ranking once all of its teams with that group place are known.
- A group's table is printed once it has a result.

### Mistakes and notes
- The first mistake in either file stops the program, and no fixtures are printed. Notes don't stop it.
- Of the `tie in` lines that settle nothing, one is blamed, and its message is the same in both of these cases:
  - If an open tie holds up a result, on either side of its game, it's the first line that names the tied group or ranking, or that names no round robin or ranking of the format. If there's no such line, the mistake is the result, and it asks for one. A ranking's place that waits for a tied group place is held up by that group's tie, even if it waits for an unfinished group too.
  - If no result is refused, it's the first line that doesn't name a ranking, since a ranking's line may only be waiting for a group's. If they all name rankings, it's the first.
- When two stages could get one group place through a ranking, `can't feed both` names that group place.
- `both play in round 4` counts the rounds as they are without the `fields:` line. Such a format is refused even if too few fields would have kept the two games apart.
- A team or a stage with no games gets a note. A ranking gets one only if nobody is in it.
- A file's notes on comments come before its other notes, and before its mistake if it's refused. Only a format that's refused for a control character gets none. A note shows a comment's control characters as `�`.
- A `teams:` line whose last comma has only comments below it carries on to the end of the file, so those comments are among the teams.
