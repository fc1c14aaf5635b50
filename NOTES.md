# Notes

## Rules that must always hold
1. Every pair in a single round robin meets exactly once.
2. No team plays twice in a round, or plays itself, whatever the results are.
3. A bye never creates a loser for a consolation game, and is never printed as a game.
4. A finishing place can't feed two stages that run together, directly or through rankings. Being ranked isn't feeding a stage.
5. No game is played before the games that decide who is in it.
6. A team's name replaces a placeholder only when the results have settled it.
7. A score is never credited to a team that the results file didn't name for it.
8. A `tie in` line that settles a tie is never reported as the mistake.
9. No line of a format is ever read as part of the title above it.
10. If there's a `places:` line, either every team has a final place or a note says how many do.
11. A ranking never puts a team above one with a better group place, or with the same place and a better record per game.
12. A ranking's place gets a name only when no result or `tie in` line still to come could change it.
13. With a `fields:` line, no round has more games than there are fields, and none is empty.
14. A valid `fields:` line changes only when and where games are played. The same formats and results are accepted, with the same games, numbers, tables and final places.
15. A comment never changes the page or the exit status, even one that gets a note.
16. If the only slip in the results is a misspelt team in a `tie in` line, that line is reported, wherever it stands.
17. Writing a team's name in capitals or small letters, the English way or the Turkish, never changes which team it means.

## Other rules
- Two stages run together unless one waits for the whole of the other, even if their rounds happen not to overlap.
- One team may be in two stages that run together, under two placeholders, if its games are in different rounds. Once `1st in A` has played in Gold, `1st in A` can feed one stage while `winner of Gold` feeds another.
- A place that feeds a stage which isn't played still counts as feeding it.
- Games are numbered by round, and then in the order of the format's stages, so editing a format can renumber them. A result whose teams aren't its game's is refused.
- The first mistake in either file stops the program, and no fixtures are printed. Notes don't stop it.
- A file's notes on comments come before its other notes, and before its mistake if it's refused. Only a format that's refused for a control character gets none.
- A note shows a comment's control characters as `�`.
- A `teams:` line whose last comma has only comments below it carries on to the end of the file.
- A team or a stage with no games gets a note. A ranking gets one only if nobody is in it.
- A result is refused if its game already has one, or if its teams aren't settled yet. There's no forfeit, so enter the score that the league awards.
- A `tie in` line has to list exactly the teams that are level in a finished group, or in a ranking once all of its teams with that group place are known.
- When a result can't be taken because a group's or a ranking's tie is open, on either side of its game, the mistake is the first `tie in` line that names that stage and settles nothing, or that names no round robin or ranking of the format. It gets the same message as when no result depends on it. If there's no such line, the mistake is the result.
- If a ranking's place waits for a group place that's tied, the open tie is that group's and not the ranking's, even if the place waits for an unfinished group too.
- A ranking may take a group place that a bye has passed on, with its record in that group. After `Solo = round robin: 1st in A`, which isn't played, `1st in Solo` is just `1st in A`.
- A ranking's entrant with no group record is reported before two entrants that could be the same team.
- `round 1 winners of X` and the like are refused if X is a ranking, as they are for a group.
- When two stages could get one group place through a ranking, `can't feed both` names that group place.
- Each ranking has its own `tie in` lines, so two rankings of the same places may differ. `1st in X` and `2nd in Y` could then be the same team.
- A format is refused if two entrants of one line could turn out to be the same team, as Lions and the winner of Lions' group could.
- Without a `fields:` line, a round has any number of games. Kickoff times aren't assigned.
- With one, no game moves earlier, or later than it has to. It has to move on, even from a round with a spare field, to keep rules 2, 4 and 5, or if its stage is `after` one that's still playing or takes places from it. The games behind it move too.
- With `fields:`, a stage waits for all the stages that it takes places from, even if a field is spare.
- With `fields:`, a stage that takes one game, as in `winner of Opener game 1`, needn't wait for the rest of Opener, unless a place feeds both stages.
- `both play in round 4` counts the rounds as they are without the `fields:` line. Such a format is refused even if too few fields would have kept the two games apart.
- `fields: 03` is three fields.
- A group's top two seeds meet in its last round, but `fields:` may move that round's other games after theirs.
- In a round robin, each team's home and away games differ by at most one.
- A bracket is seeded only by the order of its entrants, and doesn't try to avoid rematches.
- Only an entry that names a number of entrants can add byes, as `4th in X`, `seeds 1 to 8` and `loser of X` do. `losers of X` and `3rd to last in X` are just whoever there is.
- A team that has a bye and then loses is a round 2 loser, and not one of the `round 1 losers`.
- When an entrant in the middle of a list doesn't exist, the later ones move up, and the best seeds have the byes.
- A bracket with no quarterfinals has no `quarterfinal winners`, and a note says so.
- `loser of X` and `winner of X` are refused if X has several.
- A name can't have a comma, a colon or a `#` that stands alone, and a team's can't read as a placeholder, even in other capitals, as `wınner of A` would. No two teams can share a name, and nor can two stages or games.
- İ and ı count as i only in names. The language's own words, such as `tie in` and `winner of`, need I or i.
- Points and tie-breaks are as README.md gives them. A format can't change them.
- A group's table is printed once it has a result.
