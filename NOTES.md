# Notes

## Rules that must always hold
1. Every pair in a single round robin meets exactly once.
2. No team plays twice in a round, or plays itself, whatever the results are.
3. A bye never creates a loser for a consolation game, and is never printed as a game.
4. A finishing place can't feed two stages that run together.
5. No game is played before the games that decide who is in it.
6. A team's name replaces a placeholder only when the results have settled it.
7. A score is never credited to a team that the results file didn't name for it.
8. A `tie in` line that settles a tie is never reported as the mistake.
9. No line of a format is ever read as part of the title above it.
10. If there's a `places:` line, either every team has a final place or a note says how many do.

## Other rules
- Two stages run together unless one waits for the whole of the other, even if their rounds happen not to overlap.
- One team may be in two stages that run together, under two placeholders, if its games are in different rounds. Once `1st in A` has played in Gold, `1st in A` can feed one stage while `winner of Gold` feeds another.
- Games are numbered by round, and then in the order of the format's stages, so editing a format can renumber them. A result whose teams aren't its game's is refused.
- The first mistake in either file stops the program, and no fixtures are printed. Notes don't stop it.
- A team or a stage with no games gets a note.
- A result is refused if its game already has one, or if its teams aren't settled yet. There's no forfeit, so enter the score that the league awards.
- A `tie in` line has to list exactly the teams that are level in a finished group.
- When a result can't be taken because a group's tie is open, on either side of its game, the mistake is the first `tie in` line that names that group and settles nothing, or that names no round robin of the format. It gets the same message as when no result depends on it. If there's no such line, the mistake is the result.
- A format is refused if two entrants of one line could turn out to be the same team, as Lions and the winner of Lions' group could.
- A round has any number of games. Fields and kickoff times aren't assigned.
- In a round robin the top two seeds meet last, and each team's home and away games differ by at most one.
- A bracket is seeded only by the order of its entrants, and doesn't try to avoid rematches.
- Only an entry that names a number of entrants can add byes, as `4th in X`, `seeds 1 to 8` and `loser of X` do. `losers of X` and `3rd to last in X` are just whoever there is.
- A team that has a bye and then loses is a round 2 loser, and not one of the `round 1 losers`.
- When an entrant in the middle of a list doesn't exist, the later ones move up, and the best seeds have the byes.
- A bracket with no quarterfinals has no `quarterfinal winners`, and a note says so.
- `loser of X` and `winner of X` are refused if X has several.
- A name can't have a comma, a colon or a `#` that stands alone, and a team's can't read as a placeholder. No two teams can share a name, and nor can two stages or games.
- Points and tie-breaks are as README.md gives them. A format can't change them.
- A group's table is printed once it has a result.
