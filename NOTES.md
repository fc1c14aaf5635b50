# Notes

## Open questions
- **When do two stages "run together"?** SPEC.md doesn't say. Here they do unless one waits for the whole of the other, even if their rounds happen not to overlap. So a place may be used a second time, but only by a stage that waits.
- **Should a team that has a bye, and then loses its first game, get a consolation game?** Here it's a loser of round 2, so a stage for the losers of round 1 leaves it out.
- **What are the league's own points and tie-breaks?** README.md gives the ones that were chosen. A format can't change them.

## Rules that must always hold
1. Every pair in a single round robin meets exactly once.
2. No team plays twice in a round, or plays itself, whatever the results are.
3. A bye never creates a loser for a consolation game, and is never printed as a game.
4. A finishing place can't feed two stages that run together.
5. No game is played before the games that decide who is in it.
6. A team's name replaces a placeholder only when the results have settled it.
7. A score is never credited to a team that the results file didn't name for it.
