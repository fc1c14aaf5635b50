# Reviews

## 2027-01-07, at 71b1d12
No bug was found.

### What was tried
All of it went through the built program.
- About 2,900 random formats of 3 to 18 teams, with every kind of stage, byes and `after`, played to the end with many ties and shuffled result lines. Each placeholder's team and each table's order matched a separate calculation.
- The same formats on 1, 2, 3, 5 and 99 fields. No round was empty or too full, nobody played twice in one, and no game moved earlier or joined one that decides it or a stage that it's `after`. Games and tables stayed the same. Refusals and notes were the same with a `fields:` line as without.
- The edges of `fields:`, such as 0, 99, 100, `+3`, `3.0` and a spare comma on the line above. Huge seeds, places and scores. The double elimination example with 2 to 9 teams, and with 12.
- Names with emoji, accents or other scripts, names that look alike or look like a score, and a stage called `fields`.
- Pipes, a link, a folder, UTF-16, a full disk, and the program's own page as its results.
- Size: a knockout of 4,096, a placement of 1,024, a double round robin of 500 with every game drawn, and 250 ranked groups feeding 125 brackets. Each took under 2 s and 240 MB.

### For the owner to decide
README.md or NOTES.md allows each of these, but each could hurt a coach. The likeliest to matter is first.

1. **May a game use a spare field while its stage still waits for another group?** This is the open question in NOTES.md, and it can cost a round, though the ticket asks for a short day.

       teams: (any 20)
       fields: 3
       A, B, C, D = round robin: all teams
       Cross = playoff: 1st in A, 1st in B, 1st in C, 1st in D, 2nd in C, 2nd in D, 2nd in A, 2nd in B

   Round 14 has only D's last game, `1st in A` v `2nd in B` waits for round 15, and the day takes 16 rounds. Written as two playoffs, one for A and B and one for C and D, the same games in the same order take 15.
2. **Should a doubtful `#` on the `teams:` line get a note?** `teams: Lions, Bears, Tigers # 2, Hawks, Owls` gives a tournament of three, without Hawks or Owls. A continued line that begins `#1 Stars,` is dropped too. The other way round, `teams: Lions, Bears #best first, worst last` gives games to a team called `worst last`. None of them prints a warning.
3. **Should a team that has a bye and then loses get a consolation game?** With six teams, `Cup = knockout: all teams` and `Plate = knockout: round 1 losers of Cup`, a top seed that loses its semifinal goes home after one game. Seeds 3 to 6 each get at least two, and no note says so.
4. **Should a missing entrant leave the other pairings alone?** With seven teams in A and B, `Plate = knockout: 3rd in A, 3rd in B, 4th in A, 4th in B` is written to cross the groups. It prints the rematch `3rd in B` v `4th in B`, and gives the bye to `3rd in A`.
5. **May one team be in two stages that run together?** After `Gold = game: 1st in A, 1st in B`, both `X = game after Gold: 1st in A, 2nd in A` and `Y = knockout: winner of Gold, T5, T6` are accepted, where T5 and T6 are in neither group. X and Y start in the same round, and `1st in A` is in both if it wins Gold. It never plays twice in a round, but SPEC.md's rule on feeding two stages could be read to forbid this.

## 2027-01-07, at 740726b
One small bug was found: a mistake is reported at the wrong line. No wrong fixture, table or place was seen.

### Bug: a good `tie in` line for a ranking is blamed for a typo in a group's
The format:

    teams: Lions, Tigers, Bears, Wolves
    A, B = round robin: all teams
    Overall = ranking: all in A, all in B
    Final = game: 1st to 2nd in Overall

The results, whose only slip is `Wolfs` on line 4:

    1: Lions 1-1 Wolves
    2: Tigers 1-1 Bears
    tie in Overall: Lions, Tigers
    tie in A: Lions, Wolfs
    tie in B: Tigers, Bears

**The right answer** is the mistake at line 4: `no finished group called "A" has a tie between just these teams`. Line 3 needs no change, and settles its tie once `Wolfs` is mended. Rule 8 of NOTES.md says that a line that settles a tie is never the mistake. Read strictly, line 3 settles nothing while the typo stands, but that rule came from a ticket about being sent to "hunt in the wrong place" by a mistyped tie line, which is what happens here.

**The program** exits with 1 at line 3: `no finished group called "Overall" has a tie between just these teams`. It doesn't mention A. If `3: Lions 1-0 Tigers` is added, it reports line 4.

### What was tried
The last review mostly played good files to the end, so this one looked at mistakes, unfinished results and long seasons. All of it went through the built program.
- 400 random seasons, with later groups, rankings, fields and many ties, settled from the page's own "To settle" lines. Each could be finished, and gave the same page with its results shuffled and in capitals.
- One mistyped name at a time in those results, in about 17,700 files. All were refused. The typo's line was reported in all but 90, each of which blamed a ranking's `tie in` line, as above. That happened only with shuffled lines.
- One line left out at a time, in about 8,000 files. No game showed a team that the full results didn't put there.
- 24,000 formats and results that were cut short or had stray words and marks put in. None caused a panic, or printed a page along with a mistake.
- Stages that aren't played, repeated and opposed `tie in` lines, two results files joined, invisible characters and no-break spaces in names, odd file names, wrong command lines, and closed output.
- Long formats: 200 teams in 40 weeks of playoffs, in ten phases with promotion, and in ten phases dealt again from a ranking, and a chain of 999 games. Each took under 1 s and 150 MB.

### For the owner to decide
None of these is counted as a bug. The likeliest to matter is first.

1. **Should a result that's written `#1: Lions 2-1 Tigers` get a note?** A coach could mean "game number 1". It's read as a comment, so the game stays unplayed, with no warning and exit code 0.
2. **Should a stage that isn't played use up a place?** With seven teams in A and B, `Seventh = game: 4th in A, 4th in B` has no game, as A has only three teams. Yet `Plate = knockout: 3rd in A, 3rd in B, 4th in B` is then refused: `4th in B can't feed both Seventh and Plate, which run together`. The message doesn't say that Seventh isn't played, but its advice to add `after Seventh` works.
3. **Should a group's top two seeds still meet last with `fields:`?** NOTES.md says that they meet last, but theirs is the first game of the group's last round, and the ticket keeps games in order. With two groups of four on three fields, A's top two meet in round 3, and A's other two play in round 4, knowing what score they need.
4. **Should Turkish capitals match?** README.md says that capitals don't matter, but a result that writes the team `Kadıköy` as `KADIKÖY` is refused for naming other teams.
