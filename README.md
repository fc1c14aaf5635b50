# fixtures

`fixtures` is a command for youth soccer coaches, who need a new tournament format whenever a different number of teams signs up. You describe the groups, brackets and placement games in a few lines, and it prints every game, round by round, with the byes left out. As you add results, it replaces placeholders such as "2nd in Group B" with teams, and prints the tables. It doesn't set kickoff times.

## A first tournament
Seven teams play in two groups. The top two of each go on to a cup, and the rest to a plate. This format is in examples/spring-cup.txt:

    title: Spring Cup
    teams: Lions, Tigers, Bears, Wolves, Hawks, Otters, Red Kites   # best seed first

    Group A, Group B = round robin: all teams

    Cup = knockout: 1st in Group A, 1st in Group B, 2nd in Group A, 2nd in Group B
    Bronze = game: semifinal losers of Cup
    Plate = knockout: 3rd in Group A, 3rd in Group B, 4th in Group B

    places: 1st to 2nd in Cup, all in Bronze, all in Plate

The first seven games have been played, and their scores are in examples/spring-cup-results.txt:

    # Saturday
    1: Wolves 2-0 Hawks
    2: Bears 1-1 Otters
    3: Tigers 3-0 Red Kites
    4: Hawks 1-4 Lions
    5: Otters 2-1 Tigers
    6: Red Kites 0-2 Bears
    7: Lions 0-1 Wolves

From the top of this project, build the program with the Stet toolchain, and run it on the two files:

    stet build -o tmp/fixtures
    tmp/fixtures examples/spring-cup.txt examples/spring-cup-results.txt

It prints this page. Group A has finished, so its teams have filled in, while Group B's places are still open.

    Spring Cup

    Round 1
       1  Group A                             Wolves  2-0  Hawks
       2  Group B                              Bears  1-1  Otters
       3  Group B                             Tigers  3-0  Red Kites

    Round 2
       4  Group A                              Hawks  1-4  Lions
       5  Group B                             Otters  2-1  Tigers
       6  Group B                          Red Kites  0-2  Bears

    Round 3
       7  Group A                              Lions  0-1  Wolves
       8  Group B                             Tigers   v   Bears
       9  Group B                             Otters   v   Red Kites

    Round 4
      10  Cup semifinal 1                     Wolves   v   2nd in Group B
      11  Cup semifinal 2             1st in Group B   v   Lions
      12  Plate semifinal             3rd in Group B   v   4th in Group B

    Round 5
      13  Cup final        winner of Cup semifinal 1   v   winner of Cup semifinal 2
      14  Bronze            loser of Cup semifinal 2   v   loser of Cup semifinal 1
      15  Plate final                          Hawks   v   winner of Plate semifinal

    Group A
                   P  W  D  L  GF  GA  GD  Pts
      1st  Wolves  2  2  0  0   3   0  +3    6
      2nd  Lions   2  1  0  1   4   2  +2    3
      3rd  Hawks   2  0  0  2   1   6  -5    0

    Group B (2 games left)
                      P  W  D  L  GF  GA  GD  Pts
      1st  Bears      2  1  1  0   3   1  +2    4
      2nd  Otters     2  1  1  0   3   2  +1    4
      3rd  Tigers     2  1  0  1   4   2  +2    3
      4th  Red Kites  2  0  0  2   0   5  -5    0

    Final places
      1st  winner of Cup final
      2nd  loser of Cup final
      3rd  winner of Bronze
      4th  loser of Bronze
      5th  winner of Plate final
      6th  loser of Plate final
      7th  loser of Plate semifinal

To start a tournament of your own, write its format and run the command with just that file. That gives you each game's number, which you need for its result.

If either file has a mistake, the program names the line, prints no fixtures and exits with 1. It exits with 2 for a wrong command line or a file that it can't read, and with 3 if output was lost.

## Formats
A format has a `teams:` line, with the best seed first, and a line for each stage. It may also have a `title:`, a number of [`fields:`](#fields), and `places:`, which gives the overall finishing order. Capitals don't matter, a `#` starts a comment, and a line that ends with a comma carries on to the next. [The fine print](#the-fine-print) has the details of those three.

A stage is written as `NAME = KIND: ENTRANTS`, with its best seed first. If it has several names, the entrants are dealt out among them in the order A, B, B, A, A, B.

| Kind | Games |
|-|-|
| `round robin` | Every pair meets once. |
| `double round robin` | Every pair meets twice, home and away. |
| `knockout` | A seeded bracket. The best seeds have any byes. |
| `placement` | The same, but the losers play on until every place is decided. |
| `playoff` | One round, best against worst. With an odd number, the best seed has a bye. |
| `game` | One game, which needs a winner. |
| `ranking` | None. It puts places from several groups in one order, as [Rankings](#rankings) explains. |

Entrants are separated by commas, and can come from any stage on an earlier line.

| Entrants | Meaning |
|-|-|
| `Lions`, `all teams`, `seed 3`, `seeds 3 to 6`, `seeds 5 to last` | Teams from the `teams:` line. |
| `1st in X`, `3rd to 4th in X`, `3rd to last in X`, `all in X` | Finishing places. Teams that go out in the same round of a knockout or a playoff are level, so take them together. |
| `winner of X`, `winners of X` | Whoever finishes on top. |
| `loser of X`, `losers of X` | Everyone else, best first. |
| `round 1 losers of X`, `quarterfinal losers of X`, `semifinal losers of X` | One round of a bracket, counted from the bracket's own start. `winners` works too. |
| `loser of Cup final`, `winner of Cup semifinal 2` | One game, by its printed name. |

**Byes.** A bye isn't a game, and has no loser. Its team is one of the round's winners. An entrant that doesn't exist, such as 4th in a group of three, is a bye too, and a note on standard error says so. With six teams, `playoff: seeds 1 to 8` gives byes to the top two, while `playoff: all teams` has none. A stage with one team has no games, and that team wins it.

When an entrant in the middle of a list doesn't exist, the later ones move up, and the best seeds have the byes. Take care, since this can pair two teams from one group. If A has only three teams, `knockout: 3rd in A, 3rd in B, 4th in A, 4th in B` gives the bye to 3rd in A, and 3rd in B plays 4th in B.

**Timing.** A stage starts as soon as the stages that it takes from have ended. If it takes just one round or game, it waits just for that round, so a consolation bracket runs beside the main one. To use a team or a place in a second stage, make that stage wait for the first, as in `Cup = knockout after League: all teams`.

**Final places.** A `places:` line may list just a podium. If it stands for fewer teams than `teams:` lists, a note says so, as in `final places are given to 7 of the 8 teams`. An entrant that doesn't exist isn't counted.

examples/double-elimination.txt builds a losers' bracket from these parts.

## Fields
If you have only a few fields, say how many, from 1 to 99 in digits, on one line anywhere in the format:

    fields: 3

Without that line, a round may have any number of games. With it, a round has at most that many. Those that don't fit, the last in the round, move to the start of the next, and may push that round's games on in turn. Rounds are added at the end as needed. Each game shows its field, counted from 1 in each round. With two groups of four, game 4 has moved here from round 1:

    Round 2
       4  Field 1  B         Tigers  v  Kites
       5  Field 2  A          Hawks  v  Lions
       6  Field 3  A          Foxes  v  Wolves

No game moves earlier, or later than it has to. But a field is left empty, and the next game starts a new round, if:
- one of its teams could already be playing in this round,
- a game in this round decides who is in it, or
- its stage waits for one that's still playing, as under **Timing** above. A stage that takes just one game waits just for that game, unless a place feeds both stages.

The line changes only when and where games are played. They keep their order and their numbers, so if you lose a field on the day, change the line and keep your results file.

## Results
Write a line for each game that's been played, in any order, with its number and its teams. Either team can come first.

    7: Lions 0-1 Wolves
    13: Wolves 1-1 Bears, 4-3 on penalties

A drawn game outside a round robin needs its penalties. In a round robin, a win is 3 points and a draw is 1. Teams are ranked by points, goal difference and goals scored, and then by the same three in the games among those who are still level. A format can't change this. Places fill in when the group's last result arrives. If teams are level even then, their places stay open until you put them in order:

    tie in Group B: Otters, Bears

A `tie in` line that settles nothing is a mistake, and so is a result for a game that still waits for a tie to be settled.

## Rankings
A `ranking` compares teams across groups, to find the best runner-up or to seed a bracket by the teams' records. In examples/eleven-teams.txt, A has three teams, and B and C have four each:

    A, B, C = round robin: all teams
    Overall = ranking: all in A, all in B, all in C

    Cup = knockout: 1st to 4th in Overall   # the three winners and the best runner-up
    Plate = knockout: 5th to last in Overall

With examples/eleven-teams-results.txt, this table follows the groups' tables:

    Overall
                                 P  GF  GD  Pts   PPG
      1st   Foxes      1st in B  3   6  +5    9  3.00
      2nd   Owls       1st in A  2   4  +1    4  2.00
      3rd   Herons     1st in C  3   4  +1    6  2.00
      4th   Hawks      2nd in B  3   4  +1    6  2.00
      5th   Lions      2nd in A  2   4  +1    3  1.50
      6th   Bears      2nd in C  3   2   0    4  1.33
      7th   Badgers    3rd in C  3   2   0    4  1.33
      8th   Tigers     3rd in B  3   3  -2    3  1.00
      9th   Otters     3rd in A  2   1  -2    1  0.50
      10th  Wolves     4th in C  3   1  -1    3  1.00
      11th  Red Kites  4th in B  3   3  -4    0  0.00

Take care, since a bracket may still pair two teams from one group. Here Foxes and Hawks, both from B, meet in the Cup's first semifinal.

**Entrants.** Each has to be a place in a single or double round robin that's played. Anything else has no group record, and is refused, even another ranking's place. A group place that a bye has passed on counts, with its record in that group. One that doesn't exist is left out, with a note.

**Order.** All the group winners come first, then all the runners-up, and so on. Teams with the same group place are ranked by points per game, then goal difference per game, then goals scored per game, over all of their games in that group. These are compared exactly, though PPG is printed to two decimals, with halves rounded up.

**Places.** Stages and `places:` take a ranking's places as they take a group's. A ranking has no rounds, and ends when its groups, and anything that it's `after`, have ended. Its place could be any entrant with the group place that belongs there, so `4th in Overall` could be `2nd in B`, but never `1st in B`.

Being ranked doesn't use a place up. It may be in several rankings, and feed a stage too. But a format is refused if some results would send one group place to two stages that run together. Above, a stage that takes `2nd in B` has to be `after Cup, Plate`.

**Filling in.** The winners' places, and their rows in the table, appear once every ranked winner is known, and likewise for each other group place. So an open tie for 2nd in A doesn't hold up the winners. If it holds up a result through the ranking, it's reported as A's tie. Teams that are level in the ranking itself keep their places open until you put them in order, as in a group:

    tie in Overall: Tigers, Lions

## The fine print
**Titles.** A title is one line, and never carries on. A comma at its end is part of it, and is printed.

**Comments.** In either file, a `#` starts a comment only if it begins the line or has a space on each side, so a team can be `Tigers #2`.

A comment among the teams could hide some of them, as in `teams: Lions, Tigers # 2, Hawks, Owls`, or a carried-on line `#1 Stars,`. So from the `teams:` line to the last line that it carries on to, a comment gets a note on standard error if its first character, after the `#` and any spaces, is a digit from 0 to 9. It's still a comment, and no other comment in a format gets a note.

    fixtures: note: format.txt:1: "# 2, Hawks, Owls" is read as a comment

In the results, a line that begins, after any spaces, with a `#` and then a digit straight away gets the note that it's read as a comment, since `#1: Lions 2-1 Tigers` leaves game 1 unplayed. No other comment in the results gets one, so to take a result back quietly, write `# 1: Lions 2-1 Tigers`.

**Names.** Wherever names are compared, in either file, I, i, İ and ı count as one letter, so `KADIKÖY` means Kadıköy, and `izmir` means İzmir. Two teams, or two stages, whose names differ only in those letters share a name, and are refused. Names are printed as the format writes them.

## What's proved, and what's tested
If the program accepts your format and results, you can rely on these things, for any number of teams. Every pair in a round robin meets exactly once. No team plays twice in a round. No game has a bye in it, or comes before the games that decide who is in it. A score goes to the teams that its line names, and a place in a game, a group or a ranking goes only to the team that earned it.

That's proved of what the program works out once it has read the two files, and before it prints the page. The reading and the printing are only tested, and so is giving each stage the entrants that you asked for. The rest of this section says just where the proofs stop.

### Proved
**The games.** Every pair of a round robin's entrants has exactly one game in it, or two in a double round robin. Each side of a game is a listed team, a place in a game or group that's really played, or a place in a ranking of those. Anyone taken as a round's loser, as in `round 1 losers of X`, really lost a game, though for `loser of X` and `losers of X` that's only tested. The games are in order of their rounds, and each is in a later round than all of those that decide who is in it, directly or through a ranking.

**Clashes.** Two rules are checked on every run, and a format that fails the check is refused. What's proved is that the check is enough. First, no team plays twice in a round, or plays itself, however the games go. Second, if a place feeds two stages, or rankings could send it to both, every game of one is in an earlier round than every game of the other. That goes by places, so `1st in A` and `winner of Gold` count as two, and one team that takes both may be in two stages that run together.

**Fields.** All of the above holds with a `fields:` line too. No round then has more games than there are fields, none is empty, and the games keep their order and change only their rounds. No game moves later than it has to: a round sooner, it would be out of order, have no field, or be beside a game that it waits for. Working out which games it waits for is only tested. No game moves earlier, so long as the format has no empty round without the line, which is only tested.

**Results.** Each result goes to the two teams that its line names, with each one's own goals and penalties, and none is left out. Each row of a group's table, and each record that a ranking compares, adds up just its own team's results in that group.

**Places.** A game's or a group's place is filled only when that game or the whole group has been played, and no team takes two places in it. A knockout game's winner is the team with more goals, or else more penalties, and its loser is the other. A group's place goes only to the team that the points and tie-breaks put there. One of several level teams has a place only if a `tie in` line for that group or ranking puts it there.

**Rankings.** A ranking puts all of its group winners above its runners-up, and so on. Its place is filled only when every team that could take it is known and has finished its group. It goes to the team that their records per game put there, so no team is above one with the same group place and a better record.

### Only tested
**Reading and printing.** The tests cover reading the files, where a title ends, comparing names in English or Turkish capitals, and that no two teams share a name. They check which comments get a note, and that a comment changes neither the page nor the exit status. They also cover all that's printed: each place's team or placeholder, the numbers of the fields, that a table lists every team in order, that a ranking's table shows the records that it compared, and that the final places are those that `places:` asks for, with a note if they leave a team out.

**Building the stages.** It's only tested that each stage gets the kind and the entrants that its line asks for, and the right seeding, byes, labels and home teams. So is that a ranking takes only groups' places, has a place for each of them, and numbers them from 1st. The same goes for waiting: that a stage or a ranking waits for everything that it's `after`, that it otherwise starts as **Timing** says, and that one which reuses a place has to wait for the other stage, and isn't just later by chance.

**Accepting and refusing.** The tests check that good formats and results are accepted, and that a finished group's places, and then a ranking's, do fill in. They check that a `fields:` line changes neither what's accepted nor the notes, tables and final places. They also cover the messages, and which line a mistake is reported at. That's never a `tie in` line that settles a tie, and it's the one with a misspelt team, if that's the only slip.

## For programmers
To check a change, run `stet prove --thorough`, and then `stet test --thorough --scripts`. NOTES.md has the rules that must always hold, which comments in the code cite by number, and the smaller rules that this page leaves out.

All of the code is in src/. syntax.stet reads a format, and compiler.stet expands it, with layout.stet for each stage's games, timetable.stet for when it starts, and schedule.stet for the rounds and fields. results.stet reads the results, and progress.stet applies them. It leaves filling the places to filling.stet, picking the line at fault to blame.stet, and the words to mistakes.stet. report.stet makes the page.

The claims behind the promises above are on `Tournament`, `Stages.select`, `layout.ranking`, `Schedule`, `Schedule.fitted` and `progress.apply`. Their terms are in rules.stet for games and outcome.stet for results, and each of those says where the few others are. The lemmas are in src/lemmas/.

A subject's tests are in the .tests file of its name, such as comments.tests, fields.tests or ranking.tests. The tests include two slow, plain models. format_model.tests says what a random format's fixtures should be, or why it should be refused, and rules.tests compares the program with it. That file also plays random formats to the end, and checks the rules on the teams that meet. season_model.tests says what the whole page should be as random results arrive, change and are taken back, and seasons.tests compares the program with that.
