#!/bin/sh
# Runs the built program, $PROGRAM, on a tournament far larger than a league's.
set -eu

{
  echo "teams: $(seq -f 'Team %g' -s ', ' 1 200)"
  echo "League = round robin: all teams"
  echo "Cup = knockout: all in League"
  echo "Plate = knockout: round 1 losers of Cup"
} > large
"$PROGRAM" large > out
test "$(grep -c '^ *[0-9]*  League ' out)" = 19900
test "$(grep -c '^ *[0-9]*  Cup ' out)" = 199
test "$(grep -c '^ *[0-9]*  Plate ' out)" = 71
test "$(grep -c '^Round ' out)" = 207

# The better seed wins every league game, so the cup's games fill in by seed.
awk '$2 == "League" { print $1 ": Team", $4, ($4 < $7 ? "1-0" : "0-1"), "Team", $7 }' out > results
"$PROGRAM" large results > out
grep -Eq 'Cup round 1 game 1 +Team 57 +v +Team 200$' out
grep -Eq 'Cup round 2 game 1 +Team 1 +v +winner of Cup round 1 game 72$' out

# With a # before each result, nothing is played, and each gets its note.
sed 's/^/#/' results > numbered
"$PROGRAM" large numbered > unplayed 2> notes
"$PROGRAM" large | cmp - unplayed
test "$(grep -c 'is read as a comment$' notes)" = 19900

# With fields, the same results give the same games and table, and no team plays twice in a round.
unscheduled() { sed -E '/^(Round [0-9]+)?$/d; s/ Field [0-9]+ //; s/ +/ /g' "$1"; }
unscheduled out > games
for fields in 1 3 99; do
  { cat large; echo "fields: $fields"; } > park
  "$PROGRAM" park results > fitted
  unscheduled fitted | cmp - games
  awk -v fields="$fields" '
    $1 == "Round" { if ($2 != ++round) exit 1; field = 0 }
    $2 == "Field" && ($3 != ++field || field > fields) { exit 1 }
    $4 == "League" && (busy[round, $6]++ || busy[round, $9]++) { exit 1 }
  ' fitted
done

# A hundred groups of three or four, ranked together. The better seed wins by its own number.
{
  echo "teams: $(seq -f 'Team %g' -s ', ' 1 350)"
  echo "$(seq -f 'G%g' -s ', ' 1 100) = round robin: all teams"
  echo "Overall = ranking: $(seq -f 'all in G%g' -s ', ' 1 100)"
  echo "Cup = knockout: 1st to 128th in Overall"
  echo "Plate = knockout: 129th to last in Overall"
} > ranked
"$PROGRAM" ranked > out
awk '$2 ~ /^G/ { print $1 ": Team", $4, ($4 < $7 ? $4 "-0" : "0-" $7), "Team", $7 }' out > results
"$PROGRAM" ranked results > out

# Runners-up 101 to 150 won two games in three, and the rest one in two, so the 28th is Team 123.
grep -Eq 'Cup round 1 game 1 +Team 100 +v +Team 123$' out
test "$(grep -c ' in G[0-9]* ' out)" = 350

# Lost output isn't a success.
if [ -w /dev/full ]; then
  code=0
  "$PROGRAM" large > /dev/full 2> err || code=$?
  test "$code" = 3
fi
