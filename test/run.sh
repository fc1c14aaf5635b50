#!/bin/sh
# Runs the built program, $PROGRAM, on a tournament far larger than a league's.
set -eu

{
  echo "teams: $(seq -f 'Team %g' -s ', ' 1 200)"
  echo "League = round robin: all teams"
  echo "Cup = knockout: all in League"
  echo "Plate = knockout: round 1 losers of Cup"
} > large
"$PROGRAM" large > out
test "$(grep -c '^ *[0-9]*  League ' out)" = 19900
test "$(grep -c '^ *[0-9]*  Cup ' out)" = 199
test "$(grep -c '^ *[0-9]*  Plate ' out)" = 71
test "$(grep -c '^Round ' out)" = 207
