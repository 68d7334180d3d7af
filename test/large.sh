#!/bin/sh
# Runs a season far longer than any real one: a league of 200 teams and 39,800 matches, and then a
# bracket of best-of-seven series for its top 128. The team with the lower number always wins.
set -eu

awk 'BEGIN {
  print "competition: Large\nleague: League"
  for (t = 1; t <= 200; t++) print "teams: T" t
  for (h = 1; h <= 200; h++) for (a = 1; a <= 200; a++) if (h != a) {
    print "L" h "-" a, "2027-01-01 T" h " v T" a
    print "L" h "-" a, (h < a ? "1-0" : "0-1") > "results"
  }
  for (t = 1; t <= 128; t++) side[t] = t "th in League"
  for (left = 64; left >= 1; left /= 2) for (t = 1; t <= left; t++) {
    name = "R" left "-" t
    print "series: " name
    for (g = 1; g <= 7; g++) print name "-" g, "2027-02-01", side[t], "v", side[2 * left + 1 - t]
    for (g = 1; g <= 4; g++) print name "-" g, "1-0" > "results"
    side[t] = "winner of " name
  }
}' > competition

"$PROGRAM" competition --today 2027-03-01 --results results > out
test "$(grep -cE '^ +[0-9]+\. ' out)" = 40689

"$PROGRAM" competition --today 2027-03-01 --give-up-through 2027-03-01 > out
grep -qE '^ +1 +T1 +398 +398 +0 +0 +398 +0 +\+398 +1194$' out
grep -qF 'R1-1: T1 4-0 T2 in games. Won by T1.' out

# With no points to be won, all 200 teams are level, and head-to-head has to order them.
awk '{ print } /^league:/ { print "points: 0 0 0\nranking: head-to-head" }' competition > level
"$PROGRAM" level --today 2027-03-01 --all > out
grep -qE '^ +200 +T200 +398 +0 +0 +398 +0 +398 +-398 +0$' out
grep -qF 'R1-1: T1 4-0 T2 in games. Won by T1.' out

# The same results as one list, last match first. No two teams may meet twice in a day, so the return
# matches and each round's games get dates of their own.
awk '$2 == "2027-01-01" { if (substr($3, 2) + 0 > substr($5, 2) + 0) $2 = "2027-01-02" }
  $2 == "2027-02-01" { split(substr($1, 2), id, "-"); $2 = (2092 - id[1]) "-02-0" id[3] }
  { print }' competition > spread
awk 'BEGIN {
  print "Date,HomeTeam,AwayTeam,FTHG,FTAG"
  for (left = 1; left <= 64; left *= 2) for (t = 1; t <= left; t++) for (g = 1; g <= 4; g++)
    print "0" g "/02/" (2092 - left) ",T" (2 * left + 1 - t) ",T" t ",0,1"
  for (h = 1; h <= 200; h++) for (a = 1; a <= 200; a++) if (h != a)
    print (h < a ? "01" : "02") "/01/2027,T" h ",T" a "," (h < a ? "1,0" : "0,1")
}' > list

spread() { "$PROGRAM" spread --today 2092-01-01 --give-up-through 2092-01-01 "$@"; }
spread --memory by-id --results results > expected
spread --memory by-row --published list > out
grep -qF 'R1-1: T1 4-0 T2 in games. Won by T1.' out
cmp expected out

# The same list with each of the league's rows two days out, away from the date of the return match.
sed -e 's,^01/01/2027,30/12/2026,' -e 's,^02/01/2027,04/01/2027,' list > moved
spread --memory moved-rows --published moved > out
cmp expected out

# Those rows are checked again from memory. Half of them are dated after the 2nd, and are kept back.
early() { "$PROGRAM" "$1" --today 2027-01-05 --memory early --all "$2" "$3" > out; }
early spread --published moved
early spread --give-up-through 2027-01-02
test "$(grep -c 'no result yet' out)" = 19900

# With every league match's sides turned round, all of them are new, and are protected again.
awk '/^L/ { home = $3; $3 = $5; $5 = home } { print }' spread > turned
early turned --save L1-2
test "$(grep -cE '^ +[0-9]+\. ' out)" = 39800
