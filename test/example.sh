#!/bin/sh
# Follows two fans through the example with the built program, $PROGRAM.
set -eu
example=$(dirname "$0")/../example

# The commands in README.md print just what it shows.
readme=$example/../README.md
ln -s "$example" example
sed -n 's/^    tmp\/main //p' "$readme" | while read -r arguments; do "$PROGRAM" $arguments; done > out
awk '/^```/ { is_shown = !is_shown; next } is_shown' "$readme" > shown
test -s shown
diff shown out
rm scores.memory

scores() { "$PROGRAM" "$example/cup.txt" --today 2027-01-17 "$@" > out; }
has() { grep -qF -- "$1" out || { echo "expected '$1' in:"; cat out; exit 1; }; }

scores --results "$example/results.txt" --watched A1,A2
has 'Ashford 2-1 Brill'
has 'Leaves out 1 match so far.'
has '2nd in Group A v Deal'

scores --watched S1
has 'would reveal A3'

scores --give-up A3
has 'Brill 1-0 Deal on aggregate. Seen 1 of 2.'
has 'Ashford v winner of Semi-final'

scores --watched S2
has 'Ashford v Brill'

# The example's list has the same results.
scores --all
mv out by-id
scores --memory listed --published "$example/list.csv" --watched A1,A2,S1,S2 --give-up A3 --all
cmp by-id out

# Without --today, the date comes from the clock and the time zone.
before=$(TZ=JST-9 date +%F)
TZ=JST-9 "$PROGRAM" "$example/cup.txt" > out
grep -qF "$before" out || has "$(TZ=JST-9 date +%F)"
