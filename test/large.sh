#!/bin/sh
# Runs each command of the built program, $PROGRAM, on a large bowl, and uses up a small one from
# several processes at once. It runs in an empty folder.
set -eu

write_plan() {
  printf 'places %s\nmotifs %s\n' "$1" "$(seq -s ' ' -f 'm%g' 1 "$2")"
  printf 'mirror m2 m3\napart m1 m2\napart m4 m4\nreflections same\n'
}

total_of() { "$PROGRAM" count "$1" | awk '$1 == "total" { gsub(",", ""); print $2 }'; }

write_plan 360 30 > huge.plan
[ "$(total_of huge.plan | wc -c)" -gt 500 ]

# A card's number leads to a ring that's identified as that card, even after it's turned.
write_plan 48 30 > large.plan
"$PROGRAM" issue large.plan large.json --new --cards 2 > cards
number=$("$PROGRAM" reprint large.plan large.json 2 | awk '$2 == "Design" { print $3 }')
ring=$("$PROGRAM" list large.plan --from "$number" --limit 1 2> /dev/null | cut -f 2)
"$PROGRAM" identify large.plan "${ring#* } ${ring%% *}" --ledger large.json > identity
grep -qx "Design $number of $(total_of large.plan)" identity
grep -qx 'Issued as card 2.' identity

# A visitor's own ring is recorded as it was typed, through a link to the ledger.
ring=$(seq -s ' ' -f 'm%g' 30 -1 7)
ln -s large.json link.json
"$PROGRAM" identify large.plan "$ring $ring" --ledger link.json --record > identity
grep -qx 'Recorded as card 3.' identity
grep -qF "\"$ring $ring\"" large.json

# Four runs share out all 5,204 designs, and none is left over or given twice.
write_plan 8 5 > small.plan
[ "$(total_of small.plan)" = 5204 ]
for run in 1 2 3 4; do
  "$PROGRAM" issue small.plan small.json --new --cards 1301 --seed 1 > "cards.$run" &
done
wait
cat cards.1 cards.2 cards.3 cards.4 | awk '$2 == "Design" { print $3 }' | sort -n > numbers
seq 1 5204 | cmp - numbers
if "$PROGRAM" issue small.plan small.json 2> refusal; then exit 1; fi
grep -q '0 designs left' refusal
