#!/bin/sh
# With 24 places, ten motifs and a few rules, the built program, $PROGRAM, has ten seconds for 30
# cards or 50 lines, however rare they are. It runs in an empty folder.
set -eu
. "$(dirname "$0")/timing.sh"

for reflections in same different; do
  printf 'places 24\nmotifs 0 1 2 3 4 5 6 7 8 9\nreflections %s\n' "$reflections" > plan
  printf 'mirror 1 2\napart 0 0\napart 1 3\napart 4 5\n' >> plan

  time_choices plan "$reflections.json" '--mirror yes' '--mirror no' '--repeats 3,4,6' \
    '--repeats 2 --mirror yes' '--repeats 4 --mirror no' '--repeats 8,12,24'

  # This ledger has every unit of four motifs, six times round, except for the turns of one.
  {
    printf '{"cards": ['
    seq -w 0 9999 | grep -vxE '8999|9899|9989|9998' | sed 's/./& /g; s/.*/"&&&&&&"/' | paste -sd , -
    printf ']}\n'
  } > full.json
  bowl count plan --ledger full.json > counts
  grep -qxE '6 times +1 +1' counts
  bowl issue plan full.json --repeats 6 > cards
  grep -q '"8 9 9 9 8 9 9 9 ' full.json
  if bowl issue plan full.json --repeats 6 2> refusal; then exit 1; fi
  grep -q 'has 0 matching designs left' refusal
done
