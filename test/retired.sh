#!/bin/sh
# With 24 places and ten motifs, the built program, $PROGRAM, has ten seconds for 30 cards or 50
# lines, however many of the motifs have retired partners. It runs in an empty folder.
set -eu
. "$(dirname "$0")/timing.sh"

for one_way in '9' '0 4' '0 3 4 5 6 7 8 9'; do
  printf 'places 24\nmotifs 0 1 2 3 4 5 6 7 8 9\nreflections same\n' > plan
  printf 'mirror 1 2\napart 0 0\napart 1 3\n' >> plan
  for motif in $one_way; do
    printf '%s\n' "retired old$motif" "mirror $motif old$motif" "apart 2 old$motif" >> plan
  done

  time_choices plan "$one_way.json" '' '--mirror yes' '--mirror no' '--repeats 3,4,6' \
    '--repeats 2 --mirror no'
done
