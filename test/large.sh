#!/bin/sh
# Runs the built program, $PROGRAM, on a crowded field and on the largest numbers that it takes.
set -eu

# An orchard of 100 trees, with 1,600 corners. The bed is straight down a row.
printf 'stake: 0,0\nrope: 40\nbed: 34,-1 36,-1 36,1 34,1\n' > orchard.txt
for x in -27 -21 -15 -9 -3 3 9 15 21 27; do
  for y in -27 -21 -15 -9 -3 3 9 15 21 27; do
    echo "post: $x,$y radius 0.2" >> orchard.txt
  done
done

"$PROGRAM" orchard.txt -o orchard.svg > report
grep -q 'The garden is not safe. A rope of 33.99 m spares every bed.' report

"$PROGRAM" - -o far.svg > report <<FIELD
stake: -1000000,-1000000
rope: 1000000
post: -999999,-999999 radius 0.001
building: -1000000,1000000 999990,-1000000 1000000,-1000000 -999990,1000000
bed: 1000000,1000000 999999,1000000 1000000,999999
FIELD
grep -q 'tires of winding' report
grep -q 'The garden is safe.' report
