#!/bin/sh
# Runs the built program, $PROGRAM, on a crowded field and on the largest numbers that it takes.
set -eu

# An orchard of 100 trees, with 1,600 corners. The bed is straight down a row.
printf 'stake: 0,0\nrope: 40\nbed: 34,-1 36,-1 36,1 34,1\n' > orchard.txt
for x in -27 -21 -15 -9 -3 3 9 15 21 27; do
  for y in -27 -21 -15 -9 -3 3 9 15 21 27; do
    echo "post: $x,$y radius 0.2" >> orchard.txt
  done
done

"$PROGRAM" orchard.txt -o orchard.svg > report
grep -q 'The garden is not safe. A rope of 33.99 m spares every bed.' report

"$PROGRAM" - -o far.svg > report <<FIELD
stake: -1000000,-1000000
rope: 1000000
post: -999999,-999999 radius 0.001
building: -1000000,1000000 999990,-1000000 1000000,-1000000 -999990,1000000
bed: 1000000,1000000 999999,1000000 1000000,999999
FIELD
grep -q 'tires of winding' report
grep -q 'The garden is safe.' report

# An allotment of 2,500 beds has far more names than room. The nearest bed's is there.
awk 'BEGIN {
  print "stake: 0.2,0.2\nrope: 20"
  for (x = -49; x < 50; x += 2) for (y = -49; y < 50; y += 2)
    print "bed: " x "," y " " x + 0.5 "," y " " x + 0.5 "," y + 0.5 " " x "," y + 0.5
}' > allotment.txt
timeout 20 "$PROGRAM" allotment.txt -o allotment.svg > report
grep -q '>bed 1225, 0.99 m<' allotment.svg

# Seven stakes for the smallholding have to take under ten seconds.
timeout 10 "$PROGRAM" - --plan 7 -o plan.svg > report <<FIELD
stake: 0,0
rope: 13
building Barn: 3,2 10,2 10,7 3,7
building Hen house: -7,-5 -4,-6 -3,-3.5 -6,-2.5
post Apple tree: -4,5 radius 0.5
post Trough: 6,-5 radius 0.8
bed Roses: 5,7 9,7 9,9 5,9
bed Cabbages: -14,-8 -10,-9 -9,-6 -13,-5
bed Beans: 14,-3 17,-3 17,3 14,3
paddock: -20,-15 20,-15 20,15 -20,15
FIELD
grep -q "The plan grazes 1055 of the paddock's 1112 m²." report

# On the largest paddock, every rope that's shortened is in half metres.
"$PROGRAM" - --plan 1000000 --step 0.5 -o plan.svg > report <<FIELD
stake: 0,0
rope: 1000000
paddock: 0,0 100,0 100,100 0,100
bed: 49,49 51,49 51,51 49,51
FIELD
grep -q '^Stake 1: ' report
if grep '^Stake' report | grep -Ev ' on [0-9]+(\.5)? m of rope'; then exit 1; fi

# The largest paddock, at the edge of the field, with thousands of stakes and with the longest rope.
for rope in 1 1000000; do
  "$PROGRAM" - --plan 1000000 -o plan.svg > report <<FIELD
stake: -1000000,-1000000
rope: $rope
paddock: 999900,999900 1000000,999900 1000000,1000000 999900,1000000
FIELD
  grep -q "The plan grazes 10000 of the paddock's 10000 m²." report
done
