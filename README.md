# The Goat's Winding Rope

Shows where a tethered goat can graze, and whether the garden is safe. It walks the goat to its limit anticlockwise and then clockwise, tracks the corners that the rope catches on, writes an animated SVG of the spreading grazed area, and suggests a rope that spares the beds.

    stet build -o tmp/goat
    tmp/goat examples/smallholding.txt -o tmp/goat.svg

Open tmp/goat.svg in a browser. The command prints:

    The goat is on 13 m of rope, staked at 0,0. It grazes about 472.92 m².

    Going anticlockwise, it reaches its limit at 10,4.8.
      The rope is caught on Barn (10,2).
    Going clockwise, it reaches its limit at 6.6,-4.48.
      The rope is caught on Trough (34 corners).

    Roses: IN REACH, 9.62 m from the stake by the shortest way.
    Cabbages: IN REACH, 11.11 m from the stake by the shortest way.
    Beans: out of reach, 14 m from the stake by the shortest way.
    The garden is not safe. A rope of 9.61 m spares every bed.

The goat is a point at the rope's end, so **measure the rope to its mouth**. examples/ also has the classic barn and silo puzzles.

| Option | What it does |
|-|-|
| `-o FILE` | Saves the picture. Without it, the picture is printed, and the report goes to standard error. |
| `--rope 9.61` | Tries another rope. |
| `--step 0.5` | Suggests ropes in whole steps of this many metres. |
| `--seconds 60` | Sets how long the animation lasts. |
| `--corners` | Lists each catch and release. |
| `--plan 7` | Chooses up to seven stakes in turn. It can't go with `--corners`. |

It exits with 0 whether or not the garden is safe, 1 for a mistake in the field, 2 for a bad command line or a file that it can't read, and 3 if it can't write.

## The map

The map shows all the grazed ground, and the nearest part of every bed and obstacle that's near it. The rest of a long one may run off the edge, and far ones are left out. The report has every bed.

To see what's near, draw the smallest north-south rectangle round the grazed ground, and in a plan round the paddock too. Then move each side out by three quarters of the longer side's length. A shape is near if any of it is inside. In the open, that's up to one and a half ropes beyond the goat's reach to the north, south, east or west.

A label is on or beside its own shape, or is joined to it by a thin line. No label covers another or a stake, so **a crowded map may lack some**. Beds get room before obstacles do, and in a walk the nearest bed gets it first.

## Ropes in round lengths

If your tether is knotted every half metre, add `--step 0.5`, and the 9.61 m above becomes 9.5 m. A step is a whole number of centimetres, from 0.01 to 100 m.

The usual suggestion is **always rounded down** to a whole number of steps, so it keeps its 5 mm to spare. With a bed at 4.001 m it's 3.5 m, and at 4.006 m it's 4 m. If that leaves no rope, the advice is to move the stake. The field's own rope, `--rope` and the distances to the beds aren't rounded.

## Describing a field

    # Metres, with x to the east and y to the north.
    stake: 0,0
    rope: 13
    building Barn: 3,2 10,2 10,7 3,7
    post Apple tree: -4,5 radius 0.5
    bed Roses: 5,7 9,7 9,9 5,9
    paddock: -20,-15 20,-15 20,15 -20,15

There's one stake, one rope, at most one paddock, and any number of the rest. Names are optional. An outline may be any shape that doesn't cross or touch itself, and a fence is a thin building. Shapes may touch or overlap each other, and the stake may be on a wall or a corner. Numbers have up to three decimal places, and go up to 1,000 km. Give `-` as the file to read standard input.

A farmyard takes a moment, an orchard of 100 trees two seconds, and one of 400 about a minute.

## Planning where to move the stake

A plan needs a paddock, of up to 100 m each way. That says where stakes may go and which grass counts, and stops neither rope nor goat.

    (cat examples/smallholding.txt; echo 'paddock: -20,-15 20,-15 20,15 -20,15') > tmp/field.txt
    tmp/goat tmp/field.txt --plan 7 -o tmp/plan.svg

That prints:

    Stake 1: -8,7 on 12.84 m of rope grazes 432 m² of fresh grass.
    Stake 2: 4,-11 on 12.8 m of rope grazes 319 m² of fresh grass.
    Stake 3: 18,13 on 9.84 m of rope grazes 121 m² of fresh grass.
    Stake 4: -15,-15 on 7.02 m of rope grazes 69 m² of fresh grass.
    Stake 5: 17,-15 on 11.99 m of rope grazes 45 m² of fresh grass.
    Stake 6: -19,-5 on 5.68 m of rope grazes 41 m² of fresh grass.
    Stake 7: 5,1 on 8.99 m of rope grazes 28 m² of fresh grass.
    The plan grazes 1055 of the paddock's 1112 m².

![The seven stakes, and the ground that each reaches](examples/plan.svg)

Stakes go at whole metres, on the field's rope, or the suggested rope for that place if that's shorter. With `--step` that's the round suggestion. A place is left out if the advice there is to move the stake. Grass is counted in one-metre squares, by their centres. Each stake is the place with the most fresh grass. Ties go to the nearest to the stake before, starting from the field's own, then the westernmost, then the southernmost.

In the picture the stakes appear in order. Printing it, or a viewer that can't animate, shows the whole plan, with a list of the stakes to take outside.

This plan takes a moment. With 100 trees in the largest paddock, a 40 m rope takes about half a minute on four cores.

## How sure it is

A *span* is a straight piece of rope from the stake or a corner to another corner. A *way* to a bed is any number of spans that are clear of the obstacles, and then a last straight stretch to the bed.

**Proved**, for runs that finish
- Corners are released in exactly the reverse of the order they were caught, and each lap ends with all of them released.
- Each lap uses the field's stake and rope. The wound spans and the free rope add up to that rope, and no span counts as shorter than it is.
- Each bed's distance is the length of the shortest way to it. A bed is walled off just when there's no way.
- The garden counts as safe just when the rope is shorter than every way to every bed.
- The suggested rope is shorter than every way to every bed. The advice is that any rope will do only if none reaches a bed.
- At every step, the suggested rope is at least 5 mm shorter than every way to every bed.
- The suggested rope is a whole number of steps, which are centimetres without `--step`. Adding one step plus 5 mm to it would reach a bed. The advice is to move the stake only if a bed is within one step plus 5 mm.
- No corner of a post's polygon is outside its circle.
- Each planned rope is no longer than the field's, and is at least 5 mm shorter than every way from its stake to every bed. With `--step`, it's the field's rope or a whole number of steps.
- Each planned stake passes the same check of where it may stand as the field's own, and no two count the same square of grass.

The proofs rely on these parts, which are only tested. A mistake in one could still give a wrong verdict or plan.
- Reading the field and the options, and putting the answers into words and pictures.
- Finding the corners, which spans are clear, the last stretch to a bed, and whether the stake is in a bed. Ways go round each post's polygon, and not its circle.
- Deciding where a stake may stand, listing the paddock's squares, and finding those that each stake reaches.

**Checked as the goat walks**, and so not in a plan, which has no walk
- Each span that's wound is clear of the obstacles, by the same test that the proofs rely on, and fits in the rope that's left.
- The goat ends each move within the rope that's left, to a micrometre.

**Also only tested**, mostly against separate slow models on random fields
- That the suggested rope and a verdict of safe hold for the true circle of each post, and that nothing gets between a post and what it touches at a whole millimetre, or overlaps by 2 mm. NOTES.md says how near the polygons come.
- That the rope's free end stays taut and clear of the obstacles, in the walk and in the SVG. Where each lap reaches its limit is tested on a few fixed fields.
- The area, to one part in 100,000, with posts as polygons and each wound span rounded up to a micrometre.
- That the SVG shades just the grass within reach, and that the shading spreads behind the rope. The tests read the SVG back and play it.
- That the report says what was found, and that the picture agrees with it: the badge, the stained beds, the dotted way, the flags, the scale bar, the gauge and the goat.
- That `--step 0.01` changes nothing, and that outside a plan a step changes only the advice.
- That a plan chooses the best place each time, on the full rope that it's allowed, that it counts just the grass in reach, that it stops early only when it runs out of grass, and that asking for more stakes never changes the earlier ones.
- That a plan's picture shows its stakes in order, each with just the ground that it reaches.
- That the nearest part of each near bed and obstacle is on the map.
- That each label is wholly on the map, is on, beside or joined to its own shape, and covers no stake or other label, and which labels a crowded map keeps. That goes by a guess at the letters' widths, since the viewer chooses the font.
