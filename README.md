# The Goat's Winding Rope

This command shows where a tethered goat can graze, and whether it can get at the flower beds. It's for a smallholder who is choosing a stake and a rope, or a teacher who is setting the classic puzzle.

You describe the field in a short text file. The command walks the goat to its limit anticlockwise and then clockwise, and tracks the corners that the rope catches on. It writes an animated SVG of the spreading grazed area, and suggests a rope that spares the beds.

## Trying it

From this folder, build the command and run it on an example:

    stet build -o tmp/goat
    tmp/goat examples/smallholding.txt -o tmp/goat.svg

It prints this report:

    The goat is on 13 m of rope, staked at 0,0. It grazes about 472.92 m².

    Going anticlockwise, it reaches its limit at 10,4.8.
      The rope is caught on Barn (10,2).
    Going clockwise, it reaches its limit at 6.6,-4.48.
      The rope is caught on Trough (34 corners).

    Roses: IN REACH, 9.62 m from the stake by the shortest way.
    Cabbages: IN REACH, 11.11 m from the stake by the shortest way.
    Beans: out of reach, 14 m from the stake by the shortest way.
    The garden is not safe. A rope of 9.61 m spares every bed.

Open tmp/goat.svg in a browser to watch the walk. The classic barn and silo puzzles are in examples/ too.

The goat is a point at the rope's end, so **measure the rope to its mouth**.

## Describing a field

A field has a line for each thing in it:

    # Metres, with x to the east and y to the north.
    stake: 0,0
    rope: 13
    building Barn: 3,2 10,2 10,7 3,7
    post Apple tree: -4,5 radius 0.5
    bed Roses: 5,7 9,7 9,9 5,9
    paddock: -20,-15 20,-15 20,15 -20,15

There's one stake, one rope, at most one paddock, and any number of the rest. Buildings and posts are the obstacles, and a fence is a thin building. The paddock matters only to a plan. Names are optional.

An outline is a list of corners, and may be any shape that doesn't cross or touch itself. Shapes may touch or overlap each other, and the stake may be on a wall or a corner. Numbers have up to three decimal places, and go up to 1,000 km.

## Options

Give the field's file, or `-` to read standard input, with any of these options.

| Option | What it does |
|-|-|
| `-o FILE` | Saves the picture. Without it, the picture is printed, and the report goes to standard error. |
| `--rope 9.61` | Tries another rope. |
| `--step 0.5` | Suggests ropes in whole steps of this many metres. |
| `--seconds 60` | Sets how long the animation lasts. |
| `--corners` | Lists each catch and release. |
| `--plan 7` | Chooses up to seven stakes in turn. It can't go with `--corners`. |

The command exits with 0 whether or not the garden is safe, 1 for a mistake in the field, 2 for a bad command line or a file that it can't read, and 3 if it can't write.

## Ropes in round lengths

If your tether is knotted every half metre, add `--step 0.5`, and the 9.61 m above becomes 9.5 m. A step is a whole number of centimetres, from 0.01 to 100 m. Without `--step`, it's one centimetre.

The suggested rope is the most whole steps that leave 5 mm to spare, so it's **always rounded down**. In half metres, a bed at 4.001 m gives 3.5 m, and one at 4.006 m gives 4 m. If even one step is too long, the advice is to move the stake. The field's own rope, `--rope` and the distances to the beds aren't rounded to steps.

## Planning where to move the stake

A plan needs a paddock, of up to 100 m each way. That says where stakes may go and which grass counts, and stops neither rope nor goat.

    (cat examples/smallholding.txt; echo 'paddock: -20,-15 20,-15 20,15 -20,15') > tmp/field.txt
    tmp/goat tmp/field.txt --plan 7 -o tmp/plan.svg

That prints:

    Stake 1: -8,7 on 12.84 m of rope grazes 432 m² of fresh grass.
    Stake 2: 4,-11 on 12.8 m of rope grazes 319 m² of fresh grass.
    Stake 3: 18,13 on 9.84 m of rope grazes 121 m² of fresh grass.
    Stake 4: -15,-15 on 7.02 m of rope grazes 69 m² of fresh grass.
    Stake 5: 17,-15 on 11.99 m of rope grazes 45 m² of fresh grass.
    Stake 6: -19,-5 on 5.68 m of rope grazes 41 m² of fresh grass.
    Stake 7: 5,1 on 8.99 m of rope grazes 28 m² of fresh grass.
    The plan grazes 1055 of the paddock's 1112 m².

![The seven stakes, and the ground that each reaches](examples/plan.svg)

Stakes go at whole metres, on the field's rope, or on the suggested rope for that place if that's shorter. A place is left out if the advice there is to move the stake. Grass is counted in one-metre squares, by their centres. Each stake is the place with the most fresh grass. Ties go to the nearest to the stake before, starting from the field's own, then the westernmost, then the southernmost.

In the picture the stakes appear in order. Printing it, or a viewer that can't animate, shows the whole plan, with a list of the stakes to take outside.

## What the map shows

The map shows all the grazed ground, even outside a paddock, and the nearest part of every bed and obstacle that's near it. The rest of a long one may run off the edge, and far ones are left out. A walk's report has every bed.

To see what's near, draw the smallest north-south rectangle round the grazed ground, and in a plan round the paddock too. Then move each side out by three quarters of the longer side's length. A shape is near if any of it is inside. In the open, that's up to one and a half ropes beyond the goat's reach to the north, south, east or west.

A label is on or beside its own shape, or is joined to it by a thin line. No label covers another or a stake, so **a crowded map may lack some**. Beds get room before obstacles do, and in a walk the nearest bed gets it first.

## Limits

- Lengths are always metres, even in `rope feet: 30`.
- A bed that the goat can just touch is in reach, even if it's against the inside of a building's wall.
- A coarse step can say to move the stake, or leave a place out of a plan, where the field's rope is safe.
- Posts are polygons, so the silo's area is 578.67 m², against the textbook's 578.43. Posts that close a fence should overlap by 2 mm, or the goat may slip between them.
- A large orchard's picture is slow to open and play. Drawing 100 trees takes a second or two, but 400 can take a minute, and so can a plan among 100 trees in the largest paddock.
- Printing a walk shows only what's been grazed so far.
- `-o` refuses to replace the field's file if that's named or redirected to standard input, but it can replace one that was piped in.

## What's proved, and what's only tested

A *span* is a straight piece of rope from the stake or a corner to another corner. A *way* to a bed is any number of spans that are clear of the obstacles, and then a last straight stretch to the bed. Ways go round each post's polygon, and not its circle.

**These are proved** for every run that finishes:
- Corners are released in exactly the reverse of the order they were caught, and each lap ends with all of them released.
- Each lap uses the field's stake and rope. The wound spans and the free rope add up to that rope, and no span counts as shorter than it is.
- Each bed's distance is the length of the shortest way to it. A bed is walled off just when there's no way.
- The garden counts as safe just when the rope is shorter than every way to every bed.
- The suggested rope is a whole number of steps, and is at least 5 mm shorter than every way to every bed. Adding one step plus 5 mm to it would reach a bed.
- The advice is that any rope will do only if none reaches a bed. It's to move the stake only if a bed is within one step plus 5 mm.
- Each planned rope is the field's own, or a shorter one in whole steps. It's at least 5 mm shorter than every way from its stake to every bed.
- Each planned stake passes the same check of where it may stand as the field's own, and no two count the same square of grass.
- No corner of a post's polygon is outside its circle.

**These are checked at every move of a walk.** A plan has no walk.
- Each span that's wound is clear of the obstacles, by the same test that the proofs rely on, and fits in the rope that's left.
- The goat ends each move within the rope that's left, to a micrometre.

**The rest is only tested,** mostly on random fields, against separate slow models or by reading the SVG back and playing it.

The proofs rely on some of it, so a mistake there could still give a wrong verdict or plan. That goes for reading the field and the options, and for putting the answers into words and pictures. It also goes for finding the corners, the clear spans, the last stretch to a bed, whether a stake is in a bed, where a stake may stand, the paddock's squares, and those that each stake reaches.

The tests also check these:
- The suggested rope and a verdict of safe hold for the true circle of each post. Nothing gets between a post and what it touches at a whole millimetre, or overlaps by 2 mm.
- The rope's free end stays taut and clear of the obstacles. Where each lap reaches its limit is tested only on a few fixed fields.
- The area is right to one part in 100,000, with posts as polygons and each wound span rounded up to a micrometre.
- The shading covers just the grass within reach. It spreads behind the rope in a walk, and stake by stake in a plan.
- Outside a plan, a step changes only the advice.
- A plan chooses the best place each time, on the full rope that it's allowed. It stops early only when it runs out of grass, and asking for more stakes never changes the earlier ones.
- The map and its labels are as described above. That goes by a guess at the letters' widths, since the viewer chooses the font.
