# The Goat's Winding Rope

Shows where a tethered goat can graze, and whether the garden is safe. It walks the goat to its limit anticlockwise and then clockwise, tracks the corners that the rope catches on, writes an animated SVG of the spreading grazed area, and suggests a rope that spares the beds.

    stet build -o tmp/goat
    tmp/goat examples/smallholding.txt -o tmp/goat.svg

Open tmp/goat.svg in a browser. The command prints:

    The goat is on 13 m of rope, staked at 0,0. It grazes about 472.92 m².

    Going anticlockwise, it reaches its limit at 10,4.8.
      The rope is caught on Barn (10,2).
    Going clockwise, it reaches its limit at 6.6,-4.48.
      The rope is caught on Trough (34 corners).

    Roses: IN REACH, 9.62 m from the stake by the shortest way.
    Cabbages: IN REACH, 11.11 m from the stake by the shortest way.
    Beans: out of reach, 14 m from the stake by the shortest way.
    The garden is not safe. A rope of 9.61 m spares every bed.

The goat is a point at the rope's end, so **measure the rope to its mouth**. examples/ also has the classic barn and silo puzzles.

| Option | What it does |
|-|-|
| `-o FILE` | Saves the picture. Without it, the picture is printed, and the report goes to standard error. |
| `--rope 9.61` | Tries another rope. |
| `--seconds 60` | Sets how long the animation lasts. |
| `--corners` | Lists each catch and release. |

It exits with 0 whether or not the garden is safe, 1 for a mistake in the field, 2 for a bad command line or a file that it can't read, and 3 if it can't write.

## Describing a field

    # Metres, with x to the east and y to the north.
    stake: 0,0
    rope: 13
    building Barn: 3,2 10,2 10,7 3,7
    post Apple tree: -4,5 radius 0.5
    bed Roses: 5,7 9,7 9,9 5,9

There's one stake and one rope, and any number of the rest. Names are optional. An outline may be any shape that doesn't cross or touch itself, and a fence is a thin building. Shapes may touch or overlap each other, and the stake may be on a wall or a corner. Numbers have up to three decimal places, and go up to 1,000 km. Give `-` as the file to read standard input.

A farmyard takes a moment, an orchard of 100 trees two seconds, and one of 400 about a minute.

## How sure it is

A *way* to a bed is any number of clear spans from the stake, from corner to corner, and then a last straight stretch to the bed.

**Proved**, for runs that finish
- Corners are released in exactly the reverse of the order they were caught, and each lap ends with all of them released. That's about the log that the report and the animation are made from.
- The spans that are wound and the rope that's left add up to the whole rope, and no span counts as shorter than it is. Each lap ends on the field's stake, with just the field's rope.
- Each bed's distance is the length of a real way, and no way is shorter. A bed is walled off just when there's no way to it.
- The suggested rope is more than 4 mm shorter than every way to every bed, and 15 mm more would reach one. The advice is to move the stake only if 15 mm reaches a bed, and that any rope will do only if none reaches one.
- The garden counts as safe just when the rope is shorter than every way to every bed.
- No corner of a post's polygon is outside its circle.

The proofs about ways take three things as given: the list of corners, which spans are clear, and the last stretch, including whether the stake is in the bed. They go round each post's polygon, and not its circle. They stop at the numbers, before those are put into words or drawn.

**Checked on every step, as it runs**
- Each span that's wound is clear of the obstacles, and fits in the rope that's left.
- The goat ends each move within the rope that's left, to a micrometre.

**Only tested**, mostly against separate slow models on random fields
- Reading the field, and the three things that the proofs take as given.
- That the suggested rope and a verdict of safe hold for the true circle of each post, and that nothing gets between a post and what it touches at a whole millimetre, or overlaps by 2 mm. NOTES.md says how near the polygons come.
- That the rope's free end stays taut and clear of the obstacles, in the walk and in the SVG. Where each lap reaches its limit is tested on a few fixed fields.
- The area, to one part in 100,000, with posts as polygons and each wound span rounded up to a micrometre.
- That the SVG shades just the grass within reach, and that the shading spreads behind the rope. The tests read the SVG back and play it.
- That the report says what was found, and that the picture agrees with it: the badge, the stained beds, the dotted way, the flags, the scale bar, the gauge and the goat.
