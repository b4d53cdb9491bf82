# The Goat's Winding Rope

Shows where a tethered goat can graze, and whether the garden is safe. It walks the goat to its limit anticlockwise and then clockwise, tracks the corners that the rope catches on, writes an animated SVG of the spreading grazed area, and suggests a rope that spares the beds.

    stet build -o tmp/goat
    tmp/goat examples/smallholding.txt -o tmp/goat.svg

Open tmp/goat.svg in a browser. The command prints:

    The goat is on 13 m of rope, staked at 0,0. It grazes about 472.92 m².

    Going anticlockwise, it reaches its limit at 10,4.8.
      The rope is caught on Barn (10,2).
    Going clockwise, it reaches its limit at 6.6,-4.48.
      The rope is caught on Trough (34 corners).

    Roses: IN REACH, 9.62 m from the stake by the shortest way.
    Cabbages: IN REACH, 11.11 m from the stake by the shortest way.
    Beans: out of reach, 14 m from the stake by the shortest way.
    The garden is not safe. A rope of 9.61 m spares every bed.

The goat is a point at the rope's end, so **measure the rope to its mouth**. examples/ also has the classic barn and silo puzzles.

| Option | What it does |
|-|-|
| `-o FILE` | Saves the picture. Without it, the picture is printed, and the report goes to standard error. |
| `--rope 9.61` | Tries another rope. |
| `--seconds 60` | Sets how long the animation lasts. |
| `--corners` | Lists each catch and release. |

It exits with 0 whether or not the garden is safe, 1 for a mistake in the field, 2 for a bad command line or a file that it can't read, and 3 if it can't write.

## Describing a field

    # Metres, with x to the east and y to the north.
    stake: 0,0
    rope: 13
    building Barn: 3,2 10,2 10,7 3,7
    post Apple tree: -4,5 radius 0.5
    bed Roses: 5,7 9,7 9,9 5,9

There's one stake and one rope, and any number of the rest. Names are optional. An outline may be any shape that doesn't cross or touch itself, and a fence is a thin building. Shapes may touch or overlap each other, and the stake may be on a wall or a corner. Numbers have up to three decimal places, and go up to 1,000 km. Give `-` as the file to read standard input.

A farmyard takes a moment, an orchard of 100 trees two seconds, and one of 400 about a minute.

## How sure it is

**Proved**
- Corners are released in exactly the reverse of the order they were caught, and each lap ends with all of them released. That's about the log that the report and the animation are made from.
- No route of clear spans from the stake to a corner is shorter than the distance that's found for that corner.
- The suggested rope is at least 5 mm shorter than the way that was found to each bed. The garden is called safe just when the rope is shorter than all of those ways.

**Checked on every step, as it runs**
- Each span that's wound is clear of the obstacles, and fits in the rope that's left.
- The goat ends each move within the rope that's left, to a micrometre.

**Only tested**, mostly against a separate slow model on random fields
- Finding the corners, and deciding which spans are clear.
- The last stretch of a way, from a corner or the stake to the bed, and that the goat could really take that way.
- That the rope's free end stays taut and clear of the obstacles, in the walk and in the SVG.
- That the shading is just the grass within reach. Its area is tested on puzzles with known answers.
