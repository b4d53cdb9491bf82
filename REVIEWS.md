# Reviews

## 2027-01-08, after `--step` (a4ac36e)

I found two bugs, both in the picture. I found no wrong verdict, distance, suggestion or plan, and no panic. A `/` in a field below stands for a new line.

### Bugs

**1. The map leaves out a long bed that's just beyond the rope, even when it's the nearest.**

    stake: 0,0
    rope: 5
    bed Beans: -15,6 15,6 15,8 -15,8
    bed Roses: 11,-1 12,-1 12,1 11,1

Run `tmp/main field.txt -o goat.svg`.
- *Right:* the Beans are on the map. They're 1 m from the grazed ground, and they set the suggested rope. NOTES.md leaves out only beds "that are far from the grazed ground".
- *Seen:* the map has none of the Beans, nor their label, and the dotted way runs off its top. The Roses, 6 m from the grazed ground, are drawn. So the picture shows a goat with 6 m to spare, when it has 1 m. The report and the heading are right.

**2. A long bed that's on the map has no label, even while it's being eaten.**

    stake: 0,0
    rope: 5
    bed Beans: 3,-15 5,-15 5,15 3,15

Run `tmp/main field.txt -o goat.svg`.
- *Right:* "Beans, 3 m" shows on the map. NOTES.md says that a bed always keeps its label, and there's plenty of room.
- *Seen:* the bed is drawn and stained red, but its label is at y = -427, off the page. Nothing in the picture says which bed is eaten.
- A plan does the same. With `--plan 3` on `stake: 0,0 / rope: 5 / paddock: 0,0 10,0 10,10 0,10 / bed Beans: 11,-20 13,-20 13,40 11,40`, the bed is drawn, and its name is at y = -1148.8.

### For the owner to decide

These are known gaps, and not bugs. I tried each, and each could hurt a user.
- **A round rope may have nothing to spare.** With `--step 0.5` on `stake: 0,0 / rope: 5 / bed: 5,0.004 7,0.004 5,1`, the bed is "5 m from the stake" and "A rope of 5 m spares every bed". That's true by under 2 micrometres, so a real knot could reach it. Always rounding down would keep the usual 5 mm. This is NOTES.md's second open question. On its first, I'd keep the rule that never rounds up into a bed.
- **A coarse step can say that there's no room when there is.** With `--step 10` on `stake: 0,0 / rope: 0.5 / bed: 9,-1 17,0 9,1`, the report ends "The garden is safe. Move the stake: there's no room for a rope between it and a bed." Likewise, `--plan 3 --step 5` on `stake: 0,0 / rope: 1 / bed: 1.9,-1 17,0 1.9,1 / paddock: -1,-1 1,-1 1,1 -1,1` says "No fresh grass is left in safe reach", though the field's own stake and rope safely reach all four squares. The ticket asks for both, but neither message mentions the step.
- **A pipe can overwrite the field.** `cat field.txt | tmp/main - -o field.txt` replaces the field with the picture, and says nothing. Should `-o` refuse to replace a file that isn't an SVG?
- **The goat slips between posts that touch at no whole millimetre.** In `stake: -2,2 / rope: 10 / post: 0,0 radius 0.333 / post: 0.6,0.8 radius 0.667 / building: -0.1,-20 0,-20 0,-0.1 -0.1,-0.1 / building: 0.5,1 0.6,1 0.6,20 0.5,20 / bed: 2,-1 3,-1 3,-2`, the two posts close a fence, but the bed is "IN REACH" at 5 m, and the area is 276 m². With a radius of 0.335, they're 39.32 m and 201 m². The verdict errs on the safe side, but the grass is overstated, with no warning.
- **The silo puzzle's area is given to five figures, and only three are right.** examples/silo.txt gives 578.67 m², which is for the polygon. A teacher's answer, πL²/2 + L³/3R, is 578.43 m².

### What I tried
- 6,000 random fields of touching, overlapping and lined-up buildings and beds, with seven sizes of step, against a model that I wrote separately. The refused stakes, distances and advice all matched, as did about 2,800 whole plans, and the area where I sampled it.
- 5,000 fields with posts, concave shapes and 1 mm fences, from millimetres to hundreds of kilometres across. Mirroring and moving a field kept its area, and with no posts its distances. (I didn't compare areas for posts at scales under a metre.) Each suggested rope and planned stake was safe when tried on its own.
- 3,000 fields with `--corners`, reading the SVG back. Corners were released in reverse, the free rope added up, and the moving rope stayed out of the buildings.
- Steps at and past each limit, and oddly written. Beds at a knot and just beyond one. `--step 0.01` against no step.
- CR LF, markup and other scripts in names, a post given twice, the picture piped back in, links and redirects to the field's file, and a full disk.
- The largest paddock with 100 trees, fences and ropes of up to 100 m. No plan took over 37 s on four cores. A building of 1,000 corners took about a second.
- Six finished pictures, by eye in Chromium.
