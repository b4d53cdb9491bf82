# Reviews

## 2027-01-08, after `--step` (a4ac36e)

I found two bugs, both in the picture. I found no wrong verdict, distance, suggestion or plan, and no panic. A `/` in a field below stands for a new line.

### Bugs

**1. The map leaves out a long bed that's just beyond the rope, even when it's the nearest.**

    stake: 0,0
    rope: 5
    bed Beans: -15,6 15,6 15,8 -15,8
    bed Roses: 11,-1 12,-1 12,1 11,1

Run `tmp/main field.txt -o goat.svg`.
- *Right:* the Beans are on the map. They're 1 m from the grazed ground, and they set the suggested rope. NOTES.md leaves out only beds "that are far from the grazed ground".
- *Seen:* the map has none of the Beans, nor their label, and the dotted way runs off its top. The Roses, 6 m from the grazed ground, are drawn. So the picture shows a goat with 6 m to spare, when it has 1 m. The report and the heading are right.

**2. A long bed that's on the map has no label, even while it's being eaten.**

    stake: 0,0
    rope: 5
    bed Beans: 3,-15 5,-15 5,15 3,15

Run `tmp/main field.txt -o goat.svg`.
- *Right:* "Beans, 3 m" shows on the map. NOTES.md says that a bed always keeps its label, and there's plenty of room.
- *Seen:* the bed is drawn and stained red, but its label is at y = -427, off the page. Nothing in the picture says which bed is eaten.
- A plan does the same. With `--plan 3` on `stake: 0,0 / rope: 5 / paddock: 0,0 10,0 10,10 0,10 / bed Beans: 11,-20 13,-20 13,40 11,40`, the bed is drawn, and its name is at y = -1148.8.

### For the owner to decide

These are known gaps, and not bugs. I tried each, and each could hurt a user.
- **A round rope may have nothing to spare.** With `--step 0.5` on `stake: 0,0 / rope: 5 / bed: 5,0.004 7,0.004 5,1`, the bed is "5 m from the stake" and "A rope of 5 m spares every bed". That's true by under 2 micrometres, so a real knot could reach it. Always rounding down would keep the usual 5 mm. This is NOTES.md's second open question. On its first, I'd keep the rule that never rounds up into a bed.
- **A coarse step can say that there's no room when there is.** With `--step 10` on `stake: 0,0 / rope: 0.5 / bed: 9,-1 17,0 9,1`, the report ends "The garden is safe. Move the stake: there's no room for a rope between it and a bed." Likewise, `--plan 3 --step 5` on `stake: 0,0 / rope: 1 / bed: 1.9,-1 17,0 1.9,1 / paddock: -1,-1 1,-1 1,1 -1,1` says "No fresh grass is left in safe reach", though the field's own stake and rope safely reach all four squares. The ticket asks for both, but neither message mentions the step.
- **A pipe can overwrite the field.** `cat field.txt | tmp/main - -o field.txt` replaces the field with the picture, and says nothing. Should `-o` refuse to replace a file that isn't an SVG?
- **The goat slips between posts that touch at no whole millimetre.** In `stake: -2,2 / rope: 10 / post: 0,0 radius 0.333 / post: 0.6,0.8 radius 0.667 / building: -0.1,-20 0,-20 0,-0.1 -0.1,-0.1 / building: 0.5,1 0.6,1 0.6,20 0.5,20 / bed: 2,-1 3,-1 3,-2`, the two posts close a fence, but the bed is "IN REACH" at 5 m, and the area is 276 m². With a radius of 0.335, they're 39.32 m and 201 m². The verdict errs on the safe side, but the grass is overstated, with no warning.
- **The silo puzzle's area is given to five figures, and only three are right.** examples/silo.txt gives 578.67 m², which is for the polygon. A teacher's answer, πL²/2 + L³/3R, is 578.43 m².

### What I tried
- 6,000 random fields of touching, overlapping and lined-up buildings and beds, with seven sizes of step, against a model that I wrote separately. The refused stakes, distances and advice all matched, as did about 2,800 whole plans, and the area where I sampled it.
- 5,000 fields with posts, concave shapes and 1 mm fences, from millimetres to hundreds of kilometres across. Mirroring and moving a field kept its area, and with no posts its distances. (I didn't compare areas for posts at scales under a metre.) Each suggested rope and planned stake was safe when tried on its own.
- 3,000 fields with `--corners`, reading the SVG back. Corners were released in reverse, the free rope added up, and the moving rope stayed out of the buildings.
- Steps at and past each limit, and oddly written. Beds at a knot and just beyond one. `--step 0.01` against no step.
- CR LF, markup and other scripts in names, a post given twice, the picture piped back in, links and redirects to the field's file, and a full disk.
- The largest paddock with 100 trees, fences and ropes of up to 100 m. No plan took over 37 s on four cores. A building of 1,000 corners took about a second.
- Six finished pictures, by eye in Chromium.

## 2027-01-08, a second look (5f39f27)

I looked where the review above didn't, mainly at the picture as a browser plays and prints it. I found two more bugs, both in the labels, and no wrong report, lost data or panic. The code hasn't changed, so bugs 1 and 2 are still open.

### Bugs

**3. A U-shaped wall or bed puts its name on something else.**

    stake: 0,-8
    rope: 10
    building Wall: -6,-5 -5.7,-5 -5.7,4.7 5.7,4.7 5.7,-5 6,-5 6,5 -6,5
    building Shed: -2,-1.5 2,-1.5 2,1.5 -2,1.5

Run `tmp/main field.txt -o goat.svg`.
- *Right:* the shed is labelled "Shed", and "Wall" is on or beside the wall. Both are wholly on the map, with room for their names.
- *Seen:* "Wall" is written in the middle of the shed, 4.7 m from any part of the wall. "Shed" isn't on the map, and the wall has no label.
- Beds do it too. In `stake: 0,0 / rope: 6 / bed Border: -8,-8 8,-8 8,8 7,8 7,-7 -7,-7 -7,8 -8,8 / bed Roses: -2,5 2,5 2,10 -2,10`, "Border, 7 m" is written across the Roses. So the bed that's being eaten bears the name and distance of the one that's safe.
- Plans of both fields put the names in the same wrong places. Add `paddock: -10,-10 10,-10 10,10 -10,10`, and use `--plan 3`.

**4. Beds that are side by side have their labels printed over each other.**

    stake: 0,0
    rope: 10
    bed Carrots: -3,9 -1.8,9 -1.8,12 -3,12
    bed Onions: -1.2,9 0,9 0,12 -1.2,12
    bed Lettuce: 0.6,9 1.8,9 1.8,12 0.6,12
    bed Beans: 2.4,9 3.6,9 3.6,12 2.4,12

Run `tmp/main field.txt -o goat.svg`, and open the picture.
- *Right:* each label can be read. These are ordinary vegetable beds, 1.2 m wide with paths between, and the map has room. NOTES.md says that a bed always keeps its label.
- *Seen:* one smear, roughly "Carrots, OnioLettuceBeans, 9.31 m". The labels are about 100 pixels wide and 45 apart, on one line. Three of the four distances are hidden, including the nearest bed's.

### For the owner to decide
- **A large orchard's animation can't be watched.** NOTES.md has every catch animated, "however large that makes the picture", and README.md's minute for 400 trees leaves out opening it. Should there be a still picture, or a warning? With its animation stripped out, the largest below showed in under 4 s. Each field has `stake: 0,0`, `bed: 34,-1 36,-1 36,1 34,1`, and posts of radius 0.2, 6 m apart in a square about the stake. The times are from one run each in headless Chromium, on four cores with no GPU.

  | Trees | Rope | SVG | Loads in | Plays at |
  |-|-|-|-|-|
  | 36 | 40 m | 1 MB | 0.4 s | 16 frames a second |
  | 100 | 40 m | 5 MB | 3 s | a frame a second |
  | 196 | 60 m | 16 MB | 40 s | a frame every 20 to 75 s |
  | 400 | 80 m | 55 MB | 5 minutes | no frame in the next 45 s |

  One thin pole is enough to slow it: `stake: 0,0 / rope: 15 / post: 1,0 radius 0.02` plays at two frames a second.
- **Printing a walk prints only what's been grazed so far.** Printed a fifth of the way through, examples/smallholding.txt shows no bed eaten, under a badge that says it's not safe. A plan prints whole. Should a walk too?
- **A unit on the rope is dropped without a warning**, as NOTES.md says. `stake: 0,0 / rope feet: 30 / bed: 20,0 21,0 21,1` is "not safe", though 30 feet is 9.14 m. The report does say "30 m". Should a name on the rope be refused?
- **A bed that's drawn against the inside of a wall gets eaten**, as NOTES.md says. `stake: 0,0 / rope: 5 / building Greenhouse: 3,-2 7,-2 7,2 3,2 / bed Tomatoes: 3,-1 4,-1 4,1 3,1` cuts the rope to 2.99 m. With the bed 1 mm further in, any rope will do. That errs on the safe side, but README.md doesn't warn of it.

### What I tried
- Two walks in Chromium, stopped at nine moments in all, and 13 other pictures by eye. Plans of 15 and 120 stakes printed whole on A4, from part-way through their animations.
- Both laps' limits on 2,000 random convex buildings, with up to 90 m of rope, against my own model. All matched. By hand, a rope that winds on past its own stake, and one that ends just at a corner.
- 1,400 pens of posts and thin fences that overlap by about 2 mm, from 20 cm to 6 km across. The goat got out of none.
- 2,000 walled yards of known area, turned at five angles, with about half of them over 500 km from 0,0. All matched to the five figures given.
- The smallholding cut short at every byte. `-o` to a link, a device, a folder and a missing folder. Tabs, joiners and odd spaces in names, and the largest `--seconds`. A lone CR doesn't end a comment, so a bed after one is ignored, but I doubt that a real file would have one.
- Times with 100 trees and 20 fenced-off beds or 180 open ones, with 400 trees, and with a fence of 200 posts. The slowest was 65 s, for a plan among 100 trees of radius 0.5 on a 40 m rope.
