# Notes

## Open questions
- **How much grass counts as reached?** One walk in each direction misses grass that the goat gets to by weaving between obstacles. We shade all that it can reach, so the goat also makes side trips round the other corners.
- **Does the goat have a neck?** The spec doesn't say, so it's a point at the rope's end, and fits through any gap that's wider than nothing. Measure the rope to the goat's mouth.
- **Is a polygon near enough to a round post?** It lies inside the circle, so the rope and the shading can cut into the circle by about a centimetre, or 0.12% of the radius if that's more. That errs on the safe side: a way can seem shorter than it is, but never longer. But the area is the polygon's, so examples/silo.txt gives 578.67 m² where the textbook has 578.43. The alternative is true arcs and tangents, in place of exact sums on a millimetre grid.
- **May the rope slip between posts that only just touch?** It can if they touch at no whole millimetre, and so it can between a post and a wall. Posts of radius 6 at 0,0 and 7 at 5,12 are such a pair. An overlap of 2 mm closes the gap. Closing it for the user would put a corner outside a circle, which could bar a real way and call a bed safe.
- **Should a long walk be drawn more simply?** Every catch and side trip is animated. So 50 m of rope on a post of radius 1 cm makes a 13 MB picture that takes a browser most of a minute to open, and 400 trees make 55 MB. The alternative is to leave some of the walk out.

## Rules that must always hold
1. The rope never passes through an obstacle, or between two that touch.
2. The rope is never stretched beyond its length.
3. Corners are released in exactly the reverse of the order they were caught.
4. The suggested length is shorter than the shortest way around obstacles to any bed.
5. The garden is called safe only if the goat can't touch a bed.
6. The shaded grass is all that the goat can reach, and no more.

## Other rules
- On each lap, the goat winds to its limit from the first corner that the rope catches on. At other corners it turns back once what's ahead is nearer by another way.
- It also turns back once the rope is on 5,000 corners, and the report says so. That changes neither the grazed area nor the verdict.
- With open ground all round the stake, each lap starts due east. Otherwise it starts along a wall.
- The rope may brush a corner or lie along a wall. Of corners in a row, it winds on the farthest. The goat steps over its own rope and the stake, and beds don't catch the rope.
- A post is a polygon of 8 to 64 sides, by its size, with its corners on the circle or under a millimetre inside it, and never outside. It has another corner wherever it needs one to touch an obstacle that the circle touches.
- A name on the stake or the rope is ignored, so `rope feet: 30` is still 30 metres. A name can't have `#` or `:` in it.
- A stake is refused inside an obstacle, going by a post's true circle, and at a point where obstacles meet with open ground on two sides.
- A bed that the goat can just touch is in reach, even one that's drawn inside a building and shares its wall.
- The suggested rope is the most whole centimetres that leave 5 mm to spare, and may be longer than the present one. If that's under a centimetre, the advice is to move the stake. If no bed can be reached, any rope will do.
- Distances are printed to the nearest centimetre, and the verdict goes by the unrounded ones. So a bed at "5 m" may be out of reach of a 5 m rope.
- The area includes any beds that are eaten, and is given to five figures.
- The map leaves out beds and obstacles that are far from the grazed ground. The report has every bed.
- The animation loops, and lasts at most 75 seconds unless `--seconds` says otherwise. A viewer that can't animate shows its end.
- The picture is never saved over the field's file, whether that's named or redirected to standard input. What fed a pipe can't be known.
