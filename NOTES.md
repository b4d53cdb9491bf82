# Notes

## Open questions
None.

## Rules that must always hold
1. The rope never passes through an obstacle, or between two that touch, except that it may slip where a post touches something at no whole millimetre. An overlap of 2 mm closes that gap.
2. The rope is never stretched beyond its length.
3. Corners are released in exactly the reverse of the order they were caught.
4. A suggested or planned rope is at least 5 mm shorter than the shortest way around obstacles to any bed, whatever the step.
5. Every suggested rope is a whole number of steps, and so is every planned rope that isn't the field's own.
6. The garden is called safe only if the goat can't touch a bed.
7. The shaded grass is all that the goat can reach, and no more.
8. Any planned stake and rope, tried on their own in the same field, are accepted and leave the garden safe.
9. A plan counts no grass twice, and none that the goat can't reach.
10. Asking for more stakes never changes the earlier ones.
11. Some of every bed that's near the grazed ground is on the map.
12. Every label can be read, and belongs plainly to the shape that it names.

## Other rules
- The goat fits through any gap that's wider than nothing.
- The goat makes side trips round corners, to grass that its two laps would miss. Every catch and side trip is animated, however large that makes the picture.
- On each lap, the goat winds to its limit from the first corner that the rope catches on. At other corners it turns back once what's ahead is nearer by another way.
- It also turns back once the rope is on 5,000 corners, and the report says so. That changes neither the grazed area nor the verdict.
- With open ground all round the stake, each lap starts due east. Otherwise it starts along a wall.
- The rope may brush a corner or lie along a wall. Of corners in a row, it winds on the farthest. The goat steps over its own rope and the stake, and beds don't catch the rope.
- A post is a polygon of 8 to 64 sides, by its size, with its corners on the circle or under a millimetre inside it. It has another corner wherever it needs one to touch an obstacle that the circle touches. So a way round a post can seem shorter than it is, but never longer.
- A name on the stake, the rope or the paddock is ignored. A name can't have `#` or `:` in it.
- A stake is refused inside an obstacle, going by a post's true circle, and at a point where obstacles meet with open ground on two sides.
- The suggested rope may be longer than the present one. If no bed can be reached, any rope will do.
- Distances are printed to the nearest centimetre, and the verdict goes by the unrounded ones. So a bed at "5 m" may be out of reach of a 5 m rope.
- The area includes any beds that are eaten, and is given to five figures.
- The map also takes in any corner of a shape, and any end of a shortest way, that's near by README.md's rule. A far shape is drawn if it happens to fall on the map.
- A label goes by the part of its shape that's on the map, and lies wholly on the map. So there's none for a shape that's off the map or only in its outer four pixels, or for a name that's wider than the map.
- A label is on or beside its shape if it can't be taken there to name another. Otherwise a thin line, of up to about a third of the map's width, joins it to a dot on the shape. Its middle is never on another bed or obstacle, unless it's on its own shape too.
- No label covers another's line or the scale bar. None is under a flag, or under the goat or rope of the still picture, though they pass over labels as they move. No two lines cross. A label with no such place is left off.
- In a walk, beds get room for their labels in the order of their shortest ways, and walled-off ones last. Ties go to the earlier in the field, as do all beds in a plan, and obstacles. A plan's rope lengths come between the beds and the obstacles.
- The animation loops, and lasts at most 75 seconds unless `--seconds` says otherwise. A viewer that can't animate shows its end.

## Other rules for a plan
- The goat touches a square's centre if the rope just gets there, with each span rounded up to a micrometre, as in the walk.
- The field's own stake has to be one that's accepted, but may be outside the paddock or in a bed.
- A place may be walled off from the stake before it, since the goat is led there.
- A paddock that's missing or too large is reported with no line. An N of 2^63 or more is a bad command line.
- Ground has the colour of the first stake to reach it, and a line in each stake's colour marks where its rope ends. After eight stakes, each reuses the colour that's farthest away.
- A list under the map has each stake's place, rope and fresh grass. The rope's length is also beside the stake on the map, if there's room off the beds and obstacles that's no nearer to another stake. Where stakes are close, a later one's number covers an earlier one's.
- Each stake takes two seconds of the animation, or less if that would pass the 75.
