# Notes

## Open questions
- **How much grass counts as reached?** One walk in each direction misses grass that the goat gets to by weaving between obstacles. We shade all that it can reach, so the goat also makes side trips round the other corners.
- **Does the goat have a neck?** The spec doesn't say, so it's a point at the rope's end, and fits through any gap that's wider than nothing. Measure the rope to the goat's mouth.

## Rules that must always hold
1. The rope never passes through an obstacle, or between two that touch.
2. The rope is never stretched beyond its length.
3. Corners are released in exactly the reverse of the order they were caught.
4. The suggested length is shorter than the shortest way around obstacles to any bed.
5. The garden is called safe only if the goat can't touch a bed.
6. The shaded grass is all that the goat can reach, and no more.
