#!/usr/bin/env python3
"""Plays the SVG that the built program writes, and checks the rope that a viewer would see."""
import bisect
import math
import os
import subprocess
import xml.etree.ElementTree as ElementTree

SVG = "{http://www.w3.org/2000/svg}"
ROPE, BARN_WIDTH = 16, 7
FIELD = f"""
stake: 0,0
rope: {ROPE}
building Barn & <loft>: 3,2 {3 + BARN_WIDTH},2 10,7 3,7
building: -7,-5 -4,-6 -3,-3.5 -6,-2.5
post: -4,5 radius 0.5
post: 6,-5 radius 0.8
bed: 5,7 9,7 9,9 5,9
"""

# Positions are written to a tenth of a pixel.
ROUNDING = 0.15


def points(text):
    return [tuple(map(float, pair.split(","))) for pair in text.split()]


def keys(animate):
    times = [float(time) for time in animate.get("keyTimes").split(";")]
    return times, animate.get("values").split(";")


def mix(a, b, share):
    return (a[0] + (b[0] - a[0]) * share, a[1] + (b[1] - a[1]) * share)


def depth_inside(spot, convex):
    """How far the spot is inside an obstacle. The picture's y runs down, so they go clockwise."""
    return min(
        ((spot[0] - a[0]) * (b[1] - a[1]) - (spot[1] - a[1]) * (b[0] - a[0])) / math.dist(a, b)
        for a, b in zip(convex, convex[1:] + convex[:1])
    )


printed = subprocess.run(
    [os.environ["PROGRAM"], "-"], input=FIELD.encode(), capture_output=True, check=True
)
root = ElementTree.fromstring(printed.stdout)

# A browser ignores an animation that breaks any of these rules, and says nothing.
for animate in root.iterfind(".//*[@keyTimes]"):
    times, values = keys(animate)
    assert len(times) == len(values) and times == sorted(times) and times[0] == 0
    assert times[-1] == 1 or (animate.get("calcMode") == "discrete" and times[-1] < 1)

obstacles = [points(shape.get("points")) for shape in root.iterfind(f".//{SVG}polygon[@class]")]
pixels_a_metre = math.dist(*obstacles[0][:2]) / BARN_WIDTH
stake = points(root.find(".//*[@id='free-end']/*").get("values").split(";")[0])[0]
free_times, free_values = keys(root.find(".//*[@id='free-end']/*"))
spans = [
    (*keys(group[0])[0][1:], *points(group.find("*[@class='wound']").get("points")))
    for group in root.iterfind(".//*[@class='wound']/..")
]

longest, most_corners = 0, 0
for tick in range(1000):
    time = (tick + 0.5) / 1000
    after = bisect.bisect_right(free_times, time)
    share = (time - free_times[after - 1]) / (free_times[after] - free_times[after - 1])
    (pivot, was), (same_pivot, will_be) = points(free_values[after - 1]), points(free_values[after])
    assert pivot == same_pivot, time

    # Spans are written in the order of their release, so the outermost comes first.
    rope = [stake]
    for caught, released, start, end in reversed(spans):
        if caught <= time < released:
            assert start == rope[-1], time
            rope.append(end)

    assert rope[-1] == pivot, time
    rope.append(mix(was, will_be, share))
    lines = list(zip(rope, rope[1:]))
    for a, b in lines:
        steps = math.ceil(math.dist(a, b) / 5) + 1
        for spot in (mix(a, b, step / steps) for step in range(steps + 1)):
            assert all(depth_inside(spot, convex) < ROUNDING for convex in obstacles), time

    longest = max(longest, sum(math.dist(a, b) for a, b in lines) / pixels_a_metre)
    most_corners = max(most_corners, len(rope) - 2)

assert abs(longest - ROPE) < 0.03, longest
assert most_corners > 10, most_corners
