#!/usr/bin/env python3
# Runs the built program, and turns the polygon that it wrote inside a ring of pins. This knows no
# formula for a cycloid, and most of its shaft angles lie between the ones that the program tests.
import bisect
import cmath
import csv
import itertools
import math
import os
import subprocess
import xml.etree.ElementTree


def distance_to_side(point, start, end):
    along = ((point - start) / (end - start)).real
    return abs(point - start - (end - start) * min(max(along, 0), 1))


def check(pins, ring, pin_radius, offset, tolerance, *options):
    sizes = f"--pins {pins} --ring-radius {ring} --pin-radius {pin_radius} --offset {offset}"
    command = f"{sizes} --tolerance {tolerance} -o disc".split()
    subprocess.run([os.environ["PROGRAM"], *command, *options], check=True)
    assert xml.etree.ElementTree.parse("disc/load.svg").getroot().tag.endswith("}svg")
    with open("disc/outline.csv") as file:
        points = [complex(float(row["x_mm"]), float(row["y_mm"])) for row in csv.DictReader(file)]

    assert points[0] == points[-1], "the outline is open"
    points.pop()
    bearings = [cmath.phase(point) % math.tau for point in points]
    assert all(a < b for a, b in zip(bearings, bearings[1:])), "the outline turns back"
    is_high = [abs(point) > ring - pin_radius for point in points]
    assert sum(b and not a for a, b in zip(is_high, is_high[1:])) == pins - 1, "wrong lobe count"

    # Each pin is measured against the nearest half of a lobe on both sides of it.
    reach = len(points) // (pins - 1) // 2
    least = math.inf
    errors = [-tolerance, tolerance]
    for ring_error, offset_error, turn in itertools.product(errors, errors, range(251)):
        shaft = math.tau * turn / 251
        pin = turn % pins
        seat = cmath.rect(ring + ring_error, math.tau * pin / pins)
        center = (seat - cmath.rect(offset + offset_error, shaft)) * cmath.rect(1, shaft / (pins - 1))
        nearby = bisect.bisect(bearings, cmath.phase(center) % math.tau)
        for i in range(nearby - reach, nearby + reach):
            side = points[i % len(points)], points[(i + 1) % len(points)]
            least = min(least, distance_to_side(center, *side))

    gap = least - pin_radius - 2 * tolerance  # Both the pin and the outline may be oversize.
    assert 0 < gap < 0.002, f"the least gap is {gap} mm"


check(12, 50, 5, 2.5, 0.005)
check(40, 64, 3, 1.3, 0.002)
check(3, 20, 4, 3, 0.01)
check(21, 40, 3, 1.2, 0.1, "--max-change", "1")
