#!/usr/bin/env python3
# Runs the built program with --decimals, and checks the file as a machine would read it. Every side is
# measured against the pins, since one corner that's rounded outward is enough to bind.
import cmath
import collections
import itertools
import math
import os
import re
import subprocess


def run(arguments):
    printed = subprocess.run([os.environ["PROGRAM"], *arguments.split(), "-o", "disc"], check=True,
                             stdout=subprocess.PIPE, text=True).stdout
    with open("disc/outline.csv") as file:
        header, *lines = file.read().splitlines()
    assert header == "x_mm,y_mm,curvature_per_mm"
    table, play, notes = re.split(r"for at most (\S+) arcmin", printed.split("\n\n", 1)[1])
    return table + notes, float(play), lines


def billionths(lines, decimals):
    return [tuple(int(cell.replace(".", "")) * 10 ** (9 - decimals) for cell in line.split(",")[:2])
            for line in lines]


# Each exact point has to belong to the same line as the point before it, or else to the next line.
def check_order(lines, exact, decimals):
    points, unit = billionths(lines, decimals), 10 ** (9 - decimals)
    possible = {-1}
    for line, (x, y) in zip(exact, billionths(exact, 9)):
        begun = {i + 1 for i in possible
                 if i + 1 < len(lines) and float(lines[i + 1].split(",")[2]) == float(line.split(",")[2])}
        possible = {i for i in (possible - {-1}) | begun
                    if abs(points[i][0] - x) <= unit and abs(points[i][1] - y) <= unit}
    assert len(lines) - 1 in possible, "the lines aren't the exact outline's points"


def check_no_folds(points):
    def reaches(a, b, c, d):
        turns = [(b[0] - a[0]) * (y - a[1]) - (b[1] - a[1]) * (x - a[0]) for x, y in (c, d)]
        return turns[0] * turns[1] <= 0 and all(min(a[k], b[k]) <= max(c[k], d[k]) for k in (0, 1))

    sides = list(zip(points, points[1:]))
    size = 2 * max(abs(a[k] - b[k]) for a, b in sides for k in (0, 1))
    squares = collections.defaultdict(list)
    for i, (a, b) in enumerate(sides):
        for square in itertools.product({a[0] // size, b[0] // size}, {a[1] // size, b[1] // size}):
            squares[square].append(i)
    for nearby in squares.values():
        for i, j in itertools.combinations(nearby, 2):
            if 1 < j - i < len(sides) - 1:
                meet = reaches(*sides[i], *sides[j]) and reaches(*sides[j], *sides[i])
                assert not meet, f"the outline meets itself at {sides[i]}"


def distance_to_side(point, start, end):
    along = ((point - start) / (end - start)).real
    return abs(point - start - (end - start) * min(max(along, 0), 1))


# Follows one pin round the disc in small steps, keeping it as near as it gets to each side in turn.
def least_distance(points, pins, ring, offset, step):
    def distance(at, side):
        shaft = at * step / (ring + offset * pins) * (pins - 1)
        return distance_to_side((ring - cmath.rect(offset, shaft)) * cmath.rect(1, shaft / (pins - 1)), *side)

    least, at = math.inf, 0
    for side in zip(points, points[1:]):
        here = distance(at, side)
        for move in 8, -8, 1, -1:
            while (there := distance(at + move, side)) < here:
                at, here = at + move, there
        least = min(least, here)
    return least


def check(pins, ring, pin_radius, offset, tolerance, options="", places=(2, 3, 4, 5)):
    sizes = f"--pins {pins} --ring-radius {ring} --pin-radius {pin_radius} --offset {offset}"
    arguments = f"{sizes} --tolerance {tolerance} {options}"
    table, least_play, exact = run(arguments)
    middle = float(exact[0].split(",")[0]) + offset
    for decimals in places:
        same_table, play, lines = run(f"{arguments} --decimals {decimals}")
        assert same_table == table, "the recommendation changed"
        assert play >= least_play, "less play is promised than the profile has"
        number = rf"(?!-0\.0*,)-?(0|[1-9]\d*)\.\d{{{decimals}}}"
        assert all(re.fullmatch(rf"{number},{number},-?\d+\.\d{{9}}", line) for line in lines), "wrong digits"
        check_order(lines, exact, decimals)

        nodes = billionths(lines, decimals)
        assert nodes[0] == nodes[-1], "the outline is open"
        assert all(a != b for a, b in zip(nodes, nodes[1:])), "a move has no length"
        check_no_folds(nodes)

        points = [complex(x, y) / 1e9 for x, y in nodes]
        is_high = [abs(point) >= middle for point in points]
        assert sum(b and not a for a, b in zip(is_high, is_high[1:])) == pins - 1, "wrong lobe count"

        # These steps find a distance to within 0.000001 mm.
        step = math.sqrt(8e-6 * pin_radius)
        least = min(least_distance(points, pins, ring + ring_error, offset + offset_error, step)
                    for ring_error, offset_error in itertools.product({-tolerance, tolerance}, repeat=2))
        gap = least - pin_radius - 2 * tolerance  # Both the pin and the outline may be oversize.
        assert gap > 0, f"{arguments} binds by {-gap} mm at {decimals} places"


check(12, 50, 5, 2.5, 0.005, places=range(2, 9))
check(40, 64, 3, 1.3, 0.002)
check(3, 20, 4, 3, 0.01)

# The least gap all the way round, flanks that are nearly radial, and a bend that nearly folds.
check(8, 10, 1.5, 0.8, 0, "--step 0.0001 --max-change 0.0001")
check(21, 40, 2.26, 1.831, 0.005)
check(12, 50, 5.1, 4, 0.002)
