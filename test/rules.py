#!/usr/bin/env python3
"""Runs the built program on random designs, and checks the rules on what it writes.

The geometry and the timing are worked out again here, from the SVG and the setup list alone.
An argument sets the number of designs.
"""
import math
import os
import random
import re
import subprocess
import sys
import xml.etree.ElementTree as xml

SHADES = {"red": "#e5383b", "blue": "#3a86ff", "green": "#3cb960"}


class Design:
    """A fan of branches, some of which fork again. Each keeps to its own band of the floor."""

    def __init__(self, rng):
        self.height, self.width, self.thickness = rng.choice(
            [(48, 24, 8), (48, 24, 7.5), (30, 15, 3), (40, 38, 10), (60, 12, 6)])
        gaps = rng.sample(range(self.height // 6, self.height * 3 // 4), rng.randint(2, 5))
        self.speeds = sorted((gap, rng.randint(1000, 1300) - 15 * gap) for gap in gaps)
        self.stock = {color: rng.choice([0, 150, 400, 3000]) for color in SHADES}
        self.tolerance = rng.choice([1, 10, 10, 50])
        self.floor = rng.choice([None, (9000, 4000)])
        self.parents = {"p0": None}
        self.lines = ["path p0 red 100,2000 600,2000"]
        self.fork(rng, "p0", 600, 0, 4000, depth=2)

    def fork(self, rng, parent, x, top, bottom, depth):
        count = rng.randint(1, 3) + (depth == 2)
        band = (bottom - top) / count
        for index in range(count):
            name, middle = f"p{len(self.parents)}", top + band * (index + 0.5)
            end = x + 900
            points = [f"{end},{middle:.0f}"]
            for _ in range(rng.randint(0, 2)):
                end += rng.randint(400, 1500)
                points.append(f"{end},{middle + band * rng.uniform(-0.2, 0.2):.0f}")
            self.parents[name] = parent
            self.lines.append(
                f"path {name} {rng.choice(list(SHADES))} after {parent} {' '.join(points)}")
            if depth > 1 and rng.random() < 0.3:
                self.fork(rng, name, end, middle - band / 2, middle + band / 2, depth - 1)

    def text(self):
        lines = [f"tile {self.height} {self.width} {self.thickness}", f"tolerance {self.tolerance}"]
        lines += ["floor %d %d" % self.floor] if self.floor else []
        lines += ["stock %s %d" % each for each in self.stock.items()]
        lines += ["speed %d %d" % each for each in self.speeds]
        return "\n".join(lines + self.lines)

    def speed(self, gap):
        for (low, below), (high, above) in zip(self.speeds, self.speeds[1:]):
            if low <= gap <= high:
                return below + (above - below) * (gap - low) / (high - low)


class Tile:
    def __init__(self, rect, row):
        self.x, self.y, self.degrees = map(float, re.findall(r"-?[\d.]+", rect.get("transform")))
        self.fill, self.path = rect.get("fill"), row[1]
        self.striker = None if row[6] == "hand" else int(row[6]) - 1
        motion = rect[1]
        # The animation waits for a second before the push.
        self.falls = float(motion.get("keyTimes").split(";")[1]) * float(motion.get("dur")[:-1]) - 1
        assert abs(self.falls - float(row[7])) < 6e-4, "the list and the picture disagree"
        assert math.dist((self.x, self.y), (float(row[3]), float(row[4]))) < 0.1
        assert self.fill == SHADES[row[2]]

    def outline(self, back, front, width):
        cos, sin = math.cos(math.radians(self.degrees)), math.sin(math.radians(self.degrees))
        half = width / 2
        corners = [(back, -half), (front, -half), (front, half), (back, half)]
        return [(self.x + a * cos - b * sin, self.y + a * sin + b * cos) for a, b in corners]


def sides(outline):
    return zip(outline, outline[1:] + outline[:1])


def meet(first, second):
    """Clips one convex outline by each side of the other, and says whether anything is left."""
    for (ax, ay), (bx, by) in sides(second):
        kept = []
        for p, q in sides(first):
            dp, dq = ((bx - ax) * (y - ay) - (by - ay) * (x - ax) for x, y in (p, q))
            if dp >= 0:
                kept.append(p)
            if dp * dq < 0:
                kept.append(tuple(u + (v - u) * dp / (dp - dq) for u, v in zip(p, q)))
        first = kept
    return bool(first)


def check_tiles(design, tiles):
    half = design.thickness / 2
    standing = [tile.outline(-half, half, design.width) for tile in tiles]
    reach = [tile.outline(half, half + design.height, design.width) for tile in tiles]
    for index, tile in enumerate(tiles):
        assert (tile.striker is None) == (index == 0)
        if index > 0:
            assert tiles[tile.striker].falls < tile.falls, "a tile falls before it's struck"
            assert meet(reach[tile.striker], standing[index]), "a striker is out of reach"
        if design.floor:
            assert all(0 <= at <= edge for corner in standing[index]
                       for at, edge in zip(corner, design.floor)), "a tile is off the floor"
        for other, near in enumerate(tiles):
            if other != index and abs(near.x - tile.x) < 100 and abs(near.y - tile.y) < 100:
                assert not meet(standing[index], standing[other]), "two tiles overlap"
                if meet(reach[index], standing[other]):
                    assert tile.path in (near.path, design.parents[near.path]), "a stray strike"
                    assert 0 < near.falls - tile.falls < 0.25, "a short cut"
    for color, owned in design.stock.items():
        assert sum(tile.fill == SHADES[color] for tile in tiles) <= owned, f"too much {color}"


def check_steps(design, tiles, listing):
    """Each tile stands and falls as the gap in the setup list and her speeds say it should."""
    steps = re.findall(r"tiles? (\d+)(?:-(\d+))?: (fork row, )?gap ([\d.]+)", listing)
    assert sum(int(last or first) - int(first) + 1 for first, last, _, _ in steps) == len(tiles) - 1
    for first, last, is_fork, gap in steps:
        step = float(gap) + design.thickness
        # The list rounds the gap to a hundredth, which matters where her speeds change steeply.
        ends = [end for end in (float(gap) - 0.005, float(gap), float(gap) + 0.005)
                if design.speeds[0][0] <= end <= design.speeds[-1][0]]
        times = [(end + design.thickness) / design.speed(end) for end in ends]
        assert times, f"a gap of {gap} wasn't measured"
        for tile in tiles[int(first) - 1:int(last or first)]:
            striker = tiles[tile.striker]
            assert min(times) - 5e-6 < tile.falls - striker.falls < max(times) + 5e-6
            # On a bend, the chord is up to 1.1% shorter than the arc.
            apart = math.dist((tile.x, tile.y), (striker.x, striker.y))
            assert is_fork or step * 0.989 - 0.02 < apart < step + 0.02


def check_timing(design, tiles, listing):
    rows = re.findall(r"^(p\d+) +([\d.]+) s +([\d.]+) s +[\d.]+ ms$", listing, re.M)
    drawn = {name: float(time) for name, time, _ in rows}
    assert set(drawn) == set(design.parents) - set(design.parents.values())
    ends = {tile.path: tile.falls for tile in tiles if tile.path in drawn}
    assert all(abs(ends[name] - float(time)) < 6e-4 for name, _, time in rows)
    assert abs(max(ends.values()) - max(drawn.values())) < 6e-4, "the last finale was delayed"

    gap, verdict = re.search(r"Timing gap: ([\d.]+) ms, (\w+)", listing).groups()
    assert -0.01 < float(gap) - 1000 * (max(ends.values()) - min(ends.values())) < 0.11
    assert (verdict == "within") == (float(gap) <= design.tolerance)

    detoured = set(re.findall(r"Path (p\d+).*\n(?:  tile 1:.*\n)?  zigzag", listing))
    for name, time in drawn.items():
        while name is not None:
            assert name not in detoured or time < max(drawn.values()), "a needless detour"
            name = design.parents[name]
    return verdict + (" with zigzags" if detoured else "")


def check(design):
    with open("design.txt", "w") as file:
        file.write(design.text())
    done = subprocess.run([os.environ["PROGRAM"], "design.txt", "out.svg", "--tiles"],
                          capture_output=True, text=True)
    if done.returncode == 1:
        # These designs leave room for their paths, but the stock and the speeds are random.
        assert re.search("the stock has|divides evenly", done.stderr), done.stderr
        return "refused"
    assert done.returncode == 0, done.stderr
    listing, table = done.stdout.rsplit("\n\n", 1)
    rects = {each.get("id"): each for each in xml.parse("out.svg").iter() if each.get("id")}
    rows = [line.split() for line in table.splitlines()[1:]]
    assert len(rects) == len(rows)
    tiles = [Tile(rects["tile" + row[0]], row) for row in rows]
    check_tiles(design, tiles)
    check_steps(design, tiles, listing)
    return check_timing(design, tiles, listing)


outcomes = []
for seed in range(int(sys.argv[1]) if len(sys.argv) > 1 else 80):
    sample = Design(random.Random(seed))
    try:
        outcomes.append(check(sample))
    except AssertionError:
        print(f"seed {seed}:\n{sample.text()}")
        raise
print({outcome: outcomes.count(outcome) for outcome in sorted(set(outcomes))})
assert outcomes.count("within with zigzags") >= len(outcomes) / 4
