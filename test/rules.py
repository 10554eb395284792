#!/usr/bin/env python3
"""Runs the built program on random designs, and checks the rules on what it writes.

The geometry and the timing are worked out again here, from the SVG and the setup list alone.
An argument sets the number of designs of each kind.
"""
import bisect
import cmath
import collections
import copy
import itertools
import math
import multiprocessing
import os
import random
import re
import subprocess
import sys
import tempfile
import xml.etree.ElementTree as xml

SHADES = {"red": "#e5383b", "blue": "#3a86ff", "green": "#3cb960"}


class Design:
    """Each kind of design chooses its own speeds, and draws its own paths."""

    def __init__(self, rng, has_spacers=False):
        self.height, self.width, self.thickness = rng.choice(
            [(48, 24, 8), (48, 24, 7.5), (30, 15, 3), (40, 38, 10), (60, 12, 6)])
        gaps = rng.sample(range(self.height // 6, self.height * 3 // 4), rng.randint(2, 5))
        self.speeds = sorted(self.measure(rng, gaps))
        self.spacers = self.choose_spacers(rng) if has_spacers else []
        self.stock = {color: rng.choice([0, 150, 400, 3000]) for color in SHADES}
        self.tolerance = rng.choice([1, 10, 10, 50])
        self.floor = None
        self.parents, self.colors, self.points = {}, {}, {}
        self.fixed = {}
        self.draw(rng)

    def measure(self, rng, gaps):
        """Speeds that fall, rise, peak, dip, stay level or follow no pattern as the gap widens."""
        middle = sorted(gaps)[len(gaps) // 2]
        curve = rng.choice([
            lambda gap: 1200 - 15 * gap,
            lambda gap: 500 + 15 * gap,
            lambda gap: 1200 - 20 * abs(gap - middle),
            lambda gap: 600 + 20 * abs(gap - middle),
            lambda gap: 900,
            lambda gap: rng.randint(400, 1400)])
        return [(gap, curve(gap)) for gap in gaps]

    def choose_spacers(self, rng):
        """One to eight, in any order, in halves of a millimeter and often at a measured gap."""
        halves = range(2 * self.speeds[0][0], 2 * self.speeds[-1][0] + 1)
        gaps = [half / 2 for half in halves] + 4 * [gap for gap, _ in self.speeds]
        return list(dict.fromkeys(rng.choices(gaps, k=rng.choice([1, 1, 2, 3, 3, 5, 8]))))

    def fix_paths(self, rng):
        """Fixes up to half of the paths, each at a gap that she can set."""
        halves = range(2 * self.speeds[0][0], 2 * self.speeds[-1][0] + 1)
        names = rng.sample(list(self.parents), rng.randint(1, max(len(self.parents) // 2, 1)))
        gaps = self.spacers or [half / 2 for half in halves]
        self.fixed = {name: rng.choice(gaps) for name in names}

    def add_path(self, parent, color, points):
        name = f"p{len(self.parents)}"
        self.parents[name], self.colors[name], self.points[name] = parent, color, points
        return name

    def turn(self, rng, degrees=None):
        """Faces the display any way, and perhaps mirrors it."""
        if degrees is None:
            degrees = rng.choice([90, 180, 270, rng.uniform(0, 360), rng.uniform(0, 360)])
        angle = math.radians(degrees)
        flip = rng.choice([1, -1])
        for name, points in self.points.items():
            turned = [complex(x, y * flip) * cmath.rect(1, angle) for x, y in points]
            self.points[name] = [(point.real, point.imag) for point in turned]

    def fence(self, margin):
        """Moves the display onto a floor that's only `margin` wider on each side."""
        xs, ys = zip(*(point for points in self.points.values() for point in points))
        for name, points in self.points.items():
            self.points[name] = [(x - min(xs) + margin, y - min(ys) + margin) for x, y in points]
        self.floor = (round(max(xs) - min(xs) + 2 * margin), round(max(ys) - min(ys) + 2 * margin))

    def text(self):
        lines = [f"tile {self.height} {self.width} {self.thickness}", f"tolerance {self.tolerance}"]
        lines += ["floor %d %d" % self.floor] if self.floor else []
        lines += ["stock %s %d" % each for each in self.stock.items()]
        lines += ["speed %d %d" % each for each in self.speeds]
        lines += ["spacers " + " ".join(map(str, self.spacers))] if self.spacers else []
        for name, parent in self.parents.items():
            after = f" after {parent}" if parent else ""
            points = " ".join("%.0f,%.0f" % point for point in self.points[name])
            lines.append(f"path {name} {self.colors[name]}{after} {points}")
        lines += [f"fix {name} {gap}" for name, gap in self.fixed.items()]
        return "\n".join(lines)

    def finales(self):
        return set(self.parents) - set(self.parents.values())

    def branch(self, name):
        """This path and those that lead to it, back to the first."""
        return [name] + self.branch(self.parents[name]) if name else []

    def zigzag_straight(self):
        """The shortest straight that a zigzag fits on, which is just over four bend radii."""
        narrowest, step = self.speeds[0][0], self.speeds[-1][0] + self.thickness
        reach = math.hypot(self.height + self.thickness / 2, self.width / 2)
        radius = max(1.25 * (reach + math.hypot(self.thickness, self.width) / 2), 2 * step,
                     step * step / self.width, self.width * (narrowest + self.thickness) / narrowest)
        return math.ceil(4.05 * radius)

    def most_tiles(self, name):
        """What a path takes at its fixed gap or the widest, and a few over for a fork and a bend."""
        parent = self.parents[name]
        points = (self.points[parent][-1:] if parent else []) + self.points[name]
        length = sum(map(math.dist, points, points[1:]))
        widest = max(self.spacers, default=self.speeds[-1][0])
        return math.ceil(length / (self.fixed.get(name, widest) + self.thickness)) + 12

    def is_on_floor(self, x, y):
        return not self.floor or (0 <= x <= self.floor[0] and 0 <= y <= self.floor[1])

    def speed(self, gap):
        for (low, below), (high, above) in zip(self.speeds, self.speeds[1:]):
            if low <= gap <= high:
                return below + (above - below) * (gap - low) / (high - low)


class Fan(Design):
    """Branches that run from left to right and may fork again, each in its own band of floor."""

    def measure(self, rng, gaps):
        return [(gap, rng.randint(1000, 1300) - 15 * gap) for gap in gaps]

    def draw(self, rng):
        self.floor = rng.choice([None, (9000, 4000)])
        trunk = self.add_path(None, "red", [(100, 2000), (600, 2000)])
        self.fork(rng, trunk, 600, 0, 4000, depth=2)

    def fork(self, rng, parent, x, top, bottom, depth):
        count = rng.randint(1, 3) + (depth == 2)
        band = (bottom - top) / count
        for index in range(count):
            middle = top + band * (index + 0.5)
            end = x + 900
            points = [(end, middle)]
            for _ in range(rng.randint(0, 2)):
                end += rng.randint(400, 1500)
                points.append((end, middle + band * rng.uniform(-0.2, 0.2)))
            name = self.add_path(parent, rng.choice(list(SHADES)), points)
            if depth > 1 and rng.random() < 0.3:
                self.fork(rng, name, end, middle - band / 2, middle + band / 2, depth - 1)


class TurnedFan(Fan):
    """A fan that faces any way, with any speeds, and often a floor that's tight around it."""

    measure = Design.measure

    def draw(self, rng):
        super().draw(rng)
        self.turn(rng)
        self.floor = None
        if rng.random() < 0.6:
            self.fence(rng.choice([250, 500]))


class Star(Design):
    """Branches that leave in all directions, each in its own sector, and may end in a hook."""

    def draw(self, rng):
        trunk = self.add_path(None, "red", [(-400, 0), (0, 0)])
        for degrees in rng.sample([-125, -60, 0, 60, 125], rng.randint(2, 4)):
            out = rng.randint(2500, 4500)
            points = [(1200, 0), (out, 0)]
            if rng.random() < 0.4:
                side = rng.choice([-700, 700])
                points += [(out, side), (out - rng.randint(400, 700), side)]
            turned = [complex(*point) * cmath.rect(1, math.radians(degrees)) for point in points]
            self.add_path(trunk, rng.choice(list(SHADES)), [(at.real, at.imag) for at in turned])
        self.turn(rng)


class LeanStar(Star):
    """A star with just the tiles to make every branch as long as the longest, at the widest gap.

    It has room too, so it has to finish together.
    """

    def draw(self, rng):
        super().draw(rng)
        longest = max(self.most_tiles(name) for name in self.finales())
        needed = self.most_tiles("p0") + len(self.finales()) * longest
        self.stock = {"red": needed, "blue": 0, "green": 0}


class Stripes(Design):
    """An early branch that's drawn as several paths, of which just one has a straight as long as
    the advice asks for. The path after that may turn off at once, and any of the others be fixed.

    It has room and stock, so it has to finish together.
    """

    def draw(self, rng):
        self.stock = dict.fromkeys(SHADES, 3000)
        straight = self.zigzag_straight()
        trunk = self.add_path(None, "red", [(-400, 0), (0, 0)])
        self.add_path(trunk, "red", [(500, -2500), (rng.randint(9000, 12_000), -2500)])
        x = 2 * straight
        name = self.add_path(trunk, "red", [(straight, 1000), (x, 1000)])
        self.fixed = {name: max(self.spacers, default=self.speeds[-1][0])}
        before = rng.randint(0, 2)
        for index in range(before + 1 + rng.randint(0, 2)):
            x += straight if index == before else rng.randint(straight // 2, straight - 2)
            name = self.add_path(name, rng.choice(list(SHADES)), [(x, 1000)])
            if index != before and rng.random() < 0.3:
                self.fixed[name] = self.fixed["p2"]
        if rng.random() < 0.5:
            aside = rng.choice([-1, 1]) * rng.randint(straight // 2, straight * 3 // 4)
            self.add_path(name, "red", [(x + rng.randint(0, straight // 2), 1000 + aside)])
        self.turn(rng, rng.choice([0, 90, 180, 270]))


class Sprig(Design):
    """An early branch with room for a zigzag, which forks into twigs that have none. Its
    speeds fall as the gap widens, so spacing can make up a little on each twig."""

    def measure(self, rng, gaps):
        return [(gap, 1300 - 20 * gap) for gap in {*gaps, self.height // 6, self.height * 2 // 3}]

    def draw(self, rng):
        self.stock = dict.fromkeys(SHADES, 3000)
        trunk = self.add_path(None, "red", [(-400, 0), (0, 0)])
        self.add_path(trunk, "red", [(500, -2500), (rng.randint(9000, 12_000), -2500)])
        end = complex(rng.randint(2000, 3000), 1000)
        stem = self.add_path(trunk, "red", [(800, 1000), (end.real, 1000)])
        straight = self.zigzag_straight()
        if rng.random() < 0.3:
            end += straight * 0.8
            stem = self.add_path(stem, "red", [(end.real, 1000)])
        for degrees in rng.sample([-35, 0, 35], rng.randint(2, 3)):
            tip = end + cmath.rect(straight * rng.uniform(0.9, 1.2), math.radians(degrees))
            self.add_path(stem, rng.choice(list(SHADES)), [(tip.real, tip.imag)])
        self.turn(rng)


class Tangle(Design):
    """A line that's crossed by itself, by a path after it or by a sister, perhaps just where it
    forks or changes color. Its stock may be too small, and it faces any way."""

    def draw(self, rng):
        slant = rng.choice([0, rng.uniform(-0.5, 0.5)])
        over = [(1500 * slant, 1500), (-600 * slant, -600 - rng.randint(0, 40) * (slant == 0))]
        start, around = (-3000 - rng.randint(0, 40), 0), [(2000, 0), (2000, 1500)]
        way = rng.choice(["itself", "later", "join", "fork", "sister"])
        if way == "itself":
            self.add_path(None, "red", [start] + around + over)
        elif way == "sister":
            trunk = self.add_path(None, "red", [start, (-2500, 0)])
            self.add_path(trunk, "red", [(2000, 0)])
            self.add_path(trunk, "blue", [(-1700 - rng.randint(0, 40), 1500)] + over)
        else:
            end = {"later": 1000, "join": 0, "fork": -rng.randint(2, 8)}[way]
            trunk = self.add_path(None, "red", [start, (end, 0)])
            self.add_path(trunk, "blue", around + over)
            if way == "fork":
                self.add_path(trunk, "green", [(2000, -800)])
        self.turn(rng)
        # The points are rounded, so a crossing at a join may fall on either side of it.
        self.names = {"itself": [{"p0"}], "sister": [{"p1", "p2"}],
                      "join": [{"p0", "p1"}, {"p1"}]}.get(way, [{"p0", "p1"}])


class Steady(Design):
    """One design with room and stock, in which every tile takes much the same time."""

    def draw(self, rng):
        self.height, self.width, self.thickness = 40, 38, 10
        self.speeds, self.spacers, self.tolerance = [(19, 785), (20, 800)], [20], 10
        self.stock = {"red": 400}
        trunk = self.add_path(None, "red", [(3972, 305), (3556, 582)])
        self.add_path(trunk, "red", [(3362, 1914), (2598, 2309)])
        far = self.add_path(trunk, "red", [(2252, 250), (1397, 845), (910, 953)])
        self.add_path(far, "red", [(250, 1586)])


def key_time(motion, frame):
    """When an animation reaches a frame, in seconds after the push. It waits a second for that."""
    return float(motion.get("keyTimes").split(";")[frame]) * float(motion.get("dur")[:-1]) - 1


class Tile:
    def __init__(self, rect, row):
        self.x, self.y, self.degrees = map(float, re.findall(r"-?[\d.]+", rect.get("transform")))
        self.at = complex(self.x, self.y)
        self.fill, self.path = rect.get("fill"), row[1]
        self.striker = None if row[6] == "hand" else int(row[6]) - 1
        self.falls = key_time(rect[1], 1)
        assert abs(self.falls - float(row[7])) < 6e-4, "the list and the picture disagree"
        assert math.dist((self.x, self.y), (float(row[3]), float(row[4]))) < 0.1
        assert self.fill == SHADES[row[2]]

    def outline(self, back, front, width):
        cos, sin = math.cos(math.radians(self.degrees)), math.sin(math.radians(self.degrees))
        half = width / 2
        corners = [(back, -half), (front, -half), (front, half), (back, half)]
        return [(self.x + a * cos - b * sin, self.y + a * sin + b * cos) for a, b in corners]


def sides(outline):
    return zip(outline, outline[1:] + outline[:1])


def meet(first, second):
    """Clips one convex outline by each side of the other, and says whether anything is left."""
    for (ax, ay), (bx, by) in sides(second):
        kept = []
        for p, q in sides(first):
            dp, dq = ((bx - ax) * (y - ay) - (by - ay) * (x - ax) for x, y in (p, q))
            if dp >= 0:
                kept.append(p)
            if dp * dq < 0:
                kept.append(tuple(u + (v - u) * dp / (dp - dq) for u, v in zip(p, q)))
        first = kept
    return bool(first)


def strikes_cross(tiles, first, second):
    """Whether the lines to two tiles from their strikers cross, and don't just share an end."""
    ends = [first.striker, second.striker]
    if None in ends:
        return False
    a, b, c, d = tiles[ends[0]].at, first.at, tiles[ends[1]].at, second.at

    def parts(start, end, one, other):
        sides = [((at - start) * (end - start).conjugate()).imag for at in (one, other)]
        return min(sides) < -1 and max(sides) > 1

    return parts(a, b, c, d) and parts(c, d, a, b)


def check_tiles(design, tiles):
    half = design.thickness / 2
    standing = [tile.outline(-half, half, design.width) for tile in tiles]
    reach = [tile.outline(half, half + design.height, design.width) for tile in tiles]
    by_x = sorted(range(len(tiles)), key=lambda index: tiles[index].x)
    xs = [tiles[index].x for index in by_x]
    for index, tile in enumerate(tiles):
        assert (tile.striker is None) == (index == 0)
        if index > 0:
            assert tiles[tile.striker].falls < tile.falls, "a tile falls before it's struck"
            assert meet(reach[tile.striker], standing[index]), "a striker is out of reach"
        assert all(design.is_on_floor(*at) for at in standing[index]), "a tile is off the floor"
        for other in by_x[bisect.bisect(xs, tile.x - 100):bisect.bisect(xs, tile.x + 100)]:
            near = tiles[other]
            if other != index and abs(near.y - tile.y) < 100:
                assert not meet(standing[index], standing[other]), "two tiles overlap"
                assert not strikes_cross(tiles, tile, near), "two lines of tiles cross"
                if meet(reach[index], standing[other]):
                    assert tile.path in (near.path, design.parents[near.path]), "a stray strike"
                    assert 0 < near.falls - tile.falls < 0.25, "a short cut"
    for color, owned in design.stock.items():
        assert sum(tile.fill == SHADES[color] for tile in tiles) <= owned, f"too much {color}"


def check_steps(design, tiles, listing):
    """Each tile stands and falls as the gap in the setup list and her speeds say it should."""
    steps = re.findall(r"tiles? (\d+)(?:-(\d+))?: (fork row, )?(?:gap|spacer|closing gap) ([\d.]+)",
                       listing)
    assert sum(int(last or first) - int(first) + 1 for first, last, _, _ in steps) == len(tiles) - 1
    for first, last, is_fork, gap in steps:
        step = float(gap) + design.thickness
        # The list rounds the gap to a hundredth, which matters where her speeds change steeply.
        ends = [end for end in (float(gap) - 0.005, float(gap), float(gap) + 0.005)
                if design.speeds[0][0] <= end <= design.speeds[-1][0]]
        times = [(end + design.thickness) / design.speed(end) for end in ends]
        assert times, f"a gap of {gap} wasn't measured"
        for tile in tiles[int(first) - 1:int(last or first)]:
            striker = tiles[tile.striker]
            assert min(times) - 5e-6 < tile.falls - striker.falls < max(times) + 5e-6
            # On a bend, the chord is up to 1.1% shorter than the arc.
            apart = math.dist((tile.x, tile.y), (striker.x, striker.y))
            assert is_fork or step * 0.989 - 0.02 < apart < step + 0.02


def check_spacers(design, tiles, listing):
    """She can set every path as it's written, and the table says which spacers that takes."""
    by_speed = sorted(design.spacers, key=lambda gap: (-round(design.speed(gap), 6), -gap))
    counts = dict.fromkeys([f"{gap:.2f} mm" for gap in sorted(design.spacers)] + ["closing"], 0)
    for name, points in design.points.items():
        steps = []
        for first, last, kind, gap in re.findall(
                r"tiles? (\d+)(?:-(\d+))?: ([a-z, ]+) ([\d.]+) mm", steps_of(listing, name)):
            count, gap = int(last or first) - int(first) + 1, float(gap)
            counts["closing" if kind == "closing gap" else f"{gap:.2f} mm"] += count
            if kind == "fork row, spacer":
                assert gap == by_speed[0], "a fork doesn't have the fastest spacer"
            else:
                steps.append((kind, count, gap))
                end = tiles[int(last or first) - 1]
        assert math.dist((end.x, end.y), [round(each) for each in points[-1]]) < 0.02
        if steps[-1][0] == "closing gap":
            # They're the fewest for what they span. A zigzag's run may stop sooner, and leave more.
            _, count, gap = steps.pop()
            longest = design.speeds[-1][0] + design.thickness
            assert (count - 1) * longest < count * (gap + 0.005 + design.thickness), "fewer would do"
        gaps = [gap for _, _, gap in steps]
        assert all(kind == "spacer" for kind, _, _ in steps) and len(steps) <= 3
        assert gaps == [gap for gap in by_speed if gap in gaps], f"{name}'s spacers are wrong"
    table = re.search(r"\n\nSpacer +Tiles\n(.*?)\n\n", listing, re.S)[1]
    rows = [row.rsplit(None, 1) for row in table.splitlines()]
    assert rows == [[gap, str(count)] for gap, count in counts.items()]
    assert sum(counts.values()) == len(tiles) - 1


def gaps_of(listing, name):
    """The count, the kind and the gap of each stretch of a path, without its fork."""
    steps = re.findall(r"tiles? (\d+)(?:-(\d+))?: ([a-z ]+) ([\d.]+) mm", steps_of(listing, name))
    return [(int(last or first) - int(first) + 1, kind, float(gap))
            for first, last, kind, gap in steps]


def check_fixed(design, listing):
    """A fixed path keeps to its own gap, whatever her stock is and whenever the others arrive."""
    other = copy.copy(design)
    other.stock = dict.fromkeys(SHADES, 100_000)
    widest = max(design.spacers, default=design.speeds[-1][0])
    other.fixed = dict.fromkeys(design.parents, widest) | design.fixed
    other_listing = run(other)[0].stdout
    for name, wanted in design.fixed.items():
        assert not teeth_of(listing, name), f"{name} is fixed, but has a zigzag"
        gaps = gaps_of(listing, name)
        assert gaps == gaps_of(other_listing, name), f"{name} is fixed, but was respaced"
        if design.spacers:
            assert all(gap == wanted for _, kind, gap in gaps if kind == "spacer")
            continue
        [(count, _, gap)] = gaps
        for tiles in {count - 1, count + 1} - {0}:
            near = count * (gap + design.thickness) / tiles - design.thickness
            if design.speeds[0][0] + 0.01 < near < design.speeds[-1][0] - 0.01:
                assert abs(gap - wanted) < abs(near - wanted) + 0.02, f"{name} could be nearer"


def check_colors(design, tiles, listing):
    """She sets up from the list, so its colors and its totals have to be the picture's."""
    listed = []
    for color, first, last, spent in re.findall(
            r"^  (\w+): tiles? (\d+)(?:-(\d+))?(?:, since (\w+) has run out)?$", listing, re.M):
        assert int(first) == len(listed) + 1
        listed += [(SHADES[color], spent or color)] * (int(last or first) - len(listed))
    assert listed == [(tile.fill, design.colors[tile.path]) for tile in tiles]
    for color, owned in design.stock.items():
        used = sum(tile.fill == SHADES[color] for tile in tiles)
        assert re.search(rf"^{color} +{used} +{owned}$", listing, re.M), f"{color} is miscounted"
        assert used == owned or f"since {color}" not in listing, f"{color} hasn't run out"


def check_finales(tiles, listing, picture):
    """The picture gives the list's verdict, and each ring and bar marks its finale's last tile."""
    texts = [each.text for each in picture.iterfind("{*}text")]
    assert texts[0].endswith(re.search("Timing gap: .*", listing)[0])
    ends = {tile.path: tile.falls for tile in tiles}
    names = re.findall(r"^(p\d+) ", listing, re.M)
    rings = [ring[0] for ring in picture.iterfind("{*}circle")]
    bars = [bar[0] for bar in picture.iterfind("{*}rect") if len(bar)]
    assert len(names) == len(rings) == len(bars)
    for name, ring, bar in zip(names, rings, bars):
        assert abs(key_time(ring, 1) - ends[name]) < 1e-5, f"{name}'s ring is mistimed"
        assert abs(key_time(bar, 2) - ends[name]) < 1e-5, f"{name}'s bar is mistimed"


def check_timing(design, tiles, listing):
    rows = re.findall(r"^(p\d+) +([\d.]+) s +([\d.]+) s +([\d.]+) ms$", listing, re.M)
    drawn = {name: float(time) for name, time, _, _ in rows}
    assert set(drawn) == design.finales()
    ends = {tile.path: tile.falls for tile in tiles if tile.path in drawn}
    for name, _, time, early_by in rows:
        assert abs(ends[name] - float(time)) < 6e-4
        assert -0.01 < float(early_by) - 1000 * (max(ends.values()) - ends[name]) < 0.11
    assert abs(max(ends.values()) - max(drawn.values())) < 6e-4, "the last finale was delayed"

    gap, verdict = re.search(r"Timing gap: ([\d.]+) ms, (\w+)", listing).groups()
    assert -0.01 < float(gap) - 1000 * (max(ends.values()) - min(ends.values())) < 0.11
    assert (verdict == "within") == (float(gap) <= design.tolerance)

    detoured = set(re.findall(r"Path (p\d+).*\n(?:  tile 1:.*\n)?  zigzag", listing))
    for name, time in drawn.items():
        while name is not None:
            assert name not in detoured or time < max(drawn.values()), "a needless detour"
            name = design.parents[name]
    if verdict == "OVER":
        return "short of " + check_shortfall(design, tiles, listing, drawn)
    return "within with zigzags" if detoured else "within"


def steps_of(listing, name):
    return re.search(rf"^Path {name}\b.*(?:\n  .*)+", listing, re.M)[0]


def teeth_of(listing, name):
    """Where each tooth of a path's zigzag starts, comes to its tip and ends."""
    steps = steps_of(listing, name)
    return [[complex(*map(float, point.split(","))) for point in tooth]
            for tooth in re.findall(r"zigzag: from (\S+) out to (\S+) and back to (\S+),", steps)]


def spare_room(design, tiles, listing, name):
    """Returns a place where the path plainly has room for a new tooth or a taller one, if any."""
    straight = design.zigzag_straight()
    margin = 2 * design.height
    own = [index for index, tile in enumerate(tiles) if tile.path == name]
    # The floor that a path was drawn on stays its own, even where a tooth has replaced it.
    bypassed = [start + (end - start) * step / 10 for other in design.parents if other != name
                for start, _, end in teeth_of(listing, other) for step in range(11)]

    def is_free(start, end, depth):
        """Whether there's open floor beside this base, out to `depth` on the right or the left."""
        length, forward = abs(end - start), (end - start) / abs(end - start)
        low, high = min(depth, 0) - margin, max(depth, 0) + margin
        corners = [start + complex(x, y) * forward
                   for x in (-margin, length + margin) for y in (low, high)]
        # The base's own straight isn't in the way, and nor are the teeth on it.
        line = [index for index in own if abs(((tiles[index].at - start) / forward).imag) < 3]
        beside = range(line[0], line[-1] + 1) if line else ()
        others = [tile.at for index, tile in enumerate(tiles) if index not in beside] + bypassed
        seen = ((at - start) / forward for at in others)
        return all(design.is_on_floor(at.real, at.imag) for at in corners) and not any(
            -margin < at.real < length + margin and low < at.imag < high for at in seen)

    in_teeth = set()
    for start, tip, end in teeth_of(listing, name):
        height = ((tip - start) / (end - start)).imag * abs(end - start)
        if is_free(start, end, height + math.copysign(straight / 2, height)):
            return tip
        first, last = (min(own, key=lambda at: abs(tiles[at].at - point)) for point in (start, end))
        in_teeth.update(range(first, last + 1))

    for heading, group in itertools.groupby(
            own, lambda at: None if at in in_teeth else tiles[at].degrees):
        line = [tiles[at].at for at in group] if heading is not None else []
        for at in line:
            if abs(line[-1] - at) > straight + 2 * margin:
                forward = cmath.rect(1, math.radians(heading))
                start, end = at + margin * forward, at + (margin + straight) * forward
                if is_free(start, end, straight / 2) or is_free(start, end, -straight / 2):
                    return start


def can_take(design, seconds):
    """Whether one or two spacers, and the fewest equal gaps for what's left, can land this late."""
    def step_time(gap):
        return (gap + design.thickness) / design.speed(gap)

    measured = [gap for gap, _ in design.speeds]
    # The plan keeps a tenth of a millisecond clear of either end, for rounding.
    soonest, latest = seconds - design.tolerance / 1000 + 1e-4, seconds - 1e-4
    for count in range(1, 65):
        narrowest = max(measured[0], measured[-1] - (measured[-1] + design.thickness) / count)
        closings = [count * step_time(max(gap, narrowest)) for gap in measured]
        for first, last in itertools.product(map(step_time, design.spacers), repeat=2):
            for lead in (tiles * first for tiles in range(int(seconds / first))):
                tiles = (latest - min(closings) - lead) // last
                if tiles >= 1 and lead + tiles * last + max(closings) >= soonest:
                    return True
    return False


def check_shortfall(design, tiles, listing, drawn):
    """A gap is left only if the earliest finale has no path that can be slowed, the tiles or that
    path's room have run out, or it's less than a tile's time and her speeds can't close it."""
    ends = {tile.path: tile.falls for tile in tiles if tile.path in design.finales()}
    earliest, last = min(ends, key=ends.get), max(ends.values())
    name = next((each for each in design.branch(earliest) if each not in design.fixed), None)
    early_by = last - ends[earliest]
    if earliest in design.fixed:
        assert f" ms.\nPath {earliest} is fixed, so it can't be slowed.\n\n" in listing
        if name is None:
            return "a path to slow"
        # To slow that path is to slow every finale beyond it. "As drawn" is rounded to 1 ms.
        beyond = [time for each, time in drawn.items() if name in design.branch(each)]
        early_by -= max(beyond) - drawn[earliest]
        if 1000 * early_by <= design.tolerance + 1:
            return "a path to slow"
    else:
        assert f"a straight of {design.zigzag_straight()} mm" in listing
        assert "about 0 more" not in listing, "the advice asks for nothing"
    # Each path's share is an estimate, and is rounded to whole tiles.
    if sum(design.stock.values()) - len(tiles) <= 2 * len(design.parents):
        return "stock"
    place = spare_room(design, tiles, listing, name)
    if place is None:
        return "room"
    own = [tile for tile in tiles if tile.path == name]
    wanted = own[-1].falls - tiles[own[0].striker].falls + early_by
    is_slight = early_by < max(tile.falls - tiles[tile.striker].falls for tile in own)
    assert design.spacers and is_slight and not can_take(design, wanted), (
        f"{name} is early, with tiles to spare and room near {place}")
    return "speeds"


def check_refusal(design, message):
    """These designs leave room for their paths, but the stock and the speeds are random."""
    shortest, longest = (design.speeds[end][0] + design.thickness for end in (0, -1))
    if uneven := re.search(r"is ([\d.]+) mm long, which none of the measured gaps", message):
        length = float(uneven[1])
        assert math.ceil((length + 0.05) / longest) > (length - 0.05) / shortest, message
    else:
        widest = "with the widest spacer" if design.spacers else "at the widest gap"
        few = re.search(rf"take (\d+) tiles even {widest}, and the stock has", message)
        assert few, message
        enough = sum(design.most_tiles(name) for name in design.parents)
        assert sum(design.stock.values()) < int(few[1]) <= enough, message
    return "refused"


def run(design):
    """Returns how the program ended, and its picture if it made one."""
    with tempfile.TemporaryDirectory(dir=".") as folder:
        with open(f"{folder}/design.txt", "w") as file:
            file.write(design.text())
        done = subprocess.run([os.environ["PROGRAM"], "design.txt", "out.svg", "--tiles"],
                              capture_output=True, text=True, cwd=folder)
        if done.returncode == 1:
            return done, None
        assert done.returncode == 0, done.stderr
        return done, xml.parse(f"{folder}/out.svg")


def check(design):
    done, picture = run(design)
    if picture is None:
        return check_refusal(design, done.stderr)
    listing, table = done.stdout.rsplit("\n\n", 1)
    rects = {each.get("id"): each for each in picture.iter() if each.get("id")}
    rows = [line.split() for line in table.splitlines()[1:]]
    assert len(rects) == len(rows)
    tiles = [Tile(rects["tile" + row[0]], row) for row in rows]
    check_tiles(design, tiles)
    check_steps(design, tiles, listing)
    if design.spacers:
        check_spacers(design, tiles, listing)
    if design.fixed:
        check_fixed(design, listing)
    check_colors(design, tiles, listing)
    check_finales(tiles, listing, picture)
    return check_timing(design, tiles, listing)


def check_seed(kind, seed, has_spacers, has_fixes=False):
    rng = random.Random(seed)
    design = kind(rng, has_spacers)
    if has_fixes:
        design.fix_paths(rng)
    try:
        outcome = check(design)
        if kind in (LeanStar, Stripes):
            assert not outcome.startswith("short"), "it had room and stock"
        return outcome
    except AssertionError as error:
        raise AssertionError(f"{kind.__name__}, seed {seed}:\n{design.text()}") from error


def check_exact_stock(seed, has_spacers):
    """If she gets just the tiles that a plan from an ample stock uses, they're enough."""
    design = Fan(random.Random(seed), has_spacers)
    design.stock = dict.fromkeys(SHADES, 100_000)
    ample = run(design)[0].stdout
    if "within the tolerance" not in ample:
        return False
    design.stock = {color: int(re.search(rf"^{color} +(\d+)", ample, re.M)[1]) for color in SHADES}
    exact = run(design)[0].stdout
    assert "within the tolerance" in exact, f"seed {seed} has a gap:\n{design.text()}"
    assert "has run out" not in exact, f"seed {seed} borrows:\n{design.text()}"
    return True


def is_together(design):
    return "within the tolerance" in run(design)[0].stdout


def check_needless_fix(seed, has_spacers):
    """A fix line takes choices away. So if the finales land together with the latest twig fixed at
    the fastest gap, which only keeps it as drawn, they do without that."""
    design = Sprig(random.Random(seed), has_spacers)
    check(design)
    drawn = re.findall(r"^(p\d+) +([\d.]+) s", run(design)[0].stdout, re.M)[1:]
    fixed = copy.copy(design)
    gaps = design.spacers or [gap for gap, _ in design.speeds]
    fixed.fixed = {name: min(gaps) for name, _ in sorted(drawn, key=lambda row: float(row[1]))[-1:]}
    if not is_together(fixed):
        return False
    assert is_together(design), f"seed {seed} needs its fix line:\n{fixed.text()}"
    return True


def check_crossing(seed, has_spacers, has_fixes):
    """A crossing is refused as one, with its paths and its place, which is 0,0."""
    rng = random.Random(seed)
    design = Tangle(rng, has_spacers)
    if has_fixes:
        design.fix_paths(rng)
    done, picture = run(design)
    said = re.search(r"cross .* at (\S+),(\S+)", done.stderr)
    assert picture is None and not done.stdout, f"seed {seed} has a plan:\n{design.text()}"
    assert (said and set(re.findall(r"\bp\d+", done.stderr)) in design.names
            and math.hypot(float(said[1]), float(said[2])) < design.width), (
        f"seed {seed} says {done.stderr}{design.text()}")


def main(count):
    with multiprocessing.Pool(4) as pool:
        pool.starmap(check_crossing, itertools.product(range(count), *2 * [(False, True)]))
        for has_spacers in (False, True):
            for kind in (Fan, TurnedFan, Star, LeanStar, Stripes):
                seeds = [(kind, seed, has_spacers) for seed in range(count)]
                outcomes = collections.Counter(pool.starmap(check_seed, seeds))
                print(kind.__name__, "with spacers" if has_spacers else "", dict(outcomes))
                assert outcomes["within with zigzags"] >= count / 4
            seeds = [(seed, has_spacers) for seed in range(3 * count)]
            assert sum(pool.starmap(check_exact_stock, seeds)) >= count
            assert sum(pool.starmap(check_needless_fix, seeds[:count])) >= count / 4
            seeds = [(kind, seed, has_spacers, True)
                     for kind in (Fan, TurnedFan) for seed in range(count)]
            outcomes = collections.Counter(pool.starmap(check_seed, seeds))
            print("Fixed paths", "with spacers" if has_spacers else "", dict(outcomes))
            assert outcomes["within with zigzags"] >= count / 4
            assert outcomes["short of a path to slow"] >= count / 4
    assert check_seed(Steady, 0, True) == "short of speeds"


if __name__ == "__main__":
    main(int(sys.argv[1]) if len(sys.argv) > 1 else 80)
