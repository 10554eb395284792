"""The kinds of random design that the scripts run the program on."""
import cmath
import math

SHADES = {"red": "#e5383b", "blue": "#3a86ff", "green": "#3cb960"}


class Design:
    """Each kind of design chooses its own speeds, and draws its own paths."""

    def __init__(self, rng, has_spacers=False):
        self.height, self.width, self.thickness = rng.choice(
            [(48, 24, 8), (48, 24, 7.5), (30, 15, 3), (40, 38, 10), (60, 12, 6)])
        gaps = rng.sample(range(self.height // 6, self.height * 3 // 4), rng.randint(2, 5))
        self.speeds = sorted(self.measure(rng, gaps))
        self.spacers = self.choose_spacers(rng) if has_spacers else []
        self.stock = {color: rng.choice([0, 150, 400, 3000]) for color in SHADES}
        self.tolerance = rng.choice([1, 10, 10, 50])
        self.floor = None
        self.parents, self.colors, self.points = {}, {}, {}
        self.fixed = {}
        self.draw(rng)

    def measure(self, rng, gaps):
        """Speeds that fall, rise, peak, dip, stay level or follow no pattern as the gap widens."""
        middle = sorted(gaps)[len(gaps) // 2]
        curve = rng.choice([
            lambda gap: 1200 - 15 * gap,
            lambda gap: 500 + 15 * gap,
            lambda gap: 1200 - 20 * abs(gap - middle),
            lambda gap: 600 + 20 * abs(gap - middle),
            lambda gap: 900,
            lambda gap: rng.randint(400, 1400)])
        return [(gap, curve(gap)) for gap in gaps]

    def choose_spacers(self, rng):
        """One to eight, in any order, in halves of a millimeter and often at a measured gap."""
        halves = range(2 * self.speeds[0][0], 2 * self.speeds[-1][0] + 1)
        gaps = [half / 2 for half in halves] + 4 * [gap for gap, _ in self.speeds]
        return list(dict.fromkeys(rng.choices(gaps, k=rng.choice([1, 1, 2, 3, 3, 5, 8]))))

    def fix_paths(self, rng):
        """Fixes up to half of the paths, each at a gap that she can set."""
        halves = range(2 * self.speeds[0][0], 2 * self.speeds[-1][0] + 1)
        names = rng.sample(list(self.parents), rng.randint(1, max(len(self.parents) // 2, 1)))
        gaps = self.spacers or [half / 2 for half in halves]
        self.fixed = {name: rng.choice(gaps) for name in names}

    def add_path(self, parent, color, points):
        name = f"p{len(self.parents)}"
        self.parents[name], self.colors[name], self.points[name] = parent, color, points
        return name

    def turn(self, rng, degrees=None):
        """Faces the display any way, and perhaps mirrors it."""
        if degrees is None:
            degrees = rng.choice([90, 180, 270, rng.uniform(0, 360), rng.uniform(0, 360)])
        angle = math.radians(degrees)
        flip = rng.choice([1, -1])
        for name, points in self.points.items():
            turned = [complex(x, y * flip) * cmath.rect(1, angle) for x, y in points]
            self.points[name] = [(point.real, point.imag) for point in turned]

    def fence(self, margin):
        """Moves the display onto a floor that's only `margin` wider on each side."""
        xs, ys = zip(*(point for points in self.points.values() for point in points))
        for name, points in self.points.items():
            self.points[name] = [(x - min(xs) + margin, y - min(ys) + margin) for x, y in points]
        self.floor = (round(max(xs) - min(xs) + 2 * margin), round(max(ys) - min(ys) + 2 * margin))

    def text(self):
        lines = [f"tile {self.height} {self.width} {self.thickness}", f"tolerance {self.tolerance}"]
        lines += ["floor %d %d" % self.floor] if self.floor else []
        lines += ["stock %s %d" % each for each in self.stock.items()]
        lines += ["speed %d %d" % each for each in self.speeds]
        lines += ["spacers " + " ".join(map(str, self.spacers))] if self.spacers else []
        for name, parent in self.parents.items():
            after = f" after {parent}" if parent else ""
            points = " ".join("%.0f,%.0f" % point for point in self.points[name])
            lines.append(f"path {name} {self.colors[name]}{after} {points}")
        lines += [f"fix {name} {gap}" for name, gap in self.fixed.items()]
        return "\n".join(lines)

    def finales(self):
        return set(self.parents) - set(self.parents.values())

    def branch(self, name):
        """This path and those that lead to it, back to the first."""
        return [name] + self.branch(self.parents[name]) if name else []

    def zigzag_straight(self):
        """The shortest straight that a zigzag fits on, which is just over four bend radii."""
        narrowest, step = self.speeds[0][0], self.speeds[-1][0] + self.thickness
        reach = math.hypot(self.height + self.thickness / 2, self.width / 2)
        radius = max(1.25 * (reach + math.hypot(self.thickness, self.width) / 2), 2 * step,
                     step * step / self.width, self.width * (narrowest + self.thickness) / narrowest)
        return math.ceil(4.05 * radius)

    def most_tiles(self, name):
        """What a path takes at its fixed gap or the widest, and a few over for a fork and a bend."""
        parent = self.parents[name]
        points = (self.points[parent][-1:] if parent else []) + self.points[name]
        length = sum(map(math.dist, points, points[1:]))
        widest = max(self.spacers, default=self.speeds[-1][0])
        return math.ceil(length / (self.fixed.get(name, widest) + self.thickness)) + 12

    def is_on_floor(self, x, y):
        return not self.floor or (0 <= x <= self.floor[0] and 0 <= y <= self.floor[1])

    def speed(self, gap):
        for (low, below), (high, above) in zip(self.speeds, self.speeds[1:]):
            if low <= gap <= high:
                return below + (above - below) * (gap - low) / (high - low)


class Fan(Design):
    """Branches that run from left to right and may fork again, each in its own band of floor."""

    def measure(self, rng, gaps):
        return [(gap, rng.randint(1000, 1300) - 15 * gap) for gap in gaps]

    def draw(self, rng):
        self.floor = rng.choice([None, (9000, 4000)])
        trunk = self.add_path(None, "red", [(100, 2000), (600, 2000)])
        self.fork(rng, trunk, 600, 0, 4000, depth=2)

    def fork(self, rng, parent, x, top, bottom, depth):
        count = rng.randint(1, 3) + (depth == 2)
        band = (bottom - top) / count
        for index in range(count):
            middle = top + band * (index + 0.5)
            end = x + 900
            points = [(end, middle)]
            for _ in range(rng.randint(0, 2)):
                end += rng.randint(400, 1500)
                points.append((end, middle + band * rng.uniform(-0.2, 0.2)))
            name = self.add_path(parent, rng.choice(list(SHADES)), points)
            if depth > 1 and rng.random() < 0.3:
                self.fork(rng, name, end, middle - band / 2, middle + band / 2, depth - 1)


class TurnedFan(Fan):
    """A fan that faces any way, with any speeds, and often a floor that's tight around it."""

    measure = Design.measure

    def draw(self, rng):
        super().draw(rng)
        self.turn(rng)
        self.floor = None
        if rng.random() < 0.6:
            self.fence(rng.choice([250, 500]))


class Star(Design):
    """Branches that leave in all directions, each in its own sector, and may end in a hook."""

    def draw(self, rng):
        trunk = self.add_path(None, "red", [(-400, 0), (0, 0)])
        for degrees in rng.sample([-125, -60, 0, 60, 125], rng.randint(2, 4)):
            out = rng.randint(2500, 4500)
            points = [(1200, 0), (out, 0)]
            if rng.random() < 0.4:
                side = rng.choice([-700, 700])
                points += [(out, side), (out - rng.randint(400, 700), side)]
            turned = [complex(*point) * cmath.rect(1, math.radians(degrees)) for point in points]
            self.add_path(trunk, rng.choice(list(SHADES)), [(at.real, at.imag) for at in turned])
        self.turn(rng)


class LeanStar(Star):
    """A star with just the tiles to make every branch as long as the longest, at the widest gap.

    It has room too, so it has to finish together.
    """

    def draw(self, rng):
        super().draw(rng)
        longest = max(self.most_tiles(name) for name in self.finales())
        needed = self.most_tiles("p0") + len(self.finales()) * longest
        self.stock = {"red": needed, "blue": 0, "green": 0}


class Stripes(Design):
    """An early branch that's drawn as several paths, of which just one has a straight as long as
    the advice asks for. The path after that may turn off at once, and any of the others be fixed.

    It has room and stock, so it has to finish together.
    """

    def draw(self, rng):
        self.stock = dict.fromkeys(SHADES, 3000)
        straight = self.zigzag_straight()
        trunk = self.add_path(None, "red", [(-400, 0), (0, 0)])
        self.add_path(trunk, "red", [(500, -2500), (rng.randint(9000, 12_000), -2500)])
        x = 2 * straight
        name = self.add_path(trunk, "red", [(straight, 1000), (x, 1000)])
        self.fixed = {name: max(self.spacers, default=self.speeds[-1][0])}
        before = rng.randint(0, 2)
        for index in range(before + 1 + rng.randint(0, 2)):
            x += straight if index == before else rng.randint(straight // 2, straight - 2)
            name = self.add_path(name, rng.choice(list(SHADES)), [(x, 1000)])
            if index != before and rng.random() < 0.3:
                self.fixed[name] = self.fixed["p2"]
        if rng.random() < 0.5:
            aside = rng.choice([-1, 1]) * rng.randint(straight // 2, straight * 3 // 4)
            self.add_path(name, "red", [(x + rng.randint(0, straight // 2), 1000 + aside)])
        self.turn(rng, rng.choice([0, 90, 180, 270]))


class Sprig(Design):
    """An early branch with room for a zigzag, which forks into twigs that have none. Its
    speeds fall as the gap widens, so spacing can make up a little on each twig."""

    def measure(self, rng, gaps):
        return [(gap, 1300 - 20 * gap) for gap in {*gaps, self.height // 6, self.height * 2 // 3}]

    def draw(self, rng):
        self.stock = dict.fromkeys(SHADES, 3000)
        trunk = self.add_path(None, "red", [(-400, 0), (0, 0)])
        self.add_path(trunk, "red", [(500, -2500), (rng.randint(9000, 12_000), -2500)])
        end = complex(rng.randint(2000, 3000), 1000)
        stem = self.add_path(trunk, "red", [(800, 1000), (end.real, 1000)])
        straight = self.zigzag_straight()
        if rng.random() < 0.3:
            end += straight * 0.8
            stem = self.add_path(stem, "red", [(end.real, 1000)])
        for degrees in rng.sample([-35, 0, 35], rng.randint(2, 3)):
            tip = end + cmath.rect(straight * rng.uniform(0.9, 1.2), math.radians(degrees))
            self.add_path(stem, rng.choice(list(SHADES)), [(tip.real, tip.imag)])
        self.turn(rng)


class Tangle(Design):
    """A line that's crossed by itself, by a path after it or by a sister, perhaps just where it
    forks or changes color. Its stock may be too small, and it faces any way."""

    def draw(self, rng):
        slant = rng.choice([0, rng.uniform(-0.5, 0.5)])
        over = [(1500 * slant, 1500), (-600 * slant, -600 - rng.randint(0, 40) * (slant == 0))]
        start, around = (-3000 - rng.randint(0, 40), 0), [(2000, 0), (2000, 1500)]
        way = rng.choice(["itself", "later", "join", "fork", "sister"])
        if way == "itself":
            self.add_path(None, "red", [start] + around + over)
        elif way == "sister":
            trunk = self.add_path(None, "red", [start, (-2500, 0)])
            self.add_path(trunk, "red", [(2000, 0)])
            self.add_path(trunk, "blue", [(-1700 - rng.randint(0, 40), 1500)] + over)
        else:
            end = {"later": 1000, "join": 0, "fork": -rng.randint(2, 8)}[way]
            trunk = self.add_path(None, "red", [start, (end, 0)])
            self.add_path(trunk, "blue", around + over)
            if way == "fork":
                self.add_path(trunk, "green", [(2000, -800)])
        self.turn(rng)
        # The points are rounded, so a crossing at a join may fall on either side of it.
        self.names = {"itself": [{"p0"}], "sister": [{"p1", "p2"}],
                      "join": [{"p0", "p1"}, {"p1"}]}.get(way, [{"p0", "p1"}])


class Steady(Design):
    """One design with room and stock, in which every tile takes much the same time."""

    def draw(self, rng):
        self.height, self.width, self.thickness = 40, 38, 10
        self.speeds, self.spacers, self.tolerance = [(19, 785), (20, 800)], [20], 10
        self.stock = {"red": 400}
        trunk = self.add_path(None, "red", [(3972, 305), (3556, 582)])
        self.add_path(trunk, "red", [(3362, 1914), (2598, 2309)])
        far = self.add_path(trunk, "red", [(2252, 250), (1397, 845), (910, 953)])
        self.add_path(far, "red", [(250, 1586)])


class Hemmed(Design):
    """A short branch with little room, between two long ones. A narrow gap is the slowest, so a
    branch can be slowed with more tiles or else with more room."""

    def draw(self, rng):
        self.height, self.width, self.thickness = 48, 24, 8
        self.speeds = [(8, rng.randint(500, 700)), (16, 980), (32, rng.randint(750, 1000))]
        if self.spacers:
            self.spacers = [8, 32] + rng.sample([12, 16, 24], rng.randint(0, 1))
        side = rng.randint(350, 550)
        trunk = self.add_path(None, "red", [(0, 0), (400, 0)])
        self.add_path(trunk, "red", [(800, -side), (rng.randint(2400, 3400), -side)])
        self.add_path(trunk, "red", [(rng.randint(1800, 2400), 0)])
        self.add_path(trunk, "red", [(800, side), (rng.randint(4000, 5000), side)])


class Bush(Design):
    """Early branches with open floor, after one or two paths that may have no room for a zigzag,
    and perhaps a sister of those. Its speeds fall as the gap widens."""

    measure = Sprig.measure

    def draw(self, rng):
        straight = self.zigzag_straight()
        trunk = self.add_path(None, "red", [(-400, 0), (0, 0)])
        self.add_path(trunk, "red", [(-2000, -5000), (-2000, -rng.randint(10_000, 14_000))])
        stem, x = trunk, 0
        for _ in range(rng.randint(1, 2)):
            x += straight * rng.choice([0.9, 0.9, 0.9, 2.5])
            stem = self.add_path(stem, "red", [(x, 0)])
        for degrees in rng.sample([-60, 0, 60], rng.randint(2, 3)):
            tips = (x + cmath.rect(far, math.radians(degrees))
                    for far in (3000, rng.randint(4000, 5000)))
            self.add_path(stem, "red", [(tip.real, tip.imag) for tip in tips])
        if rng.random() < 0.5:
            self.add_path(trunk, "red", [(-2000, 3000), (-2000, 4500)])
