"""Runs the built program, and reads the setup list and the picture that it writes."""
import collections
import math
import os
import re
import subprocess
import tempfile
import xml.etree.ElementTree as xml

from designs import SHADES


def run(design):
    """Returns how the program ended, and its picture if it made one."""
    with tempfile.TemporaryDirectory(dir=".") as folder:
        with open(f"{folder}/design.txt", "w") as file:
            file.write(design.text())
        done = subprocess.run([os.environ["PROGRAM"], "design.txt", "out.svg", "--tiles"],
                              capture_output=True, text=True, cwd=folder)
        if done.returncode == 1:
            return done, None
        assert done.returncode == 0, done.stderr
        return done, xml.parse(f"{folder}/out.svg")


def listing_of(design):
    """What the program prints, which is nothing if it refuses the design."""
    return run(design)[0].stdout


def is_together(listing):
    return "within the tolerance" in listing


def tile_count(listing):
    return int(listing.split()[0])


Finale = collections.namedtuple("Finale", "name as_drawn arrives early_by")


def finales_of(listing):
    """The rows of the first table. `early_by` is in milliseconds, and the others in seconds."""
    rows = re.findall(r"^(p\d+) +([\d.]+) s +([\d.]+) s +([\d.]+) ms$", listing, re.M)
    assert rows or not listing, "the list has no finales"
    return [Finale(name, *map(float, times)) for name, *times in rows]


def section_of(listing, name):
    """The lines about one path."""
    return re.search(rf"^Path {name}\b.*(?:\n  .*)+", listing, re.M)[0]


class Step(collections.namedtuple("Step", "first last is_fork kind gap")):
    """Tiles that are set at one gap. They're numbered from 1, and `last` is one of them."""

    @property
    def size(self):
        return self.last - self.first + 1


def steps_in(text):
    """The steps in a list, or in one section of it."""
    pattern = r"tiles? (\d+)(?:-(\d+))?: (fork row, )?(gap|spacer|closing gap) ([\d.]+) mm"
    return [Step(int(first), int(last or first), bool(fork), kind, float(gap))
            for first, last, fork, kind, gap in re.findall(pattern, text)]


def gaps_of(listing, name):
    """The count, the kind and the gap of each stretch of a path, without its fork."""
    return [(step.size, step.kind, step.gap)
            for step in steps_in(section_of(listing, name)) if not step.is_fork]


def teeth_of(listing, name):
    """Where each tooth of a path's zigzag starts, comes to its tip and ends."""
    pattern = r"zigzag: from (\S+) out to (\S+) and back to (\S+),"
    return [[complex(*map(float, point.split(","))) for point in tooth]
            for tooth in re.findall(pattern, section_of(listing, name))]


def key_time(motion, frame):
    """When an animation reaches a frame, in seconds after the push. It waits a second for that."""
    return float(motion.get("keyTimes").split(";")[frame]) * float(motion.get("dur")[:-1]) - 1


class Tile:
    def __init__(self, rect, row):
        self.x, self.y, self.degrees = map(float, re.findall(r"-?[\d.]+", rect.get("transform")))
        self.at = complex(self.x, self.y)
        self.fill, self.path = rect.get("fill"), row[1]
        self.striker = None if row[6] == "hand" else int(row[6]) - 1
        self.falls = key_time(rect[1], 1)
        assert abs(self.falls - float(row[7])) < 6e-4, "the list and the picture disagree"
        assert math.dist((self.x, self.y), (float(row[3]), float(row[4]))) < 0.1
        assert self.fill == SHADES[row[2]]

    def outline(self, back, front, width):
        cos, sin = math.cos(math.radians(self.degrees)), math.sin(math.radians(self.degrees))
        half = width / 2
        corners = [(back, -half), (front, -half), (front, half), (back, half)]
        return [(self.x + a * cos - b * sin, self.y + a * sin + b * cos) for a, b in corners]
