"""Runs the built program, and reads the setup list and the picture that it writes."""
import math
import os
import re
import subprocess
import tempfile
import xml.etree.ElementTree as xml

from designs import SHADES


def run(design):
    """Returns how the program ended, and its picture if it made one."""
    with tempfile.TemporaryDirectory(dir=".") as folder:
        with open(f"{folder}/design.txt", "w") as file:
            file.write(design.text())
        done = subprocess.run([os.environ["PROGRAM"], "design.txt", "out.svg", "--tiles"],
                              capture_output=True, text=True, cwd=folder)
        if done.returncode == 1:
            return done, None
        assert done.returncode == 0, done.stderr
        return done, xml.parse(f"{folder}/out.svg")


def steps_of(listing, name):
    return re.search(rf"^Path {name}\b.*(?:\n  .*)+", listing, re.M)[0]


def teeth_of(listing, name):
    """Where each tooth of a path's zigzag starts, comes to its tip and ends."""
    steps = steps_of(listing, name)
    return [[complex(*map(float, point.split(","))) for point in tooth]
            for tooth in re.findall(r"zigzag: from (\S+) out to (\S+) and back to (\S+),", steps)]


def gaps_of(listing, name):
    """The count, the kind and the gap of each stretch of a path, without its fork."""
    steps = re.findall(r"tiles? (\d+)(?:-(\d+))?: ([a-z ]+) ([\d.]+) mm", steps_of(listing, name))
    return [(int(last or first) - int(first) + 1, kind, float(gap))
            for first, last, kind, gap in steps]


def key_time(motion, frame):
    """When an animation reaches a frame, in seconds after the push. It waits a second for that."""
    return float(motion.get("keyTimes").split(";")[frame]) * float(motion.get("dur")[:-1]) - 1


class Tile:
    def __init__(self, rect, row):
        self.x, self.y, self.degrees = map(float, re.findall(r"-?[\d.]+", rect.get("transform")))
        self.at = complex(self.x, self.y)
        self.fill, self.path = rect.get("fill"), row[1]
        self.striker = None if row[6] == "hand" else int(row[6]) - 1
        self.falls = key_time(rect[1], 1)
        assert abs(self.falls - float(row[7])) < 6e-4, "the list and the picture disagree"
        assert math.dist((self.x, self.y), (float(row[3]), float(row[4]))) < 0.1
        assert self.fill == SHADES[row[2]]

    def outline(self, back, front, width):
        cos, sin = math.cos(math.radians(self.degrees)), math.sin(math.radians(self.degrees))
        half = width / 2
        corners = [(back, -half), (front, -half), (front, half), (back, half)]
        return [(self.x + a * cos - b * sin, self.y + a * sin + b * cos) for a, b in corners]
