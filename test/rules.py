#!/usr/bin/env python3
"""Runs the built program on random designs, and checks the rules on what it writes.

The geometry and the timing are worked out again in checks.py, from the SVG and the setup list
alone. An argument sets the number of designs of each kind.
"""
import collections
import itertools
import math
import multiprocessing
import random
import re
import sys

sys.dont_write_bytecode = True
from checks import check_seed
from designs import Fan, LeanStar, Star, Steady, Stripes, Tangle, TurnedFan
from output import run


def check_crossing(seed, has_spacers, has_fixes):
    """A crossing is refused as one, with its paths and its place, which is 0,0."""
    rng = random.Random(seed)
    design = Tangle(rng, has_spacers)
    if has_fixes:
        design.fix_paths(rng)
    done, picture = run(design)
    said = re.search(r"cross .* at (\S+),(\S+)", done.stderr)
    assert picture is None and not done.stdout, f"seed {seed} has a plan:\n{design.text()}"
    assert (said and set(re.findall(r"\bp\d+", done.stderr)) in design.names
            and math.hypot(float(said[1]), float(said[2])) < design.width), (
        f"seed {seed} says {done.stderr}{design.text()}")


def main(count):
    with multiprocessing.Pool(4) as pool:
        pool.starmap(check_crossing, itertools.product(range(count), *2 * [(False, True)]))
        for has_spacers in (False, True):
            for kind in (Fan, TurnedFan, Star, LeanStar, Stripes):
                seeds = [(kind, seed, has_spacers) for seed in range(count)]
                outcomes = collections.Counter(pool.starmap(check_seed, seeds))
                print(kind.__name__, "with spacers" if has_spacers else "", dict(outcomes))
                assert outcomes["within with zigzags"] >= count / 4
    assert check_seed(Steady, 0, True) == "short of speeds"


if __name__ == "__main__":
    main(int(sys.argv[1]) if len(sys.argv) > 1 else 80)
