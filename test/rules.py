#!/usr/bin/env python3
"""Runs the built program on random designs, and checks the rules on what it writes.

The geometry and the timing are worked out again in checks.py, from the SVG and the setup list
alone. An argument sets the number of designs of each kind.
"""
import collections
import copy
import itertools
import math
import multiprocessing
import random
import re
import sys

sys.dont_write_bytecode = True
from checks import check
from designs import Fan, LeanStar, Sprig, Star, Steady, Stripes, Tangle, TurnedFan
from output import finales_of, is_together, listing_of, run


def check_seed(kind, seed, has_spacers, has_fixes=False):
    rng = random.Random(seed)
    design = kind(rng, has_spacers)
    if has_fixes:
        design.fix_paths(rng)
    try:
        outcome = check(design)
        if kind in (LeanStar, Stripes):
            assert not outcome.startswith("short"), "it had room and stock"
        return outcome
    except AssertionError as error:
        raise AssertionError(f"{kind.__name__}, seed {seed}:\n{design.text()}") from error


def check_needless_fix(seed, has_spacers):
    """A fix line takes choices away. So if the finales land together with the latest twig fixed at
    the fastest gap, which only keeps it as drawn, they do without that."""
    design = Sprig(random.Random(seed), has_spacers)
    check(design)
    listing = listing_of(design)
    twigs = sorted(finales_of(listing)[1:], key=lambda finale: finale.as_drawn)
    fixed = copy.copy(design)
    gaps = design.spacers or [gap for gap, _ in design.speeds]
    fixed.fixed = {twig.name: min(gaps) for twig in twigs[-1:]}
    if not is_together(listing_of(fixed)):
        return False
    assert is_together(listing), f"seed {seed} needs its fix line:\n{fixed.text()}"
    return True


def check_crossing(seed, has_spacers, has_fixes):
    """A crossing is refused as one, with its paths and its place, which is 0,0."""
    rng = random.Random(seed)
    design = Tangle(rng, has_spacers)
    if has_fixes:
        design.fix_paths(rng)
    done, picture = run(design)
    said = re.search(r"cross .* at (\S+),(\S+)", done.stderr)
    assert picture is None and not done.stdout, f"seed {seed} has a plan:\n{design.text()}"
    assert (said and set(re.findall(r"\bp\d+", done.stderr)) in design.names
            and math.hypot(float(said[1]), float(said[2])) < design.width), (
        f"seed {seed} says {done.stderr}{design.text()}")


def main(count):
    with multiprocessing.Pool(4) as pool:
        pool.starmap(check_crossing, itertools.product(range(count), *2 * [(False, True)]))
        for has_spacers in (False, True):
            for kind in (Fan, TurnedFan, Star, LeanStar, Stripes):
                seeds = [(kind, seed, has_spacers) for seed in range(count)]
                outcomes = collections.Counter(pool.starmap(check_seed, seeds))
                print(kind.__name__, "with spacers" if has_spacers else "", dict(outcomes))
                assert outcomes["within with zigzags"] >= count / 4
            seeds = [(seed, has_spacers) for seed in range(count)]
            assert sum(pool.starmap(check_needless_fix, seeds)) >= count / 4
            seeds = [(kind, seed, has_spacers, True)
                     for kind in (Fan, TurnedFan) for seed in range(count)]
            outcomes = collections.Counter(pool.starmap(check_seed, seeds))
            print("Fixed paths", "with spacers" if has_spacers else "", dict(outcomes))
            assert outcomes["within with zigzags"] >= count / 4
            assert outcomes["short of a path to slow"] >= count / 4
    assert check_seed(Steady, 0, True) == "short of speeds"


if __name__ == "__main__":
    main(int(sys.argv[1]) if len(sys.argv) > 1 else 80)
