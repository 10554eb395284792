#!/usr/bin/env python3
"""Checks the same rules as rules.py on random designs with fixed paths, and what fixing one does.

An argument sets the number of designs of each kind.
"""
import collections
import copy
import multiprocessing
import random
import sys

sys.dont_write_bytecode = True
from checks import check, check_seed
from designs import Fan, Sprig, TurnedFan
from output import finales_of, is_together, listing_of


def check_needless_fix(seed, has_spacers):
    """A fix line takes choices away. So if the finales land together with the latest twig fixed at
    the fastest gap, which only keeps it as drawn, they do without that."""
    design = Sprig(random.Random(seed), has_spacers)
    check(design)
    listing = listing_of(design)
    twigs = sorted(finales_of(listing)[1:], key=lambda finale: finale.as_drawn)
    fixed = copy.copy(design)
    gaps = design.spacers or [gap for gap, _ in design.speeds]
    fixed.fixed = {twig.name: min(gaps) for twig in twigs[-1:]}
    if not is_together(listing_of(fixed)):
        return False
    assert is_together(listing), f"seed {seed} needs its fix line:\n{fixed.text()}"
    return True


def main(count):
    with multiprocessing.Pool(4) as pool:
        for has_spacers in (False, True):
            seeds = [(seed, has_spacers) for seed in range(count)]
            assert sum(pool.starmap(check_needless_fix, seeds)) >= count / 4
            seeds = [(kind, seed, has_spacers, True)
                     for kind in (Fan, TurnedFan) for seed in range(count)]
            outcomes = collections.Counter(pool.starmap(check_seed, seeds))
            print("Fixed paths", "with spacers" if has_spacers else "", dict(outcomes))
            assert outcomes["within with zigzags"] >= count / 4
            assert outcomes["short of a path to slow"] >= count / 4


if __name__ == "__main__":
    main(int(sys.argv[1]) if len(sys.argv) > 1 else 80)
