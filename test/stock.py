#!/usr/bin/env python3
"""Runs the built program on random designs, each with many stocks, and compares what it plans.

An argument sets the number of designs of each kind.
"""
import itertools
import multiprocessing
import random
import re
import sys

sys.dont_write_bytecode = True
import rules


class Hemmed(rules.Design):
    """A short branch with little room, between two long ones. A narrow gap is the slowest, so a
    branch can be slowed with more tiles or else with more room."""

    def draw(self, rng):
        self.height, self.width, self.thickness = 48, 24, 8
        self.speeds = [(8, rng.randint(500, 700)), (16, 980), (32, rng.randint(750, 1000))]
        if self.spacers:
            self.spacers = [8, 32] + rng.sample([12, 16, 24], rng.randint(0, 1))
        side = rng.randint(350, 550)
        trunk = self.add_path(None, "red", [(0, 0), (400, 0)])
        self.add_path(trunk, "red", [(800, -side), (rng.randint(2400, 3400), -side)])
        self.add_path(trunk, "red", [(rng.randint(1800, 2400), 0)])
        self.add_path(trunk, "red", [(800, side), (rng.randint(4000, 5000), side)])


def run_with(design, stock):
    """The list or the refusal, if she owns this many tiles, all of the one color that's drawn."""
    design.stock = {"red": stock}
    design.colors = dict.fromkeys(design.colors, "red")
    done = rules.run(design)[0]
    return done.stdout or done.stderr


def check_more_tiles(kind, seed, has_spacers):
    """Once a stock lands the finales together, so does every larger one. They're tried in strides
    from the least that's accepted, and one at a time where the plans begin to land."""
    design = kind(random.Random(seed), has_spacers)
    ample = run_with(design, 100_000)
    if "within the tolerance" not in ample:
        return False
    least = int(re.search(r"take (\d+) tiles", run_with(design, 0))[1])
    most = int(ample.split()[0])
    lands = {most: True}

    def try_stocks(stocks):
        for stock in set(stocks) - set(lands):
            lands[stock] = "within the tolerance" in run_with(design, stock)
        return min(stock for stock in lands if lands[stock])

    stride = (most - least) // 12 + 1
    first = try_stocks(range(least, most, stride))
    first = try_stocks(range(first - stride, first, stride // 4 + 1))
    first = try_stocks(range(first - 3, first + 4))
    spoiled = sorted(stock for stock in lands if stock > first and not lands[stock])
    assert not spoiled, f"seed {seed} lands with {first} tiles, not {spoiled}:\n{design.text()}"
    return True


def main(count):
    with multiprocessing.Pool(4) as pool:
        for kind in (Hemmed, rules.TurnedFan):
            seeds = itertools.product([kind], range(count), (False, True))
            assert sum(pool.starmap(check_more_tiles, seeds, chunksize=1)) >= count


if __name__ == "__main__":
    main(int(sys.argv[1]) if len(sys.argv) > 1 else 10)
