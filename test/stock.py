#!/usr/bin/env python3
"""Runs the built program on random designs, each with many stocks, and compares what it plans.

An argument sets the number of designs of each kind.
"""
import cmath
import itertools
import math
import multiprocessing
import random
import re
import sys

sys.dont_write_bytecode = True
import rules


class Hemmed(rules.Design):
    """A short branch with little room, between two long ones. A narrow gap is the slowest, so a
    branch can be slowed with more tiles or else with more room."""

    def draw(self, rng):
        self.height, self.width, self.thickness = 48, 24, 8
        self.speeds = [(8, rng.randint(500, 700)), (16, 980), (32, rng.randint(750, 1000))]
        if self.spacers:
            self.spacers = [8, 32] + rng.sample([12, 16, 24], rng.randint(0, 1))
        side = rng.randint(350, 550)
        trunk = self.add_path(None, "red", [(0, 0), (400, 0)])
        self.add_path(trunk, "red", [(800, -side), (rng.randint(2400, 3400), -side)])
        self.add_path(trunk, "red", [(rng.randint(1800, 2400), 0)])
        self.add_path(trunk, "red", [(800, side), (rng.randint(4000, 5000), side)])


class Bush(rules.Design):
    """Early branches with open floor, after one or two paths that may have no room for a zigzag,
    and perhaps a sister of those. Its speeds fall as the gap widens."""

    measure = rules.Sprig.measure

    def draw(self, rng):
        straight = self.zigzag_straight()
        trunk = self.add_path(None, "red", [(-400, 0), (0, 0)])
        self.add_path(trunk, "red", [(-2000, -5000), (-2000, -rng.randint(10_000, 14_000))])
        stem, x = trunk, 0
        for _ in range(rng.randint(1, 2)):
            x += straight * rng.choice([0.9, 0.9, 0.9, 2.5])
            stem = self.add_path(stem, "red", [(x, 0)])
        for degrees in rng.sample([-60, 0, 60], rng.randint(2, 3)):
            tips = (x + cmath.rect(far, math.radians(degrees))
                    for far in (3000, rng.randint(4000, 5000)))
            self.add_path(stem, "red", [(tip.real, tip.imag) for tip in tips])
        if rng.random() < 0.5:
            self.add_path(trunk, "red", [(-2000, 3000), (-2000, 4500)])


def run_with(design, stock):
    """The list or the refusal, if she owns this many tiles, all of the one color that's drawn."""
    design.stock = {"red": stock}
    design.colors = dict.fromkeys(design.colors, "red")
    done = rules.run(design)[0]
    return done.stdout or done.stderr


def check_more_tiles(kind, seed, has_spacers):
    """Once a stock lands the finales together, so does every larger one. They're tried in strides
    from the least that's accepted, and one at a time where the plans begin to land."""
    design = kind(random.Random(seed), has_spacers)
    ample = run_with(design, 100_000)
    if "within the tolerance" not in ample:
        return False
    least = int(re.search(r"take (\d+) tiles", run_with(design, 0))[1])
    most = int(ample.split()[0])
    lands = {most: True}

    def try_stocks(stocks):
        for stock in set(stocks) - set(lands):
            lands[stock] = "within the tolerance" in run_with(design, stock)
        return min(stock for stock in lands if lands[stock])

    stride = (most - least) // 12 + 1
    first = try_stocks(range(least, most, stride))
    first = try_stocks(range(first - stride, first, stride // 4 + 1))
    first = try_stocks(range(first - 3, first + 4))
    spoiled = sorted(stock for stock in lands if stock > first and not lands[stock])
    assert not spoiled, f"seed {seed} lands with {first} tiles, not {spoiled}:\n{design.text()}"
    return True


def check_short_stock(kind, seed, has_spacers):
    """With too few tiles, no branch gets a zigzag that lands it well after another, and the advice
    asks for enough tiles, but not many more."""
    rng = random.Random(seed)
    design = kind(rng, has_spacers)
    ample = run_with(design, 100_000)
    if "within the tolerance" not in ample:
        return False
    least = int(re.search(r"take (\d+) tiles", run_with(design, 0))[1])
    stock = rng.randint(least, (least + 3 * int(ample.split()[0])) // 4)
    listing, failure = run_with(design, stock), f"seed {seed}:\n{design.text()}"
    advice = re.search(r"about ([\d,]+) more", listing)
    if not advice:
        return False

    rows = re.findall(r"^(p\d+) .* (\S+) ms$", listing, re.M)
    early_by = {name: float(time) for name, time in rows}
    # Each path's share is rounded to whole tiles.
    step = max(1000 * (gap + design.thickness) / speed for gap, speed in design.speeds)
    leeway = design.tolerance + len(design.parents) * step
    for name, time in early_by.items():
        assert not rules.teeth_of(listing, name) or time > max(early_by.values()) - leeway, (
            f"{name} has more than its share, {failure}")

    more = int(advice[1].replace(",", ""))
    enough = int(listing.split()[0]) + more
    assert "within the tolerance" in run_with(design, enough), f"{more} is too few, {failure}"
    assert "within the tolerance" not in run_with(design, enough - more // 10 - 5), (
        f"{more} is too many, {failure}")
    return True


def main(count):
    with multiprocessing.Pool(4) as pool:
        for kind in (Hemmed, rules.TurnedFan):
            seeds = itertools.product([kind], range(count), (False, True))
            assert sum(pool.starmap(check_more_tiles, seeds, chunksize=1)) >= count
        seeds = itertools.product([Bush], range(3 * count), (False, True))
        assert sum(pool.starmap(check_short_stock, seeds, chunksize=1)) >= 3 * count


if __name__ == "__main__":
    main(int(sys.argv[1]) if len(sys.argv) > 1 else 10)
