#!/usr/bin/env python3
"""Runs the built program on random designs, each with many stocks, and compares what it plans.

An argument scales the number of designs, and is usually 10.
"""
import itertools
import multiprocessing
import random
import re
import sys

sys.dont_write_bytecode = True
from designs import SHADES, Bush, Fan, Hemmed, TurnedFan
from output import finales_of, is_together, listing_of, run, teeth_of, tile_count


def run_with(design, stock):
    """The list or the refusal, if she owns this many tiles, all of the one color that's drawn."""
    design.stock = {"red": stock}
    design.colors = dict.fromkeys(design.colors, "red")
    done = run(design)[0]
    return done.stdout or done.stderr


def least_stock(design):
    """The smallest stock that isn't refused."""
    return int(re.search(r"take (\d+) tiles", run_with(design, 0))[1])


def check_exact_stock(seed, has_spacers):
    """If she gets just the tiles that a plan from an ample stock uses, they're enough."""
    design = Fan(random.Random(seed), has_spacers)
    design.stock = dict.fromkeys(SHADES, 100_000)
    ample = listing_of(design)
    if not is_together(ample):
        return False
    design.stock = {color: int(re.search(rf"^{color} +(\d+)", ample, re.M)[1]) for color in SHADES}
    exact = listing_of(design)
    assert is_together(exact), f"seed {seed} has a gap:\n{design.text()}"
    assert "has run out" not in exact, f"seed {seed} borrows:\n{design.text()}"
    return True


def check_more_tiles(kind, seed, has_spacers):
    """Once a stock lands the finales together, so does every larger one. They're tried in strides
    from the least that's accepted, and one at a time where the plans begin to land."""
    design = kind(random.Random(seed), has_spacers)
    ample = run_with(design, 100_000)
    if not is_together(ample):
        return False
    least = least_stock(design)
    most = tile_count(ample)
    lands = {most: True}

    def try_stocks(stocks):
        for stock in set(stocks) - set(lands):
            lands[stock] = is_together(run_with(design, stock))
        return min(stock for stock in lands if lands[stock])

    stride = (most - least) // 12 + 1
    first = try_stocks(range(least, most, stride))
    first = try_stocks(range(first - stride, first, stride // 4 + 1))
    first = try_stocks(range(first - 3, first + 4))
    spoiled = sorted(stock for stock in lands if stock > first and not lands[stock])
    assert not spoiled, f"seed {seed} lands with {first} tiles, not {spoiled}:\n{design.text()}"
    return True


def check_short_stock(kind, seed, has_spacers):
    """With too few tiles, no branch gets a zigzag that lands it well after another, and the advice
    asks for enough tiles, but not many more."""
    rng = random.Random(seed)
    design = kind(rng, has_spacers)
    ample = run_with(design, 100_000)
    if not is_together(ample):
        return False
    least = least_stock(design)
    stock = rng.randint(least, (least + 3 * tile_count(ample)) // 4)
    listing, failure = run_with(design, stock), f"seed {seed}:\n{design.text()}"
    advice = re.search(r"about ([\d,]+) more", listing)
    if not advice:
        return False

    early_by = {finale.name: finale.early_by for finale in finales_of(listing)}
    # Each path's share is rounded to whole tiles.
    step = max(1000 * (gap + design.thickness) / speed for gap, speed in design.speeds)
    leeway = design.tolerance + len(design.parents) * step
    for name, time in early_by.items():
        assert not teeth_of(listing, name) or time > max(early_by.values()) - leeway, (
            f"{name} has more than its share, {failure}")

    more = int(advice[1].replace(",", ""))
    enough = tile_count(listing) + more
    assert is_together(run_with(design, enough)), f"{more} is too few, {failure}"
    assert not is_together(run_with(design, enough - more // 10 - 5)), (
        f"{more} is too many, {failure}")
    return True


def main(count):
    with multiprocessing.Pool(4) as pool:
        for has_spacers in (False, True):
            seeds = [(seed, has_spacers) for seed in range(24 * count)]
            assert sum(pool.starmap(check_exact_stock, seeds)) >= 8 * count
        for kind in (Hemmed, TurnedFan):
            seeds = itertools.product([kind], range(count), (False, True))
            assert sum(pool.starmap(check_more_tiles, seeds, chunksize=1)) >= count
        seeds = itertools.product([Bush], range(3 * count), (False, True))
        assert sum(pool.starmap(check_short_stock, seeds, chunksize=1)) >= 3 * count


if __name__ == "__main__":
    main(int(sys.argv[1]) if len(sys.argv) > 1 else 10)
