"""Checks the rules on one design's list and picture, with geometry and timing of its own."""
import bisect
import copy
import itertools
import math
import random
import re

from designs import SHADES, LeanStar, Stripes
from geometry import meet, spare_room, strikes_cross
from output import (Tile, finales_of, gaps_of, key_time, listing_of, run, section_of, steps_in,
                    teeth_of)


def check_tiles(design, tiles):
    half = design.thickness / 2
    standing = [tile.outline(-half, half, design.width) for tile in tiles]
    reach = [tile.outline(half, half + design.height, design.width) for tile in tiles]
    by_x = sorted(range(len(tiles)), key=lambda index: tiles[index].x)
    xs = [tiles[index].x for index in by_x]
    for index, tile in enumerate(tiles):
        assert (tile.striker is None) == (index == 0)
        if index > 0:
            assert tiles[tile.striker].falls < tile.falls, "a tile falls before it's struck"
            assert meet(reach[tile.striker], standing[index]), "a striker is out of reach"
        assert all(design.is_on_floor(*at) for at in standing[index]), "a tile is off the floor"
        for other in by_x[bisect.bisect(xs, tile.x - 100):bisect.bisect(xs, tile.x + 100)]:
            near = tiles[other]
            if other != index and abs(near.y - tile.y) < 100:
                assert not meet(standing[index], standing[other]), "two tiles overlap"
                assert not strikes_cross(tiles, tile, near), "two lines of tiles cross"
                if meet(reach[index], standing[other]):
                    assert tile.path in (near.path, design.parents[near.path]), "a stray strike"
                    assert 0 < near.falls - tile.falls < 0.25, "a short cut"
    for color, owned in design.stock.items():
        assert sum(tile.fill == SHADES[color] for tile in tiles) <= owned, f"too much {color}"


def check_steps(design, tiles, listing):
    """Each tile stands and falls as the gap in the setup list and her speeds say it should."""
    steps = steps_in(listing)
    assert sum(step.size for step in steps) == len(tiles) - 1
    for first, last, is_fork, _, gap in steps:
        pitch = gap + design.thickness
        # The list rounds the gap to a hundredth, which matters where her speeds change steeply.
        ends = [end for end in (gap - 0.005, gap, gap + 0.005)
                if design.speeds[0][0] <= end <= design.speeds[-1][0]]
        times = [(end + design.thickness) / design.speed(end) for end in ends]
        assert times, f"a gap of {gap} wasn't measured"
        for tile in tiles[first - 1:last]:
            striker = tiles[tile.striker]
            assert min(times) - 5e-6 < tile.falls - striker.falls < max(times) + 5e-6
            # On a bend, the chord is up to 1.1% shorter than the arc.
            apart = math.dist((tile.x, tile.y), (striker.x, striker.y))
            assert is_fork or pitch * 0.989 - 0.02 < apart < pitch + 0.02


def check_spacers(design, tiles, listing):
    """She can set every path as it's written, and the table says which spacers that takes."""
    by_speed = sorted(design.spacers, key=lambda gap: (-round(design.speed(gap), 6), -gap))
    counts = dict.fromkeys([f"{gap:.2f} mm" for gap in sorted(design.spacers)] + ["closing"], 0)
    for name, points in design.points.items():
        for step in steps_in(section_of(listing, name)):
            counts["closing" if step.kind == "closing gap" else f"{step.gap:.2f} mm"] += step.size
            if step.is_fork:
                assert (step.kind, step.gap) == ("spacer", by_speed[0]), (
                    "a fork doesn't have the fastest spacer")
            else:
                end = tiles[step.last - 1]
        assert math.dist((end.x, end.y), [round(each) for each in points[-1]]) < 0.02
        stretches = gaps_of(listing, name)
        if stretches[-1][1] == "closing gap":
            # They're the fewest for what they span. A zigzag's run may stop sooner, and leave more.
            count, _, gap = stretches.pop()
            longest = design.speeds[-1][0] + design.thickness
            assert (count - 1) * longest < count * (gap + 0.005 + design.thickness), (
                "fewer would do")
        gaps = [gap for _, _, gap in stretches]
        assert all(kind == "spacer" for _, kind, _ in stretches) and len(stretches) <= 3
        assert gaps == [gap for gap in by_speed if gap in gaps], f"{name}'s spacers are wrong"
    table = re.search(r"\n\nSpacer +Tiles\n(.*?)\n\n", listing, re.S)[1]
    rows = [row.rsplit(None, 1) for row in table.splitlines()]
    assert rows == [[gap, str(count)] for gap, count in counts.items()]
    assert sum(counts.values()) == len(tiles) - 1


def check_fixed(design, listing):
    """A fixed path keeps to its own gap, whatever her stock is and whenever the others arrive."""
    other = copy.copy(design)
    other.stock = dict.fromkeys(SHADES, 100_000)
    widest = max(design.spacers, default=design.speeds[-1][0])
    other.fixed = dict.fromkeys(design.parents, widest) | design.fixed
    other_listing = listing_of(other)
    for name, wanted in design.fixed.items():
        assert not teeth_of(listing, name), f"{name} is fixed, but has a zigzag"
        gaps = gaps_of(listing, name)
        assert gaps == gaps_of(other_listing, name), f"{name} is fixed, but was respaced"
        if design.spacers:
            assert all(gap == wanted for _, kind, gap in gaps if kind == "spacer")
            continue
        [(count, _, gap)] = gaps
        for tiles in {count - 1, count + 1} - {0}:
            near = count * (gap + design.thickness) / tiles - design.thickness
            if design.speeds[0][0] + 0.01 < near < design.speeds[-1][0] - 0.01:
                assert abs(gap - wanted) < abs(near - wanted) + 0.02, f"{name} could be nearer"


def check_colors(design, tiles, listing):
    """She sets up from the list, so its colors and its totals have to be the picture's."""
    listed = []
    for color, first, last, spent in re.findall(
            r"^  (\w+): tiles? (\d+)(?:-(\d+))?(?:, since (\w+) has run out)?$", listing, re.M):
        assert int(first) == len(listed) + 1
        listed += [(SHADES[color], spent or color)] * (int(last or first) - len(listed))
    assert listed == [(tile.fill, design.colors[tile.path]) for tile in tiles]
    for color, owned in design.stock.items():
        used = sum(tile.fill == SHADES[color] for tile in tiles)
        assert re.search(rf"^{color} +{used} +{owned}$", listing, re.M), f"{color} is miscounted"
        assert used == owned or f"since {color}" not in listing, f"{color} hasn't run out"


def check_finales(tiles, listing, picture):
    """The picture gives the list's verdict, and each ring and bar marks its finale's last tile."""
    texts = [each.text for each in picture.iterfind("{*}text")]
    assert texts[0].endswith(re.search("Timing gap: .*", listing)[0])
    ends = {tile.path: tile.falls for tile in tiles}
    names = [finale.name for finale in finales_of(listing)]
    rings = [ring[0] for ring in picture.iterfind("{*}circle")]
    bars = [bar[0] for bar in picture.iterfind("{*}rect") if len(bar)]
    assert len(names) == len(rings) == len(bars)
    for name, ring, bar in zip(names, rings, bars):
        assert abs(key_time(ring, 1) - ends[name]) < 1e-5, f"{name}'s ring is mistimed"
        assert abs(key_time(bar, 2) - ends[name]) < 1e-5, f"{name}'s bar is mistimed"


def check_timing(design, tiles, listing):
    finales = finales_of(listing)
    drawn = {finale.name: finale.as_drawn for finale in finales}
    assert set(drawn) == design.finales()
    ends = {tile.path: tile.falls for tile in tiles if tile.path in drawn}
    for name, _, time, early_by in finales:
        assert abs(ends[name] - time) < 6e-4
        assert -0.01 < early_by - 1000 * (max(ends.values()) - ends[name]) < 0.11
    assert abs(max(ends.values()) - max(drawn.values())) < 6e-4, "the last finale was delayed"

    gap, verdict = re.search(r"Timing gap: ([\d.]+) ms, (\w+)", listing).groups()
    assert -0.01 < float(gap) - 1000 * (max(ends.values()) - min(ends.values())) < 0.11
    assert (verdict == "within") == (float(gap) <= design.tolerance)

    detoured = set(re.findall(r"Path (p\d+).*\n(?:  tile 1:.*\n)?  zigzag", listing))
    for name, time in drawn.items():
        while name is not None:
            assert name not in detoured or time < max(drawn.values()), "a needless detour"
            name = design.parents[name]
    if verdict == "OVER":
        return "short of " + check_shortfall(design, tiles, listing, drawn)
    return "within with zigzags" if detoured else "within"


def can_take(design, seconds):
    """Whether one or two spacers, and the fewest equal gaps for what's left, can land this late."""
    def step_time(gap):
        return (gap + design.thickness) / design.speed(gap)

    measured = [gap for gap, _ in design.speeds]
    # The plan keeps a tenth of a millisecond clear of either end, for rounding.
    soonest, latest = seconds - design.tolerance / 1000 + 1e-4, seconds - 1e-4
    for count in range(1, 65):
        narrowest = max(measured[0], measured[-1] - (measured[-1] + design.thickness) / count)
        closings = [count * step_time(max(gap, narrowest)) for gap in measured]
        for first, last in itertools.product(map(step_time, design.spacers), repeat=2):
            for lead in (tiles * first for tiles in range(int(seconds / first))):
                tiles = (latest - min(closings) - lead) // last
                if tiles >= 1 and lead + tiles * last + max(closings) >= soonest:
                    return True
    return False


def check_shortfall(design, tiles, listing, drawn):
    """A gap is left only if the earliest finale has no path that can be slowed, the tiles or that
    path's room have run out, or it's less than a tile's time and her speeds can't close it."""
    ends = {tile.path: tile.falls for tile in tiles if tile.path in design.finales()}
    earliest, last = min(ends, key=ends.get), max(ends.values())
    name = next((each for each in design.branch(earliest) if each not in design.fixed), None)
    early_by = last - ends[earliest]
    if earliest in design.fixed:
        assert f" ms.\nPath {earliest} is fixed, so it can't be slowed.\n\n" in listing
        if name is None:
            return "a path to slow"
        # To slow that path is to slow every finale beyond it. "As drawn" is rounded to 1 ms.
        beyond = [time for each, time in drawn.items() if name in design.branch(each)]
        early_by -= max(beyond) - drawn[earliest]
        if 1000 * early_by <= design.tolerance + 1:
            return "a path to slow"
    else:
        assert f"a straight of {design.zigzag_straight()} mm" in listing
        assert "about 0 more" not in listing, "the advice asks for nothing"
    # Each path's share is an estimate, and is rounded to whole tiles.
    if sum(design.stock.values()) - len(tiles) <= 2 * len(design.parents):
        return "stock"
    place = spare_room(design, tiles, listing, name)
    if place is None:
        return "room"
    own = [tile for tile in tiles if tile.path == name]
    wanted = own[-1].falls - tiles[own[0].striker].falls + early_by
    is_slight = early_by < max(tile.falls - tiles[tile.striker].falls for tile in own)
    assert design.spacers and is_slight and not can_take(design, wanted), (
        f"{name} is early, with tiles to spare and room near {place}")
    return "speeds"


def check_refusal(design, message):
    """These designs leave room for their paths, but the stock and the speeds are random."""
    shortest, longest = (design.speeds[end][0] + design.thickness for end in (0, -1))
    if uneven := re.search(r"is ([\d.]+) mm long, which none of the measured gaps", message):
        length = float(uneven[1])
        assert math.ceil((length + 0.05) / longest) > (length - 0.05) / shortest, message
    else:
        widest = "with the widest spacer" if design.spacers else "at the widest gap"
        few = re.search(rf"take (\d+) tiles even {widest}, and the stock has", message)
        assert few, message
        enough = sum(design.most_tiles(name) for name in design.parents)
        assert sum(design.stock.values()) < int(few[1]) <= enough, message
    return "refused"


def check(design):
    done, picture = run(design)
    if picture is None:
        return check_refusal(design, done.stderr)
    listing, table = done.stdout.rsplit("\n\n", 1)
    rects = {each.get("id"): each for each in picture.iter() if each.get("id")}
    rows = [line.split() for line in table.splitlines()[1:]]
    assert len(rects) == len(rows)
    tiles = [Tile(rects["tile" + row[0]], row) for row in rows]
    check_tiles(design, tiles)
    check_steps(design, tiles, listing)
    if design.spacers:
        check_spacers(design, tiles, listing)
    if design.fixed:
        check_fixed(design, listing)
    check_colors(design, tiles, listing)
    check_finales(tiles, listing, picture)
    return check_timing(design, tiles, listing)


def check_seed(kind, seed, has_spacers, has_fixes=False):
    rng = random.Random(seed)
    design = kind(rng, has_spacers)
    if has_fixes:
        design.fix_paths(rng)
    try:
        outcome = check(design)
        if kind in (LeanStar, Stripes):
            assert not outcome.startswith("short"), "it had room and stock"
        return outcome
    except AssertionError as error:
        raise AssertionError(f"{kind.__name__}, seed {seed}:\n{design.text()}") from error
