"""The tests' own geometry. It works from what the program wrote, and shares nothing with src/."""
import cmath
import itertools
import math

from output import teeth_of


def sides(outline):
    return zip(outline, outline[1:] + outline[:1])


def meet(first, second):
    """Clips one convex outline by each side of the other, and says whether anything is left."""
    for (ax, ay), (bx, by) in sides(second):
        kept = []
        for p, q in sides(first):
            dp, dq = ((bx - ax) * (y - ay) - (by - ay) * (x - ax) for x, y in (p, q))
            if dp >= 0:
                kept.append(p)
            if dp * dq < 0:
                kept.append(tuple(u + (v - u) * dp / (dp - dq) for u, v in zip(p, q)))
        first = kept
    return bool(first)


def strikes_cross(tiles, first, second):
    """Whether the lines to two tiles from their strikers cross, and don't just share an end."""
    ends = [first.striker, second.striker]
    if None in ends:
        return False
    a, b, c, d = tiles[ends[0]].at, first.at, tiles[ends[1]].at, second.at

    def parts(start, end, one, other):
        sides = [((at - start) * (end - start).conjugate()).imag for at in (one, other)]
        return min(sides) < -1 and max(sides) > 1

    return parts(a, b, c, d) and parts(c, d, a, b)


def spare_room(design, tiles, listing, name):
    """Returns a place where the path plainly has room for a new tooth or a taller one, if any."""
    straight = design.zigzag_straight()
    margin = 2 * design.height
    own = [index for index, tile in enumerate(tiles) if tile.path == name]
    # The floor that a path was drawn on stays its own, even where a tooth has replaced it.
    bypassed = [start + (end - start) * step / 10 for other in design.parents if other != name
                for start, _, end in teeth_of(listing, other) for step in range(11)]

    def is_free(start, end, depth):
        """Whether there's open floor beside this base, out to `depth` on the right or the left."""
        length, forward = abs(end - start), (end - start) / abs(end - start)
        low, high = min(depth, 0) - margin, max(depth, 0) + margin
        corners = [start + complex(x, y) * forward
                   for x in (-margin, length + margin) for y in (low, high)]
        # The base's own straight isn't in the way, and nor are the teeth on it.
        line = [index for index in own if abs(((tiles[index].at - start) / forward).imag) < 3]
        beside = range(line[0], line[-1] + 1) if line else ()
        others = [tile.at for index, tile in enumerate(tiles) if index not in beside] + bypassed
        seen = ((at - start) / forward for at in others)
        return all(design.is_on_floor(at.real, at.imag) for at in corners) and not any(
            -margin < at.real < length + margin and low < at.imag < high for at in seen)

    in_teeth = set()
    for start, tip, end in teeth_of(listing, name):
        height = ((tip - start) / (end - start)).imag * abs(end - start)
        if is_free(start, end, height + math.copysign(straight / 2, height)):
            return tip
        first, last = (min(own, key=lambda at: abs(tiles[at].at - point)) for point in (start, end))
        in_teeth.update(range(first, last + 1))

    for heading, group in itertools.groupby(
            own, lambda at: None if at in in_teeth else tiles[at].degrees):
        line = [tiles[at].at for at in group] if heading is not None else []
        for at in line:
            if abs(line[-1] - at) > straight + 2 * margin:
                forward = cmath.rect(1, math.radians(heading))
                start, end = at + margin * forward, at + (margin + straight) * forward
                if is_free(start, end, straight / 2) or is_free(start, end, -straight / 2):
                    return start
