"""Places on a new door, in the scene's own coordinates, and the moves that fit the first one. Spots
are counted from 1: down from the top on the two sides, and from the hinge side on the top and the
bottom."""

# Where the door's hinge side is.
DOORWAY, BENCH = 150, 630


def at(left, edge, count, inward=0):
    """The middle of an edge's spot, or a place that's `inward` spots inside it. The count may have a
    fraction, so the top runs from 0.5 to 7.5."""
    along = count - 0.5
    across, down = {
        "top": (along, inward), "latch": (7 - inward, along),
        "bottom": (along, 15 - inward), "hinge": (inward, along),
    }[edge]
    return left + 40 * across, 84 + 40 * down


def spot_at(edge, count):
    """The game's own number for a spot, which is in its moves."""
    return {"top": count - 1, "latch": count + 6, "bottom": 29 - count, "hinge": 44 - count}[edge]


def stroke(edge, first, last):
    ends = spot_at(edge, first), spot_at(edge, last)
    return {"plane": {"first": min(ends), "last": max(ends)}}


# With two upper shims these fit 4 Alder Close, and leave gaps of 2 mm at hinge side 9 and 10.
SIX_STROKES = [("top", 1, 7), ("top", 2, 6), ("latch", 4, 15), ("latch", 8, 15), ("latch", 12, 15), ("bottom", 1, 4)]
PLANED = [{"shim": ["upper", 2]}, "take_down", *[stroke(*it) for it in SIX_STROKES]]
FITTED = [*PLANED, "hang"]
LEAK = at(DOORWAY, "hinge", 10)
FELT_ON_LEAK = {"lay_felt": spot_at("hinge", 10)}
MIDDLE_OF_DOOR = at(DOORWAY, "top", 4, inward=7.5)
