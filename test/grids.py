"""The grids that the scripts share, and the times that a wave takes in their deep water."""
import functools
import math

SIDE = 2048
LAST = SIDE - 1

COAST = "grid 6 3 10000\n4000 4000 1000 100 0 0\n4000 4000 1000 0 0 0\n4000 2000 100 0 50 0\n"


def ocean_with_land(cells):
    rows = [["4000"] * SIDE for _ in range(SIDE)]
    for column, row in cells:
        rows[row][column] = "0"
    return f"grid {SIDE} {SIDE} 1000\n" + "".join(" ".join(row) + "\n" for row in rows)


# A deep ocean. Its last cell is a lake, which only touches the sea between two corners of land.
OCEAN = ocean_with_land([(LAST, LAST - 1), (LAST - 1, LAST)])

# The microseconds to cross a cell that's 1000 m wide and 4000 m deep, rounded down.
STRAIGHT_MICROS = int(1000 / math.sqrt(9.81 * 4000) * 1_000_000)
DIAGONAL_MICROS = STRAIGHT_MICROS * 14_142 // 10_000


def seconds_to_cross(columns, rows):
    """The time to go this far through deep water, as the server prints it."""
    micros = abs(columns - rows) * STRAIGHT_MICROS + min(columns, rows) * DIAGONAL_MICROS
    return "%d.%03d" % divmod(micros // 1000, 1000)


@functools.cache
def ocean_row(row):
    """The line for a row of the ocean, from a first source at 0 0."""
    words = [seconds_to_cross(column, row) for column in range(SIDE)]
    if row == LAST - 1:
        words[-1] = "land"
    if row == LAST:
        words[-2:] = ["land", "unreachable"]
    return f"times {row} 1 " + " ".join(words)
