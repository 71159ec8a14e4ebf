#!/usr/bin/env python3
"""Checks that every drill that the built server admits can use all that its limits allow."""
import contextlib
import itertools
from collections import Counter

from harness import Console, peak_mib, run

QUOTA = 100_000
ZONE_QUOTA = 10_000
MEMORY_MIB = 1024


def ask(number, column, row):
    return f"ask {number:064} {column} {row}\n"


def admit_until_full(stack, grid):
    # One address gets only half of the memory.
    consoles = []
    for address in itertools.cycle(["127.0.0.1", "127.0.0.2"]):
        console = stack.enter_context(Console(grid, None, address, buffer_size=32 << 10))
        reply = console.receive()
        if reply == "error the server is full":
            return consoles
        assert reply == "ready", reply
        consoles.append(console)


def watch(number, column, row):
    # This shape lies across the most tiles of the server's index.
    return f"watch {number:064} {column + 15} {row} {column + 114} {row}\n"


def lets_every_drill_reach_all_of_its_limits_at_once(server, side, zones, times=0):
    land = [16] if zones else []
    water = [row for row in range(side) if row not in land]
    rows = (("0 " if row in land else "4000 ") * side + "\n" for row in range(side))
    grid = f"grid {side} {side} 1000\n" + "".join(rows)
    watches = "".join(watch(i, 0, 16) for i in range(zones))
    queries = "".join(ask(i, i % side, water[i // side % len(water)]) for i in range(QUOTA))
    source = f"source 0 0 {side - 1} {side - 1}\n"  # This puts every cell on the front.
    start = source + "times 0\n" * times  # The commands behind a row fill the server's backlog.
    more = ((16 << 20) - len(start)) // len(ask(0, 0, 0))
    with contextlib.ExitStack() as stack:
        consoles = admit_until_full(stack, grid)
        assert len(consoles) > 1
        for console in consoles:
            console.send(watches)
            console.expect(*(f"watching {i:064}" for i in range(zones)))
            console.send(queries + "status\n")
            console.expect(f"status 0 {QUOTA}")
        for console in consoles:
            console.send(start + ask(0, 0, 0) * more)
        for console in consoles:
            console.expect(f"revision 1 {QUOTA}")
            expected = Counter(arrival=QUOTA + more, landfall=zones, complete=min(zones, 1), times=times)
            kinds = Counter(console.receive().split()[0] for _ in range(expected.total()))
            assert kinds == expected, kinds

    # The listener stops reading ahead once about half of the memory is in use.
    assert peak_mib(server) < MEMORY_MIB / 2, f"{peak_mib(server)} MiB"


def frees_the_room_that_zones_took_wherever_they_were(server):
    rows = range(16, 1024, 16)
    with Console("grid 128 1024 1000\n" + ("4000 0 " * 64 + "\n") * 1024) as console:
        before = peak_mib(server)
        for row in rows:
            # One zone stays behind each time.
            names = range(row * 1000, (row + 1) * 1000)
            console.send("".join(watch(name, 0, row) for name in names))
            console.expect(*(f"watching {name:064}" for name in names))
            console.send("".join(f"unwatch {name:064}\n" for name in names[1:]))
            console.expect(*(f"unwatched {name:064}" for name in names[1:]))
        assert peak_mib(server) - before < 5, f"{before} MiB, and then {peak_mib(server)}"


if __name__ == "__main__":
    # These have all of their queries at one cell, a query at each cell, and the most cells.
    for side, zones in [(1, 0), (317, ZONE_QUOTA), (2048, ZONE_QUOTA)]:
        run(f"{MEMORY_MIB}M", [lets_every_drill_reach_all_of_its_limits_at_once], side, zones)
    run(f"{MEMORY_MIB}M", [lets_every_drill_reach_all_of_its_limits_at_once], 317, ZONE_QUOTA, 1)
    run(f"{MEMORY_MIB}M", [frees_the_room_that_zones_took_wherever_they_were])
