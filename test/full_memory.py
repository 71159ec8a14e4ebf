#!/usr/bin/env python3
"""Checks that every drill that the built server admits can use all that its limits allow."""
import contextlib
import itertools

from harness import Console, run

QUOTA = 100_000
MEMORY_MIB = 1024


def ask(number, column, row):
    return f"ask {number:064} {column} {row}\n"


def admit_until_full(stack, grid):
    # One address gets only half of the memory.
    consoles = []
    for address in itertools.cycle(["127.0.0.1", "127.0.0.2"]):
        console = stack.enter_context(Console(grid, None, address, buffer_size=32 << 10))
        reply = console.receive()
        if reply == "error the server is full":
            return consoles
        assert reply == "ready", reply
        consoles.append(console)


def peak_mib(server):
    with open(f"/proc/{server.pid}/status") as status:
        return next(int(line.split()[1]) >> 10 for line in status if line.startswith("VmHWM"))


def lets_every_drill_reach_all_of_its_limits_at_once(server, side):
    grid = f"grid {side} {side} 1000\n" + ("4000 " * side + "\n") * side
    queries = "".join(ask(i, i % side, i // side % side) for i in range(QUOTA))
    source = f"source 0 0 {side - 1} {side - 1}\n"  # This puts every cell on the front.
    more = ((16 << 20) - len(source)) // len(ask(0, 0, 0))
    with contextlib.ExitStack() as stack:
        consoles = admit_until_full(stack, grid)
        assert len(consoles) > 1
        for console in consoles:
            console.send(queries + "status\n")
            console.expect(f"status 0 {QUOTA}")
        for console in consoles:
            console.send(source + ask(0, 0, 0) * more)
        for console in consoles:
            console.expect(f"revision 1 {QUOTA}")
            for _ in range(QUOTA + more):
                assert console.receive().startswith("arrival")

    # The listener stops reading ahead once about half of the memory is in use.
    assert peak_mib(server) < MEMORY_MIB / 2, f"{peak_mib(server)} MiB"


if __name__ == "__main__":
    # These have all of their queries at one cell, a query at each cell, and the most cells.
    for side in [1, 317, 2048]:
        run(f"{MEMORY_MIB}M", [lets_every_drill_reach_all_of_its_limits_at_once], side)
