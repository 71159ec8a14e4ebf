#!/usr/bin/env python3
"""Checks that every drill that the built server admits can use all that its limits allow."""
import contextlib
import itertools

from harness import Console, run

QUOTA = 100_000


def ask(number, column, row):
    return f"ask {number:064} {column} {row}\n"


def admit_until_full(stack, grid):
    # One address gets only half of the memory.
    consoles = []
    for address in itertools.cycle(["127.0.0.1", "127.0.0.2"]):
        console = stack.enter_context(Console(grid, None, address, buffer_size=32 << 10))
        reply = console.receive()
        if reply == "error the server is full":
            return consoles
        assert reply == "ready", reply
        consoles.append(console)


def takes_16_mib_from_every_console_that_it_admits(_server):
    side = 317
    queries = "".join(ask(i, i % side, i // side) for i in range(QUOTA))
    more = (16 << 20) // len(ask(0, 0, 0)) - 1
    with contextlib.ExitStack() as stack:
        consoles = admit_until_full(stack, f"grid {side} {side} 1000\n" + ("4000 " * side + "\n") * side)
        assert len(consoles) > 1
        for console in consoles:
            console.send(queries + "status\n")
            console.expect(f"status 0 {QUOTA}")
        for console in consoles:
            console.send("source 0 0 0 0\n" + ask(0, 0, 0) * more)
        for console in consoles:
            console.expect(f"revision 1 {QUOTA}")
            for _ in range(QUOTA + more):
                assert console.receive().startswith("arrival")


if __name__ == "__main__":
    run("256M", [takes_16_mib_from_every_console_that_it_admits])
