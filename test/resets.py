#!/usr/bin/env python3
"""Checks that the built server does no more work for a console whose connection was reset."""
import itertools
import socket
import struct
import time

from grids import LAST, OCEAN
from harness import Console, run
from timing import cpu_seconds, mostly_passes, time_to_reach_mid_ocean, wait_until_idle


def stops_calculating_for_a_console_that_was_reset(server, commands):
    def is_prompt():
        with Console(OCEAN) as console:
            quarter_of_ocean = time_to_reach_mid_ocean(server, console)
            console.send(f"source 0 0 0 0\nask lake {LAST} {LAST}\n{commands}")
            console.expect("revision 2 0")
            time.sleep(0.02)  # This lets the server read them.
            console.socket.setsockopt(socket.SOL_SOCKET, socket.SO_LINGER, struct.pack("ii", 1, 0))
        left = cpu_seconds(server)
        wait_until_idle(server)
        return cpu_seconds(server) - left < quarter_of_ocean

    assert mostly_passes(is_prompt() for _ in itertools.count()), f"after {commands[:40]!r}"


if __name__ == "__main__":
    # In the last two, the server has stopped reading.
    for commands in ["", "times 0\noops\n", "times 0\n" * 17_000]:
        run("2G", [stops_calculating_for_a_console_that_was_reset], commands)
