#!/usr/bin/env python3
"""Checks that a drill gets its share of the built server, whatever the other consoles do."""
import os

from harness import LAST, OCEAN, Console, run


def cpu_seconds(server):
    # Unlike the time on the clock, this doesn't depend on what else the machine is running.
    with open(f"/proc/{server.pid}/stat") as stat:
        user, system = stat.read().rpartition(")")[2].split()[11:13]
    return (int(user) + int(system)) / os.sysconf("SC_CLK_TCK")


def time_to_calculate_the_ocean(server, console):
    started = cpu_seconds(server)
    console.send(f"source 0 0 0 0\nask lake {LAST} {LAST}\n")
    assert console.receive().startswith("revision")
    assert console.receive().startswith("unreachable lake")
    return cpu_seconds(server) - started


def gives_a_drill_half_of_the_core_beside_one_that_keeps_revising(server):
    with Console(OCEAN) as console, Console(OCEAN) as neighbor:
        alone = time_to_calculate_the_ocean(server, console)
        neighbor.send(f"source 0 0 {LAST} {LAST}\n" * 2500)
        shared = time_to_calculate_the_ocean(server, console)
        assert shared < 4 * alone, f"{shared:.2f} s, and {alone:.2f} s alone"


if __name__ == "__main__":
    run("2G", [gives_a_drill_half_of_the_core_beside_one_that_keeps_revising])
