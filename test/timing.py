"""Measures the built server's work, on a machine whose speed varies."""
import itertools
import os
import time

from grids import SIDE


def cpu_seconds(server):
    # Unlike the time on the clock, this leaves out what else the machine is running.
    with open(f"/proc/{server.pid}/stat") as stat:
        user, system = stat.read().rpartition(")")[2].split()[11:13]
    return (int(user) + int(system)) / os.sysconf("SC_CLK_TCK")


def wait_until_idle(server):
    for _ in range(600):
        before = cpu_seconds(server)
        time.sleep(0.1)
        if cpu_seconds(server) == before:
            return
    raise AssertionError("the server is still working for a console that left")


def time_to_reach_mid_ocean(server, console):
    # This is short, so that the machine's speed seldom changes within a pair of times.
    started = cpu_seconds(server)
    console.send(f"source 0 0 0 0\nask buoy {SIDE // 2} {SIDE // 2}\n")
    assert console.receive().startswith("revision")
    assert console.receive().startswith("arrival buoy")
    return cpu_seconds(server) - started


def mostly_passes(tries):
    """Takes tries until the passes or the failures lead by three, or else the most of 15 decide.

    A virtual machine can run at half speed for seconds at a time, which spoils a try either way, so
    no one try decides. A fault that spoils four tries in five, at random, is caught 98% of the time.
    """
    lead = 0
    for has_passed in itertools.islice(tries, 15):
        lead += 1 if has_passed else -1
        if abs(lead) == 3:
            break
    return lead > 0
