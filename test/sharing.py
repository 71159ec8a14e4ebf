#!/usr/bin/env python3
"""Checks that a drill gets its share of the built server, whatever the other consoles do."""
import contextlib
import itertools
import os
import socket
import struct
import time
from concurrent.futures import ThreadPoolExecutor

from grids import LAST, OCEAN, SIDE
from harness import Console, run


def cpu_seconds(server):
    # Unlike the time on the clock, this leaves out what else the machine is running.
    with open(f"/proc/{server.pid}/stat") as stat:
        user, system = stat.read().rpartition(")")[2].split()[11:13]
    return (int(user) + int(system)) / os.sysconf("SC_CLK_TCK")


def wait_until_idle(server):
    for _ in range(600):
        before = cpu_seconds(server)
        time.sleep(0.1)
        if cpu_seconds(server) == before:
            return
    raise AssertionError("the server is still working for a console that left")


def time_to_reach_mid_ocean(server, console):
    # This is short, so that the machine's speed seldom changes within a pair of times.
    started = cpu_seconds(server)
    console.send(f"source 0 0 0 0\nask buoy {SIDE // 2} {SIDE // 2}\n")
    assert console.receive().startswith("revision")
    assert console.receive().startswith("arrival buoy")
    return cpu_seconds(server) - started


@contextlib.contextmanager
def flooding(grid, commands):
    """Keeps another console sending the commands, as fast as the server takes them."""
    def send():
        with contextlib.suppress(OSError):
            while True:
                neighbor.send(commands * 100)

    def read():
        with contextlib.suppress(OSError):
            while neighbor.socket.recv(1 << 20):
                pass

    with Console(grid) as neighbor, ThreadPoolExecutor() as threads:
        jobs = [threads.submit(send), threads.submit(read)]
        try:
            yield
            assert not any(job.done() for job in jobs), "the neighbor was disconnected"
        finally:
            neighbor.socket.shutdown(socket.SHUT_RDWR)


def is_mostly_fair(tries):
    """Takes tries until the fair or the unfair ones lead by three, or else the most of 15 decide.

    A virtual machine can run at half speed for seconds at a time, which spoils a try either way, so
    no one try decides. A drill that's starved at random, four times in five, fails 98% of the time.
    """
    lead = 0
    for is_fair in itertools.islice(tries, 15):
        lead += 1 if is_fair else -1
        if abs(lead) == 3:
            break
    return lead > 0


def tells_a_starved_drill_from_a_noisy_machine():
    for odd_one in range(5):
        assert not is_mostly_fair(i % 5 == odd_one for i in itertools.count())
        assert is_mostly_fair(i % 5 != odd_one for i in itertools.count())
    for spoiled in itertools.combinations(range(5), 2):
        assert is_mostly_fair(i % 5 not in spoiled for i in itertools.count())


def gives_a_drill_its_share_of_the_core(server, grid, commands):
    pairs = []

    def tries():
        while True:
            wait_until_idle(server)  # The last neighbor's commands would count as time alone.
            alone = time_to_reach_mid_ocean(server, console)
            with flooding(grid, commands):
                shared = time_to_reach_mid_ocean(server, console)
            pairs.append(f"{shared:.2f} s against {alone:.2f} s alone")

            # An even share takes twice as long. The rest allows for the caches that the two share.
            yield shared < 4 * alone

    with Console(OCEAN) as console:
        assert is_mostly_fair(tries()), f"beside {commands[:40]!r}: {pairs}"


def stops_calculating_for_a_console_that_was_reset(server, commands):
    def is_prompt():
        with Console(OCEAN) as console:
            quarter_of_ocean = time_to_reach_mid_ocean(server, console)
            console.send(f"source 0 0 0 0\nask lake {LAST} {LAST}\n{commands}")
            console.expect("revision 2 0")
            time.sleep(0.02)  # This lets the server read them.
            console.socket.setsockopt(socket.SOL_SOCKET, socket.SO_LINGER, struct.pack("ii", 1, 0))
        left = cpu_seconds(server)
        wait_until_idle(server)
        return cpu_seconds(server) - left < quarter_of_ocean

    assert is_mostly_fair(is_prompt() for _ in itertools.count()), f"after {commands[:40]!r}"


LAND = f"grid {SIDE} {SIDE} 1000\n" + ("0 " * SIDE + "\n") * SIDE

# Each kind of command, at its most costly.
FLOODS = [
    (OCEAN, f"source 0 0 {LAST} {LAST}\n"),
    (LAND, f"source 0 0 {LAST} {LAST}\n"),
    (OCEAN, f"source 0 0 0 0\nask lake {LAST} {LAST}\n"),
    (OCEAN, "source 0 0 0 0\n" + f"ask {0:064} 0 0\n" * 1000),
    (OCEAN, "status\n" * 100),
    (OCEAN, "watch sea 0 0 999 999\n"),
    (OCEAN, "source 0 0 0 0\n" + f"watch cape 1048 1048 {LAST} {LAST}\nunwatch cape\n" * 10),
    (OCEAN, f"source 0 0 0 0\ntimes {LAST}\n"),
    (OCEAN, f"source 0 0 {LAST} 0\n" + "times 0\n" * 1000),

    # The rows above are cut short, and these aren't.
    (OCEAN, f"source 0 0 0 0\ntimes {LAST}\n" + "status\n" * 17_000),
    (OCEAN + f"source 0 0 {LAST} 0\n", "times 0\n" * 1000),
    (LAND, f"times 0\nsource 0 0 {LAST} {LAST}\n"),
]

if __name__ == "__main__":
    tells_a_starved_drill_from_a_noisy_machine()
    for grid, commands in FLOODS:
        run("2G", [gives_a_drill_its_share_of_the_core], grid, commands)

    # In the last two, the server has stopped reading.
    for commands in ["", "times 0\noops\n", "times 0\n" * 17_000]:
        run("2G", [stops_calculating_for_a_console_that_was_reset], commands)
