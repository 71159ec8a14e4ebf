#!/usr/bin/env python3
"""Checks that a drill gets its share of the built server, whatever the other consoles do."""
import contextlib
import itertools
import socket
from concurrent.futures import ThreadPoolExecutor

from grids import LAST, OCEAN, SIDE
from harness import Console, run
from timing import mostly_passes, time_to_reach_mid_ocean, wait_until_idle


@contextlib.contextmanager
def flooding(grid, commands):
    """Keeps another console sending the commands, as fast as the server takes them."""
    def send():
        with contextlib.suppress(OSError):
            while True:
                neighbor.send(commands * 100)

    def read():
        with contextlib.suppress(OSError):
            while neighbor.socket.recv(1 << 20):
                pass

    with Console(grid) as neighbor, ThreadPoolExecutor() as threads:
        jobs = [threads.submit(send), threads.submit(read)]
        try:
            yield
            assert not any(job.done() for job in jobs), "the neighbor was disconnected"
        finally:
            neighbor.socket.shutdown(socket.SHUT_RDWR)


def tells_a_starved_drill_from_a_noisy_machine():
    for odd_one in range(5):
        assert not mostly_passes(i % 5 == odd_one for i in itertools.count())
        assert mostly_passes(i % 5 != odd_one for i in itertools.count())
    for spoiled in itertools.combinations(range(5), 2):
        assert mostly_passes(i % 5 not in spoiled for i in itertools.count())


def gives_a_drill_its_share_of_the_core(server, flood):
    pairs = []

    def tries():
        while True:
            wait_until_idle(server)  # The last neighbor's commands would count as time alone.
            alone = time_to_reach_mid_ocean(server, console)
            with flooding(*FLOODS[flood]):
                shared = time_to_reach_mid_ocean(server, console)
            pairs.append(f"{shared:.2f} s against {alone:.2f} s alone")

            # An even share takes twice as long. The rest allows for the caches that the two share.
            yield shared < 4 * alone

    with Console(OCEAN) as console:
        assert mostly_passes(tries()), f"beside {flood}: {pairs}"


LAND = f"grid {SIDE} {SIDE} 1000\n" + ("0 " * SIDE + "\n") * SIDE

# Each kind of command at its most costly, as a grid and the commands that are sent over and over.
FLOODS = {
    "the widest sources": (OCEAN, f"source 0 0 {LAST} {LAST}\n"),
    "sources that are refused": (LAND, f"source 0 0 {LAST} {LAST}\n"),
    "queries that wait for the whole ocean": (OCEAN, f"source 0 0 0 0\nask lake {LAST} {LAST}\n"),
    "queries with the longest names": (OCEAN, "source 0 0 0 0\n" + f"ask {0:064} 0 0\n" * 1000),
    "status": (OCEAN, "status\n" * 100),
    "the largest zones, refused": (OCEAN, "watch sea 0 0 999 999\n"),
    "the largest zones, watched and unwatched": (
        OCEAN,
        "source 0 0 0 0\n" + f"watch cape 1048 1048 {LAST} {LAST}\nunwatch cape\n" * 10,
    ),
    "far rows that are cut short": (OCEAN, f"source 0 0 0 0\ntimes {LAST}\n"),
    "near rows that are cut short": (OCEAN, f"source 0 0 {LAST} 0\n" + "times 0\n" * 1000),
    "far rows that are sent": (OCEAN, f"source 0 0 0 0\ntimes {LAST}\n" + "status\n" * 17_000),
    "near rows that are sent": (OCEAN + f"source 0 0 {LAST} 0\n", "times 0\n" * 1000),
    "refused sources behind rows": (LAND, f"times 0\nsource 0 0 {LAST} {LAST}\n"),
}

if __name__ == "__main__":
    tells_a_starved_drill_from_a_noisy_machine()
    for flood in FLOODS:
        run("2G", [gives_a_drill_its_share_of_the_core], flood)
