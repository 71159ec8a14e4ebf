#!/usr/bin/env python3
"""Checks that a drill gets its share of the built server, whatever the other consoles do."""
import contextlib
import os
import socket
from concurrent.futures import ThreadPoolExecutor

from harness import LAST, OCEAN, SIDE, Console, run


def cpu_seconds(server):
    # Unlike the time on the clock, this leaves out what else the machine is running.
    with open(f"/proc/{server.pid}/stat") as stat:
        user, system = stat.read().rpartition(")")[2].split()[11:13]
    return (int(user) + int(system)) / os.sysconf("SC_CLK_TCK")


def time_to_calculate_the_ocean(server, console):
    started = cpu_seconds(server)
    console.send(f"source 0 0 0 0\nask lake {LAST} {LAST}\n")
    assert console.receive().startswith("revision")
    assert console.receive().startswith("unreachable lake")
    return cpu_seconds(server) - started


@contextlib.contextmanager
def flooding(grid, commands):
    """Keeps another console sending the commands, as fast as the server takes them."""
    def send():
        with contextlib.suppress(OSError):
            while True:
                neighbor.send(commands * 100)

    def read():
        with contextlib.suppress(OSError):
            while neighbor.socket.recv(1 << 20):
                pass

    with Console(grid) as neighbor, ThreadPoolExecutor() as threads:
        jobs = [threads.submit(send), threads.submit(read)]
        try:
            yield
            assert not any(job.done() for job in jobs), "the neighbor was disconnected"
        finally:
            neighbor.socket.shutdown(socket.SHUT_RDWR)


def gives_a_drill_its_share_of_the_core(server, grid, commands):
    # A virtual machine can run at half speed for seconds at a time, which spoils a pair of times. A
    # drill that's starved is slow in every pair.
    pairs = []
    with Console(OCEAN) as console:
        for _ in range(5):
            alone = time_to_calculate_the_ocean(server, console)
            with flooding(grid, commands):
                shared = time_to_calculate_the_ocean(server, console)

            # An even share takes twice as long. The rest allows for the caches that the two share.
            if shared < 4 * alone:
                return
            pairs.append(f"{shared:.2f} s against {alone:.2f} s alone")

    raise AssertionError(f"beside {commands[:40]!r}: {pairs}")


LAND = f"grid {SIDE} {SIDE} 1000\n" + ("0 " * SIDE + "\n") * SIDE

# Each kind of command, at its most costly.
FLOODS = [
    (OCEAN, f"source 0 0 {LAST} {LAST}\n"),
    (LAND, f"source 0 0 {LAST} {LAST}\n"),
    (OCEAN, f"source 0 0 0 0\nask lake {LAST} {LAST}\n"),
    (OCEAN, "source 0 0 0 0\n" + f"ask {0:064} 0 0\n" * 1000),
    (OCEAN, "status\n" * 100),
    (OCEAN, "watch sea 0 0 999 999\n"),
    (OCEAN, "source 0 0 0 0\n" + f"watch cape 1048 1048 {LAST} {LAST}\nunwatch cape\n" * 10),
]

if __name__ == "__main__":
    for grid, commands in FLOODS:
        run("2G", [gives_a_drill_its_share_of_the_core], grid, commands)
