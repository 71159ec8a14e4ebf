#!/usr/bin/env python3
"""Sends the built server SIGTERM while its drills are calculating."""
import socket
import time

from grids import LAST, OCEAN, SIDE
from harness import Console, run


def gives_no_answer_for_a_calculation_that_shutdown_cuts_short(server):
    with Console(OCEAN) as console:
        # A turn takes one source, so these keep the wave from finishing until the server ends.
        console.send(f"ask lake {LAST} {LAST}\n" + "source 0 0 0 0\n" * 100_000)
        console.expect("revision 1 1")
        server.terminate()
        started = time.monotonic()
        *revisions, last = console.lines.read().splitlines()
        assert time.monotonic() - started > 8
        assert revisions == [f"revision {i + 2} 1" for i in range(len(revisions))]
        assert last == "error the server is shutting down", last
    assert server.wait(30) == 0


def answers_open_queries_before_it_shuts_down(server):
    with Console(OCEAN) as console:
        console.send(f"ask lake {LAST} {LAST}\nsource 0 0 0 0\n")
        console.expect("revision 1 1")
        server.terminate()
        console.expect("unreachable lake 1", "error the server is shutting down", "")
    assert server.wait(30) == 0


def forecasts_for_waiting_zones_before_it_shuts_down(server):
    with Console(OCEAN) as console:
        console.send(f"watch cape {LAST} {LAST - 1} {LAST} {LAST - 1}\nsource 0 0 0 0\n")
        console.expect("watching cape", "revision 1 0")
        server.terminate()
        assert console.receive().startswith("landfall cape 1 ")
        console.expect("complete 1", "error the server is shutting down", "")
    assert server.wait(30) == 0


def sends_a_waiting_row_before_it_shuts_down(server):
    with Console(OCEAN) as console:
        console.send(f"source 0 0 0 0\ntimes {LAST}\nstatus\n")
        console.expect("revision 1 0")
        server.terminate()
        assert console.receive().endswith(" 14609.649 land unreachable")
        console.expect("status 1 0", "error the server is shutting down", "")
    assert server.wait(30) == 0


def tells_every_console_on_a_crowded_core_whatever_it_was_doing(server):
    # These are the longest turns that there are, and they outlast the server.
    work = f"ask lake {LAST} {LAST}\n" + f"source 0 0 {LAST} {LAST - 1}\n" * 2500

    # What a console sends before SIGTERM, and what it sends two seconds after.
    scripts = [
        ("grid 1 1 1000\n4000\nask port 0 0\n", ""),
        ("grid 1 1 1000\n4000\nask po", ""),
        ("grid 1 2 1000\n4000\n", ""),
        (OCEAN[:-1], "\n" + work),
        (OCEAN + work[:3], work[3:]),
    ]
    consoles = [Console(before, reply=None) for before, _ in scripts]
    crowd = [Console(OCEAN) for _ in range(10)]
    for console in crowd:
        console.send(work)
    for console in crowd:
        console.expect("revision 1 1")

    server.terminate()
    time.sleep(2)
    for console, (_, after) in zip(consoles, scripts):
        if after:
            console.send(after)
    for console in crowd + consoles:
        with console:
            *replies, last = console.lines.read().splitlines()
            assert all(reply.startswith(("ready", "revision")) for reply in replies), replies
            assert last == "error the server is shutting down", last
    assert server.wait(30) == 0


def tells_consoles_that_keep_sending_the_largest_zones(server):
    crowd = [Console(OCEAN) for _ in range(10)]
    for console in crowd:
        console.send("watch sea 0 0 999 999\n" * 2500)
    for console in crowd:
        console.expect("refused watch sea no-shore")

    server.terminate()
    for console in crowd:
        with console:
            *replies, last = console.lines.read().splitlines()
            assert set(replies) == {"refused watch sea no-shore"}, replies
            assert last == "error the server is shutting down", last
    assert server.wait(30) == 0


def sends_whole_rows_and_the_reason_when_shutdown_cuts_a_map_short(server):
    with Console(OCEAN) as console:
        console.send(f"source 0 0 {LAST} 0\n" + "times 0\n" * 500_000)
        console.expect("revision 1 0")
        server.terminate()
        row = "times 0 1" + " 0.000" * SIDE
        while (line := console.receive()) == row:
            pass
        assert line == "error the server is shutting down", line
    assert server.wait(30) == 0


def does_not_wait_for_a_finished_drill_to_be_read(server):
    with Console(OCEAN, buffer_size=32 << 10) as console:
        console.send("source 0 0 0 0\n" + "times 0\n" * 8)
        console.socket.shutdown(socket.SHUT_WR)
        time.sleep(1)
        server.terminate()
        assert server.wait(30) == 0
        assert len(console.lines.read().splitlines()) == 9


if __name__ == "__main__":
    run("1G", [does_not_wait_for_a_finished_drill_to_be_read])
    run("1G", [answers_open_queries_before_it_shuts_down])
    run("1G", [forecasts_for_waiting_zones_before_it_shuts_down])
    run("1G", [sends_a_waiting_row_before_it_shuts_down])
    run("1G", [sends_whole_rows_and_the_reason_when_shutdown_cuts_a_map_short])
    run("1G", [gives_no_answer_for_a_calculation_that_shutdown_cuts_short])
    run("8G", [tells_every_console_on_a_crowded_core_whatever_it_was_doing])
    run("8G", [tells_consoles_that_keep_sending_the_largest_zones])
