#!/usr/bin/env python3
"""Sends the built server SIGTERM while its drills are calculating."""
import time

from harness import LAST, OCEAN, Console, run


def gives_no_answer_for_a_calculation_that_shutdown_cuts_short(server):
    with Console(OCEAN) as console:
        # A turn takes one source, so these keep the wave from finishing until the server ends.
        console.send(f"ask lake {LAST} {LAST}\n" + "source 0 0 0 0\n" * 100_000)
        console.expect("revision 1 1")
        server.terminate()
        started = time.monotonic()
        *revisions, last = console.lines.read().splitlines()
        assert time.monotonic() - started > 8
        assert revisions == [f"revision {i + 2} 1" for i in range(len(revisions))]
        assert last == "error the server is shutting down", last
    assert server.wait(30) == 0


def answers_open_queries_before_it_shuts_down(server):
    with Console(OCEAN) as console:
        console.send(f"ask lake {LAST} {LAST}\nsource 0 0 0 0\n")
        console.expect("revision 1 1")
        server.terminate()
        console.expect("unreachable lake 1", "error the server is shutting down", "")
    assert server.wait(30) == 0


def tells_a_console_whose_grid_was_still_arriving(server):
    with Console(OCEAN[:-1], reply=None) as console:
        time.sleep(1)
        server.terminate()
        time.sleep(2)
        console.send(f"\nask lake {LAST} {LAST}\n" + f"source 0 0 {LAST} {LAST - 1}\n" * 2500)
        assert console.lines.read().endswith("\nerror the server is shutting down\n")
    assert server.wait(30) == 0


if __name__ == "__main__":
    run("1G", [answers_open_queries_before_it_shuts_down])
    run("1G", [gives_no_answer_for_a_calculation_that_shutdown_cuts_short])
    run("1G", [tells_a_console_whose_grid_was_still_arriving])
