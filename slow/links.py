#!/usr/bin/env python3
"""Plays slow consoles against the built server, side by side on the real clock. It takes 11 minutes.

    stet build && PROGRAM=tmp/main PORT=9000 slow/links.py
"""
import contextlib
import os
import socket
import sys
import time
from concurrent.futures import ThreadPoolExecutor

sys.path.insert(0, os.path.join(os.path.dirname(__file__), "..", "test"))
from grids import COAST, OCEAN, SIDE, ocean_row
from harness import Console, run

ONE_MBIT = 125_000  # bytes a second

# These fit in the two systems' buffers together, so the drill ends before the console has them.
FEW_ROWS = 16


def ask_for_rows(console, count):
    """Returns the lines that the console should get."""
    console.send("source 0 0 0 0\n" + "".join(f"times {row}\n" for row in range(count)))
    return ["revision 1 0", *map(ocean_row, range(count))]


def answers_a_console_that_sends_slowly_before_it_reads():
    names = [f"{i:064}" for i in range(150_000)]
    commands = "source 0 0 0 0\n" + "".join(f"ask {name} 3 0\n" for name in names)
    with Console(COAST) as console:
        for start in range(0, len(commands), ONE_MBIT // 10):
            console.send(commands[start:start + ONE_MBIT // 10])
            time.sleep(0.1)
        console.expect("revision 1 0", *(f"arrival {name} 1 336.324" for name in names))


def sends_the_map_to_a_console_that_reads_slowly():
    with Console(OCEAN) as console:
        expected = ask_for_rows(console, SIDE)
        start = console.read_slowly(1000, 200)
        console.socket.shutdown(socket.SHUT_WR)
        assert (start + console.lines.read()).splitlines() == expected


def keeps_unread_output_for_ten_minutes(rows, ending, is_sending):
    with Console(OCEAN) as console:
        expected = ask_for_rows(console, rows)
        if ending:
            console.send(ending)
            expected.append("error expected a whole number")
        if not is_sending:
            console.socket.shutdown(socket.SHUT_WR)
        time.sleep(580)
        assert console.lines.read().splitlines() == expected


def starts_the_ten_minutes_again_when_a_console_reads():
    with Console(COAST) as console:
        # The server sends these answers in one write.
        console.send(f"ask {0:064} 3 0\n" * 100_000 + "source 0 0 0 0\n")
        answers = [f"arrival {0:064} 1 336.324"] * 10_000
        time.sleep(50)
        console.expect("revision 1 100000", *answers)
        time.sleep(589)
        console.expect(*answers * 9)


def disconnects_a_console_after_that(rows):
    with Console(OCEAN) as console:
        ask_for_rows(console, rows)
        console.socket.shutdown(socket.SHUT_WR)
        time.sleep(630)
        with contextlib.suppress(ConnectionResetError):
            console.lines.read()
            raise AssertionError("the console is still connected")


def side_by_side(_server, checks):
    with ThreadPoolExecutor(len(checks)) as threads:
        jobs = {check: threads.submit(*check) for check in checks}
    failures = {check: job.exception() for check, job in jobs.items() if job.exception()}
    assert not failures, failures


if __name__ == "__main__":
    run("8G", [side_by_side], [
        (answers_a_console_that_sends_slowly_before_it_reads,),
        (sends_the_map_to_a_console_that_reads_slowly,),
        (keeps_unread_output_for_ten_minutes, SIDE, "", False),
        (keeps_unread_output_for_ten_minutes, FEW_ROWS, "", False),
        (keeps_unread_output_for_ten_minutes, FEW_ROWS, "times x\n", False),
        (keeps_unread_output_for_ten_minutes, FEW_ROWS, "times x\n", True),
        (starts_the_ten_minutes_again_when_a_console_reads,),
        (disconnects_a_console_after_that, SIDE),
        (disconnects_a_console_after_that, FEW_ROWS),
    ])
