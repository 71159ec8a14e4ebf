#!/usr/bin/env python3
"""Reads maps from the built server, over real sockets and at the largest sizes that it allows."""
import os
import socket
import time

from grids import COAST, LAST, OCEAN, SIDE, ocean_row
from harness import Console, peak_mib, run

EVERY_ROW = "".join(f"times {row}\n" for row in range(SIDE))
TEN_MBIT = 1_250_000  # bytes a second


def sends_a_row_after_the_console_stops_sending(_server):
    with Console(COAST) as console:
        console.send("ask cape 3 0\nsource 0 0 1 2\n")
        console.expect("revision 1 1", "arrival cape 1 285.842")
        console.send("times 0\n")
        console.socket.shutdown(socket.SHUT_WR)
        console.expect("times 0 1 0.000 0.000 75.722 285.842 land land", "")


def sends_the_largest_map_without_holding_it_in_memory(server):
    with Console(OCEAN) as console:
        console.send(f"ask lake {LAST} {LAST}\nsource 0 0 0 0\n")
        console.expect("revision 1 1", "unreachable lake 1")
        before = peak_mib(server)
        console.send(EVERY_ROW)
        lines = [console.receive() for _ in range(SIDE)]
        assert peak_mib(server) - before < 5, f"{before} MiB, and then {peak_mib(server)}"

    assert lines[0].startswith("times 0 1 0.000 5.048 ") and lines[0].endswith(" 10333.638")
    assert lines[-1].startswith("times 2047 1 10333.638 ")
    assert lines[-1].endswith(" 14609.649 land unreachable")
    for row, line in enumerate(lines):
        assert line == ocean_row(row), row


def calculates_a_whole_map_after_the_console_stops_sending(_server):
    with Console(OCEAN) as console:
        console.send("source 0 0 0 0\n" + EVERY_ROW + "status\n")
        console.socket.shutdown(socket.SHUT_WR)
        console.expect("revision 1 0", *map(ocean_row, range(SIDE)), "status 1 0", "")


def takes_16_mib_of_commands_behind_a_row_that_waits(_server):
    count = (16 << 20) // 256 - 1
    with Console(OCEAN, buffer_size=32 << 10) as console:
        console.send(f"source 0 0 0 0\ntimes {LAST}\n" + ("status".ljust(255) + "\n") * count)
        console.expect("revision 1 0", ocean_row(LAST), *["status 1 0"] * count)


def sends_answers_and_forecasts_before_the_map_that_was_asked_for_after_them(_server):
    with Console(OCEAN) as console:
        console.send("watch cape 2047 2046 2047 2046\nask far 2000 2000\nsource 0 0 0 0\n" + EVERY_ROW)
        console.expect("watching cape", "revision 1 1", "arrival far 1 14278.292")
        console.expect("landfall cape 1 14606.692 2046 2046 new", "complete 1")
        console.expect(*map(ocean_row, range(SIDE)))


def holds_a_calculated_row_until_an_earlier_query_is_answered(_server):
    with Console(OCEAN) as console:
        console.send("source 0 0 0 0\ntimes 0\n")
        console.expect("revision 1 0", ocean_row(0))
        console.send("ask lake 2047 2047\ntimes 0\nstatus\n")
        console.expect("unreachable lake 1", ocean_row(0), "status 1 0")


def answers_from_a_revised_source_that_was_sent_behind_a_row(_server):
    with Console(OCEAN) as console:
        console.send("ask far 2000 2000\nsource 0 0 0 0\n")
        console.expect("revision 1 1")
        console.send("times 2047\ntimes 2048\nstatus\nsource 1990 1990 1990 1990\ntimes 1990\n")
        console.expect("refused times revised", "refused times off-grid", "status 1 1")
        console.expect("revision 2 1", "arrival far 2 71.391")
        row = console.receive()
        assert row.startswith("times 1990 2 10045.892 10040.843 ") and len(row.split()) == 3 + SIDE


def runs_the_commands_between_a_row_and_the_source_that_cuts_it_short(_server):
    with Console(OCEAN) as console:
        console.send("ask near 1 0\nsource 0 0 0 0\n")
        console.expect("revision 1 1", "arrival near 1 5.048")
        console.send(
            "times 2047\nask again 1 0\nask far 2000 2000\nwatch cape 2047 2046 2047 2046\n"
            "source 1990 1990 1990 1990\n"
        )
        console.socket.shutdown(socket.SHUT_WR)
        console.expect("refused times revised", "arrival again 1 5.048", "watching cape", "revision 2 1")
        console.expect("arrival far 2 71.391", "landfall cape 2 399.792 2046 2046 new", "complete 2", "")


def cuts_a_map_short_on_a_slow_link(_server):
    with Console(OCEAN) as console:
        console.send("source 0 0 0 0\n" + EVERY_ROW)
        output = console.read_slowly(TEN_MBIT, 2)
        console.send("source 1990 1990 1990 1990\n")
        console.socket.shutdown(socket.SHUT_WR)
        sent = time.monotonic()
        while more := console.read_slowly(TEN_MBIT, 1):
            output += more
            assert time.monotonic() - sent < 10, "the revision is late"

    first, *replies, last = output.splitlines()
    count = replies.index("refused times revised")
    assert (first, last) == ("revision 1 0", "revision 2 0")
    assert replies == [*map(ocean_row, range(count)), *["refused times revised"] * (SIDE - count)]


def cuts_nothing_for_a_source_that_is_refused_or_behind_a_bad_line(_server):
    for rest, reply in [
        ("source 2047 2046 2047 2046\n", "refused source on-land"),
        ("oops\nsource 1990 1990 1990 1990\n", "error expected source COLUMN ROW"),
    ]:
        with Console(OCEAN) as console:
            console.send("ask far 2000 2000\nsource 0 0 0 0\ntimes 2047\n" + rest)
            console.expect("revision 1 1", "arrival far 1 14278.292", ocean_row(LAST))
            assert console.receive().startswith(reply)


def keeps_the_socket_open_until_the_last_rows_are_read_or_the_console_leaves(server):
    def open_files():
        return len(os.listdir(f"/proc/{server.pid}/fd"))

    for is_reading in [True, False]:
        with Console("grid 4096 1 1000\n" + "4000 " * 4096 + "\n", buffer_size=32 << 10) as console:
            with_console = open_files()
            console.send("source 0 0 0 0\n" + "times 0\n" * 4)
            console.socket.shutdown(socket.SHUT_WR)
            time.sleep(2)
            assert open_files() == with_console
            if is_reading:
                assert len(console.lines.read().splitlines()) == 5

        left = time.monotonic()
        while open_files() == with_console:
            assert time.monotonic() - left < 10, "the socket is still open"
            time.sleep(0.05)


if __name__ == "__main__":
    run("1G", [
        sends_a_row_after_the_console_stops_sending,
        sends_the_largest_map_without_holding_it_in_memory,
        calculates_a_whole_map_after_the_console_stops_sending,
        takes_16_mib_of_commands_behind_a_row_that_waits,
        sends_answers_and_forecasts_before_the_map_that_was_asked_for_after_them,
        holds_a_calculated_row_until_an_earlier_query_is_answered,
        answers_from_a_revised_source_that_was_sent_behind_a_row,
        runs_the_commands_between_a_row_and_the_source_that_cuts_it_short,
        cuts_a_map_short_on_a_slow_link,
        cuts_nothing_for_a_source_that_is_refused_or_behind_a_bad_line,
    ])
    run("1G", [keeps_the_socket_open_until_the_last_rows_are_read_or_the_console_leaves])
