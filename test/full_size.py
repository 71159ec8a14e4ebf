#!/usr/bin/env python3
"""Runs the built server over real sockets, at the largest sizes that it allows."""
import socket
import time

from grids import LAST, OCEAN, SIDE, seconds_to_cross
from harness import Console, run


def answers_early_and_takes_a_revision_in_mid_calculation(_server):
    with Console(OCEAN) as console:
        console.send(f"ask near 1 0\nask lake {LAST} {LAST}\nsource 0 0 0 0\n")
        console.expect("revision 1 2", "arrival near 1 5.048")
        console.send(f"status\nsource {LAST} {LAST} {LAST} {LAST}\n")
        console.expect("status 1 1", "revision 2 1", "arrival lake 2 0.000")


def answers_a_full_quota_that_is_sent_before_anything_is_read(_server):
    places = {f"{i:064}": (i * 7919 % LAST, i * 104_729 % (LAST - 2)) for i in range(100_000)}
    with Console(OCEAN) as console:
        console.send("source 0 0 0 0\n")
        console.send("".join(f"ask {name} {x} {y}\n" for name, (x, y) in places.items()))
        console.socket.shutdown(socket.SHUT_WR)
        console.expect("revision 1 0")
        for line in console.lines:
            name = line.split()[1]
            assert line == f"arrival {name} 1 {seconds_to_cross(*places.pop(name))}\n", line
        assert not places


def finishes_the_ocean_after_the_console_stops_sending(_server):
    with Console(OCEAN) as console:
        console.send(f"source 0 0 {LAST} {LAST - 1}\nask lake {LAST} {LAST}\n")
        console.socket.shutdown(socket.SHUT_WR)
        console.expect("revision 1 0", "unreachable lake 1", "")


def takes_16_mib_of_commands_before_anything_is_read(_server):
    names = [f"{i:064}" for i in range((16 << 20) // len(f"ask {0:064} 0 0\n"))]
    with Console("grid 1 1 1000\n4000\n", buffer_size=32 << 10) as console:
        console.send("source 0 0 0 0\n")
        console.expect("revision 1 0")
        console.send("".join(f"ask {name} 0 0\n" for name in names))
        console.expect(*(f"arrival {name} 1 0.000" for name in names))


def reports_a_last_line_that_was_cut_off(_server):
    with Console("grid 2 1 1000\n4000 4000\n") as console:
        console.send("source 0 0 0 0\nask whole 1 0\nask cut 1 0")
        console.socket.shutdown(socket.SHUT_WR)
        console.expect("revision 1 0", "arrival whole 1 5.048", "error unfinished line", "")


def serves_a_small_drill_beside_a_large_one(_server):
    with Console(OCEAN) as large, Console("grid 2 1 1000\n4000 4000\n") as small:
        large.send(f"ask lake {LAST} {LAST}\nsource 0 0 0 0\n")
        large.expect("revision 1 1")
        small.send("source 0 0 0 0\nask port 1 0\n")
        small.expect("revision 1 0", "arrival port 1 5.048")
        large.send("status\n")
        large.expect("status 1 1")


def refuses_a_drill_that_has_no_room_until_another_ends(_server):
    with Console(OCEAN) as first:
        with Console(f"grid {SIDE} {SIDE} 1000\n", "error the server is full"):
            first.send("source 0 0 0 0\nask port 1 0\n")
            first.expect("revision 1 0", "arrival port 1 5.048")
    with Console(OCEAN):
        pass


def lets_a_drill_wait_for_room(_server):
    with Console(OCEAN):
        waiting = Console(f"grid {SIDE} {SIDE} 1000\n", reply=None)
        time.sleep(1)
    with waiting:
        waiting.send(OCEAN.partition("\n")[2])
        waiting.expect("ready")


def leaves_room_for_other_addresses_up_to_three_quarters(_server):
    # Each reserves 320 MiB of the 768, so a third doesn't fit, whoever sends it.
    with Console(OCEAN), Console(OCEAN, address="127.0.0.2"):
        with Console(f"grid {SIDE} {SIDE} 1000\n", "error the server is full", "127.0.0.3"):
            pass


def refuses_a_grid_that_could_never_fit(_server):
    with Console(f"grid {SIDE} {SIDE} 1000\n", "error the grid is too large for this server's memory"):
        pass


def gives_the_reason_to_a_console_that_is_slowly_sending_its_grid(_server):
    small = "grid 1 4096 1000\n"
    cases = [
        (small + "x\n", "127.0.0.2", "row 0: expected a whole number"),
        (small + " " * 70_000, "127.0.0.3", "line too long"),
        (f"grid {SIDE} {SIDE} 1000\n", "127.0.0.1", "the grid is too large for this server's memory"),
        (small, "127.0.0.1", "the server is full"),
    ]
    with Console("grid 1 1 1000\n4000\n"):  # This leaves its address no room for another.
        consoles = [Console(start, None, address) for start, address, _ in cases]
        for _ in range(4):
            time.sleep(4)
            for console in consoles:
                console.send("4000\n")
    for console, (_, _, reason) in zip(consoles, cases):
        with console:
            console.send("4000\n")
            console.expect(f"error {reason}", "")


if __name__ == "__main__":
    run("1G", [
        answers_early_and_takes_a_revision_in_mid_calculation,
        answers_a_full_quota_that_is_sent_before_anything_is_read,
        finishes_the_ocean_after_the_console_stops_sending,
        takes_16_mib_of_commands_before_anything_is_read,
        reports_a_last_line_that_was_cut_off,
        serves_a_small_drill_beside_a_large_one,
        refuses_a_drill_that_has_no_room_until_another_ends,
        lets_a_drill_wait_for_room,
        leaves_room_for_other_addresses_up_to_three_quarters,
    ])
    run("256M", [
        refuses_a_grid_that_could_never_fit,
        gives_the_reason_to_a_console_that_is_slowly_sending_its_grid,
    ])
