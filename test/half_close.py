#!/usr/bin/env python3
"""Sends the built server a batch in mid-calculation, and closes the sending side straight after."""
import random
import socket

from grids import OCEAN, SIDE
from harness import Console, run

STATIONS = [f"shore-station-{i:04}" for i in range(3000)]
REVISION = "source 1990 1990 1990 1990\n"


def asks(names):
    return "".join(f"ask {name} 2000 2000\n" for name in names)


def old_arrivals(names):
    return [f"arrival {name} 1 14278.292" for name in ["far", *names]]


def revised_arrivals(names):
    return [f"revision 2 {len(names) + 1}", *(f"arrival {name} 2 71.391" for name in ["far", *names])]


def play(batch, *replies):
    with Console(OCEAN) as console:
        console.send("ask far 2000 2000\nsource 0 0 0 0\n")
        console.expect("revision 1 1")
        console.send(batch)
        console.socket.shutdown(socket.SHUT_WR)
        console.expect(*replies)
        assert console.lines.read() == ""


def answers_from_the_revised_source(_server):
    play(asks(STATIONS) + REVISION, *revised_arrivals(STATIONS))


def answers_a_near_shore_first(_server):
    play(asks(STATIONS) + "ask near 1 0\n", "arrival near 1 5.048", *old_arrivals(STATIONS))


def cuts_a_map_short(_server):
    batch = asks(STATIONS) + "".join(f"times {row}\n" for row in range(SIDE)) + REVISION
    play(batch, *["refused times revised"] * SIDE, *revised_arrivals(STATIONS))


def cuts_16_000_rows_short(_server):
    play("times 2047\n" * 16_000 + REVISION, *["refused times revised"] * 16_000, *revised_arrivals([]))


def forecasts_from_the_revised_source(_server):
    play(
        "watch cape 2047 2046 2047 2046\n" + asks(STATIONS) + REVISION,
        "watching cape",
        *revised_arrivals(STATIONS),
        "landfall cape 2 399.792 2046 2046 new",
        "complete 2",
    )


def moves_a_full_quota_to_the_revised_source(_server):
    names = [f"{i:064}" for i in range(99_999)]
    play(asks(names) + REVISION, *revised_arrivals(names))


def reports_a_line_that_was_cut_off_after_the_answers(_server):
    play(asks(STATIONS) + REVISION.rstrip(), *old_arrivals(STATIONS), "error unfinished line")


def ends_the_drill_at_a_long_line_without_waiting_for_the_wave(_server):
    play("status\n" + "x" * 300 + "\n", "status 1 1", "error line too long")


def answers_first_if_the_end_of_a_long_line_is_out_of_sight(_server):
    play("status\n" + "x" * 100_000, "status 1 1", *old_arrivals([]), "error line too long")


def draw_batch(rng):
    """Returns up to 16,000 commands of every kind and then the revision, and all that they should get.

    The queries are far from the old sources, so none is answered unless a command is kept waiting.
    """
    commands, replies, names, revision = [], [], [], 1
    for _ in range(rng.randint(1, 7)):
        count = rng.choice([1, 255, 257, 2000])
        match rng.choice(["ask", "refused", "source", "watch", "times", "status"]):
            case "ask":
                more = [f"q{len(names) + i}" for i in range(count)]
                names += more
                commands += asks(more).splitlines()
            case "refused":
                commands += ["source 2047 2046 2047 2046"] * count
                replies += ["refused source on-land"] * count
            case "source":
                revision += 1
                commands += ["source 0 0 0 0"]
                replies += [f"revision {revision} {len(names) + 1}"]
            case "watch":
                commands += ["watch cape 2047 2046 2047 2046", "unwatch cape"] * (count // 2)
                replies += ["watching cape", "unwatched cape", f"complete {revision}"] * (count // 2)
            case "times":
                commands += [f"times {rng.randrange(SIDE)}"] * count
                replies += ["refused times revised"] * count
            case "status":
                commands += ["status"] * count
                replies += [f"status {revision} {len(names) + 1}"] * count

    replies += [f"revision {revision + 1} {len(names) + 1}"]
    replies += [f"arrival {name} {revision + 1} 71.391" for name in ["far", *names]]
    width, ending = rng.choice([0, 100, 256]), rng.choice(["\n", "\r\n"])
    return "".join(command.ljust(width) + ending for command in commands) + REVISION, replies


def serves_any_batch_in_mid_calculation(_server):
    for seed in range(40):
        print(f"seed {seed}")
        batch, replies = draw_batch(random.Random(seed))
        play(batch, *replies)


if __name__ == "__main__":
    run("1G", [
        answers_from_the_revised_source,
        answers_a_near_shore_first,
        cuts_a_map_short,
        cuts_16_000_rows_short,
        forecasts_from_the_revised_source,
        moves_a_full_quota_to_the_revised_source,
        reports_a_line_that_was_cut_off_after_the_answers,
        ends_the_drill_at_a_long_line_without_waiting_for_the_wave,
        answers_first_if_the_end_of_a_long_line_is_out_of_sight,
        serves_any_batch_in_mid_calculation,
    ])
