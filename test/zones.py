#!/usr/bin/env python3
"""Watches zones on the built server, over real sockets and at the largest sizes that it allows."""
import socket

from grids import COAST, LAST, SIDE, ocean_with_land, seconds_to_cross
from harness import Console, run

TWO_ISLANDS = ocean_with_land([(2, 0), (LAST, LAST)])
WATCH_BOTH = f"watch near 2 0 2 0\nwatch far {LAST} {LAST} {LAST} {LAST}\n"


def expect_far_landfall(console, revision):
    ties = [f"{LAST - 1} {LAST}", f"{LAST} {LAST - 1}"]
    line = console.receive()
    assert line in [f"landfall far {revision} 14611.740 {cell} new" for cell in ties], line


def serves_a_zone_beside_a_query_after_the_console_stops_sending(_server):
    with Console(COAST) as console:
        console.send("watch town 3 1 3 1\nask cape 3 0\nsource 0 0 0 0\n")
        console.socket.shutdown(socket.SHUT_WR)
        console.expect("watching town", "revision 1 1", "landfall town 1 147.114 2 1 new")
        console.expect("complete 1", "arrival cape 1 336.324", "")


def crosses_the_ocean_for_a_zone_after_the_console_stops_sending(_server):
    with Console(TWO_ISLANDS) as console:
        console.send(WATCH_BOTH + "source 0 0 0 0\n")
        console.socket.shutdown(socket.SHUT_WR)
        console.expect("watching near", "watching far", "revision 1 0")
        console.expect("landfall near 1 5.048 1 0 new")
        expect_far_landfall(console, 1)
        console.expect("complete 1", "")


def takes_a_revision_and_an_unwatch_in_mid_ocean(_server):
    with Console(TWO_ISLANDS) as console:
        console.send(WATCH_BOTH)
        console.expect("watching near", "watching far")
        console.send("source 0 0 0 0\n")
        console.expect("revision 1 0", "landfall near 1 5.048 1 0 new")
        console.send("source 0 0 0 0\n")
        console.expect("revision 2 0", "landfall near 2 5.048 1 0 +0.000")
        expect_far_landfall(console, 2)
        console.expect("complete 2")
        console.send("source 0 0 0 0\n")
        console.expect("revision 3 0", "landfall near 3 5.048 1 0 +0.000")
        console.send("unwatch far\n")
        console.socket.shutdown(socket.SHUT_WR)
        console.expect("unwatched far", "complete 3", "")


def takes_a_full_quota_of_cells_or_of_zones(_server):
    with Console(TWO_ISLANDS) as console:
        console.send("watch big 0 0 999 999\nwatch near 2 0 2 0\nwatch sea 5 5 5 5\nunwatch big\n")
        console.expect("watching big", "refused watch near too-many", "refused watch sea too-many")
        console.expect("unwatched big")
        console.send("".join(f"watch {i} 2 0 2 0\n" for i in range(10_001)))
        console.expect(*(f"watching {i}" for i in range(10_000)), "refused watch 10000 too-many")
        console.send("source 0 0 0 0\n")
        console.socket.shutdown(socket.SHUT_WR)
        console.expect("revision 1 0")
        forecasts = {console.receive() for _ in range(10_000)}
        assert forecasts == {f"landfall {i} 1 5.048 1 0 new" for i in range(10_000)}
        console.expect("complete 1", "")


def forecasts_for_both_quotas_on_the_longest_shores(_server):
    # Every third row is land, so each zone has 200 cells of shore.
    rows = [("0 " if row % 3 == 1 else "4000 ") * SIDE + "\n" for row in range(SIDE)]
    places = {f"{i:064}": (i // 682 * 100, i % 682 * 3 + 1) for i in range(10_000)}
    with Console(f"grid {SIDE} {SIDE} 1000\n" + "".join(rows)) as console:
        console.send("".join(f"watch {name} {x} {y} {x + 99} {y}\n" for name, (x, y) in places.items()))
        console.expect(*(f"watching {name}" for name in places))
        for revision, change in [("1", "new"), ("2", "+0.000")]:
            console.send(f"source 0 0 0 {LAST}\n")
            console.expect(f"revision {revision} 0")
            waiting = dict(places)
            while waiting:
                kind, name, *rest = console.receive().split()
                x, y = waiting.pop(name)
                seconds = seconds_to_cross(x, 0)
                ties = [[revision, seconds, str(x), str(row), change] for row in (y - 1, y + 1)]
                assert kind == "landfall" and rest in ties, (kind, name, rest)
            console.expect(f"complete {revision}")


if __name__ == "__main__":
    run("1G", [
        serves_a_zone_beside_a_query_after_the_console_stops_sending,
        crosses_the_ocean_for_a_zone_after_the_console_stops_sending,
        takes_a_revision_and_an_unwatch_in_mid_ocean,
        takes_a_full_quota_of_cells_or_of_zones,
        forecasts_for_both_quotas_on_the_longest_shores,
    ])
