// Zones and their forecasts.
import server/scenarios
import ../main { expect_on_coast, play_on_coast, with_server }
import ./consoles { send }
import ./samples { channel }

with scenarios

test "a zone is refused for the first reason that applies" {
  play_on_coast([
    ("watch hill 5 1 5 1", ["refused watch hill no-shore"]),
    ("watch sea 0 0 2 2", ["refused watch sea no-shore"]),
    ("watch town 3 1 3 1", ["watching town"]),
    ("watch town 6 0 0 0", ["refused watch town off-grid"]),
    ("watch town 5 1 5 1", ["refused watch town name-taken"]),
    ("unwatch hill", ["refused unwatch hill unknown"]),
    ("unwatch town", ["unwatched town"]),
    ("unwatch town", ["refused unwatch town unknown"]),
    ("source 0 0 0 0", ["revision 1 0"]),
  ])
}

test "every zone gets a forecast for each revision, with the change since its last" {
  play_on_coast([
    ("watch north 5 0 4 0", ["watching north"]),
    ("watch town 3 1 3 1", ["watching town"]),
    ("watch lake 5 2 5 2", ["watching lake"]),
    ("status", ["status 0 0"]),
    (
      "source 0 0 0 0",
      [
        "revision 1 0",
        "landfall town 1 147.114 2 1 new",
        "landfall north 1 336.324 3 0 new",
        "no-landfall lake 1",
        "complete 1",
      ],
    ),
    (
      "source 1 1 1 1",
      [
        "revision 2 0",
        "landfall town 2 75.722 2 1 -71.392",
        "landfall north 2 317.206 3 0 -19.118",
        "no-landfall lake 2",
        "complete 2",
      ],
    ),
    (
      "source 1 1 1 1",
      [
        "revision 3 0",
        "landfall town 3 75.722 2 1 +0.000",
        "landfall north 3 317.206 3 0 +0.000",
        "no-landfall lake 3",
        "complete 3",
      ],
    ),
    (
      "source 0 2 0 2",
      [
        "revision 4 0",
        "landfall town 4 147.114 2 1 +71.392",
        "landfall north 4 388.598 3 0 +71.392",
        "no-landfall lake 4",
        "complete 4",
      ],
    ),
    ("source 5 0 5 0", ["refused source on-land"]),
  ])
}

test "a shore may be on two waters, and a landfall after none is new" {
  play_on_coast([
    ("watch south 3 2 3 2", ["watching south"]),
    ("watch town 3 1 3 1", ["watching town"]),
    (
      "source 0 0 0 0",
      [
        "revision 1 0",
        "landfall town 1 147.114 2 1 new",
        "landfall south 1 327.662 2 2 new",
        "complete 1",
      ],
    ),
    (
      "source 4 2 4 2",
      ["revision 2 0", "landfall south 2 0.000 4 2 -327.662", "no-landfall town 2", "complete 2"],
    ),
    (
      "source 1 1 1 1",
      [
        "revision 3 0",
        "landfall town 3 75.722 2 1 new",
        "landfall south 3 256.270 2 2 +256.270",
        "complete 3",
      ],
    ),
  ])
}

test "a zone behind the front gets its forecast at once, and one that's watched anew has no history" {
  play_on_coast([
    ("ask town 3 0\nsource 0 0 0 0", ["revision 1 1", "arrival town 1 336.324"]),
    ("watch town 0 0 5 2", ["watching town", "landfall town 1 147.114 2 1 new", "complete 1"]),
    ("unwatch town", ["unwatched town"]),
    ("watch town 4 0 4 0", ["watching town", "landfall town 1 336.324 3 0 new", "complete 1"]),
  ])
}

test "a bulletin doesn't wait for open queries" {
  play_on_coast([
    (
      "watch town 3 1 3 1\nask cape 3 0\nsource 0 0 0 0",
      [
        "watching town",
        "revision 1 1",
        "landfall town 1 147.114 2 1 new",
        "complete 1",
        "arrival cape 1 336.324",
      ],
    ),
  ])
}

test "a zone that's still waiting at a revision gets no forecast for the old one" {
  // The channel ends at land in column 4094, and it takes four turns to get there.
  with_server(() => {
    _ = send("a", channel() + "watch end 4094 0 4094 0\n")
    expect send("a", "source 4090 0 4090 0\n")
      == "revision 1 0\nlandfall end 1 15.144 4093 0 new\ncomplete 1\n"
    expect send("a", "source 0 0 0 0\nsource 4092 0 4092 0\n").lines()
      == ["revision 2 0", "revision 3 0", "landfall end 3 5.048 4093 0 -10.096", "complete 3"]
    expect send("a", "source 0 0 0 0\nunwatch end\n").lines()
      == ["revision 4 0", "unwatched end", "complete 4"]
  })
}

test "a zone that's watched ahead of a paused wave resumes it" {
  with_server(() => {
    _ = send("a", channel() + "ask near 1 0\nsource 0 0 0 0\n")
    expect send("a", "watch end 4094 0 4094 0\n")
      == "watching end\nlandfall end 1 20662.229 4093 0 new\ncomplete 1\n"
  })
}

test "a query and a zone may share a cell and a name, and the query is answered first" {
  expect_on_coast("watch town 3 1 3 1\nask town 2 1\nsource 0 0 0 0\n", [
    "watching town",
    "revision 1 1",
    "arrival town 1 147.114",
    "landfall town 1 147.114 2 1 new",
    "complete 1",
  ])
}
