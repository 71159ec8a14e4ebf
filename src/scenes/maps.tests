// Reading the map with `times`.
import server/scenarios
import ../main { expect_on_coast, play_on_coast, with_server }
import ./consoles { last_words, send }
import ./samples { channel, channel_times, tall_channel }

with scenarios

test "a map can be read after a bulletin, and follows the latest revision" {
  play_on_coast([
    ("watch town 3 1 3 1\nwatch lake 5 2 5 2", ["watching town", "watching lake"]),
    (
      "source 0 0 0 0",
      ["revision 1 0", "landfall town 1 147.114 2 1 new", "no-landfall lake 1", "complete 1"],
    ),
    (
      "times 2\ntimes 0\nstatus\ntimes 1",
      [
        "times 2 1 100.963 132.328 327.662 land unreachable land",
        "times 0 1 0.000 50.481 126.204 336.324 land land",
        "status 1 0",
        "times 1 1 50.481 71.391 147.114 land land land",
      ],
    ),
    (
      "source 1 1 1 1",
      ["revision 2 0", "landfall town 2 75.722 2 1 -71.392", "no-landfall lake 2", "complete 2"],
    ),
    ("times 0", ["times 0 2 71.391 50.481 107.087 317.206 land land"]),
    ("source 5 0 5 0", ["refused source on-land"]),
    ("times 0", ["times 0 2 71.391 50.481 107.087 317.206 land land"]),
  ])
}

test "a row has a query's time, and 0 all through a wide source" {
  play_on_coast([
    ("ask cape 3 0\nsource 0 0 1 2", ["revision 1 1", "arrival cape 1 285.842"]),
    ("times 0", ["times 0 1 0.000 0.000 75.722 285.842 land land"]),
  ])
}

test "from a source in the lake, a row's sea is unreachable" {
  play_on_coast([
    ("ask cape 3 0\nsource 4 2 4 2", ["revision 1 1", "unreachable cape 1"]),
    ("times 2", ["times 2 1 unreachable unreachable unreachable land 0.000 land"]),
  ])
}

test "a source across land starts a wave in both waters" {
  expect_on_coast("source 5 2 2 2\ntimes 2\n", [
    "revision 1 0",
    "times 2 1 256.270 195.333 0.000 land 0.000 land",
  ])
}

test "a row is refused for the first reason that applies, and isn't sent later" {
  play_on_coast([
    ("times 3", ["refused times off-grid"]),
    ("times -1", ["refused times off-grid"]),
    ("times 0", ["refused times no-source"]),
    ("status", ["status 0 0"]),
    ("source 0 0 0 0", ["revision 1 0"]),
  ])
}

test "water ahead of a paused wave gets its time in a row, and isn't called unreachable" {
  play_on_coast([
    (
      "watch town 3 1 3 1\nsource 0 0 0 0",
      ["watching town", "revision 1 0", "landfall town 1 147.114 2 1 new", "complete 1"],
    ),
    ("times 0", ["times 0 1 0.000 50.481 126.204 336.324 land land"]),
    ("ask cape 3 0", ["arrival cape 1 336.324"]),
  ])
}

test "while a row waits, answers and forecasts keep coming, and later commands wait their turn" {
  with_server(() => {
    _ = send("a", channel() + "ask far 4000 0\nwatch end 4094 0 4094 0\n")
    expect send("a", "source 0 0 0 0\ntimes 0\nstatus\n").lines() == [
      "revision 1 1",
      "arrival far 1 20192.748",
      "landfall end 1 20662.229 4093 0 new",
      "complete 1",
      channel_times(1, 0),
      "status 1 0",
    ]
    expect last_words("a", "source 1 0 1 0\ntimes 0\ntimes x\n").lines() == [
      "revision 2 0",
      "landfall end 2 20657.181 4093 0 -5.048",
      "complete 2",
      channel_times(2, 1),
      "error expected a whole number",
    ]
  })
}

test "a row follows the answers and forecasts that were asked for before it" {
  with_server(() => {
    _ = send("a", tall_channel() + "watch end 0 4094 0 4094\nask far 0 4000\n")
    expect send("a", "source 0 0 0 0\ntimes 1\nstatus\n").lines() == [
      "revision 1 1",
      "arrival far 1 20192.748",
      "landfall end 1 20662.229 0 4093 new",
      "complete 1",
      "times 1 1 5.048",
      "status 1 0",
    ]
  })
}
