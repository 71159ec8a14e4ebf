// These tests run the real main on a simulated network and clock.
import server/scenarios { write_bytes }

with scenarios

fn with_server(scenario: fn()) {
  scenarios.run(main, settings: ["--listen", "127.0.0.1:8090"], scenario)
}

// Sends text on the named connection, which stays open, and returns what arrives within a second.
fn send(connection: Str, text: Str) -> Text {
  write_bytes(connection, text, 1s).bytes().utf8_lossy()
}

// Sends text, and returns what arrives before the server closes the connection.
fn last_words(connection: Str, text: Str) -> Text {
  reply = write_bytes(connection, text, 1s)
  expect reply.is_closed()
  reply.bytes().utf8_lossy()
}

test "a grid is accepted once all of its rows have arrived" {
  with_server(() => {
    expect send("a", "grid 3 2 1000\r\n4000 40") == ""
    expect send("a", "00 0\r\n") == ""
    expect send("a", "  12000\t1 -12000\n") == "ready\n"
  })
}

test "a bad grid ends the connection, with the reason" {
  cases = [
    ("hello\n", "expected grid COLUMNS ROWS CELL_METERS"),
    ("grid 0 1 1\n", "a side has 1 to 4096 cells"),
    ("grid 1 4097 1\n", "a side has 1 to 4096 cells"),
    ("grid 2048 2049 1\n", "a grid has at most 4194304 cells"),
    ("grid 1 1 0\n", "a cell is 1 to 100000 meters wide"),
    ("grid 1 1 100001\n", "a cell is 1 to 100000 meters wide"),
    ("grid 1 1 99999999999999999999\n", "expected a whole number"),
    ("grid 2 2 1\n5 5\n5\n", "row 1: expected 2 depths, not 1"),
    ("grid 2 1 1\n5 5 5\n", "row 0: expected 2 depths, not 3"),
    ("grid 1 1 1\n12001\n", "row 0: a depth is -12000 to 12000 meters"),
    ("grid 1 1 1\n-32768\n", "row 0: a depth is -12000 to 12000 meters"),
    ("grid 1 1 1\n0.5\n", "row 0: expected a whole number"),
  ]
  with_server(() => {
    for i, (input, reason) in cases { expect last_words("{i}", input) == "error {reason}\n" }
    expect last_words("long", "grid 1 1 1\n" + " ".repeat(65_536) + "1\n")
      == "error line too long\n"
  })
}
