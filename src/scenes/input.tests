// Grids and commands that are split, long or bad.
import server/scenarios
import ../main { with_server }
import ./consoles { last_words, send }
import ./samples { channel, strait }

with scenarios

test "a grid is accepted once all of its rows have arrived" {
  with_server(() => {
    expect send("a", "grid 3 2 1000\r\n4000 40") == ""
    expect send("a", "00 0\r\n") == ""
    expect send("a", "  12000\t1 -12000\n") == "ready\n"
  })
}

test "a bad grid ends the connection, with the reason" {
  cases = [
    ("hello\n", "expected grid COLUMNS ROWS CELL_METERS"),
    ("grid 0 1 1\n", "a side has 1 to 4096 cells"),
    ("grid 1 4097 1\n", "a side has 1 to 4096 cells"),
    ("grid 2048 2049 1\n", "a grid has at most 4194304 cells"),
    ("grid 1 1 0\n", "a cell is 1 to 100000 meters wide"),
    ("grid 1 1 100001\n", "a cell is 1 to 100000 meters wide"),
    ("grid 1 1 99999999999999999999\n", "expected a whole number"),
    ("grid 2 2 1\n5 5\n5\n", "row 1: expected 2 depths, not 1"),
    ("grid 2 1 1\n5 5 5\n", "row 0: expected 2 depths, not 3"),
    ("grid 1 1 1\n12001\n", "row 0: a depth is -12000 to 12000 meters"),
    ("grid 1 1 1\n-32768\n", "row 0: a depth is -12000 to 12000 meters"),
    ("grid 1 1 1\n0.5\n", "row 0: expected a whole number"),
  ]
  with_server(() => {
    for i, (input, reason) in cases { expect last_words("{i}", input) == "error {reason}\n" }
    expect last_words("long", "grid 1 1 1\n" + " ".repeat(65_536) + "1\n")
      == "error line too long\n"
  })
}

test "half of a command doesn't hold up the wave" {
  with_server(() => {
    _ = send("a", channel() + "ask far 4000 0\n")
    expect send("a", "source 0 0 0 0\nask next 1") == "revision 1 1\narrival far 1 20192.748\n"
    expect send("a", "0 0\n") == "arrival next 1 50.481\n"
  })
}

test "a command may have 256 bytes, and a row 64 KiB" {
  with_server(() => {
    expect send("a", "grid 1 1 1".pad_end(256) + "\r\n" + "1".pad_start(65_536) + "\r\n")
      == "ready\n"
    expect send("a", "status".pad_end(256) + "\r\n") == "status 0 0\n"
  })
}

test "a bad command ends the connection, after the replies to earlier ones" {
  usage = "expected source COLUMN ROW COLUMN ROW, ask NAME COLUMN ROW, "
    + "watch NAME COLUMN ROW COLUMN ROW, unwatch NAME, times ROW or status"
  bad_name = "a name is at most 64 bytes of printable text, with no spaces"
  cases = [
    ("", usage),
    ("grid 1 1 1", usage),
    ("ask a 1", usage),
    ("ask a 1 x", "expected a whole number"),
    ("ask {"n".repeat(65)} 0 0", bad_name),
    ("ask a\x1bb 0 0", bad_name),
    ("ask Pier\u{a0}39 0 0", bad_name),  // This has a no-break space.
    ("watch town 3 1", usage),
    ("watch town 4 0 4 x", "expected a whole number"),
    ("watch Pier\u{a0}39 4 0 4 0", bad_name),
    ("unwatch", usage),
    ("unwatch a b", usage),
    ("unwatch a\x1bb", bad_name),
    ("times", usage),
    ("times 0 1", usage),
    ("times 0.5", "expected a whole number"),
    (" ".repeat(257), "line too long"),
  ]
  with_server(() => {
    for i, (line, reason) in cases {
      expect last_words("{i}", "{strait}status\n{line}\nstatus\n")
        == "ready\nstatus 0 0\nerror {reason}\n"
    }
  })
}
