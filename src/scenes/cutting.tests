// A source that cuts a map short.
import server/scenarios { wait, write_bytes }
import ../main { with_server }
import ./consoles { connect, finish, send, write }
import ./samples { channel, channel_times, long_answer, long_query, tall_channel }

with scenarios

test "a source behind a row cuts it short, and takes over the open query" {
  with_server(() => {
    _ = send("a", channel() + "ask far 4000 0\n")
    expect send("a", "times 0\nsource 0 0 0 0\ntimes 0\ntimes 1\nstatus\nsource 3999 0 3999 0\n")
        .lines()
      == [
        "refused times no-source",
        "revision 1 1",
        "refused times revised",
        "refused times off-grid",
        "status 1 1",
        "revision 2 1",
        "arrival far 2 5.048",
      ]
  })
}

test "behind any map, a source gets its turn before the old wave goes further" {
  rows = each(1, 255, 256, 257, 4096)
  width = each(0, 256)
  (between, reply) = each(("", ""), ("source 0 4094 0 4094\n", "refused source on-land\n"))
  map = List.filled_by(rows, row => "times {row}".pad_end(width) + "\r\n").join("")
  with_server(() => {
    // The answers to these fill the network, so the server has all of the input before it goes on.
    _ = send("a", tall_channel() + long_query().repeat(1000))

    // A source's own turn takes its wave almost this far.
    _ = send("a", "ask port 0 1100\n")
    _ = write_bytes("a", "source 0 0 0 0\n{map}{between}source 0 1099 0 1099\n", 0s)
    wait(1s)  // The end of it takes a moment to arrive.
    expect send("a", "")
      == "revision 1 1001\n"
        + long_answer().repeat(1000)
        + "refused times revised\n".repeat(rows)
        + "{reply}revision 2 1\narrival port 2 5.048\n"
  })
}

test "a source cuts short a row that was already waiting" {
  with_server(() => {
    // The answers to these fill the network, which stops the wave until the console reads.
    queries = long_query().repeat(1000) + "ask far 4000 0\n"
    socket = connect(channel() + queries + "source 1500 0 1500 0\ntimes 0\n")
    wait(10s)
    write(socket, "source 3999 0 3999 0\n")
    wait(1s)  // It takes a moment to arrive.
    expect finish(socket).lines()[1002..]
      == ["refused times revised", "revision 2 1", "arrival far 2 5.048"]
  })
}

test "a source that's refused, or behind a bad line, cuts nothing" {
  (rest, reply) = each(
    ("source 4094 0 4094 0", "refused source on-land"),
    ("source 0 0 0 1", "refused source off-grid"),
    ("times x\nsource 1 0 1 0", "error expected a whole number"),
    ("status".pad_end(257) + "\nsource 1 0 1 0", "error line too long"),
    ("source 1 0 1 0".pad_end(257), "error line too long"),
  )
  with_server(() => {
    expect send("a", "{channel()}source 0 0 0 0\ntimes 0\n{rest}\n").lines()
      == ["ready", "revision 1 0", channel_times(1, 0), reply]
  })
}

test "a source cuts short the 16,000 commands before it, and earlier rows still get one reply" {
  with_server(() => {
    _ = send("a", "grid 1 1 1000\n4000\nsource 0 0 0 0\n")
    output = send("a", "times 0\n".repeat(17_000) + "source 0 0 0 0\n")
    cut = output.count("revised")
    expect cut >= 16_000
    expect output
      == "times 0 1 0.000\n".repeat(17_000 - cut)
        + "refused times revised\n".repeat(cut)
        + "revision 2 0\n"
  })
}
